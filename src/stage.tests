import ./model { Fighter, Gap, bout_of, play_out, poke }

fn picture(bout: Bout, offset: Int, frame: Int, size: (Int, Int) = (14, 6)) -> Text {
  var canvas = Frame.new(size)
  draw(edit canvas, bout, Scene.new(bout, offset, frame))
  canvas.text()
}

test "the fighters face each other, and a hit is marked where it lands" {
  bout = Bout { left: poke(120), right: poke(60), distance: 120 }
  expect picture(bout, 3, 3).trim_end() == """
    ░░          ░░
    ░░██████████X░
    ░░          ░░
    ░░          ░░
    ░░          ░░
    ▶▔▔▔▔▔▔▔▔▔▔▔▔◀
    """
  expect picture(bout.swapped(), -3, 0).lines()[1] == "░X██████████░░"
}

test "a miss by one unit isn't marked, though the areas share a cell" {
  expect not picture(Bout { left: poke(60), right: poke(60), distance: 70 }, 0, 3).contains("X")
  expect picture(Bout { left: poke(60), right: poke(60), distance: 69 }, 0, 3).contains("X")
}

test "the lists give each area's edges on the same floor" {
  bout = Bout { left: poke(60, is_exposed: false), right: poke(60), distance: 100 }
  scene = Scene.new(bout, -5, -1)
  expect describe(bout.left, -1, scene.left) == ["ready (stance)", "can't be hit"]
  expect describe(bout.right, 4, scene.right)
    == ["poke 5/9", "█ x 40..90 y 70..80", "░ x 90..110 y 0..100"]
}

test "the first mark is on the model's first hit" (left: Fighter, right: Fighter, gap: Gap) {
  bout = bout_of(left, right, gap)
  for offset in [-2, 0, 3] {
    frames = List.filled_by(30, i => i - 4)
    marked = frames.filter(frame => picture(bout, offset, frame, (5, 3)).contains("X"))
    expect marked.first() == play_out(left, right, gap, offset).frame()
  }
}
