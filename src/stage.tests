import ./cells { Cell, cells_of }
import ./model { Area, Beat, Fighter, Gap, Painted, Small, bout_of, paint, play_out, poke }

fn picture(bout: Bout, offset: Int, frame: Int, size: (Int, Int) = (14, 6)) -> Text {
  var canvas = Frame.new(size)
  draw(edit canvas, bout, Scene.new(bout, offset, frame))
  canvas.text()
}

test "the fighters face each other, and a hit is marked where it lands" {
  bout = Bout { left: poke(120), right: poke(60), distance: 120 }
  expect picture(bout, 3, 3).trim_end() == """
    ░░          ░░
    ░░██████████X░
    ░░          ░░
    ░░          ░░
    ░░          ░░
    ▶▔▔▔▔▔▔▔▔▔▔▔▔◀
    """
  expect picture(bout.swapped(), -3, 0).lines()[1] == "░X██████████░░"
}

test "the feet follow each fighter's steps" {
  lunge = Fighter {
    stance: [],
    beats: [Beat { frames: 1, step: 3, vulnerable: [], strikes: [], starts_move: true }],
  }

  bout = bout_of(lunge, lunge, 12)
  expect picture(bout, 1, 0).lines()[5] == "▔▔▔▶▔▔▔▔▔▔▔▔▔◀"
  expect picture(bout, 1, 1).lines()[5] == "▔▔▔▶▔▔▔▔▔▔◀▔▔▔"
}

test "a strike that goes into the floor doesn't lift the fighters off it" {
  body = Area { x: -1, y: 0, width: 2, height: 3 }
  slam = Area { x: 2, y: -2, width: 2, height: 3 }
  fighter = Fighter {
    stance: [body],
    beats: [Beat { frames: 1, step: 0, vulnerable: [body], strikes: [slam], starts_move: true }],
  }

  expect picture(bout_of(fighter, fighter, 12), 1, 0).trim_end() == """
    ░░          ░░
    ░░          ░░
    ░░ ██       ░░
    ▶▔▔▔▔▔▔▔▔▔▔▔▔◀
       ██
       ██
    """
}

test "a miss by one unit isn't marked, though the areas share a cell" {
  expect not picture(Bout { left: poke(60), right: poke(60), distance: 70 }, 0, 3).contains("X")
  expect picture(Bout { left: poke(60), right: poke(60), distance: 69 }, 0, 3).contains("X")
}

test "the first mark is on the model's first hit" (left: Fighter, right: Fighter, gap: Gap) {
  bout = bout_of(left, right, gap)
  for offset in [-2, 0, 3] {
    frames = List.filled_by(30, i => i - 4)
    marked = frames.filter(frame => picture(bout, offset, frame, (5, 3)).contains("X"))
    expect marked.first() == play_out(left, right, gap, offset).frame()
  }
}

// Everything that either fighter ever covers, with a square on each side of their feet.
fn room_for(left: Fighter, right: Fighter, gap: Int) -> Rect {
  var squares = List<(Int, Int)>()
  for frame in -1..=max(left.length(), right.length()) {
    for painted in [paint(left, frame, 0, true), paint(right, frame, gap, false)] {
      squares += painted.vulnerable.keys() + painted.strikes.keys()
      squares += [(painted.feet - 1, 0), (painted.feet, 0)]
    }
  }

  xs = squares.map(square => square.0).sorted()
  ys = squares.map(square => square.1).sorted()
  Rect { left: xs[0], bottom: ys[0], right: xs[xs.size - 1] + 1, top: ys[ys.size - 1] + 1 }
}

// Returns which of `cells` equal parts of a line overlap the `unit`th of `units` equal parts.
fn parts_under(unit: Int, units: Int, cells: Int) -> List<Int> {
  List
    .filled_by(cells, i => i)
    .filter(i => i * units < (unit + 1) * cells and unit * cells < (i + 1) * units)
}

type Span = Int where 1 <= it <= 24
data Grid { columns: Span, rows: Span }

// Returns each cell that any of the squares reaches into, with row 0 at the top.
fn Grid.touched(self, room: Rect, squares: Set<(Int, Int)>) -> Set<(Int, Int)> {
  var touched = Set<(Int, Int)>()
  for (x, y) in squares {
    for column in parts_under(x - room.left, room.right - room.left, @columns) {
      for row in parts_under(room.top - 1 - y, room.top - room.bottom, @rows) {
        touched.add((column, row))
      }
    }
  }

  touched
}

fn Grid.picture(self, room: Rect, left: Painted, right: Painted) -> List<List<Cell>> {
  var rows = List.filled(@rows, List.filled(@columns, Cell { mark: ' ', style: Style {} }))
  for (mark, own, other) in [
    ('░', left.vulnerable, right.vulnerable),
    ('█', left.strikes, right.strikes),
  ] {
    on_left = @touched(room, own)
    for (x, y) in on_left { rows[y][x] = Cell { mark, style: Style { color: :cyan } } }
    for (x, y) in @touched(room, other) {
      rows[y][x] = Cell {
        mark,
        style: Style { color: if on_left.has((x, y)) { :usual } else { :magenta } },
      }
    }
  }

  hits =
    left.strikes.intersection(right.vulnerable).union(right.strikes.intersection(left.vulnerable))
  for (x, y) in @touched(room, hits) { rows[y][x] = Cell { mark: 'X', style: hit_style } }

  // The floor is right below the squares that stand on it, with each mark behind a fighter's feet.
  left_heel = @touched(room, Set.of([(left.feet - 1, 0)])).keys().sorted()
  right_heel = @touched(room, Set.of([(right.feet, 0)])).keys().sorted()
  (right_column, lowest_row) = right_heel[right_heel.size - 1]
  var floor = List.filled(@columns, Cell { mark: '▔', style: muted })
  floor[left_heel[0].0] = Cell { mark: '▶', style: Style { color: :cyan } }
  floor[right_column] = Cell { mark: '◀', style: Style { color: :magenta } }
  rows.insert(lowest_row + 1, floor)
  rows
}

test "every cell of the picture is the model's" (
  left: Fighter,
  right: Fighter,
  gap: Gap,
  offset: Small,
  grid: Grid,
) {
  bout = bout_of(left, right, gap)
  room = room_for(left, right, gap)
  for frame in -4..=left.length() {
    var canvas = Frame.new((grid.columns, grid.rows + 1))
    draw(edit canvas, bout, Scene.new(bout, offset, frame))
    expect cells_of(canvas)
      == grid.picture(room, paint(left, frame, 0, true), paint(right, frame - offset, gap, false))
  }
}
