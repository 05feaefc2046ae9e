import random
import ./bout { Bout }
import ./cells { cells_of }
import ./map_model { strips }
import ./model { Fighter, Gap, bout_of, brawler, poke }
import ./app { App }

fn drawing(bout: Bout, columns: Int, rows: Int) -> Frame {
  var canvas = Frame.new((columns, rows))
  draw(edit canvas, Survey.new(bout))
  canvas
}

fn lines_of(bout: Bout, columns: Int, rows: Int) -> List<Text> {
  drawing(bout, columns, rows).text().lines().map(line => "{line.trim_end()}")
}

// The reply reaches 30 further, so there are distances at which only it can land.
fn outreached() -> Bout {
  Bout { left: poke(60, repeats: 2), right: poke(90, is_exposed: false), distance: 80 }
}

test "each row has its label and its band, under a ruler of offsets" {
  expect lines_of(outreached(), 41, 6).join("\n") == """
        distance offset
                     |-5  |0   |5   |10  |15
      100 and up ----------------------------
    ▶   70 to 99 rrrrrrRRRRRRRRRRRRRRRRRRrrrr
         1 to 69 rrrrrrRRRTLLLLRRRRTLLLLRrrrr
               0 ----------------------------
    """
}

test "with one column too few, offsets share" {
  expect lines_of(outreached(), 40, 6).join("\n") == """
        distance offset (2 to a column)
                      |0
      100 and up ---------------
    ▶   70 to 99 rrrRRRRRRRRRRrr
         1 to 69 rrrRRTLRRRLLRrr
               0 ---------------
    """
}

// The letters for the offsets from `first` up, when each column holds `frames` of them.
fn shared(letters: Str, first: Int, frames: Int) -> Text {
  var columns = Map<Int, Set<Char>>(), text = ""
  for at, letter in letters.char_list() {
    columns.get_or_insert((first + at).floor_div(frames), Set()).add(letter)
  }

  for _, held in columns {
    text.push_char("RTLrl-".chars.first_where(letter => held.has(letter)) else panic("no letter"))
  }

  text
}

fn compare_with_model(left: Fighter, right: Fighter, gap: Int, room: Int) {
  rows = strips(left, right).reversed()
  label_width = rows.map(strip => strip.label().size).max() else panic("no rows")
  var frames = 1
  while shared(rows[0].letters, -right.length(), frames).size > room { frames *= 2 }

  expected = rows.map(strip => {
    mark = if strip.nearest <= gap <= strip.farthest { "▶" } else { " " }
    band = shared(strip.letters, -right.length(), frames)
    "{mark} {strip.label().pad_start(label_width)} {band}"
  })

  expect lines_of(bout_of(left, right, gap), label_width + 3 + room, rows.size + 2)[2..] == expected
}

test "the rows are the model's at any width, and sharing merges none" (
  left: Fighter,
  right: Fighter,
  gap: Gap,
) {
  compare_with_model(left, right, gap, each(2, 7, 41))
}

test "the rows are the model's at close quarters" {
  var rng = random.new(each(0..5))
  compare_with_model(brawler(edit rng), brawler(edit rng), 3, each(3, 10, 20, 26, 41))
}

test "the rows scroll to keep the selected one in sight, and leave no line empty" {
  bout = outreached().at(each(0, 1, 70, 100))
  room = each(1..=4)
  whole = lines_of(bout, 80, 6)[2..].join("\n")
  shown = lines_of(bout, 80, room + 2)[2..].join("\n")
  expect shown.contains("▶") and whole.contains(shown) and shown.lines().size == room
}

test "a row's band has the chart's colors" {
  var chart = Frame.new((40, timeline.height))
  timeline.draw(edit chart, App.new(outreached().at(50), window: 1))
  in_chart = cells_of(chart)[6].filter(cell => cell.mark != ' ')
  expect cells_of(drawing(outreached(), 41, 6))[4][13..] == in_chart
}
