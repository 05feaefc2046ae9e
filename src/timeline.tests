import ./axis { Zoom }
import ./bout { Bout }
import ./cells { cells_of }
import ./model { Fighter, Gap, Small, band_letter, bout_of, dodge, play_out, poke, pokes }

fn drawn(app: App, columns: Int) -> Frame {
  var canvas = Frame.new((columns, height))
  draw(edit canvas, app)
  canvas
}

fn rows(app: App, columns: Int) -> List<Text> {
  drawn(app, columns).text().lines().map(line => "{line.trim_end()}")
}

test "the rulers and the band line up" {
  var app = App.new(pokes(), window: 1)
  app.next_opening()
  expect rows(app, 40).join("\n") == """
                      ▼ frame 8: right lands
    |-10      |0        |10       |20
              [poke    [poke
    ··········░░░██░░░░░░░██░░░░············
                   ░░░██░░░░
                   [poke
     rrrrrrRRRTLLLLRRRRTLLLLRrrrr
                   ▲ offset +5
    """
}

test "zoomed out, a column shows any strike or opening that's in it" {
  chart = rows(App.new(pokes(), window: 1), 11)
  expect chart[left_ruler_row] == "···██░█░···" and chart[band_row] == "rrRTRRRr"
  expect chart[left_names_row].is_empty()
  expect rows(App.new(pokes(), window: 1), 36)[offset_row] == " offset -3 ▲ (2 to a column)"
}

test "zoomed in, the chart scrolls with the offset" {
  var app = App.new(pokes(), window: 1)
  app.zoom_in(40)
  app.zoom_in(40)
  app.slide(17)
  expect rows(app, 40).join("\n") == """
         frame 17: right lands ▼
          |10            |15            |20
    …p…[poke
    ░░░░░░░░░░░░██████░░░░░░░░░░░░··········
                      ░░░░░░░░░██████░░░░░░░
                      [poke
    R  T  L  L  L  L  R  r  r  r  r
                      ▲ offset +14
    """
}

test "a column is marked as an opening just when the model finds one in it" (
  left: Fighter,
  right: Fighter,
  gap: Gap,
) {
  app = App.new(bout_of(left, right, gap), window: 1)
  openings = List.filled_by(50, i => i - 25).filter(offset => {
    play_out(left, right, gap, offset) is :right_first(frame) and 0 <= frame < left.length()
  })

  for columns in [2, 7, 20, 70] {
    axis = app.axis(columns)
    marks = rows(app, columns)[band_row]
    marked = Set.of(List.filled_by(marks.size, i => i).filter(column => marks[column] == 'R'))
    expect marked == Set.of(openings.map(offset => axis.column_of(offset)))
  }
}

// At these widths, a generated bout runs from many frames in a column to several columns a frame.
const widths = [2, 7, 20, 70]

fn first_held(order: Str, held: [Char]) -> Char? {
  order.char_list().first_where(mark => held.has(mark))
}

fn style_in_legend(letter: Char) -> Style {
  legend().first_where(run => run.text == "{letter}")?.style
    else panic("{letter} isn't in the legend")
}

test "the legend explains each letter, and gives it a color of its own" {
  expect legend().map(run => run.text).join("")
    == "R opening  T trade  L left interrupts  rl hits a waiting fighter  - no hit"
  colors = "RTLrl-".char_list().map(letter => style_in_legend(letter).background)
  expect colors.all(color => color != :usual and colors.count(other => other == color) == 1)
}

test "a hit on a waiting fighter has the letter of whoever lands, and outranks a miss" {
  bout = Bout { left: poke(60), right: dodge(), distance: 50 }
  expect rows(App.new(bout, window: 1), 22)[band_row] == "lllll-----llllll"
  expect rows(App.new(bout, window: 1), 6)[band_row] == "ll-ll"
  expect rows(App.new(bout.swapped(), window: 1), 25)[band_row] == "rrrrrr-----rrrrr"
  expect rows(App.new(bout.swapped(), window: 1), 7)[band_row] == "rrrrr"
}

test "every column of the band has the model's letter, in the legend's color" (
  left: Fighter,
  right: Fighter,
  gap: Gap,
) {
  app = App.new(bout_of(left, right, gap), window: 1)
  var letters = Map<Int, Char>()
  for offset in -right.length()..=left.length() {
    letters[offset] = band_letter(left, right, gap, offset)
  }

  for columns in widths {
    axis = app.axis(columns)
    expect letters.all((offset, _) => 0 <= axis.column_of(offset) < columns)
    for column, cell in cells_of(drawn(app, columns))[band_row] {
      (first, last) = axis.frames_in(column)
      held =
        letters.filter_map((offset, letter) => if first <= offset <= last { letter } else { none })
      if first_held("RTLrl-", held) is some(letter) {
        expect cell.mark == if column == axis.column_of(first) { letter } else { ' ' }
        expect cell.style == style_in_legend(letter)
      } else {
        expect cell.mark == ' ' and cell.style == Style {}
      }
    }
  }
}

test "the ruler shows the frames that can't be hit" {
  chart = rows(App.new(Bout { left: poke(60), right: dodge(), distance: 50 }, window: 1), 22)
  expect chart[left_ruler_row] == "······░░░██░░░░·······"
  expect chart[right_ruler_row] == "······──────··········"
}

test "every column of both rulers has the model's mark" (
  left: Fighter,
  right: Fighter,
  slide: Small,
  step: Small,
) {
  var app = App.new(bout_of(left, right, 4), window: 1)
  app.slide(slide)
  app.move_cursor(step)
  for columns in widths {
    axis = app.axis(columns)
    cells = cells_of(drawn(app, columns))
    for (row, fighter, start) in [(left_ruler_row, left, 0), (right_ruler_row, right, app.offset)] {
      for column, cell in cells[row] {
        (first, last) = axis.frames_in(column)
        held = List.filled_by(last + 1 - first, i => fighter.ruler_mark(first + i - start))
        expect cell.mark == first_held("█░─· ", held)
      }
    }
  }
}

fn holds_frame(axis: Axis, column: Int, frame: Int) -> Bool {
  (first, last) = axis.frames_in(column)
  first <= frame <= last
}

test "each arrow and number is over its frame" (
  left: Fighter,
  right: Fighter,
  slide: Small,
  step: Small,
) {
  var app = App.new(bout_of(left, right, 4), window: 1)
  app.slide(3 * slide)
  app.move_cursor(3 * step)
  for columns in widths {
    axis = app.axis(columns)
    chart = rows(app, columns)
    expect chart[cursor_row].char_list().find('▼') is some(above)
      and holds_frame(axis, above, app.cursor())
    expect chart[offset_row].char_list().find('▲') is some(below)
      and holds_frame(axis, below, app.offset)
    numbers = chart[numbers_row]
    for column in 0..numbers.size {
      if numbers[column] != '|' { continue }
      (label, _) = numbers[column + 1..].cut(' ')
      expect label.to_int() is some(frame) and holds_frame(axis, column, frame)
    }
  }
}

test "on 80 columns or more, both captions are whole wherever their arrows are" {
  columns = each(80, 81)
  var app = App.new(
    Bout { left: poke(20, repeats: each(3, 60, 240)), right: poke(60), distance: 50 },
    window: 1,
  )
  app.slide(-app.offset)
  while app.offset < app.band.last() {
    app.slide(1)
    app.move_cursor(app.offset + 4 - app.cursor())
    chart = rows(app, columns)
    axis = app.axis(columns)
    expect chart[cursor_row].words().filter(word => word != "▼").join(" ")
      == "frame {app.offset + 4}: right lands (after first hit)"
    expect chart[cursor_row].char_list().find('▼') == axis.column_of(app.offset + 4)

    scale: Text = if axis.zoom.frames > 1 { " ({axis.zoom.frames} to a column)" } else { "" }
    expect chart[offset_row].words().filter(word => word != "▲").join(" ")
      == "offset +{app.offset}{scale}"
  }
}

test "zoomed in, going to an opening scrolls to its offset and not to the cursor" {
  var app = App.new(pokes(), window: 1)
  for _ in 0..9 { app.zoom_in(12) }
  app.move_cursor(1)
  if each(true, false) { app.next_opening() } else { app.previous_opening() }
  expect rows(app, 12)[offset_row].contains("▲")
}

test "each step of the zoom is one level, in or out" {
  var app = App.new(Bout { left: poke(60, repeats: 60), right: poke(60), distance: 50 }, window: 1)
  levels = [(8, 1), (4, 1), (2, 1), (1, 1), (1, 2), (1, 3), (1, 4)]
  for (frames, columns) in levels {
    expect app.axis(80).zoom == Zoom { frames, columns }
    app.zoom_in(80)
  }

  for (frames, columns) in levels.reversed() {
    expect app.axis(80).zoom == Zoom { frames, columns }
    app.zoom_out(80)
  }
}

test "at every zoom, each move that has room is named where it starts" (
  left: Fighter,
  right: Fighter,
  slide: Small,
) {
  var app = App.new(bout_of(left, right, 4), window: 1)
  app.slide(3 * slide)
  columns = 30
  for _ in 0..6 {
    axis = app.axis(columns)
    chart = rows(app, columns)
    for (row, fighter, start) in [(left_names_row, left, 0), (right_names_row, right, app.offset)] {
      marks = chart[row].char_list()
      var named = 0
      for frame in 0..fighter.length() {
        move = fighter.move_frame(frame) else panic("the frame is in the sequence")
        column = axis.column_of(start + frame)
        room = axis.column_of(start + frame + move.count) - column
        if move.number > 1 or room < 3 or not 0 <= column < columns { continue }
        expect marks[column..].first_items(3)
          == "[{move.name}".char_list().first_items(columns - column)
        named += 1
      }

      expect marks.count(mark => mark == '[') == named
    }

    app.zoom_in(columns)
  }
}

test "the cursor's column stands out on both rulers, and no other does" {
  for column, cell in cells_of(drawn(App.new(pokes(), window: 1), 40))[each(
    left_ruler_row, right_ruler_row,
  )] {
    expect (cell.style.background != :usual) == (column == 10)
  }
}

test "each fighter's ruler and moves are in their own color" {
  cells = cells_of(drawn(App.new(pokes(), window: 1), 40))
  expect cells[each(left_names_row, left_ruler_row)][12].style.color == :cyan
  expect cells[each(right_names_row, right_ruler_row)][8].style.color == :magenta
  expect style_in_legend('L').background == :cyan
}
