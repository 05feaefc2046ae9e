// The box that f opens, as a designer meets it.
import random
import ./app { App }
import ./band { Window }
import ./chart_model { Chart, Press, signed }
import ./map_model { Mapped }
import ./model { Fighter, Gap, SmallWindow, bout_of, brawler, close_quarters }
import ./moves_file { sample }
import ./sitting {
  Sitting, bare_chart, chart_of, dialog_rows, down, escape, page_down, page_up, up,
}

fn sealed(window: Window = 1) -> Sitting {
  Sitting(chart_of(sample, "sealed-staff", "rising-palm", 100, window))
}

fn box_text(lines: [Text]) -> Text { dialog_rows(lines).join(" ") }

const trades = "Trade: 0 to +3, +9 to +13, +19 to +22, +28 to +31."

test "openings and trades that don't fit their line can be read in the box" {
  count = "5 openings, 4 trades at this distance. "
    + "Open: -6 to -1, +4 to +8, +14 to +18, +23 to +27, +32 to +38. {trades}"
  var designer = sealed()
  expect designer.press("")[22].ends_with("… f: more")
  from_chart = box_text(designer.press("f"))
  expect from_chart.contains("Offset -6: an opening. Right lands first on frame 0, during thrust.")
  expect from_chart.contains(count)

  from_map = box_text(designer.press("fmf"))
  expect from_map.contains("Open at 16 to 169. Only trades at 170 to 174.")
  expect from_map.contains("Widest opening: 16 frames, +23 to +38, at distance 66.")
  expect from_map.contains(count)
}

test "the box leaves out tight openings" {
  var designer = sealed(6)
  expect box_text(designer.press(each("f", "mf")))
    .contains("2 openings, 4 trades at this distance. Open: -6 to -1, +32 to +38. {trades}")
}

// Opens the box, scrolls to its end a row at a time, and closes it. A number that's split between
// rows comes back as two words.
fn read_box(edit designer: Sitting) -> Text {
  var shown = dialog_rows(designer.press("f"))
  var rows = copy shown
  loop {
    scrolled = dialog_rows(designer.press(down))
    if scrolled == shown { break }
    rows.push(scrolled[scrolled.size - 1])
    shown = scrolled
  }

  _ = designer.press(escape)
  rows.filter(row => not row.is_empty()).join(" ")
}

// Each line is whole if it fits, and otherwise fills the screen and says how to read the rest.
fn expect_lines(findings: [Text], screen: [Text], columns: Int) {
  for index, line in findings {
    shown = screen[screen.size - 1 - findings.size + index]
    if line.size <= columns {
      expect shown == line
    } else {
      expect shown == "{line.first_bytes(columns - 9)}… f: more"
    }
  }
}

fn compare_with_model(take chart: Chart, keys: [Press], size: (Int, Int)) {
  app = App.new(bout_of(chart.left, chart.right, chart.distance), chart.window)
  var designer = Sitting(bare_chart(app), size)
  for key in keys { chart.press(key) }
  screen = designer.press(keys.map(key => key.bytes).join(""))
  findings: List<Text> = [chart.outcome_line(), chart.openings_line()]
  expect_lines(findings, screen, size.0)
  left = "Left fighter on frame {chart.cursor()}: {chart.left_list().join(" ")}"
  right = "Right fighter on frame {chart.cursor()}: {chart.right_list().join(" ")}"
  expect read_box(edit designer) == "{findings.join(" ")} {left} {right}"

  var mapped = Mapped.new(chart)
  mapped.press(:next)
  expect_lines(mapped.findings(), designer.press("mn"), size.0)
  expect read_box(edit designer) == mapped.findings().join(" ")
}

type Presses = List<Press> where it.size <= 6
type Columns = Int where 30 <= it <= 90
type Rows = Int where 16 <= it <= 24

test "on any screen, the lines and all of the box are the model's" (
  one: Fighter,
  other: Fighter,
  gap: Gap,
  window: SmallWindow,
  keys: Presses,
  columns: Columns,
  rows: Rows,
) {
  compare_with_model(Chart.new(one, other, gap, window), keys, (columns, rows))
}

test "at close quarters, the lines and the box are the model's at every width" {
  columns = each(30..=80)
  var rng = random.new(columns)
  chart = Chart.new(brawler(edit rng), brawler(edit rng), close_quarters, rng.between(1, 3))
  compare_with_model(chart, [], (columns, 24))
}

fn drill() -> Sitting {
  file = "{sample}sequence drill from ready\n{"play twirl\n".repeat(400)}"
  Sitting(chart_of(file, "drill", "rising-palm", 90))
}

test "scrolling reaches each of 400 openings and trades" {
  open = List.filled_by(400, i => signed(5 * i - 6)).join(", ")
  traded = List.filled_by(400, i => "{signed(5 * i - 5)} to {signed(5 * i - 2)}").join(", ")
  var designer = drill()
  expect read_box(edit designer)
    .contains("400 openings, 400 trades at this distance. Open: {open}. Trade: {traded}.")
}

test "the page keys scroll without skipping a row, and the box opens at its top again" {
  var designer = drill()
  top = designer.press("f")
  next_page = dialog_rows(designer.press(page_down))
  expect designer.press(page_up) == top
  expect next_page.has(dialog_rows(designer.press(down)).last() else panic("no box"))
  expect designer.press(up) == top
  expect box_text(designer.press(page_down.repeat(9))).contains("+1993. ")
  expect designer.press("ff") == top
}

test "nothing behind the box has changed once it's closed" {
  var designer = each(sealed(), drill())
  before = designer.press(each("", "+d{sitting.right}", "m{up}"))
  ignored = Press.all.map(key => key.bytes).join("") + "m12w?"
  expect designer.press("f{each("{down}s", ignored)}{each(escape, "f", "q")}") == before
}

test "the box keeps its words through a resize, and so does the screen behind it" {
  var designer = sealed()
  before = designer.press("")
  in_full = read_box(edit designer)
  _ = designer.press("f")
  expect box_text(designer.resize((40, 30))).words().list().join(" ") == in_full
  _ = designer.resize((80, 24))
  expect designer.press(escape) == before
}

test "the help names the key" {
  var designer = sealed()
  expect dialog_rows(designer.press("?")).any(row => row.starts_with("f      "))
}

test "the box is drawn at any size" (columns: u8, rows: u8) {
  var designer = Sitting(chart_of(sample, "sealed-staff", "jab", 100), (Int(columns), Int(rows)))
  _ = designer.press("{each("", "m")}f{page_down}")
}
