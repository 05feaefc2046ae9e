// The fighters' lists: their words, and then how they fit on the whole screen.
import random
import ./model { poke }
import ./moves_file { sample }
import ./sitting { Sitting, chart_of, dialog_rows, down, list_rows, page_down, picture_columns, up }

test "the lists give each area's edges on the same floor" {
  bout = Bout { left: poke(60, is_exposed: false), right: poke(60), distance: 100 }
  scene = Scene.new(bout, -5, -1)
  expect AreaList.new(:left, bout, scene).lines() == ["ready (stance)", "can't be hit"]
  expect AreaList.new(:right, bout, scene).lines()
    == ["poke 5/9", "█ x 40..90 y 70..80", "░ x 90..110 y 0..100"]
}

test "a rectangle's line is as wide as it's measured to be" (area: Rect) {
  expect entry_width(area) == entry_for(each(strike_mark, vulnerable_mark), area).char_count()
}

fn in_millimeters(more_bottoms: [Int]) -> Sitting {
  file = """
    stance guard
    move jab
      frames 12
        strike 300 1000 650 200
        vulnerable -200 1000 400 150
        vulnerable -200 1150 400 150
        vulnerable -200 1300 400 150
        vulnerable -100 1450 240 300
    {more_bottoms.map(y => "vulnerable -200 {y} 400 300").join("\n")}
    sequence jab from guard
      play jab
    """

  Sitting(chart_of(file, "jab", "jab", 1500))
}

// Each list's heading is on the row above this one.
const first_row = 3

fn has_sides(line: Str, left: Str, right: Str) -> Bool {
  line.starts_with("{left} ") and line.ends_with(" {right}")
}

test "five rectangles in millimeters keep their bottoms and tops" {
  var designer = in_millimeters([])
  rows = designer.press("")[first_row..]
  expect has_sides(rows[0], "█ x 300..950 y 1000..1200", "█ x 550..1200 y 1000..1200")
  expect has_sides(rows[1], "░ x -200..200 y 1000..1150", "░ x 1300..1700 y 1000..1150")
  expect has_sides(rows[2], "░ x -200..200 y 1150..1300", "░ x 1300..1700 y 1150..1300")
  expect has_sides(rows[3], "░ x -200..200 y 1300..1450", "░ x 1300..1700 y 1300..1450")
  expect has_sides(rows[4], "░ x -100..140 y 1450..1750", "░ x 1360..1600 y 1450..1750")
}

test "eight are whole, and a mark follows only if there are more" {
  has_more = each(false, true)
  bottoms = [100, 400, 700, 2000, 3000, 4000, 5000, 6000]
  var designer = in_millimeters(if has_more { bottoms[..] } else { bottoms[..3] })
  rows = designer.press("")[first_row..]
  expect has_sides(rows[0], "█ x 300..950 y 1000..1200", "█ x 550..1200 y 1000..1200")
  expect has_sides(rows[7], "░ x -200..200 y 700..1000", "░ x 1300..1700 y 700..1000")
  expect has_sides(rows[8], "… f: more", "… f: more") == has_more
}

test "f reaches all thirteen of each fighter's" {
  var designer = in_millimeters([100, 400, 700, 2000, 3000, 4000, 5000, 6000])
  seen = Set.of(dialog_rows(designer.press("f")) + dialog_rows(designer.press(page_down)))
  expect seen.count(row => row.contains(" x ")) == 26 and seen.has("░ x 1300..1700 y 6000..6300")
}

// Returns the screen from the lists' headings down, while both fighters wait in this stance.
fn waiting_in(stance: Str, count: Int) -> List<Text> {
  areas = List.filled_by(count, at => "vulnerable -20 {20 * at} 40 20\n").join("")
  file = "stance {stance}\n{areas}move bow\nframes 1\nsequence bow from {stance}\nplay bow"
  Sitting(chart_of(file, "bow", "bow", 100)).press(sitting.right)[first_row - 1..]
}

test "a long heading wraps while there's room, and is cut before any rectangle is left out" {
  count = each(8, 9, 10)
  rows = waiting_in("crouching-tiger-low-guard", count)
  heading: List<Text> = if count == 8 {
    ["crouching-tiger-low-", "guard (stance)"]
  } else {
    ["crouching-tig… (stance)"]
  }

  for at, row in heading { expect has_sides(rows[at], row, row) }
  for at in 0..if count == 9 { 9 } else { 8 } {
    y = "y {20 * at}..{20 * at + 20}"
    expect has_sides(rows[heading.size + at], "░ x -20..20 {y}", "░ x 80..120 {y}")
  }

  expect has_sides(rows[9], "… f: more", "… f: more") == (count == 10)
}

test "a heading is cut by its width on the screen" {
  heading = "蹴蹴蹴蹴蹴蹴… (stance)"
  expect has_sides(waiting_in("蹴".repeat(12), 9)[0], heading, heading)
}

fn floor_width(screen: [Text]) -> Int {
  (first, end) = picture_columns(screen)
  end - first
}

test "the picture narrows as the distance adds digits to the lists, and widens again" {
  var designer = Sitting(chart_of(sample, "flowing-staff", "jab", 994))
  expect ["", up, down].map(key => floor_width(designer.press(key))) == [32, 30, 32]
  expect floor_width(Sitting(chart_of(sample, "flowing-staff", "jab", 1019)).press("")) == 28
}

// A rectangle on the shared floor.
data Edges { mark: Str, left: Int, right: Int, bottom: Int, top: Int }

fn Edges.line(self) -> Text { "{@mark} x {@left}..{@right} y {@bottom}..{@top}" }

// Short numbers are as likely as long ones.
fn two_edges(edit rng: random.Rng, digits: Int) -> (Int, Int) {
  most = Int(10).pow(rng.between(1, digits)) - 1
  low = rng.between(-most, most - 1)
  (low, rng.between(low + 1, most))
}

fn drawn_pose(edit rng: random.Rng, count: Int, digits: Int) -> List<Edges> {
  strikes = rng.between(0, count)
  List.filled_by(count, at => {
    (left, right) = two_edges(edit rng, digits)
    (bottom, top) = two_edges(edit rng, digits)
    Edges { mark: if at < strikes { "█" } else { "░" }, left, right, bottom, top }
  })
}

const distance = 700
const step = 150

// Writes a pose as it's measured by a fighter who has taken this many steps.
fn written(pose: [Edges], steps: Int, is_left: Bool) -> Text {
  var text = ""
  for area in pose {
    x = (if is_left { area.left } else { distance - area.right }) - steps * step
    keyword = if area.mark == "█" { "strike" } else { "vulnerable" }
    text.add("{keyword} {x} {area.bottom} {area.right - area.left} {area.top - area.bottom}\n")
  }

  text
}

// One fighter has these poses for a frame each. The other has none, so the chart starts on frame 0.
fn posing(poses: [List<Edges>], is_left: Bool, size: (Int, Int), move: Str = "pose") -> Sitting {
  var file = "stance guard\nmove bow\nframes 1\nmove {move}\n"
  for at, pose in poses {
    file.add("frames 1 step {step}\n{written(pose, at + 1, is_left)}")
  }

  file.add("sequence bow from guard\nplay bow\nsequence posing from guard\nplay {move}")
  (left, right) = if is_left { ("posing", "bow") } else { ("bow", "posing") }
  Sitting(chart_of(file, left, right, distance), size)
}

test "any eight rectangles of up to four digits are whole, and the picture keeps its place" {
  var rng = random.new(each(0..40))
  is_left = each(true, false)
  size = each((80, 24), (rng.between(80, 130), rng.between(24, 28)))
  poses = List.filled_by(3, at => drawn_pose(edit rng, [2, 8, 8][at], rng.between(1, 4)))
  var designer = posing(poses, is_left, size, "m".repeat(rng.between(1, 80)))
  columns = picture_columns(designer.press(""))
  for pose in poses {
    rows = list_rows(designer.press(""), is_left)
    expect rows.filter(row => row.contains(" x ")) == pose.map(area => area.line())
    expect rows.has("can't be hit") == pose.all(area => area.mark == "█")
    expect picture_columns(designer.press(sitting.right)) == columns
  }

  for key in ["d", "a", "a", "A"] { expect picture_columns(designer.press(key)) == columns }
}

test "eight of the longest lines fit, whatever else the list has to say" {
  longest = Edges { mark: "█", left: -9999, right: -9998, bottom: -9999, top: -9998 }
  is_left = each(true, false)
  size = (each(80..=130), 24)
  var designer = posing([List.filled(8, longest)], is_left, size, "m".repeat(99))
  rows = list_rows(designer.press(""), is_left)
  expect rows[0].ends_with("mm… 1/1")
  expect rows[1..] == List.filled(8, longest.line()) + ["can't be hit"]
}

test "a stance's rectangles are whole, before a step and after it" {
  (x, step_length, keys) = each((-9000, 9000, "A"), (0, -9000, "D"))
  file = "stance low\nvulnerable {x} -9000 1 1\nmove leap\nframes 1 step {step_length}\n"
    + "stance guard\nsequence leap from low\nplay leap\nsequence wait from guard\nplay leap"
  var designer = Sitting(chart_of(file, "leap", "wait", 0))
  expect list_rows(designer.press(keys), true).has("░ x -9000..-8999 y -9000..-8999")
}

test "with any rectangles, each that's listed is whole, and a mark says if some aren't" {
  var rng = random.new(each(0..60))
  is_left = each(true, false)
  pose = drawn_pose(edit rng, rng.between(1, 14), 9)
  var designer = posing([pose], is_left, (rng.between(69, 100), rng.between(20, 30)))
  var entries: List<Text> = ["pose 1/1"]
  entries += pose.map(area => area.line())
  if pose.all(area => area.mark == "█") { entries.push("can't be hit") }
  shown = list_rows(designer.press(""), is_left).join(" ")
  cut_lists = List.filled_by(entries.size, count => "{entries[..count].join(" ")} … f: more")
  expect shown == entries.join(" ") or cut_lists[2..].has(shown)
}
