// The lists beside the picture, on the whole screen.
import ./sitting { Sitting, chart_of, dialog_rows, page_down }

fn in_millimeters(more_bottoms: [Int]) -> Sitting {
  file = """
    stance guard
    move jab
      frames 12
        strike 300 1000 650 200
        vulnerable -200 1000 400 150
        vulnerable -200 1150 400 150
        vulnerable -200 1300 400 150
        vulnerable -100 1450 240 300
    {more_bottoms.map(y => "vulnerable -200 {y} 400 300").join("\n")}
    sequence jab from guard
      play jab
    """

  Sitting(chart_of(file, "jab", "jab", 1500))
}

// Each list's heading is on the row above this one.
const first_row = 3

fn has_sides(line: Str, left: Str, right: Str) -> Bool {
  line.starts_with("{left} ") and line.ends_with(" {right}")
}

test "five rectangles in millimeters keep their bottoms and tops" {
  var designer = in_millimeters([])
  rows = designer.press("")[first_row..]
  expect has_sides(rows[0], "█ x 300..950 y 1000..1200", "█ x 550..1200 y 1000..1200")
  expect has_sides(rows[1], "░ x -200..200 y 1000..1150", "░ x 1300..1700 y 1000..1150")
  expect has_sides(rows[2], "░ x -200..200 y 1150..1300", "░ x 1300..1700 y 1150..1300")
  expect has_sides(rows[3], "░ x -200..200 y 1300..1450", "░ x 1300..1700 y 1300..1450")
  expect has_sides(rows[4], "░ x -100..140 y 1450..1750", "░ x 1360..1600 y 1450..1750")
}

test "eight are whole, and a mark follows only if there are more" {
  has_more = each(false, true)
  bottoms = [100, 400, 700, 2000, 3000, 4000, 5000, 6000]
  var designer = in_millimeters(if has_more { bottoms[..] } else { bottoms[..3] })
  rows = designer.press("")[first_row..]
  expect has_sides(rows[0], "█ x 300..950 y 1000..1200", "█ x 550..1200 y 1000..1200")
  expect has_sides(rows[7], "░ x -200..200 y 700..1000", "░ x 1300..1700 y 700..1000")
  expect has_sides(rows[8], "… f: more", "… f: more") == has_more
}

test "f reaches all thirteen of each fighter's" {
  var designer = in_millimeters([100, 400, 700, 2000, 3000, 4000, 5000, 6000])
  seen = Set.of(dialog_rows(designer.press("f")) + dialog_rows(designer.press(page_down)))
  expect seen.count(row => row.contains(" x ")) == 26 and seen.has("░ x 1300..1700 y 6000..6300")
}
