// The box that f opens, as a designer meets it.
import ./band { Window }
import ./moves_file { sample }
import ./sitting { Sitting, chart_of, dialog_rows }

fn sealed(window: Window = 1) -> Sitting {
  Sitting(chart_of(sample, "sealed-staff", "rising-palm", 100, window))
}

fn box_text(lines: [Text]) -> Text { dialog_rows(lines).join(" ") }

const trades = "Trade: 0 to +3, +9 to +13, +19 to +22, +28 to +31."

test "openings and trades that don't fit their line can be read in the box" {
  count = "5 openings, 4 trades at this distance. "
    + "Open: -6 to -1, +4 to +8, +14 to +18, +23 to +27, +32 to +38. {trades}"
  var designer = sealed()
  expect designer.press("")[22].ends_with("… f: more")
  from_chart = box_text(designer.press("f"))
  expect from_chart.contains("Offset -6: an opening. Right lands first on frame 0, during thrust.")
  expect from_chart.contains(count)

  from_map = box_text(designer.press("fmf"))
  expect from_map.contains("Open at 16 to 169. Only trades at 170 to 174.")
  expect from_map.contains("Widest opening: 16 frames, +23 to +38, at distance 66.")
  expect from_map.contains(count)
}

test "the box leaves out tight openings" {
  var designer = sealed(6)
  expect box_text(designer.press(each("f", "mf")))
    .contains("2 openings, 4 trades at this distance. Open: -6 to -1, +32 to +38. {trades}")
}
