// The window as a designer meets it, on the sample, through the keys and the whole screen.
import ./band { Window }
import ./moves_file { sample }
import ./sitting { Sitting, chart_of, dialog_words, down, page_up, roomy }

fn with_window(
  window: Window,
  distance: Int = 150,
  tested: Str = "flowing-staff",
  reply: Str = "jab",
) -> Sitting {
  Sitting(chart_of(sample, tested, reply, distance, window), roomy)
}

fn offset_in(lines: [Text]) -> Text {
  outcome = lines.first_where(line => line.starts_with("Offset ")) else panic("no outcome")
  outcome.trim_prefix("Offset ").cut(':').0
}

test "n and p go around the openings that aren't tight" {
  expect ["", "n", "nn", "nnp"].map(keys => offset_in(with_window(3, 100).press(keys)))
    == ["-5", "+20", "-5", "+20"]
  expect offset_in(with_window(2, 100).press("nn")) == "+33"
}

test "a tight opening is still in the band, and can be slid to and read" {
  to_tight = "nDdddd"
  lines = with_window(3, 100).press(to_tight)
  expect lines.any(line => line.trim() == "rrrrrrrRRRRRRTLLLLLLLLTLLLLLLLLLRRRRTLLLLLLLLRRrrrrrr")
  expect lines.has("Offset +34: an opening. Right lands first on frame 39, during withdraw.")
  expect offset_in(with_window(3, 100).press("{to_tight}p")) == "+20"
}

test "the chart starts at the first opening that isn't tight, however it's reached" {
  expect offset_in(with_window(5, reply: "rising-palm").press(each("", "Dm\r"))) == "+14"
  expect offset_in(with_window(5).press("2{down.repeat(3)}\r")) == "+14"
  expect offset_in(with_window(5).press("m2{down.repeat(3)}\rm")) == "+14"
}

test "if every opening is tight, the chart starts at 0, and n and p do nothing" {
  expect offset_in(with_window(5).press("")) == "0"
  expect with_window(5).press("d{each("n", "p")}") == with_window(5).press("d")
}

test "tight openings aren't counted or listed, but trades are at any width" {
  trades = "Trade: +1, +10, +24."
  expect with_window(each(3, 4), 100)
    .press("")
    .has("2 openings, 3 trades at this distance. Open: -5 to 0, +20 to +23. {trades}")
  expect with_window(2, 100)
    .press("")
    .has("3 openings, 3 trades at this distance. Open: -5 to 0, +20 to +23, +33 to +34. {trades}")
  expect with_window(5, reply: "rising-palm")
    .press("")
    .has("1 opening, 2 trades at this distance. Open: +14 to +22. Trade: +9 to +13, +23 to +26.")
}

test "the window holds through a swap and a change of distance" {
  var designer = with_window(5, 100, "jab", "flowing-staff")
  swapped = "1 opening, 3 trades at this distance. Open: -5 to 0. Trade: +1, +10, +24."
  expect designer.press("").any(line => line.starts_with("3 openings"))
  expect designer.press("s").has(swapped)
  farther = designer.press(page_up)
  expect farther[0].contains(" distance 110 ") and farther.has(swapped)
}

test "in the map, only the selected row's line leaves out tight openings" {
  lines = with_window(7, 50).press("m")
  legend = lines.find_where(line => line.starts_with("R opening")) else panic("no legend")
  rows = lines[3..legend].filter(line => not line.is_empty())
  expect rows.size == 23 and rows.any(row => row.starts_with("▶   46 to 55 "))
  expect lines[legend + 1..legend + 4] == [
    "Open at 11 to 174. Only trades at 175 to 179.",
    "Widest opening: 8 frames, +27 to +34, at distance 36.",
    "1 opening, 1 trade at this distance. Open: +27 to +34. Trade: +1.",
  ]

  expect with_window(7, 50).press("mw\r")[0].contains(" distance 36 ")
  expect offset_in(with_window(7, 50).press("mw\r")) == "+27"
}

test "a bout with no opening at all still says so" {
  var designer = with_window(3, tested: "sealed-staff")
  expect offset_in(designer.press("")) == "0"
  expect designer.press("").has("No opening, 3 trades at this distance. Trade: +10, +20, +29.")
}

test "a bout whose openings are all tight isn't said to have none" {
  expect with_window(each(5, 65_535))
    .press(each("", "m"))
    .has("Only tight openings, 2 trades at this distance. Trade: +10, +24.")
}

test "at any offset, the window changes no line of the chart but the count's" {
  keys = "AAAAAA{"d".repeat(each(0..=52))}"
  plain = with_window(1, 100).press(keys)
  lines = with_window(each(3, 65_535), 100).press(keys)
  count = lines.size - 2
  expect lines[..count] == plain[..count] and lines[count + 1..] == plain[count + 1..]
}

test "a list opened from the chart doesn't count tight openings" {
  lines = dialog_words(with_window(6, 100).press("2"))
  top = lines.find("Sequence At this distance") else panic("no list")
  expect lines[top + 1..top + 7] == [
    "flowing-staff 1 opening, 1 trade",
    "jab 1 opening, 3 trades",
    "sealed-staff 1 opening, 1 trade",
    "front-kick 1 opening, 2 trades",
    "rising-palm 3 openings, 3 trades",
    "unguarded-jab 1 opening, 1 trade",
  ]

  rising_palm = "2{down.repeat(3)}\r"
  expect offset_in(with_window(6, 100).press(rising_palm)) == "-6"
  expect offset_in(with_window(6, 100).press("{rising_palm}n")) == "+14"
}

test "a list tells a sequence with only tight openings from one with none" {
  lines = dialog_words(with_window(5).press("1"))
  expect lines.has("flowing-staff Only tight openings, 2 trades")
  expect lines.has("sealed-staff No opening, 3 trades")
}

test "the window changes nothing in a list opened from the map" {
  keys = "m{each("1", "2")}"
  plain = with_window(1).press(keys)
  lines = with_window(65_535).press(keys)
  expect dialog_words(lines).has("Sequence At any distance")
  expect lines[..lines.size - 2] == plain[..lines.size - 2]
}
