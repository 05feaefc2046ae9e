// The window as a designer meets it, on the sample, through the keys and the whole screen.
import extra/term_ui as ui
import ./app { App }
import ./band { Window }
import ./bout { Bout }
import ./moves_file
import ./view { Screen }

const down = "\x1b[B"
const page_up = "\x1b[5~"

fn start(
  window: Window,
  distance: Int = 150,
  left: Str = "flowing-staff",
  right: Str = "jab",
) -> Screen {
  sequences = moves_file.parse(moves_file.sample).sequences
  bout = Bout {
    left: sequences.first_where(each => each.name == left) else panic("no such sequence"),
    right: sequences.first_where(each => each.name == right) else panic("no such reply"),
    distance,
  }

  Screen { app: App.new(bout, window), sequences }
}

// The lines on the screen, with one space between words and none of a dialog's sides.
fn after(take screen: Screen, keys: Str) -> List<Text> {
  var session = ui.Session.new((120, 40))
  session.send_keys(keys, uses_alt: false)
  frame = session.render((edit provider) => with ui.View = edit provider { view.show(edit screen) })
  frame.text().lines().map(line => (line.split_text("│").get(1) else line).words().list().join(" "))
}

fn offset_after(screen: Screen, keys: Str) -> Text {
  lines = after(screen, keys)
  outcome = lines.first_where(line => line.starts_with("Offset ")) else panic("no outcome")
  outcome.trim_prefix("Offset ").cut(':').0
}

test "n and p go around the openings that aren't tight" {
  expect ["", "n", "nn", "nnp"].map(keys => offset_after(start(3, 100), keys))
    == ["-5", "+20", "-5", "+20"]
  expect offset_after(start(2, 100), "nn") == "+33"
}

test "a tight opening is still in the band, and can be slid to and read" {
  to_tight = "nDdddd"
  lines = after(start(3, 100), to_tight)
  expect lines.has("rrrrrrrRRRRRRTLLLLLLLLTLLLLLLLLLRRRRTLLLLLLLLRRrrrrrr")
  expect lines.has("Offset +34: an opening. Right lands first on frame 39, during withdraw.")
  expect offset_after(start(3, 100), "{to_tight}p") == "+20"
}

test "the chart starts at the first opening that isn't tight, however it's reached" {
  expect offset_after(start(5, right: "rising-palm"), each("", "Dm\r")) == "+14"
  expect offset_after(start(5), "2{down.repeat(3)}\r") == "+14"
  expect offset_after(start(5), "m2{down.repeat(3)}\rm") == "+14"
}

test "if every opening is tight, the chart starts at 0, and n and p do nothing" {
  expect offset_after(start(5), "") == "0"
  expect after(start(5), "d{each("n", "p")}") == after(start(5), "d")
}

test "tight openings aren't counted or listed, but trades are at any width" {
  trades = "Trade: +1, +10, +24."
  expect after(start(each(3, 4), 100), "")
    .has("2 openings, 3 trades at this distance. Open: -5 to 0, +20 to +23. {trades}")
  expect after(start(2, 100), "")
    .has("3 openings, 3 trades at this distance. Open: -5 to 0, +20 to +23, +33 to +34. {trades}")
  expect after(start(5, right: "rising-palm"), "")
    .has("1 opening, 2 trades at this distance. Open: +14 to +22. Trade: +9 to +13, +23 to +26.")
}

test "the window holds through a swap and a change of distance" {
  screen = start(5, 100, "jab", "flowing-staff")
  swapped = "1 opening, 3 trades at this distance. Open: -5 to 0. Trade: +1, +10, +24."
  expect after(screen, "").any(line => line.starts_with("3 openings"))
  expect after(screen, "s").has(swapped)
  farther = after(screen, "s{page_up}")
  expect farther[0].contains(" distance 110 ") and farther.has(swapped)
}

test "in the map, only the selected row's line leaves out tight openings" {
  lines = after(start(7, 50), "m")
  legend = lines.find_where(line => line.starts_with("R opening")) else panic("no legend")
  rows = lines[3..legend].filter(line => not line.is_empty())
  expect rows.size == 23 and rows.any(row => row.starts_with("▶ 46 to 55 "))
  expect lines[legend + 1..legend + 4] == [
    "Open at 11 to 174. Only trades at 175 to 179.",
    "Widest opening: 8 frames, +27 to +34, at distance 36.",
    "1 opening, 1 trade at this distance. Open: +27 to +34. Trade: +1.",
  ]

  expect after(start(7, 50), "mw\r")[0].contains(" distance 36 ")
  expect offset_after(start(7, 50), "mw\r") == "+27"
}

test "a bout with no opening at all still says so" {
  screen = start(3, left: "sealed-staff")
  expect offset_after(screen, "") == "0"
  expect after(screen, "").has("No opening, 3 trades at this distance. Trade: +10, +20, +29.")
}

test "a bout whose openings are all tight isn't said to have none" {
  expect after(start(each(5, 65_535)), each("", "m"))
    .has("Only tight openings, 2 trades at this distance. Trade: +10, +24.")
}

test "at any offset, the window changes no line of the chart but the count's" {
  keys = "AAAAAA{"d".repeat(each(0..=52))}"
  plain = after(start(1, 100), keys)
  lines = after(start(each(3, 65_535), 100), keys)
  count = lines.size - 2
  expect lines[..count] == plain[..count] and lines[count + 1..] == plain[count + 1..]
}

test "a list opened from the chart doesn't count tight openings" {
  lines = after(start(6, 100), "2")
  top = lines.find("Sequence At this distance") else panic("no list")
  expect lines[top + 1..top + 7] == [
    "flowing-staff 1 opening, 1 trade",
    "jab 1 opening, 3 trades",
    "sealed-staff 1 opening, 1 trade",
    "front-kick 1 opening, 2 trades",
    "rising-palm 3 openings, 3 trades",
    "unguarded-jab 1 opening, 1 trade",
  ]

  rising_palm = "2{down.repeat(3)}\r"
  expect offset_after(start(6, 100), rising_palm) == "-6"
  expect offset_after(start(6, 100), "{rising_palm}n") == "+14"
}

test "a list tells a sequence with only tight openings from one with none" {
  lines = after(start(5), "1")
  expect lines.has("flowing-staff Only tight openings, 2 trades")
  expect lines.has("sealed-staff No opening, 3 trades")
}

test "the window changes nothing in a list opened from the map" {
  keys = "m{each("1", "2")}"
  plain = after(start(1), keys)
  lines = after(start(65_535), keys)
  expect lines.has("Sequence At any distance")
  expect lines[..lines.size - 2] == plain[..lines.size - 2]
}
