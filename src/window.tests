// The window as a designer meets it, on the sample, through the keys and the whole screen.
import extra/term_ui as ui
import ./app { App }
import ./band { Window }
import ./bout { Bout }
import ./moves_file
import ./view { Screen }

const down = "\x1b[B"

fn start(
  window: Window,
  distance: Int = 150,
  left: Str = "flowing-staff",
  right: Str = "jab",
) -> Screen {
  sequences = moves_file.parse(moves_file.sample).sequences
  bout = Bout {
    left: sequences.first_where(each => each.name == left) else panic("no such sequence"),
    right: sequences.first_where(each => each.name == right) else panic("no such reply"),
    distance,
  }

  Screen { app: App.new(bout, window), sequences }
}

// The lines on the screen, with one space between words and none of a dialog's sides.
fn after(take screen: Screen, keys: Str) -> List<Text> {
  var session = ui.Session.new((120, 40))
  session.send_keys(keys, uses_alt: false)
  frame = session.render((edit provider) => with ui.View = edit provider { view.show(edit screen) })
  frame.text().lines().map(line => (line.split_text("│").get(1) else line).words().list().join(" "))
}

fn offset_after(screen: Screen, keys: Str) -> Text {
  lines = after(screen, keys)
  outcome = lines.first_where(line => line.starts_with("Offset ")) else panic("no outcome")
  outcome.trim_prefix("Offset ").cut(':').0
}

test "n and p go around the openings that aren't tight" {
  expect ["", "n", "nn", "nnp"].map(keys => offset_after(start(3, 100), keys))
    == ["-5", "+20", "-5", "+20"]
  expect offset_after(start(2, 100), "nn") == "+33"
}

test "a tight opening is still in the band, and can be slid to and read" {
  to_tight = "nDdddd"
  lines = after(start(3, 100), to_tight)
  expect lines.has("rrrrrrrRRRRRRTLLLLLLLLTLLLLLLLLLRRRRTLLLLLLLLRRrrrrrr")
  expect lines.has("Offset +34: an opening. Right lands first on frame 39, during withdraw.")
  expect offset_after(start(3, 100), "{to_tight}p") == "+20"
}

test "the chart starts at the first opening that isn't tight, however it's reached" {
  expect offset_after(start(5, right: "rising-palm"), each("", "Dm\r")) == "+14"
  expect offset_after(start(5), "2{down.repeat(3)}\r") == "+14"
  expect offset_after(start(5), "m2{down.repeat(3)}\rm") == "+14"
}

test "if every opening is tight, the chart starts at 0, and n and p do nothing" {
  expect offset_after(start(5), "") == "0"
  expect after(start(5), "d{each("n", "p")}") == after(start(5), "d")
}
