// The map as a designer meets it, through the keys and the whole screen.
import random
import extra/term_ui as ui
import ./app { App }
import ./band { Window }
import ./bout { Bout }
import ./chart_model { Chart }
import ./map_model { MapPress, Mapped }
import ./model { Fighter, Gap, bout_of, brawler, close_quarters }
import ./moves_file
import ./view { Screen }

const up = "\x1b[A"
const page_up = "\x1b[5~"
const page_down = "\x1b[6~"
const down = "\x1b[B"
const escape = "\x1b"
const right = "\x1b[C"

fn start(left: Str, reply: Str, distance: Int, file: Str = moves_file.sample) -> Screen {
  sequences = moves_file.parse(file).sequences
  bout = Bout {
    left: sequences.first_where(each => each.name == left) else panic("no such sequence"),
    right: sequences.first_where(each => each.name == reply) else panic("no such reply"),
    distance,
  }

  Screen { app: App.new(bout), sequences }
}

fn flowing() -> Screen { start("flowing-staff", "jab", 150) }

fn sealed(distance: Int = 160) -> Screen { start("sealed-staff", "front-kick", distance) }

// The lines on the screen. At the usual size here, there's room for every row.
fn after(take screen: Screen, keys: Str, size: (Int, Int) = (120, 40)) -> List<Text> {
  var session = ui.Session.new(size)
  session.send_keys(keys, uses_alt: false)
  frame = session.render((edit provider) => with ui.View = edit provider { view.show(edit screen) })
  frame.text().lines().map(line => "{line.trim_end()}")
}

data Shown { label: Text, band: Text, is_selected: Bool }

// The map's rows, from the top. They're between the ruler and the legend.
fn rows(lines: [Text]) -> List<Shown> {
  legend = lines.find_where(line => line.starts_with("R opening")) else panic("no legend")
  lines[3..legend].filter_map(line => {
    (label, some(band)) = line.trim_prefix("▶").trim().cut_last(' ') else return none
    Shown { label, band, is_selected: line.starts_with("▶") }
  })
}

fn labels(lines: [Text]) -> List<Text> { rows(lines).map(row => row.label) }

fn selected(lines: [Text]) -> Text {
  [row] = rows(lines).filter(row => row.is_selected) else panic("one row should be marked")
  row.label
}

// The lines between the legend and the key hints.
fn findings(lines: [Text]) -> List<Text> {
  legend = lines.find_where(line => line.starts_with("R opening")) else panic("no legend")
  lines[legend + 1..lines.size - 1]
}

test "m maps flowing-staff against jab" {
  lines = after(flowing(), "m")
  shown = rows(lines)
  expect shown.size == 23 and shown[22].label == "0 to 10" and shown[0].label == "235 and up"
  at = shown.find_where(row => row.is_selected) else panic("none is selected")
  expect shown[at].label == "150 to 168" and shown[at - 1].label == "169"
  expect shown[at].band == "-------LLLLLLLLLLLLLLLTLLLLLLLLLRRRRTLLLLLLLL--------"
  expect findings(lines) == [
    "Open at 11 to 174. Only trades at 175 to 179.",
    "Widest opening: 8 frames, +27 to +34, at distance 36.",
    "1 opening, 2 trades at this distance. Open: +20 to +23. Trade: +10, +24.",
  ]
}

test "m maps sealed-staff against front-kick" {
  lines = after(sealed(), "m")
  expect rows(lines).size == 21 and selected(lines) == "160 to 174"
  expect findings(lines)[..2] == [
    "Open at 46 to 154, 175 to 209. Only trades at 155 to 174, 210 to 214.",
    "Widest opening: 8 frames, -10 to -3, at distance 46.",
  ]
}

test "findings that don't fit say how to read the rest" {
  expect findings(after(sealed(), "m", (40, 24))).all(line => line.ends_with("… f: more"))
}

test "the arrows move one row and the page keys ten, and they stop at the ends" {
  all_labels = labels(after(flowing(), "m"))
  expect selected(after(flowing(), "m{up}")) == "169"
  expect selected(after(flowing(), "m{page_up.repeat(3)}{up}")) == "235 and up"
  expect selected(after(flowing(), "m{page_down.repeat(3)}{down}")) == "0 to 10"
  expect selected(after(flowing(), "m{page_up.repeat(3)}{page_down}")) == all_labels[10]
  expect selected(after(flowing(), "m{page_down.repeat(3)}{page_up}{down}")) == all_labels[13]
}

test "at 80 by 24, the selected row is always in sight" {
  for row, label in labels(after(flowing(), "m")) {
    expect selected(after(flowing(), "m{page_up.repeat(3)}{down.repeat(row)}", (80, 24))) == label
  }
}

fn is_chart_at(lines: [Text], distance: Int, outcome: Str) -> Bool {
  lines[0].contains(" distance {distance} ") and lines.any(line => line.starts_with(outcome))
}

test "w selects the nearest of the widest openings, and Esc leaves it" {
  expect selected(after(flowing(), "mw")) == "36 to 45"
  expect is_chart_at(after(flowing(), "mw{escape}"), 150, "Offset +20:")
}

test "n selects the next farther row with an opening, and Enter charts its nearest distance" {
  expect selected(after(sealed(), "mn")) == "175 to 184"
  expect is_chart_at(
    after(sealed(), "mn\r"),
    175,
    "Offset +21: an opening. Right lands first on frame 29, during overhead.",
  )
}

test "p passes over a row that has only trades" {
  expect selected(after(sealed(), "m{down}")) == "155 to 159"
  expect selected(after(sealed(), "mp")) == "61 to 154"
  expect is_chart_at(after(sealed(), "mp\r"), 61, "Offset -8:")
}

test "n and p go around at the ends" {
  expect selected(after(sealed(207), "mn")) == "46 to 50"
  expect after(sealed(207), "mnp") == after(sealed(207), "m")
}

test "Enter keeps a distance that the row holds, and the zoom, but goes to the first opening" {
  expect is_chart_at(after(sealed(150), "m\r"), 150, "Offset -8:")
  expect after(sealed(150), "++D{right}m{up}{down}\r") == after(sealed(150), "++")
}

test "Esc or m returns to the chart as it was" {
  before = each("", "++Dd{right}{down}")
  expect after(flowing(), "{before}mwn{up}{each(escape, "m")}") == after(flowing(), before)
}

test "a change of fighters selects the chart's distance again, and a canceled list doesn't" {
  expect selected(after(flowing(), "mw{each("s", "1\r", "2\r")}")) == "150 to 168"
  expect after(flowing(), "mw2{down}{escape}") == after(flowing(), "mw")
}

fn compare_with_model(
  one: Fighter,
  other: Fighter,
  gap: Int,
  keys: [MapPress],
  window: Window = 1,
) {
  screen = Screen { app: App.new(bout_of(one, other, gap), window), sequences: [] }
  var expected = Mapped.new(Chart.new(one, other, gap, window)), typed = "m"
  for key in keys {
    typed.add(key.bytes)
    expected.press(key)
    lines = after(screen, typed, (160, 24))
    expect selected(lines) == expected.rows[expected.selected].label()
    expect findings(lines) == expected.findings()
  }

  for (key, chart) in [("\r", expected.entered()), ("m", expected.chart)] {
    expect is_chart_at(after(screen, typed + key), chart.distance, chart.outcome_line())
  }
}

type MapPresses = List<MapPress> where it.size <= 6

test "after any keys, the selected row, the findings and the way out are the model's" (
  one: Fighter,
  other: Fighter,
  gap: Gap,
  keys: MapPresses,
) {
  compare_with_model(one, other, gap, keys)
}

test "a session in the map at close quarters follows the model" {
  var rng = random.new(each(0..10))
  keys = List.filled_by(12, _ => MapPress.all[rng.below(MapPress.all.size)])
  compare_with_model(brawler(edit rng), brawler(edit rng), close_quarters, keys)
}

test "with a window, a session in the map follows the model" {
  var rng = random.new(each(10..20))
  keys = List.filled_by(8, _ => MapPress.all[rng.below(MapPress.all.size)])
  compare_with_model(brawler(edit rng), brawler(edit rng), close_quarters, keys, rng.between(2, 5))
}

test "the chart's other keys do nothing in the map" {
  key = each("a", "d", "A", "D", "+", "=", "-", "0", right, "\x1b[D", "\x1b[1;2C", "\x1b[1;2D")
  expect after(flowing(), "+m{key}") == after(flowing(), "m")
  expect after(flowing(), "+m{key}m") == after(flowing(), "+")
}

test "s swaps the fighters in the map, and in the chart behind it" {
  lines = after(flowing(), "ms")
  expect labels(lines) == labels(after(flowing(), "m")) and selected(lines) == "150 to 168"
  expect findings(lines)[..2]
    == ["Open at 26 to 234.", "Widest opening: 38 frames, -32 to +5, at distance 180."]
  expect after(flowing(), "d{right}ms{escape}") == after(flowing(), "d{right}s")
}

test "the map follows a fighter who is chosen from a list" {
  choice = "{each("1", "2")}{down}{down}\r"
  expect after(flowing(), "m{choice}") == after(flowing(), "{choice}m")
  expect after(flowing(), "dm{choice}m") == after(flowing(), choice)
}

// Returns a dialog's lines, with one space between words.
fn dialog(lines: [Text]) -> List<Text> {
  lines.filter_map(line => (try line.split_text("│").get(1)).words().list().join(" "))
}

test "a list opened from the map covers every distance" {
  sealed_and_jab = start("sealed-staff", "jab", 150)
  expect dialog(after(sealed_and_jab, "m2", (80, 24)))[..7] == [
    "Sequence At any distance",
    "flowing-staff Open at 16 to 264",
    "jab Open at 11 to 119",
    "sealed-staff Open at 16 to 264",
    "front-kick Open at 46 to 154, 175 to 209",
    "rising-palm Open at 16 to 169",
    "unguarded-jab Open at 11 to 119",
  ]

  chosen = after(sealed_and_jab, "m2{down.repeat(3)}\r")
  expect chosen[0].contains("Right: rising-palm") and rows(chosen).size == 26
  expect dialog(after(sealed_and_jab, "mm2"))[0] == "Sequence At this distance"
}

test "the help mentions the map, and Esc closes it without leaving the map" {
  expect after(flowing(), "m?", (80, 24)).any(line => line.contains("m      Map the openings"))
  expect after(flowing(), "m?{escape}") == after(flowing(), "m")
}

test "the map is drawn at any size" (columns: u8, lines: u8) {
  _ = after(sealed(), "m2", (Int(columns), Int(lines)))
}

// Multiplies every rectangle's numbers, every step and the distance by a million.
fn in_tiny_units(line: Str) -> Text {
  match line.words().list() {
    ["vulnerable" | "strike" | "distance", ..] => line.words()
      .map(word => if word.to_int() is some(length) { "{length * 1_000_000}" } else { "{word}" })
      .join(" ")
    ["frames", _, "step", _] => "{line}000000"
    else => "{line}"
  }
}

test "lengths a million times larger give the same rows, to the unit" {
  file = moves_file.sample.lines().map(line => in_tiny_units(line)).join("\n")
  lines = after(start("sealed-staff", "front-kick", 150_000_000, file), "m")
  expect rows(lines).map(row => row.band) == rows(after(sealed(), "m")).map(row => row.band)
  expect rows(lines).size == 21
  expect findings(lines)[0]
    == "Open at 45000001 to 154999999, 175000000 to 209999999. "
      + "Only trades at 155000000 to 174999999, 210000000 to 214999999."
}

// The poke reaches just one unit further than the push.
const one_unit = """
  stance guard
  move push
    frames 3
      vulnerable -10 0 20 100
      strike 0 0 50 100
  move poke
    frames 3
      vulnerable -10 0 20 100
      strike 0 0 51 100
  move bow
    frames 3
  sequence wall from guard
    play push
  sequence poke from guard
    play poke
  sequence bow from guard
    play bow
  """

fn wall_against(reply: Str) -> Screen { start("wall", reply, 100, one_unit) }

test "an opening that's one unit wide has its own row" {
  lines = after(wall_against("poke"), "m")
  expect rows(lines).map(row => "{row.label} {row.band}")
    == ["61 and up -------", "60 -RRRRR-", "0 to 59 -TTTTT-"]
  expect findings(lines)[..2] == [
    "Open at 60. Only trades at 0 to 59.",
    "Widest opening: 5 frames, -2 to +2, at distance 60.",
  ]
  expect findings(after(wall_against("poke"), "ms"))
    == ["No opening at any distance. Only trades at 0 to 59.", "No opening at this distance."]
}

test "a list gives a sequence's trades only if it has no opening" {
  expect dialog(after(wall_against("poke"), "m2"))[1..4]
    == ["wall Only trades at 0 to 59", "poke Open at 60", "bow No opening"]
}

test "with no opening, n, p and w do nothing" {
  keys = "ms{each("", down, page_down)}"
  expect after(wall_against("poke"), keys + each("n", "p", "w"))
    == after(wall_against("poke"), keys)
}

test "fighters who never meet have one row" {
  lines = after(wall_against("bow"), "m")
  expect rows(lines) == [Shown { label: "0 and up", band: "-------", is_selected: true }]
  expect findings(lines) == ["No opening at any distance.", "No opening at this distance."]
}
