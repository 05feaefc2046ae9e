// The map as a designer meets it, through the keys and the whole screen.
import random
import ./app { App }
import ./band { Window }
import ./chart_model { Chart }
import ./map_model { MapPress, Mapped }
import ./model { Fighter, Gap, bout_of, brawler, close_quarters }
import ./moves_file { sample }
import ./sitting {
  Sitting, bare_chart, chart_of, dialog_words, down, escape, left, page_down, page_up, right, roomy,
  shift_left, shift_right, shows, up,
}

fn flowing(size: (Int, Int) = roomy) -> Sitting {
  Sitting(chart_of(sample, "flowing-staff", "jab", 150), size)
}

fn sealed(distance: Int = 160, size: (Int, Int) = roomy) -> Sitting {
  Sitting(chart_of(sample, "sealed-staff", "front-kick", distance), size)
}

data Shown { label: Text, band: Text, is_selected: Bool }

// The map's rows, from the top. They're between the ruler and the legend.
fn rows(lines: [Text]) -> List<Shown> {
  legend = lines.find_where(line => line.starts_with("R opening")) else panic("no legend")
  lines[3..legend].filter_map(line => {
    (label, some(band)) = line.trim_prefix("▶").trim().cut_last(' ') else return none
    Shown { label, band, is_selected: line.starts_with("▶") }
  })
}

fn labels(lines: [Text]) -> List<Text> { rows(lines).map(row => row.label) }

fn selected(lines: [Text]) -> Text {
  [row] = rows(lines).filter(row => row.is_selected) else panic("one row should be marked")
  row.label
}

// The lines between the legend and the key hints.
fn findings(lines: [Text]) -> List<Text> {
  legend = lines.find_where(line => line.starts_with("R opening")) else panic("no legend")
  lines[legend + 1..lines.size - 1]
}

test "m maps flowing-staff against jab" {
  lines = flowing().press("m")
  shown = rows(lines)
  expect shown.size == 23 and shown[22].label == "0 to 10" and shown[0].label == "235 and up"
  at = shown.find_where(row => row.is_selected) else panic("none is selected")
  expect shown[at].label == "150 to 168" and shown[at - 1].label == "169"
  expect shown[at].band == "-------LLLLLLLLLLLLLLLTLLLLLLLLLRRRRTLLLLLLLL--------"
  expect findings(lines) == [
    "Open at 11 to 174. Only trades at 175 to 179.",
    "Widest opening: 8 frames, +27 to +34, at distance 36.",
    "1 opening, 2 trades at this distance. Open: +20 to +23. Trade: +10, +24.",
  ]
}

test "m maps sealed-staff against front-kick" {
  lines = sealed().press("m")
  expect rows(lines).size == 21 and selected(lines) == "160 to 174"
  expect findings(lines)[..2] == [
    "Open at 46 to 154, 175 to 209. Only trades at 155 to 174, 210 to 214.",
    "Widest opening: 8 frames, -10 to -3, at distance 46.",
  ]
}

test "findings that don't fit say how to read the rest" {
  expect findings(sealed(size: (40, 24)).press("m")).all(line => line.ends_with("… f: more"))
}

test "the arrows move one row and the page keys ten, and they stop at the ends" {
  all_labels = labels(flowing().press("m"))
  expect selected(flowing().press("m{up}")) == "169"
  expect selected(flowing().press("m{page_up.repeat(3)}{up}")) == "235 and up"
  expect selected(flowing().press("m{page_down.repeat(3)}{down}")) == "0 to 10"
  expect selected(flowing().press("m{page_up.repeat(3)}{page_down}")) == all_labels[10]
  expect selected(flowing().press("m{page_down.repeat(3)}{page_up}{down}")) == all_labels[13]
}

test "at 80 by 24, the selected row is always in sight" {
  for row, label in labels(flowing().press("m")) {
    expect selected(flowing((80, 24)).press("m{page_up.repeat(3)}{down.repeat(row)}")) == label
  }
}

fn is_chart_at(lines: [Text], distance: Int, outcome: Str) -> Bool {
  lines[0].contains(" distance {distance} ") and lines.any(line => line.starts_with(outcome))
}

test "w selects the nearest of the widest openings, and Esc leaves it" {
  expect selected(flowing().press("mw")) == "36 to 45"
  expect is_chart_at(flowing().press("mw{escape}"), 150, "Offset +20:")
}

test "n selects the next farther row with an opening, and Enter charts its nearest distance" {
  expect selected(sealed().press("mn")) == "175 to 184"
  expect is_chart_at(
    sealed().press("mn\r"),
    175,
    "Offset +21: an opening. Right lands first on frame 29, during overhead.",
  )
}

test "p passes over a row that has only trades" {
  expect selected(sealed().press("m{down}")) == "155 to 159"
  expect selected(sealed().press("mp")) == "61 to 154"
  expect is_chart_at(sealed().press("mp\r"), 61, "Offset -8:")
}

test "n and p go around at the ends" {
  expect selected(sealed(207).press("mn")) == "46 to 50"
  expect sealed(207).press("mnp") == sealed(207).press("m")
}

test "Enter keeps a distance that the row holds, and the zoom, but goes to the first opening" {
  expect is_chart_at(sealed(150).press("m\r"), 150, "Offset -8:")
  expect sealed(150).press("++D{right}m{up}{down}\r") == sealed(150).press("++")
}

test "Esc or m returns to the chart as it was" {
  before = each("", "++Dd{right}{down}")
  expect flowing().press("{before}mwn{up}{each(escape, "m")}") == flowing().press(before)
}

test "a change of fighters selects the chart's distance again, and a canceled list doesn't" {
  expect selected(flowing().press("mw{each("s", "1\r", "2\r")}")) == "150 to 168"
  expect flowing().press("mw2{down}{escape}") == flowing().press("mw")
}

fn compare_with_model(
  one: Fighter,
  other: Fighter,
  gap: Int,
  keys: [MapPress],
  window: Window = 1,
) {
  screen = bare_chart(App.new(bout_of(one, other, gap), window))
  var expected = Mapped.new(Chart.new(one, other, gap, window)), typed = "m"
  for key in keys {
    typed.add(key.bytes)
    expected.press(key)
    lines = Sitting(screen, (160, 24)).press(typed)
    expect selected(lines) == expected.rows[expected.selected].label()
    expect findings(lines) == expected.findings()
  }

  for (key, chart) in [("\r", expected.entered()), ("m", expected.chart)] {
    expect is_chart_at(
      Sitting(screen, roomy).press(typed + key),
      chart.distance,
      chart.outcome_line(),
    )
  }
}

type MapPresses = List<MapPress> where it.size <= 6

test "after any keys, the selected row, the findings and the way out are the model's" (
  one: Fighter,
  other: Fighter,
  gap: Gap,
  keys: MapPresses,
) {
  compare_with_model(one, other, gap, keys)
}

test "a session in the map at close quarters follows the model" {
  var rng = random.new(each(0..10))
  keys = List.filled_by(12, _ => MapPress.all[rng.below(MapPress.all.size)])
  compare_with_model(brawler(edit rng), brawler(edit rng), close_quarters, keys)
}

test "with a window, a session in the map follows the model" {
  var rng = random.new(each(10..20))
  keys = List.filled_by(8, _ => MapPress.all[rng.below(MapPress.all.size)])
  compare_with_model(brawler(edit rng), brawler(edit rng), close_quarters, keys, rng.between(2, 5))
}

test "the chart's other keys do nothing in the map" {
  key = each("a", "d", "A", "D", "+", "=", "-", "0", right, left, shift_right, shift_left)
  expect flowing().press("+m{key}") == flowing().press("m")
  expect flowing().press("+m{key}m") == flowing().press("+")
}

test "s swaps the fighters in the map, and in the chart behind it" {
  lines = flowing().press("ms")
  expect labels(lines) == labels(flowing().press("m")) and selected(lines) == "150 to 168"
  expect findings(lines)[..2]
    == ["Open at 26 to 234.", "Widest opening: 38 frames, -32 to +5, at distance 180."]
  expect flowing().press("d{right}ms{escape}") == flowing().press("d{right}s")
}

test "the map follows a fighter who is chosen from a list" {
  choice = "{each("1", "2")}{down}{down}\r"
  expect flowing().press("m{choice}") == flowing().press("{choice}m")
  expect flowing().press("dm{choice}m") == flowing().press(choice)
}

test "a list opened from the map covers every distance" {
  sealed_and_jab = chart_of(sample, "sealed-staff", "jab", 150)
  expect dialog_words(Sitting(sealed_and_jab, (80, 24)).press("m2"))[..7] == [
    "Sequence At any distance",
    "flowing-staff Open at 16 to 264",
    "jab Open at 11 to 119",
    "sealed-staff Open at 16 to 264",
    "front-kick Open at 46 to 154, 175 to 209",
    "rising-palm Open at 16 to 169",
    "unguarded-jab Open at 11 to 119",
  ]

  chosen = Sitting(sealed_and_jab, roomy).press("m2{down.repeat(3)}\r")
  expect chosen[0].contains("Right: rising-palm") and rows(chosen).size == 26
  expect dialog_words(Sitting(sealed_and_jab, roomy).press("mm2"))[0] == "Sequence At this distance"
}

test "the help mentions the map, and Esc closes it without leaving the map" {
  expect shows(flowing((80, 24)).press("m?"), "m      Map the openings")
  expect flowing().press("m?{escape}") == flowing().press("m")
}

test "the map is drawn at any size" (columns: u8, lines: u8) {
  _ = sealed(size: (Int(columns), Int(lines))).press("m2")
}

test "keys reach the chart and the map even on a screen with no room for either" {
  keys = "dmw{each("", "\r", escape)}"
  var designer = flowing(each((0, 0), (80, 0), (0, 24), (1, 1)))
  _ = designer.press(keys)
  expect designer.resize(roomy) == flowing().press(keys)
}

// Multiplies every rectangle's numbers, every step and the distance by a million.
fn in_tiny_units(line: Str) -> Text {
  match line.words().list() {
    ["vulnerable" | "strike" | "distance", ..] => line.words()
      .map(word => if word.to_int() is some(length) { "{length * 1_000_000}" } else { "{word}" })
      .join(" ")
    ["frames", _, "step", _] => "{line}000000"
    else => "{line}"
  }
}

test "lengths a million times larger give the same rows, to the unit" {
  file = sample.lines().map(line => in_tiny_units(line)).join("\n")
  lines = Sitting(chart_of(file, "sealed-staff", "front-kick", 150_000_000), roomy).press("m")
  expect rows(lines).map(row => row.band) == rows(sealed().press("m")).map(row => row.band)
  expect rows(lines).size == 21
  expect findings(lines)[0]
    == "Open at 45000001 to 154999999, 175000000 to 209999999. "
      + "Only trades at 155000000 to 174999999, 210000000 to 214999999."
}

// The poke reaches just one unit further than the push.
const one_unit = """
  stance guard
  move push
    frames 3
      vulnerable -10 0 20 100
      strike 0 0 50 100
  move poke
    frames 3
      vulnerable -10 0 20 100
      strike 0 0 51 100
  move bow
    frames 3
  sequence wall from guard
    play push
  sequence poke from guard
    play poke
  sequence bow from guard
    play bow
  """

fn wall_against(reply: Str) -> Sitting { Sitting(chart_of(one_unit, "wall", reply, 100), roomy) }

test "an opening that's one unit wide has its own row" {
  lines = wall_against("poke").press("m")
  expect rows(lines).map(row => "{row.label} {row.band}")
    == ["61 and up -------", "60 -RRRRR-", "0 to 59 -TTTTT-"]
  expect findings(lines)[..2] == [
    "Open at 60. Only trades at 0 to 59.",
    "Widest opening: 5 frames, -2 to +2, at distance 60.",
  ]
  expect findings(wall_against("poke").press("ms"))
    == ["No opening at any distance. Only trades at 0 to 59.", "No opening at this distance."]
}

test "a list gives a sequence's trades only if it has no opening" {
  expect dialog_words(wall_against("poke").press("m2"))[1..4]
    == ["wall Only trades at 0 to 59", "poke Open at 60", "bow No opening"]
}

test "with no opening, n, p and w do nothing" {
  keys = "ms{each("", down, page_down)}"
  expect wall_against("poke").press(keys + each("n", "p", "w")) == wall_against("poke").press(keys)
}

test "fighters who never meet have one row" {
  lines = wall_against("bow").press("m")
  expect rows(lines) == [Shown { label: "0 and up", band: "-------", is_selected: true }]
  expect findings(lines) == ["No opening at any distance.", "No opening at this distance."]
}
