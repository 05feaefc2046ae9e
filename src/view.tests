// The chart as a designer meets it, through the keys and the whole screen.
import random
import ./cells { cells_of }
import ./chart_model { Chart, Press, signed }
import ./model {
  Fighter, Gap, SmallWindow, bout_of, brawler, close_quarters, dodge, openings_of, poke, pokes,
  runs_of,
}
import ./moves_file
import ./sitting {
  Sitting, bare_chart, chart_of, down, escape, left, list_rows, page_down, page_up, picture_columns,
  right, shift_right, shows, up,
}

fn poking(app: App = App.new(pokes(), window: 1), columns: Int = 100) -> Sitting {
  Sitting(bare_chart(app), (columns, 24))
}

fn sample(size: (Int, Int) = (80, 24)) -> Sitting {
  Sitting(chart_of(moves_file.sample, "flowing-staff", "jab", 150), size)
}

test "it starts at the first opening, and lists them all" {
  screen = poking().press("")
  expect shows(screen, "Offset -3: an opening. Right lands first on frame 0, during poke.")
  expect shows(
    screen,
    "3 openings, 2 trades at this distance. Open: -3 to -1, +5 to +8, +14. Trade: 0, +9.",
  )
}

test "sliding changes the outcome" {
  expect shows(poking().press("ddd"), "Offset 0: a trade. Both land on frame 3.")
  expect shows(poking().press("Daaaaaa"), "Offset +1: left lands first on frame 3, during poke.")
  expect shows(poking().press("a"), "Offset -4: right lands first on frame -1, before poke starts.")
}

test "sliding stops at the ends of the band" {
  expect shows(poking().press("AAA"), "Offset -9:")
  expect shows(
    poking().press("DDDD"),
    "Offset +18: right lands first on frame 21, after poke ends.",
  )
}

test "n and p go around the openings" {
  expect shows(poking().press("n"), "Offset +5: an opening.")
  expect shows(poking().press("nnn"), "Offset -3: an opening.")
  expect shows(poking().press("p"), "Offset +14: an opening.")
  expect shows(poking().press("nnp"), "Offset +5: an opening.")
}

test "inside an opening, p goes to its start and n to the next" {
  expect shows(poking().press("nddp"), "Offset +5: an opening.")
  expect shows(poking().press("nddn"), "Offset +14: an opening.")
}

test "the distance changes the findings, and stops at 0" {
  far = poking().press("{page_up}{page_up}n")
  expect shows(far, "distance 70") and shows(far, "No opening at this distance.")
  expect shows(far, "Offset -3: nobody lands.")
  expect shows(poking().press("{page_up}{page_up}{down}"), "3 openings")
  expect shows(poking().press(page_down.repeat(7) + up), "distance 1 ")
}

test "fighters pass through each other, so standing close can look safe" {
  var designer = sample()
  close = designer.press(page_down.repeat(10))
  expect close[0].contains(" distance 50 ")
  expect close[21..23] == [
    "Offset +20: nobody lands.",
    "2 openings, 1 trade at this distance. Open: -5 to 0, +27 to +34. Trade: +1.",
  ]

  closer = designer.press(page_down.repeat(4))
  expect closer[0].contains(" distance 10 ") and closer[22] == "No opening at this distance."
}

test "a swap mirrors the outcome, and a second one undoes it" {
  expect shows(poking().press("ns"), "Offset -5: left lands first on frame 3, during poke.")
  expect poking().press("nss") == poking().press("n")
}

test "the chart is drawn at any size" (columns: u8, rows: u8) {
  _ = sample((Int(columns), Int(rows))).press("++D-2")
}

test "+ and - zoom in and out, and stop" {
  expect poking().press("+") != poking().press("") and poking().press("+-") == poking().press("")
  expect poking().press("++++++") == poking().press("++")
    and poking().press("++0") == poking().press("")
  expect poking().press("=") == poking().press("+")
  expect poking().press("---") == poking().press("")
}

test "the cursor follows the first hit until it's moved, and again after Enter or n" {
  expect shows(poking().press("ddd"), "frame 3: both land\n")
  expect shows(poking().press("{right}ddd"), "frame 1\n")
  expect shows(poking().press("{right}ddd\r"), "frame 3: both land\n")
  expect shows(poking().press("{right}n"), "frame 8: right lands\n")
}

test "a frame after the first hit says so" {
  expect shows(poking().press(right.repeat(3)), "frame 3: left lands (after first hit)")
}

test "the cursor's caption is whole in the middle of an 80-column screen" {
  screen = sample().press("2{down.repeat(4)}\rDdddddd{shift_right}{right.repeat(5)}")
  expect shows(screen, "frame 21: right lands") and shows(screen, "(after first hit)")
}

test "the cursor stops at either end, and comes straight back" {
  expect shows(poking().press(left.repeat(9) + right), "frame -2\n")
  expect shows(poking().press(shift_right.repeat(4) + left), "frame 17 (after first hit)")
}

test "a swap keeps the cursor on the same poses" {
  expect shows(poking().press("n{right}s"), "frame 4: left lands (after first hit)")
}

test "a cursor that a slide pushed goes back with it, unless there was a swap between" {
  expect shows(poking().press("{left.repeat(3)}ddd"), "frame 0\n")
  expect shows(poking().press("{left.repeat(3)}dddaaa"), "frame -3\n")
  expect shows(poking().press("{left.repeat(3)}dddssaaa"), "frame 0: right lands\n")
}

test "zoomed in, the chart scrolls to whatever moved last" {
  start = App.new(Bout { left: poke(60, repeats: 9), right: poke(60), distance: 50 }, window: 1)
  scrolled = "++++{shift_right.repeat(6)}"
  expect shows(poking(start).press(scrolled), "◀ offset -3")
  expect shows(poking(start).press("{scrolled}d"), "frame 60 (after first hit) ▶")
}

test "zoomed in, Enter scrolls to a first hit that's far from the offset" {
  start = App.new(Bout { left: poke(60, repeats: 9), right: poke(60), distance: 50 }, window: 1)
  expect shows(poking(start).press("++++DDDDDD"), "◀ frame 3: left lands")
  expect shows(poking(start).press("++++DDDDDD\r"), "▼ frame 3: left lands")
}

fn has_row(screen: [Text], name: Str, findings: Str) -> Bool {
  screen.any(line => line.contains("{name}  ") and line.contains(findings))
}

test "the picker shows what each choice leaves open" {
  expect has_row(sample().press("1"), "flowing-staff", "1 opening, 2 trades")
  expect has_row(sample().press("1"), "sealed-staff", "No opening")
}

test "the list of replies counts each one on the right" {
  expect has_row(sample().press("2"), " jab", "1 opening, 2 trades")
  expect has_row(sample().press("2"), "unguarded-jab", "No opening")
}

test "Enter chooses a sequence for one side, and Esc leaves things as they were" {
  sealed = sample().press("1{down}{down}\r")
  expect shows(sealed, "Left: sealed-staff") and shows(sealed, "Right: jab")
  expect shows(sealed, "No opening")
  kick = sample().press("2{down}{down}\r")
  expect shows(kick, "Left: flowing-staff") and shows(kick, "Right: front-kick")
  expect sample().press("d2{down}{escape}") == sample().press("d")
}

test "choosing a fighter starts again at the first opening, and keeps the zoom" {
  expect sample().press("++D{right}2\r") == sample().press("++")
}

test "a zoom that suited a long sequence doesn't shrink a short one" {
  var app = App.new(Bout { ..pokes(), left: poke(60, repeats: 200) }, window: 1)
  app.zoom_in(100)
  app.choose(pokes())
  expect poking(app).press("") == poking().press("")
}

test "the help opens and closes" {
  expect shows(sample().press("?"), "Swap the fighters")
  expect sample().press("?{escape}") == sample().press("")
}

test "no other dialog opens over the help or a list, and one Esc closes it" {
  var designer = sample()
  before = designer.press(each("", "m"))
  (key, ignored) = each(("?", "f12ms"), ("2", "f?1ms"))
  opened = designer.press(key)
  expect opened != before and designer.press(ignored) == opened
  expect designer.press(escape) == before
}

test "after any keys, what's called an opening is a first hit by the right" (choices: List<u8>) {
  var designer = sample()
  _ = designer.look()
  for choice in choices.first_items(40) {
    lines = designer.press_any(choice)
    app = designer.screen.app
    is_open = app.outcome() is :right_first(frame) and app.bout().left.is_playing(frame)
    expect shows(lines, ": an opening.") == (is_open and designer.screen.survey is none)
  }
}

// On a screen this wide, no line is cut short, and each list of rectangles has a quarter of it.
const wide = 160

// A caption's arrow may be on either side of it.
fn without_arrow(line: Str) -> Text {
  line.words().filter(word => not ["▼", "▲", "◀", "▶"].has(word)).join(" ")
}

fn expect_words_of(expected: Chart, lines: [Text]) {
  expect lines[0].contains(" distance {expected.distance} ")
  expect lines.has(expected.outcome_line())
  expect lines.has(expected.openings_line())
  expect picture_columns(lines) == (wide / 4 + 1, wide * 3 / 4 - 1)
  expect list_rows(lines, is_left: true) == expected.left_list()
  expect list_rows(lines, is_left: false) == expected.right_list()
  expect shows(lines, "X") == expected.has_hit()
  captions = lines.map(line => without_arrow(line))
  expect captions.has(expected.cursor_caption())
    and captions.has("offset {signed(expected.offset)}")
}

fn compare_with_model(one: Fighter, other: Fighter, gap: Int, keys: [Press], window: Window = 1) {
  var designer = Sitting(bare_chart(App.new(bout_of(one, other, gap), window)), (wide, 24))
  var expected = Chart.new(one, other, gap, window)
  expect_words_of(expected, designer.press(""))
  for key in keys {
    expected.press(key)
    expect_words_of(expected, designer.press(key.bytes))
  }
}

type Presses = List<Press> where it.size <= 12

test "after any keys, the findings and both lists are the model's" (
  one: Fighter,
  other: Fighter,
  gap: Gap,
  keys: Presses,
) {
  compare_with_model(one, other, gap, keys)
}

test "a long session at close quarters follows the model" {
  var rng = random.new(1), bouts_with_several_openings = 0
  for _ in 0..60 {
    one = brawler(edit rng)
    other = brawler(edit rng)
    keys = List.filled_by(50, _ => Press.all[rng.below(Press.all.size)])
    compare_with_model(one, other, close_quarters, keys)
    if runs_of('R', one, other, close_quarters).size > 1 { bouts_with_several_openings += 1 }
  }

  expect bouts_with_several_openings >= 10
}

test "with a window, the findings after any keys are the model's" (
  one: Fighter,
  other: Fighter,
  gap: Gap,
  keys: Presses,
  window: SmallWindow,
) {
  compare_with_model(one, other, gap, keys, window)
}

test "a session among tight openings follows the model" {
  var rng = random.new(2), bouts_with_some_tight = 0, bouts_with_all_tight = 0
  for _ in 0..60 {
    one = brawler(edit rng)
    other = brawler(edit rng)
    window = rng.between(2, 5)
    keys = List.filled_by(20, _ => Press.all[rng.below(Press.all.size)])
    compare_with_model(one, other, close_quarters, [Press.next, :next, :previous] + keys, window)
    wide_count = openings_of(one, other, close_quarters, window).size
    if wide_count == runs_of('R', one, other, close_quarters).size { continue }
    if wide_count > 0 { bouts_with_some_tight += 1 } else { bouts_with_all_tight += 1 }
  }

  expect bouts_with_some_tight >= 5 and bouts_with_all_tight >= 5
}

test "each list names its own fighter's move and frame under the cursor" {
  first_line = sample().press("")[2].trim()
  expect first_line.starts_with("overhead 2/9") and first_line.ends_with("jab 6/12")
}

test "the outcome is in the color of whoever lands, unless it's an opening or a trade" {
  dodging = Bout { left: poke(60), right: dodge(), distance: 50 }
  for (bout, offset, color) in [
    (pokes(), -4, tui.Color.magenta),
    (pokes(), -3, tui.Color.red),
    (pokes(), 0, tui.Color.yellow),
    (pokes(), 1, tui.Color.cyan),
    (dodging, 5, tui.Color.cyan),
    (dodging, 0, tui.Color.usual),
  ] {
    var app = App.new(bout, window: 1)
    app.slide(offset - app.offset)
    first_cell = cells_of(poking(app, 80).look())[21][0]
    expect first_cell.mark == 'O' and first_cell.style.color == color
  }
}

test "the lists need 69 columns" {
  expect shows(poking(columns: 69).press(""), "poke 1/9")
  expect not shows(poking(columns: 68).press(""), "poke 1/9")
}

test "the sample's first screen" {
  expect sample().press("").join("\n") == """
    Left: flowing-staff, 40 frames    distance 150             Right: jab, 12 frames

    overhead 2/9                   ░░░░░        ░░░░                        jab 6/12
    ░ x 15..65 y 0..145            ░░░░░        ░░░░          █ x 45..110 y 100..120
    ░ x 25..49 y 145..175         ░░░░░░░░     ░░░░░░░░░       ░ x 110..160 y 0..140
                                  ░░░░XXXX██████░░░░░░░░     ░ x 111..135 y 140..170
                                  ░░░░XXXX██████░░░░░░░░
                                  ░░░░░░░░     ░░░░░░░░░
                                  ░░░░░░░░     ░░░░░░░░░
                                  ░░░░░░░░     ░░░░░░░░░
                                  ░░░░░░░░     ░░░░░░░░░
                            ▔▔▔▔▔▔▔▔▔▶▔▔▔▔▔▔▔▔▔▔▔▔▔▔◀▔▔▔▔▔▔▔
                          frame 25: right lands ▼
             |-10      |0        |10       |20       |30       |40       |50
                       [thrust      [sweep     [overhead[withd…
    ···················░░░░░░████░░░░░█████░░░░░░░██████░░░░░░░·····················
                                           ░░░░░██░░░░░
                                           [jab
           -------LLLLLLLLLLLLLLLTLLLLLLLLLRRRRTLLLLLLLL--------
                                           ▲ offset +20
    R opening  T trade  L left interrupts  rl hits a waiting fighter  - no hit
    Offset +20: an opening. Right lands first on frame 25, during overhead.
    1 opening, 2 trades at this distance. Open: +20 to +23. Trade: +10, +24.
    ←→ cursor  a d slide  ↑↓ distance  + - zoom  1 2 fighters  m map  ? more  q quit
    """
}
