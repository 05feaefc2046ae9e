// A Session runs the view with no terminal.
import random
import ./cells { cells_of }
import ./chart_model { Chart, Press, signed }
import ./model {
  Fighter, Gap, SmallWindow, bout_of, brawler, close_quarters, dodge, openings_of, poke, runs_of,
}
import ./moves_file

const up = "\x1b[A"
const down = "\x1b[B"
const escape = "\x1b"
const left = "\x1b[D"
const right = "\x1b[C"
const far_right = "\x1b[1;2C"
const page_up = "\x1b[5~"
const page_down = "\x1b[6~"

// Two pokes, which strike on frames 3, 4, 12 and 13, against one from a guard.
fn pokes() -> App {
  App.new(Bout { left: poke(60, repeats: 2), right: poke(60, is_exposed: false), distance: 50 })
}

fn render(edit session: ui.Session, edit screen: Screen) -> tui.Frame {
  session.render((edit provider) => with ui.View = edit provider { show(edit screen) })
}

fn screen_after(keys: Str, app: App = pokes()) -> Text {
  var screen = Screen { app, sequences: [] }, session = ui.Session.new((100, 24))
  session.send_keys(keys)
  render(edit session, edit screen).text()
}

fn sample_screen() -> Screen {
  library = moves_file.parse(moves_file.sample)
  bout = Bout { left: library.sequences[0], right: library.sequences[1], distance: 150 }
  Screen { app: App.new(bout), sequences: library.sequences }
}

fn sample_after(keys: Str) -> Text {
  var screen = sample_screen(), session = ui.Session.new((80, 24))
  session.send_keys(keys, uses_alt: false)
  render(edit session, edit screen).text()
}

test "it starts at the first opening, and lists them all" {
  screen = screen_after("")
  expect screen.contains("Offset -3: an opening. Right lands first on frame 0, during poke.")
  expect screen.contains(
    "3 openings, 2 trades at this distance. Open: -3 to -1, +5 to +8, +14. Trade: 0, +9."
  )
}

test "sliding changes the outcome" {
  expect screen_after("ddd").contains("Offset 0: a trade. Both land on frame 3.")
  expect screen_after("Daaaaaa").contains("Offset +1: left lands first on frame 3, during poke.")
  expect screen_after("a").contains("Offset -4: right lands first on frame -1, before poke starts.")
}

test "sliding stops at the ends of the band" {
  expect screen_after("AAA").contains("Offset -9:")
  expect screen_after("DDDD")
    .contains("Offset +18: right lands first on frame 21, after poke ends.")
}

test "n and p go around the openings" {
  expect screen_after("n").contains("Offset +5: an opening.")
  expect screen_after("nnn").contains("Offset -3: an opening.")
  expect screen_after("p").contains("Offset +14: an opening.")
  expect screen_after("nnp").contains("Offset +5: an opening.")
}

test "inside an opening, p goes to its start and n to the next" {
  expect screen_after("nddp").contains("Offset +5: an opening.")
  expect screen_after("nddn").contains("Offset +14: an opening.")
}

test "the distance changes the findings, and stops at 0" {
  far = screen_after("{page_up}{page_up}n")
  expect far.contains("distance 70") and far.contains("No opening at this distance.")
  expect far.contains("Offset -3: nobody lands.")
  expect screen_after("{page_up}{page_up}{down}").contains("3 openings")
  expect screen_after(page_down.repeat(7) + up).contains("distance 1 ")
}

test "a swap mirrors the outcome, and a second one undoes it" {
  expect screen_after("ns").contains("Offset -5: left lands first on frame 3, during poke.")
  expect screen_after("nss") == screen_after("n")
}

test "the chart is drawn at any size" (columns: u8, rows: u8) {
  var screen = sample_screen(), session = ui.Session.new((Int(columns), Int(rows)))
  session.send_keys("++D-2")
  _ = render(edit session, edit screen)
}

test "+ and - zoom in and out, and stop" {
  expect screen_after("+") != screen_after("") and screen_after("+-") == screen_after("")
  expect screen_after("++++++") == screen_after("++") and screen_after("++0") == screen_after("")
  expect screen_after("=") == screen_after("+")
  expect screen_after("---") == screen_after("")
}

test "the cursor follows the first hit until it's moved, and again after Enter or n" {
  expect screen_after("ddd").contains("frame 3: both land\n")
  expect screen_after("{right}ddd").contains("frame 1\n")
  expect screen_after("{right}ddd\r").contains("frame 3: both land\n")
  expect screen_after("{right}n").contains("frame 8: right lands\n")
}

test "a frame after the first hit says so" {
  expect screen_after(right.repeat(3)).contains("frame 3: left lands (after first hit)")
}

test "the cursor's caption is whole in the middle of an 80-column screen" {
  screen = sample_after("2{down.repeat(4)}\rDdddddd{far_right}{right.repeat(5)}")
  expect screen.contains("frame 21: right lands") and screen.contains("(after first hit)")
}

test "the cursor stops at either end, and comes straight back" {
  expect screen_after(left.repeat(9) + right).contains("frame -2\n")
  expect screen_after(far_right.repeat(4) + left).contains("frame 17 (after first hit)")
}

test "a swap keeps the cursor on the same poses" {
  expect screen_after("n{right}s").contains("frame 4: left lands (after first hit)")
}

test "a cursor that a slide pushed goes back with it, unless there was a swap between" {
  expect screen_after("{left.repeat(3)}ddd").contains("frame 0\n")
  expect screen_after("{left.repeat(3)}dddaaa").contains("frame -3\n")
  expect screen_after("{left.repeat(3)}dddssaaa").contains("frame 0: right lands\n")
}

test "zoomed in, the chart scrolls to whatever moved last" {
  start = App.new(Bout { left: poke(60, repeats: 9), right: poke(60), distance: 50 })
  scrolled = "++++{far_right.repeat(6)}"
  expect screen_after(scrolled, start).contains("◀ offset -3")
  expect screen_after("{scrolled}d", start).contains("frame 60 (after first hit) ▶")
}

test "zoomed in, Enter scrolls to a first hit that's far from the offset" {
  start = App.new(Bout { left: poke(60, repeats: 9), right: poke(60), distance: 50 })
  expect screen_after("++++DDDDDD", start).contains("◀ frame 3: left lands")
  expect screen_after("++++DDDDDD\r", start).contains("▼ frame 3: left lands")
}

fn has_row(screen: Str, name: Str, findings: Str) -> Bool {
  screen.lines().any(line => line.contains("{name}  ") and line.contains(findings))
}

test "the picker shows what each choice leaves open" {
  expect has_row(sample_after("1"), "flowing-staff", "1 opening, 2 trades")
  expect has_row(sample_after("1"), "sealed-staff", "No opening")
}

test "the list of replies counts each one on the right" {
  expect has_row(sample_after("2"), " jab", "1 opening, 2 trades")
  expect has_row(sample_after("2"), "unguarded-jab", "No opening")
}

test "Enter chooses a sequence for one side, and Esc leaves things as they were" {
  sealed = sample_after("1{down}{down}\r")
  expect sealed.contains("Left: sealed-staff") and sealed.contains("Right: jab")
  expect sealed.contains("No opening")
  kick = sample_after("2{down}{down}\r")
  expect kick.contains("Left: flowing-staff") and kick.contains("Right: front-kick")
  expect sample_after("d2{down}{escape}") == sample_after("d")
}

test "choosing a fighter starts again at the first opening, and keeps the zoom" {
  expect sample_after("++D{right}2\r") == sample_after("++")
}

test "a zoom that suited a long sequence doesn't shrink a short one" {
  var app = App.new(Bout { ..pokes().bout(), left: poke(60, repeats: 200) })
  app.zoom_in(100)
  app.choose(pokes().bout())
  expect screen_after("", app) == screen_after("")
}

test "the help opens and closes" {
  expect sample_after("?").contains("Swap the fighters")
  expect sample_after("?{escape}") == sample_after("")
}

test "after any keys, what's called an opening is a first hit by the right" (choices: List<u8>) {
  var screen = sample_screen(), session = ui.Session.new((80, 24))
  _ = render(edit session, edit screen)
  for choice in choices.first_items(40) {
    events = session.active_events()
    session.send_event(events[choice % events.size])
    text = render(edit session, edit screen).text()
    app = screen.app
    is_open = app.outcome() is :right_first(frame) and app.bout().left.is_playing(frame)
    expect text.contains(": an opening.") == (is_open and screen.survey is none)
  }
}

// On a screen this wide, no line is cut short, and each list of rectangles has a quarter of it.
const wide = 160

// Returns the lines of the list that begins in this column, between the header and the cursor.
fn list_from(column: Int, lines: [Text]) -> List<Text> {
  end = lines[1..].find_where(line => line.contains("frame ")) else panic("no cursor")
  lines[1..end + 1]
    .map(line => {
      var part = ""
      for at, mark in line.char_list() {
        if column <= at < column + wide / 4 { part.push_char(mark) }
      }

      "{part.trim()}"
    })
    .filter(part => not part.is_empty())
}

// A caption's arrow may be on either side of it.
fn without_arrow(line: Str) -> Text {
  line.words().filter(word => not ["▼", "▲", "◀", "▶"].has(word)).join(" ")
}

fn expect_words_of(expected: Chart, screen: Str) {
  lines = screen.lines().map(line => "{line.trim_end()}")
  expect lines[0].contains(" distance {expected.distance} ")
  expect lines.has(expected.outcome_line())
  expect lines.has(expected.openings_line())
  expect list_from(0, lines) == expected.left_list()
  expect list_from(wide * 3 / 4, lines) == expected.right_list()
  expect screen.contains("X") == expected.has_hit()
  captions = lines.map(line => without_arrow(line))
  expect captions.has(expected.cursor_caption())
    and captions.has("offset {signed(expected.offset)}")
}

fn compare_with_model(one: Fighter, other: Fighter, gap: Int, keys: [Press], window: Window = 1) {
  var screen = Screen { app: App.new(bout_of(one, other, gap), window), sequences: [] }
  var session = ui.Session.new((wide, 24)), expected = Chart.new(one, other, gap, window)
  expect_words_of(expected, render(edit session, edit screen).text())
  for key in keys {
    session.send_keys(key.bytes)
    expected.press(key)
    expect_words_of(expected, render(edit session, edit screen).text())
  }
}

type Presses = List<Press> where it.size <= 12

test "after any keys, the findings and both lists are the model's" (
  one: Fighter,
  other: Fighter,
  gap: Gap,
  keys: Presses,
) {
  compare_with_model(one, other, gap, keys)
}

test "a long session at close quarters follows the model" {
  var rng = random.new(1), bouts_with_several_openings = 0
  for _ in 0..60 {
    one = brawler(edit rng)
    other = brawler(edit rng)
    keys = List.filled_by(50, _ => Press.all[rng.below(Press.all.size)])
    compare_with_model(one, other, close_quarters, keys)
    if runs_of('R', one, other, close_quarters).size > 1 { bouts_with_several_openings += 1 }
  }

  expect bouts_with_several_openings >= 10
}

test "with a window, the findings after any keys are the model's" (
  one: Fighter,
  other: Fighter,
  gap: Gap,
  keys: Presses,
  window: SmallWindow,
) {
  compare_with_model(one, other, gap, keys, window)
}

test "a session among tight openings follows the model" {
  var rng = random.new(2), bouts_with_some_tight = 0, bouts_with_all_tight = 0
  for _ in 0..60 {
    one = brawler(edit rng)
    other = brawler(edit rng)
    window = rng.between(2, 5)
    keys = List.filled_by(20, _ => Press.all[rng.below(Press.all.size)])
    compare_with_model(one, other, close_quarters, [Press.next, :next, :previous] + keys, window)
    wide_count = openings_of(one, other, close_quarters, window).size
    if wide_count == runs_of('R', one, other, close_quarters).size { continue }
    if wide_count > 0 { bouts_with_some_tight += 1 } else { bouts_with_all_tight += 1 }
  }

  expect bouts_with_some_tight >= 5 and bouts_with_all_tight >= 5
}

test "each list names its own fighter's move and frame under the cursor" {
  first_line = sample_after("").lines()[2].trim()
  expect first_line.starts_with("overhead 2/9") and first_line.ends_with("jab 6/12")
}

fn first_screen(app: App, columns: Int) -> tui.Frame {
  var screen = Screen { app, sequences: [] }, session = ui.Session.new((columns, 24))
  render(edit session, edit screen)
}

test "the outcome is in the color of whoever lands, unless it's an opening or a trade" {
  dodging = App.new(Bout { left: poke(60), right: dodge(), distance: 50 })
  for (start, offset, color) in [
    (pokes(), -4, tui.Color.magenta),
    (pokes(), -3, tui.Color.red),
    (pokes(), 0, tui.Color.yellow),
    (pokes(), 1, tui.Color.cyan),
    (dodging, 5, tui.Color.cyan),
    (dodging, 0, tui.Color.usual),
  ] {
    var app = copy start
    app.slide(offset - app.offset)
    first_cell = cells_of(first_screen(app, 80))[21][0]
    expect first_cell.mark == 'O' and first_cell.style.color == color
  }
}

test "the lists need 69 columns" {
  expect first_screen(pokes(), 69).text().contains("poke 1/9")
  expect not first_screen(pokes(), 68).text().contains("poke 1/9")
}

test "the sample's first screen" {
  expect sample_after("").lines().map(line => line.trim_end()).join("\n") == """
    Left: flowing-staff, 40 frames    distance 150             Right: jab, 12 frames

    overhead 2/9                   ░░░░░        ░░░░                        jab 6/12
    ░ x 15..65 y 0..145            ░░░░░        ░░░░          █ x 45..110 y 100..120
    ░ x 25..49 y 145..175         ░░░░░░░░     ░░░░░░░░░       ░ x 110..160 y 0..140
                                  ░░░░XXXX██████░░░░░░░░     ░ x 111..135 y 140..170
                                  ░░░░XXXX██████░░░░░░░░
                                  ░░░░░░░░     ░░░░░░░░░
                                  ░░░░░░░░     ░░░░░░░░░
                                  ░░░░░░░░     ░░░░░░░░░
                                  ░░░░░░░░     ░░░░░░░░░
                            ▔▔▔▔▔▔▔▔▔▶▔▔▔▔▔▔▔▔▔▔▔▔▔▔◀▔▔▔▔▔▔▔
                          frame 25: right lands ▼
             |-10      |0        |10       |20       |30       |40       |50
                       [thrust      [sweep     [overhead[withd…
    ···················░░░░░░████░░░░░█████░░░░░░░██████░░░░░░░·····················
                                           ░░░░░██░░░░░
                                           [jab
           -------LLLLLLLLLLLLLLLTLLLLLLLLLRRRRTLLLLLLLL--------
                                           ▲ offset +20
    R opening  T trade  L left interrupts  rl hits a waiting fighter  - no hit
    Offset +20: an opening. Right lands first on frame 25, during overhead.
    1 opening, 2 trades at this distance. Open: +20 to +23. Trade: +10, +24.
    ←→ cursor  a d slide  ↑↓ distance  + - zoom  1 2 fighters  m map  ? more  q quit
    """
}
