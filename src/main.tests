// These tests run the real main on a fake terminal. Time is simulated, so waiting takes no time.
import sockets { FakeSignals }
import system { FakeDisk, FakeEnv, FakeLog, FakeStdin, FakeStdout }
import unix { FakeTerminal }
import extra/tui
import ./chart_model { Press }

with Env = FakeEnv.new(),
  Fs, Disk, FileInfo, FileControl = FakeDisk.new(),
  Log = FakeLog.new(),
  Signals = FakeSignals.new(),
  Stdin = FakeStdin { input: [], stays_open: true },
  Stdout, Console = FakeStdout.new(),
  Terminal = FakeTerminal.new()

// The keys arrive together, as they do over a slow link or while the program is busy.
fn quits_after(keys: Str) -> Bool {
  run_as_written()
  Stdin.after(1s, keys)
  Stdin.after(9s, "\x03")
  main() == 0
}

test "q quits, and the terminal is put back" {
  // If the q were lost, the program would rightly keep running.
  run_as_written()
  Stdin.after(1s, "s")
  Stdin.after(2s, "q")
  expect main() == 0 and Terminal.mode is :normal
  expect Stdout.out.contains("flowing-staff")
}

test "a key right after Esc isn't lost, and nor is the Esc" { expect quits_after("?\x1bq") }

test "typed ahead, each way to close a dialog works before any of the chart's keys" {
  dialog = each("1\x1b", "1q", "1\r", "2\x1b", "?\x1b", "?q", "??", "f\x1b", "fq", "ff")
  expect quits_after("{dialog}{each(Press.all).bytes}q")
}

test "q in a dialog closes only the dialog" { expect not quits_after(each("1q", "2q", "?q", "fq")) }

test "Ctrl-C isn't a success" {
  run_as_written()
  Stdin.after(1s, "\x03")
  expect main() == 130
}

test "Ctrl-C ends the program from any dialog, over the chart or the map" {
  run_as_written()
  (key, title) = each(("?", "Keys and marks"), ("1", "Left fighter"), ("f", "Findings"))
  Stdin.after(1s, each("", "m") + key)
  Stdin.after(2s, "\x03")
  expect main() == 130 and Terminal.mode is :normal and last_screen().contains(title)
}

test "a q just before Ctrl-C still comes first" { expect quits_after("q\x03") }

test "the program ends when its input does" {
  run_as_written()
  Stdin.stays_open = false
  expect main() == 130 and Terminal.mode is :normal
}

test "the terminal is put back after SIGTERM" {
  run_as_written()  // If the signal were lost, the program would rightly keep running.
  Signals.after(1s, :term)
  _ = main()
  expect Terminal.mode is :normal and Signals.exit_signal == :term
}

test "it says so if there's no terminal" {
  Terminal.attached = false
  expect main() == 1 and Log.lines.any(line => line.contains("can't use the terminal"))
}

const one_sequence = "stance s\nmove m\nframes 7\nsequence alone from s\nplay m\n"

fn run_with(args: List<Text>, file: [u8] = one_sequence) -> u8 {
  run_as_written()
  Fs.files["my.moves"] = copy file
  Env.arguments = args
  Stdin.after(1s, "q")
  main()
}

test "a file's only sequence faces itself" {
  expect run_with(["my.moves"]) == 0
  expect Stdout.out.contains("Left: alone") and Stdout.out.contains("Right: alone")
}

test "by default, the file's first sequence faces its second at the file's distance" {
  more = "sequence next from s\nplay m\nsequence last from s\nplay m\ndistance 33\n"
  expect run_with(["my.moves"], one_sequence + more) == 0
  expect Stdout.out.contains("Left: alone") and Stdout.out.contains("Right: next")
  expect Stdout.out.contains("distance 33")
}

test "options choose the fighters and the distance" {
  expect run_with(["--left", "front-kick", "--right", "rising-palm", "--distance", "77"]) == 0
  expect Stdout.out.contains("Left: front-kick") and Stdout.out.contains("Right: rising-palm")
  expect Stdout.out.contains("distance 77")
}

test "a distance of 0 is used, and not taken as left out" {
  expect run_with(["--distance", "0"]) == 0 and Stdout.out.contains("distance 0")
}

test "part of a name doesn't choose a sequence" {
  expect run_with([each("--left", "--right"), each("flowing", "staff", "JAB", "")]) == 2
}

test "the lists offer the sequences that aren't in the first bout" {
  run_as_written()
  Stdin.after(1s, each("1", "2"))
  Stdin.after(2s, "qq")
  expect main() == 0
  for name in ["sealed-staff", "front-kick", "rising-palm", "unguarded-jab"] {
    expect Stdout.out.contains(name)
  }
}

test "a file with a mistake is refused, and nothing is drawn" {
  expect run_with(["my.moves"], one_sequence + "play kick\n") == 1
  expect Log.lines == ["sparring: line 6: there's no move called 'kick' above"]
  expect Stdout.out.is_empty()
}

// The sample, with a # before each of these lines.
fn commented_out(lines: [Str]) -> Text {
  moves_file.sample.lines()
    .map(line => if lines.has(line.trim()) { "#{line}" } else { "{line}" })
    .join("\n")
}

const blank_line_refusal =
  "a blank line separates this from the play line above, " + "so remove it or begin a new sequence"

test "commenting out a sequence line doesn't give its moves to the sequence above" {
  file = commented_out(["sequence front-kick from guard"])
    .replace("\n\n#sequence", "\n{each("", "  ")}\n#sequence")
    .replace("\n", each("\n", "\r\n"))
  expect run_with(["my.moves"], file) == 1 and Stdout.out.is_empty()
  expect Log.lines == ["sparring: line 113: {blank_line_refusal}"]
}

test "a comment below the blank line doesn't hide it" {
  expect run_with(["my.moves"], commented_out(["sequence sealed-staff from ready"])) == 1
  expect Log.lines == ["sparring: line 110: {blank_line_refusal}"]
}

// What the terminal showed just before the program left the full screen.
fn last_screen() -> Text {
  var pane = tui.Pane.new(80, 24, 0)
  _ = pane.push(Stdout.out.cut_bytes("\x1b[?1049l").0)
  pane.frame(0).text()
}

test "a whole sequence can be commented out, and one can begin with a blank line" {
  file = each(
    commented_out(["sequence front-kick from guard", "play front-kick"]),
    moves_file.sample.replace(
      "  play thrust sweep twirl overhead withdraw",
      "\nplay thrust sweep twirl\n# more\nplay overhead withdraw",
    ),
  )

  expect run_with(["my.moves", "--left", "sealed-staff"], file) == 0
  expect last_screen().contains("Left: sealed-staff, 45 frames")
  expect last_screen().contains("No opening, 3 trades at this distance. Trade: +10, +20, +29.")
}

test "a file that's cut short may still be a valid file" {
  last_line = "play thrust sweep"
  expect run_with(["my.moves"], moves_file.sample.cut_text(last_line).0 + last_line) == 0
  screen = last_screen()
  expect screen.contains("Left: flowing-staff, 24 frames")
  expect screen.contains("Right: flowing-staff, 24 frames")
  expect screen.contains("Offset -6: an opening. Right lands first on frame 0, during thrust.")
  expect screen.contains("1 opening, 1 trade at this distance. Open: -6 to -1. Trade: 0.")
}

const file_in_readme = """
  distance 80                   # between the fighters' feet at the start (100 if left out)

  stance ready                  # how a fighter waits before and after a sequence
    vulnerable -20 0 40 170     # X Y WIDTH HEIGHT: X is forward from the feet, and Y is up
  stance guard                  # nothing is vulnerable, so a reply can wait here for a gap

  move jab
    frames 5                    # the rectangles below last for five frames
      vulnerable -20 0 45 170
    frames 2 step 10            # step forward by 10, once, and stay there
      vulnerable -20 0 50 170
      strike 30 100 65 20
    frames 5
      vulnerable -20 0 45 170

  sequence one-two from ready
    play jab jab
  sequence counter from guard
    play jab
  """

test "the file in README.md is charted" {
  expect run_with(["my.moves"], file_in_readme) == 0
  screen = last_screen()
  expect screen.contains("Left: one-two, 24 frames")
    and screen.contains("Right: counter, 12 frames")
  expect screen.contains(" distance 80 ")
  expect screen.contains("Offset -5: an opening. Right lands first on frame 0, during jab.")
  expect screen.contains(
    "2 openings, 2 trades at this distance. Open: -5 to -1, +7 to +11. Trade: 0, +12."
  )
}

test "a file in another encoding is refused with the line" {
  latin1_e_acute: List<u8> = [0xe9]
  expect run_with(["my.moves"], concat([
    one_sequence,
    "# café\n# fouett",
    latin1_e_acute,
    "\nplay m\n",
  ])) == 1
  expect Log.lines == ["sparring: line 7: this isn't UTF-8 text"]
  expect Stdout.out.is_empty()
}

test "a missing file is refused" {
  expect run_with(["other.moves"]) == 1 and Log.lines[0].contains("no such file")
}

test "an unknown sequence is refused" {
  expect run_with(["my.moves", "--right", "jab"]) == 2
  expect Log.lines == ["sparring: there's no sequence called jab. The choices are alone"]
}

test "a negative distance is refused" { expect run_with(["--distance", "-1"]) == 2 }

test "a window has to be a whole number from 1 to 65535" {
  expect run_with(["--window", each("0", "65536", "wide", "-1", "2.5", "")]) == 2
  expect Log.lines.size == 1 and Log.lines[0].contains("--window")
  expect Stdout.out.is_empty()
}

test "the window decides where the chart starts, and is 1 if left out" {
  cases: List<(List<Text>, Text)> = [
    ([], "+5"),
    (["--window", "1"], "+5"),
    (["--window", "5"], "+14"),
    (["--window", "65535"], "0"),
  ]

  (window, offset) = cases[each(0..cases.size)]
  expect run_with(window + ["--right", "rising-palm"]) == 0
  expect Stdout.out.contains("Offset {offset}:")
}

test "q quits from the map, and no key is lost on the way in or out" {
  expect quits_after(each("mq", "mmq", "m\x1bq", "m\rq", "msq", "m2\rq", "m?\x1bq"))
}

test "q in a dialog over the map closes only the dialog" {
  expect not quits_after(each("m1q", "m2q", "m?q", "mfq"))
}
