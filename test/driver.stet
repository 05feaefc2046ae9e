// Types into the built program, PROGRAM, on a terminal of its own, and checks what it draws.
import exec
import io
import net
import settings
import tasks
import extra/tui

fn command_for(file: Path, window: Int?) -> exec.Command {
  name = exec.any_argument(file.display())
  if window is some(frames) {
    // A command that has an option has to be written out whole, so env starts the program.
    path = exec.any_argument(Env.get("PROGRAM") else panic("PROGRAM isn't set"))
    return "env {path} --window {frames} {name}"
  }

  program = settings.program("PROGRAM") else panic("PROGRAM isn't set")
  "{program} {name}"
}

// Saves the moves, starts the program on them, and lets `drive` use it until it has ended.
fn with_program<E>(moves: Str, window: Int?, drive: fn(exec.Child, net.Conn) fails E) {
  io.with_temp_folder(folder => {
    file: Path = "{folder}/test.moves"
    io.save(file, moves)
    on_terminal = exec.Start {
      input: :terminal,
      output: :terminal,
      rows: 24,
      columns: 80,
      input_permit: exec.any_input(),
    }

    :started(child) =
      exec.start(command_for(file, window), on_terminal) else panic("it didn't start")
    terminal = Exec.stream(child, :input) else panic("it has no terminal")
    drive(child, terminal)
  })
}

// Plays the program's output on `screen`, which is a terminal emulator, until that shows `text`.
fn wait_for(terminal: net.Conn, edit screen: tui.Pane, text: Str) {
  while not screen.frame(0).text().contains(text) {
    output = tasks.limit_waits(30s, () => terminal.next()) catch _ { none }
    _ = screen.push(output else panic("it didn't show {text}, but {screen.frame(0).text()}"))
  }
}

// Each step is the keys to type, and the text that they should bring up.
pub fn play(moves: Str, steps: [(Str, Str)], window: Int? = none) {
  with_program(moves, window, (child, terminal) => {
    var screen = tui.Pane.new(80, 24, 0)
    for (keys, text) in steps {
      started = Clock.monotonic()
      terminal.add(keys.bytes)
      wait_for(terminal, edit screen, text)
      Console.print("{(Clock.monotonic() - started).ms()} ms: {text}")
    }

    terminal.add("q".bytes)

    // Read to the end, since it can't end while the terminal's buffer is full.
    while tasks.limit_waits(10s, () => terminal.next()) is not none {}
    if not exec.wait_for_end(child) is :exited(0) { panic("it didn't end cleanly") }
  })
}

// Once the chart has appeared, types the keys, and then Ctrl-C a third of a second later.
pub fn interrupt(moves: Str, keys: Str) {
  with_program(moves, none, (child, terminal) => {
    var output = List<u8>()
    while not output.contains("quit") { output += terminal.next() else panic("it showed no chart") }

    terminal.add(keys.bytes)
    _ = tasks.sleep(333ms)
    terminal.add("\x03".bytes)
    started = Clock.monotonic()
    tasks.limit_waits(2s, () => {
      while terminal.next() is some(more) { output += more }
    }) catch _ {
      panic("it was still running two seconds after Ctrl-C")
    }

    if not exec.wait_for_end(child) is :exited(130) { panic("it didn't end with 130") }
    expect_put_back(output)
    Console.print("{(Clock.monotonic() - started).ms()} ms: Ctrl-C")
  })
}

// Wrapping and the cursor are on. The mouse, the full screen, pastes and held updates are off.
fn expect_put_back(output: [u8]) {
  for mode in ["7h", "25h", "1000l", "1002l", "1006l", "1049l", "2004l", "2026l"] {
    number = mode.first_bytes(mode.size - 1)
    last = output.split(0x1b).filter(code => code.starts_with("[?{number}")).last()
    if last is some(code) and not code.starts_with("[?{mode}") {
      panic("the terminal's mode {number} wasn't put back")
    }
  }
}
