// sparring [FILE]
//
// Charts two move sequences against each other, frame by frame, until the user quits.
import cli
import io
import screen_io { ScreenIo }
import system
import tasks
import terminal
import extra/term_ui as ui
import ./app { App }
import ./band { Window }
import ./bout { Bout }
import ./keyboard
import ./moves_file { Library, Mistake }
import ./sequence { Sequence }
import ./view { Screen }

// Shows who lands first at every relative timing of two move sequences, and where an opening
// remains. With no FILE of moves, it shows a sample.
data Options {
  file: cli.File?,
  left: Text?,         // the sequence to test (the file's first by default)
  right: Text?,        // the reply (the file's second by default)
  distance: u32?,      // how far apart the fighters start
  window: Window = 1,  // pass over openings narrower than this
}

Options is cli.Cli {
  file as "FILE", left as "--left NAME", right as "--right NAME", window as "--window FRAMES"
}

type UnknownSequence { name: Text, known: List<Text> }

// How long the program has to finish after a signal such as SIGTERM.
const time_to_stop = 5s

// Takes over the terminal, runs the view until it ends, and then puts the terminal back.
fn run_on_screen(state: Screen) -> ui.Ending {
  (ending, received) = terminal.full_screen(time_to_stop, screen => {
    keyboard.run_beside(keys => with Stdin = keys { run_view(state, screen) })
  })

  // If a signal stopped the program, it exits by that signal once main has returned.
  if received is some(signal) { Signals.exit_with_signal(signal) }
  ending
}

fn run_view(take state: Screen, screen: terminal.Screen) -> ui.Ending {
  with ScreenIo = screen.io() {
    // No key needs Alt, so Esc and a key that arrive together are two keys.
    ui.run(
      edit state,
      ui.Options { uses_alt: false },
      (edit draft, edit provider) => with ui.View = edit provider { view.show(edit draft) },
    )
  }
}

fn load(file: cli.File?) -> Library {
  named = file else return moves_file.parse(moves_file.sample)
  bytes = io.read(named.path())
  moves_file.parse(moves_file.decode(bytes))
}

fn find_sequence(library: Library, name: Str) -> Frozen<Sequence> {
  claim succeeds == library.sequences.any(each => each.name == name)
  claim if succeeds { result.name == name and library.sequences.has(result) }

  library.sequences.first_where(each => each.name == name)
    else fail UnknownSequence { name, known: library.sequences.map(each => each.name) }
}

// If the file has only one sequence, it faces itself.
fn first_bout(library: Library, options: Options) -> Bout {
  // Nobody is shown the findings for another fighter or distance than they asked for.
  claim if succeeds and options.left is some(name) { result.left.name == name }
  claim if succeeds and options.right is some(name) { result.right.name == name }
  claim if succeeds and options.distance is some(distance) { result.distance == distance }

  first = library.sequences[0]
  second = library.sequences.get(1) else first
  Bout {
    left: if options.left is some(name) { find_sequence(library, name) } else { first },
    right: if options.right is some(name) { find_sequence(library, name) } else { second },
    distance: if options.distance is some(distance) { distance } else { library.distance },
  }
}

fn main() -> u8 {
  // Nothing is charted if the file was refused.
  claim before run_on_screen(_) {
    moves_file.parse returned _ and moves_file.parse never failed and moves_file.decode never failed
  }

  options = cli.read<Options>("sparring") catch e { return cli.report(e) }
  library = load(options.file) catch e {
    return match e {
      io.Error(reason) => io.report(1, "sparring: {reason}")
      Mistake(m) => io.report(1, "sparring: line {m.line}: {system.unquoted_line(m.message)}")
    }
  }

  bout = first_bout(library, options) catch e {
    known = system.unquoted_line(e.known.join(", "))
    return io.report(2, "sparring: there's no sequence called {e.name}. The choices are {known}")
  }

  state = Screen { app: App.new(bout, options.window), sequences: library.sequences }
  ending = run_on_screen(state) catch e {
    return io.report(1, "sparring: can't use the terminal: {e}")
  }

  match ending {
    :quit => 0
    :interrupted => keyboard.interrupted_code
  }
}
