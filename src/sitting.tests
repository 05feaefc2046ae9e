// A designer at the whole screen, with a file of moves and no terminal.
import extra/term_ui as ui
import ./app { App }
import ./band { Window }
import ./bout { Bout }
import ./moves_file
import ./view { Screen }

pub const up = "\x1b[A"
pub const down = "\x1b[B"
pub const right = "\x1b[C"
pub const page_up = "\x1b[5~"
pub const page_down = "\x1b[6~"
pub const escape = "\x1b"

pub type Sitting { screen: Screen, session: ui.Session }

pub fn Sitting.new(screen: Screen, size: (Int, Int) = (80, 24)) -> Sitting {
  Sitting { screen, session: ui.Session.new(size) }
}

pub fn chart_of(file: Str, left: Str, reply: Str, distance: Int, window: Window = 1) -> Screen {
  sequences = moves_file.parse(file).sequences
  bout = Bout {
    left: sequences.first_where(each => each.name == left) else panic("no such sequence"),
    right: sequences.first_where(each => each.name == reply) else panic("no such reply"),
    distance,
  }

  Screen { app: App.new(bout, window), sequences }
}

// Returns the lines on the screen after these keys.
pub fn Sitting.press(edit self, keys: Str) -> List<Text> {
  @session.send_keys(keys, uses_alt: false)
  edit screen = @screen
  frame =
    @session.render((edit provider) => with ui.View = edit provider { view.show(edit screen) })
  frame.text().lines().map(line => "{line.trim_end()}")
}

// Returns the rows between a dialog's sides, less any scrollbar in their last column.
pub fn dialog_rows(lines: [Text]) -> List<Text> {
  lines.filter_map(line => {
    parts = line.split_text("│").list()
    if parts.size < 3 { return none }
    "{parts[1].trim_end().trim_suffix("┃").trim()}"
  })
}
