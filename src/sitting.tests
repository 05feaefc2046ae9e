// A designer at the whole screen, with no terminal, for any test that presses keys and reads it.
import extra/term_ui as ui
import extra/tui { Frame }
import ./app { App }
import ./band { Window }
import ./bout { Bout }
import ./moves_file
import ./view { Screen }

pub const up = "\x1b[A"
pub const down = "\x1b[B"
pub const left = "\x1b[D"
pub const right = "\x1b[C"
pub const shift_left = "\x1b[1;2D"
pub const shift_right = "\x1b[1;2C"
pub const page_up = "\x1b[5~"
pub const page_down = "\x1b[6~"
pub const escape = "\x1b"

// This size cuts none of the sample's findings, and holds all of its map.
pub const roomy = (120, 40)

pub type Sitting { pub readonly screen: Screen, session: ui.Session }

pub fn Sitting.new(screen: Screen, size: (Int, Int) = (80, 24)) -> Sitting {
  Sitting { screen, session: ui.Session.new(size) }
}

pub fn chart_of(file: Str, tested: Str, reply: Str, distance: Int, window: Window = 1) -> Screen {
  sequences = moves_file.parse(file).sequences
  bout = Bout {
    left: sequences.first_where(each => each.name == tested) else panic("no such sequence"),
    right: sequences.first_where(each => each.name == reply) else panic("no such reply"),
    distance,
  }

  Screen { app: App.new(bout, window), sequences }
}

// There's no file behind this chart, so a `1` or `2` list can't be opened.
pub fn bare_chart(app: App) -> Screen { Screen { app, sequences: [] } }

// Returns the screen with its colors.
pub fn Sitting.look(edit self) -> Frame {
  edit screen = @screen
  @session.render((edit provider) => with ui.View = edit provider { view.show(edit screen) })
}

// Returns the lines on the screen after these keys.
pub fn Sitting.press(edit self, keys: Str) -> List<Text> {
  @session.send_keys(keys, uses_alt: false)
  @look().text().lines().map(line => "{line.trim_end()}")
}

// Gives the screen one of the keys or clicks that it last listened for.
pub fn Sitting.press_any(edit self, choice: u8) -> List<Text> {
  events = @session.active_events()
  @session.send_event(events[choice % events.size])
  @press("")
}

pub fn Sitting.resize(edit self, size: (Int, Int)) -> List<Text> {
  @session.resize(size)
  @press("")
}

// A `\n` in the text stands for the end of a line.
pub fn shows(lines: [Text], text: Str) -> Bool { lines.join("\n").contains(text) }

// Returns the rows between a dialog's sides, less any scrollbar in their last column.
pub fn dialog_rows(lines: [Text]) -> List<Text> {
  lines.filter_map(line => {
    parts = line.split_text("│").list()
    if parts.size < 3 { return none }
    "{parts[1].trim_end().trim_suffix("┃").trim()}"
  })
}

// Returns a dialog's rows with one space between words, however its columns are padded.
pub fn dialog_words(lines: [Text]) -> List<Text> {
  dialog_rows(lines).map(row => row.words().list().join(" "))
}

// Returns the picture's first column, and the one after its last.
pub fn picture_columns(screen: [Text]) -> (Int, Int) {
  floor = screen.first_where(line => line.contains("▔")) else panic("no floor")
  marks = floor.char_list()
  first = marks.find_where(mark => mark is '▔' | '▶' | '◀') else panic("no floor")
  (first, first + marks.count(mark => mark is '▔' | '▶' | '◀'))
}

// Returns a fighter's list, which is beside the picture. The timeline and the lines below it take
// the last twelve rows.
pub fn list_rows(screen: [Text], is_left: Bool) -> List<Text> {
  (first, end) = picture_columns(screen)
  screen[1..screen.size - 12].filter_map(line => {
    var part = ""
    for at, mark in line.char_list() {
      if is_left and at < first or not is_left and at >= end { part.push_char(mark) }
    }

    if part.is_blank() { none } else { "{part.trim()}" }
  })
}
