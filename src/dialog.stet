// The boxes that open over the chart or the map, and the keys that close them.
import extra/term_ui as ui
import ./bout { Bout }
import ./findings
import ./picker { Picker }

// Nothing behind a dialog can change, so the findings are put into words once, as it opens.
pub type Dialog = help | findings(List<Text>) | picker(Picker)

pub type Answer = undecided | closed | chosen(Bout)

const help_width = 62

const help_text = """
  ← →    Move the cursor a frame, or ten with Shift
  Enter  Have the cursor follow the first hit
  a d    Slide the right sequence a frame, or ten with A D
  n p    Go to the next or previous opening
  ↑ ↓    Change the distance by 1, or by 10 with PgUp PgDn
  + - 0  Zoom in, out, or to the whole chart
  1 2    Choose the left or right fighter's sequence
  s      Swap the fighters
  m      Map the openings at every distance, or go back.
         There, ↑ ↓ PgUp PgDn n p select a row, w the one
         with the widest opening, and Enter charts it
  f      Read the findings and the rectangles in full

  █ striking   ░ vulnerable   X a hit
  ─ can't be hit   · waiting, and vulnerable
  An opening is an offset at which the right fighter
  lands first, alone, during the left sequence.
  """

// While it's shown, it takes all of the view's keys.
pub fn Dialog.show(edit self) -> Answer {
  (name, title, width, height): (Str, Text, ui.Length, ui.Length) = match self {
    :help => ("help", "Keys and marks (Esc closes)", :fixed(help_width), :fit)
    :findings(_) => ("findings", "Findings (↑↓ scroll, Esc closes)", :fill, :fill)
    :picker(open) => ("picker", open.title(), :fixed(open.width()), :fit)
  }

  var answer = Answer.undecided
  ui.dialog(name, title, width: width, height: height, () => {
    match edit self {
      :help => ui.text(help_text)
      :findings(lines) => findings.show_in_full(lines)
      :picker(open) => if open.show() is some(bout) { answer = :chosen(bout) }
    }

    if @is_closing_key_pressed() { answer = :closed }
  })

  answer
}

// The help and the findings also close with the key that opened them.
fn Dialog.is_closing_key_pressed(self) -> Bool {
  ui.is_pressed(:escape) or ui.is_pressed(:char('q')) or match self {
    :help => ui.is_pressed(:char('?'))
    :findings(_) => ui.is_pressed(:char('f'))
    :picker(_) => false
  }
}
