// The findings on the screen: a line each, and a box that has them in full.
import extra/term_ui as ui
import extra/tui { Run, Style }

// This follows the ellipsis of whatever is cut short.
pub const more_hint = " f: more"

pub fn line(text: Str, columns: Size, style: Style = Style {}) {
  if tui.display_width(text) <= columns { return ui.label(text, style: style) }
  ui.label(tui.truncate(text, max(columns - more_hint.size, 1)) + more_hint, style: style)
}

pub fn wrap(text: Str, columns: Size) -> List<Text> {
  tui.wrap([Run { text }], columns).map(row => "{row.map(run => run.text).join("").trim_end()}")
}

// Returns true when the designer closes it.
pub fn show_box(lines: [Text]) -> Bool {
  var is_closed = false
  ui.dialog("findings", "Findings (↑↓ scroll, Esc closes)", width: :fill, height: :fill, () => {
    ui.with_size((columns, _) => {
      // The last column is kept for the scrollbar.
      rows = wrap(lines.join("\n"), max(columns - 1, 1))
      ui.scroll_list("rows", rows.size, row => ui.label(rows[row]))
    })

    if ui.is_pressed(:escape) or ui.is_pressed(:char('f')) or ui.is_pressed(:char('q')) {
      is_closed = true
    }
  })

  is_closed
}
