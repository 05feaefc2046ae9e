// The findings on the screen: a line each, or in full, in a list that scrolls.
import extra/term_ui as ui
import extra/tui { Run, Style }

// This follows the ellipsis of whatever is cut short.
pub const more_hint = " f: more"

pub fn line(text: Str, columns: Size, style: Style = Style {}) {
  if tui.display_width(text) <= columns { return ui.label(text, style: style) }
  ui.label(tui.truncate(text, max(columns - more_hint.size, 1)) + more_hint, style: style)
}

pub fn wrap(text: Str, columns: Size) -> List<Text> {
  tui.wrap([Run { text }], columns).map(row => "{row.map(run => run.text).join("").trim_end()}")
}

pub fn show_in_full(lines: [Text]) {
  ui.with_size((columns, _) => {
    // The last column is kept for the scrollbar.
    rows = wrap(lines.join("\n"), max(columns - 1, 1))
    ui.scroll_list("rows", rows.size, row => ui.label(rows[row]))
  })
}
