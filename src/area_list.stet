// A fighter's list of rectangles, beside the picture.
import extra/term_ui as ui
import extra/tui { Style }
import ./bout { Bout }
import ./findings
import ./palette { Side }
import ./stage

const min_width = 23

// Returns none if the screen is too narrow for lists. They widen for the bout's longest line, on
// whichever frame, so that the picture stays where it is. That always keeps a fifth of the screen.
pub fn width_for(bout: Bout, columns: Int) -> Size? {
  if columns < 3 * min_width { return none }
  usual = max(min_width, columns / 4)
  stage.longest_line(bout).clamp(usual, columns * 2 / 5 - 1)
}

// The first line is a heading. The list begins a row below the top of the picture.
pub fn show(side: Side, lines: [Text], width: Size) {
  align: ui.Align = if side is :left { :left } else { :right }
  ui.with_size(width: :fixed(width), (_, height) => {
    ui.label("")
    (heading, entries) = fit(lines[0], lines[1..], width, height - 1)
    for index, row in heading + entries {
      ui.label(row, style: Style { color: side.color, bold: index < heading.size }, align: align)
    }
  })
}

// Returns the heading's rows and the entries'. If there isn't room for them all, the heading gives
// way first, and then the last entries, so that none is shown in part.
fn fit(heading: Str, entries: [Text], width: Size, height: Int) -> (List<Text>, List<Text>) {
  wrapped = entries.map(entry => findings.wrap(entry, width))
  needed = wrapped.sum(entry => entry.size)
  var heading_rows = findings.wrap(heading, width)
  if heading_rows.size + needed > height { heading_rows = [shortened(heading, width)] }
  if heading_rows.size + needed <= height { return (heading_rows, wrapped.flatten()) }

  var rows = List<Text>()
  for entry in wrapped {
    // The heading and the mark take a row each.
    if rows.size + entry.size > height - 2 { break }
    rows += entry
  }

  (heading_rows, rows + ["…{findings.more_hint}"])
}

// Cuts the name short, and keeps what follows it, such as the frame in "jab 6/12".
fn shortened(heading: Str, width: Size) -> Text {
  (name, some(rest)) = heading.cut_last(' ') else panic("a heading has two words")
  "{tui.truncate(name, max(width - 1 - rest.size, 1))} {rest}"
}
