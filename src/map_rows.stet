// The map's rows, with the farthest at the top, under a ruler of offsets.
import extra/tui { Frame, Style }
import ./axis { Axis, Extent }
import ./palette { muted }
import ./report
import ./survey { Survey }
import ./timeline

const titles_line = 0
const numbers_line = 1
const first_band_line = 2

const selected_mark = "▶"
const label_column = 2

pub fn draw(edit canvas: Frame, survey: Survey) {
  map = survey.map

  // Every row counts, so that the bands don't move as the rows scroll.
  var label_width = 0
  for row in map.rows {
    label_width = max(label_width, report.span(row.distances).size)
  }

  band_column = label_column + label_width + 1
  (first, last) = (-map.bout.right.length, map.bout.left.length)
  axis = Axis.compact(Extent { first, last, columns: canvas.columns - band_column })
  var bands = Frame.new((axis.column_of(last) + 1, canvas.rows))
  timeline.draw_numbers(edit bands, numbers_line, axis)
  canvas.put(label_column, titles_line, "distance".pad_start(label_width), muted)

  room = canvas.rows - first_band_line
  top = top_row(map.rows.size, survey.selected, room)
  for shown in 0..min(room, map.rows.size) {
    (row, line) = (top - shown, first_band_line + shown)
    is_selected = row == survey.selected
    style = Style { bold: is_selected, reverse: is_selected }
    if is_selected { canvas.put(0, line, selected_mark, Style { bold: true }) }
    canvas.put(
      label_column,
      line,
      report.span(map.rows[row].distances).pad_start(label_width),
      style,
    )
    timeline.draw_band(edit bands, line, axis, map.band(row))
  }

  canvas.put_frame(band_column, 0, bands)
  canvas.put(band_column, titles_line, "offset{report.sharing_note(axis.zoom)}", muted)
}

// Returns the farthest row to show. The selected one is as near the middle as it can be.
fn top_row(count: Int, selected: Int, room: Int) -> Int {
  claim if 0 <= selected < count and room > 0 {
    result < count and 0 <= result - min(room, count) + 1 <= selected <= result
  }

  min(max(selected + room / 2, room - 1), count - 1)
}
