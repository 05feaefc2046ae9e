// Reads a drawing back cell by cell, with its colors. Every character has to be one column wide.
import extra/tui { Frame, Style }

pub data Cell { mark: Char, style: Style }

// Returns the rows from the top down.
pub fn cells_of(drawing: Frame) -> List<List<Cell>> {
  // A row's runs leave out its trailing spaces, even colored ones, so each row is given an end.
  var fenced = Frame.new((drawing.columns + 1, drawing.rows))
  fenced.put_frame(0, 0, drawing)
  for row in 0..drawing.rows { fenced.put(drawing.columns, row, "|", Style {}) }

  fenced.runs().map(runs => {
    var cells =
      runs.flat_map(run => run.text.char_list().map(mark => Cell { mark, style: run.style }))
    cells.truncate(drawing.columns)
    cells
  })
}
