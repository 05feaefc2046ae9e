// Which frames are in which columns of the screen. The axis is a row of cells, each of which is one
// frame in one or more columns, or several frames in one column.

const max_cell_columns = 4

pub data Zoom { frames: Int, columns: Int } where frames >= 1 and columns >= 1

pub fn Zoom.closer(self) -> Zoom {
  if @frames > 1 { return Zoom { frames: @frames / 2, columns: 1 } }
  Zoom { frames: 1, columns: min(@columns + 1, max_cell_columns) }
}

pub fn Zoom.farther(self) -> Zoom {
  if @columns > 1 { return Zoom { frames: 1, columns: @columns - 1 } }
  Zoom { frames: @frames * 2, columns: 1 }
}

pub fn Zoom.no_farther_than(self, limit: Zoom) -> Zoom {
  Zoom { frames: min(@frames, limit.frames), columns: max(@columns, limit.columns) }
}

fn Zoom.cell_of(self, frame: Int) -> Int { frame.floor_div(@frames) }

// The frames that there are to show, including `last`, and the screen's width.
pub data Extent { first: Int, last: Int, columns: Int }

fn Extent.spare_cells(self, zoom: Zoom) -> Int {
  @columns / zoom.columns - (zoom.cell_of(@last) - zoom.cell_of(@first) + 1)
}

// Returns the closest zoom that shows every frame. That takes two columns at least, since frames -1
// and 0 never share a cell.
pub fn Extent.fitting_zoom(self) -> Zoom {
  claim if @first <= @last and @columns >= max_cell_columns { @spare_cells(result) >= 0 }

  var zoom = Zoom { frames: 1, columns: max_cell_columns }
  while @spare_cells(zoom) < 0 and zoom.frames <= @last - @first { zoom = zoom.farther() }
  zoom
}

pub type Axis { pub readonly zoom: Zoom, first_cell: Int }

pub spec fn is_on_screen(axis: Axis, frame: Int, columns: Int) -> Bool {
  0 <= (frame.floor_div(axis.zoom.frames) - axis.first_cell) * axis.zoom.columns < columns
}

// Centers the frames if they all fit, and otherwise keeps `focus` as near the middle as it can.
pub fn Axis.new(extent: Extent, zoom: Zoom, focus: Int) -> Axis {
  claim result.zoom == zoom
  claim every frame in extent.first..=extent.last {
    if extent.spare_cells(zoom) >= 0 or frame == focus and extent.columns >= zoom.columns {
      is_on_screen(result, frame, extent.columns)
    }
  }

  start = zoom.cell_of(extent.first)
  spare = extent.spare_cells(zoom)
  if spare >= 0 { return Axis { zoom, first_cell: start - spare / 2 } }
  centered = zoom.cell_of(focus) - extent.columns / zoom.columns / 2
  Axis { zoom, first_cell: centered.clamp(start, start - spare) }
}

// Starts in column 0, and gives each frame one column. They share only if there isn't room for
// that.
pub fn Axis.compact(extent: Extent) -> Axis {
  claim if extent.columns >= max_cell_columns {
    every frame in extent.first..=extent.last { is_on_screen(result, frame, extent.columns) }
  }

  zoom = Zoom { frames: extent.fitting_zoom().frames, columns: 1 }
  Axis { zoom, first_cell: zoom.cell_of(extent.first) }
}

// Returns the first and the last frame in a column.
pub fn Axis.frames_in(self, column: Int) -> (Int, Int) {
  first = (@first_cell + column.floor_div(@zoom.columns)) * @zoom.frames
  (first, first + @zoom.frames - 1)
}

// Returns the first column of the frame's cell, which may be off the screen.
pub fn Axis.column_of(self, frame: Int) -> Int {
  // No frame falls between two columns.
  claim @frames_in(result).0 <= frame <= @frames_in(result).1
  claim every columns: Int {
    is_on_screen(self, frame, columns) == (0 <= result < columns)
  }

  (@zoom.cell_of(frame) - @first_cell) * @zoom.columns
}
