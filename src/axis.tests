test "the fitting zoom is the closest that shows everything" {
  expect Extent { first: -5, last: 4, columns: 80 }.fitting_zoom() == Zoom { frames: 1, columns: 4 }
  expect Extent { first: 0, last: 39, columns: 80 }.fitting_zoom() == Zoom { frames: 1, columns: 2 }
  expect Extent { first: 0, last: 79, columns: 80 }.fitting_zoom() == Zoom { frames: 1, columns: 1 }
  expect Extent { first: 0, last: 80, columns: 80 }.fitting_zoom() == Zoom { frames: 2, columns: 1 }
}

test "at the fitting zoom, both ends are on the screen" (before: u16, after: u16, more: u8) {
  extent = Extent { first: -Int(before), last: after, columns: Int(more) + 2 }
  axis = Axis.new(extent, extent.fitting_zoom(), 0)
  expect axis.column_of(extent.first) >= 0 and axis.column_of(extent.last) < extent.columns
}

test "at any zoom, the focus is on the screen" (before: u8, after: u8, more: u8) {
  extent = Extent { first: -Int(before), last: after, columns: Int(more) + max_cell_columns }
  var zoom = extent.fitting_zoom()
  for _ in 0..12 {
    for focus in [extent.first, 0, extent.last] {
      expect 0 <= Axis.new(extent, zoom, focus).column_of(focus) < extent.columns
    }

    zoom = zoom.closer()
  }
}
