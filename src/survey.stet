// The map, and the row of it that the designer has selected. There are no ports or widgets here.
import ./bout { Bout }
import ./distance_map { DistanceMap }

pub type Survey { pub readonly map: Frozen<DistanceMap>, pub readonly selected: Int }

// Starts at the row that holds the bout's distance.
pub fn Survey.new(bout: Bout) -> Survey {
  map = DistanceMap.new(bout)
  Survey { selected: map.row_at(bout.distance), map: Frozen.of(map) }
}

// Moves outward by this many rows, and stops at either end.
pub fn Survey.move(edit self, rows: Int) {
  @selected = (@selected + rows).clamp(0, @map.rows.size - 1)
}

// Selects the next farther row with an opening, going around from the last to the first.
pub fn Survey.next_opening(edit self) {
  open = @map.open_rows()
  @selected = open.first_where(row => row > @selected) else open.first() else return
}

pub fn Survey.previous_opening(edit self) {
  open = @map.open_rows()
  @selected = open.last_where(row => row < @selected) else open.last() else return
}

pub fn Survey.select_widest(edit self) { @selected = @map.widest_opening()?.row else return }

// Returns the bout to chart for the selected row. It keeps its distance if the row holds that.
pub fn Survey.selected_bout(self) -> Bout {
  distances = @map.rows[@selected].distances
  if distances.has(@map.bout.distance) { @map.bout } else { @map.bout.at(distances.nearest) }
}
