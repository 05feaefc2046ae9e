// The map, and the row of it that the designer has selected. There are no ports or widgets here.
import ./bout { Bout }
import ./distance_map { DistanceMap }
import ./geometry { includes }

pub type Survey { pub readonly map: Frozen<DistanceMap>, pub readonly selected: Int }
  claim 0 <= @selected < @map.rows.size

// The map is for these fighters, and the row that holds their distance is selected.
pub spec fn starts_from(survey: Survey, bout: Bout) -> Bool {
  identical(survey.map.bout, bout)
    and includes(survey.map.rows[survey.selected].distances, bout.distance)
}

pub fn Survey.new(bout: Bout) -> Survey {
  claim starts_from(result, bout)

  map = DistanceMap.new(bout)
  Survey { selected: map.row_at(bout.distance), map: Frozen.of(map) }
}

// Moves outward by this many rows, and stops at either end.
pub fn Survey.move(edit self, rows: Int) {
  @selected = (@selected + rows).clamp(0, @map.rows.size - 1)
}

// How many steps outward it takes to get from one row to another, going around at the end. Coming
// back to the same row takes a whole turn.
spec fn steps_out(from: Int, to: Int, count: Int) -> Int {
  if to > from { to - from } else { to - from + count }
}

// Selects the next farther row with an opening, going around from the last to the first.
pub fn Survey.next_opening(edit self) {
  claim @selected == old @selected or @map.rows[@selected].risk() is :open
  claim every at, row in @map.rows {
    if row.risk() is :open {
      steps_out(old @selected, @selected, @map.rows.size)
        <= steps_out(old @selected, at, @map.rows.size)
    }
  }

  open = @map.open_rows()
  @selected = open.first_where(row => row > @selected) else open.first() else return
}

pub fn Survey.previous_opening(edit self) {
  claim @selected == old @selected or @map.rows[@selected].risk() is :open
  claim every at, row in @map.rows {
    if row.risk() is :open {
      steps_out(@selected, old @selected, @map.rows.size)
        <= steps_out(at, old @selected, @map.rows.size)
    }
  }

  open = @map.open_rows()
  @selected = open.last_where(row => row < @selected) else open.last() else return
}

pub fn Survey.select_widest(edit self) { @selected = @map.widest_opening()?.row else return }

// Returns the bout to chart for the selected row. It keeps its distance if the row holds that.
pub fn Survey.selected_bout(self) -> Bout {
  // The chart that follows has the band that was selected.
  claim result.left == @map.bout.left and result.right == @map.bout.right
  claim includes(@map.rows[@selected].distances, result.distance)

  distances = @map.rows[@selected].distances
  if distances.has(@map.bout.distance) { @map.bout } else { @map.bout.at(distances.nearest) }
}
