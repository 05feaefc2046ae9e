// The map, and the row of it that the designer has selected. There are no ports or widgets here.
import ./bout { Bout }
import ./distance_map { DistanceMap }

pub type Survey { pub readonly map: Frozen<DistanceMap>, pub readonly selected: Int }

// Starts at the row that holds the bout's distance.
pub fn Survey.new(bout: Bout) -> Survey {
  map = DistanceMap.new(bout)
  Survey { selected: map.row_at(bout.distance), map: Frozen.of(map) }
}
