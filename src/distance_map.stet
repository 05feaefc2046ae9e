// The band at every distance, in rows of distances that share one.
import ./band { Band }
import ./bout { Bout }
import ./geometry { Span, endless }
import ./profile { Profile }

pub data Row { distances: Span }

// The rows go outward from distance 0, and the bout's own distance plays no part in them. Bands are
// put together when they're needed, since long sequences can have too many rows to keep one each.
pub type DistanceMap {
  pub readonly bout: Bout,
  pub readonly rows: List<Row>,
  profiles: List<Profile>,
}

pub fn DistanceMap.new(bout: Bout) -> DistanceMap {
  count = bout.right.length + 1 + bout.left.length
  profiles = List.filled_by(count, i => Profile.new(bout, i - bout.right.length))
  var rows = List<Row>(), nearest = 0
  loop {
    farthest = end_of_row(profiles, nearest)
    rows.push(Row { distances: Span { nearest, farthest } })
    if farthest == endless { return DistanceMap { bout, rows, profiles } }
    nearest = farthest + 1
  }
}

// A row ends just before any offset's verdict changes.
fn end_of_row(profiles: [Profile], nearest: Int) -> Int {
  var farthest = endless
  for profile in profiles { farthest = min(farthest, profile.zone_at(nearest).farthest) }
  farthest
}

fn band_from(profiles: [Profile], bout: Bout) -> Band {
  Band.of(bout, profiles.map(profile => profile.zone_at(bout.distance).verdict))
}

// Returns the band that's shown for a row.
pub fn DistanceMap.band(self, row: Int) -> Band {
  require 0 <= row < @rows.size

  band_from(@profiles, @bout.at(@rows[row].distances.nearest))
}

pub fn DistanceMap.row_at(self, distance: Int) -> Int {
  require distance >= 0

  @rows.partition_point(row => row.distances.farthest < distance)
}
