// The band at every distance, in rows of distances that share one.
import ./band { Band, Stretch }
import ./bout { Bout }
import ./geometry { Span, endless }
import ./profile { Profile, Zone }

// `widest` is the earliest of the band's widest openings.
pub data Row { distances: Span, widest: Stretch?, has_trade: Bool }

// The worst that can happen to the left sequence at a distance.
pub type Risk = open | only_trades | safe

pub fn Row.risk(self) -> Risk {
  if @widest is not none { :open } else if @has_trade { :only_trades } else { :safe }
}

fn Row.new(distances: Span, band: Band) -> Row {
  Row {
    distances,
    widest: band.openings().max_by(opening => opening.width()),
    has_trade: not band.stretches(:trade).is_empty(),
  }
}

// The rows go outward from distance 0, and the bout's own distance plays no part in them. Bands are
// put together when they're needed, since long sequences can have too many rows to keep one each.
pub type DistanceMap {
  pub readonly bout: Bout,
  pub readonly rows: List<Row>,
  profiles: List<Profile>,
}

pub fn DistanceMap.new(bout: Bout) -> DistanceMap {
  count = bout.right.length + 1 + bout.left.length
  profiles = List.filled_by(count, i => Profile.new(bout, i - bout.right.length))
  var rows = List<Row>(), nearest = 0, zones = profiles.map(profile => profile.zone_at(0))
  loop {
    farthest = end_of_row(zones)
    band = Band.of(bout.at(nearest), zones.map(zone => zone.verdict))
    rows.push(Row.new(Span { nearest, farthest }, band))
    if farthest == endless { return DistanceMap { bout, rows, profiles } }
    nearest = farthest + 1

    // Most offsets stay in their zone, and looking them all up again would be far slower.
    for at, profile in profiles {
      if zones[at].farthest < nearest { zones[at] = profile.zone_at(nearest) }
    }
  }
}

// A row ends just before any offset's verdict changes.
fn end_of_row(zones: [Zone]) -> Int {
  var farthest = endless
  for zone in zones { farthest = min(farthest, zone.farthest) }
  farthest
}

// Returns the band that's shown for a row.
pub fn DistanceMap.band(self, row: Int) -> Band {
  require 0 <= row < @rows.size

  distance = @rows[row].distances.nearest
  Band.of(@bout.at(distance), @profiles.map(profile => profile.zone_at(distance).verdict))
}

pub fn DistanceMap.row_at(self, distance: Int) -> Int {
  require distance >= 0

  @rows.partition_point(row => row.distances.farthest < distance)
}

// Returns the positions of the rows that have an opening, nearest first.
pub fn DistanceMap.open_rows(self) -> List<Int> {
  var found = List<Int>()
  for at, row in @rows {
    if row.risk() is :open { found.push(at) }
  }

  found
}

// Returns the distances that have this risk, nearest first and with neighbors joined.
pub fn DistanceMap.distances(self, risk: Risk) -> List<Span> {
  var found = List<Span>()
  for row in @rows {
    if row.risk() != risk { continue }
    if not found.is_empty() and found[found.size - 1].farthest == row.distances.nearest - 1 {
      found[found.size - 1].farthest = row.distances.farthest
    } else {
      found.push(row.distances)
    }
  }

  found
}

// An opening, with the row that it's in.
pub data Opening { row: Int, offsets: Stretch }

// Ties go to the nearest distance, and then the earliest offset.
pub fn DistanceMap.widest_opening(self) -> Opening? {
  var best: Opening? = none
  for at, row in @rows {
    offsets = row.widest else continue
    if best is some(nearer) and nearer.offsets.width() >= offsets.width() { continue }
    best = Opening { row: at, offsets }
  }

  best
}
