// The band at every distance, in rows of distances that share one.
import ./band {
  Band, Stretch, is_all_open, is_countable, is_opening, is_verdict, mirror_of,
  swapping_mirrors_the_verdict, verdict_of,
}
import ./bout { Bout }
import ./geometry { Span, endless, includes }
import ./profile { Profile, Zone, is_zone_at }

// `widest` is the earliest of the band's widest openings.
pub data Row { distances: Span, widest: Stretch?, has_trade: Bool }

// The worst that can happen to the left sequence at a distance.
pub type Risk = open | only_trades | safe

// These look at every offset, even beyond the band.
pub spec fn is_open(bout: Bout) -> Bool {
  any offset: Int { is_opening(bout, offset) }
}

spec fn can_trade(bout: Bout) -> Bool {
  any offset: Int { is_verdict(bout, offset, :trade) }
}

pub spec fn risk_of(bout: Bout) -> Risk {
  if is_open(bout) { :open } else if can_trade(bout) { :only_trades } else { :safe }
}

// The offsets are all open, and any other such run is narrower, or as wide and no earlier.
spec fn is_widest(bout: Bout, widest: Stretch) -> Bool {
  is_all_open(bout, widest.first, widest.last) and every first: Int, last: Int {
    if is_all_open(bout, first, last) {
      last - first < widest.last - widest.first
        or last - first == widest.last - widest.first and first >= widest.first
    }
  }
}

spec fn describes(row: Row, bout: Bout) -> Bool {
  row.risk() == risk_of(bout) and if row.widest is some(widest) { is_widest(bout, widest) }
}

pub fn Row.risk(self) -> Risk {
  if @widest is not none { :open } else if @has_trade { :only_trades } else { :safe }
}

fn Row.new(distances: Span, band: Band) -> Row {
  claim result.distances == distances and describes(result, band.bout)

  Row { distances, widest: widest_in(band), has_trade: band.has_trade() }
}

fn widest_in(band: Band) -> Stretch? {
  claim (result is not none) == is_open(band.bout)
  claim if result is some(widest) { is_widest(band.bout, widest) }

  openings = band.openings()
  prove every opening in openings { is_all_open(band.bout, opening.first, opening.last) }
  prove every opening in openings { not is_opening(band.bout, opening.last + 1) }

  openings.max_by(opening => opening.width())
}

pub spec fn is_same_band(one: Bout, other: Bout) -> Bool {
  every offset in -one.right.length..=one.left.length {
    verdict_of(one, offset) == verdict_of(other, offset)
  }
}

// All of the row's distances have the same band, and the next one out has another.
spec fn is_row(row: Row, bout: Bout) -> Bool {
  Span { nearest, farthest } = row.distances
  0 <= nearest <= farthest
    and every distance in nearest..=farthest { is_same_band(bout.at(nearest), bout.at(distance)) }
    and (farthest == endless or not is_same_band(bout.at(nearest), bout.at(farthest + 1)))
    and every distance in nearest..=farthest { describes(row, bout.at(distance)) }
}

// The rows follow each other outward from distance 0, with no gap and no overlap.
spec fn are_in_order(rows: [Row]) -> Bool {
  every i, row in rows {
    row.distances.nearest == if i == 0 { 0 } else { rows[i - 1].distances.farthest + 1 }
  }
    and every i in 0..rows.size, j in 0..i {
      rows[j].distances.farthest < rows[i].distances.nearest
    }
}

// The bout's own distance plays no part in the rows. Bands are put together when they're needed,
// since long sequences can have too many rows to keep one each.
pub type DistanceMap {
  pub readonly bout: Bout,
  pub readonly rows: List<Row>,
  profiles: List<Profile>,
}
  claim are_in_order(@rows)
  claim @rows.size > 0 and @rows[@rows.size - 1].distances.farthest == endless
  claim every row in @rows { is_row(row, @bout) }
  claim @profiles.size == @bout.right.length + 1 + @bout.left.length
  claim every i, profile in @profiles {
    identical(profile.bout, @bout) and profile.offset == i - @bout.right.length
  }

spec fn are_zones_at(distance: Int, zones: [Zone], bout: Bout) -> Bool {
  zones.size == bout.right.length + 1 + bout.left.length
    and every i, zone in zones { is_zone_at(distance, zone, bout, i - bout.right.length) }
}

pub fn DistanceMap.new(bout: Bout) -> DistanceMap {
  claim identical(result.bout, bout)

  count = bout.right.length + 1 + bout.left.length
  profiles = List.filled_by(count, i => Profile.new(bout, i - bout.right.length))
  var rows = List<Row>(), nearest = 0, zones = profiles.map(profile => profile.zone_at(0))
  loop {
    // The rows so far are right, and the next one begins where they end.
    invariant are_in_order(rows) and every row in rows { is_row(row, bout) }
    invariant nearest
      == if rows.is_empty() { 0 } else { rows[rows.size - 1].distances.farthest + 1 }

    row = row_from(nearest, zones, bout)
    rows.push(row)
    if row.distances.farthest == endless { return DistanceMap { bout, rows, profiles } }
    spec before = nearest
    nearest = row.distances.farthest + 1

    // Most offsets stay in their zone, and looking them all up again would be far slower.
    for at, profile in profiles {
      invariant zones.size == count and every i, zone in zones {
        is_zone_at(if i < at { nearest } else { before }, zone, bout, i - bout.right.length)
      }

      if zones[at].farthest < nearest { zones[at] = profile.zone_at(nearest) }
    }
  }
}

// A row ends just before any offset's verdict changes.
fn row_from(nearest: Int, zones: [Zone], bout: Bout) -> Row {
  proved require nearest >= 0 and are_zones_at(nearest, zones, bout)
  claim result.distances.nearest == nearest and is_row(result, bout)

  farthest = zones.min_by(zone => zone.farthest)?.farthest else panic("a band has an offset 0")
  band = Band.of(bout.at(nearest), zones.map(zone => zone.verdict))
  row = Row.new(Span { nearest, farthest }, band)
  prove every distance in nearest..=farthest { is_same_band(bout.at(nearest), bout.at(distance)) }
  prove every distance in nearest..=farthest { describes(row, bout.at(distance)) } by {
    same_band_has_same_findings(row, bout, nearest, distance)
  }

  row
}

proof fn same_band_has_same_findings(row: Row, bout: Bout, one: Int, other: Int) {
  require is_same_band(bout.at(one), bout.at(other)), describes(row, bout.at(one))
  claim describes(row, bout.at(other))

  prove every offset: Int {
    is_opening(bout.at(one), offset) == is_opening(bout.at(other), offset)
  }

  prove every offset: Int {
    is_verdict(bout.at(one), offset, :trade) == is_verdict(bout.at(other), offset, :trade)
  }
}

// Returns the band that's shown for a row.
pub fn DistanceMap.band(self, row: Int) -> Band {
  require 0 <= row < @rows.size
  claim identical(result.bout, @bout.at(@rows[row].distances.nearest))
  claim every offset in result.first()..=result.last(), distance: Int {
    if includes(@rows[row].distances, distance) {
      result.verdict(offset) == verdict_of(@bout.at(distance), offset)
    }
  }

  nearest = @rows[row].distances.nearest
  Band.of(@bout.at(nearest), @profiles.map(profile => profile.zone_at(nearest).verdict))
}

pub fn DistanceMap.row_at(self, distance: Int) -> Int {
  require distance >= 0
  claim 0 <= result < @rows.size and includes(@rows[result].distances, distance)

  @rows.partition_point(row => row.distances.farthest < distance)
}

pub proof fn the_map_has_the_charts_band(map: DistanceMap, distance: Int, offset: Int) {
  require distance >= 0, -map.bout.right.length <= offset <= map.bout.left.length

  claim map.band(map.row_at(distance)).verdict(offset)
    == Band.new(map.bout.at(distance)).verdict(offset)
}

spec fn is_longest_run(span: Span, bout: Bout, distance: Int) -> Bool {
  0 <= span.nearest <= distance <= span.farthest
    and every other in span.nearest..=span.farthest {
      is_same_band(bout.at(distance), bout.at(other))
    }
    and (span.nearest == 0 or not is_same_band(bout.at(distance), bout.at(span.nearest - 1)))
    and (span.farthest == endless
      or not is_same_band(bout.at(distance), bout.at(span.farthest + 1)))
}

proof fn each_row_is_a_longest_run(map: DistanceMap, distance: Int) {
  require 0 <= distance <= endless
  claim is_longest_run(map.rows[map.row_at(distance)].distances, map.bout, distance)

  at = map.row_at(distance)
  prove if at > 0 { is_row(map.rows[at - 1], map.bout) }
}

// After a swap, the same distances share a row, and so the rows begin and end where they did.
pub proof fn swapping_keeps_the_rows(map: DistanceMap, swapped: DistanceMap, distance: Int) {
  require identical(swapped.bout, map.bout.swapped()), distance >= 0

  claim swapped.rows[swapped.row_at(distance)].distances == map.rows[map.row_at(distance)].distances

  each_row_is_a_longest_run(map, distance)
  each_row_is_a_longest_run(swapped, distance)
  prove every other in 0..=endless {
    is_same_band(map.bout.at(distance), map.bout.at(other))
      == is_same_band(swapped.bout.at(distance), swapped.bout.at(other))
  } by {
    // The lemma gives one direction, and swapping back gives the other.
    swapping_keeps_bands_alike(map.bout, distance, other)
    swapping_keeps_bands_alike(swapped.bout, distance, other)
  }
}

proof fn swapping_keeps_bands_alike(bout: Bout, one: Int, other: Int) {
  require is_countable(bout)
  claim if is_same_band(bout.swapped().at(one), bout.swapped().at(other)) {
    is_same_band(bout.at(one), bout.at(other))
  }

  prove every offset in -bout.right.length..=bout.left.length {
    verdict_of(bout.swapped().at(one), -offset) == mirror_of(verdict_of(bout.at(one), offset))
      and verdict_of(bout.swapped().at(other), -offset)
        == mirror_of(verdict_of(bout.at(other), offset))
  } by {
    swapping_mirrors_the_verdict(bout.at(one), offset)
    swapping_mirrors_the_verdict(bout.at(other), offset)
  }
}

pub proof fn swapping_mirrors_each_band(
  map: DistanceMap,
  swapped: DistanceMap,
  distance: Int,
  offset: Int,
) {
  require identical(swapped.bout, map.bout.swapped()), distance >= 0
  require -map.bout.right.length <= offset <= map.bout.left.length

  claim swapped.band(swapped.row_at(distance)).verdict(-offset)
    == mirror_of(map.band(map.row_at(distance)).verdict(offset))

  swapping_mirrors_the_verdict(map.bout.at(distance), offset)
}

// Returns the positions of the rows that have an opening, nearest first.
pub fn DistanceMap.open_rows(self) -> List<Int> {
  claim every at in result { 0 <= at < @rows.size and @rows[at].risk() is :open }
  claim every at, row in @rows {
    if row.risk() is :open { result.has(at) }
  }

  claim every i in 0..result.size, j in 0..i { result[j] < result[i] }

  var found = List<Int>()
  for at, row in @rows {
    if row.risk() is :open { found.push(at) }
  }

  found
}

// Returns the distances that have this risk, nearest first and with neighbors joined.
pub fn DistanceMap.distances(self, risk: Risk) -> List<Span> {
  claim every distance in 0..=endless {
    result.any(span => includes(span, distance)) == (risk_of(@bout.at(distance)) == risk)
  }

  claim if risk is :open { result.is_empty() != is_ever_open(@bout) }
  claim every span in result { 0 <= span.nearest <= span.farthest }
  claim every i in 0..result.size, j in 0..i { result[j].farthest + 1 < result[i].nearest }

  var found = List<Span>()
  for at, row in @rows {
    invariant every span in found {
      at > 0 and 0 <= span.nearest <= span.farthest <= @rows[at - 1].distances.farthest
    }

    invariant every distance in 0..=endless {
      found.any(span => includes(span, distance))
        == (at > 0
          and distance <= @rows[at - 1].distances.farthest
          and risk_of(@bout.at(distance)) == risk)
    }

    if row.risk() != risk { continue }
    if not found.is_empty() and found[found.size - 1].farthest == row.distances.nearest - 1 {
      found[found.size - 1].farthest = row.distances.farthest
    } else {
      found.push(row.distances)
    }
  }

  found
}

// An opening, with the row that it's in.
pub data Opening { row: Int, offsets: Stretch }

// No distance has a wider opening, and no nearer one has an opening as wide. At its own distance,
// it's the earliest of its width.
pub spec fn is_widest_of_all(map: DistanceMap, opening: Opening) -> Bool {
  if not 0 <= opening.row < map.rows.size { return false }
  nearest = map.rows[opening.row].distances.nearest
  spread = opening.offsets.last - opening.offsets.first
  is_widest(map.bout.at(nearest), opening.offsets)
    and every distance in 0..=endless, first: Int, last: Int {
      if is_all_open(map.bout.at(distance), first, last) {
        last - first < spread or last - first == spread and distance >= nearest
      }
    }
}

pub spec fn is_ever_open(bout: Bout) -> Bool {
  any distance in 0..=endless { is_open(bout.at(distance)) }
}

pub fn DistanceMap.widest_opening(self) -> Opening? {
  claim (result is not none) == is_ever_open(@bout)
  claim if result is some(opening) { is_widest_of_all(self, opening) }

  prove every distance in 0..=endless { includes(@rows[@row_at(distance)].distances, distance) }
  var best: Opening? = none
  for at, row in @rows {
    invariant if best is some(found) {
      0 <= found.row < at and @rows[found.row].widest == found.offsets
    }

    invariant every i in 0..at {
      if @rows[i].widest is some(other) {
        best is some(found)
          and (other.last - other.first < found.offsets.last - found.offsets.first
            or other.last - other.first == found.offsets.last - found.offsets.first
              and i >= found.row)
      }
    }

    offsets = row.widest else continue
    if best is some(nearer) and nearer.offsets.width() >= offsets.width() { continue }
    best = Opening { row: at, offsets }
  }

  best
}
