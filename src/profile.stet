// One offset's verdict at every distance, which is one column of the map.
import ./band { Verdict, is_verdict, verdict_of }
import ./bout { Bout, Outcome, is_outcome }
import ./geometry { endless }
import ./reach { Reach, are_contacts }

// The verdict from just beyond the zone before this one, or from 0, out to `farthest`.
pub data Zone { verdict: Verdict, farthest: Int }

pub type Profile { pub readonly bout: Bout, pub readonly offset: Int, zones: List<Zone> }
  claim are_zones(@zones, @bout, @offset)
  claim @zones.size > 0 and @zones[@zones.size - 1].farthest == endless

pub spec fn holds_from(nearest: Int, zone: Zone, bout: Bout, offset: Int) -> Bool {
  nearest <= zone.farthest and every distance in nearest..=zone.farthest {
    is_verdict(bout.at(distance), offset, zone.verdict)
  }
}

// The zones go outward from 0, each has its true verdict, and no two neighbors have the same one.
spec fn are_zones(zones: [Zone], bout: Bout, offset: Int) -> Bool {
  every i in 0..zones.size, j in 0..i { zones[j].farthest < zones[i].farthest }
    and every i, zone in zones {
      holds_from(if i == 0 { 0 } else { zones[i - 1].farthest + 1 }, zone, bout, offset)
    }
    and every i in 1..zones.size { zones[i - 1].verdict != zones[i].verdict }
}

pub fn Profile.new(bout: Bout, offset: Int) -> Profile {
  claim identical(result.bout, bout) and result.offset == offset

  var left = Reach.new(bout.left, bout.right, offset)
  var right = Reach.new(bout.right, bout.left, -offset)
  var zones = List<Zone>(), distance = 0
  loop {
    invariant are_contacts(left.contacts, bout.left, bout.right, offset)
    invariant are_contacts(right.contacts, bout.right, bout.left, -offset)
    invariant are_zones(zones, bout, offset)
    invariant distance == if zones.is_empty() { 0 } else { zones[zones.size - 1].farthest + 1 }

    left_hit = left.first_hit(distance)
    right_hit = right.first_hit(distance)
    outcome = Outcome.new(left_hit.frame, right_hit.frame, offset)
    verdict = Verdict.new(bout, offset, outcome)
    farthest = min(left_hit.farthest, right_hit.farthest)
    prove every same in distance..=farthest { is_outcome(bout.at(same), offset, outcome) }
    prove every same in distance..=farthest { is_verdict(bout.at(same), offset, verdict) }
    if zones.last()?.verdict == verdict { _ = zones.pop() }
    zones.push(Zone { verdict, farthest })
    if farthest == endless { return Profile { bout, offset, zones } }
    distance = farthest + 1
  }
}

// The zone's verdict holds from this distance to the zone's end, and no further.
pub spec fn is_zone_at(distance: Int, zone: Zone, bout: Bout, offset: Int) -> Bool {
  holds_from(distance, zone, bout, offset)
    and (zone.farthest == endless or verdict_of(bout.at(zone.farthest + 1), offset) != zone.verdict)
}

pub fn Profile.zone_at(self, distance: Int) -> Zone {
  require distance >= 0
  claim is_zone_at(distance, result, @bout, @offset)

  @zones[@zones.partition_point(zone => zone.farthest < distance)]
}
