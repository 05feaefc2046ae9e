// One offset's verdict at every distance, which is one column of the map.
import ./band { Verdict }
import ./bout { Bout, Outcome }
import ./geometry { endless }
import ./reach { Reach }

// The verdict from just beyond the zone before this one, or from 0, out to `farthest`.
pub data Zone { verdict: Verdict, farthest: Int }

// The zones go outward, and no two neighbors have the same verdict.
pub type Profile { zones: List<Zone> }

pub fn Profile.new(bout: Bout, offset: Int) -> Profile {
  var left = Reach.new(bout.left, bout.right, offset)
  var right = Reach.new(bout.right, bout.left, -offset)
  var zones = List<Zone>(), distance = 0
  loop {
    left_hit = left.first_hit(distance)
    right_hit = right.first_hit(distance)
    verdict = Verdict.new(bout, offset, Outcome.new(left_hit.frame, right_hit.frame, offset))
    farthest = min(left_hit.farthest, right_hit.farthest)
    if zones.last()?.verdict == verdict { _ = zones.pop() }
    zones.push(Zone { verdict, farthest })
    if farthest == endless { return Profile { zones } }
    distance = farthest + 1
  }
}

pub fn Profile.zone_at(self, distance: Int) -> Zone {
  require distance >= 0

  @zones[@zones.partition_point(zone => zone.farthest < distance)]
}
