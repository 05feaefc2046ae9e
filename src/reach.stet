// When one fighter first lands on the other, at every distance. It looks only at the distances
// where a hit begins or ends, so the size of the game's units doesn't matter.
import ./geometry { Span, endless }
import ./sequence { Pose, Sequence }

// On the attacker's own `frame`, a strike lies on a vulnerable area from these distances.
data Contact { frame: Int, distances: Span }

// None of the first `skipped` contacts is made at any distance from the current one to `farthest`.
data Bookmark { skipped: Size, farthest: Int }

// A search that moves outward from distance 0. The contacts are in the order of their frames. The
// bookmarks save it from reading them all again at each distance, which would make a fighter who
// keeps walking slow to map.
pub type Reach { contacts: List<Contact>, bookmarks: List<Bookmark> = [], distance: Int = 0 }

// The attacker's first hit, or none, which is the same out to the distance `farthest`.
pub data FirstHit { frame: Int?, farthest: Int }

// The defender starts `lag` frames after the attacker.
pub fn Reach.new(attacker: Sequence, defender: Sequence, lag: Int) -> Reach {
  var contacts = List<Contact>()
  for phase in attacker.phases {
    if phase.pose.strikes.is_empty() { continue }
    var frame = phase.start
    while frame < phase.end {
      add_contacts(edit contacts, frame, phase.pose, defender.pose_on(frame - lag))
      frame = (defender.next_change(frame - lag) else break) + lag
    }
  }

  Reach { contacts }
}

fn add_contacts(edit contacts: List<Contact>, frame: Int, attack: Pose, target: Pose) {
  for strike in attack.strikes {
    for area in target.vulnerable {
      if strike.reach(area) is some(distances) { contacts.push(Contact { frame, distances }) }
    }
  }
}

pub fn Reach.first_hit(edit self, distance: Int) -> FirstHit {
  require distance >= @distance

  @distance = distance
  start = @resume()
  var farthest = start.farthest
  for at in start.skipped..@contacts.size {
    Contact { frame, distances } = @contacts[at]
    if distances.farthest < distance or distances.nearest > farthest { continue }
    @bookmarks.push(Bookmark { skipped: at, farthest })
    if distances.has(distance) {
      return FirstHit { frame, farthest: min(farthest, distances.farthest) }
    }

    // This contact is made further out, so the answer may change there.
    farthest = distances.nearest - 1
  }

  @bookmarks.push(Bookmark { skipped: @contacts.size, farthest })
  FirstHit { frame: none, farthest }
}

// Takes the latest bookmark that the search hasn't moved beyond.
fn Reach.resume(edit self) -> Bookmark {
  while @bookmarks.pop() is some(bookmark) {
    if bookmark.farthest >= @distance { return bookmark }
  }

  Bookmark { skipped: 0, farthest: endless }
}
