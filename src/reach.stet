// When one fighter first lands on the other, at every distance. It looks only at the distances
// where a hit begins or ends, so the size of the game's units doesn't matter.
import ./bout { hits, lands }
import ./geometry { Span, endless, includes, overlap }
import ./sequence { Pose, Sequence }

// On the attacker's own `frame`, a strike lies on a vulnerable area from these distances.
pub data Contact { frame: Int, distances: Span }

// None of the first `skipped` contacts is made at any distance from the current one to `farthest`.
data Bookmark { skipped: Size, farthest: Int }

// A search that moves outward from distance 0. The contacts are in the order of their frames. The
// bookmarks save it from reading them all again at each distance, which would make a fighter who
// keeps walking slow to map.
pub type Reach {
  pub readonly contacts: List<Contact>,
  pub readonly distance: Int = 0,
  bookmarks: List<Bookmark> = [],
}
  claim are_in_order(@contacts)
  claim every bookmark in @bookmarks { is_valid(bookmark, @contacts, @distance) }

spec fn are_in_order(contacts: [Contact]) -> Bool {
  every i in 0..contacts.size, j in 0..i { contacts[j].frame <= contacts[i].frame }
}

spec fn is_valid(bookmark: Bookmark, contacts: [Contact], distance: Int) -> Bool {
  bookmark.skipped <= contacts.size and every at in 0..bookmark.skipped {
    is_outside(contacts[at].distances, distance, bookmark.farthest)
  }
}

spec fn is_outside(span: Span, nearest: Int, farthest: Int) -> Bool {
  span.farthest < nearest or span.nearest > farthest
}

// Whether a contact is made from this distance, on this frame or an earlier one.
pub spec fn is_made_by(contacts: [Contact], distance: Int, frame: Int) -> Bool {
  any contact in contacts {
    contact.frame <= frame and includes(contact.distances, distance)
  }
}

spec fn are_real(contacts: [Contact], attacker: Sequence, defender: Sequence, lag: Int) -> Bool {
  every contact in contacts, distance: Int {
    if includes(contact.distances, distance) {
      lands(attacker, defender, distance, lag, contact.frame)
    }
  }
}

// Each contact is a hit, and each hit is a contact or comes after one.
pub spec fn are_contacts(
  contacts: [Contact],
  attacker: Sequence,
  defender: Sequence,
  lag: Int,
) -> Bool {
  are_real(contacts, attacker, defender, lag) and every distance: Int, frame: Int {
    if lands(attacker, defender, distance, lag, frame) { is_made_by(contacts, distance, frame) }
  }
}

// The attacker's first hit, or none, which is the same out to the distance `farthest`.
pub data FirstHit { frame: Int?, farthest: Int }

// The defender starts `lag` frames after the attacker.
pub fn Reach.new(attacker: Sequence, defender: Sequence, lag: Int) -> Reach {
  claim result.distance == 0 and are_contacts(result.contacts, attacker, defender, lag)

  var contacts = List<Contact>()
  for at, phase in attacker.phases {
    invariant are_in_order(contacts) and are_real(contacts, attacker, defender, lag)
    invariant every contact in contacts { at > 0 and contact.frame < attacker.phases[at - 1].end }
    invariant every distance: Int, earlier: Int {
      if at == 0 and earlier < 0 or at > 0 and earlier < attacker.phases[at - 1].end {
        if lands(attacker, defender, distance, lag, earlier) {
          is_made_by(contacts, distance, earlier)
        }
      }
    }

    if phase.pose.strikes.is_empty() { continue }
    var frame = phase.start
    while frame < phase.end {
      invariant frame >= phase.start
      invariant every contact in contacts { contact.frame < min(frame, phase.end) }
      invariant every distance: Int, earlier: Int {
        if earlier < min(frame, phase.end) and lands(attacker, defender, distance, lag, earlier) {
          is_made_by(contacts, distance, earlier)
        }
      }

      add_contacts(edit contacts, frame, phase.pose, defender.pose_on(frame - lag))
      frame = if defender.next_change(frame - lag) is some(change) {
        change + lag
      } else {
        phase.end
      }
    }
  }

  Reach { contacts }
}

// Whether `contacts` is `earlier`, and then only hits of this attack on this frame.
spec fn only_adds_hits(
  contacts: [Contact],
  earlier: [Contact],
  frame: Int,
  attack: Pose,
  target: Pose,
) -> Bool {
  contacts.size >= earlier.size
    and every at, contact in earlier { contacts[at] == contact }
    and every at in earlier.size..contacts.size {
      contacts[at].frame == frame and every distance: Int {
        if includes(contacts[at].distances, distance) { hits(attack, target, distance) }
      }
    }
}

fn add_contacts(edit contacts: List<Contact>, frame: Int, attack: Pose, target: Pose) {
  claim only_adds_hits(contacts, old contacts, frame, attack, target)
  claim every distance: Int {
    if hits(attack, target, distance) { is_made_by(contacts, distance, frame) }
  }

  for at, strike in attack.strikes {
    invariant every i in 0..at, area in target.vulnerable, distance: Int {
      if overlap(attack.strikes[i], area, distance) { is_made_by(contacts, distance, frame) }
    }

    for area in target.vulnerable {
      if strike.reach(area) is some(distances) { contacts.push(Contact { frame, distances }) }
    }
  }
}

// Whether `first` is the frame of the earliest contact from this distance, or none if there's none.
pub spec fn is_first_contact(contacts: [Contact], distance: Int, first: Int?) -> Bool {
  match first {
    none => every contact in contacts { not includes(contact.distances, distance) }
    some(frame) => any contact in contacts {
      contact.frame == frame and includes(contact.distances, distance)
    }
      and every contact in contacts {
        if includes(contact.distances, distance) { frame <= contact.frame }
      }
  }
}

pub fn Reach.first_hit(edit self, distance: Int) -> FirstHit {
  require distance >= @distance
  claim @contacts == old @contacts and @distance == distance and result.farthest >= distance
  claim every same in distance..=result.farthest { is_first_contact(@contacts, same, result.frame) }

  @distance = distance
  start = @resume()
  var farthest = start.farthest
  for at in start.skipped..@contacts.size {
    // This is what makes each new bookmark valid.
    invariant every i in 0..at { is_outside(@contacts[i].distances, distance, farthest) }

    Contact { frame, distances } = @contacts[at]
    if distances.farthest < distance or distances.nearest > farthest { continue }
    @bookmarks.push(Bookmark { skipped: at, farthest })
    if distances.has(distance) {
      return FirstHit { frame, farthest: min(farthest, distances.farthest) }
    }

    // This contact is made further out, so the answer may change there.
    farthest = distances.nearest - 1
  }

  @bookmarks.push(Bookmark { skipped: @contacts.size, farthest })
  FirstHit { frame: none, farthest }
}

// Takes the latest bookmark that the search hasn't moved beyond.
fn Reach.resume(edit self) -> Bookmark {
  claim result.farthest >= @distance and is_valid(result, @contacts, @distance)
  claim @contacts == old @contacts and @distance == old @distance

  while @bookmarks.pop() is some(bookmark) {
    if bookmark.farthest >= @distance { return bookmark }
  }

  Bookmark { skipped: 0, farthest: endless }
}
