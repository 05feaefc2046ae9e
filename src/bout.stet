// Who lands first. Frames are counted from the start of the left sequence, and the right one starts
// on the frame `offset`.
import ./geometry { Rect, any_covers, covers, share }
import ./sequence { Pose, Sequence, pose_of }

// The fighters start `distance` apart, facing each other.
pub data Bout { left: Frozen<Sequence>, right: Frozen<Sequence>, distance: Int }

// Each case but a miss has the frame of the first hit.
pub type Outcome = miss | trade(Int) | left_first(Int) | right_first(Int)

pub fn Outcome.frame(self) -> Int? {
  match self {
    :miss => none
    :trade(frame) | :left_first(frame) | :right_first(frame) => frame
  }
}

pub fn Bout.swapped(self) -> Bout { Bout { left: @right, right: @left, distance: @distance } }

pub fn Bout.at(self, distance: Int) -> Bout { Bout { ..self, distance } }

// A hit is a striking area that shares some unit square with a vulnerable one.
pub spec fn hits(attack: Pose, target: Pose, distance: Int) -> Bool {
  any strike in attack.strikes, area in target.vulnerable {
    any x: Int, y: Int { share(strike, area, distance, x, y) }
  }
}

pub spec fn left_lands(bout: Bout, offset: Int, frame: Int) -> Bool {
  hits(pose_of(bout.left, frame), pose_of(bout.right, frame - offset), bout.distance)
}

pub spec fn right_lands(bout: Bout, offset: Int, frame: Int) -> Bool {
  hits(pose_of(bout.right, frame - offset), pose_of(bout.left, frame), bout.distance)
}

pub spec fn nobody_lands_before(bout: Bout, offset: Int, frame: Int) -> Bool {
  every earlier: Int {
    if earlier < frame {
      not left_lands(bout, offset, earlier) and not right_lands(bout, offset, earlier)
    }
  }
}

pub spec fn is_outcome(bout: Bout, offset: Int, outcome: Outcome) -> Bool {
  match outcome {
    :miss => every frame: Int {
      not left_lands(bout, offset, frame) and not right_lands(bout, offset, frame)
    }
    :trade(frame) => nobody_lands_before(bout, offset, frame)
      and left_lands(bout, offset, frame)
      and right_lands(bout, offset, frame)
    :left_first(frame) => nobody_lands_before(bout, offset, frame)
      and left_lands(bout, offset, frame)
      and not right_lands(bout, offset, frame)
    :right_first(frame) => nobody_lands_before(bout, offset, frame)
      and right_lands(bout, offset, frame)
      and not left_lands(bout, offset, frame)
  }
}

fn is_hit(attack: Pose, target: Pose, distance: Int) -> Bool {
  claim result == hits(attack, target, distance)

  for strike in attack.strikes {
    for area in target.vulnerable {
      if strike.contact(area, distance) is some(shared) {
        prove share(strike, area, distance, shared.left, shared.bottom)
        return true
      }
    }
  }

  false
}

// Returns where the strikes land, as the attacker sees it.
pub fn hit_areas(attack: Pose, target: Pose, distance: Int) -> List<Rect> {
  claim result.is_empty() != hits(attack, target, distance)
  claim every x: Int, y: Int {
    any_covers(result, x, y)
      == (any_covers(attack.strikes, x, y) and any_covers(target.vulnerable, distance - 1 - x, y))
  }

  var found = List<Rect>()
  for at, strike in attack.strikes {
    // What's found is where the strikes so far land.
    invariant every x: Int, y: Int {
      any_covers(found, x, y)
        == (any_covers(attack.strikes[..at], x, y)
          and any_covers(target.vulnerable, distance - 1 - x, y))
    }

    spec earlier = found
    for tried, area in target.vulnerable {
      invariant every x: Int, y: Int {
        any_covers(found, x, y)
          == (any_covers(earlier, x, y)
            or covers(strike, x, y) and any_covers(target.vulnerable[..tried], distance - 1 - x, y))
      }

      if strike.contact(area, distance) is some(shared) {
        prove share(strike, area, distance, shared.left, shared.bottom)
        found.push(shared)
      }
    }
  }

  found
}

// Returns whether the left fighter lands on this frame, and whether the right one does.
pub fn Bout.landings(self, offset: Int, frame: Int) -> (Bool, Bool) {
  claim result.0 == left_lands(self, offset, frame) and result.1 == right_lands(self, offset, frame)

  left = @left.pose_on(frame)
  right = @right.pose_on(frame - offset)
  (is_hit(left, right, @distance), is_hit(right, left, @distance))
}

pub spec fn lands(
  attacker: Sequence,
  defender: Sequence,
  distance: Int,
  lag: Int,
  frame: Int,
) -> Bool {
  hits(pose_of(attacker, frame), pose_of(defender, frame - lag), distance)
}

// Returns the first of the attacker's own frames that lands on a defender who starts `lag` frames
// later. It looks only where a pose changes, so a long hold costs no more than a short one.
fn first_hit(attacker: Sequence, defender: Sequence, distance: Int, lag: Int) -> Int? {
  claim if result is some(first) { lands(attacker, defender, distance, lag, first) }
  claim every frame: Int {
    if lands(attacker, defender, distance, lag, frame) { result is some(first) and first <= frame }
  }

  for at, phase in attacker.phases {
    invariant every earlier: Int {
      if at == 0 and earlier < 0 or at > 0 and earlier < attacker.phases[at - 1].end {
        not lands(attacker, defender, distance, lag, earlier)
      }
    }

    if phase.pose.strikes.is_empty() { continue }
    var frame = phase.start
    while frame < phase.end {
      invariant frame >= phase.start
      invariant every earlier: Int {
        if earlier < min(frame, phase.end) { not lands(attacker, defender, distance, lag, earlier) }
      }

      if is_hit(phase.pose, defender.pose_on(frame - lag), distance) { return frame }
      frame = if defender.next_change(frame - lag) is some(change) {
        change + lag
      } else {
        phase.end
      }
    }
  }

  none
}

pub fn Bout.outcome(self, offset: Int) -> Outcome {
  claim is_outcome(self, offset, result)

  left_hit = first_hit(@left, @right, @distance, offset)
  right_hit = first_hit(@right, @left, @distance, -offset)
  Outcome.new(left_hit, right_hit, offset)
}

// Compares the fighters' first hits, each of which is counted from its own sequence's start.
pub fn Outcome.new(left_hit: Int?, right_hit: Int?, offset: Int) -> Outcome {
  match (left_hit, right_hit.map(frame => frame + offset)) {
    (none, none) => :miss
    (some(left), none) => :left_first(left)
    (none, some(right)) => :right_first(right)
    (some(left), some(right)) if left < right => :left_first(left)
    (some(left), some(right)) if right < left => :right_first(right)
    (some(both), some(_)) => :trade(both)
  }
}

// After a swap, frames are counted from the other fighter's start.
pub proof fn swapping_mirrors_the_outcome(bout: Bout, offset: Int) {
  require offset > Int.min_value()

  claim match (bout.outcome(offset), bout.swapped().outcome(-offset)) {
    (:miss, :miss) => true
    (:trade(frame), :trade(mirrored)) => mirrored == frame - offset
    (:left_first(frame), :right_first(mirrored)) => mirrored == frame - offset
    (:right_first(frame), :left_first(mirrored)) => mirrored == frame - offset
    else => false
  }
}
