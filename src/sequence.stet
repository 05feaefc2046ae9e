// Moves, and sequences of them laid out in time. A sequence begins on its own frame 0.
import ./geometry { Rect }

// A fighter on one frame. `position` is how far they have stepped forward, and the rectangles
// already include it.
pub data Pose { position: Int = 0, vulnerable: List<Rect> = [], strikes: List<Rect> = [] }

// How a fighter waits before a sequence and after it. It can't strike.
pub data Stance { name: Text, vulnerable: List<Rect> = [] }

pub const max_hold = 65_535
pub type FrameCount = Int where 1 <= it <= max_hold

// The fighter takes a step, and then holds a pose, which is measured from where the step ends.
pub data Hold { frames: FrameCount, step: Int = 0, pose: Pose = Pose {} }

pub data Move { name: Text, holds: List<Hold> = [] }

// A pose or a move that lasts from the frame `start` to the one before `end`.
pub data Phase { start: Int, end: Int, pose: Pose }
pub data PlayedMove { start: Int, end: Int, name: Text }

pub type Sequence {
  pub readonly name: Text,
  pub readonly stance: Stance,
  pub readonly length: Int = 0,
  pub readonly moves: List<PlayedMove> = [],
  pub readonly phases: List<Phase> = [],
  pub readonly before: Pose,
  pub readonly after: Pose,
}
  // The phases follow each other from frame 0 to the end, with no gap and no overlap.
  claim @length == if @phases.is_empty() { 0 } else { @phases[@phases.size - 1].end }
  claim every phase in @phases { 0 <= phase.start < phase.end <= @length }
  claim every i, phase in @phases {
    phase.start == if i == 0 { 0 } else { @phases[i - 1].end }
  }
  claim every i in 0..@phases.size, j in 0..i { @phases[j].end <= @phases[i].start }
  claim @before.strikes.is_empty() and @after.strikes.is_empty()

  // The fighter waits in the stance at both ends.
  claim @before.position == 0 and are_advanced(@before.vulnerable, @stance.vulnerable, 0)
  claim are_advanced(@after.vulnerable, @stance.vulnerable, @after.position)

// Whether these are the written rectangles, in order, each `length` further forward.
pub spec fn are_advanced(areas: [Rect], written: [Rect], length: Int) -> Bool {
  areas.size == written.size and every i, area in areas {
    area.left == written[i].left + length
      and area.right == written[i].right + length
      and area.bottom == written[i].bottom
      and area.top == written[i].top
  }
}

pub spec fn is_advanced(pose: Pose, written: Pose, length: Int) -> Bool {
  pose.position == written.position + length
    and are_advanced(pose.vulnerable, written.vulnerable, length)
    and are_advanced(pose.strikes, written.strikes, length)
}

pub spec fn frames_in(holds: [Hold]) -> Int { holds.sum(hold => hold.frames) }

pub spec fn steps_in(holds: [Hold]) -> Int { holds.sum(hold => hold.step) }

fn Pose.advanced(self, length: Int) -> Pose {
  claim is_advanced(result, self, length)

  Pose {
    position: @position + length,
    vulnerable: @vulnerable.map(area => area.advanced(length)),
    strikes: @strikes.map(area => area.advanced(length)),
  }
}

// Whether these are a fighter's own rectangles, in order, as they're seen from `distance` away.
pub spec fn are_mirrored(areas: [Rect], own: [Rect], distance: Int) -> Bool {
  areas.size == own.size and every i, area in areas {
    area.left == distance - own[i].right
      and area.right == distance - own[i].left
      and area.bottom == own[i].bottom
      and area.top == own[i].top
  }
}

pub spec fn is_mirrored(pose: Pose, own: Pose, distance: Int) -> Bool {
  pose.position == distance - own.position
    and are_mirrored(pose.vulnerable, own.vulnerable, distance)
    and are_mirrored(pose.strikes, own.strikes, distance)
}

// Returns the pose as it's seen by an opponent who starts `distance` away.
pub fn Pose.mirrored(self, distance: Int) -> Pose {
  claim is_mirrored(result, self, distance)

  Pose {
    position: distance - @position,
    vulnerable: @vulnerable.map(area => area.mirrored(distance)),
    strikes: @strikes.map(area => area.mirrored(distance)),
  }
}

fn Stance.pose_at(self, position: Int) -> Pose {
  Pose { position, vulnerable: @vulnerable.map(area => area.advanced(position)) }
}

pub fn Sequence.new(name: Str, stance: Stance) -> Sequence {
  claim result.name == name and result.stance == stance
  claim result.length == 0 and result.moves.is_empty() and result.after.position == 0

  Sequence { name, stance, before: stance.pose_at(0), after: stance.pose_at(0) }
}

// Adds a move, which begins when and where the last one ended.
pub fn Sequence.play(edit self, move: Move) {
  claim @length == old @length + frames_in(move.holds)
  claim @after.position == old @after.position + steps_in(move.holds)

  // Each hold lasts for its frames, with its rectangles moved by every step up to its own.
  claim every i in 0..move.holds.size, frame: Int {
    if 0 <= frame - old @length - frames_in(move.holds[..i]) < move.holds[i].frames {
      position = old @after.position + steps_in(move.holds[..i]) + move.holds[i].step
      is_advanced(pose_of(self, frame), move.holds[i].pose, position)
    }
  }

  // Nothing that was already there changes.
  claim every frame: Int {
    if frame < old @length { pose_of(self, frame) == pose_of(old self, frame) }
  }

  claim @name == old @name and @stance == old @stance
  claim @moves == old @moves + [PlayedMove { start: old @length, end: @length, name: move.name }]

  start = @length
  for at, hold in move.holds {
    // The next hold begins when and where those so far end.
    invariant @length == start + frames_in(move.holds[..at])
    invariant @after.position == old @after.position + steps_in(move.holds[..at])
    invariant @phases.size == (old @phases).size + at
    invariant every i, phase in old @phases { @phases[i] == phase }
    invariant every i in 0..at {
      lays_out(
        @phases[(old @phases).size + i],
        move.holds[i],
        start + frames_in(move.holds[..i]),
        old @after.position + steps_in(move.holds[..i]),
      )
    }

    @add_phase(hold)
  }

  @moves.push(PlayedMove { start, end: @length, name: move.name })
}

// Whether the phase is this hold, begun on the frame `start` by a fighter who is at `position`.
spec fn lays_out(phase: Phase, hold: Hold, start: Int, position: Int) -> Bool {
  phase.start == start
    and phase.end == start + hold.frames
    and is_advanced(phase.pose, hold.pose, position + hold.step)
}

fn Sequence.add_phase(edit self, hold: Hold) {
  position = @after.position + hold.step
  end = @length + hold.frames
  @phases.push(Phase { start: @length, end, pose: hold.pose.advanced(position) })
  @length = end
  @after = @stance.pose_at(position)
}

// The pose on any frame, however long before or after the sequence.
pub spec fn pose_of(sequence: Sequence, frame: Int) -> Pose {
  match sequence.phases.find_where(phase => phase.start <= frame < phase.end) {
    some(index) => sequence.phases[index].pose
    none => if frame < 0 { sequence.before } else { sequence.after }
  }
}

pub fn Sequence.pose_on(self, frame: Int) -> read Pose {
  claim result == pose_of(self, frame)

  if frame < 0 { @before } else if frame >= @length { @after } else { @phase_on(frame).pose }
}

// Returns the frame on which the next pose begins, or none if this one is the last.
pub fn Sequence.next_change(self, frame: Int) -> Int? {
  claim if result is some(change) { change > frame }
  claim every later: Int {
    if later >= frame and not (result is some(change) and change <= later) {
      pose_of(self, later) == pose_of(self, frame)
    }
  }

  if frame < 0 { 0 } else if frame >= @length { none } else { @phase_on(frame).end }
}

fn Sequence.phase_on(self, frame: Int) -> read Phase {
  require 0 <= frame < @length

  @phases[@phases.partition_point(phase => phase.end <= frame)]
}

pub fn Sequence.is_playing(self, frame: Int) -> Bool { 0 <= frame < @length }

pub fn Sequence.move_on(self, frame: Int) -> read PlayedMove? {
  @moves.first_where(move => move.start <= frame < move.end)
}
