// Moves, and sequences of them laid out in time. A sequence begins on its own frame 0.
import ./geometry { Rect }

// A fighter on one frame. `position` is how far they have stepped forward, and the rectangles
// already include it.
pub data Pose { position: Int = 0, vulnerable: List<Rect> = [], strikes: List<Rect> = [] }

// How a fighter waits before a sequence and after it. It can't strike.
pub data Stance { name: Text, vulnerable: List<Rect> = [] }

pub const max_hold = 65_535
pub type FrameCount = Int where 1 <= it <= max_hold

// The fighter takes a step, and then holds a pose, which is measured from where the step ends.
pub data Hold { frames: FrameCount, step: Int = 0, pose: Pose = Pose {} }

pub data Move { name: Text, holds: List<Hold> = [] }

// A pose or a move that lasts from the frame `start` to the one before `end`.
pub data Phase { start: Int, end: Int, pose: Pose }
pub data PlayedMove { start: Int, end: Int, name: Text }

pub type Sequence {
  pub readonly name: Text,
  pub readonly stance: Stance,
  pub readonly length: Int = 0,
  pub readonly moves: List<PlayedMove> = [],
  pub readonly phases: List<Phase> = [],
  pub readonly before: Pose,
  pub readonly after: Pose,
}
  // The phases follow each other from frame 0 to the end, with no gap and no overlap.
  claim @length == if @phases.is_empty() { 0 } else { @phases[@phases.size - 1].end }
  claim every phase in @phases { 0 <= phase.start < phase.end <= @length }
  claim every i, phase in @phases {
    phase.start == if i == 0 { 0 } else { @phases[i - 1].end }
  }
  claim every i in 0..@phases.size, j in 0..i { @phases[j].end <= @phases[i].start }
  claim @before.strikes.is_empty() and @after.strikes.is_empty()

fn Pose.advanced(self, length: Int) -> Pose {
  Pose {
    position: @position + length,
    vulnerable: @vulnerable.map(area => area.advanced(length)),
    strikes: @strikes.map(area => area.advanced(length)),
  }
}

// Returns the pose as it's seen by an opponent who starts `distance` away.
pub fn Pose.mirrored(self, distance: Int) -> Pose {
  Pose {
    position: distance - @position,
    vulnerable: @vulnerable.map(area => area.mirrored(distance)),
    strikes: @strikes.map(area => area.mirrored(distance)),
  }
}

fn Stance.pose_at(self, position: Int) -> Pose {
  Pose { position, vulnerable: @vulnerable.map(area => area.advanced(position)) }
}

pub fn Sequence.new(name: Str, stance: Stance) -> Sequence {
  Sequence { name, stance, before: stance.pose_at(0), after: stance.pose_at(0) }
}

// Adds a move, which begins when and where the last one ended.
pub fn Sequence.play(edit self, move: Move) {
  start = @length
  for hold in move.holds { @add_phase(hold) }
  @moves.push(PlayedMove { start, end: @length, name: move.name })
}

fn Sequence.add_phase(edit self, hold: Hold) {
  position = @after.position + hold.step
  end = @length + hold.frames
  @phases.push(Phase { start: @length, end, pose: hold.pose.advanced(position) })
  @length = end
  @after = @stance.pose_at(position)
}

// The pose on any frame, however long before or after the sequence.
pub spec fn pose_of(sequence: Sequence, frame: Int) -> Pose {
  match sequence.phases.find_where(phase => phase.start <= frame < phase.end) {
    some(index) => sequence.phases[index].pose
    none => if frame < 0 { sequence.before } else { sequence.after }
  }
}

pub fn Sequence.pose_on(self, frame: Int) -> read Pose {
  claim result == pose_of(self, frame)

  if frame < 0 { @before } else if frame >= @length { @after } else { @phase_on(frame).pose }
}

// Returns the frame on which the next pose begins, or none if this one is the last.
pub fn Sequence.next_change(self, frame: Int) -> Int? {
  claim if result is some(change) { change > frame }
  claim every later: Int {
    if later >= frame and not (result is some(change) and change <= later) {
      pose_of(self, later) == pose_of(self, frame)
    }
  }

  if frame < 0 { 0 } else if frame >= @length { none } else { @phase_on(frame).end }
}

fn Sequence.phase_on(self, frame: Int) -> read Phase {
  require 0 <= frame < @length

  @phases[@phases.partition_point(phase => phase.end <= frame)]
}

pub fn Sequence.is_playing(self, frame: Int) -> Bool { 0 <= frame < @length }

pub fn Sequence.move_on(self, frame: Int) -> read PlayedMove? {
  @moves.first_where(move => move.start <= frame < move.end)
}
