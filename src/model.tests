// Small generated fighters, and a slow model of a bout that's written from SPEC.md. The model plays
// every frame, and paints every area square by square on one floor that both fighters share.
import ./bout { Bout, Outcome }
import ./geometry { Rect }
import ./sequence { Hold, Move, Pose, Sequence, Stance }

pub type Small = Int where -3 <= it <= 3
pub type Short = Int where 1 <= it <= 4
pub type Gap = Int where 0 <= it <= 8
pub data Area { x: Small, y: Small, width: Short, height: Short }
pub type Areas = List<Area> where it.size <= 3
pub data Beat { frames: Short, step: Small, vulnerable: Areas, strikes: Areas }
pub type Beats = List<Beat> where 1 <= it.size <= 5
pub data Fighter { stance: Areas, beats: Beats }

pub fn Fighter.length(self) -> Int { @beats.sum(beat => Int(beat.frames)) }

fn rects(areas: [Area]) -> List<Rect> {
  areas.map(a => Rect { left: a.x, bottom: a.y, right: a.x + a.width, top: a.y + a.height })
}

pub fn Fighter.sequence(self) -> Frozen<Sequence> {
  var sequence = Sequence.new("generated", Stance { name: "stance", vulnerable: rects(@stance) })
  for beat in @beats {
    pose = Pose { vulnerable: rects(beat.vulnerable), strikes: rects(beat.strikes) }
    sequence.play(Move {
      name: "move",
      holds: [Hold { frames: beat.frames, step: beat.step, pose }],
    })
  }

  Frozen.of(sequence)
}

pub fn bout_of(left: Fighter, right: Fighter, distance: Int) -> Bout {
  Bout { left: left.sequence(), right: right.sequence(), distance }
}

data Painted { vulnerable: Set<(Int, Int)>, strikes: Set<(Int, Int)> }

fn squares(areas: [Area], feet: Int, faces_right: Bool) -> Set<(Int, Int)> {
  var painted = Set<(Int, Int)>()
  for area in areas {
    for x in area.x..area.x + area.width {
      for y in area.y..area.y + area.height {
        painted.add((if faces_right { feet + x } else { feet - x - 1 }, y))
      }
    }
  }

  painted
}

fn paint(fighter: Fighter, frame: Int, start: Int, faces_right: Bool) -> Painted {
  var feet = start, now = 0
  for beat in fighter.beats {
    if frame < 0 { break }
    feet += if faces_right { beat.step } else { -beat.step }
    now += beat.frames
    if frame < now {
      return Painted {
        vulnerable: squares(beat.vulnerable, feet, faces_right),
        strikes: squares(beat.strikes, feet, faces_right),
      }
    }
  }

  Painted { vulnerable: squares(fighter.stance, feet, faces_right), strikes: Set() }
}

pub fn play_out(left: Fighter, right: Fighter, distance: Int, offset: Int) -> Outcome {
  for frame in min(0, offset) - 2..max(left.length(), offset + right.length()) + 2 {
    on_left = paint(left, frame, 0, true)
    on_right = paint(right, frame - offset, distance, false)
    left_lands = on_left.strikes.has_any(on_right.vulnerable)
    right_lands = on_right.strikes.has_any(on_left.vulnerable)
    if left_lands and right_lands { return :trade(frame) }
    if left_lands { return :left_first(frame) }
    if right_lands { return :right_first(frame) }
  }

  :miss
}

const body = Rect { left: -10, bottom: 0, right: 10, top: 100 }

// Three frames of windup, two of a strike that reaches `reach`, and four of recovery. It starts
// from a guard unless `is_exposed`.
pub fn poke(reach: Int, is_exposed: Bool = true, repeats: Int = 1) -> Frozen<Sequence> {
  strike = Rect { left: 10, bottom: 70, right: reach, top: 80 }
  move = Move {
    name: "poke",
    holds: [
      Hold { frames: 3, pose: Pose { vulnerable: [body] } },
      Hold { frames: 2, pose: Pose { vulnerable: [body], strikes: [strike] } },
      Hold { frames: 4, pose: Pose { vulnerable: [body] } },
    ],
  }

  stance = Stance { name: "ready", vulnerable: if is_exposed { [body] } else { [] } }
  var sequence = Sequence.new("poke", stance)
  for _ in 0..repeats { sequence.play(move) }
  Frozen.of(sequence)
}
