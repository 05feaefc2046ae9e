// Small generated fighters, and a slow model of a bout that's written from SPEC.md. The model plays
// every frame, and paints every area square by square on one floor that both fighters share.
import random
import ./bout { Bout, Outcome }
import ./geometry { Rect }
import ./sequence { Hold, Move, Pose, Sequence, Stance }

pub type Small = Int where -3 <= it <= 3
pub type Short = Int where 1 <= it <= 4
pub type Gap = Int where 0 <= it <= 8

// Windows that leave some of a generated bout's openings tight, and others not.
pub type SmallWindow = Int where 1 <= it <= 6
pub data Area { x: Small, y: Small, width: Short, height: Short }
pub type Areas = List<Area> where it.size <= 3

// One hold. It belongs to the same move as the beat before it, unless it starts a new one.
pub data Beat { frames: Short, step: Small, vulnerable: Areas, strikes: Areas, starts_move: Bool }
pub type Beats = List<Beat> where 1 <= it.size <= 5
pub data Fighter { stance: Areas, beats: Beats }

// Five steps of 3, and then an area that ends 7 further on, take each fighter half this far.
pub const beyond_reach = 44

pub fn Fighter.length(self) -> Int { @beats.sum(beat => Int(beat.frames)) }

// Each move is named for its first beat.
data Combination { name: Text, beats: List<Beat> }

fn Fighter.moves(self) -> List<Combination> {
  var moves = List<Combination>()
  for index, beat in @beats {
    if index == 0 or beat.starts_move { moves.push(Combination { name: "m{index}", beats: [] }) }
    moves[moves.size - 1].beats.push(beat)
  }

  moves
}

// The `number`th frame of a move that has `count` of them.
pub data MoveFrame { name: Text, number: Int, count: Int }

pub fn Fighter.move_frame(self, frame: Int) -> MoveFrame? {
  var frames = List<MoveFrame>()
  for move in @moves() {
    count = move.beats.sum(beat => Int(beat.frames))
    for number in 1..=count { frames.push(MoveFrame { name: move.name, number, count }) }
  }

  frames.get(frame)
}

fn rects(areas: [Area], feet: Int = 0, faces_right: Bool = true) -> List<Rect> {
  areas.map(area => {
    left = if faces_right { feet + area.x } else { feet - area.x - area.width }
    Rect { left, bottom: area.y, right: left + area.width, top: area.y + area.height }
  })
}

fn Beat.hold(self) -> Hold {
  pose = Pose { vulnerable: rects(@vulnerable), strikes: rects(@strikes) }
  Hold { frames: @frames, step: @step, pose }
}

pub fn Fighter.sequence(self, name: Str = "generated") -> Frozen<Sequence> {
  var sequence = Sequence.new(name, Stance { name: "stance", vulnerable: rects(@stance) })
  for move in @moves() {
    sequence.play(Move { name: move.name, holds: move.beats.map(beat => beat.hold()) })
  }

  Frozen.of(sequence)
}

fn area_lines(keyword: Str, areas: [Area]) -> List<Text> {
  areas.map(area => "  {keyword} {area.x} {area.y} {area.width} {area.height}")
}

// The fighter as a designer would write it, with `name` before each of its other names.
pub fn Fighter.file_lines(self, name: Str) -> List<Text> {
  var lines: List<Text> = ["stance {name}-stance"]
  lines += area_lines("vulnerable", @stance)
  for move in @moves() {
    lines.push("move {name}-{move.name}")
    for beat in move.beats {
      lines.push(
        if beat.step == 0 {
          "frames {beat.frames}"
        } else {
          "frames {beat.frames} step {beat.step}"
        }
      )
      lines += area_lines("strike", beat.strikes) + area_lines("vulnerable", beat.vulnerable)
    }
  }

  lines.push("sequence {name} from {name}-stance")
  for pair in @moves().chunks(2) {
    lines.push("play {pair.map(move => "{name}-{move.name}").join(" ")}")
  }

  lines
}

pub fn bout_of(left: Fighter, right: Fighter, distance: Int) -> Bout {
  Bout { left: left.sequence(), right: right.sequence(), distance }
}

pub data Painted { feet: Int, vulnerable: Set<(Int, Int)>, strikes: Set<(Int, Int)> }

fn squares(areas: [Area], feet: Int, faces_right: Bool) -> Set<(Int, Int)> {
  var painted = Set<(Int, Int)>()
  for area in areas {
    for x in area.x..area.x + area.width {
      for y in area.y..area.y + area.height {
        painted.add((if faces_right { feet + x } else { feet - x - 1 }, y))
      }
    }
  }

  painted
}

// Where a fighter's feet are on the floor, and their areas as they were written.
data Standing { feet: Int, vulnerable: Areas, strikes: Areas }

fn stand(fighter: Fighter, frame: Int, start: Int, faces_right: Bool) -> Standing {
  var feet = start, now = 0
  for beat in fighter.beats {
    if frame < 0 { break }
    feet += if faces_right { beat.step } else { -beat.step }
    now += beat.frames
    if frame < now {
      return Standing { feet, vulnerable: beat.vulnerable, strikes: beat.strikes }
    }
  }

  Standing { feet, vulnerable: fighter.stance, strikes: [] }
}

// The rectangles on the shared floor, on the fighter's own `frame`.
pub fn Fighter.pose(self, frame: Int, start: Int = 0, faces_right: Bool = true) -> Pose {
  now = stand(self, frame, start, faces_right)
  Pose {
    position: now.feet,
    vulnerable: rects(now.vulnerable, now.feet, faces_right),
    strikes: rects(now.strikes, now.feet, faces_right),
  }
}

pub fn paint(fighter: Fighter, frame: Int, start: Int, faces_right: Bool) -> Painted {
  now = stand(fighter, frame, start, faces_right)
  Painted {
    feet: now.feet,
    vulnerable: squares(now.vulnerable, now.feet, faces_right),
    strikes: squares(now.strikes, now.feet, faces_right),
  }
}

pub fn play_out(left: Fighter, right: Fighter, distance: Int, offset: Int) -> Outcome {
  for frame in min(0, offset) - 2..max(left.length(), offset + right.length()) + 2 {
    on_left = paint(left, frame, 0, true)
    on_right = paint(right, frame - offset, distance, false)
    left_lands = on_left.strikes.has_any(on_right.vulnerable)
    right_lands = on_right.strikes.has_any(on_left.vulnerable)
    if left_lands and right_lands { return :trade(frame) }
    if left_lands { return :left_first(frame) }
    if right_lands { return :right_first(frame) }
  }

  :miss
}

// The letter that README.md gives this offset.
pub fn band_letter(left: Fighter, right: Fighter, distance: Int, offset: Int) -> Char {
  match play_out(left, right, distance, offset) {
    :miss => '-'
    :trade(_) => 'T'
    :left_first(frame) => if offset <= frame < offset + right.length() { 'L' } else { 'l' }
    :right_first(frame) => if 0 <= frame < left.length() { 'R' } else { 'r' }
  }
}

pub fn band_letters(left: Fighter, right: Fighter, distance: Int) -> Text {
  var letters = ""
  for offset in -right.length()..=left.length() {
    letters.push_char(band_letter(left, right, distance, offset))
  }

  letters
}

// The first and last offset of each run that has this letter. It looks past the band's ends.
pub fn runs_of(letter: Char, left: Fighter, right: Fighter, distance: Int) -> List<(Int, Int)> {
  offsets = List
    .filled_by(right.length() + left.length() + 5, i => i - right.length() - 2)
    .filter(offset => band_letter(left, right, distance, offset) == letter)
  firsts = offsets.filter(offset => not offsets.has(offset - 1))
  lasts = offsets.filter(offset => not offsets.has(offset + 1))
  List.filled_by(firsts.size, i => (firsts[i], lasts[i]))
}

// The runs of R, less those that have fewer offsets than the window.
pub fn openings_of(left: Fighter, right: Fighter, distance: Int, window: Int) -> List<(Int, Int)> {
  runs_of('R', left, right, distance).filter(((first, last)) => first + window - 1 <= last)
}

pub fn counts(left: Fighter, right: Fighter, distance: Int, window: Int = 1) -> Text {
  openings: Text = match openings_of(left, right, distance, window).size {
    0 if band_letters(left, right, distance).has('R') => "Only tight openings"
    0 => "No opening"
    1 => "1 opening"
    count => "{count} openings"
  }

  match runs_of('T', left, right, distance).size {
    0 => openings
    1 => "{openings}, 1 trade"
    count => "{openings}, {count} trades"
  }
}

// The mark that the help gives the fighter's own `frame`.
pub fn Fighter.ruler_mark(self, frame: Int) -> Char {
  now = stand(self, frame, 0, true)
  match (now.strikes.size > 0, now.vulnerable.size > 0, 0 <= frame < @length()) {
    (true, _, _) => '█'
    (false, true, true) => '░'
    (false, false, true) => '─'
    (false, true, false) => '·'
    (false, false, false) => ' '
  }
}

// Generated fighters seldom have more than one opening. From `close_quarters`, these are nearly
// always in reach of each other, so timing decides.
pub const close_quarters = 3

pub fn brawler(edit rng: random.Rng) -> Fighter {
  torso = Area { x: -1, y: 0, width: 2, height: 3 }
  fist = Area { x: 0, y: 1, width: 4, height: 1 }
  var beats = List<Beat>()
  for _ in 0..5 {
    beats.push(Beat {
      frames: rng.between(1, 4),
      step: if rng.chance(0.2) { rng.between(-1, 1) } else { 0 },
      vulnerable: if rng.chance(0.7) { [torso] } else { [] },
      strikes: if rng.chance(0.4) { [fist] } else { [] },
      starts_move: rng.chance(0.5),
    })
  }

  Fighter { stance: if rng.chance(0.3) { [torso] } else { [] }, beats }
}

const body = Rect { left: -10, bottom: 0, right: 10, top: 100 }

// Three frames of windup, two of a strike that reaches `reach`, and four of recovery. It starts
// from a guard unless `is_exposed`.
pub fn poke(reach: Int, is_exposed: Bool = true, repeats: Int = 1) -> Frozen<Sequence> {
  strike = Rect { left: 10, bottom: 70, right: reach, top: 80 }
  move = Move {
    name: "poke",
    holds: [
      Hold { frames: 3, pose: Pose { vulnerable: [body] } },
      Hold { frames: 2, pose: Pose { vulnerable: [body], strikes: [strike] } },
      Hold { frames: 4, pose: Pose { vulnerable: [body] } },
    ],
  }

  stance = Stance { name: "ready", vulnerable: if is_exposed { [body] } else { [] } }
  var sequence = Sequence.new("poke", stance)
  for _ in 0..repeats { sequence.play(move) }
  Frozen.of(sequence)
}

// Two pokes, which strike on frames 3, 4, 12 and 13, against one from a guard.
pub fn pokes() -> Bout {
  Bout { left: poke(60, repeats: 2), right: poke(60, is_exposed: false), distance: 50 }
}

// Six frames that can't be hit, from a stance that can.
pub fn dodge() -> Frozen<Sequence> {
  var sequence = Sequence.new("dodge", Stance { name: "ready", vulnerable: [body] })
  sequence.play(Move { name: "duck", holds: [Hold { frames: 6 }] })
  Frozen.of(sequence)
}
