import ./model { Fighter, Gap }
import ./sequence { Pose }

const valid = """
  stance ready
    vulnerable -10 0 20 100
  move jab  # the quickest
    frames 3
    frames 2 step -5
      vulnerable 0 0 10 90
      strike 10 70 30 10
  sequence flurry from ready
    play jab jab
    play jab
  """

// Returns what's wrong with the valid file, of ten lines, once these are added to it.
fn mistake_after(lines: Str) -> Text {
  _ = parse("{valid}\n{lines}") catch mistake { return "{mistake.line}: {mistake.message}" }
  "nothing"
}

test "a file gives each frame its rectangles" {
  library = parse(valid)
  flurry = library.sequences[0]
  expect library.sequences.size == 1 and flurry.name == "flurry" and flurry.length == 15
  expect library.distance == 100
  expect flurry.pose_on(-1).vulnerable == [Rect { left: -10, bottom: 0, right: 10, top: 100 }]
  expect flurry.pose_on(2) == Pose {}
  expect flurry.pose_on(3) == Pose {
    position: -5,
    vulnerable: [Rect { left: -5, bottom: 0, right: 5, top: 90 }],
    strikes: [Rect { left: 5, bottom: 70, right: 35, top: 80 }],
  }
}

test "the sample's sequences stay in the file's order" {
  library = parse(sample)
  expect library.sequences.map(each => each.length) == [40, 12, 45, 20, 24, 12]
  expect library.distance == 150
}

test "a file from a Windows editor reads the same" {
  windows = "\u{feff}" + valid.replace("\n", "\r\n").replace("  ", "\t")
  expect parse(windows).sequences[0].phases == parse(valid).sequences[0].phases
}

test "a comment can't swallow the line after a lone CR" {
  expect mistake_after("move m\nframes 1  # quick\rstrike 0 0 1 1")
    == "12: a line ends with LF or CR LF, not with CR alone"
  expect mistake_after("play jab  # again\r\r\nplay jab\r") == "nothing"
}

test "a comment can't swallow the line after a Unicode line separator" {
  expect mistake_after("move m\nframes 1  # quick\u{2028}strike 0 0 1 1")
    == "12: a line ends with LF or CR LF, not with U+2028"
}

test "a # in a name can't turn the rest of a sequence into a comment" {
  refusal = "11: a name can't have # in it, so put a space before a comment"
  expect mistake_after("move cut#1\nframes 1\nsequence s from ready\nplay cut#1 cut#1") == refusal
  expect mistake_after("play jab#2 jab") == refusal
}

test "a line of the wrong form is refused" {
  expect mistake_after("hurt 0 0 1 1") == "11: a line can't begin with 'hurt'"
  expect mistake_after("move m\nframes 1\nstrike 0 0 1") == "13: expected strike X Y WIDTH HEIGHT"
  expect mistake_after("sequence s") == "11: expected sequence NAME from STANCE"
  expect mistake_after("play") == "11: expected play MOVE..."
}

test "a count of frames is whole and in range" {
  count = each("0", "-1", "1.5", "65536", "99999999999999999999")
  expect mistake_after("move m\nframes {count}")
    == "12: expected a whole number from 1 to 65535, not '{count}'"
  expect mistake_after("move m\nframes 65535") == "nothing"
}

test "a length is whole and in range, and a rectangle has some area" {
  expect mistake_after("stance s\nvulnerable 0 0 0 1")
    == "12: expected a whole number from 1 to 2147483647, not '0'"
  expect mistake_after("stance s\nvulnerable 0 0 1 -1")
    == "12: expected a whole number from 1 to 2147483647, not '-1'"
  expect mistake_after("move m\nframes 1 step 2147483648")
    == "12: expected a whole number from -2147483648 to 2147483647, not '2147483648'"
  expect mistake_after("distance -1")
    == "11: expected a whole number from 0 to 2147483647, not '-1'"
}

test "a line that's out of place is refused" {
  expect mistake_after("frames 1") == "11: frames belong in a move"
  expect mistake_after("stance s\nstrike 0 0 1 1") == "12: a strike belongs below a move's frames"
  expect mistake_after("move m\nstrike 0 0 1 1") == "12: a strike belongs below a move's frames"
  expect mistake_after("move m\nvulnerable 0 0 1 1")
    == "12: a vulnerable area belongs in a stance, or below a move's frames"
  expect mistake_after("move m\nframes 1\nplay jab") == "13: moves are played in a sequence"
}

test "a name is defined once, above its uses" {
  expect mistake_after("play kick") == "11: there's no move called 'kick' above"
  expect mistake_after("sequence s from low") == "11: there's no stance called 'low' above"
  expect mistake_after("stance ready") == "11: there's already a stance called 'ready'"
  expect mistake_after("move jab") == "11: there's already a move called 'jab'"
  expect mistake_after("sequence flurry from ready")
    == "11: there's already a sequence called 'flurry'"
  expect mistake_after("distance 1\ndistance 2") == "12: the distance is already set"
}

test "an empty move, sequence or file is refused" {
  expect mistake_after("move m\n\nstance s") == "11: this move has no frames"
  expect mistake_after("sequence s from ready\n# later") == "11: this sequence plays no moves"
  expect parse("") fails Mistake { line: 1, message: "the file ends without a sequence" }
}

const vocabulary = "\n \n \n distance stance move frames step vulnerable strike sequence from play"
  + " jab ready 0 1 65535 -2147483648 2147483647 # é"

test "any words are read, or refused with one of their lines" (choices: List<u8>) {
  words = vocabulary.split(' ').list()
  text = "{valid}\n" + choices.map(choice => words[choice % words.size]).join(" ")
  _ = parse(text) catch mistake {
    expect 11 <= mistake.line <= text.lines().size
    return
  }
}

fn file_of(one: Fighter, other: Fighter, gap: Int) -> List<Text> {
  between: List<Text> = ["", "distance {gap}# close", "# strike 0 0 1 1"]
  one.file_lines("one") + between + other.file_lines("other")
}

test "a written file gives every frame the model's pose and move" (
  one: Fighter,
  other: Fighter,
  gap: Gap,
) {
  library = parse(file_of(one, other, gap).join("\n"))
  expect library.distance == gap and library.sequences.map(each => each.name) == ["one", "other"]
  for index, fighter in [one, other] {
    loaded = library.sequences[index]
    expect loaded.length == fighter.length() and loaded.stance.name == "{loaded.name}-stance"
    for frame in -1..=fighter.length() {
      expect loaded.pose_on(frame) == fighter.pose(frame)
      expect loaded.move_on(frame)?.name
        == fighter.move_frame(frame).map(move => "{loaded.name}-{move.name}")
    }
  }
}

test "a file is refused if a name can't be kept whole, and is otherwise read in full" {
  place = each(0..3)
  for mark in u8('!')..=u8('~') {
    for odd in ["{Char(mark)}a", "a{Char(mark)}b", "a{Char(mark)}"] {
      var names: List<Text> = ["ready", "cut", "combo"]
      names[place] = odd
      text = """
        stance {names[0]}
        move {names[1]}
        frames 1
        sequence {names[2]} from {names[0]}
        play {names[1]} {names[1]}
        """

      if mark == '#' {
        expect refused_line(text) == [1, 2, 4][place]
      } else {
        loaded = parse(text).sequences[0]
        expect loaded.stance.name == names[0] and loaded.name == names[2]
        expect loaded.moves.map(move => move.name) == [names[1], names[1]]
      }
    }
  }
}

test "a comment may hold any character but one that Unicode says ends a line" {
  for code in u32(0)..0x3000 {
    mark = Char.of(code) else panic("surrogates come later")
    if mark == '\n' { continue }
    ends_a_line = code is 0x0b..=0x0d | 0x85 | 0x2028 | 0x2029
    expect refused_line("{valid}  # again{mark}play jab") == if ends_a_line { 10 } else { none }
  }
}

// Each of these is wrong wherever it stands.
const bad_lines: List<Text> = [
  "hurt 0 0 1 1",
  "Strike 0 0 1 1",
  "strike 0 0 1",
  "strike 0 0 1 1 1",
  "strike 0 0 0 1",
  "strike 0 y 1 1",
  "vulnerable 0 0 1 1 1",
  "vulnerable 0 0 1 0",
  "vulnerable -2147483649 0 1 1",
  "frames",
  "frames 0",
  "frames 1 2",
  "frames 1 stop 2",
  "frames 1 step",
  "frames 1 step 2 3",
  "play",
  "play kick",
  "play one-m0 kick",
  "distance 1 2",
  "stance a b",
  "move a b",
  "sequence s to one-stance",
  "sequence s from one-stance now",
]

test "one bad line anywhere in a file is refused with its number" (
  one: Fighter,
  other: Fighter,
  place: u8,
) {
  lines = file_of(one, other, 5)
  for at in [Int(place) % lines.size, lines.size] {
    for bad in bad_lines {
      var spoiled = copy lines
      spoiled.insert(at, bad)
      expect refused_line(spoiled.join("\n")) == at + 1
    }
  }
}

// The kinds of line that can come between two play lines.
table Filler       | text: Str    | is_blank: Bool {
  empty            | ""           | true
  spaces           | " \t "       | true
  comment          | "# play jab" | false
  indented_comment | "  #"        | false
}

type Fillers = List<Filler> where it.size <= 3

test "the first play line that a blank line parts from its sequence's last is refused" (
  gaps: List<(Fillers, Bool)>,
) {
  var lines = valid.lines().map(line => "{line}"), lengths: List<Int> = [15], parted: Int? = none
  for index, (fillers, begins_sequence) in gaps {
    lines += fillers.map(filler => "{filler.text}")
    if begins_sequence {
      lines.push("sequence s{index} from ready")
      lines += fillers.map(filler => "{filler.text}")
      lengths.push(0)
    } else if parted is none and fillers.any(filler => filler.is_blank) {
      parted = lines.size + 1
    }

    lines.push("play jab")
    lengths[lengths.size - 1] += 5
  }

  text = lines.join(each("\n", "\r\n"))
  expect refused_line(text) == parted
  if parted is none {
    expect parse(text).sequences.map(each => each.length) == lengths
  }
}

test "a blank line anywhere else, or a comment anywhere, changes nothing" (
  one: Fighter,
  other: Fighter,
  filler: Filler,
) {
  lines = file_of(one, other, 5)
  expected = parse(lines.join("\n"))
  for at in 0..=lines.size {
    is_between_plays =
      0 < at < lines.size and lines[at - 1..at + 1].all(line => line.starts_with("play"))
    if filler.is_blank and is_between_plays { continue }
    var spaced = copy lines
    spaced.insert(at, filler.text)
    expect parse(spaced.join("\n")) == expected
  }
}

fn refused_line(text: Str) -> Int? {
  _ = parse(text) catch mistake { return mistake.line }
  none
}
