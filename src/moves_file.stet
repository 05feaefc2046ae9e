// Reads a file of stances, moves and sequences. README.md describes the format.
import ./geometry { Rect }
import ./sequence { Hold, Move, Sequence, Stance, max_hold }

pub const sample: Str = embed "../examples/staff.moves"

const default_distance = 100

pub type Distance = Int where it >= 0
pub type Sequences = List<Frozen<Sequence>> where it.size > 0
pub data Library { sequences: Sequences, distance: Distance }

pub data Mistake { line: Int, message: Text }

// The definition that the next lines add to.
type Block = outside | stance(Stance) | move(Move) | sequence(Sequence)

type Reader {
  line: Int = 1,
  block: Block = :outside,
  block_line: Int = 1,
  has_blank_since_play: Bool = false,
  distance: Distance? = none,
  stances: Map<Text, Stance> = Map(),
  moves: Map<Text, Move> = Map(),
  sequences: Map<Text, Frozen<Sequence>> = Map(),
}

// Returns a file's text, or fails with the first line that isn't UTF-8.
pub fn decode(bytes: [u8]) -> Str {
  if bytes.utf8() is some(text) { return text }
  index = bytes.split('\n').list().find_where(line => line.utf8() is none)
    else panic("a line break is never inside a character")
  fail Mistake { line: index + 1, message: "this isn't UTF-8 text" }
}

pub fn parse(text: Str) -> Library {
  // A line that's found to be wrong is never skipped.
  claim if succeeds {
    Reader.mistake never called and Reader.read_line never failed and Reader.end_block never failed
  }

  var reader = Reader {}
  for index, line in text.trim_prefix("\u{feff}").lines() {
    reader.line = index + 1
    if line.is_blank() { reader.has_blank_since_play = true }
    reader.read_line(reader.words_of(line))
  }

  reader.end_block()
  sequences = Sequences.of(reader.sequences.values())
    else fail reader.mistake("the file ends without a sequence")
  Library { sequences, distance: reader.distance else default_distance }
}

fn Reader.mistake(self, message: Str) -> Mistake { Mistake { line: @line, message } }

// An editor may show one of these as a line's end, while a comment would run on past it.
table other_line_end(mark: Char) -> Str? {
  '\r'       => "CR alone"
  '\u{b}'    => "a vertical tab"
  '\u{c}'    => "a form feed"
  '\u{85}'   => "U+0085"
  '\u{2028}' => "U+2028"
  '\u{2029}' => "U+2029"
  else       => none
}

// Returns the words before any comment, and fails if the comment may hide some that were meant.
fn Reader.words_of(self, line: Str) -> List<Str> {
  from line

  for mark in line.trim().chars {
    if other_line_end(mark) is some(ending) {
      fail @mistake("a line ends with LF or CR LF, not with {ending}")
    }
  }

  (before_comment, comment) = line.cut('#')
  words = before_comment.words().list()
  ends_with_name = words is ["stance" | "move" | "sequence" | "play", _, ..]
  if ends_with_name and comment is not none and before_comment.trim_end() == before_comment {
    fail @mistake("a name can't have # in it, so put a space before a comment")
  }

  words
}

table usage(keyword: Str) -> Str? {
  "distance"   => "distance LENGTH"
  "stance"     => "stance NAME"
  "move"       => "move NAME"
  "frames"     => "frames COUNT, or frames COUNT step LENGTH"
  "vulnerable" => "vulnerable X Y WIDTH HEIGHT"
  "strike"     => "strike X Y WIDTH HEIGHT"
  "sequence"   => "sequence NAME from STANCE"
  "play"       => "play MOVE..."
  else         => none
}

fn Reader.read_line(edit self, words: [Str]) {
  claim if succeeds {
    Reader.mistake never called and Reader.end_block never failed
  }

  match words {
    [] => {}
    ["distance", length] => @set_distance(length)
    ["stance", name] => @begin_stance(name)
    ["move", name] => @begin_move(name)
    ["frames", count] => @add_hold(count, "0")
    ["frames", count, "step", length] => @add_hold(count, length)
    ["vulnerable", x, y, width, height] => @add_vulnerable(@rect(x, y, width, height))
    ["strike", x, y, width, height] => @add_strike(@rect(x, y, width, height))
    ["sequence", name, "from", stance] => @begin_sequence(name, stance)
    ["play", _, ..] => @play_line(words[1..])
    [keyword, ..] => {
      form = usage(keyword) else fail @mistake("a line can't begin with '{keyword}'")
      fail @mistake("expected {form}")
    }
  }
}

fn Reader.number(self, word: Str, least: Int, most: Int) -> Int {
  if word.to_int() is some(number) and least <= number <= most { return number }
  fail @mistake("expected a whole number from {least} to {most}, not '{word}'")
}

// Lengths have 32 bits, as in most engines, so adding up the steps of a sequence can't overflow.
fn Reader.length(self, word: Str, least: Int = i32.min_value()) -> Int {
  @number(word, least, i32.max_value())
}

fn Reader.rect(self, x: Str, y: Str, width: Str, height: Str) -> Rect {
  left = @length(x)
  bottom = @length(y)
  Rect { left, bottom, right: left + @length(width, 1), top: bottom + @length(height, 1) }
}

fn Reader.set_distance(edit self, word: Str) {
  @end_block()
  if @distance is not none { fail @mistake("the distance is already set") }
  @distance = @length(word, 0)
}

fn Reader.begin_stance(edit self, name: Str) {
  @end_block()
  if @stances.has(name) { fail @mistake("there's already a stance called '{name}'") }
  @block = :stance(Stance { name })
}

fn Reader.begin_move(edit self, name: Str) {
  @end_block()
  if @moves.has(name) { fail @mistake("there's already a move called '{name}'") }
  @block = :move(Move { name })
}

fn Reader.begin_sequence(edit self, name: Str, stance_name: Str) {
  @end_block()
  if @sequences.has(name) { fail @mistake("there's already a sequence called '{name}'") }
  stance =
    @stances.get(stance_name) else fail @mistake("there's no stance called '{stance_name}' above")
  @block = :sequence(Sequence.new(name, stance))
}

fn Reader.end_block(edit self) {
  match replace(edit @block, :outside) {
    :outside => {}
    :stance(stance) => @stances[stance.name] = stance
    :move(move) => {
      if move.holds.is_empty() {
        fail Mistake { line: @block_line, message: "this move has no frames" }
      }

      @moves[move.name] = move
    }
    :sequence(ended) => {
      if ended.length == 0 {
        fail Mistake { line: @block_line, message: "this sequence plays no moves" }
      }

      @sequences[ended.name] = Frozen.of(ended)
    }
  }

  @block_line = @line
}

fn Reader.add_hold(edit self, count: Str, step: Str) {
  hold = Hold { frames: @number(count, 1, max_hold), step: @length(step) }
  if edit @block is :move(move) { return move.holds.push(hold) }
  fail @mistake("frames belong in a move")
}

fn Reader.add_vulnerable(edit self, area: Rect) {
  if edit @block is :stance(stance) { return stance.vulnerable.push(area) }
  if edit @block is :move(move) and not move.holds.is_empty() {
    return move.holds[move.holds.size - 1].pose.vulnerable.push(area)
  }

  fail @mistake("a vulnerable area belongs in a stance, or below a move's frames")
}

fn Reader.add_strike(edit self, area: Rect) {
  if edit @block is :move(move) and not move.holds.is_empty() {
    return move.holds[move.holds.size - 1].pose.strikes.push(area)
  }

  fail @mistake("a strike belongs below a move's frames")
}

// Moves below a blank line may have lost their own `sequence` line, so they don't join those above.
fn Reader.play_line(edit self, names: [Str]) {
  if @has_blank_since_play and @block is :sequence(playing) and not playing.moves.is_empty() {
    fail @mistake(
      "a blank line separates this from the play line above, so remove it or begin a new sequence"
    )
  }

  @has_blank_since_play = false
  for name in names { @play(name) }
}

fn Reader.play(edit self, name: Str) {
  move = @moves.get(name) else fail @mistake("there's no move called '{name}' above")
  if edit @block is :sequence(playing) { return playing.play(move) }
  fail @mistake("moves are played in a sequence")
}
