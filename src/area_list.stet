// A fighter's list of rectangles: its words, its width, and how it's fitted beside the picture.
import extra/term_ui as ui
import extra/tui { Style }
import ./bout { Bout }
import ./findings
import ./geometry { Rect }
import ./palette { Side, strike_mark, vulnerable_mark }
import ./sequence { Sequence }
import ./stage { Scene }

const min_width = 23

// What a fighter is doing, and the exact edges of their areas.
pub type AreaList {
  side: Side,
  // The heading has a move and its frame, as in "jab 6/12", or a stance, as in "guard (stance)".
  name: Text,
  detail: Text,
  entries: List<Text>,
}

pub fn AreaList.new(side: Side, bout: Bout, scene: Scene) -> AreaList {
  sequence = if side is :left { bout.left } else { bout.right }
  frame = if side is :left { scene.left_frame } else { scene.right_frame }
  pose = if side is :left { scene.left } else { scene.right }
  (name, detail): (Text, Text) = match sequence.move_on(frame) {
    some(move) => (move.name, "{frame - move.start + 1}/{move.end - move.start}")
    none => (sequence.stance.name, "(stance)")
  }

  var entries = List<Text>()
  for area in pose.strikes { entries.push(entry_for(strike_mark, area)) }
  for area in pose.vulnerable { entries.push(entry_for(vulnerable_mark, area)) }
  if pose.vulnerable.is_empty() { entries.push("can't be hit") }
  AreaList { side, name, detail, entries }
}

fn entry_for(mark: Str, area: Rect) -> Text {
  "{mark} x {area.left}..{area.right} y {area.bottom}..{area.top}"
}

fn AreaList.heading(self) -> Text { "{@name} {@detail}" }

pub fn AreaList.lines(take self) -> List<Text> { [@heading()] + @entries }

// The list begins a row below the top of the picture.
pub fn AreaList.show(self, width: Size) {
  align: ui.Align = if @side is :left { :left } else { :right }
  ui.with_size(width: :fixed(width), (_, height) => {
    ui.label("")
    (heading, entries) = @fit(width, height - 1)
    for index, row in heading + entries {
      ui.label(row, style: Style { color: @side.color, bold: index < heading.size }, align: align)
    }
  })
}

// Returns the heading's rows and the entries'. If there isn't room for them all, the heading gives
// way first, and then the last entries, so that none is shown in part.
fn AreaList.fit(self, width: Size, height: Int) -> (List<Text>, List<Text>) {
  wrapped = @entries.map(entry => findings.wrap(entry, width))
  needed = wrapped.sum(entry => entry.size)
  var heading_rows = findings.wrap(@heading(), width)
  if heading_rows.size + needed > height { heading_rows = [@short_heading(width)] }
  if heading_rows.size + needed <= height { return (heading_rows, wrapped.flatten()) }

  var rows = List<Text>()
  for entry in wrapped {
    // The heading and the mark take a row each.
    if rows.size + entry.size > height - 2 { break }
    rows += entry
  }

  (heading_rows, rows + ["…{findings.more_hint}"])
}

fn AreaList.short_heading(self, width: Size) -> Text {
  "{tui.truncate(@name, max(width - 1 - @detail.size, 1))} {@detail}"
}

// Returns none if the screen is too narrow for lists. They widen for the bout's longest entry, on
// whichever frame, so that the picture stays where it is. That always keeps a fifth of the screen.
pub fn width_for(bout: Bout, columns: Int) -> Size? {
  if columns < 3 * min_width { return none }
  usual = max(min_width, columns / 4)
  longest = max(
    most_of(bout.left, area => entry_width(area)),
    most_of(bout.right, area => entry_width(area.mirrored(bout.distance))),
  )

  longest.clamp(usual, columns * 2 / 5 - 1)
}

fn most_of(sequence: Sequence, measure: fn(Rect) -> Int) -> Int {
  var most = 0
  for area in sequence.before.vulnerable + sequence.after.vulnerable {
    most = max(most, measure(area))
  }

  for phase in sequence.phases {
    for area in phase.pose.vulnerable { most = max(most, measure(area)) }
    for area in phase.pose.strikes { most = max(most, measure(area)) }
  }

  most
}

const unit_square = Rect { left: 0, bottom: 0, right: 1, top: 1 }

const width_without_edges =
  entry_for(strike_mark, unit_square).char_count() - edges_width(unit_square)

// This runs on every rectangle of a bout after each key, so it doesn't write the entry out.
fn entry_width(area: Rect) -> Int { width_without_edges + edges_width(area) }

fn edges_width(area: Rect) -> Int {
  [area.left, area.right, area.bottom, area.top].sum(edge => number_width(edge))
}

fn number_width(number: Int) -> Int {
  var width = if number < 0 { 2 } else { 1 }, rest = number / 10
  while rest != 0 {
    width += 1
    rest /= 10
  }

  width
}
