// Both fighters' rectangles on one frame. They're drawn, and listed, on the left fighter's floor: x
// runs to the right from where that fighter starts.
import extra/tui { Frame, Style }
import ./bout { Bout, hit_areas, left_lands, right_lands }
import ./geometry { Rect, any_covers }
import ./palette { Side, hit_mark, hit_style, muted, strike_mark, vulnerable_mark }
import ./sequence { Pose, Sequence, is_mirrored, pose_of }

pub data Scene { left: Pose, right: Pose, hits: List<Rect> }

spec fn strikes_at(attack: Pose, target: Pose, x: Int, y: Int) -> Bool {
  any_covers(attack.strikes, x, y) and any_covers(target.vulnerable, x, y)
}

pub fn Scene.new(bout: Bout, offset: Int, frame: Int) -> Scene {
  claim result.hits.is_empty()
    == (not left_lands(bout, offset, frame) and not right_lands(bout, offset, frame))

  claim result.left == pose_of(bout.left, frame)
  claim is_mirrored(result.right, pose_of(bout.right, frame - offset), bout.distance)

  // A hit is marked just where a strike in the scene lies on the other fighter's vulnerable area.
  claim every x: Int, y: Int {
    any_covers(result.hits, x, y)
      == (strikes_at(result.left, result.right, x, y)
        or strikes_at(result.right, result.left, x, y))
  }

  left = bout.left.pose_on(frame)
  right = bout.right.pose_on(frame - offset)
  right_hits = hit_areas(right, left, bout.distance).map(area => area.mirrored(bout.distance))
  Scene {
    left,
    right: right.mirrored(bout.distance),
    hits: hit_areas(left, right, bout.distance) + right_hits,
  }
}

// All the room that a sequence takes, so that the picture keeps its scale from frame to frame.
fn reach(sequence: Sequence) -> Rect {
  var room = pose_reach(sequence.before).union(pose_reach(sequence.after))
  for phase in sequence.phases { room = room.union(pose_reach(phase.pose)) }
  room
}

fn pose_reach(pose: Pose) -> Rect {
  var room = feet(pose)
  for area in pose.vulnerable { room = room.union(area) }
  for area in pose.strikes { room = room.union(area) }
  room
}

fn feet(pose: Pose) -> Rect {
  Rect { left: pose.position - 1, bottom: 0, right: pose.position + 1, top: 1 }
}

// Stretches `room` over a grid of cells, whose row 0 is at the bottom. The floor's line isn't part
// of the grid, and is drawn between its rows so that it hides nothing.
type Camera { room: Rect, columns: Int, rows: Int }

// Returns the cells that an area touches, so that a thin one is never lost. Two areas that are
// close may share a cell, which is why hits are marked from the exact rectangles.
fn Camera.cells(self, area: Rect) -> Rect {
  width = @room.right - @room.left
  height = @room.top - @room.bottom
  Rect {
    left: ((area.left - @room.left) * @columns).floor_div(width),
    bottom: ((area.bottom - @room.bottom) * @rows).floor_div(height),
    right: ((area.right - @room.left) * @columns).ceil_div(width),
    top: ((area.top - @room.bottom) * @rows).ceil_div(height),
  }
}

// Returns the row of the canvas that's just under the fighters' feet.
fn Camera.floor_row(self) -> Int { @rows - @cells(feet(Pose {})).bottom }

fn Camera.fill(self, edit canvas: Frame, cells: Rect, mark: Str, style: Style) {
  line = mark.repeat(cells.right - cells.left)
  floor_row = @floor_row()
  for row in @rows - cells.top..@rows - cells.bottom {
    canvas.put(cells.left, if row < floor_row { row } else { row + 1 }, line, style)
  }
}

// A cell that both fighters are in has neither's color.
fn Camera.fill_both(self, edit canvas: Frame, left: [Rect], right: [Rect], mark: Str) {
  left_cells = left.map(area => @cells(area))
  for cells in left_cells {
    @fill(edit canvas, cells, mark, Style { color: Side.left.color })
  }

  right_cells = right.map(area => @cells(area))
  for cells in right_cells {
    @fill(edit canvas, cells, mark, Style { color: Side.right.color })
  }

  for own in left_cells {
    for other in right_cells {
      if own.intersection(other) is some(both) { @fill(edit canvas, both, mark, Style {}) }
    }
  }
}

pub fn draw(edit canvas: Frame, bout: Bout, scene: Scene) {
  if canvas.rows < 2 or canvas.columns < 1 { return }
  room = reach(bout.left).union(reach(bout.right).mirrored(bout.distance))
  camera = Camera { room, columns: canvas.columns, rows: canvas.rows - 1 }

  camera.fill_both(edit canvas, scene.left.vulnerable, scene.right.vulnerable, vulnerable_mark)
  camera.fill_both(edit canvas, scene.left.strikes, scene.right.strikes, strike_mark)
  for area in scene.hits {
    camera.fill(edit canvas, camera.cells(area), hit_mark, hit_style)
  }

  floor_row = camera.floor_row()
  canvas.put(0, floor_row, "▔".repeat(canvas.columns), muted)
  canvas.put(camera.cells(feet(scene.left)).left, floor_row, "▶", Style { color: Side.left.color })
  right_feet = camera.cells(feet(scene.right)).right - 1
  canvas.put(right_feet, floor_row, "◀", Style { color: Side.right.color })
}

// Says what a fighter is doing on their own `frame`, and gives the exact edges of their areas.
pub fn describe(sequence: Sequence, frame: Int, pose: Pose) -> List<Text> {
  var lines: List<Text> = match sequence.move_on(frame) {
    some(move) => ["{move.name} {frame - move.start + 1}/{move.end - move.start}"]
    none => ["{sequence.stance.name} (stance)"]
  }

  for area in pose.strikes { lines.push("{strike_mark} {edges(area)}") }
  for area in pose.vulnerable { lines.push("{vulnerable_mark} {edges(area)}") }
  if pose.vulnerable.is_empty() { lines.push("can't be hit") }
  lines
}

fn edges(area: Rect) -> Text { "x {area.left}..{area.right} y {area.bottom}..{area.top}" }

// Returns the width of the longest line that `describe` gives any rectangle, on any frame.
pub fn longest_line(bout: Bout) -> Int {
  max(
    most_of(bout.left, area => line_width(area)),
    most_of(bout.right, area => line_width(area.mirrored(bout.distance))),
  )
}

fn most_of(sequence: Sequence, measure: fn(Rect) -> Int) -> Int {
  var most = 0
  for area in sequence.before.vulnerable + sequence.after.vulnerable {
    most = max(most, measure(area))
  }

  for phase in sequence.phases {
    for area in phase.pose.vulnerable { most = max(most, measure(area)) }
    for area in phase.pose.strikes { most = max(most, measure(area)) }
  }

  most
}

// This runs on every rectangle of a bout after each key, so it doesn't write the line out.
fn line_width(area: Rect) -> Int {
  "_ x .. y ..".size
    + [area.left, area.right, area.bottom, area.top].sum(edge => number_width(edge))
}

fn number_width(number: Int) -> Int {
  var width = if number < 0 { 2 } else { 1 }, rest = number / 10
  while rest != 0 {
    width += 1
    rest /= 10
  }

  width
}
