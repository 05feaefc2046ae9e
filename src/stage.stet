// The picture of both fighters' rectangles on one frame. They're on the left fighter's floor, where
// x runs to the right from that fighter's start.
import extra/tui { Frame, Style }
import ./app { App }
import ./bout { Bout, hit_areas, left_lands, right_lands }
import ./geometry { Rect, any_covers }
import ./palette { Side, hit_mark, hit_style, muted, strike_mark, vulnerable_mark }
import ./sequence { Pose, Sequence, is_mirrored, pose_of }

// Each fighter's frame is counted from the start of their own sequence.
pub data Scene { left_frame: Int, right_frame: Int, left: Pose, right: Pose, hits: List<Rect> }

spec fn strikes_at(attack: Pose, target: Pose, x: Int, y: Int) -> Bool {
  any_covers(attack.strikes, x, y) and any_covers(target.vulnerable, x, y)
}

pub fn Scene.new(bout: Bout, offset: Int, frame: Int) -> Scene {
  claim result.hits.is_empty()
    == (not left_lands(bout, offset, frame) and not right_lands(bout, offset, frame))

  claim result.left_frame == frame and result.right_frame == frame - offset
  claim result.left == pose_of(bout.left, frame)
  claim is_mirrored(result.right, pose_of(bout.right, frame - offset), bout.distance)

  // A hit is marked just where a strike in the scene lies on the other fighter's vulnerable area.
  claim every x: Int, y: Int {
    any_covers(result.hits, x, y)
      == (strikes_at(result.left, result.right, x, y)
        or strikes_at(result.right, result.left, x, y))
  }

  right_frame = frame - offset
  left = bout.left.pose_on(frame)
  right = bout.right.pose_on(right_frame)
  right_hits = hit_areas(right, left, bout.distance).map(area => area.mirrored(bout.distance))
  Scene {
    left_frame: frame,
    right_frame,
    left,
    right: right.mirrored(bout.distance),
    hits: hit_areas(left, right, bout.distance) + right_hits,
  }
}

pub fn Scene.at_cursor(app: App) -> Scene { Scene.new(app.bout(), app.offset, app.cursor()) }

// All the room that a sequence takes, so that the picture keeps its scale from frame to frame.
fn bounds(sequence: Sequence) -> Rect {
  var room = pose_bounds(sequence.before).union(pose_bounds(sequence.after))
  for phase in sequence.phases { room = room.union(pose_bounds(phase.pose)) }
  room
}

fn pose_bounds(pose: Pose) -> Rect {
  var room = feet(pose)
  for area in pose.vulnerable { room = room.union(area) }
  for area in pose.strikes { room = room.union(area) }
  room
}

fn feet(pose: Pose) -> Rect {
  Rect { left: pose.position - 1, bottom: 0, right: pose.position + 1, top: 1 }
}

// Stretches `room` over a grid of cells, whose row 0 is at the bottom. The floor's line isn't part
// of the grid, and is drawn between its rows so that it hides nothing.
type Camera { room: Rect, columns: Int, rows: Int }

// Returns the cells that an area touches, so that a thin one is never lost. Two areas that are
// close may share a cell, which is why hits are marked from the exact rectangles.
fn Camera.cells(self, area: Rect) -> Rect {
  width = @room.right - @room.left
  height = @room.top - @room.bottom
  Rect {
    left: ((area.left - @room.left) * @columns).floor_div(width),
    bottom: ((area.bottom - @room.bottom) * @rows).floor_div(height),
    right: ((area.right - @room.left) * @columns).ceil_div(width),
    top: ((area.top - @room.bottom) * @rows).ceil_div(height),
  }
}

// Returns the row of the canvas that's just under the fighters' feet.
fn Camera.floor_row(self) -> Int { @rows - @cells(feet(Pose {})).bottom }

fn Camera.fill(self, edit canvas: Frame, cells: Rect, mark: Str, style: Style) {
  line = mark.repeat(cells.right - cells.left)
  floor_row = @floor_row()
  for row in @rows - cells.top..@rows - cells.bottom {
    canvas.put(cells.left, if row < floor_row { row } else { row + 1 }, line, style)
  }
}

// A cell that both fighters are in has neither's color.
fn Camera.fill_both(self, edit canvas: Frame, left: [Rect], right: [Rect], mark: Str) {
  left_cells = left.map(area => @cells(area))
  for cells in left_cells {
    @fill(edit canvas, cells, mark, Style { color: Side.left.color })
  }

  right_cells = right.map(area => @cells(area))
  for cells in right_cells {
    @fill(edit canvas, cells, mark, Style { color: Side.right.color })
  }

  for own in left_cells {
    for other in right_cells {
      if own.intersection(other) is some(both) { @fill(edit canvas, both, mark, Style {}) }
    }
  }
}

pub fn draw(edit canvas: Frame, bout: Bout, scene: Scene) {
  if canvas.rows < 2 or canvas.columns < 1 { return }
  room = bounds(bout.left).union(bounds(bout.right).mirrored(bout.distance))
  camera = Camera { room, columns: canvas.columns, rows: canvas.rows - 1 }

  camera.fill_both(edit canvas, scene.left.vulnerable, scene.right.vulnerable, vulnerable_mark)
  camera.fill_both(edit canvas, scene.left.strikes, scene.right.strikes, strike_mark)
  for area in scene.hits {
    camera.fill(edit canvas, camera.cells(area), hit_mark, hit_style)
  }

  floor_row = camera.floor_row()
  canvas.put(0, floor_row, "▔".repeat(canvas.columns), muted)
  canvas.put(camera.cells(feet(scene.left)).left, floor_row, "▶", Style { color: Side.left.color })
  right_feet = camera.cells(feet(scene.right)).right - 1
  canvas.put(right_feet, floor_row, "◀", Style { color: Side.right.color })
}
