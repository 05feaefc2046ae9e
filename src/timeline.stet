// The two rulers and the band, on one axis. An offset is the frame on which the right sequence
// starts, so its place in the band is right below the start of that ruler.
import extra/tui { Frame, Run, Style }
import ./app { App }
import ./axis { Axis }
import ./band { Band, Verdict }
import ./palette { Side, muted, strike_mark, verdict_mark, verdict_style, vulnerable_mark }
import ./report
import ./sequence { Sequence, pose_of }

const cursor_row = 0
const numbers_row = 1
const left_names_row = 2
const left_ruler_row = 3
const right_ruler_row = 4
const right_names_row = 5
const band_row = 6
const offset_row = 7
pub const height = 8

// A bracket, a letter and an ellipsis.
const min_name_width = 3

// What a fighter is doing. Where several frames share a column, the last of these that applies is
// shown.
table Activity | mark: Str {
  guarding     | " "
  waiting      | "·"
  invulnerable | "─"
  vulnerable   | vulnerable_mark
  striking     | strike_mark
}

pub fn draw(edit canvas: Frame, app: App) {
  axis = app.axis(canvas.columns)
  bout = app.bout()
  draw_numbers(edit canvas, numbers_row, axis)
  draw_names(edit canvas, left_names_row, axis, :left, bout.left, 0)
  draw_ruler(edit canvas, left_ruler_row, axis, :left, bout.left, 0)
  draw_ruler(edit canvas, right_ruler_row, axis, :right, bout.right, app.offset)
  draw_names(edit canvas, right_names_row, axis, :right, bout.right, app.offset)
  draw_cursor(edit canvas, axis, app)
  draw_band(edit canvas, band_row, axis, app.band)
  draw_offset(edit canvas, axis, app.offset)
}

// The cursor's line keeps the rulers' marks, so that it doesn't hide the frame that it's on.
fn draw_cursor(edit canvas: Frame, axis: Axis, app: App) {
  column = axis.column_of(app.cursor())
  point(edit canvas, cursor_row, column, "▼", report.cursor(app), report.cursor_note(app))

  (first, last) = axis.frames_in(column)
  left = busiest(app.bout().left, first, last)
  right = busiest(app.bout().right, first - app.offset, last - app.offset)
  style = Style { color: :white, background: :numbered(240), bold: true }
  canvas.put(column, left_ruler_row, left.mark, style)
  canvas.put(column, right_ruler_row, right.mark, style)
}

fn draw_offset(edit canvas: Frame, axis: Axis, offset: Int) {
  note = report.sharing_note(axis.zoom)
  subject = "offset {report.signed(offset)}"
  point(edit canvas, offset_row, axis.column_of(offset), "▲", subject, note)
}

// Puts an arrow in a column, with its caption on whichever side has more room. If that isn't
// enough, the arrow goes between the caption's subject and its note.
fn point(edit canvas: Frame, row: Int, column: Int, arrow: Str, subject: Str, note: Str) {
  style = Style { bold: true }
  caption = subject + note
  if column < 0 { return canvas.put(0, row, "◀ {caption} ", style) }
  width = tui.display_width(caption)
  room_after = canvas.columns - 1 - column
  if room_after < 0 {
    canvas.put(canvas.columns - width - 3, row, " {caption} ▶", style)
  } else if width >= max(column, room_after) and tui.display_width(subject) < column {
    canvas.put(column - tui.display_width(subject) - 1, row, "{subject} {arrow}{note}", style)
  } else if column <= room_after {
    canvas.put(column, row, "{arrow} {caption} ", style)
  } else {
    canvas.put(column - width - 2, row, " {caption} {arrow}", style)
  }
}

pub fn draw_numbers(edit canvas: Frame, row: Int, axis: Axis) {
  (first, _) = axis.frames_in(0)
  (_, last) = axis.frames_in(canvas.columns - 1)
  widest = max("|{first}".size, "|{last}".size)
  var step = 5 * axis.zoom.frames
  while step / axis.zoom.frames * axis.zoom.columns <= widest + 1 { step *= 2 }

  for tick in first.ceil_div(step)..last.floor_div(step) + 1 {
    column = axis.column_of(tick * step)
    label = "|{tick * step}"
    if column + label.size <= canvas.columns { canvas.put(column, row, label, muted) }
  }
}

fn draw_names(
  edit canvas: Frame,
  row: Int,
  axis: Axis,
  side: Side,
  sequence: Sequence,
  start: Int,
) {
  for move in sequence.moves {
    column = axis.column_of(start + move.start)
    end = axis.column_of(start + move.end)
    if column >= canvas.columns { break }
    shown_from = max(column, 0)
    if end - shown_from < min_name_width { continue }
    label = tui.truncate("{if column < 0 { "…" } else { "[" }}{move.name}", end - shown_from)
    canvas.put(shown_from, row, label, Style { color: side.color })
  }
}

fn draw_ruler(
  edit canvas: Frame,
  row: Int,
  axis: Axis,
  side: Side,
  sequence: Sequence,
  start: Int,
) {
  for column in 0..canvas.columns {
    (first, last) = axis.frames_in(column)
    activity = busiest(sequence, first - start, last - start)
    canvas.put(column, row, activity.mark, Style { color: side.color, dim: activity is :waiting })
  }
}

spec fn strikes_on(sequence: Sequence, frame: Int) -> Bool {
  not pose_of(sequence, frame).strikes.is_empty()
}

fn busiest(sequence: Sequence, first: Int, last: Int) -> Activity {
  // Zooming out neither hides a strike nor invents one.
  claim (result is :striking) == any shown in first..=last { strikes_on(sequence, shown) }

  var frame = first, most = Activity.guarding
  while frame <= last {
    invariant frame >= first

    // The frames that were skipped have the pose of the one before them.
    invariant (most is :striking)
      == any shown in first..=min(frame - 1, last) { strikes_on(sequence, shown) }

    activity = activity_on(sequence, frame)
    if Int(activity) > Int(most) { most = activity }
    frame = sequence.next_change(frame) else break
  }

  most
}

fn activity_on(sequence: Sequence, frame: Int) -> Activity {
  claim (result is :striking) == strikes_on(sequence, frame)
  claim (result is :waiting | :guarding) == not 0 <= frame < sequence.length
  claim if result is :vulnerable | :waiting { not pose_of(sequence, frame).vulnerable.is_empty() }
  claim if result is :invulnerable | :guarding { pose_of(sequence, frame).vulnerable.is_empty() }

  pose = sequence.pose_on(frame)
  if not pose.strikes.is_empty() { return :striking }
  is_exposed = not pose.vulnerable.is_empty()
  if not sequence.is_playing(frame) {
    return if is_exposed { :waiting } else { :guarding }
  }

  if is_exposed { :vulnerable } else { :invulnerable }
}

pub fn draw_band(edit canvas: Frame, row: Int, axis: Axis, band: Band) {
  for column in 0..canvas.columns {
    (first, last) = axis.frames_in(column)
    verdict = band.summary(first, last) else continue
    mark = if axis.column_of(first) == column { verdict_mark(verdict) } else { " " }
    canvas.put(column, row, mark, verdict_style(verdict))
  }
}

table legend_text(verdict: Verdict) -> Str {
  :opening           => " opening  "
  :trade             => " trade  "
  :left_interrupts   => " left interrupts  "
  :right_hits_stance => ""
  :left_hits_stance  => " hits a waiting fighter  "
  :miss              => " no hit"
}

pub fn legend() -> List<Run> {
  var runs = List<Run>()
  for verdict in Verdict.all {
    runs.push(Run { text: verdict_mark(verdict), style: verdict_style(verdict) })
    runs.push(Run { text: legend_text(verdict), style: muted })
  }

  runs
}
