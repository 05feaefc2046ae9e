// A slow model of the keys and the words on the screen, written from README.md and NOTES.md.
import ./geometry { Rect }
import ./model { Fighter, counts, openings_of, paint, play_out, runs_of }

pub table Press   | bytes: Str {
  cursor_back     | "\x1b[D"
  cursor_on       | "\x1b[C"
  cursor_far_back | "\x1b[1;2D"
  cursor_far_on   | "\x1b[1;2C"
  follow          | "\r"
  earlier         | "a"
  later           | "d"
  far_earlier     | "A"
  far_later       | "D"
  next            | "n"
  previous        | "p"
  farther         | "\x1b[A"
  closer          | "\x1b[B"
  much_farther    | "\x1b[5~"
  much_closer     | "\x1b[6~"
  zoom_in         | "+"
  zoom_out        | "-"
  zoom_to_fit     | "0"
  swap            | "s"
}

pub data Chart {
  left: Fighter,
  right: Fighter,
  distance: Int,
  window: Int,
  offset: Int,
  parked: Int? = none,
}

pub fn Chart.new(left: Fighter, right: Fighter, distance: Int, window: Int) -> Chart {
  var chart = Chart { left, right, distance, window, offset: 0 }
  chart.go_to(chart.opening_starts().first())
  chart
}

fn Chart.opening_starts(self) -> List<Int> {
  openings_of(@left, @right, @distance, @window).map(run => run.0)
}

fn Chart.go_to(edit self, opening: Int?) {
  @offset = opening else return
  @parked = none
}

fn Chart.first_hit(self) -> Int? { play_out(@left, @right, @distance, @offset).frame() }

fn Chart.within_bout(self, frame: Int) -> Int {
  frame.clamp(min(0, @offset), max(@left.length(), @offset + @right.length()))
}

pub fn Chart.cursor(self) -> Int {
  if @parked is some(frame) { @within_bout(frame) } else { @first_hit() else @offset }
}

fn Chart.slide(edit self, frames: Int) {
  @offset = (@offset + frames).clamp(-@right.length(), @left.length())
}

pub fn Chart.press(edit self, key: Press) {
  match key {
    :cursor_back => @parked = @within_bout(@cursor() - 1)
    :cursor_on => @parked = @within_bout(@cursor() + 1)
    :cursor_far_back => @parked = @within_bout(@cursor() - 10)
    :cursor_far_on => @parked = @within_bout(@cursor() + 10)
    :follow => @parked = none
    :earlier => @slide(-1)
    :later => @slide(1)
    :far_earlier => @slide(-10)
    :far_later => @slide(10)
    :next => {
      starts = @opening_starts()
      @go_to(starts.filter(start => start > @offset).min() else starts.min())
    }
    :previous => {
      starts = @opening_starts()
      @go_to(starts.filter(start => start < @offset).max() else starts.max())
    }
    :farther => @distance += 1
    :closer => @distance -= min(@distance, 1)
    :much_farther => @distance += 10
    :much_closer => @distance -= min(@distance, 10)
    :zoom_in | :zoom_out | :zoom_to_fit => {}
    :swap => {
      parked = @parked.map(_ => @cursor() - @offset)
      self = Chart { ..self, left: @right, right: @left, offset: -@offset, parked }
    }
  }
}

pub fn signed(offset: Int) -> Text { "{if offset > 0 { "+" } else { "" }}{offset}" }

fn timing(target: Fighter, frame: Int) -> Text {
  if target.move_frame(frame) is some(move) { return "during {move.name}" }
  if frame < 0 { "before generated starts" } else { "after generated ends" }
}

pub fn Chart.outcome_line(self) -> Text {
  "Offset {signed(@offset)}: " + match play_out(@left, @right, @distance, @offset) {
    :miss => "nobody lands."
    :trade(frame) => "a trade. Both land on frame {frame}."
    :left_first(frame) => "left lands first on frame {frame}, {timing(@right, frame - @offset)}."
    :right_first(frame) if 0 <= frame < @left.length() =>
      "an opening. Right lands first on frame {frame}, {timing(@left, frame)}."
    :right_first(frame) => "right lands first on frame {frame}, {timing(@left, frame)}."
  }
}

pub fn Chart.openings_line(self) -> Text {
  var line = "{counts(@left, @right, @distance, @window)} at this distance."
  openings = openings_of(@left, @right, @distance, @window)
  trades = runs_of('T', @left, @right, @distance)
  for (title, found) in [("Open", openings), ("Trade", trades)] {
    runs = found.map(((first, last)) => {
      if first == last { signed(first) } else { "{signed(first)} to {signed(last)}" }
    })

    if runs.size > 0 { line.add(" {title}: {runs.join(", ")}.") }
  }

  line
}

// Whether each fighter lands under the cursor.
fn Chart.landings(self) -> (Bool, Bool) {
  left = paint(@left, @cursor(), 0, true)
  right = paint(@right, @cursor() - @offset, @distance, false)
  (left.strikes.has_any(right.vulnerable), right.strikes.has_any(left.vulnerable))
}

pub fn Chart.has_hit(self) -> Bool { @landings() != (false, false) }

pub fn Chart.cursor_caption(self) -> Text {
  frame = @cursor()
  var caption = "frame {frame}"
  match @landings() {
    (true, true) => caption.add(": both land")
    (true, false) => caption.add(": left lands")
    (false, true) => caption.add(": right lands")
    (false, false) => {}
  }

  if @first_hit() is some(first) and frame > first { caption.add(" (after first hit)") }
  caption
}

pub fn Chart.left_list(self) -> List<Text> { list(@left, @cursor(), 0, true) }

pub fn Chart.right_list(self) -> List<Text> { list(@right, @cursor() - @offset, @distance, false) }

fn list(fighter: Fighter, frame: Int, start: Int, faces_right: Bool) -> List<Text> {
  pose = fighter.pose(frame, start, faces_right)
  doing = fighter.move_frame(frame).map(move => "{move.name} {move.number}/{move.count}")
  var lines: List<Text> = [doing else "stance (stance)"]
  lines += pose.strikes.map(area => "█ {edges(area)}")
  lines += pose.vulnerable.map(area => "░ {edges(area)}")
  if pose.vulnerable.size == 0 { lines.push("can't be hit") }
  lines
}

fn edges(area: Rect) -> Text { "x {area.left}..{area.right} y {area.bottom}..{area.top}" }
