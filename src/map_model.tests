// A slow model of the map, written from README.md and NOTES.md. It plays out every distance.
import ./chart_model { Chart, signed }
import ./model { Fighter, band_letters, beyond_reach }

// The last row's `farthest` is `beyond_reach`, and stands for every distance from there up.
pub data Strip { nearest: Int, farthest: Int, letters: Text }

// Returns the rows, nearest first.
pub fn strips(left: Fighter, right: Fighter) -> List<Strip> {
  var found = List<Strip>()
  for distance in 0..=beyond_reach {
    letters = band_letters(left, right, distance)
    if found.last() is some(last) and last.letters == letters {
      found[found.size - 1].farthest = distance
    } else {
      found.push(Strip { nearest: distance, farthest: distance, letters })
    }
  }

  found
}

fn run_text(nearest: Int, farthest: Int) -> Text {
  if nearest == farthest { "{nearest}" } else { "{nearest} to {farthest}" }
}

pub fn Strip.label(self) -> Text {
  if @farthest == beyond_reach { "{@nearest} and up" } else { run_text(@nearest, @farthest) }
}

fn distances_where(rows: [Strip], is_wanted: fn(Str) -> Bool) -> Text {
  var wanted = List<Int>()
  for strip in rows {
    if not is_wanted(strip.letters) { continue }
    for distance in strip.nearest..=strip.farthest { wanted.push(distance) }
  }

  firsts = wanted.filter(distance => not wanted.has(distance - 1))
  lasts = wanted.filter(distance => not wanted.has(distance + 1))
  List.filled_by(firsts.size, i => run_text(firsts[i], lasts[i])).join(", ")
}

pub fn open_at(rows: [Strip]) -> Text { distances_where(rows, letters => letters.has('R')) }

pub fn only_trades_at(rows: [Strip]) -> Text {
  distances_where(rows, letters => letters.has('T') and not letters.has('R'))
}

pub fn distances_line(rows: [Strip]) -> Text {
  var line = "No opening at any distance."
  if open_at(rows) != "" { line = "Open at {open_at(rows)}." }
  if only_trades_at(rows) != "" { line.add(" Only trades at {only_trades_at(rows)}.") }
  line
}

pub fn list_entry(rows: [Strip]) -> Text {
  if open_at(rows) != "" { return "Open at {open_at(rows)}" }
  if only_trades_at(rows) != "" { return "Only trades at {only_trades_at(rows)}" }
  "No opening"
}

// `start` counts from the band's first letter.
pub data Widest { row: Int, start: Int, width: Int }

// Looks for ever shorter runs of R, each from the nearest row out.
pub fn widest(rows: [Strip]) -> Widest? {
  for width in reverse 1..=rows[0].letters.size {
    for row, strip in rows {
      start = strip.letters.find_bytes("R".repeat(width)) else continue
      return Widest { row, start, width }
    }
  }

  none
}

pub fn widest_line(rows: [Strip], right: Fighter) -> Text? {
  Widest { row, start, width } = try widest(rows)
  first = start - right.length()
  size: Text = if width == 1 {
    "1 frame, {signed(first)}"
  } else {
    "{width} frames, {signed(first)} to {signed(first + width - 1)}"
  }

  "Widest opening: {size}, at distance {rows[row].nearest}."
}

pub table MapPress | bytes: Str {
  farther          | "\x1b[A"
  nearer           | "\x1b[B"
  ten_farther      | "\x1b[5~"
  ten_nearer       | "\x1b[6~"
  next             | "n"
  previous         | "p"
  widest           | "w"
  swap             | "s"
}

// The map on the screen, and the chart behind it.
pub data Mapped { chart: Chart, rows: List<Strip>, selected: Int }

pub fn Mapped.new(chart: Chart) -> Mapped {
  rows = strips(chart.left, chart.right)
  Mapped { chart, rows, selected: rows.count(strip => strip.nearest <= chart.distance) - 1 }
}

fn Mapped.go_around(edit self, direction: Int) {
  for turn in 1..=@rows.size {
    row = (@selected + turn * direction).floor_mod(@rows.size)
    if @rows[row].letters.has('R') {
      @selected = row
      return
    }
  }
}

pub fn Mapped.press(edit self, key: MapPress) {
  match key {
    :farther => if @selected + 1 < @rows.size { @selected += 1 }
    :nearer => if @selected > 0 { @selected -= 1 }
    :ten_farther => for _ in 0..10 { @press(:farther) }
    :ten_nearer => for _ in 0..10 { @press(:nearer) }
    :next => @go_around(1)
    :previous => @go_around(-1)
    :widest => if widest(@rows) is some(opening) { @selected = opening.row }
    :swap => {
      @chart.press(:swap)
      self = Mapped.new(@chart)
    }
  }
}

pub fn Mapped.findings(self) -> List<Text> {
  var lines: List<Text> = [distances_line(@rows)]
  if widest_line(@rows, @chart.right) is some(line) { lines.push(line) }
  lines + [Chart { ..@chart, distance: @rows[@selected].farthest }.openings_line()]
}

// The chart that Enter leads to.
pub fn Mapped.entered(self) -> Chart {
  strip = @rows[@selected]
  is_held = strip.nearest <= @chart.distance <= strip.farthest
  distance = if is_held { @chart.distance } else { strip.nearest }
  Chart.new(@chart.left, @chart.right, distance, @chart.window)
}
