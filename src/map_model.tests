// A slow model of the map, written from README.md and NOTES.md. It plays out every distance.
import ./chart_model { signed }
import ./model { Fighter, band_letters, beyond_reach }

// The last row's `farthest` is `beyond_reach`, and stands for every distance from there up.
pub data Strip { nearest: Int, farthest: Int, letters: Text }

// Returns the rows, nearest first.
pub fn strips(left: Fighter, right: Fighter) -> List<Strip> {
  var found = List<Strip>()
  for distance in 0..=beyond_reach {
    letters = band_letters(left, right, distance)
    if found.last() is some(last) and last.letters == letters {
      found[found.size - 1].farthest = distance
    } else {
      found.push(Strip { nearest: distance, farthest: distance, letters })
    }
  }

  found
}

fn run_text(nearest: Int, farthest: Int) -> Text {
  if nearest == farthest { "{nearest}" } else { "{nearest} to {farthest}" }
}

pub fn Strip.label(self) -> Text {
  if @farthest == beyond_reach { "{@nearest} and up" } else { run_text(@nearest, @farthest) }
}

fn distances_where(rows: [Strip], is_wanted: fn(Str) -> Bool) -> Text {
  var wanted = List<Int>()
  for strip in rows {
    if not is_wanted(strip.letters) { continue }
    for distance in strip.nearest..=strip.farthest { wanted.push(distance) }
  }

  firsts = wanted.filter(distance => not wanted.has(distance - 1))
  lasts = wanted.filter(distance => not wanted.has(distance + 1))
  List.filled_by(firsts.size, i => run_text(firsts[i], lasts[i])).join(", ")
}

pub fn open_at(rows: [Strip]) -> Text { distances_where(rows, letters => letters.has('R')) }

pub fn only_trades_at(rows: [Strip]) -> Text {
  distances_where(rows, letters => letters.has('T') and not letters.has('R'))
}

pub fn distances_line(rows: [Strip]) -> Text {
  var line = "No opening at any distance."
  if open_at(rows) != "" { line = "Open at {open_at(rows)}." }
  if only_trades_at(rows) != "" { line.add(" Only trades at {only_trades_at(rows)}.") }
  line
}

// `start` counts from the band's first letter.
pub data Widest { row: Int, start: Int, width: Int }

// Looks for ever shorter runs of R, each from the nearest row out.
pub fn widest(rows: [Strip]) -> Widest? {
  for width in reverse 1..=rows[0].letters.size {
    for row, strip in rows {
      start = strip.letters.find_bytes("R".repeat(width)) else continue
      return Widest { row, start, width }
    }
  }

  none
}

pub fn widest_line(rows: [Strip], right: Fighter) -> Text? {
  Widest { row, start, width } = try widest(rows)
  first = start - right.length()
  size: Text = if width == 1 {
    "1 frame, {signed(first)}"
  } else {
    "{width} frames, {signed(first)} to {signed(first + width - 1)}"
  }

  "Widest opening: {size}, at distance {rows[row].nearest}."
}
