// The findings, in words.
import ./app { App }
import ./area_list { AreaList }
import ./axis { Zoom }
import ./band { Band, Stretch, Window, fits_window, has_only_tight_openings, is_opening }
import ./distance_map { DistanceMap, is_ever_open }
import ./geometry { Span, endless }
import ./palette { Side }
import ./sequence { Sequence }
import ./stage { Scene }
import ./survey { Survey }

// All that the `f` box says about the chart.
pub fn chart_findings(app: App) -> List<Text> {
  scene = Scene.at_cursor(app)
  var lines: List<Text> = [outcome(app), openings(app.band, app.window)]
  for side in Side.all {
    lines += ["", "{side.title} fighter on frame {app.cursor()}:"]
    lines += AreaList.new(side, app.bout(), scene).lines()
  }

  lines
}

// The lines below the map, which are also what the `f` box says about it.
pub fn map_findings(survey: Survey, window: Window) -> List<Text> {
  var lines: List<Text> = [open_distances(survey.map)]
  if widest_opening(survey.map) is some(line) { lines.push(line) }
  lines + [openings(survey.map.band(survey.selected), window)]
}

pub fn signed(offset: Int) -> Text {
  if offset > 0 { "+{offset}" } else { "{offset}" }
}

pub fn outcome(app: App) -> Text {
  claim result.starts_with("Offset {signed(app.offset)}: an opening.")
    == is_opening(app.band.bout, app.offset)

  bout = app.bout()
  finding: Text = match app.outcome() {
    :miss => "nobody lands."
    :trade(frame) => "a trade. Both land on frame {frame}."
    :left_first(frame) => "left {first_hit_phrase(frame, bout.right, frame - app.offset)}"
    :right_first(frame) if app.verdict() is :opening =>
      "an opening. Right {first_hit_phrase(frame, bout.left, frame)}"
    :right_first(frame) => "right {first_hit_phrase(frame, bout.left, frame)}"
  }

  "Offset {signed(app.offset)}: {finding}"
}

fn first_hit_phrase(frame: Int, target: Sequence, target_frame: Int) -> Text {
  timing = match target.move_on(target_frame) {
    some(move) => "during {move.name}"
    none if target_frame < 0 => "before {target.name} starts"
    none => "after {target.name} ends"
  }

  "lands first on frame {frame}, {timing}."
}

pub fn cursor(app: App) -> Text {
  frame = app.cursor()
  landing: Str = match app.bout().landings(app.offset, frame) {
    (true, true) => ": both land"
    (true, false) => ": left lands"
    (false, true) => ": right lands"
    (false, false) => ""
  }

  "frame {frame}{landing}"
}

// Both sequences play on after the first hit, though a game would cut one short.
pub fn cursor_note(app: App) -> Text {
  is_late = app.outcome().frame() is some(first) and first < app.cursor()
  if is_late { " (after first hit)" } else { "" }
}

pub fn sharing_note(zoom: Zoom) -> Text {
  if zoom.frames == 1 { "" } else { " ({zoom.frames} to a column)" }
}

// The counts come first, since a narrow screen cuts the lists short.
pub fn openings(band: Band, window: Window) -> Text {
  claim result.starts_with("No opening") == every offset: Int { not is_opening(band.bout, offset) }
  claim result.starts_with("Only tight openings") == has_only_tight_openings(band.bout, window)

  found = band.wide_openings(window)
  trades = band.stretches(:trade)
  var text = "{counts(band, window)} at this distance."
  if not found.is_empty() { text.add(" Open: {offset_list(found)}.") }
  if not trades.is_empty() { text.add(" Trade: {offset_list(trades)}.") }
  text
}

// Tight openings aren't counted, but a bout that has one is never said to have no opening.
pub fn counts(band: Band, window: Window) -> Text {
  claim result.starts_with("No opening") == every offset: Int { not is_opening(band.bout, offset) }
  claim result.starts_with("Only tight openings") == has_only_tight_openings(band.bout, window)

  prove if band.openings().first() is some(found) { is_opening(band.bout, found.first) }
  prove if band.wide_openings(window).first() is some(found) {
    fits_window(band.bout, found.first, window)
  }

  opening_count = band.wide_openings(window).size
  trade_count = band.stretches(:trade).size
  text: Text = match opening_count {
    0 if band.openings().is_empty() => "No opening"
    0 => "Only tight openings"
    else => opening_count.with_noun("opening")
  }

  if trade_count == 0 { text } else { "{text}, {trade_count.with_noun("trade")}" }
}

fn offset_list(stretches: [Stretch]) -> Text {
  stretches
    .map(s => if s.first == s.last {
      signed(s.first)
    } else {
      "{signed(s.first)} to {signed(s.last)}"
    })
    .join(", ")
}

pub fn span(distances: Span) -> Text {
  Span { nearest, farthest } = distances
  if farthest == endless { return "{nearest} and up" }
  if nearest == farthest { "{nearest}" } else { "{nearest} to {farthest}" }
}

fn distance_list(found: [Span]) -> Text { found.map(distances => span(distances)).join(", ") }

fn open_distances(map: DistanceMap) -> Text {
  claim result.starts_with("No opening at any distance.") != is_ever_open(map.bout)

  open = map.distances(:open)
  trades = map.distances(:only_trades)
  var text: Text = if open.is_empty() {
    "No opening at any distance."
  } else {
    "Open at {distance_list(open)}."
  }

  if not trades.is_empty() { text.add(" Only trades at {distance_list(trades)}.") }
  text
}

// One sequence's findings, in a list that's opened from the map.
pub fn worst_distances(map: DistanceMap) -> Text {
  claim result.starts_with("Open at") == is_ever_open(map.bout)

  open = map.distances(:open)
  if not open.is_empty() { return "Open at {distance_list(open)}" }
  trades = map.distances(:only_trades)
  if trades.is_empty() { "No opening" } else { "Only trades at {distance_list(trades)}" }
}

fn widest_opening(map: DistanceMap) -> Text? {
  widest = try map.widest_opening()
  frames = widest.offsets.width().with_noun("frame")
  distance = map.rows[widest.row].distances.nearest
  "Widest opening: {frames}, {offset_list([widest.offsets])}, at distance {distance}."
}
