// What the designer has chosen, and what they can do to it. There are no ports or widgets here.
import ./axis { Axis, Extent, Zoom, is_on_screen }
import ./band { Band, Verdict, Window, fits_window, starts_wide_opening }
import ./bout { Bout, Outcome, is_outcome }

// What was moved last, and so is kept on the screen.
type Focus = offset | cursor

// The band holds its own bout, so it can't be shown beside other fighters or another distance.
pub type App {
  pub readonly band: Frozen<Band>,
  pub readonly window: Window,
  pub readonly offset: Int = 0,
  // With none, the zoom is the closest that shows the whole chart.
  zoom: Zoom? = none,
  // With none, the cursor follows the first hit.
  parked_cursor: Int? = none,
  focus: Focus = :offset,
}
  claim @band.first() <= @offset <= @band.last()

spec fn is_at_first_opening(app: App) -> Bool {
  every offset: Int {
    if fits_window(app.band.bout, offset, app.window) {
      fits_window(app.band.bout, app.offset, app.window) and app.offset <= offset
    }
  }
}

// Starts at the first wide opening, if there is one.
pub fn App.new(bout: Bout, window: Window) -> App {
  claim identical(result.band.bout, bout) and is_at_first_opening(result)
  claim result.window == window

  band = Band.new(bout)
  App { band: Frozen.of(band), window, offset: band.wide_openings(window).first()?.first else 0 }
}

pub fn App.bout(self) -> read Bout { @band.bout }

pub fn App.outcome(self) -> Outcome {
  claim is_outcome(@band.bout, @offset, result)

  @bout().outcome(@offset)
}

pub fn App.verdict(self) -> Verdict { @band.verdict(@offset) }

// The cursor stays between the first frame of either sequence and the frame after both have ended.
pub fn App.cursor(self) -> Int {
  // Those limits never keep it from the first hit.
  claim if @parked_cursor is none and @outcome().frame() is some(first) { result == first }

  wanted = @parked_cursor else @outcome().frame() else @offset
  wanted.clamp(min(0, @offset), max(@bout().left.length, @offset + @bout().right.length))
}

pub fn App.move_cursor(edit self, frames: Int) {
  @parked_cursor = @cursor() + frames
  @parked_cursor = @cursor()
  @focus = :cursor
}

pub fn App.follow_first_hit(edit self) {
  @parked_cursor = none
  @focus = :cursor
}

// Slides the right sequence, which stops at the ends of the band.
pub fn App.slide(edit self, frames: Int) {
  @offset = (@offset + frames).clamp(@band.first(), @band.last())
  @focus = :offset
}

// Slides to the start of the next wide opening, going around from the last to the first.
pub fn App.next_opening(edit self) {
  claim every offset: Int {
    if fits_window(@band.bout, offset, @window) { fits_window(@band.bout, @offset, @window) }
  }

  // No wide opening is passed over, and it only stays or goes back if none is ahead.
  claim @band == old @band and @window == old @window
  claim every offset: Int {
    if offset > old @offset and starts_wide_opening(@band.bout, offset, @window) {
      old @offset < @offset <= offset
    }
  }

  // Nor is one passed over in going around.
  claim if @offset <= old @offset { is_at_first_opening(self) }

  openings = @band.wide_openings(@window)
  next = openings.first_where(opening => opening.first > @offset) else openings.first() else return
  @show_opening(next.first)
}

pub fn App.previous_opening(edit self) {
  claim every offset: Int {
    if fits_window(@band.bout, offset, @window) { fits_window(@band.bout, @offset, @window) }
  }

  claim @band == old @band and @window == old @window
  claim every offset: Int {
    if offset < old @offset and starts_wide_opening(@band.bout, offset, @window) {
      offset <= @offset < old @offset
    }
  }

  claim if @offset >= old @offset {
    every offset: Int {
      if starts_wide_opening(@band.bout, offset, @window) { offset <= @offset }
    }
  }

  openings = @band.wide_openings(@window)
  previous =
    openings.last_where(opening => opening.first < @offset) else openings.last() else return
  @show_opening(previous.first)
}

fn App.show_opening(edit self, offset: Int) {
  proved require @band.first() <= offset <= @band.last()

  @offset = offset
  @parked_cursor = none
  @focus = :offset
}

// The fighters can't start closer than on the same spot.
pub fn App.change_distance(edit self, length: Int) {
  // The findings are for the new distance, with the same fighters at the same timing.
  claim @band.bout.distance == max((old @band).bout.distance + length, 0)
  claim @band.bout.left == (old @band).bout.left and @band.bout.right == (old @band).bout.right
  claim @offset == old @offset and @window == old @window

  @set_bout(Bout { ..@bout(), distance: max(@bout().distance + length, 0) }, @offset)
}

// Keeps the same relative timing, as it's seen from the other side.
pub fn App.swap(edit self) {
  claim identical(@band.bout, (old @band).bout.swapped()) and @offset == -(old @offset)
  claim @window == old @window

  // A cursor that was moved is parked on the poses that it showed.
  claim if (old @parked_cursor) is not none {
    @parked_cursor is some(frame) and frame == (old self).cursor() - old @offset
  }

  if @parked_cursor is not none { @parked_cursor = @cursor() - @offset }
  @set_bout(@bout().swapped(), -@offset)
}

// Changes the fighters, and starts again at the first wide opening.
pub fn App.choose(edit self, bout: Bout) {
  claim identical(@band.bout, bout) and is_at_first_opening(self)
  claim @window == old @window

  self = App { ..App.new(bout, @window), zoom: @zoom }
}

fn App.set_bout(edit self, bout: Bout, offset: Int) {
  @band = Frozen.of(Band.new(bout))
  @offset = offset.clamp(@band.first(), @band.last())
}

// There's room for the right sequence at either end of the band.
fn App.extent(self, columns: Int) -> Extent {
  Extent { first: @band.first(), last: @band.last() + @bout().right.length, columns }
}

pub fn App.axis(self, columns: Int) -> Axis {
  // Zoomed out to the whole chart, no offset of the band is off the screen.
  claim if @zoom is none and columns >= 4 {
    every offset in @band.first()..=@band.last() { is_on_screen(result, offset, columns) }
  }

  // Whatever zoom was chosen, and for whichever fighters or screen, no more detail is lost than it
  // takes to show the whole chart.
  claim result.zoom.frames <= @extent(columns).fitting_zoom().frames
  claim result.zoom.columns >= @extent(columns).fitting_zoom().columns

  extent = @extent(columns)
  focus = match @focus {
    :offset => @offset
    :cursor => @cursor()
  }

  fitting = extent.fitting_zoom()
  Axis.new(extent, (@zoom else fitting).no_farther_than(fitting), focus)
}

pub fn App.zoom_in(edit self, columns: Int) { @zoom = @axis(columns).zoom.closer() }

// Stops once the whole chart shows.
pub fn App.zoom_out(edit self, columns: Int) {
  farther = @axis(columns).zoom.farther()
  fitting = @extent(columns).fitting_zoom()
  is_whole = farther.frames >= fitting.frames and farther.columns <= fitting.columns
  @zoom = if is_whole { none } else { farther }
}

pub fn App.zoom_to_fit(edit self) { @zoom = none }
