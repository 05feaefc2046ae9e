// Rectangles, in the game's own units of length. x runs the way that a fighter faces, and y runs up
// from the floor.

// Includes its left and bottom edges but not the other two, so two that only touch don't overlap.
pub data Rect { left: Int, bottom: Int, right: Int, top: Int } where left < right and bottom < top

// Whether the unit square at (x, y) is inside the rectangle.
pub spec fn covers(rect: Rect, x: Int, y: Int) -> Bool {
  rect.left <= x < rect.right and rect.bottom <= y < rect.top
}

pub spec fn any_covers(areas: [Rect], x: Int, y: Int) -> Bool {
  any area in areas { covers(area, x, y) }
}

// Whether the areas of two fighters who face each other share the unit square at the first one's
// (x, y).
pub spec fn share(own: Rect, other: Rect, distance: Int, x: Int, y: Int) -> Bool {
  covers(own, x, y) and covers(other, distance - 1 - x, y)
}

pub fn Rect.advanced(self, length: Int) -> Rect {
  Rect { ..self, left: @left + length, right: @right + length }
}

// Returns the rectangle as it's seen by an opponent who faces its owner from `distance` away.
pub fn Rect.mirrored(self, distance: Int) -> Rect {
  Rect { ..self, left: distance - @right, right: distance - @left }
}

// Returns the smallest rectangle that holds both.
pub fn Rect.union(self, other: Rect) -> Rect {
  Rect {
    left: min(@left, other.left),
    bottom: min(@bottom, other.bottom),
    right: max(@right, other.right),
    top: max(@top, other.top),
  }
}

pub fn Rect.intersection(self, other: Rect) -> Rect? {
  left = max(@left, other.left)
  bottom = max(@bottom, other.bottom)
  right = min(@right, other.right)
  top = min(@top, other.top)
  if left < right and bottom < top { Rect { left, bottom, right, top } } else { none }
}

// Returns where this area overlaps one of an opponent who faces its owner from `distance` away.
pub fn Rect.contact(self, other: Rect, distance: Int) -> Rect? {
  claim every x: Int, y: Int {
    share(self, other, distance, x, y) == (result is some(shared) and covers(shared, x, y))
  }

  @intersection(other.mirrored(distance))
}

// The distances from `nearest` to `farthest`, including both.
pub data Span { nearest: Int, farthest: Int }

// The `farthest` of a span that has no end.
pub const endless = Int.max_value()

pub spec fn includes(span: Span, distance: Int) -> Bool {
  span.nearest <= distance <= span.farthest
}

pub spec fn overlap(own: Rect, other: Rect, distance: Int) -> Bool {
  any x: Int, y: Int { share(own, other, distance, x, y) }
}

pub fn Span.has(self, distance: Int) -> Bool { @nearest <= distance <= @farthest }

// Returns the distances from which this area overlaps one of an opponent who faces its owner.
pub fn Rect.reach(self, other: Rect) -> Span? {
  claim every distance: Int {
    (result is some(span) and includes(span, distance)) == overlap(self, other, distance)
  }

  prove every distance: Int {
    if @bottom < other.top
        and other.bottom < @top
        and @left + other.left < distance < @right + other.right {
      share(self, other, distance, max(@left, distance - other.right), max(@bottom, other.bottom))
    }
  }

  if @top <= other.bottom or other.top <= @bottom { return none }
  Span { nearest: @left + other.left + 1, farthest: @right + other.right - 1 }
}
