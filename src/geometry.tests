const staff = Rect { left: 20, bottom: 100, right: 90, top: 110 }
const body = Rect { left: -30, bottom: 0, right: 10, top: 170 }

test "an opponent's front is the side that's nearer" {
  expect body.mirrored(100) == Rect { left: 90, bottom: 0, right: 130, top: 170 }
}

test "areas that only touch make no contact, and one unit closer they do" {
  expect staff.contact(body, 100) is none
  expect staff.contact(body, 99) == Rect { left: 89, bottom: 100, right: 90, top: 110 }
}

test "a strike passes over a body that's just low enough" {
  expect staff.contact(Rect { ..body, top: 100 }, 50) is none
  expect staff.contact(Rect { ..body, top: 101 }, 50) is not none
}

test "a long weapon misses an opponent who is inside its reach" {
  expect staff.contact(body.advanced(60), 50) is none
}

test "an area's reach is just the distances at which it makes contact" {
  target = Rect { ..body, top: each(100, 101, 170) }
  for distance in -20..120 {
    is_in_reach = staff.reach(target) is some(span) and span.has(distance)
    expect is_in_reach == (staff.contact(target, distance) is not none)
  }
}
