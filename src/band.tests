import ./model { Fighter, Gap, bout_of, play_out, poke, pokes }

test "a reply from a guard finds the gap between two strikes" {
  band = Band.new(pokes())
  expect band.openings() == [
    Stretch { first: -3, last: -1 },
    Stretch { first: 5, last: 8 },
    Stretch { first: 14, last: 14 },
  ]
  expect band.stretches(:trade) == [Stretch { first: 0, last: 0 }, Stretch { first: 9, last: 9 }]
  expect band.verdict(10) is :left_interrupts
}

test "a reply that lands before the sequence or after it isn't an opening" {
  expect Band.new(pokes()).verdict(each(-9, -4, 15, 18)) is :right_hits_stance
}

test "a reply that's out of reach has no opening" {
  band = Band.new(Bout { left: poke(90), right: poke(60), distance: 70 })
  expect band.openings().is_empty()
  expect band.verdict(4) is :left_hits_stance and band.verdict(3) is :left_interrupts
}

test "offsets that share a column show an opening first, and then a trade" {
  band = Band.new(pokes())
  expect band.summary(10, 17) == :opening and band.summary(9, 13) == :trade
  expect band.summary(19, 30) is none
}

test "the openings are those that the model plays out" (left: Fighter, right: Fighter, gap: Gap) {
  openings = Band.new(bout_of(left, right, gap)).openings()
  for offset in -right.length() - 3..=left.length() + 3 {
    is_real =
      play_out(left, right, gap, offset) is :right_first(frame) and 0 <= frame < left.length()
    expect openings.any(stretch => stretch.first <= offset <= stretch.last) == is_real
  }
}

table mirror(verdict: Verdict) -> Verdict {
  :opening           => :left_interrupts
  :left_interrupts   => :opening
  :left_hits_stance  => :right_hits_stance
  :right_hits_stance => :left_hits_stance
  :trade             => :trade
  :miss              => :miss
}

test "swapping the fighters mirrors the band" (left: Fighter, right: Fighter, gap: Gap) {
  band = Band.new(bout_of(left, right, gap))
  swapped = Band.new(band.bout.swapped())
  expect swapped.first() == -band.last() and swapped.last() == -band.first()
  for offset in band.first()..=band.last() {
    expect swapped.verdict(-offset) == mirror(band.verdict(offset))
  }
}

test "an opening that's exactly as wide as the window isn't tight" {
  band = Band.new(pokes())
  expect band.wide_openings(1) == band.openings()
  expect band.wide_openings(3) == [Stretch { first: -3, last: -1 }, Stretch { first: 5, last: 8 }]
  expect band.wide_openings(4) == [Stretch { first: 5, last: 8 }]
  expect band.wide_openings(5).is_empty()
}
