import ./model { Fighter, Gap, bout_of, play_out, poke }

test "the earlier of two equal strikes lands first, and a tie is a trade" {
  bout = Bout { left: poke(60), right: poke(60), distance: 50 }
  expect bout.outcome(1) == :left_first(3)
  expect bout.outcome(0) == :trade(3)
  expect bout.outcome(-1) == :right_first(2)
}

test "reach beats speed, until both are out of range" {
  expect Bout { left: poke(90), right: poke(60), distance: 70 }.outcome(-2) == :left_first(3)
  expect Bout { left: poke(90), right: poke(60), distance: 99 }.outcome(-2) == :left_first(3)
  expect Bout { left: poke(90), right: poke(60), distance: 100 }.outcome(-2) == :miss
}

test "a strike has to be out on the same frame as the vulnerable area" {
  bout = Bout { left: poke(60), right: poke(60, is_exposed: false), distance: 50 }
  expect bout.outcome(4) == :left_first(4)
  expect bout.outcome(5) == :right_first(8)
}

test "a fighter who waits in the open is hit, however late the reply" {
  expect Bout { left: poke(60), right: poke(60), distance: 50 }.outcome(1 << 40) == :left_first(3)
}

test "every offset matches the model" (left: Fighter, right: Fighter, distance: Gap) {
  bout = bout_of(left, right, distance)
  for offset in -right.length() - 2..=left.length() + 2 {
    expect bout.outcome(offset) == play_out(left, right, distance, offset)
  }
}
