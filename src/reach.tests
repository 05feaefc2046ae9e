import ./model { Fighter, Small, beyond_reach, paint, poke }

test "a poke lands from where it starts to overlap the body until it only touches" {
  var reach = Reach.new(poke(60), poke(60), 0)
  expect reach.first_hit(0) == FirstHit { frame: none, farthest: 0 }
  expect reach.first_hit(1) == FirstHit { frame: 3, farthest: 69 }
  expect reach.first_hit(70) == FirstHit { frame: none, farthest: endless }
}

fn painted_first_hit(attacker: Fighter, defender: Fighter, distance: Int, lag: Int) -> Int? {
  for frame in 0..attacker.length() {
    target = paint(defender, frame - lag, distance, false)
    if paint(attacker, frame, 0, true).strikes.has_any(target.vulnerable) { return frame }
  }

  none
}

test "each answer is the model's, as far as it says, however many distances are passed over" (
  attacker: Fighter,
  defender: Fighter,
  lag: Small,
) {
  expected = List.filled_by(
    beyond_reach + 1,
    distance => painted_first_hit(attacker, defender, distance, lag),
  )
  for stride in 1..=4 {
    var reach = Reach.new(attacker.sequence(), defender.sequence(), lag)
    for distance in 0..=beyond_reach by stride {
      hit = reach.first_hit(distance)
      expect hit.farthest >= distance
      for same in distance..=min(hit.farthest, beyond_reach) { expect hit.frame == expected[same] }
    }
  }
}
