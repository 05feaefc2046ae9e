import ./model { Fighter }

const body = Rect { left: -10, bottom: 0, right: 10, top: 100 }
const fist = Rect { left: 10, bottom: 70, right: 40, top: 80 }

fn two_lunges() -> Sequence {
  lunge = Move {
    name: "lunge",
    holds: [
      Hold { frames: 3, pose: Pose { vulnerable: [body] } },
      Hold { frames: 2, step: 25, pose: Pose { strikes: [fist] } },
    ],
  }

  var sequence = Sequence.new("rush", Stance { name: "ready", vulnerable: [body] })
  sequence.play(lunge)
  sequence.play(lunge)
  sequence
}

test "each move begins when and where the last one ended" {
  rush = two_lunges()
  expect rush.length == 10
  expect List.filled_by(12, i => rush.pose_on(i - 1).position)
    == [0, 0, 0, 0, 25, 25, 25, 25, 25, 50, 50, 50]
  expect rush.pose_on(7).vulnerable == [body.advanced(25)] and rush.pose_on(7).strikes.is_empty()
  expect rush.pose_on(8).strikes == [fist.advanced(50)] and rush.pose_on(8).vulnerable.is_empty()
}

test "the fighter waits in the stance, before the sequence and where it ended" {
  expect two_lunges().pose_on(-1000) == Pose { vulnerable: [body] }
  expect two_lunges().pose_on(10) == Pose { position: 50, vulnerable: [body.advanced(50)] }
}

test "a frame knows its move" {
  expect two_lunges().move_on(4)?.start == 0 and two_lunges().move_on(5)?.start == 5
  expect two_lunges().move_on(each(-1, 10)) is none
}

test "a pose lasts until the next change" {
  rush = two_lunges()
  expect rush.next_change(-7) == 0 and rush.next_change(0) == 3 and rush.next_change(9) == 10
  expect rush.next_change(10) is none
}

test "every frame has the model's pose and move" (fighter: Fighter) {
  sequence = fighter.sequence()
  expect sequence.length == fighter.length()
  for frame in -2..fighter.length() + 2 {
    expect sequence.pose_on(frame) == fighter.pose(frame)
    expect sequence.move_on(frame)?.name == fighter.move_frame(frame)?.name
  }
}
