// Runs the built program on very long sequences, and on the largest numbers that a file can hold.
import ./driver

// A minute at 60 frames a second, with a new pose on every frame. Nobody is in reach, so no search
// ends early.
fn a_minute_each() -> Text {
  body = "vulnerable -20 0 40 140\nvulnerable -10 140 24 30\n"
  var text = "distance 200\nstance ready\n{body}move swing\n"
  for frame in 0..20 {
    text.add("frames 1\n{body}")
    if frame >= 15 { text.add("strike 20 {100 + frame} 50 10\n") }
  }

  text + "sequence long from ready\nplay{" swing".repeat(180)}\n"
}

// The same in tiny units, with a step on every frame, which gives the map thousands of rows.
fn a_minute_of_walking() -> Text {
  body = "vulnerable -20000000 0 40000000 140000000\n"
  var text = "stance ready\n{body}move swing\n"
  for frame in 0..20 {
    text.add("frames 1 step 2000000\n{body}")
    if frame >= 15 { text.add("strike 20000000 100000000 50000000 10000000\n") }
  }

  text + "sequence long from ready\nplay{" swing".repeat(180)}\n"
}

// The reply strikes on one frame, and the other fighter can be hit on just one, so there's one
// opening among 196,609 offsets.
const largest_numbers = """
  distance 2147483647
  stance guard
  move slip
    frames 65535 step -2147483647
    frames 1 step 2147483647
      vulnerable -2147483648 -2147483648 2147483647 2147483647
    frames 65535
  move lunge
    frames 65535
    frames 1
    frames 1 step 2147483647
      strike 0 -2147483648 2147483647 2147483647
  sequence slip from guard
    play slip
  sequence lunge from guard
    play lunge
  """

// The reply strikes on one frame. The other fighter can be hit for one frame fewer than the largest
// window, and later for just as many.
const largest_window = """
  distance 0
  stance guard
  move sway
    frames 65534
      vulnerable -1 0 2 1
    frames 1
    frames 65535
      vulnerable -1 0 2 1
  move tap
    frames 1
      strike -1 0 2 1
  sequence sway from guard
    play sway
  sequence tap from guard
    play tap
  """

fn main() {
  driver.play(a_minute_each(), [
    ("", "No opening at this distance."),
    ("", "Left: long, 3,600 frames"),
    ("D", "Offset +10: nobody lands."),
    ("s", "Offset -10: nobody lands."),
    ("m", "Open at 1 to 89."),
  ])

  driver.play(a_minute_of_walking(), [
    ("", "Left: long, 3,600 frames"),
    ("m", "Open at 34000001 to 14479999999. Only trades at 14480000000 to 14489999999."),
  ])

  driver.play(largest_numbers, [
    ("", "1 opening at this distance. Open: -1."),
    ("++++++++++++++++++++d", "Offset 0: nobody lands."),
    ("n", "Offset -1: an opening. Right lands first on frame 65535, during slip."),
    ("f", "░ x -2147483648..-1 y -2147483648..-1"),
    ("fm", "Open at 0 to 4294967292."),
    ("f", "│ Open at 0 to 4294967292."),
    ("f", "every distance"),
  ])

  driver.play(largest_numbers, [("", "Only tight openings at this distance.")], window: 2)
  driver.play(
    largest_window,
    [
      ("", "1 opening at this distance. Open: +65535 to +131069."),
      ("aa", "Offset +65533: an opening."),
      ("p", "Offset +65535: an opening."),
      ("2", "At this distance"),
      ("\rm", "Widest opening: 65,535 frames, +65535 to +131069, at distance 0."),
    ],
    window: 65_535,
  )
}
