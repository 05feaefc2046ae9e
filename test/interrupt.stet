// Presses Ctrl-C while the built program is busy. Tests in src/ can't, since their time is
// simulated, and a calculation takes none.
import ./driver

const up = "\x1b[A"

// The first chart is quick, since every search ends at once. None ends early at the next distance,
// in the map, or against the other sequence in a list.
fn just_in_reach() -> Text {
  body = "vulnerable -20 0 40 170\n"
  var text = "distance 114\nstance ready\n{body}stance guard\n"
    + "move poke\nframes 1\n{body}strike 30 100 65 20\nmove feint\nframes 1\nstrike 0 0 1 1\n"
  for name in ["long", "reply"] {
    text.add("sequence {name} from ready\n{"play poke\n".repeat(14_400)}")
  }

  text + "sequence feints from guard\n{"play feint\n".repeat(14_400)}"
}

// Nobody strikes, so the band is quick. It's the picture of the second frame that takes long.
fn slow_to_draw() -> Text {
  "distance 0\nstance guard\nmove swell\nframes 1\nframes 1\n"
    + "vulnerable -1 0 2 1\n".repeat(20_000)
    + "sequence swell from guard\nplay swell\n"
}

fn main() {
  // The last few have a q that's still waiting, and an Esc or a sequence that isn't finished.
  for keys in [
    "",
    up,
    "\x1b[5~",
    "m",
    "1",
    "2",
    "{up}sdm2q",
    "{up}\x1b",
    "{up}\x1b[1;",
    "{up}\x1bP",
  ] {
    driver.interrupt(just_in_reach(), keys)
  }

  // This is more than a terminal holds for a program that isn't reading.
  driver.interrupt(just_in_reach(), up + "d".repeat(100_000))
  driver.interrupt(slow_to_draw(), "\x1b[C")
}
