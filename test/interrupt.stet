// Presses Ctrl-C while the built program is busy. Tests in src/ can't, since their time is
// simulated, and a calculation takes none.
import ./driver

// Every search ends at once at this distance, and none ends early at the next.
fn just_in_reach() -> Text {
  "distance 114\nstance ready\nvulnerable -20 0 40 170\n"
    + "move poke\nframes 1\nvulnerable -20 0 40 170\nstrike 30 100 65 20\n"
    + "sequence long from ready\n{"play poke\n".repeat(14_400)}"
}

fn main() { driver.interrupt(just_in_reach(), "\x1b[A") }
