// Presses Ctrl-C after each key that charts two long sequences again. Every run has to wait for
// its first chart, so this takes minutes: PROGRAM=tmp/main stet run slow/interrupt.stet
import /test/driver

fn main() {
  moves = "distance 1000\nstance ready\n"
    + "move poke\nframes 1\nvulnerable -20 0 40 170\nstrike 30 100 65 20\n"
    + "sequence long from ready\n{"play poke\n".repeat(14_400)}"
  for keys in ["\x1b[A", "s", "m", "2", "\x1b[Adsq"] { driver.interrupt(moves, keys) }
}
