// Runs the built program on the sample. Whole screens are tested in src/, with no terminal.
import ./driver

const sample: Str = embed "../examples/staff.moves"

fn main() {
  driver.play(sample, [
    ("", "Offset +20: an opening. Right lands first on frame 25, during overhead."),
    ("s", "Offset -20: left lands first on frame 5, during overhead."),
    ("s1\x1b[B\x1b[B\r", "No opening, 3 trades at this distance."),
    ("m2", "Open at 46 to 154, 175 to 209"),
    ("\x1b[B\x1b[B\r", "Widest opening: 8 frames, -10 to -3, at distance 46."),
    ("n\r", "Offset +21: an opening. Right lands first on frame 29, during overhead."),
  ])
}
