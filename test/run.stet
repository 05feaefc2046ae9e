// Runs the built program on the sample. Whole screens are tested in src/, with no terminal.
import ./driver

const sample: Str = embed "../examples/staff.moves"

fn main() {
  // This is the first look in README.md.
  driver.play(sample, [
    ("", "1 opening, 2 trades at this distance. Open: +20 to +23. Trade: +10, +24."),
    ("1\x1b[B\x1b[B\r", "No opening, 3 trades at this distance. Trade: +10, +20, +29."),
    ("m", "Open at 11 to 119. Only trades at 120 to 179."),
    ("", "Widest opening: 8 frames, +32 to +39, at distance 36."),
  ])

  driver.play(sample, [
    ("", "Offset +20: an opening. Right lands first on frame 25, during overhead."),
    ("s", "Offset -20: left lands first on frame 5, during overhead."),
    ("s1\x1b[B\x1b[B\r", "No opening, 3 trades at this distance."),
    ("m2", "Open at 46 to 154, 175 to 209"),
    ("\x1b[B\x1b[B\r", "Widest opening: 8 frames, -10 to -3, at distance 46."),
    ("n\r", "Offset +21: an opening. Right lands first on frame 29, during overhead."),
  ])
}
