# Sparring Frame Ruler

This is a terminal program for the designers of a martial arts game, who need to know whether a sequence of moves can ever be interrupted. You write your moves in a text file, frame by frame, with rectangles for where a fighter strikes and where they can be hit. The program plays one sequence against a reply at every relative timing, and shows who lands first and where an opening remains.

## A first look
Use a terminal of 80 by 24 or more. Build the program, and start it on the sample:

    stet build
    tmp/main examples/staff.moves

**Find the opening.** The chart sets flowing-staff, on the left, against a jab from 150 centimeters away. It starts at the first opening, and the lower half of the screen has these lines:

```
                      frame 25: right lands ▼
         |-10      |0        |10       |20       |30       |40       |50
                   [thrust      [sweep     [overhead[withd…
···················░░░░░░████░░░░░█████░░░░░░░██████░░░░░░░·····················
                                       ░░░░░██░░░░░
                                       [jab
       -------LLLLLLLLLLLLLLLTLLLLLLLLLRRRRTLLLLLLLL--------
                                       ▲ offset +20
R opening  T trade  L left interrupts  rl hits a waiting fighter  - no hit
Offset +20: an opening. Right lands first on frame 25, during overhead.
1 opening, 2 trades at this distance. Open: +20 to +23. Trade: +10, +24.
```

The top ruler is the left fighter's sequence, and the one below is the right fighter's reply. `█` frames strike, and `░` frames are vulnerable. The *offset* is the frame on which the reply starts, and the band of letters has the outcome of each one. Its four `R`s say that a jab that starts on frames 20 to 23 interrupts the staff.

**Close it.** The sample also has sealed-staff, which adds a twirl before the overhead. Press `1`, `↓` twice and Enter to put it on the left. The jab can now only trade:

```
No opening, 3 trades at this distance. Trade: +10, +20, +29.
```

**See where it's still open.** That answer is for a distance of 150. Press `m` for a map of every distance, in which each row has the band that its distances share. These are some of its lines:

```
▶ 150 to 159 -------LLLLLLLLLLLLLLLTLLLLLLLLLTLLLLLLLLTLLLLLLLL--------
  125 to 149 -------LLLLLTTLLLLLLLLTLLLLLLLLLTLLLLLLLLTLLLLLLLL--------
  120 to 124 rrrrrrrLLLLLTTLLLLLLLLTLLLLLLLLLTLLLLLLLLTLLLLLLLL--------
   81 to 119 rrrrrrrRRRRRRTLLLLLLLLTLLLLLLLLLTLLLLLLLLTLLLLLLLLRRrrrrrr

Open at 11 to 119. Only trades at 120 to 179.
Widest opening: 8 frames, +32 to +39, at distance 36.
No opening, 3 trades at this distance. Trade: +10, +20, +29.
```

So a jab can still interrupt sealed-staff from 11 to 119 centimeters. Press `q` to quit.

## Two limits
- **Fighters pass through each other, so standing close can look safe.** The sample's first chart reads "No opening" at a distance of 10, because the fighters overlap and the jab strikes behind the other one. If your game keeps bodies apart, don't trust the findings where the fighters would have collided.
- **A file that's cut short may still be a valid file,** since the format has no end mark. Cut the sample just after its first `play thrust sweep`, and flowing-staff is charted with 24 frames in place of 40, with no warning. The top line of the screen gives each sequence's length, so you can check it.

## The chart
With no file, the program shows the sample. Options choose the sequences and the distance:

    tmp/main examples/staff.moves --left sealed-staff --right front-kick --distance 120

Both fighters' rectangles on the cursor's frame are drawn above the rulers. Only the first hit decides an offset's letter. Where offsets share a column, it shows whichever of their letters comes first in this table.

| In the band | The first hit |
|-|-|
| `R` | **An opening:** the reply lands first, during the left sequence |
| `T` | A trade: both land on the same frame |
| `L` | The left fighter lands first, during the reply |
| `r` `l` | The right or left fighter lands first, while the other waits in their stance |
| `-` | Nobody lands |

| Keys | |
|-|-|
| `←` `→` | Move the cursor a frame, or ten with Shift. Enter has it follow the first hit again |
| `a` `d` | Slide the reply a frame, or ten with `A` `D` |
| `n` `p` | Go to the next or previous opening that isn't tight |
| `↑` `↓` | Change the distance by 1, or by 10 with Page Up and Page Down |
| `+` `-` `0` | Zoom in, out, or to the whole chart |
| `1` `2` | Choose the left or right sequence, from a list that counts the openings with each |
| `m` | Map the openings at every distance |
| `f` | Read the findings and the rectangles in full |
| `s` `?` `q` | Swap the fighters, show help, quit |
| Ctrl-C | Quit with code 130, even during a long calculation |

A line of findings that's too long for the screen ends in `… f: more`. `f` opens a box with the outcome, the count with its lists, and all of both fighters' rectangles on the cursor's frame. `↑` `↓` and the page keys scroll it. Esc, `f` or `q` closes it, and nothing behind it has changed.

In a `1` or `2` list, while the selected name is cut in its row, it's shown whole below the list. That holds for names up to 150 columns wide.

## Tight openings
A player can't reliably time a reply to one or two frames. With `--window FRAMES`, from 1 to 65535, an opening that has fewer offsets than that is *tight*. So `--window 3` passes over openings of one or two frames, for the whole run. The window is 1 if it's left out, so that none is tight.

Tight openings are left out of the count and the `Open:` list, in the `f` box too, and out of the counts in a `1` or `2` list opened from the chart. The chart passes over them in choosing where to start, and so do its `n` and `p`. If all of a bout's openings are tight, the chart starts at offset 0, and the count reads "Only tight openings", since "No opening" always means that no timing has one.

The band still shows a tight opening as `R`, and you can slide to it and read its outcome. Trades are counted at any width. In the map, the window changes only the line about the selected row.

## The map
The chart answers for one distance, and the map shows whether a sequence can *ever* be interrupted. Its findings give the distances with an opening, then those with a trade but no opening, and then the widest opening. Their last line is about the selected row.

| Keys | |
|-|-|
| `↑` `↓` | Select a farther or nearer row, or go ten rows with Page Up and Page Down |
| `n` `p` | Select the next farther or nearer row with an opening |
| `w` | Select the row with the widest opening |
| Enter | Chart the selected row |
| Esc `m` | Go back to the chart |
| `1` `2` | Choose a sequence, from a list that gives the open distances with each |
| `f` | Read the map's findings in full |
| `s` `?` `q` | As in the chart |

## The file of moves
```
distance 80                   # between the fighters' feet at the start (100 if left out)

stance ready                  # how a fighter waits before and after a sequence
  vulnerable -20 0 40 170     # X Y WIDTH HEIGHT: X is forward from the feet, and Y is up
stance guard                  # nothing is vulnerable, so a reply can wait here for a gap

move jab
  frames 5                    # the rectangles below last for five frames
    vulnerable -20 0 45 170
  frames 2 step 10            # step forward by 10, once, and stay there
    vulnerable -20 0 50 170
    strike 30 100 65 20
  frames 5
    vulnerable -20 0 45 170

sequence one-two from ready
  play jab jab
sequence counter from guard
  play jab
```
Names are single words, and are defined above their uses. `#` starts a comment, so it can't be in a name or right after one. Frames may have any number of rectangles, and those with no `vulnerable` line can't be hit. Lengths are whole 32-bit numbers in your game's units, and one `frames` line counts up to 65,535. The file is UTF-8, and its lines end with LF or CR LF. A file with a mistake is refused, with the line.

A sequence can have several `play` lines, but one is refused if a blank line lies between it and that sequence's previous `play` line. That catches a `sequence` line that was commented out without its moves. It has a limit: with no blank line, the moves still join the sequence above. A blank line has only white space, so a comment isn't one. Blank lines are allowed everywhere else.

## What's proved
The compiler proves these for any moves, at any distance and offset. They're about the answers that the program works out, and not about how it draws them.

- **Moves** are laid end to end as they're given, each moved forward by the steps so far, with the stance before and after.
- **A hit** happens exactly when a striking area overlaps one of the other fighter's vulnerable areas on the same frame. The earliest one decides the outcome, and it's a trade if both land on that frame.
- **The band** has the true outcome of each offset, and no opening or trade lies beyond its ends. Offsets that share a column never hide an opening.
- **The openings** are just the offsets at which the reply lands first and alone during the left sequence. A window leaves out just the tight ones. If there are others, a new chart starts at the first of them, and going to the next or previous skips none.
- **The phrases** "an opening", "No opening", "Only tight openings" and "No opening at any distance" are chosen exactly when they're true, for the outcome, the counts and the first line of the map's findings.
- **The map** covers every distance from 0 up, and has exactly the chart's band at each. Its open distances, those with only trades and its widest opening are right.
- **A swap** mirrors the outcome. In the map, it mirrors each row's band and keeps its distances.
- **The fighters and the distance** are those that the options name. After a change, the band is for the new ones, and each row of a `1` or `2` list is worked out for its own sequence.
- **A file** is never charted once a mistake has been found in it.

The proofs cover calls that return. Arithmetic is checked for overflow at run time, as is the rule that a rectangle has some area. `stet prove --list-claims` lists every claim, including smaller ones about the rulers, the picture and the map's keys.

## What's only tested
Reading a file and finding its mistakes are only tested. So are getting the options and the keys to the proved code, and getting its answers onto the screen, with every other word and number, the picture, the dialogs and Ctrl-C.

- Slow models in src/model.tests, src/chart_model.tests and src/map_model.tests play out generated fighters frame by frame. What's read from a file, what's drawn and what the screen says after each key are compared with them.
- Other tests cover the options, exit codes, messages, colors, and what happens when something doesn't fit the screen.
- Scripts in test/ type into the built program. They follow the example above, chart one-minute sequences and the largest numbers that a file can hold, and press Ctrl-C during long calculations.

`stet prove` checks the proofs, and `stet test --scripts` runs all of these tests. It leaves out slow/interrupt.stet, which takes minutes, and whose first lines say how to run it.
