# Sparring Frame Ruler

A full-screen terminal chart of two martial arts move sequences. For every relative timing, it shows who lands first and where an opening remains.

```
          frame 25: right lands ▼
      |0        |10       |20       |30       |40
      [thrust      [sweep     [overhead[withd…
······░░░░░░████░░░░░█████░░░░░░░██████░░░░░░░······
                          ░░░░░██░░░░░
                          [jab
-LLLLLLLLLLLLLLLTLLLLLLLLLRRRRTLLLLLLLL--------
                          ▲ offset +20
```

The top ruler is the left fighter's sequence, and the one below is the right fighter's reply. `█` frames strike, and `░` frames are vulnerable. The *offset* is the frame on which the reply starts, and the colored band has the outcome of each one. Both fighters' rectangles on the cursor's frame are drawn above the rulers.

| In the band | The first hit |
|-|-|
| `R` | **An opening:** the reply lands first, during the left sequence |
| `T` | A trade: both land on the same frame |
| `L` | The left fighter lands first, during the reply |
| `r` `l` | The right or left fighter lands first, while the other waits in their stance |
| `-` | Nobody lands |

## Running it
Build it with `stet build`, and use a terminal of 80 by 24 or more.

    tmp/main                       # shows the sample
    tmp/main examples/staff.moves --left sealed-staff --right front-kick --distance 120
    tmp/main --window 3            # passes over openings of one or two frames

| Keys | |
|-|-|
| `←` `→` | Move the cursor a frame, or ten with Shift. Enter has it follow the first hit again |
| `a` `d` | Slide the reply a frame, or ten with `A` `D` |
| `n` `p` | Go to the next or previous opening that isn't tight |
| `↑` `↓` | Change the distance by 1, or by 10 with Page Up and Page Down |
| `+` `-` `0` | Zoom in, out, or to the whole chart |
| `1` `2` | Choose the left or right sequence, from a list that counts the openings with each |
| `m` | Map the openings at every distance |
| `f` | Read the findings and the rectangles in full |
| `s` `?` `q` | Swap the fighters, show help, quit |
| Ctrl-C | Quit with code 130, even during a long calculation |

A line of findings that's too long for the screen ends in `… f: more`. `f` opens a box with the outcome, the count with its lists, and all of both fighters' rectangles on the cursor's frame. `↑` `↓` and the page keys scroll it. Esc, `f` or `q` closes it, and nothing behind it has changed.

In a `1` or `2` list, while the selected name is cut in its row, it's shown whole below the list. That holds for names up to 150 columns wide.

## Tight openings
A player can't reliably time a reply to one or two frames. With `--window FRAMES`, from 1 to 65535, an opening that has fewer offsets than that is *tight*. The window is 1 if it's left out, so that none is.

Tight openings are left out of the count and the `Open:` list, in the `f` box too, and out of the counts in a `1` or `2` list opened from the chart. The chart passes over them in choosing where to start, and so do its `n` and `p`. If all of a bout's openings are tight, the chart starts at offset 0, and the count reads "Only tight openings", since "No opening" always means that no timing has one.

The band still shows a tight opening as `R`, and you can slide to it and read its outcome. Trades are counted at any width. In the map, the window changes only the line about the selected row.

## The map
The chart answers for one distance. To see whether a sequence can *ever* be interrupted, press `m`. Each row has the band that its distances share. This is part of sealed-staff against front-kick:

```
    distance offset
             |-20      |-10      |0        |10       |20       |30       |40
  175 to 184 -------LLLLLLLLLTTTLLLLLLLLLLLLLLLLLLLLLTRRRRRTLLLLLLLLLLL--------
▶ 160 to 174 -------LLLLLLLLLTTTLLLLLLLLLLLLLLLLLLLLLLLLLLLLLLLLLLLLLLL--------
  155 to 159 rrrrrrrrrrrrLLLLTTTLLLLLLLLLLLLLLLLLLLLLLLLLLLLLLLLLLLLLLL--------
   61 to 154 rrrrrrrrrrrrRRRRRRTLLLLLLLLLLLLLLLLLLLLLLLLLLLLLLLLLLLLLLLrrrrrrrr

Open at 46 to 154, 175 to 209. Only trades at 155 to 174, 210 to 214.
Widest opening: 8 frames, -10 to -3, at distance 46.
No opening, 1 trade at this distance. Trade: -4 to -2.
```

The last line is about the selected row.

| Keys | |
|-|-|
| `↑` `↓` | Select a farther or nearer row, or go ten rows with Page Up and Page Down |
| `n` `p` | Select the next farther or nearer row with an opening |
| `w` | Select the row with the widest opening |
| Enter | Chart the selected row |
| Esc `m` | Go back to the chart |
| `1` `2` | Choose a sequence, from a list that gives the open distances with each |
| `f` | Read the map's findings in full |
| `s` `?` `q` | As in the chart |

## The file of moves
```
distance 80                   # between the fighters' feet at the start (100 if left out)

stance ready                  # how a fighter waits before and after a sequence
  vulnerable -20 0 40 170     # X Y WIDTH HEIGHT: X is forward from the feet, and Y is up
stance guard                  # nothing is vulnerable, so a reply can wait here for a gap

move jab
  frames 5                    # the rectangles below last for five frames
    vulnerable -20 0 45 170
  frames 2 step 10            # step forward by 10, once, and stay there
    vulnerable -20 0 50 170
    strike 30 100 65 20
  frames 5
    vulnerable -20 0 45 170

sequence one-two from ready
  play jab jab
sequence counter from guard
  play jab
```
Names are single words, and are defined above their uses. `#` starts a comment, so it can't be in a name or right after one. Frames may have any number of rectangles, and those with no `vulnerable` line can't be hit. Lengths are whole 32-bit numbers in your game's units, and one `frames` line counts up to 65,535. The file is UTF-8, and its lines end with LF or CR LF. A file with a mistake is refused, with the line.

A sequence can have several `play` lines, but one is refused if a blank line lies between it and that sequence's previous `play` line. That catches a `sequence` line that was commented out without its moves. It has a limit: with no blank line, the moves still join the sequence above. A blank line has only white space, so a comment isn't one. Blank lines are allowed everywhere else.

## What's proved
These hold for any moves, at any distance and offset. They're about the answers that the program works out. Getting the file, the options and the keys to that code, and its answers onto the screen, is only tested. So is every word and number on the screen, apart from the phrases quoted here.

Hits:
- Moves are laid end to end as they're given. Each `frames` block keeps its length and its rectangles, moved forward by all the steps so far, and the fighter waits in the stance before and after.
- A fighter lands on a frame exactly when one of their striking areas shares some area with one of the other's vulnerable areas on that frame.
- The earliest such frame decides the outcome. It's a trade if both land on it, and a miss only if nobody ever lands.
- Swapping the fighters mirrors the outcome.

Openings:
- Each offset in the band has its true outcome, whatever the window, and no opening or trade lies beyond the band's ends.
- The openings hold every offset at which the reply lands first and alone during the left sequence, and no others. They're in order, and neighboring offsets are one opening.
- A window leaves out just the tight openings, and keeps the rest whole and in order. A window of 1 leaves out none.
- A count reads "No opening" exactly when there's none, not even a tight one. It reads "Only tight openings" exactly when there are some and all are tight.
- The chosen offset is called "an opening" exactly when it is one.

The chart:
- Once a mistake has been found in a file, nothing is charted. Finding the mistakes is only tested.
- The chart starts with the sequences and the distance that `--left`, `--right` and `--distance` name, if they're given.
- After a swap, or a change of fighter or distance, the band is for the new fighters and distance, and the window is the same.
- If there's an opening that isn't tight, a new chart starts at the first one. Going to the next or previous lands in such an opening and skips none, even when it goes around. That it lands at the opening's start is only tested, as is what happens when there's none.
- Offsets that share a column get the first outcome that any of them has, in the order of the table of letters above. So sharing never hides an opening, or passes off a hit as a miss.
- Zoomed out to the whole chart, on four columns or more, every offset in the band has a column.
- A ruler classes each frame by its rectangles as striking, vulnerable or unable to be hit. Frames that share a column count as striking exactly when one of them is.
- The picture is made from both fighters' rectangles for its frame, and its hits cover just the area where a strike lies on the other's vulnerable area.
- Each row of a `1` or `2` list is worked out with its own sequence on that side, against the same opponent. In a list opened from the map, a row reads "Open at" exactly when some distance has an opening. Choosing between its other two wordings is only tested.

The map, where tight openings count like any other:
- The rows cover every distance from 0 up, in order and with no overlap. At each of its distances, a row has exactly the chart's band, and neighboring rows have different bands.
- The open distances are just those with an opening, and those with only trades are just those with a trade and no opening. Each list is in order, with neighbors joined. The findings begin "No opening at any distance" exactly when that's true.
- The widest opening is real, no distance has a wider one, and ties go to the nearest distance and then the earliest offset.
- Swapping the fighters keeps each row's distances, and mirrors its band.
- A new map selects the row that holds the chart's distance. Going to the next or previous row with an opening reaches one if there's any, and skips none, even when it goes around.
- Charting a row uses the map's fighters and one of that row's distances.
- If there's room for any row, the selected one is in sight. Given four columns or more for the band, every offset has a column.

The proofs cover calls that return. Arithmetic is checked for overflow at run time, as is the rule that a rectangle has some area.

## What's only tested
Slow models in src/model.tests, src/chart_model.tests and src/map_model.tests check most of what the proofs leave out, on generated fighters:
- **Reading a file.** Written files give every frame the model's pose and move, and a bad line put anywhere is refused with its number. So is a `play` line that a blank line parts from the one above, and no other blank line or comment changes anything.
- **Drawing.** The band's letters, the rulers' marks, the names of moves and every cell of the picture are compared at several sizes.
- **Keys and words.** After each of the chart's keys, the outcome, the lists of openings and trades, the cursor and both fighters' lists are the model's. So are the counts in the `1` and `2` lists. These are compared with and without a window, as are the map's findings.
- **The map.** Its labels and letters are compared at several widths. After each of its keys, the selected row and the findings are the model's, and so is the chart that Enter or `m` returns to. So are the distances in its `1` and `2` lists.
- **What doesn't fit.** On screens of 30 to 90 columns, each line of findings is whole or ends in `… f: more`, and scrolling the `f` box gives all of the model's words.

Other generated tests check that the lists beside the picture keep their rectangles whole while the picture stays in place, that a selected name of any width up to 150 can be read, and that keys typed at a busy program all arrive in order.

Examples cover the options, exit codes, messages for mistakes, colors, help, the zoom's steps, scrolling, and how the parts are put together on the screen. Scripts in test/ have the built program chart and map the sample, one-minute sequences in small and large numbers, the largest numbers that a file can hold, and the largest window. Another reads `--help`, and another presses Ctrl-C while a band, a map, a list or the picture is being worked out. slow/interrupt.stet does that after a swap too. It takes minutes, so the gate leaves it out, and its first lines say how to run it.
