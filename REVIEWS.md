# Reviews

## 2027-01-08, at 8abf767
**No bug was found.**

### What was tried
All of this was typed into the built program, on a terminal.
- The eight cases of the ticket for `--window`, odd values for it, and openings of 65,534 and 65,535 offsets with the largest window.
- 120 generated files, with windows from 1 to 6 and 90 random keys each. The band, the outcome, the counts and lists, the map's selected row and distances, and the `1` and `2` lists matched a frame-by-frame model written for this review. The same keys typed all at once ended on the same screen.
- 500 random keys with `--window 1`, beside the build from before there was a window. Every screen had the same text.
- Files with CR LF and a byte order mark, tabs, UTF-16, odd spaces, their contents twice, and names that are keywords, are in Japanese or hold an escape code. Also a file cut short, one reached through a link and replaced while it was open, and a pipe.
- Resizing from 1 by 1 to 500 by 200 in the chart, the map and each dialog. Ctrl-C in a dialog, and three signals.
- A list of 1,202 sequences, sequences of a minute, and lengths a million times larger.

### For the owner to decide
None of these is counted as a bug, but each could hurt a user.
1. **A file that's cut short can be charted with no warning.** Cut the sample just after its first `play thrust sweep`, and flowing-staff is charted with 24 frames in place of 40. What's left is a valid file, since the format has no end mark.
2. **A window can make two long names look the same in a list.** Add `monk_staff_heavy_overhead_counter_charged_level_1` and `…_2` to the sample, each playing jab from guard, and press `2` at 80 columns. Both names are whole. With `--window 5`, "Only tight openings" takes more room, and both read `monk_staff_heavy_overhead_counter_charged_le…`. This bears on question 1 in NOTES.md.
3. **The map calls a distance open even if all its openings are tight.** With `--window 7`, the sample's map says `Open at 11 to 174`, though every opening beyond 55 is tight. With `--window 9`, `m`, `w` and Enter start the chart at offset 0, away from the opening at +27 that was asked for. The ticket asks for both.
4. **Some findings can't be read at 80 columns.** `--left jab --right flowing-staff --distance 100` counts three trades and has no room to list any, and no key goes to a trade. The map's distances are cut in the same way, as is a fighter's list after eight rectangles. Each ends in `…`, as NOTES.md says.
5. **Very long sequences hold up every key, even Ctrl-C.** With 14,400 frames that all strike out of reach, the chart took 21 s, and Ctrl-C after `↑` waited 21 s more. A map of 1,800 leaping frames took 8 s. NOTES.md gives such times.

## 2027-01-08, a second look, at 9c41b82
**One minor bug was found,** in the lists beside the picture. No outcome or opening was seen to be wrong.

### Bug 1: with four-digit lengths, a fighter's list holds only four whole rectangles
Chart this file, whose lengths are in millimeters, on a terminal of 80 by 24.
```
distance 1500
stance guard
move jab
  frames 12
    strike 300 1000 650 200
    vulnerable -200 1000 400 150
    vulnerable -200 1150 400 150
    vulnerable -200 1300 400 150
    vulnerable -100 1450 240 300
sequence jab from guard
  play jab
```
**The right answer** has all four edges of each of the five rectangles. NOTES.md says that the lists "have exact edges", that they "need 69 columns", and that "At 24 rows, a fighter's list holds eight rectangles". README.md allows any units. The picture is rounded, so the exact edges are nowhere else on the screen.

**The program** leaves out the bottom and top of the third and fifth rectangles, in both lists. This is the left one:
```
jab 1/12
█ x 300..950 y
1000..1200
░ x -200..200 y
1000..1150
░ x -200..200 y       …
░ x -200..200 y
1300..1450
░ x -100..140 y       …
```
Edges are still lost at 100 by 24, but not at 108 by 24 or 80 by 26. With eight such rectangles at 80 by 24, none has its bottom or top, not even the strike. It can happen in centimeters too: of eight rectangles from `vulnerable -20 0 40 20` up to `vulnerable -20 140 40 20`, at distance 1000, the right list cuts three. Each cut is marked with `…`.

### What was tried
All of this was typed into the built program, on a terminal, and is what the first review doesn't list.
- 1,200 random keys, at five widths from 80 to 131. After each, the picture's `X` agreed with the cursor's caption, and the arrows for a hit or an opening pointed at a strike or an `R`. In the runs with ASCII names, `X` also agreed with the listed edges.
- After each of those keys, something that should change nothing: two swaps in the chart or the map, a visit to the map, the help or a list, or a repaint with Ctrl-L. The screen's text was always the same, with double-width names too.
- The mouse, a paste, other terminals' key codes and replies, and bytes that aren't UTF-8. Ctrl-Z with a resize before `fg`, a closed terminal, redirected streams and `NO_COLOR`.
- Odd file names, a folder, an empty file, and the edges of `--distance`. Sequences named like options, or with arrows, emoji, Arabic or invisible characters.
- Fighters with up to 13 rectangles, in several units. Files of 100 sequences, with 15 to 19 new rectangles on every frame.

### For the owner to decide
These follow the five above, and aren't counted as bugs.

6. **Standing close can look safe because the fighters pass through each other.** In the sample, offset +20 is an opening at distance 150. At 50, the staff fighter has walked into the other, and it reads "nobody lands". At 10 there's "No opening at this distance." NOTES.md gives the rule, but nothing on the screen warns a designer whose game keeps bodies apart.
7. **Commenting out just a `sequence` line changes the sequence above it.** Put `#` before `sequence jab from guard` in the sample. Its `play jab` joins flowing-staff, across the blank line, and that's charted with 52 frames in place of 40, with no warning.
8. **A large roster makes the map's list slow, as in 5 above.** With 100 of those detailed sequences, of 600 frames each, `2` took 24 to 33 s in the map, and under 2 s in the chart. At 120 frames each, it took 0.9 s in the map.
