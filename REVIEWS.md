# Reviews

## 2027-01-08, at 8abf767
**No bug was found.**

### What was tried
All of this was typed into the built program, on a terminal.
- The eight cases of the ticket for `--window`, odd values for it, and openings of 65,534 and 65,535 offsets with the largest window.
- 120 generated files, with windows from 1 to 6 and 90 random keys each. The band, the outcome, the counts and lists, the map's selected row and distances, and the `1` and `2` lists matched a frame-by-frame model written for this review. The same keys typed all at once ended on the same screen.
- 500 random keys with `--window 1`, beside the build from before there was a window. Every screen had the same text.
- Files with CR LF and a byte order mark, tabs, UTF-16, odd spaces, their contents twice, and names that are keywords, are in Japanese or hold an escape code. Also a file cut short, one reached through a link and replaced while it was open, and a pipe.
- Resizing from 1 by 1 to 500 by 200 in the chart, the map and each dialog. Ctrl-C in a dialog, and three signals.
- A list of 1,202 sequences, sequences of a minute, and lengths a million times larger.

### For the owner to decide
None of these is counted as a bug, but each could hurt a user.
1. **A file that's cut short can be charted with no warning.** Cut the sample just after its first `play thrust sweep`, and flowing-staff is charted with 24 frames in place of 40. What's left is a valid file, since the format has no end mark.
2. **A window can make two long names look the same in a list.** Add `monk_staff_heavy_overhead_counter_charged_level_1` and `…_2` to the sample, each playing jab from guard, and press `2` at 80 columns. Both names are whole. With `--window 5`, "Only tight openings" takes more room, and both read `monk_staff_heavy_overhead_counter_charged_le…`. This bears on question 1 in NOTES.md.
3. **The map calls a distance open even if all its openings are tight.** With `--window 7`, the sample's map says `Open at 11 to 174`, though every opening beyond 55 is tight. With `--window 9`, `m`, `w` and Enter start the chart at offset 0, away from the opening at +27 that was asked for. The ticket asks for both.
4. **Some findings can't be read at 80 columns.** `--left jab --right flowing-staff --distance 100` counts three trades and has no room to list any, and no key goes to a trade. The map's distances are cut in the same way, as is a fighter's list after eight rectangles. Each ends in `…`, as NOTES.md says.
5. **Very long sequences hold up every key, even Ctrl-C.** With 14,400 frames that all strike out of reach, the chart took 21 s, and Ctrl-C after `↑` waited 21 s more. A map of 1,800 leaping frames took 8 s. NOTES.md gives such times.
