# Notes

## Open questions
SPEC.md is silent on these, so each has an answer for now.

- **What does a fighter do before and after a sequence?** They stand in a stance that the sequence names, and can be hit there. A stance with no vulnerable area acts as a guard, which is how to look for gaps late in a sequence.
- **Is it an opening if the reply lands before the sequence starts, or after it ends?** No, since nothing is interrupted. The band still shows that the reply lands first.
- **Is a trade an opening?** No, since the reply isn't first. Trades are listed beside the openings, because the sequence is hit in them too.
- **Do rectangles that only touch overlap?** No. They have to share some area.
- **How long can a sequence be?** There's no limit, but the time to chart grows with the square of the length. With a strike on every frame and nobody in reach, two sequences of 600 frames take 0.03 s, of 3,600 about 1 s, and of 14,400 about 20 s. That's paid again for each swap, change of distance and row of the `1` and `2` lists, and keys wait meanwhile, even Ctrl-C. The alternatives are to refuse long sequences, or to chart in the background.
- **What if the findings don't fit the screen?** They end in `…`. At 80 columns, the line below the chart has both counts but only two or three openings, and the trades come after those. `n` and `p` reach every opening, but no key goes to a trade. At 24 rows, a fighter's list holds eight rectangles, and when it's full, one with long numbers loses its last edges. The alternative is a dialog that scrolls.
- **Can the moves be piped in?** No, since the keys come from standard input. It's refused with "can't use the terminal", and a shell's `<(command)` works instead. The alternative needs a permission that the program doesn't have now.

## Rules that must always hold
1. A hit is shown only when a striking area overlaps a vulnerable one on the same whole frame, and no such overlap is missed.
2. Whoever is said to land first has not been hit on that frame or any earlier one.
3. If both fighters' first hits are on the same frame, it's a trade.
4. Swapping the fighters mirrors the result.
5. An opening is reported only if the chosen reply really lands first.
6. If I'm told that there's no opening, then no timing has one, and zooming out never hides one.
7. A file with a mistake in it is refused with the line, and never charted in part.

## Other rules that a user would notice
- There's no hit stun, blocking stun or pushback, and fighters pass through each other without turning. Only the first hit decides an outcome. Both sequences play on after it, and the cursor says "after first hit".
- Findings are for the chosen distance only.
- The band and the slider run from the offset at which the reply ends as the left sequence starts, to the one at which it starts as that sequence ends. No opening or trade can be further out.
- In a count, neighboring offsets are one opening or one trade.
- Where offsets share a column, it shows the first of these that it holds: an opening, a trade, `L`, `r`, `l`, a miss. On a ruler, the order is a strike, a vulnerable frame, one that can't be hit, and then the stance.
- The picture is stretched to fit and rounds rectangles outward, so two may seem to meet when they don't. Only `X` is a hit. The lists beside it have exact edges, measured from where the left fighter starts, and need 69 columns.
- Frames are counted from 0 at the left sequence's start. A move's own frames are counted from 1, as in "jab 6/12".
- A swap negates the offset, and keeps the same poses under a cursor that was moved.
- The cursor stays within the bout. One that a slide has pushed goes back to its frame when there's room again, unless it was moved or the fighters were swapped in between.
- The chart starts at the first opening, or at offset 0 if there's none, and does so again when a fighter is chosen.
- The zoom is kept when the fighters or the terminal's size change, but it's never further out than the whole chart.
- By default the file's first sequence faces its second, or itself if it's the only one. The distance can't go below 0.
- The exit code is 1 for a bad file or no terminal, 2 for a bad option or sequence name, and 130 after Ctrl-C.
