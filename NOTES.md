# Notes

## Rules that must always hold
1. A hit is shown only when a striking area overlaps a vulnerable one on the same whole frame, and no such overlap is missed.
2. Whoever is said to land first has not been hit on that frame or any earlier one.
3. If both fighters' first hits are on the same frame, it's a trade.
4. Swapping the fighters mirrors the result.
5. An opening is reported only if the chosen reply really lands first.
6. If I'm told that there's no opening, then no timing has one, and zooming out never hides one.
7. A file with a mistake in it is refused with the line, and never charted in part.
8. At every distance, the map has exactly the band that the chart has there.
9. Every distance called open has an opening, and none is left out, even if it's one unit wide. "No opening at any distance" means never.
10. Swapping the fighters keeps the distances of the map's rows, and mirrors each band.
11. An opening at least as wide as the window is always counted and listed, and `n` and `p` never pass over it.
12. The window never changes a band, or the outcome at any offset.
13. A window of 1 leaves nothing out.
14. A `play` line never joins an earlier one across a blank line.
15. At 80 by 24, I can read every opening and trade that's counted, every distance in the map's findings, and every edge of every rectangle.
16. Ctrl-C never waits for a calculation.

## Other rules that a user would notice
- Before and after a sequence, a fighter stands in the stance that it names, and can be hit there. A stance with no vulnerable area acts as a guard.
- A reply that lands before the sequence starts, or after it ends, isn't an opening. Nor is a trade, but trades are listed beside the openings.
- Rectangles that only touch don't overlap.
- A sequence's length has no limit, but the time to chart grows with its square. With a strike on every frame and nobody in reach, two sequences of 600 frames take 0.03 s, of 3,600 about 1 s, and of 14,400 about 20 s. That's paid again for each swap, change of distance and row of the `1` and `2` lists, and keys wait meanwhile, though none is lost or reordered.
- Ctrl-C ends the program within two seconds. Keys that were typed before it get half a second to be carried out. Before the chart has appeared, it ends the program as SIGINT ends any other.
- The `f` box fills the screen and always opens at its top. It doesn't open from a `1` or `2` list, whose cut rows end in a plain `…`. No key goes to a trade.
- At 80 by 24 or larger, a fighter's list holds eight whole rectangles, for any edges from -9999 to 9999. If it's short of rows, a long name in its heading is cut first. Then the last rectangles are left out whole, and it ends in `… f: more`.
- Both lists widen for the longest line that either fighter has on any frame, until the picture is down to a fifth of the screen, and longer lines wrap. So the picture's width can change with the fighters or the distance, but never with the cursor or the offset.
- Moves can't be piped in, since the keys come from standard input. That's refused with "can't use the terminal", and a shell's `<(command)` works instead.
- There's no hit stun, blocking stun or pushback, and fighters pass through each other without turning. Only the first hit decides an outcome. Both sequences play on after it, and the cursor says "after first hit".
- The chart's findings, and those of a list opened from it, are for the chosen distance only.
- The band and the slider run from the offset at which the reply ends as the left sequence starts, to the one at which it starts as that sequence ends. No opening or trade can be further out.
- In a count, neighboring offsets are one opening or one trade.
- An opening is tight if it has fewer offsets than `--window`, which is from 1 to 65,535, is 1 if left out, and holds for the whole run. Trades are never tight.
- Tight openings are left out of the count and the `Open:` list, below the chart and for the map's selected row, and out of the counts in a list opened from the chart. If no other opening is left, the count reads "Only tight openings".
- The chart's `n` and `p` pass over tight openings, and do nothing if there's no other.
- Where offsets share a column, it shows the first of these that it holds: an opening, a trade, `L`, `r`, `l`, a miss. On a ruler, the order is a strike, a vulnerable frame, one that can't be hit, and then the stance.
- The picture is stretched to fit and rounds rectangles outward, so two may seem to meet when they don't. Only `X` is a hit. The lists beside it have exact edges, measured from where the left fighter starts, and need 69 columns.
- Frames are counted from 0 at the left sequence's start. A move's own frames are counted from 1, as in "jab 6/12".
- A swap negates the offset, and keeps the same poses under a cursor that was moved.
- The cursor stays within the bout. One that a slide has pushed goes back to its frame when there's room again, unless it was moved or the fighters were swapped in between.
- The chart starts at the first opening that isn't tight, or at offset 0 if there's none, and does so again when a fighter is chosen.
- The zoom is kept when the fighters or the terminal's size change, but it's never further out than the whole chart.
- By default the file's first sequence faces its second, or itself if it's the only one. The distance can't go below 0.
- The exit code is 1 for a bad file or no terminal, 2 for a bad option or sequence name, and 130 after Ctrl-C.

In the map:
- A row is a longest run of neighboring distances whose bands have the same letter at every offset. The rows cover every distance from 0 up, with the farthest at the top.
- Offsets share columns only if there isn't room for a column each, and then as in the chart. Sharing never merges rows, and the chart's zoom doesn't apply.
- The row that holds the chart's distance is selected at first, and again whenever the fighters change. It's marked even without color, and the rows scroll to keep it in sight.
- The arrows and the page keys stop at the ends, while `n` and `p` go around. With no opening, `n`, `p` and `w` do nothing, and the chart's other keys never do anything.
- The findings list the distances with an opening, and then those with a trade but no opening, nearest first and with neighbors joined.
- The map's rows, distances, widest opening, keys and lists take in tight openings like any other.
- The widest opening has the most offsets at any one distance. Ties go to the nearest distance, and then the earliest offset.
- Enter returns to the chart at the selected row's nearest distance, or at the chart's own if the row holds it, and the chart starts again at its first opening that isn't tight. Esc and `m` return to the chart as it was, but for any change of fighters.
- A list opened from the map gives each sequence's open distances, or else those with trades, or else "No opening". On a narrow screen, those are cut to as few as 40 columns before any name is.
- The size of a game's units doesn't change how long a map takes, but the number of rows does. Two sequences of 3,600 frames take about as long as their chart if they stand still, and two or three times as long if they walk steadily. With a different step and different rectangles on every frame, in very fine units, 600 frames take 0.2 s and 3,600 take about 45 s. If both leap further than they reach and strike on every frame, 600 take 0.7 s and 1,800 take 20 s. That's paid again for each swap and row of the `1` and `2` lists, and all keys but Ctrl-C wait meanwhile.
