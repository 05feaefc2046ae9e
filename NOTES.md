# Notes

## Rules that must always hold
1. A hit is shown only when a striking area overlaps a vulnerable one on the same whole frame, and no such overlap is missed.
2. Whoever is said to land first, as the reply is in every opening, has not been hit on that frame or any earlier one. If both fighters' first hits are on the same frame, it's a trade.
3. Swapping the fighters mirrors the result, in the chart and in each of the map's rows, which keep their distances.
4. If I'm told that there's no opening, at this distance or at any, then no timing has one. Zooming out never hides one.
5. At every distance, the map has exactly the band that the chart has there. Every distance called open has an opening, and none is left out, even if it's one unit wide.
6. An opening at least as wide as the window is always counted and listed, and `n` and `p` never pass over it. The window never changes a band, or the outcome at any offset.
7. A file with a mistake in it is refused with the line, and never charted in part. A `play` line never joins an earlier one across a blank line.
8. At 80 by 24, I can read every opening and trade that's counted, every distance in the map's findings, and every edge of every rectangle.
9. Ctrl-C never waits for a calculation.

## Other rules that a user would notice
Bouts:
- Before and after a sequence, a fighter can be hit in their stance. A stance with no vulnerable area acts as a guard.
- Rectangles that only touch don't overlap.
- There's no hit stun, blocking stun or pushback, and a fighter who passes the other doesn't turn. Both sequences play on after the first hit, and the cursor says "after first hit".
- Frames are counted from 0 at the left sequence's start. A move's own frames are counted from 1, as in "jab 6/12".

The chart:
- By default the file's first sequence faces its second, or itself if it's the only one. The distance can't go below 0.
- The band and the slider run from the offset at which the reply ends as the left sequence starts, to the one at which it starts as that sequence ends.
- In a count, neighboring offsets are one opening or one trade. No key goes to a trade.
- With no opening, the chart starts at offset 0. It starts afresh when a fighter is chosen or a row of the map is charted.
- `n` and `p` go around, and do nothing unless there's an opening that isn't tight.
- Where frames share a column of a ruler, it shows the first of these that it holds: a strike, a vulnerable frame, one that can't be hit, and then the stance.
- A swap negates the offset, and keeps the same poses under a cursor that was moved.
- The cursor stays within the bout. One that a slide has pushed goes back to its frame when there's room again, unless it was moved or the fighters were swapped in between.
- The zoom is kept when the fighters or the terminal's size change, but it's never further out than the whole chart.

The picture and the lists beside it:
- The picture is stretched to fit and rounds rectangles outward, so two may seem to meet when they don't. Only `X` is a hit. The lists have exact edges, measured from where the left fighter starts, and need 69 columns.
- At 80 by 24 or larger, a fighter's list holds eight whole rectangles, for any edges from -9999 to 9999. If it's short of rows, a long name in its heading is cut first. Then the last rectangles are left out whole, and it ends in `… f: more`.
- Both lists widen for the longest line that either fighter has on any frame, until the picture is down to a fifth of the screen, and longer lines wrap. So the picture's width can change with the fighters or the distance, but never with the cursor or the offset.

The map:
- A row is a longest run of neighboring distances whose bands have the same letter at every offset. The farthest is at the top.
- Offsets share columns only if there isn't room for a column each, and then as in the chart. Sharing never merges rows, and the chart's zoom doesn't apply.
- The row that holds the chart's distance is selected at first, and again whenever the fighters change. It's marked even without color, and the rows scroll to keep it in sight.
- The arrows and the page keys stop at the ends, while `n` and `p` go around. With no opening, `n`, `p` and `w` do nothing, and the chart's other keys never do anything.
- The findings list their distances nearest first, with neighbors joined.
- The widest opening has the most offsets at any one distance. Ties go to the nearest distance, and then the earliest offset.
- Enter charts the selected row's nearest distance, or the chart's own if the row holds it. Esc and `m` return to the chart as it was, but for any change of fighters.

Dialogs:
- While the help, a `1` or `2` list or the `f` box is open, it takes every key but Ctrl-C, Ctrl-L and Ctrl-Z, so no other can be opened. Esc or `q` closes any of them, and `?` closes the help.
- The `f` box fills the screen and always opens at its top.
- A list opened from the chart is for the chart's distance. One opened from the map gives each sequence's open distances, or else those with trades, or else "No opening". On a narrow screen, those are cut to as few as 40 columns before any name is. What's cut ends in a plain `…`.

Starting and stopping:
- Moves can't be piped in, since the keys come from standard input. That's refused with "can't use the terminal", and a shell's `<(command)` works instead.
- The exit code is 1 for a bad file or no terminal, and 2 for a bad option or sequence name.
- Ctrl-C ends the program within two seconds. Keys that were typed before it get half a second to be carried out. Before the chart has appeared, it ends the program as SIGINT ends any other.

Waiting:
- A sequence's length has no limit, but the time to chart grows with its square. With a strike on every frame and nobody in reach, two sequences of 600 frames take 0.03 s, of 3,600 about 1 s, and of 14,400 about 20 s.
- The size of a game's units doesn't change how long a map takes, but the number of rows does. Two sequences of 3,600 frames take about as long as their chart if they stand still, and two or three times as long if they walk steadily. With a different step and different rectangles on every frame, in very fine units, 600 frames take 0.2 s and 3,600 take about 45 s. If both leap further than they reach and strike on every frame, 600 take 0.7 s and 1,800 take 20 s.
- That time is paid again for each swap, change of distance and row of a `1` or `2` list. All keys but Ctrl-C wait meanwhile, though none is lost or reordered.
