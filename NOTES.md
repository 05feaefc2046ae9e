# Notes

## Open questions
SPEC.md is silent on these, so each has an answer for now.

- **What does a fighter do before and after a sequence?** They stand in a stance that the sequence names, and can be hit there. A stance with no vulnerable area acts as a guard, which is how to look for gaps late in a sequence.
- **Is it an opening if the reply lands before the sequence starts, or after it ends?** No, since nothing is interrupted. The band still shows that the reply lands first.
- **Is a trade an opening?** No, since the reply isn't first. Trades are listed beside the openings, because the sequence is hit in them too.
- **Do rectangles that only touch overlap?** No. They have to share some area.

## Rules that must always hold
1. A hit is shown only when a striking area overlaps a vulnerable one on the same whole frame, and no such overlap is missed.
2. Whoever is said to land first has not been hit on that frame or any earlier one.
3. If both fighters' first hits are on the same frame, it's a trade.
4. Swapping the fighters mirrors the result.
5. An opening is reported only if the chosen reply really lands first.
6. If I'm told that there's no opening, then no timing has one, and zooming out never hides one.
7. A file with a mistake in it is refused with the line, and never charted in part.
