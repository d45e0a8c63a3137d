# Notes

## Open questions about the spec
None.

## Rules that must always hold
1. Every frame that I list is hung exactly once, with one nail mark for each hanging point.
2. Frames stay on the wall, and keep my gap from each other and from everything in the way.
3. Each nail of a frame over my weight limit is in a stud, or is flagged as needing an anchor.
4. Every nail is at least 3 mm inside each edge of its frame, and none goes into a switch or the
   furniture.
5. Whatever I pin hangs exactly where I said.
6. My frames are read in the file's order. A set always hangs whole, in that order and in my shape, with
   nothing else inside its outline.
7. No arrangement that was tried has fewer groups than mine, or as few and a better balance. I get the
   same one for the same job, seed and tries.
8. With one or two unpinned frames or sets, I get a plan whenever they fit.
9. The table, the preview and the sheets agree. The pieces are true to size, and taped at their joins
   they put each mark on its nail. Once its wire has taken the load, a frame hung on those marks has the
   place and the number that the table and the preview give it. The sheets and the table warn of the
   same anchors.
10. With `--one-file` I get the same plan, and the file has each of its sheets exactly once, in order.
11. Drawings from two plans are never mixed in my folder. Every drawing of a plan bears the same code,
    which I can still read on each piece once the strip is cut and taped.
12. A file that doesn't begin as one of the program's drawings is never removed or replaced.

## Other rules

### Reading a job
- An unknown or repeated setting is refused, and so is a decimal comma in any measurement.
- `#` starts a comment, except on a heading's line, or where it's part of a declared set's name in
  `set = NAME`.
- Lengths go up to 100 m, weights to 1,000 kg, hooks to 10 and `--tries` to a million.
- Lengths are read to the nearest micrometer. If that leaves a pin too close to something, or closes a
  space that frames fill exactly, all but the studs are rounded down instead.
- Two frames may share a name.
- An obstacle may run past the wall's right end or top, but has to start on the wall.
- A wire that would lift its nail into view is reported at `wire length`, or at `drop` if even a wire
  with no slack would.
- A pin that's too close to something is reported at `left` or `top`, whichever needs the smaller
  change to clear it on the wall. Of two pins that clash, the later in the file is reported.
- A pinned set that's too large for the wall is a mistake in its pin, so it exits with 2 and not 1.

### Arranging
- Frames are never turned.
- Balance is how far the pictures' center of area and the middle of their outline are from eye level
  on the center line, plus how scattered they are. Weight plays no part.
- Each frame is exactly one gap from a neighbor, unless there was no room beside the group. Other
  spaces can be wider, since sizes differ. Two frames that meet at a corner keep the gap on one axis.
- In counting groups, neighbors face each other across the gap along any length of edge, so meeting at
  a corner isn't enough. A set counts by its outline, and an obstacle at the eye point by its clearance.
  That obstacle is a group even with nothing beside it.
- An obstacle that covers the eye point, such as a television, is a neighbor to gather around. A frame
  that's beside it stays there, even if moving the group would balance better.
- With both a pin and such an obstacle, balance decides which the rest gather around. So a pin that's
  far from the television may be left by itself.
- Once anything is pinned, the group is never slid toward the eye point. Only the choice of places
  for the rest balances it.
- If no try has room for two unpinned frames or sets, all their places are searched. The winner is
  chosen by rule 7, and only one of the two is steered to studs.

### Weights and studs
- Every wire is taken to lengthen by 0.25% under a pull of 10 kg, and every stud to be 1 1/2 inches wide.
- A frame that weighs exactly the limit isn't over it. The limit is for the frame, not for each nail.
- A nail that's in a stud is marked so, whatever its frame weighs and wherever its other nails are.
- Heavy frames are steered to studs as each arrangement is built, but studs don't choose the winner.
  So it may need an anchor that another seed avoids, or sit a little off center to use a stud.
- If going to studs leaves no room in any try, the tries are made again without regard to studs.
- A lone heavy frame or set moves at most 5 cm sideways to reach a stud. In a larger group it moves
  further. Each heavy frame of a set draws it toward a stud as hard as that frame alone would be drawn.

### The table and the drawings
- Printed lengths are rounded to 1/16 inch or 1 mm. The marks on the sheets aren't rounded.
- Printed weights are decimals, and exact to the milligram.
- A name that's too long for its place in a drawing is shortened. The table has it in full.
- The preview draws a set's outline just outside its frames, so that it shows. "pinned" is a tag
  inside the frame, or inside a set's largest frame, and it shrinks to fit.
- In the preview, the names of obstacles that are in the same place may overlap.
- A mark's label stays on the uncovered part of its piece. It's shortened to keep clear of its
  neighbors, but those of nails less than 2.5 cm apart may overlap.
- "may hit wood" is a third line of its mark's label, and that label has slightly smaller letters.
- A plan's code uses 0 to 9 and A to F. It's under each piece's heading, or runs up along the join if
  the piece is too short for that. The reminder to take each strip down follows it on the same line.
- On a piece that crowded nails have cut short, the next piece can cover part of the heading.

### The folder
- A refused job removes nothing.
- An empty or unreadable file, a folder, a pipe, or a link that's broken or leaves the folder is never
  the program's own. With a drawing's name, each stops the run with exit 3.
