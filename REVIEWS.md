# Reviews

## 2027-01-07, at e173205

I found three bugs. Two refuse a job that has room, and one asks for an anchor without need. None put
a nail in the wrong place.

What I tried, with the built program:
- 3,000 generated jobs in both units, with sets, pins, wires, studs and obstacles, against a separate
  checker. All 2,376 plans had the right gaps, shapes, nails and marks, with and without `--one-file`.
  Pins were refused just when they should be.
- Jobs built from a known fit, and the edges of the rules for gaps and studs.
- Printing `sheets.html` from Chromium on Letter and A4, up to 174 sheets. Page counts and sizes were
  right. I had no other browser, and no printer.
- Names with markup, emoji and right-to-left text; links; a job from a pipe; a folder named
  `sheets.html`; output to a full disk; and six runs into one folder at once.
- 100 frames on roomy and overfull walls, which took 23 s at most.

### Bugs, worst first

**1. With a pin in the middle, three frames get "no room" on a wall that has room.**

    [wall]
    units = in
    size = 120 x 96
    gap = 2
    weight limit = 15

    [obstacle Sofa]
    left = 18
    bottom = 0
    size = 84 x 32

    [frame Favorite]
    size = 24 x 20
    weight = 5
    drop = 2
    left = 48
    top = 67

    [frame A]
    size = 48 x 16
    weight = 5
    drop = 2

    [frame B]
    size = 48 x 16
    weight = 5
    drop = 2

- Right: a plan. A and B fit side by side, one gap above Favorite, with left edges at 11 and 61 and tops
  at 85. That leaves 11 in to each end of the wall and to the ceiling. Pin A there, and the program
  gives that very plan. README.md allows a miss only "on a very crowded wall", and these frames cover
  18% of this one.
- It did: exit 1, "no room for every frame in 1,000 tries: use a smaller gap, fewer frames or more
  --tries". Seeds 1 to 50 all fail, and so does `--tries 1000000`. It fails too if Favorite is an
  obstacle, such as a television, of the same size and place.

**2. A frame or set that fits exactly, in sixteenths of an inch, "doesn't fit anywhere".**

The wall is `44 3/16 x 96` with `gap = 2`. `[set Bay]` has three frames of `12 1/16 x 16`.
- Right: left edges at 2, 16 1/16 and 30 1/8, since three frames and four gaps come to 44 3/16. With
  the set pinned at `left = 2` and `top = 65`, the program gives just that.
- It did: exit 1, "the set Bay doesn't fit anywhere on this wall, even by itself". Exact fits fail for
  every odd sixteenth from 12 1/16 to 12 15/16, and work for every even one. A lone `35 7/8 x 20` frame
  on a `40 x 96` wall with `gap = 2 1/16` is refused too.

**3. A nail exactly 1/2 inch from a stud's middle can be given an anchor.**

The wall is `120 x 96`, with `studs = 48 1/16` and `weight limit = 15`. A `16 1/8 x 20` frame of 20 lb
on one hook is pinned at `left = 39 1/2` and `top = 67`, so its nail is at 47 9/16.
- Right: "stud", since README.md counts a nail within 1/2 inch. The same frame gets "stud" at
  `left = 40 1/2`, which is 1/2 inch to the stud's other side.
- It did: "ANCHOR" and "may hit wood". At `left = 41 1/4` it also warns of an anchor that's exactly
  1/2 inch from the stud's edge, where README.md says "less than". Both err on the safe side.

### For the owner to decide

I saw each of these. They follow from README.md and NOTES.md, or aren't ruled out, but could hurt.
1. **Should a `sheets.html` that the program didn't write be removed?** One of my own was deleted from
   the folder without a word, by a run without `--one-file`. So was a job file of that name that I gave
   through a link.
2. **Should an even gap beat balance?** On a `120 x 96` wall with gap 2, limit 15, studs `12 every 16`
   and a `72 x 40` sideboard on the floor at left 24, take a `16 x 60` frame of 5 lb and a `16 x 20` one
   of 20 lb. They hang 46 in apart, with no warning. They could be one gap apart, with the heavy one
   on a stud, at left edges 2 and 20, though further off center.
3. **Should `set = Bay #2` be refused if only `[set Bay]` is declared?** The "#2" is read as a comment.
   So if you forget `[set Bay #2]`, its frames join Bay without a word.
4. **What should a nail 1/2 to 3/4 inch from a stud's middle say?** At 5/8 inch it says "ANCHOR" and "may
   hit wood", but that hole is in the stud, where a hollow-wall anchor can't open.
5. **Should a strip stop at the ceiling?** For a nail 3 in below it, the paper runs 3 in past it, and has
   to be folded or trimmed where its heading and code are.

## 2027-01-07, a second look, at d0ec19e

I found two more bugs. One parts a frame from its group, and one leaves obstacles out of the preview.
Neither breaks a gap or misplaces a nail. The code hasn't changed since the review above.

What I tried, with the built program:
- How good the arrangements are, on 16,000 small jobs with doors, windows, switches and studs. I looked
  for frames left apart, and compared other seeds, the same job without studs, and slow searches of my
  own. Each of 437 lone frames was as well balanced as the best place on a 1-inch grid.
- "No room" on 12,000 such jobs. My search fitted one that was refused: two `36 x 24` frames on a
  `96 x 96` wall, gap 2, with a `36 x 48` window at left 30, bottom 34. It looks like bug 1 above.
- 6,000 jobs with measurements at their limits, of which 1,908 gave plans. None panicked.
- Every Unicode character from the space up in a name, odd ways to write a number, other encodings and
  line ends, and odd options and folders. None gave a panic, a broken drawing or a wrong number.
- Killing a run as it saved. Sheets were missing afterward, but two plans were never mixed.
- Printing a separate sheet and the preview from Chromium on Letter and A4: one page each, and within
  0.1 mm of true size. I had no other browser, and no printer.
- Times: 60 heavy frames on a 100-foot wall took 4 s, 200 loose frames 47 s, and a set of 600 under 1 s.

### Bugs, worst first

**1. A frame hangs alone beyond a door, though there's room beside the group.**

    [wall]
    units = in
    size = 120 x 96
    gap = 2
    weight limit = 15

    [obstacle Door]
    left = 18
    bottom = 0
    size = 32 x 80

    [frame A]
    size = 30 x 40
    weight = 5
    drop = 2

    [frame B]
    size = 24 x 18
    weight = 5
    drop = 2

    [frame C]
    size = 12 x 36
    weight = 5
    drop = 2

- Right: one group. NOTES.md says "Each frame is exactly one gap from a neighbor, unless there was no
  room beside the group", and the door doesn't cover the eye point, so it isn't a neighbor. C fits one
  gap right of A, at left 86, and the program accepts it pinned there.
- It did: A and B at left 54, and C at left 4, which is 38 in from them, with no warning. The 36 in of
  wall to their right is empty. Ten of seeds 1 to 50 part C like this, and so does `--tries 100000`.
- The parted plan is nearer the center line, so question 2 above bears on this. But here there's no stud
  or heavy frame. If you'd rather have the balance, it's NOTES.md that's wrong.

**2. The preview hides an obstacle that a later one covers.**

README.md says "To keep frames up, add an obstacle along the floor". So add this to the end of
examples/living-room.txt:

    [obstacle Keep up]
    left = 0
    bottom = 0
    size = 168 x 52

- Right: the preview still shows the sofa and the switch. It's the drawing of the wall, and where you
  see how the group sits over the furniture.
- It did: both are gone under a plain gray box, and so are the names of the door and the lamp. In a
  smaller job, a sofa and a switch showed again once the box was listed before them.

### For the owner to decide

I saw each of these. They aren't ruled out, but could hurt.
1. **Should a strip stop at an obstacle?** On a `120 x 96` wall with gap 2, put an `8 x 22` sconce at
   left 56, bottom 48, and two `16 x 20` frames with drop 2. Their nails, at 46 and 74, share one strip
   that runs across the sconce, and nothing says so. Taped up as README.md says, it would bend over
   anything that sticks out, and pull the far mark short. Each piece does give its own place.
2. **Should a heavy frame use the whole width of a stud?** With limit 15 and studs `5 every 16` on that
   wall, a lone `24 x 30` frame of 20 lb, on two hooks 15 apart, gets one stud and one anchor. An inch to
   the right, both nails are in studs. With studs `6 every 16` and hooks 16 apart it gets two anchors,
   where 1 1/2 in to the right needs none. Both moves are within the 5 cm that NOTES.md allows.
3. **Should frames of one size hang level?** On that wall, take nine `16 x 20` frames and an `84 x 32`
   sofa on the floor at left 18. They come out in two rows, each with a step of 5/8 in partway along,
   which looks like a slip of the hand. With `--tries 100000` the step is 7/8 in. A set avoids it.
