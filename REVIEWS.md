# Reviews

## 2027-01-07, at e173205

I found three bugs. Two refuse a job that has room, and one asks for an anchor without need. None put
a nail in the wrong place.

What I tried, with the built program:
- 3,000 generated jobs in both units, with sets, pins, wires, studs and obstacles, against a separate
  checker. All 2,376 plans had the right gaps, shapes, nails and marks, with and without `--one-file`.
  Pins were refused just when they should be.
- Jobs built from a known fit, and the edges of the rules for gaps and studs.
- Printing `sheets.html` from Chromium on Letter and A4, up to 174 sheets. Page counts and sizes were
  right. I had no other browser, and no printer.
- Names with markup, emoji and right-to-left text; links; a job from a pipe; a folder named
  `sheets.html`; output to a full disk; and six runs into one folder at once.
- 100 frames on roomy and overfull walls, which took 23 s at most.

### Bugs, worst first

**1. With a pin in the middle, three frames get "no room" on a wall that has room.**

    [wall]
    units = in
    size = 120 x 96
    gap = 2
    weight limit = 15

    [obstacle Sofa]
    left = 18
    bottom = 0
    size = 84 x 32

    [frame Favorite]
    size = 24 x 20
    weight = 5
    drop = 2
    left = 48
    top = 67

    [frame A]
    size = 48 x 16
    weight = 5
    drop = 2

    [frame B]
    size = 48 x 16
    weight = 5
    drop = 2

- Right: a plan. A and B fit side by side, one gap above Favorite, with left edges at 11 and 61 and tops
  at 85. That leaves 11 in to each end of the wall and to the ceiling. Pin A there, and the program
  gives that very plan. README.md allows a miss only "on a very crowded wall", and these frames cover
  18% of this one.
- It did: exit 1, "no room for every frame in 1,000 tries: use a smaller gap, fewer frames or more
  --tries". Seeds 1 to 50 all fail, and so does `--tries 1000000`. It fails too if Favorite is an
  obstacle, such as a television, of the same size and place.

**2. A frame or set that fits exactly, in sixteenths of an inch, "doesn't fit anywhere".**

The wall is `44 3/16 x 96` with `gap = 2`. `[set Bay]` has three frames of `12 1/16 x 16`.
- Right: left edges at 2, 16 1/16 and 30 1/8, since three frames and four gaps come to 44 3/16. With
  the set pinned at `left = 2` and `top = 65`, the program gives just that.
- It did: exit 1, "the set Bay doesn't fit anywhere on this wall, even by itself". Exact fits fail for
  every odd sixteenth from 12 1/16 to 12 15/16, and work for every even one. A lone `35 7/8 x 20` frame
  on a `40 x 96` wall with `gap = 2 1/16` is refused too.

**3. A nail exactly 1/2 inch from a stud's middle can be given an anchor.**

The wall is `120 x 96`, with `studs = 48 1/16` and `weight limit = 15`. A `16 1/8 x 20` frame of 20 lb
on one hook is pinned at `left = 39 1/2` and `top = 67`, so its nail is at 47 9/16.
- Right: "stud", since README.md counts a nail within 1/2 inch. The same frame gets "stud" at
  `left = 40 1/2`, which is 1/2 inch to the stud's other side.
- It did: "ANCHOR" and "may hit wood". At `left = 41 1/4` it also warns of an anchor that's exactly
  1/2 inch from the stud's edge, where README.md says "less than". Both err on the safe side.

### For the owner to decide

I saw each of these. They follow from README.md and NOTES.md, or aren't ruled out, but could hurt.
1. **Should a `sheets.html` that the program didn't write be removed?** One of my own was deleted from
   the folder without a word, by a run without `--one-file`. So was a job file of that name that I gave
   through a link.
2. **Should an even gap beat balance?** On a `120 x 96` wall with gap 2, limit 15, studs `12 every 16`
   and a `72 x 40` sideboard on the floor at left 24, take a `16 x 60` frame of 5 lb and a `16 x 20` one
   of 20 lb. They hang 46 in apart, with no warning. They could be one gap apart, with the heavy one
   on a stud, at left edges 2 and 20, though further off center.
3. **Should `set = Bay #2` be refused if only `[set Bay]` is declared?** The "#2" is read as a comment.
   So if you forget `[set Bay #2]`, its frames join Bay without a word.
4. **What should a nail 1/2 to 3/4 inch from a stud's middle say?** At 5/8 inch it says "ANCHOR" and "may
   hit wood", but that hole is in the stud, where a hollow-wall anchor can't open.
5. **Should a strip stop at the ceiling?** For a nail 3 in below it, the paper runs 3 in past it, and has
   to be folded or trimmed where its heading and code are.
