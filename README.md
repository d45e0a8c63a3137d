# nailplan

nailplan is a command for someone who hangs framed pictures. You describe a wall, the things in the way
and your frames. It arranges the frames into a balanced group with even gaps, and works out where each
nail goes, allowing for how far each wire rises under load. It prints the measurements, and saves a
scaled preview and full-size paper strips that you tape up and nail through.

## An example

A job is a text file. This one, examples/sofa.txt, has three frames to hang above a sofa.

    [wall]
    units = in          # inches and pounds, or cm for centimeters and kilograms
    size = 120 x 96     # width x height
    gap = 2
    weight limit = 15
    studs = 12 every 16

    [obstacle Sofa]
    left = 18
    bottom = 0
    size = 84 x 32

    [frame Harbor at dawn]
    size = 24 x 36
    weight = 18
    drop = 10           # from the frame's top down to its wire's ends
    wire span = 21
    wire length = 24 1/2

    [frame Old pier]
    size = 16 x 20
    weight = 16
    drop = 2            # from the frame's top down to its hooks
    hooks = 2
    hook spacing = 6

    [frame Gulls]
    size = 16 x 20
    weight = 5
    drop = 1

From the top of this project, build the program. Then give it the job, and a folder for the drawings.

    stet build -o tmp/nailplan
    tmp/nailplan examples/sofa.txt tmp/sofa

It prints this plan:

    3 frames in a group 60 x 36 in (seed 1).
    The group balances at eye level, and on the center line.
    Measure in inches, from the wall's left end and up from the floor.

    #  Frame           Left edge  Top edge  Wire rise  Nail across  Nail up  Fixing
    1  Old pier        30         67        -          35           65       ANCHOR
                                                       41           65       ANCHOR
    2  Harbor at dawn  48         75        6 3/8      60           71 3/8   stud
    3  Gulls           74         67        -          82           66       nail

    Frame 1, Old pier, needs 2 anchors: at 16 lb, it's over the limit of 15 lb.

    Saved the preview and 3 sheets of strips.

The table has a row for each nail. The wire of Harbor at dawn rises 6 3/8 inches once it takes the load,
so its nail goes 60 inches across and 71 3/8 up, where there's a stud. Old pier is over the weight limit
too, but its nails miss the studs, so they need anchors.

The folder tmp/sofa now has `preview.svg`, which shows the whole wall, and the strips in `sheet-01.svg` to
`sheet-03.svg`. There's a larger job in examples/living-room.txt.

## Hanging the frames

Each sheet has one piece of a strip.

1. Print the sheets landscape at 100%, on Letter or A4, and check the measuring bar on each. Check
   that they all bear the preview's code, such as "Plan 3F09C2". It changes when any drawing does.
2. Cut along the dashes, and tape each strip's pieces together with the blue line straight.
3. Tape the strip up level, at the height and distance that its first piece gives.
4. Nail through each cross. A square means a stud, and a diamond means that it needs an anchor. An
   anchor that's close to a stud's edge also says "may hit wood".
5. Take the strip down before you put up the next, since one strip can hide another's marks. If
   there are several strips, the first piece of each says so, and how many.

A strip can cross an obstacle or pass the ceiling, and nothing warns you of it:
- Don't bend it over anything that sticks out, such as a sconce, since that pulls the marks beyond it
  short. Leave the pieces apart there, cut away any paper that's in the way, and put up each side by
  itself. Every piece gives its own height and distance.
- At the ceiling, fold or trim the top of the paper, once you've read its heading and code. Don't lower
  the strip. Its height is measured to its bottom edge.

## The job file

A job has one `[wall]`, an `[obstacle NAME]` for each thing in the way, and a `[frame NAME]` for each
frame. Measure from the wall's left end, and up from the floor.

| In | Setting | Meaning |
|-|-|-|
| wall, obstacle or frame | `size` | Its width and height, as `16 x 20` |
| wall | `units` | `in` for inches and pounds, or `cm` for centimeters and kilograms |
| | `gap` | The space between frames, and the least from obstacles and the wall's edges |
| | `weight limit` | A heavier frame needs studs or anchors |
| | `studs` | Optional. Their middles, as `12 every 16`, or `12, 28, 50` with a space after each comma |
| | `eye level`, `center` | Optional. The point to balance about: 57 in (144.8 cm) up, and the wall's middle |
| obstacle | `left`, `bottom` | Its lower left corner |
| | `clearance` | Optional. More room than the gap, as above a sofa |
| frame | `weight` | What it weighs |
| | `drop` | From the frame's top down to where its hooks take the nails, or to its wire's ends |
| | `wire span`, `wire length` | For a wire: straight across between its ends, and along it between them |
| | `hooks`, `hook spacing` | Optional. How many hanging points (1), and how far from each to the next |
| | `hook length` | Optional. If you use a picture hook, from its nail down to where the load rests |
| | `set` | Optional. The name of the set that it's in, letter for letter |
| set | `per row` | Optional. How many frames fill a row. Without it there's one row |
| | `align` | Optional. What's level in a row: `top`, `middle` (the default) or `bottom` |
| frame or set | `left`, `top` | Optional, and given together. They pin its left and top edges |

A frame is refused if a nail would be less than 3 mm inside any of its edges with the wire loaded,
since the nail's head would show. 1/8 inch is enough.

There's no setting for a lowest height. To keep frames up, add an obstacle along the floor.

A wire's stretch is estimated for braided steel. For cord, or to be exact, hang the frame by its
wire from a finger for each hook, spaced as the hooks will be. Give the distance from there to the top
as `drop`, and leave the wire out.

## Sets and pins

`[set NAME]` keeps a series together, and can go anywhere in the file. Its frames hang in the file's
order, from left to right, in rows from the top. Frames and rows are exactly one gap apart. A row is as
tall as its tallest frame, and rows are centered on each other. The set is arranged as a whole, and
seeks studs as one. Its outline, the smallest rectangle around it, keeps the gap as a frame does, so
nothing is tucked into its corners. The table still numbers all frames from left to right.

`left` and `top` pin a loose frame, or a set's outline, measured as in the table. What's pinned never
moves, so its heavy nails get anchors where they miss a stud, and the rest gather around it. A pin is
refused if it's closer than the gap or a clearance to the wall's edge, an obstacle or another pin. A
frame in a set can't be pinned by itself.

The preview draws each set's outline, and says "pinned" on what is. These sections of
examples/hallway.txt pin one frame, declare a set, and put the first of its frames in it:

    [frame Lighthouse]
    size = 16 x 20
    weight = 5
    drop = 2
    left = 52
    top = 56

    [set Bay]
    align = bottom

    [frame Morning]
    size = 12 x 16
    weight = 3
    drop = 1
    set = Bay

## Getting another arrangement

The program builds `--tries` arrangements (1,000 by default), takes those in the fewest separate groups,
and keeps the best balanced of them. Neighbors one gap apart are in one group. All pins and any obstacle
at the eye point count as a single group, with whatever hangs beside them. The eye point is at eye level
on the center line. If you don't like the result, try another `--seed`.

    tmp/nailplan examples/living-room.txt tmp/living-room --seed 4 --tries 5000

With the default tries, twenty-five frames take about a second, and a hundred about twenty.

## Printing all the sheets in one go

Add `--one-file`, open `sheets.html` in a browser, and print it (Ctrl+P, or Cmd+P on a Mac). It needs no
other file, script or network, so you can mail it to a print shop, along with these settings. Some
are under "More settings".

| Setting | Choose |
|-|-|
| Paper size | Letter or A4, whichever is in the printer |
| Layout | Landscape, if the browser hasn't chosen that for you |
| Scale | 100%, and never "Fit to page" or "Shrink to fit" |
| Margins | Default. If the browser asks for figures, 10 mm (0.4 in) all around |
| Pages per sheet | 1 |
| Two-sided | Off, since you'll cut the sheets out |
| Headers and footers | Off |

The browser should count as many pages as the command's last line has sheets. Measure the bar on the
paper, and go on with the steps in "Hanging the frames". The preview isn't in the file, so print that by
itself.

## The files in your folder

The folder gets `preview.svg`, and `sheet-01.svg` onward, or with `--one-file` a single `sheets.html`
in place of the separate sheets. Each run replaces the last one's, whichever kind they were. So a job
file with one of those names is refused, whatever folder it's in.

A file with one of those names is the program's own only if it begins as that kind of drawing does, as
far as "Wall", "Sheet" or "Nail strips" in its title. If the folder has one that doesn't, the run names
it and exits with 3, and prints, removes and saves nothing. Move it, or choose another folder. Only the
beginning is checked, so a drawing that you've edited further down is still replaced. To keep one,
rename it.

## When it stops, and its limits

It exits with 1 if it finds no room for the frames, with 2 for a mistake in the job or the command,
and with 3 if it can't save or print, or a file of yours is in the way.

With one or two unpinned frames or sets, "no room" means that there's none, for any seed and tries. With
more, a fit may still be missed. Try another seed or more tries, or pin some until only two are left.

Measurements are read to the micrometer, so an odd sixteenth of an inch has to be rounded, and a nail
that's exactly at a limit can fall on either side of it. In odd sixteenths, a nail that's exactly 1/2 inch
from a stud's middle can be given an anchor that it doesn't need.

## What's proved

These hold for every run that finishes. They're about your measurements as the program read them.

Of every plan:
- Every frame is in the plan exactly once, with one nail for each hanging point. They run from left
  to right.
- Frames are on the wall, at least the gap from its edges, each other and every obstacle. They keep
  each obstacle's clearance too.
- Whatever is pinned has its left and top edges at its pin.
- A set hangs whole, with its frames in order and in their rows, exactly one gap apart, and level and
  centered to the micrometer. Its outline keeps the gap and clearances, and every other frame is at
  least the gap outside it.
- Each nail of a frame over the limit is within 1/2 inch of a stud's middle, or flagged for an anchor.
  Exactly the anchors less than 1/2 inch from a stud's edge are flagged "may hit wood".
- The nails are centered on their frame, at the height that its drop, hook and wire call for. Each
  wire's rise comes from a formula, given that frame's own wire, weight and hooks. The formula always
  takes up all of the slack.
- Each nail is at least 3 mm inside each edge of its frame, and none is inside an obstacle.
- The plan is one of the arrangements that were tried. By the program's own count and score, none of
  them has fewer groups, or as few and a better balance.
- If any try had room, there's a plan, and listing your studs never costs you one.
- With exactly two unpinned frames or sets, there's a plan whenever they fit, for any seed and tries.

Of the strips, up to the point where their pieces are drawn:
- Each hanging point has exactly one mark, at its nail, with its own frame's number and name.
- No mark is under the next piece of its own strip, and there's at least 1 cm to tape.
- A strip's pieces are numbered in order and level, and each begins at the join of the one before.
  Their corners are at whole centimeters or half inches.

Of the command:
- Once the file is split into sections, no frame or obstacle is skipped or read twice.
- Going by their names, the loose frames are read in the file's order, and each set has exactly the
  frames that name it, in the file's order too.
- The check for a pin that's too close finds exactly the pins that are.
- The table, the preview and the sheets are made from one plan, with the seed and tries that you gave.
  The table is printed only after the drawings are saved.
- `--one-file` never moves a frame or a nail: the table, the preview and the sheets are the same.
- With it, a run that prints its table has saved just the preview and `sheets.html`. That file has
  every sheet that was drawn exactly once, in order.
- A file is removed only if it began with the text that the program expects of its kind of drawing when
  it was read, and only once every file with a drawing's name has passed that check. No file is ever
  saved over.
- Nothing is saved until a file has been removed for each old drawing in the folder.

Three things are checked on every run, which stops if a check fails. No number overflows, each frame's
nails would be 3 mm inside it, and each set was laid out with the wall's gap. The proofs rely on these.

## What's only tested

In reading a job:
- The file is split into sections, and every setting is read rightly: measurements, weights, studs, pins,
  `per row`, `align`, and the name in `set = NAME`.
- Frames that share a name keep the file's order.
- A pin that's too close is refused, with the right line and names.
- A frame or set that fits exactly in sixteenths is hung, and one that's 1/16 too large is refused.
- A sound job is accepted, and its run finishes.

In making the plan:
- The stretch that a wire's formula adds matches figures worked by hand, and a second model. How stiff a
  real wire is hasn't been measured.
- Groups are counted rightly, the score measures balance, gaps come out even, and a seed repeats.
- The rest gather around a pin. Heavy frames and sets seek studs, and a lone one moves only a little.
- One unpinned frame or set gets a plan whenever it fits, and three or more get one on a roomy wall.

In the table and the drawings:
- What's drawn and printed shows the plan, and every piece gets a sheet. One test runs the command on
  generated jobs, in inches and in cm. It tapes the sheets together at their drawn joins, reads the number
  beside each mark, and hangs each frame on those nails. The table and the preview have to show it where
  it lands, and the table has to warn of the same anchors as the sheets.
- The preview shows outlines and pins without hiding a number, name or mark, and no obstacle covers
  another's outline or name.
- Labels stay on the paper and clear of each other, by the widths of Helvetica's letters.
- The plan's code can be read on every taped piece, and changes just when a drawing does. Two different
  plans share a code once in 16 million times.
- If there are several strips, the first piece of each has its reminder.
- `sheets.html` needs nothing else, and prints one landscape page for each sheet, true to size, on Letter
  and A4. That's measured in PDFs from Chromium, if it's installed. No other browser was tried.

In the folder:
- The program knows its own drawings by their beginnings, even those that earlier versions saved.
- Files that are in the way are named, and a job file with a drawing's name is refused.
- The right files are removed and saved, so that drawings from two plans are never mixed, even after a
  failure or with two runs at once.

To run the proofs and the tests, use `stet prove --thorough` and `stet test --thorough --scripts`.
