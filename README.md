# nailplan

Arranges framed pictures into a balanced group around furniture and switches, and works out where
each nail goes from the slack in its wire. It prints the measurements, and saves a scaled preview
and full-size paper strips to tape up.

    stet build -o tmp/nailplan
    tmp/nailplan examples/living-room.txt tmp/living-room
    tmp/nailplan examples/living-room.txt tmp/living-room --seed 4 --tries 5000

It builds `--tries` arrangements (1,000 by default) and keeps the best balanced. If you don't like
that one, try another `--seed`. Twenty-five frames take about a second, and a hundred about twenty.

The folder gets `preview.svg`, and `sheet-01.svg` onward. Each run replaces the last one's.

1. Print the sheets landscape at 100%, on Letter or A4, and check the measuring bar on each.
2. Cut along the dashes, and tape each strip's pieces together with the blue line straight.
3. Tape the strip up level, at the height and distance that its first piece gives.
4. Nail through each cross. A square means a stud, and a diamond means that it needs an anchor.

It exits with 1 if it finds no room for the frames, with 2 for a mistake in the job or the command,
and with 3 if it can't save or print.

## The job file

    [wall]
    units = in          # inches and pounds, or cm for centimeters and kilograms
    size = 120 x 96     # width x height
    gap = 2
    weight limit = 15
    studs = 12 every 16

    [obstacle Sofa]
    left = 18
    bottom = 0
    size = 84 x 32

    [frame Harbor at dawn]
    size = 24 x 36
    weight = 18
    drop = 10
    wire span = 21
    wire length = 24 1/2

Measure from the wall's left end, and up from the floor. Add a section for each obstacle and frame.

| In | Setting | Meaning |
|-|-|-|
| wall | `gap` | The space between frames, and the least from obstacles and the wall's edges |
| | `weight limit` | A heavier frame needs studs or anchors |
| | `studs` | Optional. Their middles, as `12, 28, 50` or `12 every 16` |
| | `eye level`, `center` | Optional. The point to balance about: 57 in (144.8 cm) up, and the wall's middle |
| obstacle | `left`, `bottom` | Its lower left corner |
| | `clearance` | Optional. More room than the gap, as above a sofa |
| frame | `drop` | From the frame's top down to where its hooks take the nails, or to its wire's ends |
| | `wire span`, `wire length` | For a wire: straight across between its ends, and along it between them |
| | `hooks`, `hook spacing` | Optional. How many hanging points (1), and how far from each to the next |
| | `hook length` | Optional. If you use a picture hook, from its nail down to where the load rests |

A wire's stretch is estimated for braided steel. For cord, or to be exact, hang the frame from a
finger by its wire, give the distance from there to the top as `drop`, and leave the wire out.

## What's proved, and what's tested

Proved, for every job once it has been read, and for the plan that all the outputs are made from:
- Every frame is in the plan exactly once, with one nail for each hanging point.
- Frames are on the wall, at least the gap from its edges, each other and every obstacle.
- Each nail of a frame over the limit is within 1/2 inch of a stud's middle, or flagged for an anchor.
- The nails are centered on their frame, at the height that its drop, wire rise and hook call for.
  Each is behind its frame, and none is inside an obstacle.
- No arrangement that was tried has a better balance score, and if any had room, there's a plan.
- Each nail that's given to the strips is on exactly one piece, within the part that stays uncovered.

Only tested:
- Reading the job file, and that the printed table, the preview and the sheets show the plan. One
  test follows the sheets as you would, and has to end up with exactly the plan's nails.
- The wire's rise, against figures worked by hand and a second model. What's proved of it is only
  that the search stops at the micrometer where the formula says that the wire takes the load.
- That the score measures balance, that gaps come out even, that heavy frames seek studs, and that a
  seed repeats. The search can miss a fit on a very crowded wall.
- That drawings from two plans are never mixed, even after a failure or with two runs at once.

Overflow and indexes are checked as the program runs.
