// Where pinned frames and sets hang, and which pins are refused.
import server/scenarios
import ../job_file
import ../job_text { wall_in_cm, wall_in_inches }
import ../main { expect_plan, expect_refusal, saved_preview, with_job }
import ../plan
import ../svg_reading { outlines }

const trees = wall_in_cm() + """

  [frame Oak]
  size = 30 x 40
  weight = 2
  drop = 4
  set = Trees

  [frame Elm]
  size = 20 x 30
  weight = 1
  drop = 3
  set = Trees

  [frame Ash]
  size = 40 x 20
  weight = 1
  drop = 2
  set = Trees

  [frame Yew]
  size = 24 x 18
  weight = 1
  drop = 2
  set = Trees

  [frame Fir]
  size = 30 x 30
  weight = 1
  drop = 3
  set = Trees

  [set Trees]
  per row = 3
  align = bottom
  left = 80
  top = 190

  """

test "a pinned set hangs in its rows, and is numbered from left to right" with scenarios {
  with_job(trees, () => {
    expect_plan("""
      5 frames in a group 100 x 75 cm (seed 1).
      The group balances 8.2 cm above eye level, and 23.9 cm left of the center line.
      Measure in cm, from the wall's left end and up from the floor.

      #  Frame  Left edge  Top edge  Wire rise  Nail across  Nail up  Fixing
      1  Oak    80         190       -          95           186      nail
      2  Yew    100.5      133       -          112.5        131      nail
      3  Elm    115        180       -          125          177      nail
      4  Fir    129.5      145       -          144.5        142      nail
      5  Ash    140        170       -          160          168      nail

      Saved the preview and 5 sheets of strips.

      """)

    picture = saved_preview()
    expect outlines(picture).size == 1 and picture.count(">pinned<") == 1
  })
}

const pinned_pier = wall_in_inches() + """
  studs = 20, 36, 52, 84

  [frame Dunes]
  size = 16 x 20
  weight = 4
  drop = 2

  [frame Pier]
  size = 16 x 20
  weight = 20
  drop = 2
  left = 43
  top = 67

  """

test "a pinned frame stays off a stud, and a loose one balances it" with scenarios {
  with_job(pinned_pier, () => {
    expect_plan("""
      2 frames in a group 34 x 20 in (seed 1).
      The group balances at eye level, and on the center line.
      Measure in inches, from the wall's left end and up from the floor.

      #  Frame  Left edge  Top edge  Wire rise  Nail across  Nail up  Fixing
      1  Pier   43         67        -          51           65       ANCHOR
      2  Dunes  61         67        -          69           65       nail

      Frame 1, Pier, needs 1 anchor: at 20 lb, it's over the limit of 15 lb.
        The one at 51 in is close to a stud's edge, and may hit wood.

      Saved the preview and 3 sheets of strips.

      """)
  })
}

const two_pins = wall_in_inches() + """
  [obstacle Sofa]
  left = 0
  bottom = 0
  size = 84 x 32
  clearance = 6

  [frame Gulls]
  size = 16 x 20
  weight = 3
  drop = 2
  left = 2
  top = 58

  [frame Shells]
  size = 10 x 10
  weight = 1
  drop = 1
  left = 20
  top = 58

  """

test "pins may be exactly the gap from the wall's end, the sofa and each other" with scenarios {
  with_job(two_pins, () => {
    expect_plan("""
      2 frames in a group 28 x 20 in (seed 1).
      The group balances 7 13/16 in below eye level, and 46 7/16 in left of the center line.
      Measure in inches, from the wall's left end and up from the floor.

      #  Frame   Left edge  Top edge  Wire rise  Nail across  Nail up  Fixing
      1  Gulls   2          58        -          10           56       nail
      2  Shells  20         58        -          25           57       nail

      Saved the preview and 2 sheets of strips.

      """)
  })
}

test "a pin that's 1/16 inch too near the sofa exits with 2" with scenarios {
  with_job(two_pins.replace("left = 2\ntop = 58", "left = 2\ntop = 57 15/16"), () => {
    expect_refusal(
      2,
      `job: line 17: "top" pins Gulls over or too close to Sofa: leave 6 in or more`,
    )
  })
}

const harbor = wall_in_inches() + """

  [set Harbor]
  align = top
  left = 40
  top = 76

  [frame Mast]
  size = 12 x 36
  weight = 4
  drop = 2
  set = Harbor

  [frame Buoy]
  size = 12 x 12
  weight = 2
  drop = 1
  set = Harbor

  [frame Shells]
  size = 10 x 10
  weight = 1
  drop = 1
  left = 55
  top = 56

  """

test "a pin in a set's empty corner exits with 2" with scenarios {
  with_job(harbor, () => {
    expect_refusal(
      2,
      `job: line 28: "left" pins Shells over or too close to the set Harbor: leave 2 in or more`,
    )
  })
}

test "if everything is pinned, every seed gives the same places" (seed: Int) {
  job = job_file.parse(each(two_pins, trees, harbor.replace("left = 55", "left = 68")))
  first = plan.make(job, 1, 1) else panic("there's room")
  expect plan.make(job, seed, 3) == plan.Plan { ..first, seed }
}
