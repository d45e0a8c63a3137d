// How the command hangs a set. Pinned ones are in pins.tests.
import server/scenarios
import ../job_text { light_frame, wall_in_inches }
import ../main { expect_plan, expect_refusal, with_job }

const bay = wall_in_inches() + """

  [set Bay]

  [frame Morning]
  size = 12 x 16
  weight = 3
  drop = 5
  wire span = 10
  wire length = 11
  set = Bay

  [frame Noon]
  size = 20 x 24
  weight = 6
  drop = 7
  wire span = 17
  wire length = 19
  set = Bay

  [frame Evening]
  size = 12 x 16
  weight = 3
  drop = 5
  wire span = 10
  wire length = 12
  set = Bay

  """

test "a triptych hangs in order, and each of its wires has its own rise" with scenarios {
  with_job(bay, () => {
    expect_plan(
      """
        3 frames in a group 48 x 24 in (seed 7).
        The group balances at eye level, and on the center line.
        Measure in inches, from the wall's left end and up from the floor.

        #  Frame    Left edge  Top edge  Wire rise  Nail across  Nail up  Fixing
        1  Morning  36         65        2 5/16     42           62 5/16  nail
        2  Noon     50         69        4 1/4      60           66 1/4   nail
        3  Evening  72         65        3 5/16     78           63 5/16  nail

        Saved the preview and 5 sheets of strips.

        """,
      options: "--seed 7",
    )
  })
}

const stairs = """
  # The stairs
  [Wall]
  units = in
  size = 120 x 96
  Gap = 2  # or 3
  weight limit = 15

  [set Bay #2]
  per row = 1

  """

test "a column hangs from the top, despite comments, capitals and a # in its name" with scenarios {
  job = stairs
    + light_frame("Dusk", "20 x 10", "set = Bay #2  # on top")
    + light_frame("Dawn", "20 x 10", "set = Bay #2")
  with_job(job, () => {
    expect_plan("""
      2 frames in a group 20 x 22 in (seed 1).
      The group balances at eye level, and on the center line.
      Measure in inches, from the wall's left end and up from the floor.

      #  Frame  Left edge  Top edge  Wire rise  Nail across  Nail up  Fixing
      1  Dusk   50         68        -          60           66       nail
      2  Dawn   50         56        -          60           54       nail

      Saved the preview and 2 sheets of strips.

      """)
  })
}

const river = wall_in_inches() + """
  studs = 13, 29, 61, 93

  [set River]
  align = top

  [frame West]
  size = 12 x 20
  weight = 10
  drop = 2
  set = River

  [frame Bridge]
  size = 24 x 30
  weight = 20
  drop = 3
  set = River

  [frame East]
  size = 12 x 20
  weight = 10
  drop = 2
  set = River

  """

test "a set moves as a whole to put its heavy frame on a stud" with scenarios {
  with_job(river, () => {
    expect_plan("""
      3 frames in a group 52 x 30 in (seed 1).
      The group balances at eye level, and 1 in right of the center line.
      Measure in inches, from the wall's left end and up from the floor.

      #  Frame   Left edge  Top edge  Wire rise  Nail across  Nail up  Fixing
      1  West    35         70        -          41           68       nail
      2  Bridge  49         70        -          61           67       stud
      3  East    75         70        -          81           68       nail

      Saved the preview and 5 sheets of strips.

      """)
  })
}

const panorama = wall_in_inches("66 x 96") + """

  [set Panorama]

  [frame Morning]
  size = 20 x 16
  weight = 3
  drop = 2
  set = Panorama

  [frame Noon]
  size = 20 x 16
  weight = 3
  drop = 2
  set = Panorama

  [frame Evening]
  size = 20 x 16
  weight = 3
  drop = 2
  set = Panorama

  """

test "a set that fits nowhere exits with 1, and is named" with scenarios {
  with_job(panorama, () => {
    expect_refusal(1, "the set Panorama doesn't fit anywhere on this wall, even by itself")
  })
}
