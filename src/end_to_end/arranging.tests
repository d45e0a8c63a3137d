// Where a group hangs among obstacles, and what's said when it's off center or has no room.
import server/scenarios { CommandResult, run_command, write_file }
import ../job_file
import ../job_text { furniture, hall, light_frame, wall_in_inches }
import ../main { expect_plan, with_job }
import ../plan
import ../samples { face_each_other }
import ../units { inch }

test "the plan says when the wall keeps the group from eye level" with scenarios {
  with_job(hall + furniture("Sideboard", 0, 0, "300 x 125"), () => {
    expect run_command("job out").stdout.contains("The group balances 10 cm above eye level")
  })
}

test "the plan says which way the group is pushed" with scenarios {
  (left, bottom, size, words) = each(
    (0, 175, "300 x 65", "10 cm below eye level, and on the center line"),
    (0, 0, "140 x 240", "at eye level, and 20 cm right of the center line"),
    (160, 0, "140 x 240", "at eye level, and 20 cm left of the center line"),
  )

  with_job(hall + furniture("Cupboard", left, bottom, size), () => {
    expect run_command("job out --tries 5").stdout.contains("The group balances {words}.")
  })
}

test "two frames flank a television at its clearance" with scenarios {
  job = wall_in_inches()
    + furniture("Television", 50, 45, "20 x 24")
    + "clearance = 4\n"
    + light_frame("Birch", "12 x 24").repeat(2)
  with_job(job, () => {
    expect_plan("""
      2 frames in a group 52 x 24 in (seed 1).
      The group balances at eye level, and on the center line.
      Measure in inches, from the wall's left end and up from the floor.

      #  Frame  Left edge  Top edge  Wire rise  Nail across  Nail up  Fixing
      1  Birch  34         69        -          40           67       nail
      2  Birch  74         69        -          80           67       nail

      Saved the preview and 2 sheets of strips.

      """)
  })
}

test "two frames stay together beside a post, though one on each side would balance better"
    with scenarios {
  job = wall_in_inches("62 x 77")
    + "center = 25\n"
    + furniture("Paneling", 0, 0, "62 x 37")
    + furniture("Post", 20, 0, "4 x 77")
    + light_frame("Birch", "16 x 36").repeat(2)
  with_job(job, () => {
    expect_plan("""
      2 frames in a group 34 x 36 in (seed 1).
      The group balances at eye level, and 18 in right of the center line.
      Measure in inches, from the wall's left end and up from the floor.

      #  Frame  Left edge  Top edge  Wire rise  Nail across  Nail up  Fixing
      1  Birch  26         75        -          34           73       nail
      2  Birch  44         75        -          52           73       nail

      Saved the preview and 3 sheets of strips.

      """)
  })
}

// Three frames are one group if each is one gap from another.
fn expect_group_of_three(job: Str, seed: Int) {
  made = plan.make(job_file.parse(job), seed, 1000) else panic("there's room")
  rects = made.hangings.map(each => each.placed.rect())
  expect rects.size == 3
  expect rects.all(rect => rects.any(other => face_each_other(rect, other, 2 * inch)))
}

test "no frame hangs alone beyond a door when there's room beside the others" {
  frames = ["30 x 40", "24 x 18", "12 x 36"].map(size => light_frame("Print", size))
  job = wall_in_inches() + furniture("Door", 18, 0, "32 x 80") + frames.join("")
  expect_group_of_three(job, seed: each(1..=50))
}

test "two panoramas hang together above a pin or a television" {
  middle = each(
    light_frame("Favorite", "24 x 20", "left = 48\ntop = 67"),
    furniture("Television", 48, 47, "24 x 20"),
  )

  job = wall_in_inches()
    + furniture("Sofa", 18, 0, "84 x 32")
    + middle
    + light_frame("Panorama", "48 x 16").repeat(2)
  made = plan.make(job_file.parse(job), each(1..=3), each(1, 1000)) else panic("there's room")
  outlines = made.blocks.filter(each => each.block.pin is none).map(each => each.outline())
  expect outlines.map(rect => (rect.x.low, rect.y.high))
    == [(11 * inch, 85 * inch), (61 * inch, 85 * inch)]
}

test "two frames find room below a window" with scenarios {
  job = wall_in_inches("96 x 96")
    + furniture("Window", 30, 34, "36 x 48")
    + light_frame("Print", "36 x 24").repeat(2)
  with_job(job, () => {
    result = run_command("job out")
    expect result.exit_code == 0 and result.stdout.starts_with("2 frames in a group 74 x 24 in")
    expect result.stdout.contains("37 in below eye level, and on the center line")
  })
}

test "two panoramas that fill the wall above a pin are hung" with scenarios {
  job = wall_in_inches("108 x 91", "4")
    + furniture("Sofa", 12, 0, "84 x 32")
    + light_frame("Favorite", "10 x 20", "left = 49\ntop = 67")
    + light_frame("Panorama", "48 x 16").repeat(2)
  with_job(job, () => {
    expect_plan("""
      3 frames in a group 100 x 40 in (seed 1).
      The group balances 19 7/16 in above eye level, and on the center line.
      Measure in inches, from the wall's left end and up from the floor.

      #  Frame     Left edge  Top edge  Wire rise  Nail across  Nail up  Fixing
      1  Panorama  4          87        -          28           85       nail
      2  Favorite  49         67        -          54           65       nail
      3  Panorama  56         87        -          80           85       nail

      Saved the preview and 3 sheets of strips.

      """)
  })
}

test "frames that don't fit exit with 1, and say why" with scenarios {
  with_job(hall + "[frame Mural]\nsize = 291 x 50\nweight = 1\ndrop = 1", () => {
    expect run_command("job out --tries 9") == CommandResult {
      exit_code: 1,
      stderr: "nailplan: Mural doesn't fit anywhere on this wall, even by itself\n",
    }

    write_file("full", hall + "[frame Mural]\nsize = 290 x 200\nweight = 1\ndrop = 1")
    result = run_command("full out --tries 9")
    expect result.exit_code == 1
      and result.stderr.starts_with("nailplan: no room for every frame in 9 tries")
  })
}
