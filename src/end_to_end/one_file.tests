// What --one-file prints and saves. What it does to old drawings is in saving.tests.
import server/scenarios { CommandResult, read_file, run_command }
import ../agreement
import ../groupings { Grouping }
import ../job_text { hall, lighthouse, wall_in_cm, wall_in_inches }
import ../main { expect_plan, saved_pages, saved_sheets, with_job }
import ../sketches { Sketch }
import ../units { Units }

fn expect_plan_in_one_file(printed: Str, options: Str = "--one-file") {
  expect run_command("job out {options}") == CommandResult { stdout: printed }
  expect read_file("out/preview.svg") is not none and saved_sheets().is_empty()
  expect printed.contains("Saved the preview and {saved_pages().size} sheet")
  agreement.expect_sheets_mark_table(saved_pages(), printed)
}

test "the one file may have just one sheet" with scenarios {
  with_job(lighthouse, () => {
    expect_plan_in_one_file("""
      1 frame in a group 16 x 20 in (seed 1).
      The group balances at eye level, and on the center line.
      Measure in inches, from the wall's left end and up from the floor.

      #  Frame       Left edge  Top edge  Wire rise  Nail across  Nail up  Fixing
      1  Lighthouse  52         67        -          60           65       nail

      Saved the preview and 1 sheet of strips, in sheets.html.

      """)
  })
}

const bay_and_gulls = wall_in_inches() + """

  [frame Morning]
  size = 12 x 16
  weight = 3
  drop = 1
  set = Bay

  [frame Noon]
  size = 20 x 16
  weight = 6
  drop = 2
  set = Bay

  [frame Evening]
  size = 12 x 16
  weight = 3
  drop = 1
  set = Bay

  [frame Gulls]
  size = 16 x 12
  weight = 2
  drop = 1
  left = 52
  top = 54

  [set Bay]
  left = 36
  top = 72

  """

test "--one-file works between a seed and tries, and changes only the last line" with scenarios {
  measurements = """
    4 frames in a group 48 x 30 in (seed 7).
    The group balances 3 9/16 in above eye level, and on the center line.
    Measure in inches, from the wall's left end and up from the floor.

    #  Frame    Left edge  Top edge  Wire rise  Nail across  Nail up  Fixing
    1  Morning  36         72        -          42           71       nail
    2  Noon     50         72        -          60           70       nail
    3  Gulls    52         54        -          60           53       nail
    4  Evening  72         72        -          78           71       nail

    """

  with_job(bay_and_gulls, () => {
    expect_plan_in_one_file(
      "{measurements}\nSaved the preview and 6 sheets of strips, in sheets.html.\n",
      "--seed 7 --one-file --tries 50",
    )
    expect_plan(
      "{measurements}\nSaved the preview and 6 sheets of strips.\n",
      "--seed 7 --tries 50",
    )
  })
}

const salt_and_sea = wall_in_cm() + """
  eye level = 150
  studs = 30 every 40

  [frame Salt & <Sea>]
  size = 80 x 60
  weight = 9
  drop = 6
  hooks = 2
  hook spacing = 50
  left = 95
  top = 180

  """

test "the one file marks a stud and an anchor, for a name that looks like markup" with scenarios {
  with_job(salt_and_sea, () => {
    expect_plan_in_one_file("""
      1 frame in a group 80 x 60 cm (seed 1).
      The group balances at eye level, and 15 cm left of the center line.
      Measure in cm, from the wall's left end and up from the floor.

      #  Frame         Left edge  Top edge  Wire rise  Nail across  Nail up  Fixing
      1  Salt & <Sea>  95         180       -          110          174      stud
                                                       160          174      ANCHOR

      Frame 1, Salt & <Sea>, needs 1 anchor: at 9 kg, it's over the limit of 7 kg.

      Saved the preview and 3 sheets of strips, in sheets.html.

      """)
  })
}

test "the one file has exactly the separate sheets, beside the same preview and table" (
  sketch: Sketch,
  grouping: Grouping,
  units: Units,
  seed: u8,
) with scenarios {
  with_job(grouping.job_file(sketch, units), () => {
    separate = run_command("job out --tries 2 --seed {seed}")
    (picture, sheets) = (read_file("out/preview.svg"), saved_sheets())
    expect_plan_in_one_file(
      separate.stdout.replace("of strips.\n", "of strips, in sheets.html.\n"),
      "--one-file --tries 2 --seed {seed}",
    )
    expect saved_pages() == sheets and read_file("out/preview.svg") == picture
  })
}

test "--one-file takes no value" with scenarios {
  with_job(hall, () => {
    expect run_command("job out --one-file{each(" yes", "=yes", "=true", "=false")}").exit_code == 2
    expect read_file("out/preview.svg") is none
    expect run_command("--one-file job out --tries 1").exit_code == 0
  })
}
