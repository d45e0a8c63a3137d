// Where the command puts each nail, which ones get anchors, and which would show.
import server/scenarios { CommandResult, read_file, run_command }
import ../job_text { hall, wall_in_cm, wall_in_inches }
import ../main { expect_plan, saved_sheets, with_job }
import ../taping { tape_up_and_nail }
import ../units { inch }

// The frame's next setting is on line 9.
const pier_in_inches = wall_in_inches() + """
  [frame Pier]
  size = 16 x 20
  weight = 5

  """

// The frame's next setting is on line 10.
const pier_in_cm = wall_in_cm() + """
  eye level = 150
  [frame Pier]
  size = 40 x 50
  weight = 2

  """

// By hand: the wire's slack alone gives a rise of 3 cm, and 10 kg stretches that to 3.1.
test "the plan gives each nail, and warns of anchors" with scenarios {
  with_job(hall, () => {
    expect run_command("job out") == CommandResult {
      stdout: """
        1 frame in a group 50 x 60 cm (seed 1).
        The group balances at eye level, and on the center line.
        Measure in cm, from the wall's left end and up from the floor.

        #  Frame  Left edge  Top edge  Wire rise  Nail across  Nail up  Fixing
        1  Pier   125        180       3.1        131          163.1    stud
                                                  169          163.1    ANCHOR

        Frame 1, Pier, needs 1 anchor: at 10 kg, it's over the limit of 7 kg.

        Saved the preview and 2 sheets of strips.

        """,
    }
  })
}

const wired_pier = wall_in_cm() + """
  center = 120
  eye level = 150
  studs = 136

  [frame Pier]
  size = 50 x 60
  weight = 7.5
  drop = 20
  hooks = 2
  hook spacing = 20
  wire span = 44
  wire length = 50

  """

test "a lone frame that's 6 cm short of a stud stays centered, on two anchors" with scenarios {
  with_job(wired_pier, () => {
    expect_plan("""
      1 frame in a group 50 x 60 cm (seed 1).
      The group balances at eye level, and on the center line.
      Measure in cm, from the wall's left end and up from the floor.

      #  Frame  Left edge  Top edge  Wire rise  Nail across  Nail up  Fixing
      1  Pier   95         180       9.1        110          169.1    ANCHOR
                                                130          169.1    ANCHOR

      Frame 1, Pier, needs 2 anchors: at 7.5 kg, it's over the limit of 7 kg.

      Saved the preview and 1 sheet of strips.

      """)
  })
}

const marsh = wall_in_inches() + """
  studs = 48, 61

  [frame Marsh]
  size = 30 x 20
  weight = 15
  drop = 3
  hooks = 3
  hook spacing = 12
  hook length = 1/2

  """

test "a frame at the limit needs no anchor, and its nail in a stud is marked so" with scenarios {
  with_job(marsh, () => {
    expect_plan("""
      1 frame in a group 30 x 20 in (seed 1).
      The group balances at eye level, and on the center line.
      Measure in inches, from the wall's left end and up from the floor.

      #  Frame  Left edge  Top edge  Wire rise  Nail across  Nail up  Fixing
      1  Marsh  45         67        -          48           64 1/2   stud
                                                60           64 1/2   nail
                                                72           64 1/2   nail

      Saved the preview and 3 sheets of strips.

      """)
  })
}

test "a frame that's barely over the limit is said to weigh more than it" with scenarios {
  with_job(hall.replace("weight = 10", "weight = 7.04"), () => {
    expect run_command("job out --tries 5").stdout
      .contains("at 7.04 kg, it's over the limit of 7 kg")
  })
}

test "an anchor that's just beside a stud gets a warning" with scenarios {
  with_job(hall.replace("studs = 130", "studs = 131, 171"), () => {
    expect run_command("job out").stdout.contains("The one at 169 cm is close to a stud's edge")
  })
}

// The stud's edge is 1.905 cm from its middle, and an anchor needs 1.27 cm more.
test "the warning stops half an inch from a stud's edge" with scenarios {
  (stud, is_close) = each(("172.1749", true), ("172.175", false))
  with_job(hall.replace("studs = 130", "studs = 131, {stud}"), () => {
    printed = run_command("job out --tries 5").stdout
    expect printed.contains("needs 1 anchor") and printed.contains("close to a stud") == is_close
  })
}

test "an anchor that may hit wood says so on its sheet, and the stud beside it doesn't"
    with scenarios {
  heavy =
    pier_in_inches.replace("[frame", "studs = 53, 68\n[frame").replace("weight = 5", "weight = 20")
  with_job(heavy + "drop = 2\nhooks = 2\nhook spacing = 14\n", () => {
    expect run_command("job out") == CommandResult {
      stdout: """
        1 frame in a group 16 x 20 in (seed 1).
        The group balances at eye level, and on the center line.
        Measure in inches, from the wall's left end and up from the floor.

        #  Frame  Left edge  Top edge  Wire rise  Nail across  Nail up  Fixing
        1  Pier   52         67        -          53           65       stud
                                                  67           65       ANCHOR

        Frame 1, Pier, needs 1 anchor: at 20 lb, it's over the limit of 15 lb.
          The one at 67 in is close to a stud's edge, and may hit wood.

        Saved the preview and 2 sheets of strips.

        """,
    }

    [stud, anchor] = tape_up_and_nail(saved_sheets()) else panic("two holes")
    expect stud.nail.at.x == 53 * inch and not stud.nail.may_hit_wood
    expect anchor.nail.at.x == 67 * inch and anchor.nail.may_hit_wood

    // Its two sheets make one strip.
    expect not saved_sheets().any(sheet => sheet.contains("down"))
  })
}

test "a frame whose nail would show exits with 2, and gives the line to change" with scenarios {
  (start, hanger, setting) = each(
    (pier_in_inches, "drop = 1\nhook length = 1", `10: "hook length"`),
    (pier_in_cm, "drop = 0.29", `10: "drop"`),
    (
      pier_in_inches,
      "drop = 4 9/16\nwire span = 13\nwire length = 15\nhook length = 3/4",
      `11: "wire length"`,
    ),
    (pier_in_inches, "drop = 2\nhooks = 2\nhook spacing = 15 7/8", `11: "hook spacing"`),
  )

  with_job(start + hanger, () => {
    result = run_command("job out --tries 5")
    expect result.exit_code == 2 and result.stdout == "" and read_file("out/preview.svg") is none
    expect result.stderr.starts_with("nailplan: job: line {setting}")
    expect result.stderr.contains("the nail would show")
  })
}

test "a nail that's exactly 3 mm inside its frame is accepted" with scenarios {
  with_job(pier_in_cm + "drop = 0.3", () => {
    expect run_command("job out") == CommandResult {
      stdout: """
        1 frame in a group 40 x 50 cm (seed 1).
        The group balances at eye level, and on the center line.
        Measure in cm, from the wall's left end and up from the floor.

        #  Frame  Left edge  Top edge  Wire rise  Nail across  Nail up  Fixing
        1  Pier   130        175       -          150          174.7    nail

        Saved the preview and 1 sheet of strips.

        """,
    }
  })
}

test "a loaded wire may bring its nail to 1/8 inch from the top" with scenarios {
  hanger = "drop = 4 5/8\nwire span = 13\nwire length = 15\nhook length = 3/4"
  with_job(pier_in_inches + hanger, () => {
    expect run_command("job out") == CommandResult {
      stdout: """
        1 frame in a group 16 x 20 in (seed 1).
        The group balances at eye level, and on the center line.
        Measure in inches, from the wall's left end and up from the floor.

        #  Frame  Left edge  Top edge  Wire rise  Nail across  Nail up  Fixing
        1  Pier   52         67        3 3/4      60           66 7/8   nail

        Saved the preview and 1 sheet of strips.

        """,
    }
  })
}
