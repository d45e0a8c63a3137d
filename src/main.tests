// These tests run the real main on a simulated machine.
import server/scenarios { CommandResult, read_file, run_command, write_file }
import ./agreement
import ./job_file
import ./job_text { furniture, hall, light_frame, wall_in_cm, wall_in_inches }
import ./plan
import ./samples { face_each_other }
import ./svg_reading { labels, pages }
import ./taping { tape_up_and_nail, uncovered_labels }
import ./units { inch }

// Runs `scene` on a machine that has the program, and `text` in a file named "job".
pub fn with_job(text: Str, scene: fn()) {
  scenarios.run(main, autostart: false, files: [("job", text)], scene)
}

pub fn saved_preview() -> Text { read_file("out/preview.svg") else panic("a preview") }

pub fn saved_sheets() -> List<Text> {
  var saved = List<Text>()
  while read_file("out/sheet-{(saved.size + 1).zero_pad(2)}.svg") is some(sheet) {
    saved.push(sheet)
  }

  saved
}

pub fn saved_pages() -> List<Text> {
  pages(read_file("out/sheets.html") else panic("the one file"))
}

// Returns the preview's code, which has to show on every piece too once the strips are taped.
pub fn saved_code() -> Text {
  [caption] =
    labels(saved_preview()).filter(each => each.text.starts_with("Plan ")) else panic("one code")
  for sheet in saved_sheets() {
    expect uncovered_labels(sheet).any(each => each.text == caption.text)
  }

  code = caption.text.trim_prefix("Plan ")
  expect code.size == 6 and code.bytes.all(byte => byte.is_digit() or byte.is_letter())
  code
}

pub fn expect_plan(printed: Str, options: Str = "") {
  expect run_command("job out {options}") == CommandResult { stdout: printed }
  agreement.expect_sheets_mark_table(saved_sheets(), printed)
}

pub fn expect_refusal(exit_code: u8, message: Str) {
  write_file("out/sheet-01.svg", "old")
  expect run_command("job out") == CommandResult { exit_code, stderr: "nailplan: {message}\n" }
  expect saved_sheets() == ["old"] and read_file("out/preview.svg") is none
}

// By hand: the wire's slack alone gives a rise of 3 cm, and 10 kg stretches that to 3.1.
test "the plan gives each nail, and warns of anchors" with scenarios {
  with_job(hall, () => {
    expect run_command("job out") == CommandResult {
      stdout: """
        1 frame in a group 50 x 60 cm (seed 1).
        The group balances at eye level, and on the center line.
        Measure in cm, from the wall's left end and up from the floor.

        #  Frame  Left edge  Top edge  Wire rise  Nail across  Nail up  Fixing
        1  Pier   125        180       3.1        131          163.1    stud
                                                  169          163.1    ANCHOR

        Frame 1, Pier, needs 1 anchor: at 10 kg, it's over the limit of 7 kg.

        Saved the preview and 2 sheets of strips.

        """,
    }
  })
}

test "a frame that's barely over the limit is said to weigh more than it" with scenarios {
  with_job(hall.replace("weight = 10", "weight = 7.04"), () => {
    expect run_command("job out --tries 5").stdout
      .contains("at 7.04 kg, it's over the limit of 7 kg")
  })
}

test "the plan says when the wall keeps the group from eye level" with scenarios {
  with_job(hall + furniture("Sideboard", 0, 0, "300 x 125"), () => {
    expect run_command("job out").stdout.contains("The group balances 10 cm above eye level")
  })
}

test "the plan says which way the group is pushed" with scenarios {
  (left, bottom, size, words) = each(
    (0, 175, "300 x 65", "10 cm below eye level, and on the center line"),
    (0, 0, "140 x 240", "at eye level, and 20 cm right of the center line"),
    (160, 0, "140 x 240", "at eye level, and 20 cm left of the center line"),
  )

  with_job(hall + furniture("Cupboard", left, bottom, size), () => {
    expect run_command("job out --tries 5").stdout.contains("The group balances {words}.")
  })
}

// The stud's edge is 1.905 cm from its middle, and an anchor needs 1.27 cm more.
test "the warning stops half an inch from a stud's edge" with scenarios {
  (stud, is_close) = each(("172.1749", true), ("172.175", false))
  with_job(hall.replace("studs = 130", "studs = 131, {stud}"), () => {
    printed = run_command("job out --tries 5").stdout
    expect printed.contains("needs 1 anchor") and printed.contains("close to a stud") == is_close
  })
}

test "an anchor that's just beside a stud gets a warning" with scenarios {
  with_job(hall.replace("studs = 130", "studs = 131, 171"), () => {
    expect run_command("job out").stdout.contains("The one at 169 cm is close to a stud's edge")
  })
}

test "an anchor that may hit wood says so on its sheet, and the stud beside it doesn't"
    with scenarios {
  heavy =
    pier_in_inches.replace("[frame", "studs = 53, 68\n[frame").replace("weight = 5", "weight = 20")
  with_job(heavy + "drop = 2\nhooks = 2\nhook spacing = 14\n", () => {
    expect run_command("job out") == CommandResult {
      stdout: """
        1 frame in a group 16 x 20 in (seed 1).
        The group balances at eye level, and on the center line.
        Measure in inches, from the wall's left end and up from the floor.

        #  Frame  Left edge  Top edge  Wire rise  Nail across  Nail up  Fixing
        1  Pier   52         67        -          53           65       stud
                                                  67           65       ANCHOR

        Frame 1, Pier, needs 1 anchor: at 20 lb, it's over the limit of 15 lb.
          The one at 67 in is close to a stud's edge, and may hit wood.

        Saved the preview and 2 sheets of strips.

        """,
    }

    [stud, anchor] = tape_up_and_nail(saved_sheets()) else panic("two holes")
    expect stud.nail.at.x == 53 * inch and not stud.nail.may_hit_wood
    expect anchor.nail.at.x == 67 * inch and anchor.nail.may_hit_wood

    // Its two sheets make one strip.
    expect not saved_sheets().any(sheet => sheet.contains("down"))
  })
}

test "a job that can't be read exits with 2" with scenarios {
  with_job(hall, () => {
    expect run_command("x out")
      == CommandResult { exit_code: 2, stderr: "nailplan: \"x\": no such file or folder\n" }
    expect run_command("job out --tries 0").exit_code == 2
    write_file("bad", hall + "color = red")
    result = run_command("bad out")
    expect result.exit_code == 2
      and result.stderr.starts_with(`nailplan: bad: line 17: "color" isn't`)
  })
}

// The frame's next setting is on line 9.
const pier_in_inches = wall_in_inches() + """
  [frame Pier]
  size = 16 x 20
  weight = 5

  """

// The frame's next setting is on line 10.
const pier_in_cm = wall_in_cm() + """
  eye level = 150
  [frame Pier]
  size = 40 x 50
  weight = 2

  """

test "a frame whose nail would show exits with 2, and gives the line to change" with scenarios {
  (start, hanger, setting) = each(
    (pier_in_inches, "drop = 1\nhook length = 1", `10: "hook length"`),
    (pier_in_cm, "drop = 0.29", `10: "drop"`),
    (
      pier_in_inches,
      "drop = 4 9/16\nwire span = 13\nwire length = 15\nhook length = 3/4",
      `11: "wire length"`,
    ),
    (pier_in_inches, "drop = 2\nhooks = 2\nhook spacing = 15 7/8", `11: "hook spacing"`),
  )

  with_job(start + hanger, () => {
    result = run_command("job out --tries 5")
    expect result.exit_code == 2 and result.stdout == "" and read_file("out/preview.svg") is none
    expect result.stderr.starts_with("nailplan: job: line {setting}")
    expect result.stderr.contains("the nail would show")
  })
}

test "a nail that's exactly 3 mm inside its frame is accepted" with scenarios {
  with_job(pier_in_cm + "drop = 0.3", () => {
    expect run_command("job out") == CommandResult {
      stdout: """
        1 frame in a group 40 x 50 cm (seed 1).
        The group balances at eye level, and on the center line.
        Measure in cm, from the wall's left end and up from the floor.

        #  Frame  Left edge  Top edge  Wire rise  Nail across  Nail up  Fixing
        1  Pier   130        175       -          150          174.7    nail

        Saved the preview and 1 sheet of strips.

        """,
    }
  })
}

test "a loaded wire may bring its nail to 1/8 inch from the top" with scenarios {
  hanger = "drop = 4 5/8\nwire span = 13\nwire length = 15\nhook length = 3/4"
  with_job(pier_in_inches + hanger, () => {
    expect run_command("job out") == CommandResult {
      stdout: """
        1 frame in a group 16 x 20 in (seed 1).
        The group balances at eye level, and on the center line.
        Measure in inches, from the wall's left end and up from the floor.

        #  Frame  Left edge  Top edge  Wire rise  Nail across  Nail up  Fixing
        1  Pier   52         67        3 3/4      60           66 7/8   nail

        Saved the preview and 1 sheet of strips.

        """,
    }
  })
}

test "frames that don't fit exit with 1, and say why" with scenarios {
  with_job(hall + "[frame Mural]\nsize = 291 x 50\nweight = 1\ndrop = 1", () => {
    expect run_command("job out --tries 9") == CommandResult {
      exit_code: 1,
      stderr: "nailplan: Mural doesn't fit anywhere on this wall, even by itself\n",
    }

    write_file("full", hall + "[frame Mural]\nsize = 290 x 200\nweight = 1\ndrop = 1")
    result = run_command("full out --tries 9")
    expect result.exit_code == 1
      and result.stderr.starts_with("nailplan: no room for every frame in 9 tries")
  })
}

test "two frames stay together beside a post, though one on each side would balance better"
    with scenarios {
  job = wall_in_inches("62 x 77")
    + "center = 25\n"
    + furniture("Paneling", 0, 0, "62 x 37")
    + furniture("Post", 20, 0, "4 x 77")
    + light_frame("Birch", "16 x 36").repeat(2)
  with_job(job, () => {
    expect_plan("""
      2 frames in a group 34 x 36 in (seed 1).
      The group balances at eye level, and 18 in right of the center line.
      Measure in inches, from the wall's left end and up from the floor.

      #  Frame  Left edge  Top edge  Wire rise  Nail across  Nail up  Fixing
      1  Birch  26         75        -          34           73       nail
      2  Birch  44         75        -          52           73       nail

      Saved the preview and 3 sheets of strips.

      """)
  })
}

// Three frames are one group if each is one gap from another.
fn expect_group_of_three(job: Str, seed: Int) {
  made = plan.make(job_file.parse(job), seed, 1000) else panic("there's room")
  rects = made.hangings.map(each => each.placed.rect())
  expect rects.size == 3
  expect rects.all(rect => rects.any(other => face_each_other(rect, other, 2 * inch)))
}

test "no frame hangs alone beyond a door when there's room beside the others" {
  frames = ["30 x 40", "24 x 18", "12 x 36"].map(size => light_frame("Print", size))
  job = wall_in_inches() + furniture("Door", 18, 0, "32 x 80") + frames.join("")
  expect_group_of_three(job, seed: each(1..=50))
}

test "two panoramas hang together above a pin or a television" {
  middle = each(
    light_frame("Favorite", "24 x 20", "left = 48\ntop = 67"),
    furniture("Television", 48, 47, "24 x 20"),
  )

  job = wall_in_inches()
    + furniture("Sofa", 18, 0, "84 x 32")
    + middle
    + light_frame("Panorama", "48 x 16").repeat(2)
  made = plan.make(job_file.parse(job), each(1..=3), each(1, 1000)) else panic("there's room")
  outlines = made.blocks.filter(each => each.block.pin is none).map(each => each.outline())
  expect outlines.map(rect => (rect.x.low, rect.y.high))
    == [(11 * inch, 85 * inch), (61 * inch, 85 * inch)]
}

test "two frames find room below a window" with scenarios {
  job = wall_in_inches("96 x 96")
    + furniture("Window", 30, 34, "36 x 48")
    + light_frame("Print", "36 x 24").repeat(2)
  with_job(job, () => {
    result = run_command("job out")
    expect result.exit_code == 0 and result.stdout.starts_with("2 frames in a group 74 x 24 in")
    expect result.stdout.contains("37 in below eye level, and on the center line")
  })
}

test "two panoramas that fill the wall above a pin are hung" with scenarios {
  job = wall_in_inches("108 x 91", "4")
    + furniture("Sofa", 12, 0, "84 x 32")
    + light_frame("Favorite", "10 x 20", "left = 49\ntop = 67")
    + light_frame("Panorama", "48 x 16").repeat(2)
  with_job(job, () => {
    expect_plan("""
      3 frames in a group 100 x 40 in (seed 1).
      The group balances 19 7/16 in above eye level, and on the center line.
      Measure in inches, from the wall's left end and up from the floor.

      #  Frame     Left edge  Top edge  Wire rise  Nail across  Nail up  Fixing
      1  Panorama  4          87        -          28           85       nail
      2  Favorite  49         67        -          54           65       nail
      3  Panorama  56         87        -          80           85       nail

      Saved the preview and 3 sheets of strips.

      """)
  })
}
