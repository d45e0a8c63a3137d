// The drawings of whole jobs: what they show, that the table agrees with them, and their code.
import server/scenarios { run_command, write_file }
import ../agreement { Hung }
import ../drawings
import ../groupings { Grouping }
import ../job_file
import ../job_text { furniture, hall, lighthouse }
import ../main { expect_plan, saved_code, saved_preview, saved_sheets, with_job }
import ../plan
import ../report
import ../sketches { Sketch }
import ../svg_reading { obstacle_outlines, outlines, unhidden }
import ../units { Units }

// Runs the command, and returns where the sketch's prints land.
fn expect_outputs_agree(sketch: Sketch, units: Units, seed: u8) -> List<Hung> {
  result = run_command("job out --tries 2 --seed {seed}")
  expect result.exit_code == 0
  expect not result.stdout.contains(saved_code())

  group = agreement.hang_by_sheets(sketch, units, saved_sheets())
  agreement.expect_gaps_kept(group, sketch, units)
  agreement.expect_safe_fixings(group, sketch, units)
  agreement.expect_table_shows(group, units, result.stdout)
  agreement.expect_anchor_warnings(group, result.stdout)
  agreement.expect_wood_warnings(group, units, result.stdout)
  agreement.expect_preview_shows(group, saved_preview())
  group
}

test "the table, the preview and the sheets agree on which frame goes where" (
  sketch: Sketch,
  units: Units,
  seed: u8,
) with scenarios {
  with_job(sketch.job_file(units), () => { _ = expect_outputs_agree(sketch, units, seed) })
}

test "hung on the sheets' marks, sets have their shape and a pin is where it was put" (
  sketch: Sketch,
  grouping: Grouping,
  units: Units,
  seed: u8,
) with scenarios {
  with_job(grouping.job_file(sketch, units), () => {
    group = expect_outputs_agree(sketch, units, seed)
    grouping.expect_kept(group, sketch, units)

    picture = saved_preview()
    expect outlines(picture).size == grouping.set_count(sketch)
    expect picture.count(">pinned<") == if grouping.pin is none { 0 } else { 1 }
  })
}

test "an obstacle along the floor leaves the sofa and the switch in the preview" with scenarios {
  job = lighthouse
    + furniture("Sofa", 18, 0, "84 x 32")
    + furniture("Switch", 6, 40, "4 1/2 x 4 1/2")
    + furniture("Keep up", 0, 0, "120 x 52")
  with_job(job, () => {
    expect_plan("""
      1 frame in a group 16 x 20 in (seed 1).
      The group balances 7 in above eye level, and on the center line.
      Measure in inches, from the wall's left end and up from the floor.

      #  Frame       Left edge  Top edge  Wire rise  Nail across  Nail up  Fixing
      1  Lighthouse  52         74        -          60           72       nail

      Saved the preview and 1 sheet of strips.

      """)

    showing = unhidden(saved_preview())
    for name in ["Sofa", "Switch", "Keep up"] { expect showing.contains(">{name}<") }
    expect obstacle_outlines(showing).size == 3
  })
}

// Returns the code, and all the drawings with the code taken out.
fn code_and_paper(job: Str, options: Str) -> (Text, Text) {
  write_file("job", job)
  expect run_command("job out {options}").exit_code == 0
  code = saved_code()
  (code, (saved_preview() + saved_sheets().join("")).replace("Plan {code}", ""))
}

table Edit     | from: Str     | to: Str           | options: Str         | shows: Bool {
  comment      | "gap = 5"     | "gap = 5  # or 6" | "--tries 1"          | false
  weight_limit | "limit = 7"   | "limit = 8"       | "--tries 1"          | false
  more_tries   | "Pier"        | "Pier"            | "--tries 2"          | false
  seed         | "Pier"        | "Pier"            | "--tries 1 --seed 2" | true
  name         | "Pier"        | "Pear"            | "--tries 1"          | true
  wire         | "length = 48" | "length = 49"     | "--tries 1"          | true
  sheets_only  | "drop = 20"   | "drop = 20.0001"  | "--tries 1"          | true
  preview_only | "studs = 130" | "studs = 10, 130" | "--tries 1"          | true
}

test "the code changes exactly when something else on the paper does" with scenarios {
  change = each(Edit.all)
  with_job(hall, () => {
    (old_code, old_paper) = code_and_paper(hall, "--tries 1")
    (new_code, new_paper) = code_and_paper(hall.replace(change.from, change.to), change.options)
    expect (new_paper != old_paper) == change.shows
    expect (new_code != old_code) == change.shows
  })
}

// From one micrometer to the limit of 100 m.
table Extreme | cm: Str {
  least       | "0.0001"
  tiny        | "0.0003"
  least_frame | "0.6"
  small       | "1"
  usual       | "40"
  huge        | "9999"
  most        | "10000"
}

test "extreme measurements give a plan or a refusal, and never a crash" (
  wall: [Extreme; 2],
  sizes: [(Extreme, Extreme); 2],
  gap: Extreme?,
  eye: Extreme?,
  is_set: Bool,
) {
  var text = """
    [wall]
    units = cm
    size = {wall[0].cm} x {wall[1].cm}
    eye level = {eye?.cm else "0"}
    gap = {gap?.cm else "0"}
    weight limit = 0
    studs = 0
    """
  for (width, height) in sizes {
    text.add("\n[frame A]\nsize = {width.cm} x {height.cm}\nweight = 1000\ndrop = 0.3")
    if is_set { text.add("\nset = S") }
  }

  if is_set { text.add("\n[set S]") }

  job = job_file.parse(text) catch mistake {
    if eye is some(level) and Int(level) > Int(wall[1]) {
      expect mistake.message.starts_with(`"eye level" is above`)
    } else {
      expect sizes.any(((width, height)) => width is :least | :tiny or height is :least | :tiny)
      expect mistake.message.starts_with(`"size" is too small`)
    }

    return
  }

  made = plan.make(job, 1, 3) else return
  expect report.text(made).starts_with("2 frames")
  drawn = drawings.draw(made)
  expect drawn.preview.ends_with("</svg>\n")
  expect drawn.sheets.size >= 1
}
