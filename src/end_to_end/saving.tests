// What the command saves in its folder, and what it removes and keeps. How a drawing is told from a
// file of hers is tested in folder.tests.
import sim
import server/scenarios { check_concurrent, read_file, run_command, write_file }
import ../job_text { furniture, hall, light_frame, lighthouse, wall_in_inches }
import ../main { expect_plan, saved_pages, saved_preview, saved_sheets, with_job }

const longer_hall = hall + "[frame Dunes]\nsize = 90 x 30\nweight = 1\ndrop = 1"

// Those of either hall's drawings that are in the folder.
fn saved_drawings() -> List<Text> {
  names = ["preview.svg", "sheets.html", "sheet-01.svg", "sheet-02.svg", "sheet-03.svg"]
  names.filter_map(name => read_file("out/{name}"))
}

fn sheets_saved_with(option: Str) -> List<Text> {
  if option == "--one-file" { saved_pages() } else { saved_sheets() }
}

test "a new plan replaces every old drawing and nothing else, whichever way each is saved"
    with scenarios {
  first = each("", "--one-file")
  (second, file_count) = each(("", 3), ("--one-file", 2))
  with_job(hall, () => {
    write_file("long", longer_hall)
    hers = ["out/index.html", "out/sheet-music.svg"]
    for path in hers { write_file(path, "mine") }
    expect run_command("long out --tries 5 {first}").exit_code == 0
    expect sheets_saved_with(first).size >= 3

    expect run_command("job out --tries 5 {second}").exit_code == 0
    expect sheets_saved_with(second) is [sheet, _] and sheet.contains("Sheet 1 of 2")
    expect saved_drawings().size == file_count and not saved_preview().contains("Dunes")
    for path in hers { expect read_file(path) == "mine" }
  })
}

test "two runs into one folder act as if one ran after the other" with scenarios {
  option = each("", "--one-file")
  with_job(hall, () => {
    write_file("long", longer_hall)
    check_concurrent("long out --tries 2", "job out --tries 2 {option}")
  })
}

test "whatever fails, drawings from two plans are never mixed" with scenarios {
  (first, second, file_count) = each(
    ("long out", "job out", 3),
    ("job out", "job out --one-file", 2),
    ("job out --one-file", "job out", 3),
  )

  with_job(hall, () => {
    write_file("long", longer_hall)
    expect run_command("{first} --tries 2 --seed 1").exit_code == 0
    exit_code = simulate(() => run_command("{second} --tries 2 --seed 2").exit_code)
    drawings = saved_drawings()
    expect drawings.all(text => text.contains("seed 1<"))
      or drawings.all(text => text.contains("seed 2<"))
    if read_file("out/sheets.html") is not none { expect saved_pages().size == 2 }
    if exit_code == 0 {
      expect drawings.size == file_count and drawings[0].contains("seed 2<")
    }
  })
}

test "a refused job saves and removes nothing" with scenarios {
  option = each("", "--one-file")
  has_old_plan = each(true, false)
  (file, exit_code, complaint) =
    each(("missing", 2, "no such file"), ("close", 2, "Gulls"), ("wide", 1, "Panorama"))

  with_job(hall, () => {
    write_file("close", wall_in_inches() + light_frame("Gulls", "16 x 12", "left = 1\ntop = 54"))
    write_file("wide", wall_in_inches() + light_frame("Panorama", "117 x 20"))
    if has_old_plan {
      expect run_command("job out --tries 5").exit_code == 0
    } else {
      write_file("out/sheets.html", "old")
    }

    before = saved_drawings()
    result = run_command("{file} out {option}")
    expect result.exit_code == exit_code and result.stdout == ""
    expect result.stderr.contains(complaint)
    expect before.size > 0 and saved_drawings() == before
  })
}

test "a folder that can't be made exits with 3, and prints no plan" with scenarios {
  with_job(hall, () => {
    result = run_command("job job --tries 5")
    expect result.exit_code == 3 and result.stdout == "" and read_file("job") == hall
  })
}

const contact_sheets = """
  <!doctype html>
  <html lang="en">
  <head>
  <meta charset="utf-8">
  <title>Contact sheets</title>
  </head>
  <body>Proofs of the harbor prints</body>
  </html>

  """

const logo = """
  <svg xmlns="http://www.w3.org/2000/svg" width="100" height="100">
  <title>My logo</title>
  <circle cx="50" cy="50" r="40"/>
  </svg>

  """

test "her own page or logo with a drawing's name is kept, and the run exits with 3" with scenarios {
  (name, contents, options) =
    each(("sheets.html", contact_sheets, ""), ("preview.svg", logo, "--one-file"))
  with_job(lighthouse, () => {
    write_file("out/{name}", contents)
    result = run_command("job out {options}")
    expect read_file("out/{name}") == contents
    expect result.exit_code == 3 and result.stdout == "" and result.stderr.contains(name)
  })
}

test "her files whose names are only like a drawing's are kept beside the plan" with scenarios {
  job = wall_in_inches()
    + furniture("Sofa", 18, 0, "84 x 34")
    + "clearance = 8\n"
    + light_frame("Harbor", "24 x 36")
  with_job(job, () => {
    hers = ["out/sheet-1.svg", "out/sheet.html"]
    for path in hers { write_file(path, "mine\n") }
    expect_plan("""
      1 frame in a group 24 x 36 in (seed 1).
      The group balances 3 in above eye level, and on the center line.
      Measure in inches, from the wall's left end and up from the floor.

      #  Frame   Left edge  Top edge  Wire rise  Nail across  Nail up  Fixing
      1  Harbor  48         78        -          60           76       nail

      Saved the preview and 1 sheet of strips.

      """)

    for path in hers { expect read_file(path) == "mine\n" }
  })
}

test "a job with no room exits with 1, even if her file is in the way" with scenarios {
  with_job(wall_in_inches() + light_frame("Mural", "58 x 46").repeat(2), () => {
    write_file("out/preview.svg", "mine\n")
    result = run_command("job out")
    expect result.exit_code == 1 and result.stdout == "" and result.stderr.contains("no room")
    expect saved_drawings() == ["mine\n"]
  })
}

test "a job file that the preview would replace is refused, and kept" with scenarios {
  with_job(hall, () => {
    write_file("out/preview.svg", lighthouse)
    result = run_command("out/preview.svg out")
    expect read_file("out/preview.svg") == lighthouse
    expect result.exit_code == 2 and result.stdout == "" and result.stderr.contains("rename")
  })
}

table JobName   | file: Str         | is_refused: Bool {
  preview       | "preview.svg"     | true
  saved_sheet   | "sheet-01.svg"    | true
  removed_sheet | "sheet-100.svg"   | true
  one_file      | "sheets.html"     | true
  other_page    | "sheet.html"      | false
  unpadded      | "sheet-1.svg"     | false
  sheet_zero    | "sheet-00.svg"    | false
  prefixed      | "my-preview.svg"  | false
  suffixed      | "preview.svg.txt" | false
}

test "a job file survives whatever it's called and wherever it is" with scenarios {
  name = each(JobName.all)
  (place, spelling) =
    each(("out/", "out/"), ("out/", "./out/../out//"), ("", ""), ("preview.svg/", "preview.svg/"))

  with_job(hall, () => {
    expect run_command("job earlier --tries 1").exit_code == 0
    old_sheet = read_file("earlier/sheet-01.svg") else panic("a sheet")
    write_file("out/sheet-07.svg", old_sheet)
    write_file("{place}{name.file}", hall)
    result = run_command("{spelling}{name.file} out --tries 1")
    expect read_file("{place}{name.file}") == hall
    if name.is_refused {
      expect result.exit_code == 2 and result.stdout == "" and result.stderr.contains("rename")
      expect read_file("out/sheet-07.svg") == old_sheet and read_file("out/sheet-02.svg") is none
    } else {
      expect result.exit_code == 0
    }
  })
}
