// Helpers that run the real main on a simulated machine, and read what it saved. The tests of whole
// jobs are in end_to_end/, with a file for each subject. Those that say `with scenarios` run main.
// The rest go from a job's text to its plan directly, which is quicker and gives exact lengths.
import server/scenarios { CommandResult, read_file, run_command, write_file }
import ./agreement
import ./job_text { hall, light_frame, wall_in_inches }
import ./svg_reading { labels, pages }
import ./taping { uncovered_labels }

// Runs `scene` on a machine that has the program, and `text` in a file named "job".
pub fn with_job(text: Str, scene: fn()) {
  scenarios.run(main, autostart: false, files: [("job", text)], scene)
}

pub fn saved_preview() -> Text { read_file("out/preview.svg") else panic("a preview") }

pub fn saved_sheets() -> List<Text> {
  var saved = List<Text>()
  while read_file("out/sheet-{(saved.size + 1).zero_pad(2)}.svg") is some(sheet) {
    saved.push(sheet)
  }

  saved
}

pub fn saved_pages() -> List<Text> {
  pages(read_file("out/sheets.html") else panic("the one file"))
}

// Returns the preview's code, which has to show on every piece too once the strips are taped.
pub fn saved_code() -> Text {
  [caption] =
    labels(saved_preview()).filter(each => each.text.starts_with("Plan ")) else panic("one code")
  for sheet in saved_sheets() {
    expect uncovered_labels(sheet).any(each => each.text == caption.text)
  }

  code = caption.text.trim_prefix("Plan ")
  expect code.size == 6 and code.bytes.all(byte => byte.is_digit() or byte.is_letter())
  code
}

pub fn expect_plan(printed: Str, options: Str = "") {
  expect run_command("job out {options}") == CommandResult { stdout: printed }
  agreement.expect_sheets_mark_table(saved_sheets(), printed)
}

pub fn expect_refusal(exit_code: u8, message: Str) {
  write_file("out/sheet-01.svg", "old")
  expect run_command("job out") == CommandResult { exit_code, stderr: "nailplan: {message}\n" }
  expect saved_sheets() == ["old"] and read_file("out/preview.svg") is none
}

test "a job that can't be read exits with 2" with scenarios {
  with_job(hall, () => {
    expect run_command("x out")
      == CommandResult { exit_code: 2, stderr: "nailplan: \"x\": no such file or folder\n" }
    expect run_command("job out --tries 0").exit_code == 2
    write_file("bad", hall + "color = red")
    result = run_command("bad out")
    expect result.exit_code == 2
      and result.stderr.starts_with(`nailplan: bad: line 17: "color" isn't`)
  })
}

test "a misspelled setting or a decimal comma exits with 2, and is named" with scenarios {
  (key, value) = each(("centre", "50"), ("studs", "60,5"))
  with_job(wall_in_inches() + "{key} = {value}\n" + light_frame("Birch", "12 x 24"), () => {
    result = run_command("job out")
    expect result.exit_code == 2 and result.stdout == ""
    expect result.stderr.starts_with("nailplan: job: line 6: \"{key}\"")
  })
}
