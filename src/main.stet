// nailplan JOB FOLDER: arranges a job's frames, prints where each nail goes, and saves drawings.
import cli
import io
import system
import ./drawings
import ./folder
import ./job { Job }
import ./job_file
import ./plan
import ./report
import ./search

type Tries = Int where 1 <= it <= 1_000_000

// Arranges framed pictures on a wall, and works out where each nail goes.
data Options {
  job: cli.File,        // the wall, its obstacles and the frames
  folder: cli.File,     // where to save preview.svg and sheet-01.svg onward
  seed: Int = 1,        // another seed gives another arrangement
  tries: Tries = 1000,  // how many arrangements to compare
  one_file: Bool,       // save the sheets as one sheets.html, to print from a browser
}

Options is cli.Cli { job as "JOB", folder as "FOLDER" }

table Trouble | exit_code: u8 {
  no_room     | 1
  bad_input   | 2
  lost_output | 3
}

data Failure { trouble: Trouble, message: Text }

fn read_job(file: cli.File) -> Job {
  if folder.is_drawing(file.text().cut_last('/').1 else file.text()) {
    fail Failure {
      trouble: :bad_input,
      message: "{file.text()}: this job file has a drawing's name, so saving could destroy it: rename it",
    }
  }

  text = io.read_text(file.path()) catch e { fail Failure { trouble: :bad_input, message: "{e}" } }
  job_file.parse(text) catch mistake {
    fail Failure { trouble: :bad_input, message: "{file.text()}: {mistake.text()}" }
  }
}

fn why_no_room(job: Job, tries: Tries) -> Text {
  if job.blocks.first_where(block => not search.fits_alone(job.wall, block)) is some(block) {
    return "{block.title()} doesn't fit anywhere on this wall, even by itself"
  }

  "no room for every frame in {tries.with_noun("try", "tries")}: use a smaller gap, fewer frames or more --tries"
}

fn run(options: Options) {
  claim never uses files except [files.read, folder.save]

  // Both kinds of drawing are of one plan, for this job and the seed and tries that were asked for.
  claim before folder.save(_, picture, pages, is_one_file) {
    is_one_file == options.one_file and any read_job(_) returned asked {
      plan.make(asked, options.seed, options.tries) is some(best)
        and picture == drawings.draw(best).preview
        and pages == drawings.draw(best).sheets
    }
  }

  // So is the table, and it's only printed once they're saved.
  claim before io.write_stdout(printed) {
    folder.save returned _ and any read_job(_) returned asked {
      plan.make(asked, options.seed, options.tries) is some(best)
        and printed.starts_with(report.text(best))
    }
  }

  job = read_job(options.job)
  made = plan.make(job, options.seed, options.tries)
    else fail Failure { trouble: :no_room, message: why_no_room(job, options.tries) }
  drawn = drawings.draw(made)
  place = if options.one_file { ", in {folder.booklet_name}" } else { "" }
  saved = "Saved the preview and {drawn.sheets.size.with_noun("sheet", "sheets")} of strips{place}."
  {
    folder.save(options.folder.path(), drawn.preview, drawn.sheets, options.one_file)
    io.write_stdout("{report.text(made)}\n{saved}\n")
  } catch e {
    fail Failure { trouble: :lost_output, message: "{e}" }
  }
}

fn main() -> u8 {
  options = cli.read<Options>("nailplan") catch e { return cli.report(e) }
  run(options) catch failure {
    return io.report(failure.trouble.exit_code, "nailplan: {system.unquoted_line(failure.message)}")
  }

  0
}
