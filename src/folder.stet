// Saves a plan's drawings. A sheet that's left over from an earlier plan would put holes in the
// wrong places, so the old drawings all go before any new one is saved.
import io
import ./booklet

const preview_name = "preview.svg"
pub const booklet_name = "sheets.html"

fn sheet_name(number: Int) -> Text { "sheet-{number.zero_pad(2)}.svg" }

// Whether this program could have given a file this name.
pub fn is_drawing(name: Str) -> Bool {
  if name == preview_name or name == booklet_name { return true }

  number = name.strip_prefix("sheet-")?.strip_suffix(".svg")?.to_int() else return false
  number >= 1 and name == sheet_name(number)
}

// Whatever one run saves, the next one knows to remove.
pub proof fn every_sheet_is_a_drawing(number: Int) {
  require number >= 1
  claim is_drawing(sheet_name(number)) and is_drawing(preview_name) and is_drawing(booklet_name)
}

fn path_of(folder: Path, name: Str) -> Path { "{folder}/{name}" }

fn remove_from(folder: Path, name: Str) {
  proved require is_drawing(name)
  claim if succeeds { io.remove returned _ }

  io.remove(path_of(folder, name))
}

pub fn save(folder: Path, preview: Str, sheets: [Text], is_one_file: Bool) {
  claim never uses io.remove except [remove_from]

  // Nothing is saved until every drawing that was found in the locked folder has been removed.
  claim before io.list_names(_) { io.lock returned _ }
  claim before io.save(_, _, _) {
    any io.list_names(listed) returned names {
      listed == folder and every name in names {
        if is_drawing(name) { remove_from(folder, name) returned _ }
      }
    }
  }

  // With one file, just the preview and that are saved, and it's bound from all of the sheets.
  claim if is_one_file and succeeds {
    io.save.calls.size == 2
      and io.save(path_of(folder, preview_name), preview.bytes, _) returned _
      and io.save(path_of(folder, booklet_name), booklet.bind(sheets).bytes, _) returned _
  }

  io.make_folders(folder)
  _lock = io.lock("{folder}/")
  found = io.list_names(folder)
  for at, name in found {
    invariant every done in found[..at] {
      if is_drawing(done) { remove_from(folder, done) returned _ }
    }

    if is_drawing(name) { remove_from(folder, name) }
  }

  io.save(path_of(folder, preview_name), preview)
  if is_one_file {
    io.save(path_of(folder, booklet_name), booklet.bind(sheets))
  } else {
    for index, sheet in sheets { io.save(path_of(folder, sheet_name(index + 1)), sheet) }
  }
}

expect is_drawing(each("preview.svg", "sheets.html", "sheet-01.svg", "sheet-100.svg"))

expect not is_drawing(
  each("sheet-1.svg", "sheet-00.svg", "sheet-+1.svg", "sheet-01.svg.bak", "sheet-music.svg")
)
