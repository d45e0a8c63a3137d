// Saves a plan's drawings. A sheet that's left over from an earlier plan would put holes in the
// wrong places, so the old drawings all go before any new one is saved. No other file is touched.
import io
import ./booklet

const preview_name = "preview.svg"
pub const booklet_name = "sheets.html"

fn sheet_name(number: Int) -> Text { "sheet-{number.zero_pad(2)}.svg" }

// Whether this program could have given a file this name.
pub fn is_drawing(name: Str) -> Bool {
  if name == preview_name or name == booklet_name { return true }

  number = name.strip_prefix("sheet-")?.strip_suffix(".svg")?.to_int() else return false
  number >= 1 and name == sheet_name(number)
}

// Whatever one run saves, the next one knows to remove.
pub proof fn every_sheet_is_a_drawing(number: Int) {
  require number >= 1
  claim is_drawing(sheet_name(number)) and is_drawing(preview_name) and is_drawing(booklet_name)
}

fn path_of(folder: Path, name: Str) -> Path { "{folder}/{name}" }

const svg_tag = `<svg xmlns="http://www.w3.org/2000/svg" width="255mm" height="185mm" viewBox="0 0 255 185" font-family="Helvetica, Arial, sans-serif">`

// How the drawing with this name begins. Those that earlier versions saved have to match it too.
fn beginning_of(name: Str) -> Text {
  if name == booklet_name { return booklet.beginning }
  "{svg_tag}\n<title>{if name == preview_name { "Wall" } else { "Sheet" }} "
}

fn is_own_drawing(folder: Path, name: Str) -> Bool {
  claim never uses files except [files.read]
  claim every contents: List<u8> {
    if succeeds and result and io.holds(path_of(folder, name).display(), contents) {
      contents.starts_with(beginning_of(name))
    }
  }

  // Reading a named pipe would wait for a writer.
  path = path_of(folder, name)
  if io.stat(path)?.kind != :file { return false }

  beginning = beginning_of(name)
  io.open(path).read_exact(0, beginning.size) is some(start) and start == beginning.bytes
}

// Files that have a drawing's name, but aren't this program's.
pub data InTheWay { paths: List<Text> }

pub InTheWay is Shown {
  fn text(self) -> Text {
    "{@paths.join(", ")}: named like a drawing, but not made by this program: move or rename, or choose another folder"
  }
}

fn remove_from(folder: Path, name: Str) {
  proved require is_drawing(name)
  claim never uses files except [io.remove]
  claim if succeeds { io.remove returned _ }

  io.remove(path_of(folder, name))
}

pub fn save(folder: Path, preview: Str, sheets: [Text], is_one_file: Bool) {
  // Only a file that begins as its kind of drawing does is removed, and none is ever saved over.
  claim never uses files except [files.read, io.make_folders, io.lock, remove_from, io.save_new]
  claim before io.remove(removed, _) {
    any is_own_drawing(place, name) returned true { removed == path_of(place, name) }
  }

  // One file that's in the way keeps them all.
  claim before io.remove(_, _) {
    any io.list_names(listed) returned names {
      listed == folder and every name in names {
        if is_drawing(name) { is_own_drawing(folder, name) returned true }
      }
    }
  }

  // Nothing is saved until every drawing that was found in the locked folder has been removed.
  claim before io.list_names(_) { io.lock returned _ }
  claim before io.save_new(_, _, _) {
    any io.list_names(listed) returned names {
      listed == folder and every name in names {
        if is_drawing(name) { remove_from(folder, name) returned _ }
      }
    }
  }

  // With one file, just the preview and that are saved, and it's bound from all of the sheets.
  claim if is_one_file and succeeds {
    io.save_new.calls.size == 2
      and io.save_new(path_of(folder, preview_name), preview.bytes, _) returned _
      and io.save_new(path_of(folder, booklet_name), booklet.bind(sheets).bytes, _) returned _
  }

  io.make_folders(folder)
  _lock = io.lock("{folder}/")
  found = io.list_names(folder)
  var in_the_way = List<Text>()
  for at, name in found {
    invariant every done in found[..at] {
      if in_the_way.is_empty() and is_drawing(done) { is_own_drawing(folder, done) returned true }
    }

    if is_drawing(name) and not is_own_drawing(folder, name) { in_the_way.push("{folder}/{name}") }
  }

  if not in_the_way.is_empty() { fail InTheWay { paths: in_the_way } }

  for at, name in found {
    invariant every done in found[..at] {
      if is_drawing(done) { remove_from(folder, done) returned _ }
    }

    if is_drawing(name) { remove_from(folder, name) }
  }

  io.save_new(path_of(folder, preview_name), preview)
  if is_one_file {
    io.save_new(path_of(folder, booklet_name), booklet.bind(sheets))
  } else {
    for index, sheet in sheets { io.save_new(path_of(folder, sheet_name(index + 1)), sheet) }
  }
}

expect is_drawing(each("preview.svg", "sheets.html", "sheet-01.svg", "sheet-100.svg"))

expect not is_drawing(
  each("sheet-1.svg", "sheet-00.svg", "sheet-+1.svg", "sheet-01.svg.bak", "sheet-music.svg")
)
