// Saves a plan's drawings. A sheet that's left over from an earlier plan would put holes in the
// wrong places, so the old drawings all go before any new one is saved.
import io

const preview_name = "preview.svg"

fn sheet_name(number: Int) -> Text { "sheet-{number.zero_pad(2)}.svg" }

// Whether this program could have given a file this name.
pub fn is_drawing(name: Str) -> Bool {
  if name == preview_name { return true }

  number = name.strip_prefix("sheet-")?.strip_suffix(".svg")?.to_int() else return false
  number >= 1 and name == sheet_name(number)
}

pub fn save(folder: Path, preview: Str, sheets: [Text]) {
  io.make_folders(folder)
  _lock = io.lock("{folder}/")
  for name in io.list_names(folder) {
    if is_drawing(name) { io.remove("{folder}/{name}") }
  }

  io.save("{folder}/{preview_name}", preview)
  for index, sheet in sheets { io.save("{folder}/{sheet_name(index + 1)}", sheet) }
}

expect is_drawing(each("preview.svg", "sheet-01.svg", "sheet-100.svg"))

expect not is_drawing(
  each("sheet-1.svg", "sheet-00.svg", "sheet-+1.svg", "sheet-01.svg.bak", "sheet-music.svg")
)
