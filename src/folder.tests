import system { FakeDisk }

with Fs, Disk, FileInfo, FileControl = FakeDisk.new()

// How drawings that are in her folders already begin. These must never follow a change to the code.
const svg = `<svg xmlns="http://www.w3.org/2000/svg" width="255mm" height="185mm" viewBox="0 0 255 185" font-family="Helvetica, Arial, sans-serif">`
const page = "<!doctype html>\n<html lang=\"en\">\n<head>\n<meta charset=\"utf-8\">"

table Slot | path: Str           | head: Str | title: Str {
  picture  | "out/preview.svg"   | svg       | "Wall "
  first    | "out/sheet-01.svg"  | svg       | "Sheet "
  late     | "out/sheet-100.svg" | svg       | "Sheet "
  bound    | "out/sheets.html"   | page      | "Nail strips</title>"
}

fn Slot.start(self) -> Text { "{@head}\n<title>{@title}" }

type Contents = drawing | drawing_for(Slot) | cut_at(u8) | changed_at(u8) | other(List<u8>)

fn Contents.in_slot(self, slot: Slot) -> List<u8> {
  var whole = concat([slot.start(), "and the rest"])
  match self {
    :drawing => {}
    :drawing_for(another) => return Contents.drawing.in_slot(another)
    :cut_at(at) => whole.truncate(Int(at) % slot.start().size)
    :changed_at(at) => whole[Int(at) % slot.start().size] = '?'
    :other(anything) => return anything
  }

  whole
}

test "one file that doesn't begin as its kind of drawing does keeps the whole folder as it was" (
  found: List<(Slot, Contents)>,
  is_one_file: Bool,
) {
  for (slot, contents) in found { Fs.files[slot.path] = contents.in_slot(slot) }
  before = copy Fs.files
  hers = Slot.all.filter(slot => {
    before.get(slot.path) is some(contents) and not contents.starts_with(slot.start())
  })

  save("out", "new preview", ["new sheet"], is_one_file) catch e {
    expect hers.size > 0 and Fs.files == before
    expect Slot.all.filter(slot => "{e}".contains(slot.path)) == hers
    return
  }

  expect hers.is_empty() and Fs.files.size == 2
  expect Fs.files.all((_, contents) => contents.contains("new "))
}

test "a folder with a drawing's name is kept, even if it's empty" {
  io.make_folders("out/sheets.html")
  expect save("out", "new preview", ["new sheet"], each(false, true)) fails InTheWay {
    paths: ["out/sheets.html"],
  }

  expect io.list_names("out") == ["sheets.html"]
}

test "on a disk that ignores capitals, her Preview.svg isn't saved over" {
  Fs.ignores_case = true
  Fs.files["out/Preview.svg"] = copy "mine".bytes
  expect save("out", "new preview", ["new sheet"], false) fails io.Error { reason: :exists, .. }
  expect io.read_text("out/Preview.svg") == "mine"
}
