// Uses printed sheets as README.md says to. Only a strip's first piece is measured onto the wall,
// and each of the others goes against the join that's drawn on the one before.
import ./geometry { Point }
import ./paper { Area }
import ./plan { Fixing, Nail }
import ./svg_reading { Label, between, boxes, labels, nail_marks, strokes }
import ./tape_measure { measure_with_unit }
import ./units { mm }

// A nail that was put in, with the frame's number and name as they're printed beside its mark.
pub data Hole { nail: Nail, number: Int, name: Text }

// A sheet that has been cut along its dashes. Its positions are still those on the page.
data Cutout {
  paper: Area,
  blue_line: Int,
  join: Int?,
  labels: List<Label>,
  marks: List<(Int, Int, Fixing)>,
}

// Returns the holes by their frames' numbers, and each frame's from left to right.
pub fn tape_up_and_nail(sheets: [Text]) -> List<Hole> {
  var pile = sheets.map(sheet => cut_out(sheet)), holes = List<Hole>(), strip = 0
  while not pile.is_empty() {
    strip += 1
    holes.append(tape_strip(edit pile, strip))
  }

  holes.sorted_by(hole => (hole.number, hole.nail.at.x))
}

// The labels that are whole once the sheet is cut out, and the next piece is taped over it.
pub fn uncovered_labels(sheet: Str) -> List<Label> {
  piece = cut_out(sheet)
  piece.labels.filter(label => piece.shows_label(label))
}

fn cut_out(sheet: Str) -> Cutout {
  [paper] = boxes(sheet, "none") else panic("one outline to cut along")
  [blue] = strokes(sheet, "#2f6fb3") else panic("one blue line")
  expect blue.from.1 == blue.to.1
  expect (blue.from.0, blue.to.0) == (paper.left, paper.left + paper.width)

  joins = strokes(sheet, "#22252a").filter(line => {
    line.from.1 == paper.top and line.to == (line.from.0, paper.top + paper.height)
  })

  expect joins.size <= 1
  Cutout {
    paper,
    blue_line: blue.from.1,
    join: joins.map(line => line.from.0).first(),
    labels: labels(sheet),
    marks: nail_marks(sheet),
  }
}

fn tape_strip(edit pile: List<Cutout>, strip: Int) -> List<Hole> {
  var piece = pick(edit pile, strip, 1), part = 1, holes = List<Hole>()
  place = piece.words_after("Bottom edge ") else panic("a place on the wall")
  part_count = piece.words_after("Strip {strip}, piece 1 of ")

  // Where the piece's left edge and its blue line are on the wall.
  var left = measure_with_unit(between(place, "Left edge ", " from"))
  level = measure_with_unit(place.cut_text(" up").0)
    + piece.paper.top
    + piece.paper.height
    - piece.blue_line
  loop {
    expect piece.words_after("Strip {strip}, piece {part} of ") == part_count
    for (x, y, fixing) in piece.marks {
      expect piece.shows(x, y)
      at = Point { x: left + x - piece.paper.left, y: level + piece.blue_line - y }
      holes.push(piece.read_beside(x, y, at, fixing))
    }

    join = piece.join else break
    part += 1
    expect join + 10 * mm <= piece.paper.left + piece.paper.width
    expect piece.words_after("piece ") == "{part}"
    left += join - piece.paper.left
    piece = pick(edit pile, strip, part)
  }

  expect part_count == "{part}"
  holes
}

fn pick(edit pile: List<Cutout>, strip: Int, part: Int) -> Cutout {
  heading = "Strip {strip}, piece {part} of "
  at = pile.find_where(piece => piece.words_after(heading) is not none) else panic("no {heading}")
  pile.remove(at)
}

fn Cutout.words_after(self, start: Str) -> Text? {
  label = try @labels.first_where(label => label.text.starts_with(start))
  label.text.trim_prefix(start)
}

// Whether a point is neither cut off nor under the next piece.
fn Cutout.shows(self, x: Int, y: Int) -> Bool {
  right = @join else (@paper.left + @paper.width)
  @paper.left <= x < right and @paper.top <= y <= @paper.top + @paper.height
}

fn Cutout.shows_label(self, label: Label) -> Bool {
  area = label.area()
  @shows(area.left, area.top) and @shows(area.left + area.width, area.top + area.height)
}

table instruction(fixing: Fixing) -> Str {
  :nail   => "nail"
  :stud   => "into the STUD"
  :anchor => "use an ANCHOR"
}

// Labels are matched with a mark by where they are on the paper, and not by their order in the
// file.
fn Cutout.read_beside(self, x: Int, y: Int, at: Point, fixing: Fixing) -> Hole {
  lines = @labels.filter(label => label.is_above(x, y)).sorted_by(label => label.y)
  [frame, advice, ..] = lines else panic("two lines or more above each mark")
  expect lines.all(label => @shows_label(label))
  expect advice.text == instruction(fixing)

  may_hit_wood = lines.size > 2
  if may_hit_wood {
    expect lines[2..].map(label => label.text) == ["may hit wood"]
  }

  Hole {
    nail: Nail { at, fixing, may_hit_wood },
    number: between(frame.text, "#", " ").to_int() else panic("a frame's number"),
    name: frame.text.cut(' ').1 else panic("a frame's name"),
  }
}
