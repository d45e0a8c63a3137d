// The paper strips at full size, one piece to a sheet.
import markup
import ./geometry { Span }
import ./paper { Area, Pen, box, label, line, margin, page_height, page_width, shorten }
import ./plan { Fixing, Plan }
import ./strips { Mark, Piece, piece_height, piece_width }
import ./units { Units, inch, mm }

const cut_line = Pen { color: paper.ink, dashes: "2 1" }
const thin_line = Pen { color: paper.ink }
const level_line = Pen { color: "#2f6fb3" }
const letters = 3 * mm
const widest_label = 44 * mm

// With less than this, a label could lose its frame's number, so it overlaps its neighbor instead.
const narrowest_label = 16 * mm

// From the bottom of a mark to the top of its label.
const labeled_mark_height = 18 * mm

// The room for "Plan" and any code.
const code_width = 24 * mm

pub fn draw(plan: Plan, code: Str) -> List<Text> {
  pieces = strips.pieces_for(plan)
  var sheets = List<Text>()
  for index, piece in pieces {
    title = "Sheet {index + 1} of {pieces.size}, seed {plan.seed}"
    part_count = pieces.count(other => other.strip == piece.strip)
    strip_count = pieces[pieces.size - 1].strip
    sheets.push(
      paper.page(
        title,
        draw_piece(piece, part_count, strip_count, plan.units, code) + footer(title, plan.units),
      )
    )
  }

  sheets
}

// Every piece says where it goes, so one that's blank or torn can be left out.
fn draw_piece(
  piece: Piece,
  part_count: Int,
  strip_count: Int,
  units: Units,
  code: Str,
) -> List<Html> {
  area = Area { left: margin, top: margin, width: piece_width, height: piece_height }
  floor = area.top + area.height
  place = "Bottom edge {units.show(piece.corner.y)} up from the floor. Left edge {units.show(piece.corner.x)} from the wall's left end."
  var parts: List<Html> = [
    box(area, "none", cut_line),
    line((area.left, floor - 4 * mm), (area.left + area.width, floor - 4 * mm), level_line),
    label(
      "Strip {piece.strip}, piece {piece.part} of {part_count}",
      (area.left + 3 * mm, area.top + 6 * mm),
      4 * mm,
    ),
    label(place, (area.left + 54 * mm, area.top + 6 * mm), letters),
  ]

  is_last = piece.part == part_count
  if not is_last {
    join = area.left + piece.length
    parts.push(box(Area { ..area, left: join, width: area.width - piece.length }, "#0000000d"))
    parts.push(line((join, area.top), (join, floor), thin_line))
    for row, words in ["Tape", "piece {piece.part + 1}", "over this"] {
      parts.push(label(words, (join + mm, area.top + (14 + 4 * row) * mm), letters))
    }
  }

  showing = Area { ..area, width: if is_last { area.width } else { piece.length } }
  (caption, for_labels) = draw_caption(code, reminder_for(piece, strip_count), showing)
  parts.extend(caption)
  for mark in piece.marks { parts.extend(draw_mark(mark, piece, for_labels)) }
  parts
}

// One strip can hide another's marks.
fn reminder_for(piece: Piece, strip_count: Int) -> Text? {
  if piece.part > 1 or strip_count == 1 { return none }
  "There are {strip_count} strips. Take each down before putting up the next."
}

// `showing` is the part of the piece that the next one leaves uncovered. Returns the caption, and
// what's left of that part for the marks' labels.
fn draw_caption(code: Str, reminder: Str?, showing: Area) -> (List<Html>, Area) {
  // Each phrase comes with how far along the caption it starts.
  var phrases: List<(Text, Int)> = [("Plan {code}", 0)], length = code_width
  if reminder is some(words) {
    phrases.push((words, length))
    length += paper.room_for(words, letters)
  }

  if 3 * mm + length + mm <= showing.width {
    (x, y) = (showing.left + 3 * mm, showing.top + 10 * mm)
    return (phrases.map(((words, along)) => label(words, (x + along, y), letters)), showing)
  }

  // A piece is only cut this short to keep its join clear of the marks, so there's room along that.
  (x, y) = (showing.left + showing.width - mm, showing.top + showing.height - 6 * mm)
  turned = phrases.map(((words, along)) => paper.turned_label(words, (x, y - along), letters))
  (turned, Area { ..showing, width: showing.width - letters })
}

table instruction(fixing: Fixing) -> Str {
  :nail   => "nail"
  :stud   => "into the STUD"
  :anchor => "use an ANCHOR"
}

// `room` is the piece, as far to the right as a label may go.
fn draw_mark(mark: Mark, piece: Piece, room: Area) -> List<Html> {
  x = room.left + mark.nail.at.x - piece.corner.x
  y = room.top + room.height - (mark.nail.at.y - piece.corner.y)
  Slot { align, offset, width } = label_slot(mark, piece, room.width)
  fixing = mark.nail.fixing
  var advice: List<Text> = [instruction(fixing)]
  if mark.nail.may_hit_wood { advice.push("may hit wood") }

  // A label with a warning is set smaller, so that its three lines fit in labeled_mark_height too.
  (height, line_step) = if mark.nail.may_hit_wood {
    (25 * mm / 10, 26 * mm / 10)
  } else {
    (letters, 4 * mm)
  }

  frame = shorten("#{mark.number} {mark.name}", max(width, narrowest_label), height)
  var parts: List<Html> = [paper.nail_mark((x, y), 3 * mm, fixing)]
  for row, words in [frame] + advice {
    // A line that's still short of room gets smaller letters, since no more can be left out.
    fitted = min(height, height * width / paper.room_for(words, height))
    at = (x + offset, y - 6 * mm - (advice.size - row) * line_step)
    parts.push(
      label(words, at, fitted, align, if row == 0 { paper.ink } else { paper.color(fixing) })
    )
  }

  parts
}

// Where a mark's label goes. `offset` is how far right of the nail it's aligned.
data Slot { align: paper.Align, offset: Int, width: Int }

// A label stays on the uncovered paper, and on its own side of halfway to each nail beside it.
fn label_slot(mark: Mark, piece: Piece, uncovered: Int) -> Slot {
  at = mark.nail.at
  on_paper = Span.starting(piece.corner.x - at.x + mm, uncovered - 2 * mm)
  var own = copy on_paper
  for other in piece.marks {
    if (other.nail.at.y - at.y).abs() >= labeled_mark_height { continue }

    across = other.nail.at.x - at.x
    if across < 0 { own.low = max(own.low, (across + mm) / 2) }
    if across > 0 { own.high = min(own.high, (across - mm) / 2) }
  }

  slot = widest_slot(own)
  if slot.width >= narrowest_label { return slot }

  overlapping = widest_slot(on_paper)
  Slot { ..overlapping, width: min(overlapping.width, narrowest_label) }
}

// `room` is measured from the nail. The label is centered unless it can be wider to one side.
fn widest_slot(room: Span) -> Slot {
  (start, end) = (max(room.low, -4 * mm), min(room.high, 4 * mm))
  slots = [
    Slot { align: :middle, offset: 0, width: min(2 * min(-room.low, room.high), widest_label) },
    Slot { align: :start, offset: start, width: min(room.high - start, widest_label) },
    Slot { align: :end, offset: end, width: min(end - room.low, widest_label) },
  ]

  slots.sorted_by(slot => -slot.width)[0]
}

// A printer that shrinks the page would move every nail, so each sheet has a bar to measure.
fn footer(title: Str, units: Units) -> List<Html> {
  (tick, ticks) = match units {
    :imperial => (inch, 4)
    :metric => (10 * mm, 10)
  }

  y = page_height - 2 * margin
  end = margin + ticks * tick
  var parts: List<Html> = [
    line((margin, y), (end, y), thin_line),
    label(
      "Print landscape at 100%. This bar has to measure {units.show(ticks * tick)}.",
      (end + 3 * mm, y),
      letters,
    ),
    label(title, (page_width - margin, y), letters, :end),
  ]

  for count in 0..=ticks {
    parts.push(line((margin + count * tick, y), (margin + count * tick, y - 3 * mm), thin_line))
  }

  parts
}
