// Divides the nails among level paper strips, and each strip into pieces that fit on a sheet.
import ./geometry { Point }
import ./job { Job }
import ./plan { Nail, Plan }
import ./units { Units, inch, mm }

pub const piece_width = 249 * mm
pub const piece_height = 166 * mm

// A nail is at least this far from a strip's left and bottom edges, unless the wall ends sooner.
const edge = 12 * mm

// Above this there's only room for a nail's label and the piece's heading.
pub const highest_mark = piece_height - 24 * mm

// The next piece is taped over at least this much of the one before.
const least_overlap = 14 * mm

// A join this near a nail would cut through its mark.
const join_clearance = 8 * mm

// Past this much blank paper, it's less work to measure for a new strip.
const longest_blank = 3 * piece_width

// `number` is the frame's.
pub data Mark { number: Int, name: Text, nail: Nail }

// Strips and their parts count from 1. `corner` is where the paper's lower left goes on the wall,
// and the next part begins `length` to its right.
pub data Piece { strip: Int, part: Int, corner: Point, length: Int, marks: List<Mark> }

spec fn marks_on(pieces: [Piece]) -> [Mark] { pieces.flat_map(piece => piece.marks) }

spec fn nails_numbered(marks: [Mark], number: Int) -> [Nail] {
  marks.filter(mark => mark.number == number).map(mark => mark.nail)
}

spec fn names_its_frame(mark: Mark, plan: Plan) -> Bool {
  1 <= mark.number <= plan.hangings.size
    and mark.name == plan.hangings[mark.number - 1].placed.frame.name
}

// Its marks are on the part that the next piece leaves uncovered, with 1 cm or more left to tape.
spec fn shows_its_marks(piece: Piece) -> Bool {
  0 < piece.length <= piece_width - 10 * mm and every mark in piece.marks {
    0 <= mark.nail.at.x - piece.corner.x < piece.length
      and 0 <= mark.nail.at.y - piece.corner.y <= highest_mark < piece_height
  }
}

// Its corner is at a whole number of half inches or centimeters, which a heading can give exactly.
spec fn is_at_round_measure(piece: Piece, units: Units) -> Bool {
  is_round(piece.corner.x, units)
    and is_round(piece.corner.y, units)
    and is_round(piece.length, units)
}

spec fn is_round(length: Int, units: Units) -> Bool {
  match units {
    :imperial => length % (inch / 2) == 0
    :metric => length % (10 * mm) == 0
  }
}

// `next` starts the next strip, or else is the next part of this one and begins level at its join.
spec fn follows(next: Piece, piece: Piece) -> Bool {
  if next.strip != piece.strip { return next.strip == piece.strip + 1 and next.part == 1 }

  next.part == piece.part + 1
    and next.corner.x == piece.corner.x + piece.length
    and next.corner.y == piece.corner.y
}

spec fn can_be_taped_up(pieces: [Piece], units: Units) -> Bool {
  every index, piece in pieces {
    shows_its_marks(piece)
      and is_at_round_measure(piece, units)
      and if index == 0 {
        piece.strip == 1 and piece.part == 1
      } else {
        follows(piece, pieces[index - 1])
      }
  }
}

pub fn pieces_for(plan: Plan) -> List<Piece> {
  // The marks that bear a frame's number are exactly its nails, and there are no other marks.
  claim every index, hanging in plan.hangings {
    is_permutation(nails_numbered(marks_on(result), index + 1), hanging.nails)
  }

  claim every mark in marks_on(result) { names_its_frame(mark, plan) }
  claim can_be_taped_up(result, plan.units)

  marks = marks_of(plan)
  pieces = cut(marks, plan.units)

  // Without this step, the prover needs a long search to see that each frame keeps its nails.
  prove every number: Int {
    is_permutation(nails_numbered(marks_on(pieces), number), nails_numbered(marks, number))
  }

  pieces
}

// From the job all the way to the pieces, no hanging point goes without a mark, or gets two.
pub proof fn one_mark_for_each_hook(job: Job, seed: Int, tries: Size) {
  require job.blocks.size > 0
  claim if plan.make(job, seed, tries) is some(made) and pieces_for(made) returns pieces {
    every index, hanging in made.hangings {
      marks_on(pieces).count(mark => mark.number == index + 1) == hanging.placed.frame.hanger.hooks
    }
  }
}

fn marks_of(plan: Plan) -> List<Mark> {
  claim every index, hanging in plan.hangings { nails_numbered(result, index + 1) == hanging.nails }
  claim every mark in result { names_its_frame(mark, plan) }

  var marks = List<Mark>()
  for index, hanging in plan.hangings {
    invariant every mark in marks { mark.number <= index and names_its_frame(mark, plan) }

    // Each earlier frame has all of its marks, and no later one uses its number.
    invariant every done in 0..index {
      nails_numbered(marks, done + 1) == plan.hangings[done].nails
    }

    name = hanging.placed.frame.name
    marks.append(hanging.nails.map(nail => Mark { number: index + 1, name, nail }))
  }

  marks
}

fn cut(marks: [Mark], units: Units) -> List<Piece> {
  claim is_permutation(marks_on(result), marks)
  claim can_be_taped_up(result, units)

  var pieces = List<Piece>(), unmarked = copy marks
  while not unmarked.is_empty() {
    invariant is_permutation(marks_on(pieces) + unmarked, marks)

    blank = next_piece(pieces.last(), unmarked, units.round_length)
    pieces.push(Piece { ..blank, marks: unmarked.filter(mark => blank.covers(mark)) })
    unmarked = unmarked.filter(mark => not blank.covers(mark))
  }

  pieces
}

fn is_in_row(mark: Mark, bottom: Int) -> Bool { 0 <= mark.nail.at.y - bottom <= highest_mark }

fn Piece.covers(self, mark: Mark) -> Bool {
  is_in_row(mark, @corner.y) and 0 <= mark.nail.at.x - @corner.x < @length
}

// Carries the last strip on if it has more nails in reach, or else starts one at the lowest nail.
// Every corner is a multiple of `step`, so that it's easy to measure.
fn next_piece(last: read Piece?, unmarked: [Mark], step: Int) -> Piece {
  if last is some(piece) {
    corner = Point { x: piece.corner.x + piece.length, y: piece.corner.y }
    if row_at(corner.y, unmarked).any(x => x - corner.x < longest_blank) {
      return blank_piece(piece.strip, piece.part + 1, corner, unmarked, step)
    }
  }

  lowest = unmarked.map(mark => mark.nail.at.y).min() else panic("a nail is still unmarked")
  bottom = paper_edge_before(lowest, step)
  leftmost = row_at(bottom, unmarked).min() else panic("the lowest nail is in this row")
  corner = Point { x: paper_edge_before(leftmost, step), y: bottom }
  blank_piece((last?.strip else 0) + 1, 1, corner, unmarked, step)
}

// How far across the nails are that a strip at this height could mark.
fn row_at(bottom: Int, marks: [Mark]) -> List<Int> {
  marks.filter(mark => is_in_row(mark, bottom)).map(mark => mark.nail.at.x)
}

fn paper_edge_before(nail: Int, step: Int) -> Int { max(nail - edge, 0) / step * step }

// The piece is as long as it can be with its join clear of every nail, if there's such a place.
fn blank_piece(strip: Int, part: Int, corner: Point, unmarked: [Mark], step: Int) -> Piece {
  row = row_at(corner.y, unmarked)
  lengths = List.filled_by((piece_width - least_overlap) / step, steps => (steps + 1) * step)
  clear =
    lengths.last_where(length => row.all(x => (corner.x + length - x).abs() >= join_clearance))
  Piece { strip, part, corner, length: clear else lengths[lengths.size - 1], marks: [] }
}
