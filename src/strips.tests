import ./samples { at }

fn marks_at(points: [Point]) -> List<Mark> {
  points.map(point => Mark { number: 1, name: "Pier", nail: Nail { at: point, fixing: :nail } })
}

fn outline_of(points: [Point]) -> List<(Int, Int, Point, Int)> {
  cut(marks_at(points), :metric)
    .map(piece => (piece.strip, piece.part, piece.corner, piece.marks.size))
}

test "nails at nearly one height share a strip, which may have a blank piece" {
  expect outline_of([at(150, 153), at(100, 150)])
    == [(1, 1, at(98, 148), 1), (1, 2, at(121, 148), 0), (1, 3, at(144, 148), 1)]
}

test "a nail that's much higher or further along gets a new strip" {
  expect outline_of([at(100, 150), at(100, 170), at(300, 150)])
    == [(1, 1, at(98, 148), 1), (2, 1, at(298, 148), 1), (3, 1, at(98, 168), 1)]
}

test "a join moves aside for a nail" {
  expect outline_of([at(100, 150), at(121, 150)])
    == [(1, 1, at(98, 148), 1), (1, 2, at(120, 148), 1)]
}

test "a strip never starts off the wall" { expect outline_of([at(0, 1)]) == [(1, 1, at(0, 0), 1)] }

test "nails too close for any join to miss are still all marked" {
  expect cut(marks_at(List.filled_by(60, x => at(x, 100))), :metric).sum(piece => piece.marks.size)
    == 60
}

type Across = Int where 0 <= it <= 2000 * mm
type Up = Int where 0 <= it <= 600 * mm

test "pieces join end to end, and each strip starts at a round measure and ends with a nail" (
  nails: [(Across, Up); 8],
  units: Units,
) {
  pieces = cut(marks_at(nails.map(((x, y)) => Point { x, y })), units)
  for index, piece in pieces {
    expect piece.corner.x % units.round_length == 0 and piece.corner.y % units.round_length == 0
    expect 0 < piece.length <= 235 * mm
    if pieces.get(index + 1) is some(next) and next.strip == piece.strip {
      expect next.corner == Point { x: piece.corner.x + piece.length, y: piece.corner.y }
    } else {
      expect piece.marks.size > 0
    }
  }
}
