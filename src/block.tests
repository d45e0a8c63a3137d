import ./rows { Level }
import ./samples { at, cm, frame, set_of }

fn corners(block: Block) -> List<Point> { block.members.map(each => each.corner) }

test "a row's frames are one gap apart, and level as asked" {
  (level, y) = each((Level.top, 20), (Level.middle, 10), (Level.bottom, 0))
  row = set_of([frame(10, 20), frame(30, 40), frame(20, 20)], level: level)
  expect corners(row) == [at(0, y), at(15, 0), at(50, y)]
  expect (row.width, row.height) == (70 * cm, 40 * cm)
}

test "rows are one gap apart and centered, even if the short last one is the widest" {
  frames = [frame(10, 20), frame(15, 30), frame(50, 10)]
  grid = set_of(frames, per_row: 2, level: :top)
  expect grid.frames() == frames
  expect corners(grid) == [at(10, 25), at(25, 15), at(0, 0)]
  expect (grid.width, grid.height) == (50 * cm, 45 * cm)
}

test "one per row makes a column, and more than there are makes one row" {
  frames = [frame(10, 20), frame(30, 20)]
  expect corners(set_of(frames, per_row: 1)) == [at(10, 25), at(0, 0)]
  expect corners(set_of(frames, per_row: each(2, 3, Int.max_value()))) == [at(0, 0), at(15, 0)]
}
