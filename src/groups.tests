import ./block { Block }
import ./geometry { Point }
import ./job { Obstacle, Wall }
import ./samples { at, bare_wall, face_each_other, cm, frame, obstacle, pin }
import ./units { mm }

// Hangs a 20 cm square at each corner that has room. The eye is at (100, 100).
fn squares(loose: [Point], pinned: [(Int, Int)] = [], obstacles: [Obstacle] = []) -> Layout {
  var layout = Layout.new(Wall { ..bare_wall(200, 200), obstacles })
  wanted = pinned.map(((x, y)) => (Block.of_frame(frame(20, 20), pin(x, y + 20)), at(x, y)))
    + loose.map(corner => (Block.of_frame(frame(20, 20)), corner))
  for (block, corner) in wanted {
    if layout.has_room(block, corner) { layout.add(block, corner) }
  }

  layout
}

test "two frames are one group only if they face each other across the gap" {
  (corner, groups) = each(
    (at(35, 10), 1),
    (at(29, 35), 1),
    (at(35, 10).plus(Point { x: 2, y: 0 }), 1),  // as rounding can leave it
    (at(35, 10).plus(Point { x: mm, y: 0 }), 2),
    (at(35, 30), 2),
    (at(35, 35), 2),
  )

  expect count(squares([at(10, 10), corner])) == groups
}

test "pins and a television are one group with what's beside them, and a door joins nothing" {
  pins = [(10, 10), (170, 170)]
  things = [obstacle(at(90, 90), 20, 20, clearance: 8), obstacle(at(120, 0), 20, 50)]
  expect count(squares([at(35, 10), at(118, 90)], pins, things)) == 1
  expect count(squares([at(95, 10), at(145, 10)], pins, things)) == 3
  expect count(squares([at(35, 10)], [], things)) == 2
}

type Step = Int where 1 <= it <= 16

// A slow model: every square starts with its own color, and each link repaints a whole group.
test "the count is that of a slow model" (loose: [(Step, Step); 12], pinned: List<(Step, Step)>) {
  layout = squares(loose.map(((x, y)) => at(5 * x, 5 * y)), pinned.map(((x, y)) => (5 * x, 5 * y)))
  var colors = List.filled_by(layout.placed.size, index => index)
  for i, a in layout.placed {
    for j, b in layout.placed {
      are_pinned = a.block.pin is not none and b.block.pin is not none
      if are_pinned or face_each_other(a.outline(), b.outline(), 5 * cm) {
        colors = colors.map(color => if color == colors[j] { colors[i] } else { color })
      }
    }
  }

  expect count(layout) == Set.of(colors).size
}
