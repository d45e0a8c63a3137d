import ./samples { at, bare_wall, frame, obstacle, pin }

fn square(side: Int) -> Block { Block.of_frame(frame(side, side)) }

fn with_one_frame() -> Layout {
  obstacles = [obstacle(at(0, 0), 100, 50, clearance: 20), obstacle(at(250, 100), 10, 10)]
  var layout = Layout.new(Wall { ..bare_wall(300, 200), obstacles })
  if layout.has_room(square(40), at(150, 100)) { layout.add(square(40), at(150, 100)) }
  layout
}

test "exactly the gap is enough, and a micrometer less is not" {
  (corner, closer) = each(
    (at(195, 100), Point { x: -1, y: 0 }),  // the other frame
    (at(150, 85), Point { x: 0, y: 1 }),
    (at(235, 100), Point { x: 1, y: 0 }),  // the switch
    (at(50, 70), Point { x: 0, y: -1 }),   // the sofa's clearance
    (at(5, 150), Point { x: -1, y: 0 }),   // the wall's edges
    (at(50, 185), Point { x: 0, y: 1 }),
  )

  layout = with_one_frame()
  expect layout.has_room(square(10), corner)
  expect not layout.has_room(square(10), corner.plus(closer))
}

test "a group moves only if its way is clear" {
  var layout = with_one_frame()
  expect not layout.shift(at(56, 0))
  expect layout.placed[0].corner == at(150, 100)
  expect layout.shift(at(55, -10))
  expect layout.placed[0].corner == at(205, 90)
}

test "a group with anything pinned doesn't move" {
  var layout = with_one_frame()
  pinned = Block.of_frame(frame(10, 10), pin(195, 110))
  if layout.has_room(pinned, at(195, 100)) { layout.add(pinned, at(195, 100)) }
  expect not layout.shift(at(1, 0))
  expect layout.placed.map(each => each.corner) == [at(150, 100), at(195, 100)]
}
