import ./geometry { Rect }
import ./job { Frame }
import ./samples { at, bare_wall, cm, frame, loose, obstacle, pin, set_of }

fn best_of(wall: Wall, frames: [Frame], seed: Int = 1, tries: Size = 100) -> Layout {
  best_layout(Job { units: :metric, wall, blocks: loose(frames) }, seed, tries)
    else panic("there's room")
}

fn mixed_frames() -> List<Frame> {
  [frame(60, 80), frame(50, 40), frame(40, 50), frame(30, 40), frame(30, 30), frame(20, 25)]
}

test "a seed repeats its arrangement, and another gives a different one" {
  wall = bare_wall(400, 260)
  expect best_of(wall, mixed_frames(), seed: 7).placed
    == best_of(wall, mixed_frames(), seed: 7).placed
  expect best_of(wall, mixed_frames(), seed: 7).placed
    != best_of(wall, mixed_frames(), seed: 8).placed
}

test "a mixed group ends up with its center of area at the eye" {
  rects = best_of(bare_wall(400, 260), mixed_frames(), seed: each(1..=5)).rects()
  expect balance.distance(balance.Mass.of(rects).center(), at(200, 130)) <= 2.0
}

test "three upright frames make a level row" {
  corners =
    best_of(bare_wall(400, 260), List.filled(3, frame(30, 50))).placed.map(each => each.corner)
  expect corners.sorted_by(corner => corner.x) == [at(150, 105), at(185, 105), at(220, 105)]
}

test "a pair flanks a window that's at the eye" {
  wall = Wall { ..bare_wall(400, 260), obstacles: [obstacle(at(150, 70), 100, 120)] }
  middles = best_of(wall, List.filled(2, frame(30, 50))).rects().map(rect => rect.middle())
  expect middles.sorted_by(middle => middle.x) == [at(130, 130), at(270, 130)]
}

test "a frame below a television stays one gap from it" {
  (television, console) = (obstacle(at(140, 112), 120, 70), obstacle(at(125, 0), 150, 60))
  wall = Wall { ..bare_wall(400, 260), obstacles: [television, console] }
  rects = best_of(wall, [frame(60, 90), frame(30, 30), frame(12, 18)]).rects()
  expect rects.filter(rect => 140 * cm < rect.x.middle() < 260 * cm).map(rect => rect.y.high)
    == [107 * cm]
}

test "heavy frames that only fit between the studs are hung there" {
  wall = Wall { ..bare_wall(140, 120), studs: [10 * cm, 50 * cm, 90 * cm, 130 * cm] }
  layout = best_of(wall, List.filled(2, frame(60, 90, 9)))
  expect layout.wall == wall
  expect layout.placed.map(each => each.corner.x).sorted() == [75 * cm / 10, 725 * cm / 10]
}

test "there's no layout if a frame can't fit" {
  job = Job {
    units: :metric,
    wall: bare_wall(100, 100),
    blocks: loose([frame(20, 20), frame(91, 20)]),
  }

  expect best_layout(job, 1, 20) is none
}

type Cell = Int where 0 <= it <= 40
type Cells = Int where 1 <= it <= 16
type Clearance = Int where 0 <= it <= 8
type Things = List<(Cell, Cell, Cells, Cells, Clearance)> where it.size <= 3

data Unpinned { width: Cells, height: Cells, is_heavy: Bool, is_set: Bool }

fn Unpinned.block(self) -> Block {
  print = frame(@width + 4, @height + 4, if @is_heavy { 9 } else { 1 })
  if @is_set { set_of([print, frame(1, 1)]) } else { Block.of_frame(print) }
}

// Every measurement is in whole centimeters, so trying each of those leaves out no fit.
fn every_place(layout: Layout, block: Block) -> List<Rect> {
  (across, up) = (layout.wall.width / cm, layout.wall.height / cm)
  corners = List.filled_by(across * up, cell => at(cell % across, cell / across))
  corners
    .filter(corner => layout.has_room(block, corner))
    .map(corner => Rect.at(corner, block.width, block.height))
}

type NearCell = Int where 0 <= it <= 30

test "a frame is said to fit nowhere only if that's so" (
  things: [(NearCell, NearCell, Cells, Cells, Clearance); 3],
  width: Cells,
  height: Cells,
) {
  obstacles =
    things.map(((x, y, across, up, clearance)) => obstacle(at(x, y), across, up, clearance))
  wall = Wall { ..bare_wall(32, 40), obstacles }
  lone = Block.of_frame(frame(width, height))
  expect fits_alone(wall, lone) == (every_place(Layout.new(wall), lone).size > 0)
}

test "one or two unpinned frames or sets get a layout exactly when they fit" (
  first: Unpinned,
  second: Unpinned?,
  things: Things,
  pinned: (Cells, Cells)?,
  stud: Cell,
  seed: Int,
) {
  obstacles =
    things.map(((x, y, across, up, clearance)) => obstacle(at(x, y), across, up, clearance))
  wall = Wall { ..bare_wall(50, 40), obstacles, studs: [stud * cm] }
  var fixed = Layout.new(wall)
  if pinned is some((x, y)) {
    (block, corner) = (Block.of_frame(frame(4, 4), pin(3 * x, 2 * y + 4)), at(3 * x, 2 * y))
    if fixed.has_room(block, corner) { fixed.add(block, corner) }
  }

  var blocks = fixed.blocks() + [first.block()], places = every_place(fixed, first.block())
  if second is some(unpinned) {
    blocks.push(unpinned.block())
    others = every_place(fixed, unpinned.block())
    places.retain(place => others.any(other => place.is_clear_of(other, 5 * cm)))
  }

  expect (best_layout(Job { units: :metric, wall, blocks }, seed, 1) is none) == places.is_empty()
}
