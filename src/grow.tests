import ./geometry { Rect }
import ./job { Frame, Hanger }
import ./samples { at, bare_wall, cm, face_each_other, frame, loose, obstacle, pin, set_of }
import ./spots { Surroundings }
import ./units { Length }

type Seed = Int where 0 <= it < 1000
type Side = Int where 10 <= it <= 60

fn arranged(wall: Wall, frames: [Frame], seed: Int) -> Layout? {
  var rng = random.new(seed)
  arrange(wall, loose(frames), edit rng)
}

fn first_rect(wall: Wall, frames: [Frame], seed: Int) -> Rect {
  (arranged(wall, frames, seed) else panic("there's room")).rects()[0]
}

test "a lone frame is centered at the eye" (seed: Seed) {
  expect first_rect(bare_wall(300, 240), [frame(40, 60)], seed).middle() == at(150, 120)
}

test "a lone frame rises just enough to clear the furniture" (seed: Seed) {
  wall = Wall { ..bare_wall(300, 240), obstacles: [obstacle(at(50, 0), 200, 90, clearance: 15)] }
  expect first_rect(wall, [frame(40, 60)], seed) == Rect.at(at(130, 105), 40 * cm, 60 * cm)
}

test "a lone frame moves to a stud only if it's heavy and the stud is near" (seed: Seed) {
  (stud, kilograms, middle) = each((153, 8, 153), (153, 7, 150), (170, 8, 150))
  wall = Wall { ..bare_wall(300, 240), studs: [stud * cm] }
  expect first_rect(wall, [frame(40, 60, kilograms)], seed).x.middle() == middle * cm
}

test "over furniture too, a lone heavy frame moves to a stud only if it's near" (seed: Seed) {
  (stud, middle) = each((164, 150), (153, 153))
  sideboard = obstacle(at(50, 0), 200, 115, clearance: 15)
  wall = Wall { ..bare_wall(300, 240), studs: [stud * cm], obstacles: [sideboard] }
  expect first_rect(wall, [frame(40, 60, 8)], seed).middle() == at(middle, 160)
}

test "in a group, a heavy frame finds studs for both of its hooks" (seed: Seed) {
  wall = Wall { ..bare_wall(400, 240), studs: [135 * cm, 175 * cm, 215 * cm, 255 * cm] }
  heavy = frame(60, 60, 12, hanger: Hanger { hooks: 2, spacing: 40 * cm, drop: cm })
  left = first_rect(wall, [frame(50, 50), frame(40, 50), heavy, frame(30, 40)], seed).x.low
  expect wall.studs.has(left + 10 * cm) and wall.studs.has(left + 50 * cm)
}

test "frames that only just fit are packed in" (seed: Seed) {
  expect arranged(bare_wall(95, 95), List.filled(4, frame(40, 40)), seed) is not none
  expect arranged(bare_wall(94, 95), List.filled(4, frame(40, 40)), seed) is none
}

test "frames go on both sides of a door if they have to" (seed: Seed) {
  wall = Wall {
    ..bare_wall(400, 60),
    obstacles: [obstacle(at(60, 0), 120, 60), obstacle(at(240, 0), 160, 60)],
  }

  expect arranged(wall, [frame(40, 40), frame(40, 40)], seed) is not none
}

test "on an open wall, each frame is exactly one gap from an earlier one" (
  sizes: [(Side, Side); 7],
  seed: Seed,
) {
  layout = arranged(bare_wall(900, 900), sizes.map(((w, h)) => frame(w, h)), seed)
    else panic("there's room")
  rects = layout.rects()
  for i in 1..7 {
    expect rects[..i].any(earlier => face_each_other(rects[i], earlier, 5 * cm))
  }
}

type Reach = Int where 1 <= it <= 80
type Clearance = Int where 0 <= it <= 8
type Kilograms = Int where 1 <= it <= 14
type Group = List<(Side, Side, Kilograms)> where 1 <= it.size <= 6

test "around a centerpiece, each frame is exactly one gap from it or from an earlier frame" (
  group: Group,
  reach: [Reach; 4],
  clearance: Clearance,
  stud: Side?,
  seed: Seed,
) {
  [left, right, below, above] = reach
  centerpiece = obstacle(at(450 - left, 450 - below), left + right, below + above, clearance)
  studs = if stud is some(first) {
    List.filled_by(20, n => Length((first + 40 * n) * cm))
  } else {
    []
  }

  wall = Wall { ..bare_wall(900, 900), obstacles: [centerpiece], studs }
  layout = arranged(wall, group.map(((w, h, kilograms)) => frame(w, h, kilograms)), seed)
    else panic("there's room")
  rects = layout.rects()
  for i, rect in rects {
    expect face_each_other(rect, centerpiece.rect, max(clearance, 5) * cm)
      or rects[..i].any(earlier => face_each_other(rect, earlier, 5 * cm))
  }
}

type Place = Int where 0 <= it <= 200
type Hooks = Int where 1 <= it <= 3

test "whatever is in the way, studs move a lone frame 5 cm at most, and only onto a stud" (
  things: [(Place, Place, Place, Place); 2],
  width: Side,
  hooks: Hooks,
  stud: Side,
  seed: Seed,
) {
  obstacles = things.map(((x, y, across, up)) => obstacle(at(x, y), across + 1, up + 1))
  plain = Wall { ..bare_wall(500, 300), eye: at(150, 120), obstacles }
  wall = Wall { ..plain, studs: List.filled_by(11, n => Length((stud + 40 * n) * cm)) }
  heavy = frame(width, 40, 8, hanger: Hanger { hooks, spacing: width * cm / 3, drop: cm })
  (moved, unmoved) = (first_rect(wall, [heavy], seed), first_rect(plain, [heavy], seed))
  expect moved.y == unmoved.y and (moved.x.low - unmoved.x.low).abs() <= 5 * cm
  nails = List.filled_by(hooks, hook => moved.x.low + heavy.nail_offset(hook))
  expect moved == unmoved or nails.any(x => wall.studs.any(middle => middle == x))
}

fn layout_of(wall: Wall, blocks: [Block], seed: Int) -> Layout {
  var rng = random.new(seed)
  arrange(wall, blocks, edit rng) else panic("there's room")
}

// The large frame has four times the area, so the center is a fifth of the way to the small one's.
test "a lone set balances by its frames' areas, and not by its outline" (seed: Seed) {
  pair = set_of([frame(40, 40), frame(20, 20)], level: :top)
  expect layout_of(bare_wall(300, 240), [pair], seed).rects().map(rect => rect.middle())
    == [at(143, 118), at(178, 128)]
}

test "a lone set moves 5 cm at most for studs, and only for a frame that's heavy itself" (
  seed: Seed,
) {
  (kilograms, offset, moved) = each((8, 4, 4), (8, -4, -4), (8, 6, 0), (7, 4, 0))
  middles: List<Int> = each([105], [195], [105, 150, 195])
  wall = Wall { ..bare_wall(300, 240), studs: middles.map(x => Length((x + offset) * cm)) }
  layout = layout_of(wall, [set_of(List.filled(3, frame(40, 60, kilograms)))], seed)
  expect layout.rects().map(rect => rect.middle()) == [105, 150, 195].map(x => at(x + moved, 120))
}

test "in a group, a set finds studs for both of its heavy frames" (seed: Seed) {
  wall = Wall { ..bare_wall(400, 240), studs: [130 * cm, 175 * cm, 210 * cm] }
  row = set_of([frame(40, 40, 9), frame(30, 40), frame(40, 40, 9)])
  rects = layout_of(wall, loose([frame(90, 90), frame(50, 50)]) + [row], seed).rects()
  expect rects[..3].map(rect => rect.x.middle()) == [130 * cm, 170 * cm, 210 * cm]
}

test "a frame goes one gap from a set's outline, and never in its empty corner" (seed: Seed) {
  blocks = [set_of([frame(20, 90), frame(90, 20)], level: :top), Block.of_frame(frame(10, 10))]
  [first, second] = layout_of(bare_wall(400, 240), blocks, seed).placed else panic("two blocks")
  expect face_each_other(first.outline(), second.outline(), 5 * cm)

  var rng = random.new(seed)
  expect arrange(bare_wall(125, 100), blocks, edit rng) is none
}

test "alone, a pinned frame or set moves for neither balance nor a stud" (seed: Seed) {
  wall = Wall { ..bare_wall(300, 240), studs: [123 * cm] }
  heavy = frame(40, 60, 9)
  pinned = each(Block.of_frame(heavy, pin(100, 200)), set_of([heavy, heavy], pinned: pin(100, 200)))
  expect layout_of(wall, [pinned], seed).placed[0].corner == at(100, 140)
}

test "a pinned frame doesn't move to make room" (seed: Seed) {
  (left, has_room) = each((5, true), (6, false))
  blocks = [Block.of_frame(frame(40, 40)), Block.of_frame(frame(40, 40), pin(left, 45))]
  var rng = random.new(seed)
  expect (arrange(bare_wall(95, 50), blocks, edit rng) is not none) == has_room
}

test "the rest gather around a pin, however far it is from the eye" (
  group: Group,
  left: Place,
  top: Place,
  seed: Seed,
) {
  wall = Wall { ..bare_wall(900, 900), studs: List.filled_by(20, n => Length(40 * n * cm)) }
  pinned = Block.of_frame(frame(10, 10), pin(5 + 4 * left, 15 + 4 * top))
  rest = loose(group.map(((w, h, kilograms)) => frame(w, h, kilograms)))
  layout = layout_of(wall, rest + [set_of([frame(20, 40), frame(30, 10)]), pinned], seed)
  outlines = layout.placed.map(each => each.outline())
  expect outlines[0] == Rect.at(at(5 + 4 * left, 5 + 4 * top), 10 * cm, 10 * cm)
  for i in 1..outlines.size {
    expect outlines[..i].any(earlier => face_each_other(outlines[i], earlier, 5 * cm))
  }
}

test "a frame stands apart if there's no room beside the pin" (seed: Seed) {
  wall = Wall { ..bare_wall(400, 60), obstacles: [obstacle(at(60, 0), 60, 60)] }
  blocks = [Block.of_frame(frame(40, 40)), Block.of_frame(frame(40, 40), pin(10, 50))]
  expect layout_of(wall, blocks, seed).placed[1].corner.x >= 125 * cm
}

test "a pin and a television are both neighbors, so a far pin may be left alone" (seed: Seed) {
  television = obstacle(at(400, 420), 100, 60)
  wall = Wall { ..bare_wall(900, 900), obstacles: [television] }
  (pinned, other) = (Block.of_frame(frame(20, 20), pin(10, 460)), Block.of_frame(frame(40, 40)))
  offered = Surroundings.of(layout_of(wall, [pinned], seed)).beside_group(other, [])
  [at_pin, chosen] = layout_of(wall, [pinned, other], seed).rects() else panic("two frames")
  expect offered.any(corner => face_each_other(Rect.at(corner, 40 * cm, 40 * cm), at_pin, 5 * cm))
  expect face_each_other(chosen, television.rect, 5 * cm)
}
