import ./job { Hanger }
import ./samples { at, bare_wall, cm, frame, obstacle }

type Seed = Int where 0 <= it < 1000
type Side = Int where 10 <= it <= 60

fn arranged(wall: Wall, frames: [Frame], seed: Int) -> Layout? {
  var rng = random.new(seed)
  arrange(wall, frames, edit rng)
}

fn first_rect(wall: Wall, frames: [Frame], seed: Int) -> Rect {
  (arranged(wall, frames, seed) else panic("there's room")).rects()[0]
}

test "a lone frame is centered at the eye" (seed: Seed) {
  expect first_rect(bare_wall(300, 240), [frame(40, 60)], seed).middle() == at(150, 120)
}

test "a lone frame rises just enough to clear the furniture" (seed: Seed) {
  wall = Wall { ..bare_wall(300, 240), obstacles: [obstacle(at(50, 0), 200, 90, clearance: 15)] }
  expect first_rect(wall, [frame(40, 60)], seed) == Rect.at(at(130, 105), 40 * cm, 60 * cm)
}

test "a lone frame moves to a stud only if it's heavy and the stud is near" (seed: Seed) {
  (stud, kilograms, middle) = each((153, 8, 153), (153, 7, 150), (170, 8, 150))
  wall = Wall { ..bare_wall(300, 240), studs: [stud * cm] }
  expect first_rect(wall, [frame(40, 60, kilograms)], seed).x.middle() == middle * cm
}

test "in a group, a heavy frame finds studs for both of its hooks" (seed: Seed) {
  wall = Wall { ..bare_wall(400, 240), studs: [135 * cm, 175 * cm, 215 * cm, 255 * cm] }
  heavy = frame(60, 60, 12, hanger: Hanger { hooks: 2, spacing: 40 * cm, drop: cm })
  left = first_rect(wall, [frame(50, 50), frame(40, 50), heavy, frame(30, 40)], seed).x.low
  expect wall.studs.has(left + 10 * cm) and wall.studs.has(left + 50 * cm)
}

test "frames that only just fit are packed in" (seed: Seed) {
  expect arranged(bare_wall(95, 95), List.filled(4, frame(40, 40)), seed) is not none
  expect arranged(bare_wall(94, 95), List.filled(4, frame(40, 40)), seed) is none
}

test "frames go on both sides of a door if they have to" (seed: Seed) {
  wall = Wall {
    ..bare_wall(400, 60),
    obstacles: [obstacle(at(60, 0), 120, 60), obstacle(at(240, 0), 160, 60)],
  }

  expect arranged(wall, [frame(40, 40), frame(40, 40)], seed) is not none
}

test "on an open wall, each frame is exactly one gap from an earlier one" (
  sizes: [(Side, Side); 7],
  seed: Seed,
) {
  layout = arranged(bare_wall(900, 900), sizes.map(((w, h)) => frame(w, h)), seed)
    else panic("there's room")
  rects = layout.rects()
  for i in 1..7 {
    a = rects[i]
    expect rects[..i].any(b => {
      is_level = a.y.low < b.y.high and b.y.low < a.y.high
      is_stacked = a.x.low < b.x.high and b.x.low < a.x.high
      (is_level and [a.x.low - b.x.high, b.x.low - a.x.high].has(5 * cm))
        or (is_stacked and [a.y.low - b.y.high, b.y.low - a.y.high].has(5 * cm))
    })
  }
}

type Cell = Int where 0 <= it <= 30
type Cells = Int where 1 <= it <= 12
type Clearance = Int where 0 <= it <= 8

// Every measurement is in whole centimeters, so trying each of those leaves out no place that fits.
test "a frame is said to fit nowhere only if that's so" (
  things: [(Cell, Cell, Cells, Cells, Clearance); 3],
  width: Cells,
  height: Cells,
) {
  obstacles =
    things.map(((x, y, across, up, clearance)) => obstacle(at(x, y), across, up, clearance))
  wall = Wall { ..bare_wall(32, 40), obstacles }
  lone = frame(width, height)
  empty = Layout.new(wall)
  corners = List.filled_by(32 * 40, cell => at(cell % 32, cell / 32))
  expect fits_alone(wall, lone) == corners.any(corner => empty.has_room(lone, corner))
}
