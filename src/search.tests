import ./job { Frame, Wall }
import ./samples { at, bare_wall, cm, frame, loose, obstacle }

fn best_of(wall: Wall, frames: [Frame], seed: Int = 1, tries: Size = 100) -> Layout {
  best_layout(Job { units: :metric, wall, blocks: loose(frames) }, seed, tries)
    else panic("there's room")
}

fn mixed_frames() -> List<Frame> {
  [frame(60, 80), frame(50, 40), frame(40, 50), frame(30, 40), frame(30, 30), frame(20, 25)]
}

test "a seed repeats its arrangement, and another gives a different one" {
  wall = bare_wall(400, 260)
  expect best_of(wall, mixed_frames(), seed: 7).placed
    == best_of(wall, mixed_frames(), seed: 7).placed
  expect best_of(wall, mixed_frames(), seed: 7).placed
    != best_of(wall, mixed_frames(), seed: 8).placed
}

test "a mixed group ends up with its center of area at the eye" {
  rects = best_of(bare_wall(400, 260), mixed_frames(), seed: each(1..=5)).rects()
  expect balance.distance(balance.Mass.of(rects).center(), at(200, 130)) <= 2.0
}

test "three upright frames make a level row" {
  corners =
    best_of(bare_wall(400, 260), List.filled(3, frame(30, 50))).placed.map(each => each.corner)
  expect corners.sorted_by(corner => corner.x) == [at(150, 105), at(185, 105), at(220, 105)]
}

test "a pair flanks a window that's at the eye" {
  wall = Wall { ..bare_wall(400, 260), obstacles: [obstacle(at(150, 70), 100, 120)] }
  middles = best_of(wall, List.filled(2, frame(30, 50))).rects().map(rect => rect.middle())
  expect middles.sorted_by(middle => middle.x) == [at(130, 130), at(270, 130)]
}

test "a frame below a television stays one gap from it" {
  (television, console) = (obstacle(at(140, 112), 120, 70), obstacle(at(125, 0), 150, 60))
  wall = Wall { ..bare_wall(400, 260), obstacles: [television, console] }
  rects = best_of(wall, [frame(60, 90), frame(30, 30), frame(12, 18)]).rects()
  expect rects.filter(rect => 140 * cm < rect.x.middle() < 260 * cm).map(rect => rect.y.high)
    == [107 * cm]
}

test "heavy frames that only fit between the studs are hung there" {
  wall = Wall { ..bare_wall(140, 120), studs: [10 * cm, 50 * cm, 90 * cm, 130 * cm] }
  layout = best_of(wall, List.filled(2, frame(60, 90, 9)))
  expect layout.wall == wall
  expect layout.placed.map(each => each.corner.x).sorted() == [75 * cm / 10, 725 * cm / 10]
}

test "there's no layout if a frame can't fit" {
  job = Job {
    units: :metric,
    wall: bare_wall(100, 100),
    blocks: loose([frame(20, 20), frame(91, 20)]),
  }

  expect best_layout(job, 1, 20) is none
}
