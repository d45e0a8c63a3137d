import ./block { Block }
import ./job { Frame, Hanger, Job, Obstacle, Wall }
import ./plan
import ./samples {
  Letter, NameLength, at, bare_wall, cm, frame, loose, obstacle, pin, repeating_name, set_of,
}
import ./svg_reading {
  boxes, do_overlap, labels, mark_areas, nail_marks, obstacle_outlines, outlines, strokes, unhidden,
}

fn drawn(wall: Wall, frames: [Frame]) -> Text { drawn_blocks(wall, loose(frames)) }

fn drawn_blocks(wall: Wall, blocks: [Block]) -> Text {
  draw(plan.make(Job { units: :metric, wall, blocks }, 1, 3) else panic("there's room"), "DDDDDD")
}

test "the wall, an obstacle, a frame and its nail are drawn at the stated scale" {
  wall = Wall {
    ..bare_wall(400, 300),
    eye: at(100, 200),
    obstacles: [obstacle(at(300, 0), 200, 80)],
  }

  svg = drawn(wall, [frame(40, 60, 9, hanger: Hanger { drop: 10 * cm })])
  expect svg.contains(">Scale 1:20<")
    and svg.contains(`width="255mm" height="185mm" viewBox="0 0 255 185"`)

  [whole] = boxes(svg, "#f7f3ec") else panic("one wall")
  (x, y) = (whole.left, whole.top)
  expect (whole.width, whole.height) == (200 * mm, 150 * mm)
  expect boxes(svg, "#3b3631")
    == [Area { left: x + 40 * mm, top: y + 35 * mm, width: 20 * mm, height: 30 * mm }]
  expect nail_marks(svg)[0] == (x + 50 * mm, y + 40 * mm, :anchor)

  // The half that's past the wall's end is left out.
  expect boxes(svg, "#d5d7db")
    == [Area { left: x + 150 * mm, top: y + 110 * mm, width: 50 * mm, height: 40 * mm }]
}

test "each frame is drawn once, with a mark for each hook, on a wall of any shape" {
  (width, height) = each((130, 130), (10_000, 70), (70, 10_000))
  pair = frame(50, 40, hanger: Hanger { hooks: 2, spacing: 30 * cm, drop: cm })
  svg = drawn(bare_wall(width, height), [pair, frame(20, 30), frame(20, 30)])
  expect boxes(svg, "#3b3631").size == 3
  expect nail_marks(svg).size == 4 + Fixing.all.size  // The legend has one of each.
  expect nail_marks(svg).all(((x, y, _)) => 0 < x < page_width and 0 < y < page_height)
}

test "studs, a switch and the guide lines are drawn where they are" {
  wall = Wall {
    ..bare_wall(400, 300),
    eye: at(100, 200),
    studs: [240 * cm],
    obstacles: [obstacle(at(300, 120), 8, 12)],
  }

  svg = drawn(wall, [frame(40, 60)])
  [whole] = boxes(svg, "#f7f3ec") else panic("one wall")
  (x, y) = (whole.left, whole.top)

  // At 1:20, a stud of 1 1/2 inches is 1.905 mm wide.
  expect boxes(svg, "#ece3d2")
    == [Area { left: x + 120 * mm - 953, top: y, width: 1905, height: 150 * mm }]
  expect boxes(svg, "#d5d7db")
    == [Area { left: x + 150 * mm, top: y + 84 * mm, width: 4 * mm, height: 6 * mm }]
  expect labels(svg)
    .any(name => name.text == "Thing" and name.x == x + 152 * mm and name.y > y + 90 * mm)

  [level, center, _legend] = strokes(svg, "#2f6fb3") else panic("three guide lines")
  expect (level.from, level.to) == ((x, y + 50 * mm), (x + 200 * mm, y + 50 * mm))
  expect (center.from, center.to) == ((x + 50 * mm, y + 150 * mm), (x + 50 * mm, y))
}

test "the legend says what each shape of mark means" {
  svg = drawn(bare_wall(400, 300), [frame(40, 60)])
  (fixing, words) =
    each((Fixing.nail, "nail"), (Fixing.stud, "nail in a stud"), (Fixing.anchor, "needs an anchor"))
  [key] = labels(svg).filter(each => each.text == words) else panic("one line in the legend")
  expect nail_marks(svg).any(((x, y, shape)) => {
    shape == fixing and 0 < key.x - x < 5 * mm and (key.y - y).abs() < 2 * mm
  })
}

test "a name can't break the drawing" {
  svg = drawn(bare_wall(100, 100), [frame(80, 80, name: "Sand & <sea>")])
  expect svg.contains(">Sand &amp; &lt;sea&gt;<")
}

type Side = Int where 20 <= it <= 120

test "whatever a frame is called, its name stays inside it" (
  letters: [Letter; 3],
  length: NameLength,
  width: Side,
) {
  svg = drawn(bare_wall(400, 300), [frame(width, 60, name: repeating_name(letters, length))])
  [area] = boxes(svg, "#3b3631") else panic("one frame")
  [_number, name] = labels(svg).filter(each => area.top < each.y < area.top + area.height)
    else panic("a number and a name")
  ink = name.area()
  expect area.left <= ink.left and ink.left + ink.width <= area.left + area.width
}

test "a set has an outline, which is over every frame and under every number, name and mark" {
  wall = Wall { ..bare_wall(400, 300), obstacles: [obstacle(at(300, 120), 8, 12)] }
  svg = drawn_blocks(wall, [set_of([frame(40, 60), frame(35, 20)]), Block.of_frame(frame(30, 30))])
  [tall] = boxes(svg, "#3b3631").filter(area => area.height == 30 * mm) else panic("one tall frame")
  expect outlines(svg)
    == [Area { left: tall.left - mm / 2, top: tall.top - mm / 2, width: 41 * mm, height: 31 * mm }]

  over = svg.cut_text(accent).1 else panic("an outline")
  expect boxes(over, "#3b3631").is_empty() and nail_marks(over) == nail_marks(svg)
  expect labels(over) == labels(svg).filter(each => each.y > heading_height)
}

fn is_inside(a: Area, b: Area) -> Bool {
  b.left <= a.left <= b.left + b.width - a.width and b.top <= a.top <= b.top + b.height - a.height
}

test "a pinned frame or set says so once, and nothing else does" {
  svg = drawn_blocks(bare_wall(400, 300), [
    Block.of_frame(frame(40, 50), pin(20, 200)),
    set_of([frame(20, 20), frame(60, 60)], pinned: pin(200, 200)),
    set_of([frame(30, 30)]),
    Block.of_frame(frame(50, 50)),
  ])

  tags = labels(svg).filter(each => each.text == "pinned")
  tagged = boxes(svg, "#3b3631").filter(area => tags.any(tag => is_inside(tag.area(), area)))
  expect tags.map(tag => tag.height) == [5 * mm / 2, 5 * mm / 2]
  expect tagged.map(area => area.width * 20) == [40 * cm, 60 * cm]
  expect outlines(svg).size == 2
}

type AnySide = Int where 10 <= it <= 60
type Percent = Int where 0 <= it <= 100
type Hooks = Int where 1 <= it <= 4

// With no gap, its neighbors' marks reach over its edges. So may the name of the switch above it.
fn expect_clear_tag(
  width: AnySide,
  height: AnySide,
  depth: Percent,
  hooks: Hooks,
  has_switch: Bool,
) {
  drop = 3 * mm + (height * cm - 6 * mm) * depth / 100
  spacing = (width * cm - 6 * mm) / max(hooks - 1, 1)
  pinned = frame(width, height, 9, Hanger { hooks, spacing, drop }, name: "Harbor at dawn, in gray")
  obstacles: List<Obstacle> = if has_switch { [obstacle(at(200, 150), 8, 12)] } else { [] }
  svg = drawn_blocks(
    Wall { ..bare_wall(400, 300), gap: 0, obstacles },
    [Block.of_frame(pinned, pin(200, 150))] + loose(List.filled(4, frame(20, 20))),
  )

  [tag] = boxes(svg, "#fbe9f8") else panic("one tag")
  [word] = labels(svg).filter(each => do_overlap(each.area(), tag)) else panic("one word on it")
  expect word.text == "pinned" and is_inside(word.area(), tag)
  expect not mark_areas(svg).any(mark => do_overlap(mark, tag))
}

test "wherever its nails are, a pinned frame's tag is clear of every number, name and mark" (
  width: AnySide,
  height: AnySide,
  depth: Percent,
  hooks: Hooks,
  has_switch: Bool,
) {
  expect_clear_tag(width, height, depth, hooks, has_switch)
}

test "a tag finds room when a switch's name takes the top edge, and nails take the bottom" {
  expect_clear_tag(13, 17, depth: 81, hooks: 3, has_switch: true)
}

type Place = Int where 0 <= it <= 100
type Extent = Int where 1 <= it <= 150
type Things = List<(Place, Place, Extent, Extent)> where it.size <= 6

test "however obstacles overlap, and in any order, each one's outline and name show" (
  things: Things,
  has_pin: Bool,
) {
  obstacles = things.map(((x, y, across, up)) => obstacle(at(x, y), across, up))
  lone = Block.of_frame(frame(40, 60), if has_pin { pin(300, 200) } else { none })
  svg = drawn_blocks(Wall { ..bare_wall(400, 300), obstacles }, [lone])
  showing = unhidden(svg)
  expect obstacle_outlines(showing) == boxes(svg, "#d5d7db")
  expect obstacle_outlines(showing).size == things.size and showing.count(">Thing<") == things.size
}
