import ./block { Block }
import ./job { Frame, Hanger, Job, Wall }
import ./plan
import ./samples { Letter, NameLength, at, bare_wall, cm, frame, loose, name_of, obstacle, set_of }
import ./svg_reading { boxes, labels, nail_marks, outlines, strokes }

fn drawn(wall: Wall, frames: [Frame]) -> Text { drawn_blocks(wall, loose(frames)) }

fn drawn_blocks(wall: Wall, blocks: [Block]) -> Text {
  draw(plan.make(Job { units: :metric, wall, blocks }, 1, 3) else panic("there's room"), "DDDDDD")
}

test "the wall, an obstacle, a frame and its nail are drawn at the stated scale" {
  wall = Wall {
    ..bare_wall(400, 300),
    eye: at(100, 200),
    obstacles: [obstacle(at(300, 0), 200, 80)],
  }

  svg = drawn(wall, [frame(40, 60, 9, hanger: Hanger { drop: 10 * cm })])
  expect svg.contains(">Scale 1:20<")
    and svg.contains(`width="255mm" height="185mm" viewBox="0 0 255 185"`)

  [whole] = boxes(svg, "#f7f3ec") else panic("one wall")
  (x, y) = (whole.left, whole.top)
  expect (whole.width, whole.height) == (200 * mm, 150 * mm)
  expect boxes(svg, "#3b3631")
    == [Area { left: x + 40 * mm, top: y + 35 * mm, width: 20 * mm, height: 30 * mm }]
  expect nail_marks(svg)[0] == (x + 50 * mm, y + 40 * mm, :anchor)

  // The half that's past the wall's end is left out.
  expect boxes(svg, "#d5d7db")
    == [Area { left: x + 150 * mm, top: y + 110 * mm, width: 50 * mm, height: 40 * mm }]
}

test "each frame is drawn once, with a mark for each hook, on a wall of any shape" {
  (width, height) = each((130, 130), (10_000, 70), (70, 10_000))
  pair = frame(50, 40, hanger: Hanger { hooks: 2, spacing: 30 * cm, drop: cm })
  svg = drawn(bare_wall(width, height), [pair, frame(20, 30), frame(20, 30)])
  expect boxes(svg, "#3b3631").size == 3
  expect nail_marks(svg).size == 4 + Fixing.all.size  // The legend has one of each.
  expect nail_marks(svg).all(((x, y, _)) => 0 < x < page_width and 0 < y < page_height)
}

test "studs, a switch and the guide lines are drawn where they are" {
  wall = Wall {
    ..bare_wall(400, 300),
    eye: at(100, 200),
    studs: [240 * cm],
    obstacles: [obstacle(at(300, 120), 8, 12)],
  }

  svg = drawn(wall, [frame(40, 60)])
  [whole] = boxes(svg, "#f7f3ec") else panic("one wall")
  (x, y) = (whole.left, whole.top)

  // At 1:20, a stud of 1 1/2 inches is 1.905 mm wide.
  expect boxes(svg, "#ece3d2")
    == [Area { left: x + 120 * mm - 953, top: y, width: 1905, height: 150 * mm }]
  expect boxes(svg, "#d5d7db")
    == [Area { left: x + 150 * mm, top: y + 84 * mm, width: 4 * mm, height: 6 * mm }]
  expect labels(svg)
    .any(name => name.text == "Thing" and name.x == x + 152 * mm and name.y > y + 90 * mm)

  [level, center, _legend] = strokes(svg, "#2f6fb3") else panic("three guide lines")
  expect (level.from, level.to) == ((x, y + 50 * mm), (x + 200 * mm, y + 50 * mm))
  expect (center.from, center.to) == ((x + 50 * mm, y + 150 * mm), (x + 50 * mm, y))
}

test "the legend says what each shape of mark means" {
  svg = drawn(bare_wall(400, 300), [frame(40, 60)])
  (fixing, words) =
    each((Fixing.nail, "nail"), (Fixing.stud, "nail in a stud"), (Fixing.anchor, "needs an anchor"))
  [key] = labels(svg).filter(each => each.text == words) else panic("one line in the legend")
  expect nail_marks(svg).any(((x, y, shape)) => {
    shape == fixing and 0 < key.x - x < 5 * mm and (key.y - y).abs() < 2 * mm
  })
}

test "a name can't break the drawing" {
  svg = drawn(bare_wall(100, 100), [frame(80, 80, name: "Sand & <sea>")])
  expect svg.contains(">Sand &amp; &lt;sea&gt;<")
}

type Side = Int where 20 <= it <= 120

test "whatever a frame is called, its name stays inside it" (
  letters: [Letter; 3],
  length: NameLength,
  width: Side,
) {
  svg = drawn(bare_wall(400, 300), [frame(width, 60, name: name_of(letters, length))])
  [area] = boxes(svg, "#3b3631") else panic("one frame")
  [_number, name] = labels(svg).filter(each => area.top < each.y < area.top + area.height)
    else panic("a number and a name")
  ink = name.area()
  expect area.left <= ink.left and ink.left + ink.width <= area.left + area.width
}

test "a set has an outline, which is over every frame and under every number, name and mark" {
  wall = Wall { ..bare_wall(400, 300), obstacles: [obstacle(at(300, 120), 8, 12)] }
  svg = drawn_blocks(wall, [set_of([frame(40, 60), frame(35, 20)]), Block.of_frame(frame(30, 30))])
  [tall] = boxes(svg, "#3b3631").filter(area => area.height == 30 * mm) else panic("one tall frame")
  expect outlines(svg)
    == [Area { left: tall.left - mm / 2, top: tall.top - mm / 2, width: 41 * mm, height: 31 * mm }]

  over = svg.cut_text(accent).1 else panic("an outline")
  expect boxes(over, "#3b3631").is_empty() and nail_marks(over) == nail_marks(svg)
  expect labels(over) == labels(svg).filter(each => each.y > heading_height)
}
