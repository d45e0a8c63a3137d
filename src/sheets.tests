import ./geometry { Point }
import ./job { Frame, Hanger, Job, Wall }
import ./block { Placed }
import ./plan { Hanging, Nail }
import ./samples { Letter, NameLength, bare_wall, cm, frame, loose, repeating_name }
import ./svg_reading { between, boxes, do_overlap, labels, nail_marks, strokes }
import ./tape_measure { measure_with_unit }
import ./taping { Hole, tape_up_and_nail, uncovered_labels }

// No code is wider than this one.
fn drawn(made: Plan) -> List<Text> { draw(made, "DDDDDD") }

// Tapes each piece where its own heading says, as she would if another were torn, and nails it.
fn follow(sheet: Str, units: Units) -> List<Nail> {
  headings = sheet.lines().filter(line => line.contains("Bottom edge"))
  var nails = List<Nail>()
  for index, area in boxes(sheet, "none") {
    bottom = units.read_length(between(headings[index], "Bottom edge ", " {units.length_name} "))
      else panic("a length")
    left = units.read_length(between(headings[index], "Left edge ", " {units.length_name} "))
      else panic("a length")
    for (x, y, fixing) in nail_marks(sheet) {
      if area.left <= x <= area.left + area.width and area.top <= y <= area.top + area.height {
        nails.push(Nail {
          at: Point { x: left + x - area.left, y: bottom + area.top + area.height - y },
          fixing,
          may_hit_wood: labels(sheet)
            .any(each => each.text == "may hit wood" and each.is_above(x, y)),
        })
      }
    }
  }

  nails
}

type Side = Int where 20 <= it <= 80
type Hooks = Int where 1 <= it <= 3

test "following the sheets puts in exactly the plan's nails" (
  sizes: [(Side, Side, Hooks); 4],
  units: Units,
  seed: u8,
) {
  frames = sizes.map(((width, height, hooks)) => {
    hanger = Hanger { hooks, spacing: width * cm / 3, drop: height * cm / 9 }
    frame(width, height, height / 7, hanger)
  })

  wall = Wall { ..bare_wall(500, 300), studs: [200 * cm, 240 * cm, 280 * cm] }
  made = plan.make(Job { units, wall, blocks: loose(frames) }, seed, 1) else panic("there's room")
  expect drawn(made)
      .flat_map(sheet => follow(sheet, units))
      .sorted_by(nail => (nail.at.x, nail.at.y))
    == made.hangings.flat_map(each => each.nails).sorted_by(nail => (nail.at.x, nail.at.y))
  expect tape_up_and_nail(drawn(made)) == holes_in(made)
}

fn holes_in(made: Plan) -> List<Hole> {
  var holes = List<Hole>()
  for index, hanging in made.hangings {
    for nail in hanging.nails {
      holes.push(Hole { nail, number: index + 1, name: hanging.placed.frame.name })
    }
  }

  holes
}

// The sheets only use a plan's nails and names, so this puts a frame's one nail at each point.
fn plan_with_nails(
  points: [Point],
  units: Units,
  name: Str? = none,
  fixing: Fixing = :nail,
  near_wood: [Point] = [],
) -> Plan {
  hangings = points.map(at => Hanging {
    placed: Placed { frame: frame(1, 1, name: name), corner: at },
    nails: [Nail { at, fixing, may_hit_wood: near_wood.has(at) }],
  })

  Plan { units, wall: bare_wall(500, 300), seed: 1, blocks: [], hangings }
}

test "a taped strip is exact for a nail at any distance from a join" {
  second = Point { x: each(1200..=1240) * mm + 1, y: 1501 * mm }
  made = plan_with_nails([Point { x: 1000 * mm, y: 1500 * mm }, second], each(Units.all))
  expect tape_up_and_nail(drawn(made)) == holes_in(made)
}

test "no error builds up along a strip of many pieces, some of them blank" {
  points = List.filled_by(7, at => Point { x: at * 700_001, y: at * 20 * mm })
  made = plan_with_nails(points, each(Units.all))
  sheets = drawn(made)
  expect sheets.size >= 18 and sheets.all(sheet => sheet.contains(">Strip 1, "))
  expect tape_up_and_nail(sheets) == holes_in(made)
}

test "nails too close for any join to miss are neither cut off nor covered" {
  first = each(1000, 1003, 1006, 1009)
  points = List.filled_by(24, at => Point { x: (first + at * 10) * mm, y: 1500 * mm })
  made = plan_with_nails(points, each(Units.all))
  expect tape_up_and_nail(drawn(made)) == holes_in(made)
}

// A row of `before` nails, a space, and a row that's longer than a piece. No join fits between the
// nails of a row, so the piece that reaches the space is cut short there.
fn crowded_rows(start: Point, before: Int, space: Int) -> List<Point> {
  List.filled_by(before + 24, index => {
    start.plus(Point { x: index * cm + if index < before { 0 } else { space }, y: 0 })
  })
}

test "a label is uncovered on a piece that shows only half an inch" {
  made = plan_with_nails(
    crowded_rows(Point { x: 3 * mm, y: 150 * cm }, 1, cm),
    :imperial,
    fixing: :anchor,
  )
  expect tape_up_and_nail(drawn(made)) == holes_in(made)
}

type FromCorner = Int where 3 <= it <= 40
type RowSize = Int where 0 <= it <= 27
type Space = Int where 6 <= it <= 20

// Its pieces can be of any length, and its nails can be right by the floor and the wall's end.
data Crowd { start: (FromCorner, FromCorner), before: RowSize, space: Space, units: Units }

fn Crowd.points(self) -> List<Point> {
  crowded_rows(Point { x: @start.0 * mm, y: @start.1 * mm }, @before, @space * mm)
}

test "however short a piece is, its labels are uncovered" (crowd: Crowd, may_hit_wood: Bool) {
  points = crowd.points()
  made = plan_with_nails(
    points,
    crowd.units,
    fixing: :anchor,
    near_wood: if may_hit_wood { points } else { [] },
  )
  expect tape_up_and_nail(drawn(made)) == holes_in(made)
}

test "a name in capitals doesn't push its frame's number off the paper" {
  nail = Point { x: 60 * inch - inch / 8, y: 77 * inch }
  made = plan_with_nails([nail], :imperial, "MOUNT WASHINGTON MEADOW AT DAWN")
  [hole] = tape_up_and_nail(drawn(made)) else panic("one hole")
  expect hole.number == 1 and hole.name.starts_with("MOUNT WASHING")
}

type Across = Int where 0 <= it <= 300

test "whatever a frame is called, its label is whole and uncovered" (
  letters: [Letter; 3],
  length: NameLength,
  first: Across,
  apart: Across,
  units: Units,
) {
  points = [first, first + 100 + apart].map(x => Point { x: x * mm, y: 1500 * mm })
  made = plan_with_nails(points, units, repeating_name(letters, length))
  expect tape_up_and_nail(drawn(made)).map(hole => (hole.number, hole.nail.at))
    == [(1, points[0]), (2, points[1])]
}

fn inked_areas(sheet: Str) -> List<Area> {
  marks = nail_marks(sheet).map(((x, y, _)) => {
    Area { left: x - 9 * mm / 2, top: y - 9 * mm / 2, width: 9 * mm, height: 9 * mm }
  })

  marks + labels(sheet).map(each => each.area())
}

fn expect_nothing_overprinted(sheet: Str) {
  inked = inked_areas(sheet)
  for index, area in inked {
    expect not inked[..index].any(other => do_overlap(area, other))
  }
}

fn expect_legible(words: Str, sheet: Str) {
  [found] = uncovered_labels(sheet).filter(each => each.text == words) else panic("one {words}")
  expect found.height >= 3 * mm
  expect inked_areas(sheet).filter(area => do_overlap(area, found.area())) == [found.area()]
}

test "however short or crowded a piece is, its code can be read" (crowd: Crowd) {
  for sheet in drawn(plan_with_nails(crowd.points(), crowd.units, fixing: :anchor)) {
    expect_legible("Plan DDDDDD", sheet)
  }
}

test "the first piece of each of several strips says how many there are, and to take each down" {
  points =
    [(100, 100), (130, 100), (100, 150), (100, 200), (130, 200)].map(((x, y)) => samples.at(x, y))
  sheets = drawn(plan_with_nails(points, each(Units.all)))
  expect sheets.map(sheet => sheet.contains("Take each down")) == [true, false, true, true, false]
  for first in [0, 2, 3] {
    expect_legible("There are 3 strips. Take each down before putting up the next.", sheets[first])
  }
}

test "however short or crowded a first piece is, its reminder can be read" (crowd: Crowd) {
  points = crowd.points() + [samples.at(100, 200)]
  made = plan_with_nails(points, crowd.units, fixing: :anchor, near_wood: points)
  sheets = drawn(made)
  expect_legible("There are 2 strips. Take each down before putting up the next.", sheets[0])
  expect_legible("Plan DDDDDD", sheets[0])
  expect tape_up_and_nail(sheets) == holes_in(made)
}

test "the highest mark's label is clear of the code, with or without a warning" {
  points = [
    Point { x: 100 * cm, y: 1512 * mm },
    Point { x: 100 * cm, y: 150 * cm + strips.highest_mark },
  ]
  [sheet] = drawn(
    plan_with_nails(points, :metric, fixing: :anchor, near_wood: points[..each(0, 2)])
  ) else panic("one sheet")
  expect_nothing_overprinted(sheet)
}

test "the labels of two frames' neighboring hooks can both be read" {
  points = [111, 149, 153, 191].map(x => Point { x: x * cm, y: 165 * cm })
  sheets = drawn(plan_with_nails(points, :metric, "Salt marsh in late October"))
  for sheet in sheets { expect_nothing_overprinted(sheet) }
  expect tape_up_and_nail(sheets).map(hole => hole.number) == [1, 2, 3, 4]
}

type Step = Int where 25 <= it <= 70
type Lift = Int where 0 <= it <= 30

test "nothing is overprinted if nails are 2.5 cm or more apart" (
  steps: [(Step, Lift); 8],
  letters: [Letter; 3],
  length: NameLength,
  fixing: Fixing,
  units: Units,
) {
  var points = List<Point>(), x = 0
  for (step, lift) in steps {
    x += step
    points.push(Point { x: x * mm, y: (1500 + lift) * mm })
  }

  sheets = drawn(plan_with_nails(points, units, repeating_name(letters, length), fixing))
  for sheet in sheets { expect_nothing_overprinted(sheet) }
  expect tape_up_and_nail(sheets).map(hole => (hole.number, hole.nail.at))
    == List.filled_by(points.size, index => (index + 1, points[index]))
}

test "a warning is read at its own anchor, and overprints nothing" (
  steps: [(Step, Lift, Bool); 8],
  letters: [Letter; 3],
  length: NameLength,
  units: Units,
) {
  var points = List<Point>(), near_wood = List<Point>(), x = 0
  for (step, lift, is_near_wood) in steps {
    x += step
    point = Point { x: x * mm, y: (1500 + lift) * mm }
    points.push(point)
    if is_near_wood { near_wood.push(point) }
  }

  sheets =
    drawn(plan_with_nails(points, units, repeating_name(letters, length), :anchor, near_wood))
  for sheet in sheets { expect_nothing_overprinted(sheet) }
  expect tape_up_and_nail(sheets).filter(hole => hole.nail.may_hit_wood).map(hole => hole.nail.at)
    == near_wood
}

test "the measuring bar is as long as it says, in both units" {
  [sheet] = drawn(plan_with_nails([Point { x: 100 * cm, y: 150 * cm }], each(Units.all)))
    else panic("one sheet")
  [bar] =
    strokes(sheet, paper.ink).filter(stroke => stroke.from.1 == stroke.to.1) else panic("one bar")
  expect bar.to.0 - bar.from.0 == measure_with_unit(between(sheet, "has to measure ", ".<"))
}

test "a sheet is true to size, and says where to join its pieces" {
  pair = frame(50, 40, hanger: Hanger { hooks: 2, spacing: 30 * cm, drop: cm })
  made = plan.make(Job { units: :metric, wall: bare_wall(300, 240), blocks: loose([pair]) }, 1, 1)
    else panic("there's room")
  [first, second] = drawn(made) else panic("two sheets")
  expect first.contains(`width="255mm" height="185mm" viewBox="0 0 255 185"`)
  expect first.contains("has to measure 10 cm.")
    and first.contains(`<line x1="3" y1="179" x2="103" y2="179"`)

  // The second piece starts 23 cm along, and so does the join, after the page's 3 mm margin.
  expect first.contains("Left edge 133 cm") and second.contains("Left edge 156 cm")
  expect first.contains(`<line x1="233" y1="3" x2="233" y2="169"`)
  expect first.contains(">#1 50x40<") and second.contains(">#1 50x40<")
  expect first.contains(">over this<") and not second.contains(">over this<")
}

test "the sheets are numbered through all the strips, so that a missing one is noticed" {
  points = List.filled_by(3, row => Point { x: 100 * cm, y: (100 + 50 * row) * cm })
  expect drawn(plan_with_nails(points, :metric)).map(sheet => "{between(sheet, ">Sheet ", ",")}")
    == ["1 of 3", "2 of 3", "3 of 3"]
}
