// Checks a run's outputs against each other and against the job, without looking at the plan. It
// hangs each print on the nails that the sheets mark, and the table and the preview have to show it
// where it lands.
import ./geometry { Point, Rect }
import ./paper { Area }
import ./plan { Fixing, Nail }
import ./sketches { Print, Sketch, print_name }
import ./svg_reading { between, boxes, labels, nail_marks }
import ./tape_measure { measure, measure_with_unit }
import ./taping { tape_up_and_nail }
import ./units { Units, mm }

// The program and the second model of a wire round to the micrometer in different ways.
const rounding = 1

pub data Hung { number: Int, name: Text, print: Print, nails: List<Nail>, rise: Int, rect: Rect }

pub fn is_near(a: Int, b: Int, tolerance: Int) -> Bool { (a - b).abs() <= tolerance + rounding }

// Returns the prints in the order of their numbers.
pub fn hang_by_sheets(sketch: Sketch, units: Units, sheets: [Text]) -> List<Hung> {
  tick = sketches.tick(units)
  holes = tape_up_and_nail(sheets)
  expect holes.size == sketch.prints.sum(print => Int(print.hooks))

  var group = List<Hung>()
  for index, print in sketch.prints {
    name = print_name(index)
    own = holes.filter(hole => hole.name == name)
    (number, first) = (own[0].number, own[0].nail.at)
    expect own.map(hole => (hole.number, hole.nail.at.x, hole.nail.at.y)) == List.filled_by(
      print.hooks,
      hook => (number, first.x + hook * print.spacing() * tick, first.y),
    )

    rise = (print.rise(units) * F64(tick)).round().to_int() else panic("a finite rise")
    corner = Point {
      x: (first.x + own[own.size - 1].nail.at.x - print.width * tick).ceil_div(2),
      y: first.y - print.hook_length * tick - rise - print.below_hanger * tick,
    }

    rect = Rect.at(corner, print.width * tick, print.height() * tick)
    group.push(Hung { number, name, print, nails: own.map(hole => hole.nail), rise, rect })
  }

  group.sort_by(hung => hung.number)
  expect group.map(hung => hung.number) == List.filled_by(group.size, index => index + 1)
  expect group.map(hung => hung.rect.x.low).is_sorted()
  group
}

pub fn expect_gaps_kept(group: [Hung], sketch: Sketch, units: Units) {
  tick = sketches.tick(units)
  (width, height) = sketches.switch_size
  corner = Point { x: sketch.switch.0 * tick, y: sketch.switch.1 * tick }
  var others: List<Rect> = [Rect.at(corner, width * tick, height * tick)]
  for hung in group {
    a = hung.rect
    for b in others {
      spaces = [a.x.low - b.x.high, b.x.low - a.x.high, a.y.low - b.y.high, b.y.low - a.y.high]
      expect spaces.any(space => space + rounding >= sketch.gap * tick)
    }

    others.push(a)
  }
}

pub fn expect_safe_fixings(group: [Hung], sketch: Sketch, units: Units) {
  tick = sketches.tick(units)
  half_inch = 12_700
  for hung in group {
    for nail in hung.nails {
      is_in_stud = sketch.stud is some(stud)
        and (nail.at.x - stud * tick + half_inch).floor_mod(sketches.stud_spacing * tick)
          <= 2 * half_inch
      expect (nail.fixing is :stud) == is_in_stud
      expect (nail.fixing is :anchor)
        == (hung.print.weight > sketch.weight_limit and not is_in_stud)
    }
  }
}

table table_word(fixing: Fixing) -> Str {
  :nail   => "nail"
  :stud   => "stud"
  :anchor => "ANCHOR"
}

// Half of 1/16 inch, or of a millimeter.
table table_tolerance(units: Units) -> Int {
  :imperial => 794
  :metric   => 500
}

pub fn expect_table_shows(group: [Hung], units: Units, printed: Str) {
  expect printed.contains(if units is :imperial { "Measure in inches," } else { "Measure in cm," })
  tolerance = table_tolerance(units)
  var rows = between(printed, "  Fixing\n", "\n\n").lines().map(row => cells_of(row))
  for hung in group {
    [number, name, left, top, rise, _, _, _] = rows[0] else panic("a row that starts a frame")
    expect number == "{hung.number}" and name == hung.name
    expect is_near(measure(left, units), hung.rect.x.low, tolerance)
    expect is_near(measure(top, units), hung.rect.y.high, tolerance)
    expect if hung.rise == 0 {
      rise == "-"
    } else {
      is_near(measure(rise, units), hung.rise, tolerance)
    }

    rows[0].remove_range(0, 5)
    for nail in hung.nails {
      [across, up, fixing] = rows.remove(0) else panic("a row for each nail")
      expect is_near(measure(across, units), nail.at.x, tolerance)
      expect is_near(measure(up, units), nail.at.y, tolerance)
      expect fixing == table_word(nail.fixing)
    }
  }

  expect rows.is_empty()
}

pub fn expect_sheets_mark_table(sheets: [Text], printed: Str) {
  units: Units = if printed.contains("Measure in cm,") { :metric } else { :imperial }
  holes = tape_up_and_nail(sheets).sorted_by(hole => (hole.number, hole.nail.at.x))
  rows = between(printed, "  Fixing\n", "\n\n").lines().map(row => cells_of(row))
  expect holes.size == rows.size
  for index, hole in holes {
    [across, up, fixing] = rows[index].last_items(3) else panic("a nail's cells")
    expect is_near(measure(across, units), hole.nail.at.x, table_tolerance(units))
    expect is_near(measure(up, units), hole.nail.at.y, table_tolerance(units))
    expect fixing == table_word(hole.nail.fixing)
  }
}

fn cells_of(row: Str) -> List<Text> {
  row.split_text("  ").filter(cell => not cell.is_blank()).map(cell => "{cell.trim()}")
}

pub fn expect_anchor_warnings(group: [Hung], printed: Str) {
  var expected = List<Text>()
  for hung in group {
    anchors = hung.nails.count(nail => nail.fixing is :anchor)
    if anchors > 0 {
      expected.push("Frame {hung.number}, {hung.name}, needs {anchors}")
    }
  }

  warnings = printed.lines().filter(line => line.starts_with("Frame "))
  expect warnings.map(line => "{line.cut_text(" anchor").0}") == expected
}

pub fn expect_wood_warnings(group: [Hung], units: Units, printed: Str) {
  var in_table = List<(Int, Int)>(), number = 0
  for line in printed.lines() {
    if line.starts_with("Frame ") {
      number = between(line, "Frame ", ",").to_int() else panic("a number")
    }

    if line.ends_with("may hit wood.") {
      in_table.push((number, measure_with_unit(between(line, "The one at ", " is close"))))
    }
  }

  on_sheets = group.flat_map(
    hung => hung.nails.filter(nail => nail.may_hit_wood).map(nail => (hung.number, nail.at.x))
  )
  expect on_sheets.size == in_table.size
  for index, (frame, across) in on_sheets {
    expect in_table[index].0 == frame and is_near(in_table[index].1, across, table_tolerance(units))
  }
}

fn covers(area: Area, x: Int, y: Int) -> Bool {
  area.left < x < area.left + area.width and area.top < y < area.top + area.height
}

pub fn expect_preview_shows(group: [Hung], svg: Str) {
  scale = between(svg, ">Scale 1:", "<").to_int() else panic("a scale")
  [wall] = boxes(svg, "#f7f3ec") else panic("one wall")
  floor = wall.top + wall.height
  frames = boxes(svg, "#3b3631")
  marks = nail_marks(svg).filter(((_, y, _)) => y <= floor)  // The legend is below the wall.
  expect frames.size == group.size and marks.size == group.sum(hung => hung.nails.size)

  all_labels = labels(svg)
  for hung in group {
    [number] = all_labels.filter(label => label.text == "{hung.number}") else panic("one number")
    [area] = frames.filter(frame => covers(frame, number.x, number.y)) else panic("its frame")

    // The drawing is exact to a micrometer of paper, which is `scale` of them on the wall.
    expect is_near((area.left - wall.left) * scale, hung.rect.x.low, scale)
    expect is_near((floor - area.top) * scale, hung.rect.y.high, scale)
    expect is_near(area.width * scale, hung.rect.x.size(), scale)
    expect is_near(area.height * scale, hung.rect.y.size(), scale)

    names = all_labels.filter(label => label.text == hung.name)
    expect names.size == if min(area.width, area.height) >= 10 * mm { 1 } else { 0 }
    expect names.all(label => covers(area, label.x, label.y))
    for nail in hung.nails {
      expect marks.any(((x, y, fixing)) => {
        fixing == nail.fixing
          and is_near((x - wall.left) * scale, nail.at.x, scale)
          and is_near((floor - y) * scale, nail.at.y, scale)
      })
    }
  }
}
