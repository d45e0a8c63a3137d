// Generated sets and a pin to add to a sketch, and what they call for, worked out without the
// program's code.
import ./agreement { Hung, is_near }
import ./geometry { Point, Rect }
import ./sketches { Sketch, length, print_name }
import ./units { Units }

type SetNumber = Int where 0 <= it <= 1
type PerRow = Int where 1 <= it <= 4
type Align = top | middle | bottom

// A row or a column of all six prints fits at any of these, and is clear of the switch.
type Place = Int where 1700 <= it <= 2700

const wall_size = (4000, 3000)

data Series { per_row: PerRow? = none, align: Align? = none }

// `pin` is the left and top of the first print, or of its set.
pub data Grouping { joins: [SetNumber?; 6], sets: [Series; 2], pin: (Place, Place)? }

fn Grouping.members(self, sketch: Sketch, set: Int) -> List<Int> {
  List.filled_by(sketch.prints.size, index => index).filter(index => @joins[index] == set)
}

pub fn Grouping.set_count(self, sketch: Sketch) -> Int {
  [0, 1].count(set => @members(sketch, set).size > 0)
}

pub fn Grouping.job_file(self, sketch: Sketch, units: Units) -> Text {
  var text = sketch.job_file(units, wall_size)
  for index, set in @joins {
    heading = "[frame {print_name(index)}]\n"
    if set is some(number) { text = text.replace(heading, "{heading}set = S{number}\n") }
  }

  for number, series in @sets {
    if @members(sketch, number).is_empty() { continue }

    var section = "\n[set S{number}]\n"
    if series.per_row is some(count) { section.add("per row = {count}\n") }
    if series.align is some(align) { section.add("align = {align.name}\n") }
    text = if number == 0 { section + text } else { text + section }
  }

  (left, top) = @pin else return text
  pinned = if @joins[0] is some(number) { "[set S{number}]\n" } else { "[frame {print_name(0)}]\n" }
  text.replace(pinned, "{pinned}left = {length(left, units)}\ntop = {length(top, units)}\n")
}

// Halving a length can be off by a micrometer.
const halving = 1

fn around(rects: [Rect]) -> Rect {
  xs = rects.flat_map(rect => [rect.x.low, rect.x.high]).sorted()
  ys = rects.flat_map(rect => [rect.y.low, rect.y.high]).sorted()
  Rect.at(Point { x: xs[0], y: ys[0] }, xs[xs.size - 1] - xs[0], ys[ys.size - 1] - ys[0])
}

fn expect_shape(rects: [Rect], series: Series, gap: Int) {
  var above: Rect? = none
  for row in rects.chunks(series.per_row else rects.size) {
    band = around(row)
    expect is_near(band.x.middle(), around(rects).x.middle(), halving)
    if above is some(other) { expect is_near(other.y.low - band.y.high, gap, halving) }
    above = band

    for index, rect in row {
      if index > 0 { expect rect.x.low - row[index - 1].x.high == gap }
      expect match series.align else :middle {
        :top => is_near(rect.y.high, band.y.high, halving)
        :middle => is_near(rect.y.middle(), band.y.middle(), halving)
        :bottom => is_near(rect.y.low, band.y.low, halving)
      }
    }
  }
}

fn space_between(a: Rect, b: Rect) -> Int {
  max(max(a.x.low - b.x.high, b.x.low - a.x.high), max(a.y.low - b.y.high, b.y.low - a.y.high))
}

pub fn Grouping.expect_kept(self, group: [Hung], sketch: Sketch, units: Units) {
  tick = sketches.tick(units)
  gap = sketch.gap * tick
  rects = group.sorted_by(hung => hung.name[..]).map(hung => hung.rect)
  var outlines = copy rects
  for number, series in @sets {
    members = @members(sketch, number)
    if members.is_empty() { continue }

    own = members.map(index => rects[index])
    expect_shape(own, series, gap)
    for index in members { outlines[index] = around(own) }
  }

  for index, outline in outlines {
    for other in 0..index {
      if @joins[index] is not none and @joins[index] == @joins[other] { continue }
      space = space_between(outline, outlines[other])
      expect space > gap or is_near(space, gap, halving)
    }
  }

  if @pin is some((left, top)) {
    expect outlines[0].x.low == left * tick and is_near(outlines[0].y.high, top * tick, halving)
  }
}
