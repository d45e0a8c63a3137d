// Measures a finished drawing, as someone with a ruler would. Lengths come back in micrometers.
import ./paper { Align, Area }
import ./plan { Fixing }
import ./units { mm }

pub fn between(text: Str, open: Str, close: Str) -> Str {
  (text.cut_text(open).1 else panic("expected {open}")).cut_text(close).0
}

// The drawings in an HTML document, whose body may hold nothing else.
pub fn pages(document: Str) -> List<Text> {
  var rest = between(document, "<body>\n", "</body>"), found = List<Text>()
  while not rest.is_empty() {
    (drawing, some(after)) = rest.cut_text("</svg>\n") else panic("a drawing's end")
    expect drawing.starts_with("<svg ")
    found.push("{drawing}</svg>\n")
    rest = after
  }

  found
}

fn micrometers(millimeters: Str) -> Int {
  ((millimeters.to_float() else panic("a number")) * 1000.0).round().to_int() else panic("finite")
}

fn attribute(element: Str, name: Str) -> Int { micrometers(between(element, " {name}=\"", "\"")) }

pub fn do_overlap(a: Area, b: Area) -> Bool {
  b.left - a.width < a.left < b.left + b.width and b.top - a.height < a.top < b.top + b.height
}

pub fn boxes(svg: Str, fill: Str) -> List<Area> { boxes_with(svg, "fill=\"{fill}\"") }

pub fn outlines(svg: Str) -> List<Area> {
  boxes_with(svg, `fill="none" stroke="#a23a94" stroke-width="0.2"`)
}

pub fn obstacle_outlines(svg: Str) -> List<Area> { boxes_with(svg, `stroke="#6b6f76"`) }

// A preview without the boxes and labels that an obstacle is later painted over, even in part.
pub fn unhidden(svg: Str) -> Text {
  var showing = List<Str>()
  for line in svg.lines() {
    for paint in boxes(line, "#d5d7db") {
      showing.retain(earlier => {
        areas = boxes_with(earlier, "") + labels(earlier).map(each => each.area())
        areas.all(area => area.overlap(paint) == 0)
      })
    }

    showing.push(line)
  }

  showing.join("\n")
}

fn boxes_with(svg: Str, style: Str) -> List<Area> {
  found = svg.lines().filter(line => line.starts_with("<rect x=") and line.contains(style))
  found.map(line => Area {
    left: attribute(line, "x"),
    top: attribute(line, "y"),
    width: attribute(line, "width"),
    height: attribute(line, "height"),
  })
}

pub fn nail_marks(svg: Str) -> List<(Int, Int, Fixing)> {
  svg.lines().filter(line => line.starts_with("<g transform")).map(line => {
    (x, y) = between(line, "translate(", ")").cut(' ')

    // The nail goes through the cross, so that has to be centered on the mark's position.
    arm = between(line, `d="M-`, " ")
    expect line.contains("d=\"M-{arm} 0H{arm}M0 -{arm}V{arm}\"")

    fixing: Fixing = if line.contains("<circle") {
      :nail
    } else if line.contains("<rect") {
      :stud
    } else {
      :anchor
    }

    (micrometers(x), micrometers(y else ""), fixing)
  })
}

// The paper that each mark's cross reaches over.
pub fn mark_areas(svg: Str) -> List<Area> {
  svg.lines().filter(line => line.starts_with("<g transform")).map(line => {
    (x, y, _) = nail_marks(line)[0]
    reach = micrometers(between(line, `d="M-`, " ")) + attribute(line, "stroke-width") / 2
    Area { left: x - reach, top: y - reach, width: 2 * reach, height: 2 * reach }
  })
}

pub data Stroke { from: (Int, Int), to: (Int, Int) }

pub fn strokes(svg: Str, color: Str) -> List<Stroke> {
  found =
    svg.lines().filter(line => line.starts_with("<line") and line.contains("stroke=\"{color}\""))
  found.map(line => Stroke {
    from: (attribute(line, "x1"), attribute(line, "y1")),
    to: (attribute(line, "x2"), attribute(line, "y2")),
  })
}

pub data Label { x: Int, y: Int, height: Int, align: Align, is_turned: Bool, text: Text }

// Whether it would be read as belonging to a mark at this point.
pub fn Label.is_above(self, x: Int, y: Int) -> Bool {
  (@x - x).abs() <= 5 * mm and 0 < y - @y <= 12 * mm
}

// The widths of Helvetica's and Arial's characters from " " to "~", in thousandths of their height.
const ascii_widths: [Int; 95] = [
  278, 278, 355, 556, 556, 889, 667, 191, 333, 333, 389, 584, 278, 333, 278, 278, 556, 556, 556,
  556, 556, 556, 556, 556, 556, 556, 278, 278, 584, 584, 584, 556, 1015, 667, 667, 722, 722, 667,
  611, 778, 722, 278, 500, 667, 556, 833, 722, 778, 667, 778, 722, 667, 611, 722, 667, 944, 667,
  667, 611, 278, 278, 278, 469, 556, 333, 556, 556, 500, 556, 556, 278, 556, 556, 222, 222, 500,
  222, 833, 556, 556, 556, 556, 333, 500, 278, 556, 500, 722, 500, 500, 500, 334, 260, 334, 584,
]

// The paper that its letters take up. Any other character is taken to be square, as "…" is.
pub fn Label.area(self) -> Area {
  thousandths = @text.char_list().sum(c => ascii_widths.get(Int(c) - Int(' ')) else 1000)
  width = thousandths * @height / 1000
  lead = match @align {
    :start => 0
    :middle => width / 2
    :end => width
  }

  if @is_turned {
    return Area {
      left: @x - @height * 3 / 4,
      top: @y + lead - width,
      width: @height,
      height: width,
    }
  }

  Area { left: @x - lead, top: @y - @height * 3 / 4, width, height: @height }
}

pub fn labels(svg: Str) -> List<Label> {
  svg.lines().filter(line => line.starts_with("<text")).map(line => Label {
    x: attribute(line, "x"),
    y: attribute(line, "y"),
    height: attribute(line, "font-size"),
    align: Align.from_name(between(line, `text-anchor="`, `"`)) else panic("an alignment"),
    is_turned: line.contains(
      "rotate(-90 {between(line, ` x="`, `"`)} {between(line, ` y="`, `"`)})"
    ),
    text: between(line, ">", "</text>"),
  })
}
