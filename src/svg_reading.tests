// Measures a finished drawing, as someone with a ruler would. Lengths come back in micrometers.
import ./paper { Align, Area }
import ./plan { Fixing }

pub fn between(text: Str, open: Str, close: Str) -> Str {
  (text.cut_text(open).1 else panic("expected {open}")).cut_text(close).0
}

fn micrometers(millimeters: Str) -> Int {
  ((millimeters.to_float() else panic("a number")) * 1000.0).round().to_int() else panic("finite")
}

fn attribute(element: Str, name: Str) -> Int { micrometers(between(element, " {name}=\"", "\"")) }

pub fn boxes(svg: Str, fill: Str) -> List<Area> {
  found =
    svg.lines().filter(line => line.starts_with("<rect x=") and line.contains("fill=\"{fill}\""))
  found.map(line => Area {
    left: attribute(line, "x"),
    top: attribute(line, "y"),
    width: attribute(line, "width"),
    height: attribute(line, "height"),
  })
}

pub fn nail_marks(svg: Str) -> List<(Int, Int, Fixing)> {
  svg.lines().filter(line => line.starts_with("<g transform")).map(line => {
    (x, y) = between(line, "translate(", ")").cut(' ')

    // The nail goes through the cross, so that has to be centered on the mark's position.
    arm = between(line, `d="M-`, " ")
    expect line.contains("d=\"M-{arm} 0H{arm}M0 -{arm}V{arm}\"")

    fixing: Fixing = if line.contains("<circle") {
      :nail
    } else if line.contains("<rect") {
      :stud
    } else {
      :anchor
    }

    (micrometers(x), micrometers(y else ""), fixing)
  })
}

pub data Stroke { from: (Int, Int), to: (Int, Int) }

pub fn strokes(svg: Str, color: Str) -> List<Stroke> {
  found =
    svg.lines().filter(line => line.starts_with("<line") and line.contains("stroke=\"{color}\""))
  found.map(line => Stroke {
    from: (attribute(line, "x1"), attribute(line, "y1")),
    to: (attribute(line, "x2"), attribute(line, "y2")),
  })
}

pub data Label { x: Int, y: Int, align: Align, text: Text }

pub fn labels(svg: Str) -> List<Label> {
  svg.lines().filter(line => line.starts_with("<text")).map(line => Label {
    x: attribute(line, "x"),
    y: attribute(line, "y"),
    align: Align.from_name(between(line, `text-anchor="`, `"`)) else panic("an alignment"),
    text: between(line, ">", "</text>"),
  })
}
