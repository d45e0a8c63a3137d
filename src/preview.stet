// A drawing of the whole wall, to scale.
import markup
import ./geometry { Point, Rect, Span }
import ./job { Obstacle, stud_width }
import ./paper { Area, Pen, box, label, line, page_height, page_width, shorten }
import ./plan { Fixing, Hanging, Plan }
import ./units { mm }

const border = 8 * mm
const heading_height = 14 * mm
const legend_height = 16 * mm
const faint = "#6b6f76"
const guide = Pen { color: "#2f6fb3", dashes: "1.5 1" }
const accent = "#a23a94"
const print_colors: [Str; 6] = ["#b9d2de", "#e3cdb0", "#c2d3b8", "#dfc0bb", "#c9c5de", "#e6dca8"]

// The wall is drawn at 1:`scale`, with its lower left corner at `left` and `floor` on the page.
type View { scale: Int, left: Int, floor: Int }

fn View.of(width: Int, height: Int) -> View {
  room_up = page_height - heading_height - legend_height
  least = max(width.ceil_div(page_width - 2 * border), height.ceil_div(room_up))
  scale = if least <= 10 { least } else { least.round_up(2) }
  View {
    scale,
    left: (page_width - width / scale) / 2,
    floor: heading_height + (room_up + height / scale) / 2,
  }
}

fn View.point(self, x: Int, y: Int) -> (Int, Int) { (@left + x / @scale, @floor - y / @scale) }

fn View.box(self, rect: Rect) -> Area {
  (left, top) = @point(rect.x.low, rect.y.high)
  Area { left, top, width: rect.x.size() / @scale, height: rect.y.size() / @scale }
}

pub fn draw(plan: Plan, code: Str) -> Text {
  wall = plan.wall
  whole = Rect.at(Point { x: 0, y: 0 }, wall.width, wall.height)
  view = View.of(wall.width, wall.height)
  title = "Wall {plan.units.number(wall.width)} x {plan.units.show(wall.height)}, gap {plan.units.show(wall.gap)}, seed {plan.seed}"
  var parts: List<Html> = [
    label(title, (border, 9 * mm), 4 * mm),
    label("Plan {code}", (page_width - border - 32 * mm, 9 * mm), 4 * mm, :end),
    label("Scale 1:{view.scale}", (page_width - border, 9 * mm), 4 * mm, :end),
    box(view.box(whole), "#f7f3ec"),
  ]

  for stud in wall.studs {
    rect = Rect { x: Span.starting(stud - stud_width / 2, stud_width), y: whole.y }
    parts.push(box(view.box(rect.clipped(whole)), "#ece3d2"))
  }

  parts.push(line(view.point(0, wall.eye.y), view.point(wall.width, wall.eye.y), guide))
  parts.push(line(view.point(wall.eye.x, 0), view.point(wall.eye.x, wall.height), guide))
  frames = List.filled_by(plan.hangings.size, at => draw_frame(view, at + 1, plan.hangings[at]))
  figures = [draw_obstacles(view, wall.obstacles, whole)] + frames
  parts.extend(stack(figures, set_outlines(plan, view) + pin_tags(plan, view, figures)))
  parts.push(box(view.box(whole), "none", Pen { color: paper.ink, width: mm / 3 }))
  paper.page(title, parts + legend(plan))
}

// A number, a name or a mark, and the paper that it takes up.
data Writing { html: Html, area: Area }

fn caption(text: Str, at: (Int, Int), height: Int, color: Str = paper.ink) -> Writing {
  width = paper.room_for(text, height)
  Writing {
    html: label(text, at, height, :middle, color),
    area: Area { left: at.0 - width / 2, top: at.1 - height * 3 / 4, width, height },
  }
}

// A frame, or all of the obstacles.
data Figure { shapes: List<Html>, writing: List<Writing> }

fn Figure.written(self) -> List<Html> { @writing.map(each => each.html) }

// Annotations go over every shape so that they show, and under all writing so that they hide none.
fn stack(figures: [Figure], annotations: [Html]) -> List<Html> {
  // A plan's code depends on this order, so changing it would outdate sheets that are printed.
  if annotations.is_empty() {
    return figures.flat_map(each => each.shapes + each.written())
  }

  figures.flat_map(each => each.shapes) + annotations + figures.flat_map(each => each.written())
}

// Each stands off a little into the gap, where the frames' dark moldings don't swallow it.
fn set_outlines(plan: Plan, view: View) -> List<Html> {
  standoff = min(plan.wall.gap / view.scale / 3, mm / 2)
  sets = plan.blocks.filter(each => each.block.is_set())
  sets.map(each => box(view.box(each.outline()).inset(-standoff), "none", Pen { color: accent }))
}

fn pin_tags(plan: Plan, view: View, figures: [Figure]) -> List<Html> {
  taken = figures.flat_map(figure => figure.writing.map(each => each.area))
  plan.blocks.filter(each => each.block.pin is not none).flat_map(pinned => {
    areas = pinned.members().map(each => view.box(each.rect()))
    largest = areas.max_by(area => area.width * area.height) else panic("a block has a frame")
    pin_tag(largest, taken.filter(each => each.overlap(largest) > 0))
  })
}

// The largest tag inside the frame that's clear of what's `taken`, or else the one that's nearest
// to being clear. It goes on the bottom edge if it can.
fn pin_tag(frame: Area, taken: [Area]) -> List<Html> {
  inside = frame.inset(min(frame.width, frame.height) / 50)
  full_height = min(min(inside.width / 3, inside.height / 4), 3 * mm)
  var choices = List<Area>()
  for eighths in reverse 1..=8 {
    height = full_height * eighths / 8
    width = 3 * height
    lowest = inside.top + inside.height - height
    tops = [lowest, inside.top] + taken.map(each => each.top + each.height)
    for top in tops.filter(each => inside.top <= each <= lowest) {
      for indent in [(inside.width - width) / 2, 0, inside.width - width] {
        choices.push(Area { left: inside.left + indent, top, width, height })
      }
    }
  }

  tag = choices.min_by(area => taken.sum(each => each.overlap(area)))
    else panic("there are choices")
  baseline = (tag.left + tag.width / 2, tag.top + tag.height * 7 / 10)
  [box(tag, "#fbe9f8"), label("pinned", baseline, tag.height * 5 / 6, :middle, accent)]
}

// Obstacles may overlap, so all of them are filled before any is outlined or named.
fn draw_obstacles(view: View, obstacles: [Obstacle], whole: Rect) -> Figure {
  areas = obstacles.map(each => view.box(each.rect.clipped(whole)))
  fills = areas.map(area => box(area, "#d5d7db"))
  edges = areas.map(area => box(area, "none", Pen { color: faint }))
  names = List.filled_by(areas.size, index => name_obstacle(obstacles[index], areas[index]))
  Figure { shapes: fills + edges, writing: names }
}

fn name_obstacle(obstacle: Obstacle, area: Area) -> Writing {
  height = 5 * mm / 2
  middle = area.left + area.width / 2

  // A switch is too small to hold its name, which goes below it.
  if area.width < 12 * mm or area.height < 2 * height {
    caption(
      shorten(obstacle.name, 20 * mm, height),
      (middle, area.top + area.height + height),
      height,
      faint,
    )
  } else {
    caption(
      shorten(obstacle.name, area.width, height),
      (middle, area.top + area.height / 2 + height / 3),
      height,
    )
  }
}

fn draw_frame(view: View, number: Int, hanging: Hanging) -> Figure {
  area = view.box(hanging.placed.rect())
  side = min(area.width, area.height)
  molding = min(side / 12, 20 * mm / view.scale)
  shapes: List<Html> = [
    box(area, "#3b3631"),
    box(area.inset(molding), "#fffefb"),
    box(area.inset(molding + side / 10), print_colors[number % print_colors.size]),
  ]

  (x, y) = (area.left + area.width / 2, area.top + area.height / 2)
  number_height = min(side / 3, 5 * mm)
  var writing: List<Writing> = [caption("{number}", (x, y + number_height / 3), number_height)]
  if side >= 10 * mm {
    name_height = min(side / 7, 5 * mm / 2)
    name = shorten(hanging.placed.frame.name, area.width - 2 * molding, name_height)
    writing.push(caption(name, (x, y + number_height / 3 + name_height * 5 / 4), name_height))
  }

  radius = min(side / 10, mm * 4 / 5)
  for nail in hanging.nails {
    at = view.point(nail.at.x, nail.at.y)
    writing.push(Writing {
      html: paper.nail_mark(at, radius, nail.fixing),
      area: paper.mark_area(at, radius),
    })
  }

  Figure { shapes, writing }
}

table meaning(fixing: Fixing) -> Str {
  :nail   => "nail"
  :stud   => "nail in a stud"
  :anchor => "needs an anchor"
}

fn legend(plan: Plan) -> List<Html> {
  y = page_height - legend_height / 2
  var parts = List<Html>(), x = border + 2 * mm
  for fixing in Fixing.all {
    parts.push(paper.nail_mark((x, y), mm, fixing))
    parts.push(label(meaning(fixing), (x + 3 * mm, y + mm), 3 * mm))
    x += 12 * mm + meaning(fixing).size * mm * 3 / 2
  }

  eye = plan.wall.eye
  parts.push(line((x, y), (x + 9 * mm, y), guide))
  parts.push(
    label(
      "eye level {plan.units.show(eye.y)}, center line {plan.units.show(eye.x)}",
      (x + 11 * mm, y + mm),
      3 * mm,
    )
  )
  parts
}
