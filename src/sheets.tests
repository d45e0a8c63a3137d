import ./geometry { Point }
import ./job { Frame, Hanger, Job, Wall }
import ./plan { Nail }
import ./samples { bare_wall, cm, frame }
import ./svg_reading { between, boxes, nail_marks }

// Does what the photographer does: tapes each piece where its heading says, and nails each mark.
fn follow(sheet: Str, units: Units) -> List<Nail> {
  headings = sheet.lines().filter(line => line.contains("Bottom edge"))
  var nails = List<Nail>()
  for index, area in boxes(sheet, "none") {
    bottom = units.read_length(between(headings[index], "Bottom edge ", " {units.length_name} "))
      else panic("a length")
    left = units.read_length(between(headings[index], "Left edge ", " {units.length_name} "))
      else panic("a length")
    for (x, y, fixing) in nail_marks(sheet) {
      if area.left <= x <= area.left + area.width and area.top <= y <= area.top + area.height {
        nails.push(Nail {
          at: Point { x: left + x - area.left, y: bottom + area.top + area.height - y },
          fixing,
        })
      }
    }
  }

  nails
}

type Side = Int where 20 <= it <= 80
type Hooks = Int where 1 <= it <= 3

test "following the sheets puts in exactly the plan's nails" (
  sizes: [(Side, Side, Hooks); 4],
  units: Units,
  seed: u8,
) {
  frames = sizes.map(((width, height, hooks)) => {
    hanger = Hanger { hooks, spacing: width * cm / 3, drop: height * cm / 9 }
    frame(width, height, height / 7, hanger)
  })

  wall = Wall { ..bare_wall(500, 300), studs: [200 * cm, 240 * cm, 280 * cm] }
  made = plan.make(Job { units, wall, frames }, seed, 1) else panic("there's room")
  expect draw(made)
      .flat_map(sheet => follow(sheet, units))
      .sorted_by(nail => (nail.at.x, nail.at.y))
    == made.hangings.flat_map(each => each.nails).sorted_by(nail => (nail.at.x, nail.at.y))
}

test "a sheet is true to size, and says where to join its pieces" {
  pair = frame(50, 40, hanger: Hanger { hooks: 2, spacing: 30 * cm, drop: cm })
  made = plan.make(Job { units: :metric, wall: bare_wall(300, 240), frames: [pair] }, 1, 1)
    else panic("there's room")
  [first, second] = draw(made) else panic("two sheets")
  expect first.contains(`width="255mm" height="185mm" viewBox="0 0 255 185"`)
  expect first.contains("has to measure 10 cm.")
    and first.contains(`<line x1="3" y1="179" x2="103" y2="179"`)

  // The second piece starts 23 cm along, and so does the join, after the page's 3 mm margin.
  expect first.contains("Left edge 133 cm") and second.contains("Left edge 156 cm")
  expect first.contains(`<line x1="233" y1="3" x2="233" y2="169"`)
  expect first.contains(">#1 50x40<") and second.contains(">#1 50x40<")
  expect first.contains(">over this<") and not second.contains(">over this<")
}
