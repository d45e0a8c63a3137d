// Reads the wall, its studs and its obstacles.
import ./form { Form }
import ./geometry { Point, Rect }
import ./job { Obstacle, Wall, stud_width }
import ./units { Length, Units, inch }

const gallery_eye_level = 57 * inch

pub fn read_wall(form: Form) -> Wall {
  claim if succeeds { result.obstacles.is_empty() }

  form.section.allow_only(["units", "size", "gap", "weight limit", "eye level", "center", "studs"])
  (width, height) = form.size()
  eye = Point {
    x: form.length_or("center", width / 2),
    y: form.length_or("eye level", gallery_eye_level),
  }

  if eye.x > width {
    fail form.section.mistake("center", "is past the end of the wall")
  }

  if eye.y > height {
    fail form.section.mistake("eye level", "is above the top of the wall")
  }

  Wall {
    width,
    height,
    eye,
    gap: form.length("gap"),
    weight_limit: form.weight("weight limit"),
    studs: read_studs(form, width),
  }
}

// Reads "12, 28, 50", or "12 every 16", which repeats in both directions.
fn read_studs(form: Form, wall_width: Length) -> List<Length> {
  if not form.section.has("studs") { return [] }

  expected = "like 12 every 16, or like 12, 28.5, 50 with a space after each comma"
  (listed, spacing) =
    form.section.get("studs", expected, text => parse_studs(text, form.ruler.units))

  if listed.any(stud => stud > wall_width) {
    fail form.section.mistake("studs", "has one that's past the end of the wall")
  }

  step = spacing else return listed
  if step < stud_width {
    fail form.section.mistake("studs", "has them so close that they overlap")
  }

  var studs = List<Length>(), next: Int = listed[0] % step
  while next <= wall_width {
    studs.push(next)
    next += step
  }

  studs
}

// Studs are always read to the nearest micrometer. They take up no room, so rounding them down
// couldn't save a fit.
fn parse_studs(text: Str, units: Units) -> (List<Length>, Length?)? {
  if text.cut_text("every") is (first, some(spacing)) {
    return ([try units.read_length(first)], try units.read_length(spacing))
  }

  // Without its space, a comma could be a decimal one, as in "120,5".
  var listed = List<Length>()
  for stud in text.split_text(", ") { listed.push(try units.read_length(stud)) }
  (listed, none)
}

pub fn read_obstacle(form: Form, wall: Wall) -> Obstacle {
  claim if succeeds { result.name == form.section.name }

  form.section.allow_only(["size", "left", "bottom", "clearance"])
  (width, height) = form.size()
  corner = Point { x: form.length("left"), y: form.length("bottom") }
  if corner.x > wall.width {
    fail form.section.mistake("left", "is past the end of the wall")
  }

  if corner.y > wall.height {
    fail form.section.mistake("bottom", "is above the top of the wall")
  }

  Obstacle {
    name: form.name(),
    rect: Rect.at(corner, width, height),
    clearance: form.length_or("clearance", 0),
  }
}
