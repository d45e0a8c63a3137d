import ./geometry { Point, Rect }
import ./job { Hanger, Obstacle, Wall }
import ./job_text { wall_in_cm }
import ./sketches { Sketch, inches }
import ./units { Length, kg, mm }
import ./wire { Wire }

const wall_lines = wall_in_cm("300 x 240")
const frame_lines = "[frame Pier]\nsize = 50 x 60\nweight = 10\ndrop = 20\n"

// The wall's extra lines start at line 6. If there are none, the frame's start at line 11.
fn job_with(wall: Str = "", frame: Str = "") -> Job {
  parse("{wall_lines}{wall}\n{frame_lines}{frame}")
}

fn mistake_in(wall: Str = "", frame: Str = "") -> Text {
  _ = job_with(wall, frame) catch mistake { return mistake.text() }
  "no mistake"
}

test "eye level and the center have defaults" {
  expect job_with().wall == Wall {
    width: 3000 * mm,
    height: 2400 * mm,
    eye: Point { x: 1500 * mm, y: 1_447_800 },
    gap: 50 * mm,
    weight_limit: 7 * kg,
  }

  expect job_with(wall: "center = 100\neye level = 150").wall.eye
    == Point { x: 1000 * mm, y: 1500 * mm }
}

test "studs are listed, or repeat both ways from one" {
  expect job_with(wall: "studs = 90, 10 1/2").wall.studs == [900 * mm, 105 * mm]
  expect job_with(wall: "studs = 120 every 90").wall.studs
    == [300 * mm, 1200 * mm, 2100 * mm, 3000 * mm]
}

test "a stud with a decimal comma is refused, and not read as two studs" {
  expect mistake_in(wall: "studs = {each("120,50", "90,5, 150,5")}")
    .starts_with(`line 6: "studs" has to be like`)
}

test "an obstacle is placed by its lower left corner" {
  job = job_with(wall: "[obstacle Sofa]\nleft = 40\nbottom = 1\nsize = 200x80\nclearance = 15")
  rect = Rect.at(Point { x: 400 * mm, y: 10 * mm }, 2000 * mm, 800 * mm)
  expect job.wall.obstacles == [Obstacle { name: "Sofa", rect, clearance: 150 * mm }]
}

test "a nail is above the drop by the wire's rise and the hook's length" {
  expect job_with().frames()[0].nail_drop() == 200 * mm
  wired = job_with(frame: "wire length = 50\nwire span = 40\nhook length = 2").frames()[0]
  expect (wired.nail_drop() - (200 * mm - 150_865 - 20 * mm)).abs() <= 5
}

test "a wire over two hooks rises less" {
  frame =
    job_with(frame: "wire length = 45\nwire span = 40\nhooks = 2\nhook spacing = 20").frames()[0]
  expect 75 * mm < frame.wire_rise < 77 * mm
  expect [frame.nail_offset(0), frame.nail_offset(1)] == [150 * mm, 350 * mm]
}

test "each frame gets its own measurements, and its own wire's rise" (sketch: Sketch) {
  units = each(Units.all)
  tick = sketches.tick(units)
  frames = parse(sketch.job_file(units)).frames()
  expect frames.size == sketch.prints.size
  for index, print in sketch.prints {
    frame = frames[index]
    expect (frame.width, frame.height) == (print.width * tick, print.height() * tick)
    expect frame.weight == print.weight * sketches.weight_step(units)
    expect frame.hanger == Hanger {
      hooks: print.hooks,
      spacing: print.spacing() * tick,
      drop: print.drop() * tick,
      wire: print.slack.map(slack => Wire {
        length: (print.span() + slack) * tick,
        span: print.span() * tick,
      }),
      hook_length: print.hook_length * tick,
    }

    // The program rounds a rise up to the micrometer.
    expect -0.1 < F64(frame.wire_rise) - print.rise(units) * F64(tick) < 1.1
  }
}

test "the wall gets its own measurements" (sketch: Sketch, units: Units) {
  tick = sketches.tick(units)
  job = parse(sketch.job_file(units))
  (width, height) = sketches.wall_size
  studs = List.filled_by(width + 1, x => x).filter(x => {
    sketch.stud is some(stud) and (x - stud) % sketches.stud_spacing == 0
  })

  switch = Rect.at(
    Point { x: sketch.switch.0 * tick, y: sketch.switch.1 * tick },
    sketches.switch_size.0 * tick,
    sketches.switch_size.1 * tick,
  )

  expect job.units == units
  expect job.wall == Wall {
    width: width * tick,
    height: height * tick,
    eye: Point { x: sketch.eye.0 * tick, y: sketch.eye.1 * tick },
    gap: sketch.gap * tick,
    weight_limit: sketch.weight_limit * sketches.weight_step(units),
    studs: studs.map(x => Length(x * tick)),
    obstacles: [Obstacle { name: "Switch", rect: switch, clearance: 0 }],
  }
}

type Tenths = Int where 0 <= it <= 3000
type StudList = List<Tenths> where 1 <= it.size <= 4

test "a decimal comma is refused in any measurement of any job" (sketch: Sketch, studs: StudList) {
  listed = studs.map(tenths => "{tenths / 10}.{tenths % 10}").join(", ")
  text =
    Sketch { ..sketch, stud: none }.job_file(:metric).replace("[wall]", "[wall]\nstuds = {listed}")
  expect parse(text).wall.studs == studs.map(tenths => Length(tenths * mm))
  for at, byte in text.bytes {
    if byte == '.' {
      expect parse("{text[..at]},{text[at + 1..]}") fails Mistake { .. }
    }
  }
}

table WallMistake | lines: Str                                     | message: Str {
  center          | "center = 301"                                 | `6: "center" is past the end`
  eye             | "eye level = 241"                              | `6: "eye level" is above the top`
  negative        | "center = -1"                                  | `6: "center" has to be a number of cm`
  far_stud        | "studs = 10, 301"                              | `6: "studs" has one that's past the end`
  dense_studs     | "studs = 10 every 0"                           | `6: "studs" has them so close`
  mixed_studs     | "studs = 10, 20 every 40"                      | `6: "studs" has to be like`
  misspelled      | "centre = 100"                                 | `6: "centre" isn't one of`
  heading         | "[sofa]"                                       | "6: expected [wall], [obstacle NAME], [set NAME] or [frame NAME]"
  nameless        | "[obstacle]\nsize = 1x1\nleft = 0\nbottom = 0" | "6: this obstacle needs a name"
  flat            | "[obstacle A]\nsize = 1x0"                     | `7: "size" has to be a width and a height`
  off_end         | "[obstacle A]\nsize = 1x1\nleft = 301\nbottom = 0" | `8: "left" is past the end`
  off_top         | "[obstacle A]\nsize = 1x1\nleft = 0\nbottom = 241" | `9: "bottom" is above the top`
  weightless      | "[frame A]\nsize = 9x9\nweight = 0"            | `8: "weight" has to be more than 0`
  low_drop        | "[frame A]\nsize = 9x9\nweight = 1\ndrop = 9"  | `9: "drop" has to be less`
}

table HangerMistake | lines: Str                         | message: Str {
  no_hooks          | "hooks = 0"                        | `11: "hooks" has to be a count`
  no_spacing        | "hooks = 2"                        | `7: "hook spacing" is missing`
  lone_spacing      | "hook spacing = 9"                 | `11: "hook spacing" needs hooks = 2`
  same_place        | "hooks = 2\nhook spacing = 0"      | `12: "hook spacing" has to be more than 0`
  wide_hooks        | "hooks = 3\nhook spacing = 25"     | `12: "hook spacing" puts hooks outside`
  long_hook         | "hook length = 21"                 | `11: "hook length" would put the nail above`
  half_a_wire       | "wire length = 50"                 | `7: "wire span" is missing`
  wide_wire         | "wire length = 60\nwire span = 51" | `12: "wire span" is wider`
  no_span           | "wire length = 6\nwire span = 0"   | `12: "wire span" has to reach past`
  short_wire        | "wire length = 39\nwire span = 40" | `11: "wire length" is shorter`
  slack_wire        | "wire length = 57\nwire span = 40" | `11: "wire length" lets the wire rise`
  wire_and_hook     | "wire length = 50\nwire span = 40\nhook length = 5" | `11: "wire length" lets`
}

test "impossible measurements are refused, with their line" {
  for case in WallMistake.all {
    expect mistake_in(wall: case.lines).starts_with("line {case.message}")
  }

  for case in HangerMistake.all {
    expect mistake_in(frame: case.lines).starts_with("line {case.message}")
  }
}

// The frame's size is on line 7, and its drop on line 9.
table ShownNail | size: Str    | hanger: Str                                   | setting: Str {
  narrow        | "0.5999 x 9" | "drop = 1"                                    | `7: "size"`
  short         | "9 x 0.5999" | "drop = 0.3"                                  | `7: "size"`
  near_top      | "9 x 9"      | "drop = 0.2999"                               | `9: "drop"`
  near_bottom   | "9 x 9"      | "drop = 8.7001"                               | `9: "drop"`
  past_bottom   | "9 x 9"      | "drop = 10"                                   | `9: "drop"`
  hook_near_top | "9 x 9"      | "drop = 2\nhook length = 1.7001"              | `10: "hook length"`
  hook_past_top | "9 x 9"      | "drop = 2\nhook length = 3"                   | `10: "hook length"`
  near_sides    | "9 x 9"      | "drop = 1\nhooks = 2\nhook spacing = 8.4001"  | `11: "hook spacing"`
  past_sides    | "9 x 9"      | "drop = 1\nhooks = 2\nhook spacing = 10"      | `11: "hook spacing"`
  slack_wire    | "9 x 9"      | "drop = 1\nwire span = 8\nwire length = 9"    | `11: "wire length"`
  taut_wire     | "9 x 9"      | "drop = 0.5\nwire span = 8\nwire length = 8"  | `9: "drop"`
  low_wire      | "9 x 9"      | "drop = 8.99\nwire span = 8\nwire length = 8" | `9: "drop"`
}

test "a nail that would show at any edge is blamed on a setting that can mend it" {
  case = each(ShownNail.all)
  message = mistake_in(wall: "[frame A]\nsize = {case.size}\nweight = 1\n{case.hanger}")
  expect message.starts_with("line {case.setting}") and message.contains("the nail would show")
}

test "a nail may be exactly 3 mm inside any edge" {
  lines = each(
    "size = 0.6 x 0.6\ndrop = 0.3",
    "size = 9 x 9\ndrop = 8.7",
    "size = 9 x 9\ndrop = 8.9\nhook length = 0.2",
    "size = 9 x 9\ndrop = 2\nhook length = 1.7",
    "size = 9 x 9\ndrop = 1\nhooks = 3\nhook spacing = 4.2",
  )

  expect mistake_in(wall: "[frame A]\nweight = 1\n{lines}") == "no mistake"
}

test "a job has one wall and at least one frame" {
  expect parse(each(frame_lines, "[wall]\n[wall]")) fails Mistake {
    line: none,
    message: "there has to be exactly one [wall]",
  }

  expect parse(wall_lines) fails Mistake { line: none, message: "there's no [frame NAME] to hang" }
}

test "a damaged file is read or refused, and never crashes" (position: u16, new_byte: u8?) {
  var input = concat([
    wall_lines,
    "studs = 10 every 40\n[obstacle A]\nsize = 1x1\nleft = 1 1/2\nbottom = 0\n",
    "[set S]\nper row = 2\nalign = top\nleft = 20\ntop = 99\n",
    frame_lines,
    "set = S\nhooks = 2\nhook spacing = 20\nhook length = 2.5\nwire length = 45\nwire span = 40",
  ])

  index = Int(position) % input.size
  if new_byte is some(byte) { input[index] = byte } else { input.truncate(index) }
  job = parse(input.utf8_lossy()) catch _ { return }
  expect job.frames().size == 1
}

// It takes five lines, of which the last is `more`.
fn small_frame(name: Str, more: Str = "") -> Text {
  "[frame {name}]\nsize = 20 x 10\nweight = 1\ndrop = 1\n{more}\n"
}

fn grouping(lines: Str) -> List<Text> {
  parse(wall_lines + lines).blocks.map(block => {
    "{block.name}: {block.frames().map(frame => frame.name).join(" ")}"
  })
}

test "a set takes its frames in the file's order, wherever it's declared" {
  lines = "[set Bay]\n"
    + small_frame("Z", "set = bay")
    + small_frame("Y", "set = Bay")
    + small_frame("Bay")
    + small_frame("A", "set = bay")
    + "[set bay]"
  expect grouping(lines) == ["Bay: Y", "Bay: Bay", "bay: Z A"]
}

table Home | line: Str {
  loose    | ""
  bay      | "set = Bay"
  bay_2    | "set = Bay #2"
}

// The claim about order goes by names, so here each frame is known by its width.
test "frames that share a name keep the file's order too" (more: [Home; 6]) {
  homes: List<Home> = Home.all.map(home => home) + more.map(home => home)
  var text = wall_lines + "[set Bay #2]\n"
  for at, home in homes {
    text.add(small_frame("Print", home.line).replace("20 x", "{at + 1} x"))
  }

  blocks = parse(text + "[set Bay]").blocks
  for home in Home.all {
    own = blocks.filter(
      block => home.line == if block.is_set() { "set = {block.name}" } else { "" }
    )
    positions = own.flat_map(block => block.frames()).map(frame => frame.width / (10 * mm) - 1)
    expect positions == List.filled_by(homes.size, at => at).filter(at => homes[at] == home)
  }
}

test "a set's name may have a #, and a comment may follow it" {
  lines = "[set Bay]\n[set Bay #2]\n"
    + small_frame("A", "set = Bay #2")
    + small_frame("B", "set = Bay #22")
    + small_frame("C", "set = Bay #2  # the blue one")
  expect grouping(lines) == ["Bay: B", "Bay #2: A C"]
}

// The frame that follows these lines is in the set that `joins` names.
table SetMistake | lines: Str                  | joins: Str | message: Str {
  undeclared     | ""                          | "Bay"      | `11: "set" names Bay, but there's no [set Bay]`
  capitals       | "[set Bay]"                 | "bay"      | `11: "set" names bay, but there's no [set bay]`
  longer         | "[set Bay]"                 | "Bay 2"    | `11: "set" names Bay 2, but there's no [set Bay 2]`
  a_frame        | ""                          | "Pier"     | `11: "set" names Pier, but there's no [set Pier]`
  blank          | "[set Bay]"                 | ""         | `11: "set" has to be a set's name`
  twice          | "[set Bay]\n[set Bay]"      | "Bay"      | "7: [set Bay] is declared twice"
  empty          | "[set Bay]\n[set Sea]"      | "Bay"      | "7: [set Sea] has no frames"
  nameless       | "[set]"                     | "Bay"      | "6: this set needs a name"
  no_row         | "[set Bay]\nper row = 0"    | "Bay"      | `7: "per row" has to be a whole number`
  half_row       | "[set Bay]\nper row = 1.5"  | "Bay"      | `7: "per row" has to be a whole number`
  bad_align      | "[set Bay]\nalign = center" | "Bay"      | `7: "align" has to be top, middle or`
  misspelled     | "[set Bay]\nrows = 2"       | "Bay"      | `7: "rows" isn't one of`
}

test "a mistake in a set is refused, with its line" {
  case = each(SetMistake.all)
  expect mistake_in(case.lines, "set = {case.joins}").starts_with("line {case.message}")
}

// The set's outline is from 100 to 145 across, and from 175 to 200 up. Its lower corners are empty.
const in_the_way = "[obstacle Sofa]\nleft = 0\nbottom = 0\nsize = 200 x 80\nclearance = 15\n"
  + "[obstacle Switch]\nleft = 250\nbottom = 100\nsize = 10 x 10\nclearance = 1\n"
  + "[set Bay]\nper row = 2\nleft = 100\ntop = 200\n"
  + small_frame("B", "set = Bay").repeat(3)
  + small_frame("Gulls", "left = 200\ntop = 200")

// The pin is fine with `key` at `exact`, and too close at `closer`.
table ClosePin | key: Str | exact: Str | closer: Str | other: Str   | name: Str {
  left_end     | "left"   | "5"        | "4.9999"    | "top = 150"  | "the wall's left end: leave 5 cm"
  negative     | "left"   | "5"        | "-5"        | "top = 150"  | "the wall's left end"
  right_end    | "left"   | "275"      | "275.0001"  | "top = 150"  | "the wall's right end"
  far_off      | "left"   | "275"      | "10000"     | "top = 150"  | "the wall's right end"
  ceiling      | "top"    | "235"      | "235.0001"  | "left = 50"  | "the wall's top edge"
  floor        | "top"    | "15"       | "14.9999"   | "left = 250" | "the wall's bottom edge"
  over_sofa    | "top"    | "105"      | "104.9999"  | "left = 50"  | "Sofa: leave 15 cm"
  on_sofa      | "top"    | "105"      | "40"        | "left = 5"   | "Sofa"
  by_sofa      | "left"   | "215"      | "214.9999"  | "top = 50"   | "Sofa"
  switch       | "left"   | "225"      | "225.0001"  | "top = 110"  | "Switch: leave 5 cm"
  frame        | "left"   | "225"      | "224.9999"  | "top = 200"  | "Gulls: leave 5 cm"
  set_corner   | "left"   | "75"       | "75.0001"   | "top = 180"  | "the set Bay"
}

test "a pin may be exactly the gap from anything, and is refused a micrometer closer" {
  case = each(ClosePin.all)
  start = wall_lines + in_the_way + small_frame("Pier", case.other)
  expect parse("{start}{case.key} = {case.exact}").blocks.all(block => block.pin is not none)

  _ = parse("{start}{case.key} = {case.closer}") catch mistake {
    expect mistake.line == start.lines().size + 1
    expect mistake.message.starts_with("\"{case.key}\" pins Pier over or too close to {case.name}")
    return
  }

  panic("it's refused")
}

test "a pin is checked against an obstacle that comes later in the file" {
  expect mistake_in(frame: "left = 50\ntop = 150\n{in_the_way}")
    == `line 12: "top" pins Pier over or too close to Sofa: leave 15 cm or more`
}

test "a pinned set that's wider than the wall is a mistake in its pin" {
  expect mistake_in("[set Bay]\nleft = 5\ntop = 99\n" + small_frame("B", "set = Bay").repeat(12))
    .starts_with(`line 7: "left" pins the set Bay over or too close to the wall's right end`)
}

test "half a pin is refused, and so is any on a frame that's in a set" {
  (key, other) = each(("left", "top"), ("top", "left"))
  expect mistake_in(frame: "{key} = 99") == "line 11: \"{key}\" needs \"{other}\" too, to pin Pier"
  expect mistake_in("[set Bay]\n{key} = 99", "set = Bay")
    == "line 7: \"{key}\" needs \"{other}\" too, to pin Bay"
  expect mistake_in("[set Bay]", "{key} = 99\nset = Bay")
    .starts_with("line 11: \"{key}\" can't pin Pier, which is in a set")
  expect mistake_in("[set Bay]", "left = 99\ntop = 99\nset = Bay").contains("can't pin Pier")
}

type Sixteenths = Int where 32 <= it <= 200

test "in sixteenths too, a wire that ends at its outer hooks is refused" (spacing: Sixteenths) {
  start = wall_lines.replace("cm", "in") + frame_lines
  hooks = "hooks = 3\nhook spacing = {inches(spacing)}\nwire length = {inches(2 * spacing + 8)}\n"
  expect parse("{start}{hooks}wire span = {inches(2 * spacing + 1)}").blocks.size == 1
  expect parse("{start}{hooks}wire span = {inches(2 * spacing)}") fails Mistake { line: 13, .. }
}
