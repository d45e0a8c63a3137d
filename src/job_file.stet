// Reads a job file, and refuses measurements that can't be right.
part file_order

import ./block { Block, Pin, frames_of }
import ./geometry { Point, Rect }
import ./job { Frame, Hanger, HookCount, Job, Obstacle, Wall, nail_cover, stud_width }
import ./pins
import ./readings { Reading }
import ./rows { Level, RowSize, Shape }
import ./sections { Mistake, Section }
import ./units { Length, Ruler, Units, Weight, inch, mm }
import ./wire { Wire }

const gallery_eye_level = 57 * inch

spec fn names_of(all: [Section], kind: Str) -> [Text] {
  all.filter(section => section.kind == kind).map(section => section.name)
}

// No frame or obstacle in the file is skipped or read twice.
spec fn has_everything(job: Job, all: [Section]) -> Bool {
  is_permutation(frames_of(job.blocks).map(frame => frame.name), names_of(all, "frame"))
    and job.wall.obstacles.map(obstacle => obstacle.name) == names_of(all, "obstacle")
}

pub fn parse(text: Str) -> Job {
  claim if succeeds { has_everything(result, sections.parse(text)) }
  claim if succeeds { keeps_order(result.blocks, sections.parse(text)) }
  claim if succeeds { result.frames().size > 0 }

  all = sections.parse(text)
  chosen = readings.choose(rounding => {
    read_job(all, rounding) catch mistake { :refused(mistake) }
  })

  match take chosen {
    :sound(job) => job
    :pin_too_close(mistake) | :refused(mistake) => fail mistake
  }
}

fn read_job(all: [Section], rounding: Round) -> Reading {
  claim if succeeds and result is :sound(job) {
    has_everything(job, all) and frames_of(job.blocks).size > 0
  }

  claim if succeeds and result is :sound(job) { keeps_order(job.blocks, all) }

  [wall_section] = all.filter(section => section.kind == "wall")
    else fail Mistake { line: none, message: "there has to be exactly one [wall]" }
  units = wall_section.get("units", "in or cm", name => {
    Units.all.filter(each_unit => each_unit.length_name == name).first()
  })

  ruler = Ruler { units, rounding }
  var wall = Form { section: wall_section, ruler }.wall(), listed = List<Listed>()
  for at, section in all {
    invariant listed.map(each => each.frame.name) == names_of(all[..at], "frame")
    invariant wall.obstacles.map(obstacle => obstacle.name) == names_of(all[..at], "obstacle")
    invariant has_distinct_sets(all, at)

    // Each section owns just the frames that the file has given it so far, in the file's order.
    invariant is_listed_in_order(listed, all, at)

    proof skipping_keeps_order(listed, all, at)
    form = Form { section, ruler }
    match section.kind {
      "wall" => {}
      "obstacle" => wall.obstacles.push(form.obstacle(wall))
      "frame" => {
        entry = Listed { frame: form.frame(), owner: form.find_set(all) else at }
        proof listing_keeps_order(listed, entry, all, at)
        listed.push(entry)
      }
      "set" => form.check_set_name(all[..at])
      else => fail form.mistake("expected [wall], [obstacle NAME], [set NAME] or [frame NAME]")
    }
  }

  if listed.is_empty() {
    fail Mistake { line: none, message: "there's no [frame NAME] to hang" }
  }

  prove listed.map(each => each.frame).map(frame => frame.name) == names_of(all, "frame")
  gather(all, listed, wall, ruler)
}

// `owner` is the position among the sections of the frame's set, or its own if it's loose.
data Listed { frame: Frame, owner: Int }

fn owned_by(listed: [Listed], at: Int) -> List<Frame> {
  claim is_permutation(owned_before(listed, at) + result, owned_before(listed, at + 1))
  claim result.map(frame => frame.name) == names_owned(listed, at)

  frames = listed.filter(each => each.owner == at).map(each => each.frame)
  prove every frame: Frame {
    (owned_before(listed, at) + frames).count_of(frame)
      == owned_before(listed, at + 1).count_of(frame)
  } by {
    count_for_one_more_owner(listed, at, frame)
  }

  frames
}

spec fn owned_before(listed: [Listed], at: Int) -> [Frame] {
  listed.filter(each => each.owner < at).map(each => each.frame)
}

proof fn count_for_one_more_owner(listed: [Listed], at: Int, frame: Frame) {
  claim owned_before(listed, at + 1).count_of(frame)
    == owned_before(listed, at).count_of(frame)
      + listed.filter(each => each.owner == at).map(each => each.frame).count_of(frame)

  if listed.size > 0 {
    count_for_one_more_owner(listed[..listed.size - 1], at, frame)
  }
}

fn gather(all: [Section], listed: [Listed], wall: Wall, ruler: Ruler) -> Reading {
  proved require every each in listed { 0 <= each.owner < all.size }
  proved require has_distinct_sets(all, all.size) and is_listed_in_order(listed, all, all.size)
  claim if succeeds and result is :sound(job) { keeps_order(job.blocks, all) }
  claim if succeeds and result is :sound(job) {
    job.wall == wall and is_permutation(frames_of(job.blocks), listed.map(each => each.frame))
  }

  var blocks = List<Block>()
  for at, section in all {
    invariant is_permutation(frames_of(blocks), owned_before(listed, at))
    invariant keeps_order_of(blocks, all[..at], all)

    form = Form { section, ruler }
    frames = owned_by(listed, at)
    found = form.block(frames, wall.gap)
    proof adding_keeps_order(blocks, found, all, at)
    block = found else continue
    if form.pin_mistake(block, wall, blocks) is some(mistake) { return :pin_too_close(mistake) }
    blocks.push(block)
  }

  :sound(Job { units: ruler.units, wall, blocks })
}

// A section, with the ruler that its numbers are read by.
type Form { section: read Section, ruler: Ruler }

fn Form.wall(self) -> Wall {
  claim if succeeds { result.obstacles.is_empty() }

  @section.allow_only(["units", "size", "gap", "weight limit", "eye level", "center", "studs"])
  (width, height) = @size()
  eye = Point { x: @length_or("center", width / 2), y: @length_or("eye level", gallery_eye_level) }

  if eye.x > width {
    fail @section.mistake("center", "is past the end of the wall")
  }

  if eye.y > height {
    fail @section.mistake("eye level", "is above the top of the wall")
  }

  Wall {
    width,
    height,
    eye,
    gap: @length("gap"),
    weight_limit: @weight("weight limit"),
    studs: @studs(width),
  }
}

// Reads "12, 28, 50", or "12 every 16", which repeats in both directions.
fn Form.studs(self, wall_width: Length) -> List<Length> {
  if not @section.has("studs") { return [] }

  expected = "like 12 every 16, or like 12, 28.5, 50 with a space after each comma"
  (listed, spacing) = @section.get("studs", expected, text => read_studs(text, @ruler.units))

  if listed.any(stud => stud > wall_width) {
    fail @section.mistake("studs", "has one that's past the end of the wall")
  }

  step = spacing else return listed
  if step < stud_width {
    fail @section.mistake("studs", "has them so close that they overlap")
  }

  var studs = List<Length>(), next: Int = listed[0] % step
  while next <= wall_width {
    studs.push(next)
    next += step
  }

  studs
}

// Studs are always read to the nearest micrometer. They take up no room, so rounding them down
// couldn't save a fit.
fn read_studs(text: Str, units: Units) -> (List<Length>, Length?)? {
  if text.cut_text("every") is (first, some(spacing)) {
    return ([try units.read_length(first)], try units.read_length(spacing))
  }

  // Without its space, a comma could be a decimal one, as in "120,5".
  var listed = List<Length>()
  for stud in text.split_text(", ") { listed.push(try units.read_length(stud)) }
  (listed, none)
}

fn Form.obstacle(self, wall: Wall) -> Obstacle {
  claim if succeeds { result.name == @section.name }

  @section.allow_only(["size", "left", "bottom", "clearance"])
  (width, height) = @size()
  corner = Point { x: @length("left"), y: @length("bottom") }
  if corner.x > wall.width { fail @section.mistake("left", "is past the end of the wall") }
  if corner.y > wall.height {
    fail @section.mistake("bottom", "is above the top of the wall")
  }

  Obstacle {
    name: @name(),
    rect: Rect.at(corner, width, height),
    clearance: @length_or("clearance", 0),
  }
}

// `frames` are the ones that this section owns.
fn Form.block(self, frames: [Frame], gap: Length) -> Block? {
  claim if succeeds {
    if result is some(block) { block.frames() == frames } else { frames.is_empty() }
  }

  claim if succeeds {
    if @section.kind == "set" {
      result is some(block) and block.is_set() and block.name == @section.name
    } else {
      if result is some(block) { not block.is_set() }
    }
  }

  if @section.kind == "set" { return @set(frames, gap) }

  match frames {
    [] => none
    [frame] => Block.of_frame(frame, @pin())
    else => panic("only a set owns several frames")
  }
}

fn Form.pin(self) -> Pin? {
  match (@section.has("left"), @section.has("top")) {
    (false, false) => none
    (true, false) => fail @section.mistake("left", "needs \"top\" too, to pin {@name()}")
    (false, true) => fail @section.mistake("top", "needs \"left\" too, to pin {@name()}")
    (true, true) => Pin { left: @position("left"), top: @position("top") }
  }
}

// A negative one is read too, so that it's refused like any other pin that leaves the wall.
fn Form.position(self, key: Str) -> Int {
  @section.get(key, @length_hint(), text => {
    distance = Int(try @ruler.length(text.trim_prefix("-")))
    if text.starts_with("-") { -distance } else { distance }
  })
}

fn Form.pin_mistake(self, block: Block, wall: Wall, earlier: [Block]) -> Mistake? {
  clash = try pins.find_clash(wall, block, earlier)
  @section.mistake(
    if clash.axis is :x { "left" } else { "top" },
    "pins {block.title()} over or too close to {clash.name}: leave {@ruler.units.show(clash.margin)} or more",
  )
}

fn Form.check_set_name(self, earlier: [Section]) {
  name = @name()
  if earlier.any(other => other.kind == "set" and other.name == name) {
    fail @mistake("[set {name}] is declared twice")
  }
}

fn Form.set(self, frames: [Frame], gap: Length) -> Block {
  @section.allow_only(["per row", "align", "left", "top"])
  name = @name()
  if frames.is_empty() {
    fail @mistake("[set {name}] has no frames: add set = {name} to one")
  }

  var shape = Shape { per_row: frames.size, level: :middle, gap }
  if @section.has("per row") {
    shape.per_row =
      @section.get("per row", "a whole number from 1", text => RowSize.of(try text.to_int()))
  }

  if @section.has("align") {
    shape.level = @section.get("align", "top, middle or bottom", text => Level.from_name(text))
  }

  Block.of_set(name, frames, shape, @pin())
}

// The position of the set that this frame joins. With both declared, "set = Bay #2" isn't "Bay".
fn Form.find_set(self, all: [Section]) -> Int? {
  claim if succeeds { (result is not none) == @section.has("set") }
  claim if succeeds and result is some(at) { is_set_of(@section, all, at) }

  if not @section.has("set") { return none }

  var found: Int? = none
  for at, other in all {
    invariant if found is some(best) {
      0 <= best < at and all[best].kind == "set" and @section.says("set", all[best].name)
    }

    invariant every seen in all[..at] {
      if seen.kind == "set" and @section.says("set", seen.name) {
        found is some(best) and seen.name.size <= all[best].name.size
      }
    }

    if other.kind != "set" or not @section.says("set", other.name) { continue }
    if found is some(best) and all[best].name.size >= other.name.size { continue }
    found = at
  }

  if found is none {
    name =
      @section.get("set", "a set's name", text => if text.is_empty() { none } else { "{text}" })
    fail @section.mistake("set", "names {name}, but there's no [set {name}]")
  }

  found
}

fn Form.frame(self) -> Frame {
  claim if succeeds { result.name == @section.name }

  @section.allow_only([
    "size", "weight", "drop", "hooks", "hook spacing", "hook length", "wire length", "wire span",
    "set", "left", "top",
  ])
  if @section.has("set") and ["left", "top"].first_where(key => @section.has(key)) is some(key) {
    fail @section.mistake(key, "can't pin {@name()}, which is in a set: pin the whole set")
  }

  (width, height) = @size()
  if min(width, height) < 2 * nail_cover { fail @nail_shows("size", "is too small") }

  weight = @weight("weight")
  if weight == 0 { fail @section.mistake("weight", "has to be more than 0") }

  (hooks, spacing) = @hooks()
  spread = (hooks - 1) * spacing
  if spread > width - 2 * nail_cover {
    fail @nail_shows("hook spacing", "puts hooks outside the frame, or too near its sides")
  }

  drop = @length("drop")
  if drop < nail_cover { fail @nail_shows("drop", "is too small") }
  if drop >= height {
    fail @section.mistake(
      "drop",
      "has to be less than the frame's height, or the hanger or the nail would show",
    )
  }

  hook_length = @length_or("hook length", 0)
  if hook_length > drop - nail_cover {
    fail @nail_shows("hook length", "would put the nail above the frame, or too near its top")
  }

  hanger = Hanger { hooks, spacing, drop, wire: @wire(width, spread), hook_length }
  name = @name()
  Frame.of(name, width, height, weight, hanger) catch shows {
    fail match shows {
      :above if could_shorten_wire(hanger, weight) =>
        @nail_shows("wire length", "lets the wire rise too far (shorten it, or fix its ends lower)")
      :above => @nail_shows("drop", "is too small, even for a wire with no slack")
      :below => @nail_shows("drop", "is too near the frame's bottom")
    }
  }
}

// Whether the nails would be low enough if the wire had no slack.
fn could_shorten_wire(hanger: Hanger, weight: Weight) -> Bool {
  wire = hanger.wire else return false
  taut = Wire { length: wire.span, span: wire.span }
  taut.rise(weight, hanger.spread(), hanger.drop - hanger.hook_length - nail_cover) is not none
}

fn Form.nail_shows(self, key: Str, problem: Str) -> Mistake {
  @section.mistake(
    key,
    "{problem}: the nail would show unless it's {nail_cover / mm} mm inside each edge",
  )
}

fn Form.hooks(self) -> (HookCount, Length) {
  hooks = if @section.has("hooks") {
    @section.get("hooks", "a count from 1 to 10", text => HookCount.of(try text.to_int()))
  } else {
    1
  }

  if hooks == 1 {
    if @section.has("hook spacing") {
      fail @section.mistake("hook spacing", "needs hooks = 2 or more")
    }

    return (hooks, 0)
  }

  spacing = @length("hook spacing")
  if spacing == 0 {
    fail @section.mistake("hook spacing", "has to be more than 0")
  }

  (hooks, spacing)
}

fn Form.wire(self, frame_width: Length, spread: Int) -> Wire? {
  if not @section.has("wire length") and not @section.has("wire span") { return none }

  length = @length("wire length")
  span = @length("wire span")
  if span > frame_width {
    fail @section.mistake("wire span", "is wider than the frame")
  }

  if span <= spread {
    fail @section.mistake("wire span", "has to reach past the hooks")
  }

  if length < span {
    fail @section.mistake("wire length", "is shorter than the wire's span")
  }

  Wire { length, span }
}

fn Form.mistake(self, message: Str) -> Mistake { Mistake { line: @section.line, message } }

fn Form.name(self) -> Text {
  if @section.name.is_empty() {
    fail @mistake("this {@section.kind} needs a name in its heading")
  }

  @section.name
}

fn Form.size(self) -> (Length, Length) {
  @section.get("size", "a width and a height above 0 and up to 100 m, like 16 x 20", text => {
    (across, up) = text.cut('x')
    width = try @ruler.length(across)
    height = try @ruler.length(try up)
    if width > 0 and height > 0 { (width, height) } else { none }
  })
}

fn Form.length_hint(self) -> Text {
  "a number of {@ruler.units.plural} up to 100 m, like 2.5 or 2 1/2"
}

fn Form.length(self, key: Str) -> Length {
  @section.get(key, @length_hint(), text => @ruler.length(text))
}

fn Form.length_or(self, key: Str, usual: Length) -> Length {
  if @section.has(key) { @length(key) } else { usual }
}

fn Form.weight(self, key: Str) -> Weight {
  @section.get(
    key,
    "a number of {@ruler.units.weight_name} up to 1,000 kg",
    text => @ruler.units.read_weight(text),
  )
}
