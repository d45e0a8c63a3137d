// Reads a job file, and refuses measurements that can't be right.
part file_order

import ./block { Block, frames_of }
import ./block_form { pin_mistake, read_pin, read_set }
import ./form { Form }
import ./frame_form { read_frame }
import ./job { Frame, Job, Wall }
import ./readings { Reading }
import ./sections { Mistake, Section }
import ./units { Length, Ruler, Units }
import ./wall_form { read_obstacle, read_wall }

spec fn names_of(all: [Section], kind: Str) -> [Text] {
  all.filter(section => section.kind == kind).map(section => section.name)
}

// No frame or obstacle in the file is skipped or read twice.
spec fn has_everything(job: Job, all: [Section]) -> Bool {
  is_permutation(frames_of(job.blocks).map(frame => frame.name), names_of(all, "frame"))
    and job.wall.obstacles.map(obstacle => obstacle.name) == names_of(all, "obstacle")
}

pub fn parse(text: Str) -> Job {
  claim if succeeds { has_everything(result, sections.parse(text)) }
  claim if succeeds { keeps_order(result.blocks, sections.parse(text)) }
  claim if succeeds { result.frames().size > 0 }

  all = sections.parse(text)
  chosen = readings.choose(rounding => {
    read_job(all, rounding) catch mistake { :refused(mistake) }
  })

  match take chosen {
    :sound(job) => job
    :pin_too_close(mistake) | :refused(mistake) => fail mistake
  }
}

fn read_job(all: [Section], rounding: Round) -> Reading {
  claim if succeeds and result is :sound(job) {
    has_everything(job, all) and frames_of(job.blocks).size > 0
  }

  claim if succeeds and result is :sound(job) { keeps_order(job.blocks, all) }

  [wall_section] = all.filter(section => section.kind == "wall")
    else fail Mistake { line: none, message: "there has to be exactly one [wall]" }
  units = wall_section.get("units", "in or cm", name => {
    Units.all.filter(each_unit => each_unit.length_name == name).first()
  })

  ruler = Ruler { units, rounding }
  var wall = read_wall(Form { section: wall_section, ruler }), listed = List<Listed>()
  for at, section in all {
    invariant listed.map(each => each.frame.name) == names_of(all[..at], "frame")
    invariant wall.obstacles.map(obstacle => obstacle.name) == names_of(all[..at], "obstacle")
    invariant has_distinct_sets(all, at)

    // Each section owns just the frames that the file has given it so far, in the file's order.
    invariant is_listed_in_order(listed, all, at)

    proof skipping_keeps_order(listed, all, at)
    form = Form { section, ruler }
    match section.kind {
      "wall" => {}
      "obstacle" => wall.obstacles.push(read_obstacle(form, wall))
      "frame" => {
        entry = Listed { frame: read_frame(form), owner: find_set(form, all) else at }
        proof listing_keeps_order(listed, entry, all, at)
        listed.push(entry)
      }
      "set" => check_set_name(form, all[..at])
      else => fail form.mistake("expected [wall], [obstacle NAME], [set NAME] or [frame NAME]")
    }
  }

  if listed.is_empty() {
    fail Mistake { line: none, message: "there's no [frame NAME] to hang" }
  }

  prove listed.map(each => each.frame).map(frame => frame.name) == names_of(all, "frame")
  gather(all, listed, wall, ruler)
}

// `owner` is the position among the sections of the frame's set, or its own if it's loose.
data Listed { frame: Frame, owner: Int }

fn owned_by(listed: [Listed], at: Int) -> List<Frame> {
  claim is_permutation(owned_before(listed, at) + result, owned_before(listed, at + 1))
  claim result.map(frame => frame.name) == names_owned(listed, at)

  frames = listed.filter(each => each.owner == at).map(each => each.frame)
  prove every frame: Frame {
    (owned_before(listed, at) + frames).count_of(frame)
      == owned_before(listed, at + 1).count_of(frame)
  } by {
    count_for_one_more_owner(listed, at, frame)
  }

  frames
}

spec fn owned_before(listed: [Listed], at: Int) -> [Frame] {
  listed.filter(each => each.owner < at).map(each => each.frame)
}

proof fn count_for_one_more_owner(listed: [Listed], at: Int, frame: Frame) {
  claim owned_before(listed, at + 1).count_of(frame)
    == owned_before(listed, at).count_of(frame)
      + listed.filter(each => each.owner == at).map(each => each.frame).count_of(frame)

  if listed.size > 0 {
    count_for_one_more_owner(listed[..listed.size - 1], at, frame)
  }
}

fn gather(all: [Section], listed: [Listed], wall: Wall, ruler: Ruler) -> Reading {
  proved require every each in listed { 0 <= each.owner < all.size }
  proved require has_distinct_sets(all, all.size) and is_listed_in_order(listed, all, all.size)
  claim if succeeds and result is :sound(job) { keeps_order(job.blocks, all) }
  claim if succeeds and result is :sound(job) {
    job.wall == wall and is_permutation(frames_of(job.blocks), listed.map(each => each.frame))
  }

  var blocks = List<Block>()
  for at, section in all {
    invariant is_permutation(frames_of(blocks), owned_before(listed, at))
    invariant keeps_order_of(blocks, all[..at], all)

    form = Form { section, ruler }
    frames = owned_by(listed, at)
    found = read_block(form, frames, wall.gap)
    proof adding_keeps_order(blocks, found, all, at)
    block = found else continue
    if pin_mistake(form, block, wall, blocks) is some(mistake) { return :pin_too_close(mistake) }
    blocks.push(block)
  }

  :sound(Job { units: ruler.units, wall, blocks })
}

// `frames` are the ones that this section owns.
fn read_block(form: Form, frames: [Frame], gap: Length) -> Block? {
  claim if succeeds {
    if result is some(block) { block.frames() == frames } else { frames.is_empty() }
  }

  claim if succeeds {
    if form.section.kind == "set" {
      result is some(block) and block.is_set() and block.name == form.section.name
    } else {
      if result is some(block) { not block.is_set() }
    }
  }

  if form.section.kind == "set" { return read_set(form, frames, gap) }

  match frames {
    [] => none
    [frame] => Block.of_frame(frame, read_pin(form))
    else => panic("only a set owns several frames")
  }
}

fn check_set_name(form: Form, earlier: [Section]) {
  name = form.name()
  if earlier.any(other => other.kind == "set" and other.name == name) {
    fail form.mistake("[set {name}] is declared twice")
  }
}

// The position of the set that this frame joins. With both declared, "set = Bay #2" isn't "Bay".
fn find_set(form: Form, all: [Section]) -> Int? {
  claim if succeeds { (result is not none) == form.section.has("set") }
  claim if succeeds and result is some(at) { is_set_of(form.section, all, at) }

  if not form.section.has("set") { return none }

  var found: Int? = none
  for at, other in all {
    invariant if found is some(best) {
      0 <= best < at and all[best].kind == "set" and form.section.says("set", all[best].name)
    }

    invariant every seen in all[..at] {
      if seen.kind == "set" and form.section.says("set", seen.name) {
        found is some(best) and seen.name.size <= all[best].name.size
      }
    }

    if other.kind != "set" or not form.section.says("set", other.name) { continue }
    if found is some(best) and all[best].name.size >= other.name.size { continue }
    found = at
  }

  if found is none {
    name =
      form.section.get("set", "a set's name", text => if text.is_empty() { none } else { "{text}" })
    fail form.section.mistake("set", "names {name}, but there's no [set {name}]")
  }

  found
}
