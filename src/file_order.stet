// What it means for a job to have all of its file's frames, in the file's order.
import ./block { Block, frames_of }
import ./job { Job }
import ./sections { Section }

pub spec fn names_of(all: [Section], kind: Str) -> [Text] {
  all.filter(section => section.kind == kind).map(section => section.name)
}

// No frame or obstacle in the file is skipped or read twice.
pub spec fn has_everything(job: Job, all: [Section]) -> Bool {
  is_permutation(frames_of(job.blocks).map(frame => frame.name), names_of(all, "frame"))
    and job.wall.obstacles.map(obstacle => obstacle.name) == names_of(all, "obstacle")
}

// The loose frames are in the file's order. So are the sets, and the frames within each.
pub spec fn keeps_order(blocks: [Block], all: [Section]) -> Bool {
  keeps_order_of(blocks, all, all)
}

// `blocks` are those of the sections that are `done`, though a set's frames can be anywhere in
// `all`.
pub spec fn keeps_order_of(blocks: [Block], done: [Section], all: [Section]) -> Bool {
  frames_of(blocks.filter(block => not block.is_set())).map(frame => frame.name)
      == done.filter(section => is_loose(section)).map(section => section.name)
    and blocks.filter(block => block.is_set()).map(block => block.name) == names_of(done, "set")
    and every block in blocks {
      if block.is_set() {
        block.frames().map(frame => frame.name) == names_in_set(all, block.name, all)
      }
    }
}

pub spec fn is_loose(section: Section) -> Bool {
  section.kind == "frame" and not section.has("set")
}

// "set = Bay #2" could be "Bay" with a comment, so the longest name that's declared counts.
pub spec fn joins(section: Section, name: Str, all: [Section]) -> Bool {
  section.says("set", name) and every other in all {
    if other.kind == "set" and section.says("set", other.name) { other.name.size <= name.size }
  }
}

pub spec fn names_in_set(done: [Section], name: Str, all: [Section]) -> [Text] {
  done
    .filter(section => section.kind == "frame" and joins(section, name, all))
    .map(section => section.name)
}
