// What it means for a job to have its frames in the file's order, and the lemmas that prove it.
part of job_file

// The loose frames are in the file's order. So are the sets, and the frames within each.
spec fn keeps_order(blocks: [Block], all: [Section]) -> Bool { keeps_order_of(blocks, all, all) }

// `blocks` are those of the sections that are `done`, though a set's frames can be anywhere in
// `all`.
spec fn keeps_order_of(blocks: [Block], done: [Section], all: [Section]) -> Bool {
  frames_of(blocks.filter(block => not block.is_set())).map(frame => frame.name)
      == done.filter(section => is_loose(section)).map(section => section.name)
    and blocks.filter(block => block.is_set()).map(block => block.name) == names_of(done, "set")
    and every block in blocks {
      if block.is_set() {
        block.frames().map(frame => frame.name) == names_in_set(all, block.name, all)
      }
    }
}

spec fn is_loose(section: Section) -> Bool { section.kind == "frame" and not section.has("set") }

// "set = Bay #2" could be "Bay" with a comment, so the longest name that's declared counts.
spec fn joins(section: Section, name: Str, all: [Section]) -> Bool {
  section.says("set", name) and every other in all {
    if other.kind == "set" and section.says("set", other.name) { other.name.size <= name.size }
  }
}

spec fn names_in_set(done: [Section], name: Str, all: [Section]) -> [Text] {
  done
    .filter(section => section.kind == "frame" and joins(section, name, all))
    .map(section => section.name)
}

spec fn has_distinct_sets(all: [Section], end: Int) -> Bool {
  every i in 0..min(end, all.size) {
    every j in 0..i {
      if all[i].kind == "set" and all[j].kind == "set" { all[i].name != all[j].name }
    }
  }
}

// The frames before `end` that the section at `owner` should own.
spec fn names_due(all: [Section], owner: Int, end: Int) -> [Text] {
  require 0 <= owner < all.size and 0 <= end <= all.size

  section = all[owner]
  if section.kind == "set" { return names_in_set(all[..end], section.name, all) }
  if owner < end and is_loose(section) { [section.name] } else { [] }
}

spec fn names_owned(listed: [Listed], owner: Int) -> [Text] {
  listed.filter(each => each.owner == owner).map(each => each.frame).map(frame => frame.name)
}

// A set that's declared twice may not have been reached yet, and the job is refused when it is.
spec fn is_listed_in_order(listed: [Listed], all: [Section], end: Int) -> Bool {
  opaque
  0 <= end <= all.size
    and if has_distinct_sets(all, all.size) {
      every owner in 0..all.size { names_owned(listed, owner) == names_due(all, owner, end) }
    }
}

spec fn is_set_of(section: Section, all: [Section], at: Int) -> Bool {
  0 <= at < all.size and all[at].kind == "set" and joins(section, all[at].name, all)
}

proof fn skipping_keeps_order(listed: [Listed], all: [Section], at: Int) {
  require 0 <= at < all.size and is_listed_in_order(listed, all, at)
  claim if all[at].kind != "frame" { is_listed_in_order(listed, all, at + 1) }
}

spec fn is_listing_of(entry: Listed, all: [Section], at: Int) -> Bool {
  0 <= at < all.size
    and all[at].kind == "frame"
    and entry.frame.name == all[at].name
    and if all[at].has("set") { is_set_of(all[at], all, entry.owner) } else { entry.owner == at }
}

proof fn one_more_is_due(entry: Listed, all: [Section], at: Int, owner: Int) {
  require is_listing_of(entry, all, at)
    and has_distinct_sets(all, all.size)
    and 0 <= owner < all.size
  claim names_due(all, owner, at + 1) == names_due(all, owner, at) + names_owned([entry], owner)
}

proof fn listing_keeps_order(listed: [Listed], entry: Listed, all: [Section], at: Int) {
  require is_listing_of(entry, all, at) and is_listed_in_order(listed, all, at)
  claim is_listed_in_order(listed + [entry], all, at + 1)

  if has_distinct_sets(all, all.size) {
    prove every owner in 0..all.size {
      names_owned(listed + [entry], owner) == names_due(all, owner, at + 1)
    } by {
      one_more_is_due(entry, all, at, owner)
      prove names_owned(listed + [entry], owner)
        == names_owned(listed, owner) + names_owned([entry], owner)
    }
  }
}

spec fn is_block_of(block: Block?, all: [Section], at: Int) -> Bool {
  0 <= at < all.size and match block {
    some(made) => made.frames().map(frame => frame.name) == names_due(all, at, all.size)
      and made.is_set() == (all[at].kind == "set")
      and if made.is_set() { made.name == all[at].name }
    none => all[at].kind != "set" and names_due(all, at, all.size).size == 0
  }
}

proof fn adding_keeps_order(blocks: [Block], block: Block?, all: [Section], at: Int) {
  require is_block_of(block, all, at) and keeps_order_of(blocks, all[..at], all)
  claim match block {
    some(made) => keeps_order_of(blocks + [made], all[..at + 1], all)
    none => keeps_order_of(blocks, all[..at + 1], all)
  }
}
