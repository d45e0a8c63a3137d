// The lemmas which show that gathering keeps the file's order, and loses no frame.
part of gathering

// The frames of the block that an entry makes, if it makes one.
spec fn frames_for(entry: Entry, entries: [Entry]) -> [Frame] {
  match entry {
    :loose(frame) => [frame]
    :set(name) => entries.filter_map(each => each.frame_in(name))
    :member(_, _) | :nothing => []
  }
}

spec fn is_block_for(block: Block?, entry: Entry, entries: [Entry]) -> Bool {
  made = block else return entry is :member(_, _) | :nothing
  made.frames() == frames_for(entry, entries)
    and if entry is :set(name) { made.is_set() and made.name == name } else { not made.is_set() }
}

proof fn members_are_in_order(entries: [Entry], all: [Section], name: Text, end: Int) {
  require are_entries_for(entries, all) and declares(all, name)
  require 0 <= end <= entries.size <= all.size
  claim frames_for(:set(name), entries[..end]).map(frame => frame.name)
    == names_in_set(all[..end], name, all)

  if end > 0 { members_are_in_order(entries, all, name, end - 1) }
}

proof fn adding_keeps_order(
  blocks: [Block],
  block: Block?,
  entries: [Entry],
  all: [Section],
  at: Int,
) {
  require 0 <= at < entries.size and entries.size == all.size and are_entries_for(entries, all)
  require is_block_for(block, entries[at], entries) and keeps_order_of(blocks, all[..at], all)
  claim match block {
    some(made) => keeps_order_of(blocks + [made], all[..at + 1], all)
    none => keeps_order_of(blocks, all[..at + 1], all)
  }

  prove is_entry_for(entries[at], all, at)
  prove all[..at + 1] == all[..at] + [all[at]]

  if entries[at] is :set(name) { members_are_in_order(entries, all, name, entries.size) }
}

// The frames of the blocks that the entries that are `done` have made.
spec fn gathered(done: [Entry], entries: [Entry]) -> [Frame] {
  done.flat_map(entry => frames_for(entry, entries))
}

// How many times `frame` is in one of the sets that are `done`.
spec fn count_in_sets(done: [Entry], entries: [Entry], frame: Frame) -> Int {
  entries.count(each => each is :member(own, name) and own == frame and done.has(:set(name)))
}

proof fn count_for_one_more(done: [Entry], next: Entry, entries: [Entry], frame: Frame) {
  require if next is :set(_) { not done.has(next) }
  claim count_in_sets(done + [next], entries, frame)
    == count_in_sets(done, entries, frame)
      + if next is :set(_) { frames_for(next, entries).count_of(frame) } else { 0 }

  if entries.size > 0 {
    count_for_one_more(done, next, entries[..entries.size - 1], frame)
  }
}

proof fn count_gathered(entries: [Entry], all: [Section], end: Int, frame: Frame) {
  require 0 <= end <= entries.size and are_entries_for(entries, all)
  claim gathered(entries[..end], entries).count_of(frame)
    == entries[..end].count_of(:loose(frame)) + count_in_sets(entries[..end], entries, frame)

  if end > 0 {
    count_gathered(entries, all, end - 1, frame)
    count_for_one_more(entries[..end - 1], entries[end - 1], entries, frame)
  }
}

proof fn count_read(done: [Entry], entries: [Entry], frame: Frame) {
  require every each in entries {
    if each is :member(_, name) { done.has(:set(name)) }
  }

  claim entries.filter_map(each => each.frame()).count_of(frame)
    == entries.count_of(:loose(frame)) + count_in_sets(done, entries, frame)

  if entries.size > 0 { count_read(done, entries[..entries.size - 1], frame) }
}

proof fn every_frame_is_read(entries: [Entry], all: [Section], end: Int) {
  require 0 <= end <= entries.size <= all.size and are_entries_for(entries, all)
  claim entries[..end].filter_map(each => each.frame()).map(frame => frame.name)
    == names_of(all[..end], "frame")

  if end > 0 { every_frame_is_read(entries, all, end - 1) }
}

// Both as it was read and as it's gathered, a frame is counted once if it's loose, or else for the
// set that it names, which is declared exactly once.
proof fn none_is_lost(entries: [Entry], all: [Section]) {
  require entries.size == all.size and are_entries_for(entries, all)
  claim is_permutation(gathered(entries, entries), entries.filter_map(each => each.frame()))
  claim is_permutation(gathered(entries, entries).map(frame => frame.name), names_of(all, "frame"))

  prove every each in entries {
    if each is :member(_, name) { entries.has(:set(name)) }
  }

  prove every frame: Frame {
    gathered(entries, entries).count_of(frame)
      == entries.filter_map(each => each.frame()).count_of(frame)
  } by {
    count_gathered(entries, all, entries.size, frame)
    count_read(entries, entries, frame)
  }

  every_frame_is_read(entries, all, entries.size)
}
