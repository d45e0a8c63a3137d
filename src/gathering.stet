// Gathers the frames that were read into blocks: one for each set, and one for each loose frame.
part gathering_lemmas

import ./block { Block, frames_of }
import ./block_form { pin_mistake, read_pin, read_set }
import ./file_order { is_loose, joins, keeps_order, keeps_order_of, names_in_set, names_of }
import ./form { Form }
import ./job { Frame, Job, Wall }
import ./readings { Reading }
import ./sections { Section }
import ./units { Length, Ruler }

// What one section of the file adds to the blocks.
pub type Entry =
  | loose(Frame)
  | member(Frame, set_name: Text)
  | set(name: Text)
  | nothing  // the wall, or an obstacle

pub spec fn is_entry_for(entry: Entry, all: [Section], at: Int) -> Bool {
  section = all.get(at) else return false
  match entry {
    :loose(frame) => is_loose(section) and frame.name == section.name
    :member(frame, set_name) =>
      section.kind == "frame" and frame.name == section.name and is_set_of(section, set_name, all)
    :set(name) => section.kind == "set" and name == section.name and not declares(all[..at], name)
    :nothing => section.kind != "frame" and section.kind != "set"
  }
}

// They're the entries for the first sections of `all`, index for index.
pub spec fn are_entries_for(entries: [Entry], all: [Section]) -> Bool {
  every at, entry in entries { is_entry_for(entry, all, at) }
}

spec fn declares(all: [Section], name: Str) -> Bool {
  any section in all { section.kind == "set" and section.name == name }
}

spec fn is_set_of(section: Section, name: Str, all: [Section]) -> Bool {
  declares(all, name) and joins(section, name, all)
}

pub fn Entry.of_set(form: Form, earlier: [Section]) -> Entry {
  name = form.name()
  if earlier.any(other => other.kind == "set" and other.name == name) {
    fail form.mistake("[set {name}] is declared twice")
  }

  :set(name)
}

pub fn Entry.of_frame(take frame: Frame, form: Form, all: [Section]) -> Entry {
  if form.section.has("set") { :member(frame, find_set(form.section, all)) } else { :loose(frame) }
}

// The name of the set that a frame joins. With both declared, "set = Bay #2" isn't "Bay".
fn find_set(section: Section, all: [Section]) -> Text {
  claim if succeeds { is_set_of(section, result, all) }

  named = all.filter(other => other.kind == "set" and section.says("set", other.name))
  if named.max_by(other => other.name.size) is some(longest) { return longest.name }

  name = section.get("set", "a set's name", text => if text.is_empty() { none } else { "{text}" })
  fail section.mistake("set", "names {name}, but there's no [set {name}]")
}

spec fn Entry.frame(self) -> Frame? {
  match self {
    :loose(frame) | :member(frame, _) => frame
    :set(_) | :nothing => none
  }
}

fn Entry.frame_in(self, name: Str) -> Frame? {
  if self is :member(frame, set_name) and set_name == name { frame } else { none }
}

// Each pin is checked as its block is made, so that it's reported before a later block's mistake.
pub fn gather(entries: [Entry], all: [Section], wall: Wall, ruler: Ruler) -> Reading {
  proved require entries.size == all.size and are_entries_for(entries, all)
  claim if succeeds and result is :sound(job) { keeps_order(job.blocks, all) }
  claim if succeeds and result is :sound(job) {
    job.wall == wall
      and is_permutation(frames_of(job.blocks).map(frame => frame.name), names_of(all, "frame"))
  }

  claim if succeeds and result is :sound(job) {
    is_permutation(frames_of(job.blocks), entries.filter_map(each => each.frame()))
  }

  var blocks = List<Block>()
  for at, entry in entries {
    invariant frames_of(blocks) == gathered(entries[..at], entries)

    // The blocks so far are those of the sections so far, in the file's order.
    invariant keeps_order_of(blocks, all[..at], all)

    form = Form { section: all[at], ruler }
    found = block_for(entry, form, entries, wall.gap)
    proof adding_keeps_order(blocks, found, entries, all, at)
    block = found else continue
    if pin_mistake(form, block, wall, blocks) is some(mistake) { return :pin_too_close(mistake) }
    blocks.push(block)
  }

  proof none_is_lost(entries, all)
  :sound(Job { units: ruler.units, wall, blocks })
}

fn block_for(entry: Entry, form: Form, entries: [Entry], gap: Length) -> Block? {
  claim if succeeds and (if entry is :set(name) { name == form.section.name }) {
    is_block_for(result, entry, entries)
  }

  match entry {
    :loose(frame) => Block.of_frame(frame, read_pin(form))
    :set(name) => read_set(form, entries.filter_map(each => each.frame_in(name)), gap)
    :member(_, _) | :nothing => none
  }
}
