// How many separate groups an arrangement hangs in.
import ./layout { Layout }
import ./neighbors { Neighbor, centerpieces }

// All pins and centerpieces make a single group, even if nothing hangs beside them.
pub fn count(layout: Layout) -> Int {
  // `joined` are in the latest group, and haven't had their own neighbors looked for yet.
  var joined = centerpieces(layout.wall), ungrouped = List<Neighbor>()
  for each in layout.placed {
    neighbor = Neighbor.of_block(each.block, each.corner, layout.wall)
    if each.block.pin is none { ungrouped.push(neighbor) } else { joined.push(neighbor) }
  }

  var groups = if joined.is_empty() { 0 } else { 1 }
  loop {
    while joined.pop() is some(member) {
      for other in ungrouped {
        if member.is_grouped_with(other.rect) { joined.push(other) }
      }

      ungrouped.retain(other => not member.is_grouped_with(other.rect))
    }

    first = ungrouped.pop() else return groups
    joined.push(first)
    groups += 1
  }
}
