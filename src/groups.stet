// How many separate groups an arrangement hangs in.
import ./geometry { Axis, Rect }
import ./layout { Layout }
import ./spots { Neighbor }
import ./units { mm }

// Lengths that are equal on the tape can differ by a few micrometers once they're rounded.
const hair = mm / 20

// Whether the two face each other across the neighbor's margin, along any length of edge.
fn are_neighbors(neighbor: Neighbor, rect: Rect) -> Bool {
  Axis.all.any(across => {
    (rect.on(across).distance(neighbor.rect.on(across)) - neighbor.margin).abs() < hair
      and rect.on(across.other()).overlap(neighbor.rect.on(across.other())) >= hair
  })
}

// All pins and centerpieces make a single group, even if nothing hangs beside them.
pub fn count(layout: Layout) -> Int {
  gap = layout.wall.gap

  // `joined` are in the latest group, and haven't had their own neighbors looked for yet.
  var joined = spots.centerpieces(layout.wall), ungrouped = List<Rect>()
  for each in layout.placed {
    rect = each.outline()
    if each.block.pin is none {
      ungrouped.push(rect)
    } else {
      joined.push(Neighbor { rect, margin: gap })
    }
  }

  var groups = if joined.is_empty() { 0 } else { 1 }
  loop {
    while joined.pop() is some(member) {
      for rect in ungrouped {
        if are_neighbors(member, rect) { joined.push(Neighbor { rect, margin: gap }) }
      }

      ungrouped.retain(rect => not are_neighbors(member, rect))
    }

    first = ungrouped.pop() else return groups
    joined.push(Neighbor { rect: first, margin: gap })
    groups += 1
  }
}
