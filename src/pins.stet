// Finds what a pin is too close to, so that it can be refused with a reason.
import ./block { Block }
import ./geometry { Axis, Edges, Rect, are_apart }
import ./job { Wall }
import ./layout { suits }
import ./neighbors { Neighbor }
import ./spots

// The pin has to move along `axis`, to be `margin` from what `name` names.
pub data Clash { axis: Axis, name: Text, margin: Int }

pub spec fn pinned_edges(block: Block) -> Edges? {
  pin = block.pin else return none
  Edges {
    left: pin.left,
    right: pin.left + block.width,
    bottom: pin.top - block.height,
    top: pin.top,
  }
}

// Returns none if the block isn't pinned, or is clear of the wall's edges, its obstacles and the
// pinned ones among `others`.
pub fn find_clash(wall: Wall, block: Block, others: [Block]) -> Clash? {
  claim (result is none)
    == if pinned_edges(block) is some(edges) {
      suits(wall, edges) and every other in others {
        if pinned_edges(other) is some(taken) { are_apart(edges, taken, wall.gap) }
      }
    }

  rect = (try Neighbor.of_pinned(block, wall)).rect
  room = spots.room_on(wall)
  if crossed_edge(rect, room) is some((axis, name)) {
    return Clash { axis, name, margin: wall.gap }
  }

  for obstacle in wall.obstacles {
    neighbor = Neighbor.of_obstacle(obstacle, wall)
    if clash_with(rect, neighbor, obstacle.name, room) is some(clash) { return clash }
  }

  for other in others {
    neighbor = Neighbor.of_pinned(other, wall) else continue
    if clash_with(rect, neighbor, other.title(), room) is some(clash) { return clash }
  }

  none
}

fn crossed_edge(rect: Rect, room: Rect) -> (Axis, Text)? {
  if rect.x.low < room.x.low { return (:x, "the wall's left end") }
  if rect.x.high > room.x.high { return (:x, "the wall's right end") }
  if rect.y.low < room.y.low { return (:y, "the wall's bottom edge at the floor") }
  if rect.y.high > room.y.high { return (:y, "the wall's top edge") }
  none
}

fn clash_with(rect: Rect, neighbor: Neighbor, name: Str, room: Rect) -> Clash? {
  if rect.is_clear_of(neighbor.rect, neighbor.margin) { return none }
  Clash { axis: shortest_way_out(rect, neighbor, room), name, margin: neighbor.margin }
}

fn shortest_way_out(rect: Rect, neighbor: Neighbor, room: Rect) -> Axis {
  ways = Axis.all.flat_map(axis => {
    (span, limits) = (rect.on(axis), room.on(axis))
    starts = neighbor.flanks(axis, span.size())
    starts
      .filter(start => limits.low <= start <= limits.high - span.size())
      .map(start => (axis, (start - span.low).abs()))
  })

  // If there's no way out on the wall, either line is as good as the other.
  (axis, _) = ways.min_by(((_, length)) => length) else return :x
  axis
}
