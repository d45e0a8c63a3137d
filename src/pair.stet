// A search for two unpinned blocks that can't miss a fit.
import ./block { Block, PlacedBlock }
import ./geometry { Edges, Point, are_apart }
import ./job { Wall }
import ./layout { Layout }
import ./sliding
import ./spots { Surroundings }
import ./taste { Taste, choose_spot }

// Whether `fit` is a way to hang these blocks, of which exactly two aren't pinned.
pub spec fn is_fit(fit: Layout, wall: Wall, blocks: [Block]) -> Bool {
  fit.wall == wall
    and fit.placed.map(each => each.block) == blocks
    and blocks.filter(block => block.pin is none).size == 2
}

spec fn admits_both(layout: Layout, a: Block, p: Point, b: Block, q: Point) -> Bool {
  layout.admits(a, p)
    and layout.admits(b, q)
    and are_apart(Edges.at(p, a.width, a.height), Edges.at(q, b.width, b.height), layout.wall.gap)
}

spec fn unpinned(fit: Layout) -> [PlacedBlock] { fit.placed.filter(each => each.block.pin is none) }

// Pins are in the same places in every layout, so where the other two hang in one, they have room.
proof fn pins_leave_room(fit: Layout, pinned: Layout, blocks: [Block]) {
  require is_fit(fit, pinned.wall, blocks)
  require every each in pinned.placed { each.block.pin is not none and blocks.has(each.block) }
  claim unpinned(fit).map(each => each.block) == blocks.filter(block => block.pin is none)
  claim unpinned(fit) is [a, b] and admits_both(pinned, a.block, a.corner, b.block, b.corner)

  prove every each in pinned.placed { fit.placed.has(each) }
}

// Hangs one block in each of its openings, and the other where it then suits best. There are no
// arrangements unless exactly two are unpinned.
pub fn arrangements(wall: Wall, blocks: [Block]) -> List<Layout> {
  claim every layout in result { layout.hangs(wall, blocks) }

  claim every fit: Layout {
    if is_fit(fit, wall, blocks) { result.size > 0 }
  }

  [a, b] = blocks.filter(block => block.pin is none) else return []
  pinned = hang_pins(wall, blocks) else return []
  prove is_permutation(pinned.blocks() + blocks.filter(block => block.pin is none), blocks)
  prove is_permutation(pinned.blocks() + [a, b], blocks)
  prove is_permutation(pinned.blocks() + [b, a], blocks)

  prove every each in pinned.placed { each.block.pin is not none and blocks.has(each.block) }
  prove every fit: Layout {
    if is_fit(fit, wall, blocks) {
      unpinned(fit) is [p, q]
        and admits_both(pinned, a, p.corner, b, q.corner)
        and admits_both(pinned, b, q.corner, a, p.corner)
    }
  } by {
    pins_leave_room(fit, pinned, blocks)
  }

  // Either may go first, and the one with fewer openings takes less time.
  if openings(pinned, a, b).size <= openings(pinned, b, a).size {
    add_both(pinned, a, b)
  } else {
    add_both(pinned, b, a)
  }
}

fn hang_pins(wall: Wall, blocks: [Block]) -> Layout? {
  claim if result is some(pinned) {
    pinned.hangs_in_order(wall, blocks.filter(block => block.pin is not none))
  }

  claim every fit: Layout {
    if is_fit(fit, wall, blocks) { result is not none }
  }

  var layout = Layout.new(wall)
  for at, block in blocks {
    invariant every each in layout.placed {
      each.block.pin is not none and any done in 0..at { blocks[done] == each.block }
    }

    invariant layout.wall == wall
    invariant layout.blocks() == blocks[..at].filter(each => each.pin is not none)

    corner = block.pinned_corner() else continue
    if not layout.has_room(block, corner) { return none }
    layout.add(block, corner)
  }

  layout
}

fn add_both(pinned: Layout, first: Block, second: Block) -> List<Layout> {
  proved require first.pin is none and second.pin is none
  claim every layout in result {
    layout.hangs_in_order(pinned.wall, pinned.blocks() + [first, second])
  }

  claim every p: Point {
    every q: Point {
      if admits_both(pinned, first, p, second, q) { result.size > 0 }
    }
  }

  corners = openings(pinned, first, second)
  var layouts = List<Layout>()
  for at, corner in corners {
    invariant every p in corners[..at] {
      every q: Point {
        if admits_both(pinned, first, p, second, q) { layouts.size > 0 }
      }
    }

    var layout = copy pinned
    layout.add(first, corner)
    spot =
      choose_spot(layout, second, Taste.plain(layout.wall.eye), chance: () => 0.0) else continue
    layout.add(second, spot)
    sliding.recenter(edit layout)
    layouts.push(layout)
  }

  layouts
}

// Where the first of a pair has room, up against something or so that the two could be centered.
fn openings(layout: Layout, first: Block, second: Block) -> List<Point> {
  claim every corner in result { layout.has_room(first, corner) }

  // Wherever the two fit, the first can slide away from the second to one of these.
  claim every p: Point {
    every q: Point {
      if admits_both(layout, first, p, second, q) {
        any corner in result { admits_both(layout, first, corner, second, q) }
      }
    }
  }

  (x, y) = ((second.width + layout.wall.gap) / 2, (second.height + layout.wall.gap) / 2)
  offsets: List<Point> = [
    Point { x: -x, y: 0 },
    Point { x, y: 0 },
    Point { x: 0, y: -y },
    Point { x: 0, y },
  ]
  around = Surroundings.of(layout)
  corners = offsets.flat_map(offset => around.anywhere(first, layout.wall.eye.plus(offset), []))
  open = Set.of(corners).keys().filter(corner => layout.has_room(first, corner))

  // The corners for any one of the offsets are enough.
  spec enough = around.anywhere(first, layout.wall.eye.plus(offsets[0]), [])
  prove every corner in enough { corners.has(corner) }
  prove every corner in corners {
    if layout.admits(first, corner) { open.has(corner) }
  }

  prove every p: Point {
    if layout.admits(first, p) {
      any to in open { to.x <= p.x and to.y <= p.y }
    }
  }

  prove every p: Point {
    if layout.admits(first, p) {
      any to in open { to.x >= p.x and to.y >= p.y }
    }
  }

  open
}
