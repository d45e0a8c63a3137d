// Builds one arrangement, by adding each block where it best suits those that are already up.
import random { Rng }
import ./balance { Mass, distance }
import ./block { Block, PlacedBlock }
import ./geometry { Point, Rect }
import ./job { Wall }
import ./layout { Layout }
import ./sliding
import ./spots { Surroundings }
import ./stud_seeking { least_stud_detour, seeks_studs, stud_grip, stud_lefts }

// What one arrangement aims for. Each draws its own, so that they differ.
data Taste {
  focus: Point,       // The group grows around this.
  start: Point,       // The first block goes near this.
  upright_cost: F64,  // Higher makes a wider group.
  balance_cost: F64,
  whim: F64,         // the most that chance adds to a spot's cost
  stud_detour: F64,  // how far a heavy frame goes out of its way to do without anchors
}

// Returns none if the frames didn't all fit this time.
pub fn arrange(wall: Wall, blocks: [Block], edit rng: Rng) -> Layout? {
  require blocks.size > 0
  claim if result is some(layout) { layout.hangs(wall, blocks) }

  if blocks.size > 1 { return grow_about_eye(wall, blocks, edit rng) }

  // A lone block shows any offset, so it finds its place before it looks for a stud.
  centered = try grow_about_eye(wall.without_studs(), blocks, edit rng)
  var layout = centered.with_studs(wall.studs)
  sliding.nudge_onto_stud(edit layout)
  layout
}

fn grow_about_eye(wall: Wall, blocks: [Block], edit rng: Rng) -> Layout? {
  require blocks.size > 0
  claim if result is some(layout) { layout.hangs(wall, blocks) }

  order = hanging_order(wall, blocks, edit rng)
  taste = Taste.draw(wall.eye, order, edit rng)

  // Starting in the middle wastes room, so on a crowded wall it tries again from a corner.
  corner = Point { x: rng.below(2) * wall.width, y: rng.below(2) * wall.height }
  packed = Taste { ..taste, focus: corner, start: corner, balance_cost: 0.0 }
  var layout = try (grow(wall, order, taste, edit rng) else grow(wall, order, packed, edit rng))
  sliding.recenter(edit layout)
  layout
}

// Adds a block where it suits best, and leaves nothing to chance.
pub fn add_plainly(take layout: Layout, block: Block) -> Layout? {
  var rng = random.new(0)
  layout.add(block, try choose_spot(layout, block, Taste.plain(layout.wall.eye), edit rng))
  layout
}

pub fn fits_alone(wall: Wall, block: Block) -> Bool {
  empty = Layout.new(wall)
  Surroundings.of(empty).anywhere(block, wall.eye, []).any(corner => empty.has_room(block, corner))
}

// Pinned blocks go first, so that the rest gather around them. Those with heavy frames are next,
// while studs are free. Otherwise larger ones tend to go earlier.
fn hanging_order(wall: Wall, blocks: [Block], edit rng: Rng) -> List<Block> {
  claim is_permutation(result, blocks)

  var order = copy blocks
  order.sort_by(block => {
    (block.pin is none, not seeks_studs(wall, block), -area(block) * (0.2 + rng.float()))
  })

  order
}

fn area(block: Block) -> F64 { F64(block.width) * F64(block.height) }

fn Taste.plain(eye: Point) -> Taste {
  Taste {
    focus: eye,
    start: eye,
    upright_cost: 1.0,
    balance_cost: 1.0,
    whim: 0.0,
    stud_detour: F64(least_stud_detour),
  }
}

fn Taste.draw(eye: Point, order: [Block], edit rng: Rng) -> Taste {
  // About how far the other blocks reach to each side of the first.
  reach = order[1..].sum(block => area(block)).sqrt() / 2.0
  stray = Point {
    x: balance.micrometers(reach * (rng.float() - rng.float())),
    y: balance.micrometers(reach * (rng.float() - rng.float()) / 2.0),
  }

  Taste {
    focus: eye,
    start: eye.plus(stray),
    upright_cost: 1.0 + rng.float(),
    balance_cost: 3.0 * rng.float(),
    whim: reach * rng.float() / 4.0,
    stud_detour: F64(least_stud_detour) + 2.0 * reach,
  }
}

fn grow(wall: Wall, order: [Block], taste: Taste, edit rng: Rng) -> Layout? {
  claim if result is some(layout) { layout.hangs_in_order(wall, order) }

  // The first block has nothing to balance, and its starting point is random already.
  opening = Taste { ..taste, focus: taste.start, balance_cost: 0.0, whim: 0.0 }
  var layout = Layout.new(wall)
  for at, block in order {
    corner = try choose_spot(layout, block, if at == 0 { opening } else { taste }, edit rng)
    layout.add(block, corner)
  }

  layout
}

// A block stands apart only if it's the first, or there's no room for it beside the group.
fn choose_spot(layout: Layout, block: Block, taste: Taste, edit rng: Rng) -> Point? {
  claim if result is some(corner) {
    layout.has_room(block, corner) and PlacedBlock { block, corner }.keeps_its_pin()
  }

  claim if result is none and block.pin is none {
    every corner: Point { not layout.admits(block, corner) }
  }

  if block.pinned_corner() is some(corner) {
    return if layout.has_room(block, corner) { corner } else { none }
  }

  around = Surroundings.of(layout)
  lefts = stud_lefts(layout.wall, block)
  focus = taste.focus
  var corners = around.beside_group(block, lefts).filter(corner => layout.has_room(block, corner))
  if corners.is_empty() {
    corners = around.anywhere(block, focus, lefts).filter(corner => layout.has_room(block, corner))
  }

  mass = Mass.of(layout.rects())

  // A large set's grip is slow to work out, and many corners share a left edge.
  var grips = Map<Int, F64>()
  costs = corners.map(corner => {
    grip = if lefts.is_empty() {
      0.0
    } else {
      grips.get_or_insert_by(corner.x, () => stud_grip(layout.wall, block, corner.x))
    }

    rect = Rect.at(corner, block.width, block.height)
    var with_block = mass
    for member in block.members { with_block = with_block.plus(member.rect().plus(corner)) }
    distance(rect.middle(), focus, taste.upright_cost)
      + taste.balance_cost * distance(with_block.center(), focus)
      + taste.whim * rng.float()
      - F64(around.neatness(rect)) / 2.0
      - taste.stud_detour * grip
  })

  corners[try costs.find_min_by(cost => cost)]
}
