// Chooses the spot for one more block, by what its arrangement aims for.
import random { Rng }
import ./balance { Mass, distance }
import ./block { Block, PlacedBlock }
import ./geometry { Point, Rect }
import ./layout { Layout }
import ./spots { Surroundings }
import ./stud_seeking { least_stud_detour, stud_grip, stud_lefts }

// What one arrangement aims for. Each draws its own, so that they differ.
pub data Taste {
  focus: Point,       // The group grows around this.
  start: Point,       // The first block goes near this.
  upright_cost: F64,  // Higher makes a wider group.
  balance_cost: F64,
  whim: F64,         // the most that chance adds to a spot's cost
  stud_detour: F64,  // how far a heavy frame goes out of its way to do without anchors
}

pub fn Taste.plain(eye: Point) -> Taste {
  Taste {
    focus: eye,
    start: eye,
    upright_cost: 1.0,
    balance_cost: 1.0,
    whim: 0.0,
    stud_detour: F64(least_stud_detour),
  }
}

pub fn Taste.draw(eye: Point, order: [Block], edit rng: Rng) -> Taste {
  // About how far the other blocks reach to each side of the first.
  reach = order[1..].sum(block => block.area()).sqrt() / 2.0
  stray = Point {
    x: balance.micrometers(reach * (rng.float() - rng.float())),
    y: balance.micrometers(reach * (rng.float() - rng.float()) / 2.0),
  }

  Taste {
    focus: eye,
    start: eye.plus(stray),
    upright_cost: 1.0 + rng.float(),
    balance_cost: 3.0 * rng.float(),
    whim: reach * rng.float() / 4.0,
    stud_detour: F64(least_stud_detour) + 2.0 * reach,
  }
}

// A block stands apart only if it's the first, or there's no room for it beside the group.
// `chance` gives each spot its share of the whim, from 0 to 1.
pub fn choose_spot(layout: Layout, block: Block, taste: Taste, chance: fn() -> F64) -> Point? {
  claim if result is some(corner) {
    layout.has_room(block, corner) and PlacedBlock { block, corner }.keeps_its_pin()
  }

  claim if result is none and block.pin is none {
    every corner: Point { not layout.admits(block, corner) }
  }

  if block.pinned_corner() is some(corner) {
    return if layout.has_room(block, corner) { corner } else { none }
  }

  around = Surroundings.of(layout)
  lefts = stud_lefts(layout.wall, block)
  focus = taste.focus
  var corners = around.beside_group(block, lefts).filter(corner => layout.has_room(block, corner))
  if corners.is_empty() {
    corners = around.anywhere(block, focus, lefts).filter(corner => layout.has_room(block, corner))
  }

  mass = Mass.of(layout.rects())

  // A large set's grip is slow to work out, and many corners share a left edge.
  var grips = Map<Int, F64>()
  costs = corners.map(corner => {
    grip = if lefts.is_empty() {
      0.0
    } else {
      grips.get_or_insert_by(corner.x, () => stud_grip(layout.wall, block, corner.x))
    }

    rect = Rect.at(corner, block.width, block.height)
    var with_block = mass
    for member in block.members { with_block = with_block.plus(member.rect().plus(corner)) }
    distance(rect.middle(), focus, taste.upright_cost)
      + taste.balance_cost * distance(with_block.center(), focus)
      + taste.whim * chance()
      - F64(around.neatness(rect)) / 2.0
      - taste.stud_detour * grip
  })

  corners[try costs.find_min_by(cost => cost)]
}
