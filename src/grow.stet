// Builds one arrangement, by adding each block where it best suits those that are already up.
import random { Rng }
import ./block { Block }
import ./geometry { Point }
import ./job { Wall }
import ./layout { Layout }
import ./sliding
import ./stud_seeking { seeks_studs }
import ./taste { Taste, choose_spot }

// Returns none if the frames didn't all fit this time.
pub fn arrange(wall: Wall, blocks: [Block], edit rng: Rng) -> Layout? {
  require blocks.size > 0
  claim if result is some(layout) { layout.hangs(wall, blocks) }

  if blocks.size > 1 { return grow_about_eye(wall, blocks, edit rng) }

  // A lone block shows any offset, so it finds its place before it looks for a stud.
  centered = try grow_about_eye(wall.without_studs(), blocks, edit rng)
  var layout = centered.with_studs(wall.studs)
  sliding.nudge_onto_stud(edit layout)
  layout
}

fn grow_about_eye(wall: Wall, blocks: [Block], edit rng: Rng) -> Layout? {
  require blocks.size > 0
  claim if result is some(layout) { layout.hangs(wall, blocks) }

  order = hanging_order(wall, blocks, edit rng)
  taste = Taste.draw(wall.eye, order, edit rng)

  // Starting in the middle wastes room, so on a crowded wall it tries again from a corner.
  corner = Point { x: rng.below(2) * wall.width, y: rng.below(2) * wall.height }
  packed = Taste { ..taste, focus: corner, start: corner, balance_cost: 0.0 }
  var layout = try (grow(wall, order, taste, edit rng) else grow(wall, order, packed, edit rng))
  sliding.recenter(edit layout)
  layout
}

// Pinned blocks go first, so that the rest gather around them. Those with heavy frames are next,
// while studs are free. Otherwise larger ones tend to go earlier.
fn hanging_order(wall: Wall, blocks: [Block], edit rng: Rng) -> List<Block> {
  claim is_permutation(result, blocks)

  var order = copy blocks
  order.sort_by(block => {
    (block.pin is none, not seeks_studs(wall, block), -block.area() * (0.2 + rng.float()))
  })

  order
}

fn grow(wall: Wall, order: [Block], taste: Taste, edit rng: Rng) -> Layout? {
  claim if result is some(layout) { layout.hangs_in_order(wall, order) }

  // The first block has nothing to balance, and its starting point is random already.
  opening = Taste { ..taste, focus: taste.start, balance_cost: 0.0, whim: 0.0 }
  var layout = Layout.new(wall)
  for at, block in order {
    corner =
      try choose_spot(layout, block, if at == 0 { opening } else { taste }, () => rng.float())
    layout.add(block, corner)
  }

  layout
}
