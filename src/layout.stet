// Blocks on a wall. A Layout can only be changed here, in ways that keep every gap and pin.
import ./block { Block, PlacedBlock }
import ./geometry { Edges, Point, Rect, are_apart }
import ./job { Obstacle, Wall }
import ./units { Length }

// These spec functions state the rule afresh, and share no helper with the code that keeps it.
pub spec fn is_on_wall(wall: Wall, a: Edges) -> Bool {
  wall.gap <= a.left
    and a.right + wall.gap <= wall.width
    and wall.gap <= a.bottom
    and a.top + wall.gap <= wall.height
}

pub spec fn avoids(a: Edges, obstacle: Obstacle, gap: Int) -> Bool {
  a.right + gap <= obstacle.rect.x.low
    or obstacle.rect.x.high + gap <= a.left
    or a.top + gap <= obstacle.rect.y.low
    or obstacle.rect.y.high + gap <= a.bottom
}

pub spec fn suits(wall: Wall, a: Edges) -> Bool {
  is_on_wall(wall, a) and every obstacle in wall.obstacles {
    avoids(a, obstacle, wall.gap) and avoids(a, obstacle, obstacle.clearance)
  }
}

pub type Layout { pub readonly wall: Wall, pub readonly placed: List<PlacedBlock> }
  claim every each in @placed { suits(@wall, each.edges()) and each.keeps_its_pin() }
  claim every i in 0..@placed.size {
    every j in 0..i { are_apart(@placed[i].edges(), @placed[j].edges(), @wall.gap) }
  }

pub fn Layout.new(wall: Wall) -> Layout { Layout { wall, placed: [] } }

fn is_open_wall(wall: Wall, rect: Rect) -> Bool {
  wall.gap <= rect.x.low
    and rect.x.high <= wall.width - wall.gap
    and wall.gap <= rect.y.low
    and rect.y.high <= wall.height - wall.gap
    and wall.obstacles.all(obstacle => rect.is_clear_of(obstacle.rect, wall.margin(obstacle)))
}

pub spec fn Layout.admits(self, block: Block, corner: Point) -> Bool {
  next = Edges.at(corner, block.width, block.height)
  suits(@wall, next) and every other in @placed { are_apart(next, other.edges(), @wall.gap) }
}

pub fn Layout.has_room(self, block: Block, corner: Point) -> Bool {
  claim result == @admits(block, corner)

  rect = Rect.at(corner, block.width, block.height)
  is_open_wall(@wall, rect) and @placed.all(other => rect.is_clear_of(other.outline(), @wall.gap))
}

pub fn Layout.add(edit self, block: Block, corner: Point) {
  proved require @has_room(block, corner) and PlacedBlock { block, corner }.keeps_its_pin()
  claim @wall == old @wall and @placed == old @placed + [PlacedBlock { block, corner }]

  @placed.push(PlacedBlock { block, corner })
}

// Moves the whole group, unless something is pinned or in the way. Returns whether it moved.
pub fn Layout.shift(edit self, by: Point) -> Bool {
  claim @wall == old @wall and @blocks() == (old self).blocks()

  if @placed.any(each => each.block.pin is not none) { return false }
  if not @placed.all(each => is_open_wall(@wall, each.outline().plus(by))) { return false }
  @placed = @placed.map(each => PlacedBlock { block: each.block, corner: each.corner.plus(by) })
  true
}

pub fn Layout.with_studs(self, studs: [Length]) -> Layout {
  claim result.wall == Wall { ..@wall, studs } and result.placed == @placed

  Layout { wall: Wall { ..@wall, studs }, placed: @placed }
}

pub fn Layout.blocks(self) -> List<Block> { @placed.map(each => each.block) }

// It has this wall, and each of these blocks exactly once.
pub spec fn Layout.hangs(self, wall: Wall, blocks: [Block]) -> Bool {
  @wall == wall and is_permutation(@blocks(), blocks)
}

pub spec fn Layout.hangs_in_order(self, wall: Wall, blocks: [Block]) -> Bool {
  @wall == wall and @blocks() == blocks
}

// Each frame's own rectangle.
pub fn Layout.rects(self) -> List<Rect> {
  var rects = List<Rect>()
  for each in @placed {
    for member in each.block.members { rects.push(member.rect().plus(each.corner)) }
  }

  rects
}
