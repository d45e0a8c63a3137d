// The things that a frame keeps its distance from, and what it means to be beside one.
import ./block { Block }
import ./geometry { Axis, Point, Rect, Span }
import ./job { Obstacle, Wall }
import ./units { mm }

// Something that frames keep `margin` away from.
pub data Neighbor { rect: Rect, margin: Int }

pub fn Neighbor.of_obstacle(obstacle: Obstacle, wall: Wall) -> Neighbor {
  Neighbor { rect: obstacle.rect, margin: wall.margin(obstacle) }
}

pub fn Neighbor.of_block(block: Block, corner: Point, wall: Wall) -> Neighbor {
  Neighbor { rect: Rect.at(corner, block.width, block.height), margin: wall.gap }
}

// The block at its pin, or none if it isn't pinned.
pub fn Neighbor.of_pinned(block: Block, wall: Wall) -> Neighbor? {
  Neighbor.of_block(block, try block.pinned_corner(), wall)
}

pub fn obstacles_on(wall: Wall) -> List<Neighbor> {
  wall.obstacles.map(each => Neighbor.of_obstacle(each, wall))
}

// A television or a window that covers the eye point is the group's centerpiece.
pub fn centerpieces(wall: Wall) -> List<Neighbor> {
  wall.obstacles.filter_map(each => {
    if each.rect.has(wall.eye) { Neighbor.of_obstacle(each, wall) } else { none }
  })
}

// The two places along an axis where something of this size is exactly its margin away.
pub fn Neighbor.flanks(self, axis: Axis, size: Int) -> [Int; 2] {
  [@rect.on(axis).low - @margin - size, @rect.on(axis).high + @margin]
}

// How much wider than the margin the space between the two is, across one axis.
fn Neighbor.extra_space(self, rect: Rect, across: Axis) -> Int {
  rect.on(across).distance(@rect.on(across)) - @margin
}

// The length of edge along which they face each other across that space.
fn Neighbor.shared_edge(self, rect: Rect, across: Axis) -> Int {
  rect.on(across.other()).overlap(@rect.on(across.other()))
}

// Three rules go by those two measures, and they differ on purpose.
//
//   Rule             Used to               Extra space       Shared edge
//   is_beside        place and slide       none              a third of the shorter edge
//   is_grouped_with  count the groups      less than a hair  any, from a hair up
//   neatness         choose among places   none, to gain     counts by its length

pub fn is_a_good_part(shared: Int, a: Span, b: Span) -> Bool {
  3 * shared >= min(a.size(), b.size())
}

// Whether `rect` is where a block would be put beside this. Such a place is worked out from the
// neighbor's own edge, so it's exact.
pub fn Neighbor.is_beside(self, rect: Rect) -> Bool {
  Axis.all.any(across => {
    along = across.other()
    @extra_space(rect, across) == 0
      and is_a_good_part(@shared_edge(rect, across), rect.on(along), @rect.on(along))
  })
}

// Lengths that are equal on the tape can differ by a few micrometers once they're rounded.
const hair = mm / 20

// Whether the two look like one group, even if neither was placed from the other.
pub fn Neighbor.is_grouped_with(self, rect: Rect) -> Bool {
  Axis.all.any(across => {
    @extra_space(rect, across).abs() < hair and @shared_edge(rect, across) >= hair
  })
}

// The length of edge that faces this across exactly its margin, less the length that faces it
// across a space that's a little too wide, which is what makes gaps look uneven.
pub fn Neighbor.neatness(self, rect: Rect) -> Int {
  var total = 0
  for across in Axis.all {
    (shared, extra) = (@shared_edge(rect, across), @extra_space(rect, across))
    if extra == 0 { total += shared } else if 0 < extra < 2 * @margin { total -= shared }
  }

  total
}
