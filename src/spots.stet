// The places where a block is worth trying. They're only proposals, and may not have room.
import ./block { Block }
import ./geometry { Axis, Point, Rect, Span }
import ./job { Wall }
import ./layout { Layout }

// Something that frames keep `margin` away from.
pub data Neighbor { rect: Rect, margin: Int }

// `blockers` are all that's on the wall. New blocks line up beside the `companions`.
pub data Surroundings { room: Rect, blockers: List<Neighbor>, companions: List<Neighbor> }

fn obstacles_on(wall: Wall) -> List<Neighbor> {
  wall.obstacles.map(each => Neighbor { rect: each.rect, margin: wall.margin(each) })
}

// A television or a window that covers the eye point is the group's centerpiece.
pub fn centerpieces(wall: Wall) -> List<Neighbor> {
  obstacles_on(wall).filter(each => each.rect.has(wall.eye))
}

// The part of the wall that's at least the gap from its edges.
pub fn room_on(wall: Wall) -> Rect {
  Rect {
    x: Span { low: wall.gap, high: wall.width - wall.gap },
    y: Span { low: wall.gap, high: wall.height - wall.gap },
  }
}

pub fn Surroundings.of(layout: Layout) -> Surroundings {
  wall = layout.wall
  outlines = layout.placed.map(each => Neighbor { rect: each.outline(), margin: wall.gap })
  Surroundings {
    room: room_on(wall),
    blockers: outlines + obstacles_on(wall),
    companions: outlines + centerpieces(wall),
  }
}

fn share_a_good_part(a: Span, b: Span) -> Bool { 3 * a.overlap(b) >= min(a.size(), b.size()) }

// Whether `rect` is exactly its margin away, along a good part of an edge.
pub fn Neighbor.is_beside(self, rect: Rect) -> Bool {
  Axis.all.any(across => {
    rect.on(across).distance(@rect.on(across)) == @margin
      and share_a_good_part(rect.on(across.other()), @rect.on(across.other()))
  })
}

// The two places along an axis where something of this size is exactly its margin away.
pub fn Neighbor.flanks(self, axis: Axis, size: Int) -> [Int; 2] {
  [@rect.on(axis).low - @margin - size, @rect.on(axis).high + @margin]
}

// Where a block would come to rest if it slid along an axis, against the wall's edges or
// `blockers`.
fn Surroundings.stops(self, blockers: [Neighbor], axis: Axis, size: Int) -> List<Int> {
  var stops: List<Int> = [@room.on(axis).low, @room.on(axis).high - size]
  for blocker in blockers { stops.extend(blocker.flanks(axis, size)) }
  stops
}

// Corners that put the block exactly one gap from a companion, along a good part of an edge.
// `lefts` are more places to try for its left edge.
pub fn Surroundings.beside_group(self, block: Block, lefts: [Int]) -> List<Point> {
  var corners = List<Point>()
  for companion in @companions {
    for across in Axis.all {
      along = across.other()
      edge = companion.rect.on(along)
      size = block.size(along)
      for fixed in companion.flanks(across, block.size(across)) {
        lane = Span.starting(fixed, block.size(across))
        in_lane = @blockers.filter(each => lane.distance(each.rect.on(across)) < each.margin)
        var starts = @stops(in_lane, along, size)
        starts.extend([edge.low, edge.middle() - size / 2, edge.high - size])
        if along is :x { starts.extend(lefts) }
        for start in starts {
          if share_a_good_part(edge, Span.starting(start, size)) {
            corners.push(Point.along(along, start, fixed))
          }
        }
      }
    }
  }

  corners
}

// Corners anywhere on the wall. If there's room for the block at all, there is at one of these.
pub fn Surroundings.anywhere(self, block: Block, focus: Point, lefts: [Int]) -> List<Point> {
  xs = @stops(@blockers, :x, block.width) + [focus.x - block.width / 2] + lefts
  ys = @stops(@blockers, :y, block.height) + [focus.y - block.height / 2]
  xs.flat_map(x => ys.map(y => Point { x, y }))
}

// The length of edge that faces something across exactly its margin, less the length that faces
// something across a strip that's a little too wide, which is what makes gaps look uneven.
pub fn Surroundings.neatness(self, rect: Rect) -> Int {
  var total = 0
  for companion in @companions {
    for across in Axis.all {
      shared = rect.on(across.other()).overlap(companion.rect.on(across.other()))
      extra = rect.on(across).distance(companion.rect.on(across)) - companion.margin
      if extra == 0 { total += shared } else if 0 < extra < 2 * companion.margin { total -= shared }
    }
  }

  total
}
