// The places where a block is worth trying. They're only proposals, and may not have room.
import ./block { Block }
import ./geometry { Axis, Point, Rect, Span }
import ./job { Wall }
import ./layout { Layout }
import ./neighbors { Neighbor, centerpieces, is_a_good_part, obstacles_on }

// `blockers` are all that's on the wall. New blocks line up beside the `companions`.
pub data Surroundings { room: Rect, blockers: List<Neighbor>, companions: List<Neighbor> }

// The part of the wall that's at least the gap from its edges.
pub fn room_on(wall: Wall) -> Rect {
  Rect {
    x: Span { low: wall.gap, high: wall.width - wall.gap },
    y: Span { low: wall.gap, high: wall.height - wall.gap },
  }
}

pub spec fn Surroundings.admits(self, block: Block, at: Point) -> Bool {
  @room.x.low <= at.x <= @room.x.high - block.width
    and @room.y.low <= at.y <= @room.y.high - block.height
    and every each in @blockers {
      at.x <= each.rect.x.low - each.margin - block.width
        or at.x >= each.rect.x.high + each.margin
        or at.y <= each.rect.y.low - each.margin - block.height
        or at.y >= each.rect.y.high + each.margin
    }
}

pub fn Surroundings.of(layout: Layout) -> Surroundings {
  claim every block: Block {
    every at: Point { result.admits(block, at) == layout.admits(block, at) }
  }

  wall = layout.wall
  outlines = layout.placed.map(each => Neighbor.of_block(each.block, each.corner, wall))
  Surroundings {
    room: room_on(wall),
    blockers: outlines + obstacles_on(wall),
    companions: outlines + centerpieces(wall),
  }
}

spec fn Surroundings.are_stops(
  self,
  stops: [Int],
  blockers: [Neighbor],
  axis: Axis,
  size: Int,
) -> Bool {
  stops.has(@room.on(axis).low)
    and stops.has(@room.on(axis).high - size)
    and every each in blockers {
      stops.has(each.rect.on(axis).low - each.margin - size)
        and stops.has(each.rect.on(axis).high + each.margin)
    }
}

// Where a block would come to rest if it slid along an axis, against the wall's edges or
// `blockers`.
fn Surroundings.stops(self, blockers: [Neighbor], axis: Axis, size: Int) -> List<Int> {
  claim @are_stops(result, blockers, axis, size)

  var stops: List<Int> = [@room.on(axis).low, @room.on(axis).high - size]
  for blocker in blockers { stops.extend(blocker.flanks(axis, size)) }
  stops
}

// Corners that put the block exactly one gap from a companion, along a good part of an edge.
// `lefts` are more places to try for its left edge.
pub fn Surroundings.beside_group(self, block: Block, lefts: [Int]) -> List<Point> {
  var corners = List<Point>()
  for companion in @companions {
    for across in Axis.all {
      along = across.other()
      edge = companion.rect.on(along)
      size = block.size(along)
      for fixed in companion.flanks(across, block.size(across)) {
        lane = Span.starting(fixed, block.size(across))
        in_lane = @blockers.filter(each => lane.distance(each.rect.on(across)) < each.margin)
        var starts = @stops(in_lane, along, size)
        starts.extend([edge.low, edge.middle() - size / 2, edge.high - size])
        if along is :x { starts.extend(lefts) }
        for start in starts {
          side = Span.starting(start, size)
          if is_a_good_part(edge.overlap(side), edge, side) {
            corners.push(Point.along(along, start, fixed))
          }
        }
      }
    }
  }

  corners
}

// The nearest stop at or below `from`, if there's one.
spec fn stop_below(stops: [Int], from: Int) -> Int {
  claim result <= from
  claim every stop in stops {
    if stop <= from { stop <= result and stops.has(result) }
  }

  stops.filter(stop => stop <= from).max() else from
}

spec fn stop_above(stops: [Int], from: Int) -> Int {
  claim result >= from
  claim every stop in stops {
    if stop >= from { stop >= result and stops.has(result) }
  }

  stops.filter(stop => stop >= from).min() else from
}

// Corners anywhere on the wall. From any place that has room, the block can slide down and left to
// one of these that has room too, or else up and right.
pub fn Surroundings.anywhere(self, block: Block, focus: Point, lefts: [Int]) -> List<Point> {
  claim every at: Point {
    if @admits(block, at) {
      any to in result { @admits(block, to) and to.x <= at.x and to.y <= at.y }
    }
  }

  claim every at: Point {
    if @admits(block, at) {
      any to in result { @admits(block, to) and to.x >= at.x and to.y >= at.y }
    }
  }

  xs = @stops(@blockers, :x, block.width) + [focus.x - block.width / 2] + lefts
  ys = @stops(@blockers, :y, block.height) + [focus.y - block.height / 2]
  corners = xs.flat_map(x => ys.map(y => Point { x, y }))
  prove every x in xs {
    every y in ys { corners.has(Point { x, y }) }
  }

  prove every at: Point {
    to = Point { x: stop_below(xs, at.x), y: stop_below(ys, at.y) }
    if @admits(block, at) { corners.has(to) and @admits(block, to) }
  }

  prove every at: Point {
    to = Point { x: stop_above(xs, at.x), y: stop_above(ys, at.y) }
    if @admits(block, at) { corners.has(to) and @admits(block, to) }
  }

  corners
}

pub fn Surroundings.neatness(self, rect: Rect) -> Int {
  @companions.sum(companion => companion.neatness(rect))
}
