// Rectangles on the wall. x runs from the wall's left end, and y up from the floor.

pub type Axis = x | y

pub fn Axis.other(self) -> Axis {
  if self is :x { :y } else { :x }
}

pub data Point { x: Int, y: Int }

pub fn Point.along(axis: Axis, along: Int, across: Int) -> Point {
  if axis is :x { Point { x: along, y: across } } else { Point { x: across, y: along } }
}

pub fn Point.on(self, axis: Axis) -> Int {
  if axis is :x { @x } else { @y }
}

pub fn Point.plus(self, other: Point) -> Point { Point { x: @x + other.x, y: @y + other.y } }

pub data Span { low: Int, high: Int }

pub fn Span.starting(low: Int, size: Int) -> Span { Span { low, high: low + size } }

pub fn Span.size(self) -> Int { @high - @low }

pub fn Span.middle(self) -> Int { @low + @size() / 2 }

// The room between two spans. If they overlap, it's negative.
pub fn Span.distance(self, other: Span) -> Int { max(other.low - @high, @low - other.high) }

pub fn Span.overlap(self, other: Span) -> Int {
  max(min(@high, other.high) - max(@low, other.low), 0)
}

pub fn Span.clipped(self, to: Span) -> Span {
  Span { low: max(@low, to.low), high: min(@high, to.high) }
}

pub data Rect { x: Span, y: Span }

pub fn Rect.at(corner: Point, width: Int, height: Int) -> Rect {
  Rect { x: Span.starting(corner.x, width), y: Span.starting(corner.y, height) }
}

pub fn Rect.plus(self, by: Point) -> Rect {
  Rect.at(Point { x: @x.low + by.x, y: @y.low + by.y }, @x.size(), @y.size())
}

pub fn Rect.middle(self) -> Point { Point { x: @x.middle(), y: @y.middle() } }

pub fn Rect.has(self, point: Point) -> Bool {
  @x.low <= point.x <= @x.high and @y.low <= point.y <= @y.high
}

pub fn Rect.clipped(self, to: Rect) -> Rect { Rect { x: @x.clipped(to.x), y: @y.clipped(to.y) } }

pub fn Rect.on(self, axis: Axis) -> Span {
  if axis is :x { @x } else { @y }
}

// Whether there's a clear band at least `gap` wide between the two, across or upright.
pub fn Rect.is_clear_of(self, other: Rect, gap: Int) -> Bool {
  @x.distance(other.x) >= gap or @y.distance(other.y) >= gap
}

// A rectangle as the claims see it. They share no helper with the code that keeps them.
pub spec data Edges { left: Int, right: Int, bottom: Int, top: Int }

pub spec fn Edges.at(corner: Point, width: Int, height: Int) -> Edges {
  Edges { left: corner.x, right: corner.x + width, bottom: corner.y, top: corner.y + height }
}

pub spec fn are_apart(a: Edges, b: Edges, gap: Int) -> Bool {
  a.right + gap <= b.left
    or b.right + gap <= a.left
    or a.top + gap <= b.bottom
    or b.top + gap <= a.bottom
}

pub spec fn is_within(a: Edges, b: Edges) -> Bool {
  b.left <= a.left and a.right <= b.right and b.bottom <= a.bottom and a.top <= b.top
}
