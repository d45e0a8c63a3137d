// Frames on a wall. A Layout can only be changed here, in ways that keep every gap.
import ./geometry { Point, Rect }
import ./job { Frame, Obstacle, Wall }
import ./units { Length }

// `corner` is the frame's lower left.
pub data Placed { frame: Frame, corner: Point }

pub fn Placed.rect(self) -> Rect { Rect.at(@corner, @frame.width, @frame.height) }

// These spec functions state the rule afresh, and share no helper with the code that keeps it.
pub spec fn is_on_wall(wall: Wall, a: Placed) -> Bool {
  wall.gap <= a.corner.x
    and a.corner.x + a.frame.width + wall.gap <= wall.width
    and wall.gap <= a.corner.y
    and a.corner.y + a.frame.height + wall.gap <= wall.height
}

pub spec fn avoids(a: Placed, obstacle: Obstacle, gap: Int) -> Bool {
  a.corner.x + a.frame.width + gap <= obstacle.rect.x.low
    or obstacle.rect.x.high + gap <= a.corner.x
    or a.corner.y + a.frame.height + gap <= obstacle.rect.y.low
    or obstacle.rect.y.high + gap <= a.corner.y
}

pub spec fn suits(wall: Wall, a: Placed) -> Bool {
  is_on_wall(wall, a) and every obstacle in wall.obstacles {
    avoids(a, obstacle, wall.gap) and avoids(a, obstacle, obstacle.clearance)
  }
}

pub spec fn are_apart(a: Placed, b: Placed, gap: Int) -> Bool {
  a.corner.x + a.frame.width + gap <= b.corner.x
    or b.corner.x + b.frame.width + gap <= a.corner.x
    or a.corner.y + a.frame.height + gap <= b.corner.y
    or b.corner.y + b.frame.height + gap <= a.corner.y
}

pub type Layout { pub readonly wall: Wall, pub readonly placed: List<Placed> }
  claim every each in @placed { suits(@wall, each) }
  claim every i in 0..@placed.size {
    every j in 0..i { are_apart(@placed[i], @placed[j], @wall.gap) }
  }

pub fn Layout.new(wall: Wall) -> Layout { Layout { wall, placed: [] } }

fn is_open_wall(wall: Wall, rect: Rect) -> Bool {
  wall.gap <= rect.x.low
    and rect.x.high <= wall.width - wall.gap
    and wall.gap <= rect.y.low
    and rect.y.high <= wall.height - wall.gap
    and wall.obstacles.all(obstacle => rect.is_clear_of(obstacle.rect, wall.margin(obstacle)))
}

pub fn Layout.has_room(self, frame: Frame, corner: Point) -> Bool {
  spec next = Placed { frame, corner }
  claim result
    == (suits(@wall, next) and every other in @placed { are_apart(next, other, @wall.gap) })

  rect = Rect.at(corner, frame.width, frame.height)
  is_open_wall(@wall, rect) and @placed.all(other => rect.is_clear_of(other.rect(), @wall.gap))
}

pub fn Layout.add(edit self, frame: Frame, corner: Point) {
  proved require @has_room(frame, corner)
  claim @wall == old @wall and @placed == old @placed + [Placed { frame, corner }]

  @placed.push(Placed { frame, corner })
}

// Moves the whole group, unless something is in the way. Returns whether it moved.
pub fn Layout.shift(edit self, by: Point) -> Bool {
  claim @wall == old @wall and @frames() == (old self).frames()

  moved = @placed.map(each => Placed { frame: each.frame, corner: each.corner.plus(by) })
  if not moved.all(each => is_open_wall(@wall, each.rect())) { return false }
  @placed = moved
  true
}

pub fn Layout.with_studs(self, studs: [Length]) -> Layout {
  claim result.wall == Wall { ..@wall, studs } and result.placed == @placed

  Layout { wall: Wall { ..@wall, studs }, placed: @placed }
}

pub fn Layout.frames(self) -> List<Frame> { @placed.map(each => each.frame) }

pub fn Layout.rects(self) -> List<Rect> { @placed.map(each => each.rect()) }
