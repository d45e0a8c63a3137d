// What is arranged as a whole: a loose frame, or a whole set.
import ./balance
import ./geometry { Axis, Edges, Point, Rect, are_apart, is_within }
import ./job { Frame }
import ./rows { Shape, members_of }

// `corner` is the frame's lower left.
pub data Placed { frame: Frame, corner: Point }

pub fn Placed.rect(self) -> Rect { Rect.at(@corner, @frame.width, @frame.height) }

pub fn Placed.plus(self, by: Point) -> Placed { Placed { frame: @frame, corner: @corner.plus(by) } }

pub spec fn Placed.edges(self) -> Edges { Edges.at(@corner, @frame.width, @frame.height) }

pub spec fn are_all_apart(frames: [Placed], gap: Int) -> Bool {
  every i in 0..frames.size {
    every j in 0..i { are_apart(frames[i].edges(), frames[j].edges(), gap) }
  }
}

pub spec fn is_moved(to: Placed, from: Placed, by: Point) -> Bool {
  to.frame == from.frame
    and to.corner.x == from.corner.x + by.x
    and to.corner.y == from.corner.y + by.y
}

pub spec fn are_moved(to: [Placed], from: [Placed], by: Point) -> Bool {
  to.size == from.size and every i in 0..to.size { is_moved(to[i], from[i], by) }
}

// Where a block's left and top edges have to be.
pub data Pin { left: Int, top: Int }

pub type Block {
  pub readonly name: Text,
  pub readonly width: Int,
  pub readonly height: Int,
  pub readonly members: List<Placed>,  // measured from the outline's lower left
  pub readonly shape: Shape?,          // none for a loose frame
  pub readonly pin: Pin?,
}
  claim @members.size > 0
  claim every each in @members {
    is_within(each.edges(), Edges { left: 0, right: @width, bottom: 0, top: @height })
  }
  claim match @shape {
    some(shape) => are_all_apart(@members, shape.gap)
    none => @members.size == 1
      and @members[0].frame.width == @width
      and @members[0].frame.height == @height
  }

pub fn Block.of_frame(frame: Frame, pin: Pin? = none) -> Block {
  Block {
    name: frame.name,
    width: frame.width,
    height: frame.height,
    members: [Placed { frame, corner: Point { x: 0, y: 0 } }],
    shape: none,
    pin,
  }
}

pub fn Block.of_set(name: Str, frames: [Frame], shape: Shape, pin: Pin? = none) -> Block {
  require frames.size > 0
  claim result.frames() == frames and result.shape == shape and result.pin == pin

  // The frames are in their rows, which have all been moved alike.
  claim any by: Point {
    are_moved(result.members, members_of(rows.lay_out(frames, shape)), by)
  }

  // The outline is no larger than it has to be.
  claim any each in result.members { each.edges().left == 0 }
  claim any each in result.members { each.edges().right == result.width }
  claim any each in result.members { each.edges().bottom == 0 }
  claim any each in result.members { each.edges().top == result.height }

  in_rows = rows.lay_out(frames, shape).flat_map(row => row.members)
  outline = balance.outline(in_rows.map(each => each.rect()))
  to_origin = Point { x: -outline.x.low, y: -outline.y.low }
  members = in_rows.map(each => each.plus(to_origin))
  prove are_moved(members, members_of(rows.lay_out(frames, shape)), to_origin)
  Block { name, width: outline.x.size(), height: outline.y.size(), members, shape, pin }
}

pub fn Block.is_set(self) -> Bool { @shape is not none }

pub fn Block.is_spaced_by(self, gap: Int) -> Bool { @shape is none or @shape?.gap == gap }

// What a message calls it.
pub fn Block.title(self) -> Text {
  if @is_set() { "the set {@name}" } else { @name }
}

pub fn Block.frames(self) -> List<Frame> { @members.map(each => each.frame) }

pub spec fn frames_of(blocks: [Block]) -> [Frame] { blocks.flat_map(block => block.frames()) }

proof fn count_by_block(blocks: [Block], frame: Frame) {
  claim frames_of(blocks).count_of(frame) == blocks.sum(block => block.frames().count_of(frame))
}

pub proof fn reordering_keeps_frames(a: [Block], b: [Block]) {
  require is_permutation(a, b)
  claim is_permutation(frames_of(a), frames_of(b))

  // On each side, a frame's count is a sum over the blocks, and order doesn't change a sum.
  prove every frame: Frame { frames_of(a).count_of(frame) == frames_of(b).count_of(frame) } by {
    count_by_block(a, frame)
    count_by_block(b, frame)
  }
}

pub fn Block.pinned_corner(self) -> Point? {
  pin = try @pin
  Point { x: pin.left, y: pin.top - @height }
}

pub fn Block.area(self) -> F64 { F64(@width) * F64(@height) }

pub fn Block.size(self, axis: Axis) -> Int {
  if axis is :x { @width } else { @height }
}

// `corner` is the outline's lower left.
pub data PlacedBlock { block: Block, corner: Point }

pub fn PlacedBlock.outline(self) -> Rect { Rect.at(@corner, @block.width, @block.height) }

pub spec fn PlacedBlock.edges(self) -> Edges { Edges.at(@corner, @block.width, @block.height) }

pub spec fn PlacedBlock.keeps_its_pin(self) -> Bool {
  if @block.pin is some(pin) { @edges().left == pin.left and @edges().top == pin.top }
}

// Its frames, at their places on the wall.
pub fn PlacedBlock.members(self) -> List<Placed> {
  claim are_moved(result, @block.members, @corner)

  @block.members.map(each => each.plus(@corner))
}
