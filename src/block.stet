// What is arranged as one piece: a loose frame, or a whole set.
import ./balance
import ./geometry { Axis, Edges, Point, Rect, are_apart, is_within }
import ./job { Frame }
import ./rows { Shape }

// `corner` is the frame's lower left.
pub data Placed { frame: Frame, corner: Point }

pub fn Placed.rect(self) -> Rect { Rect.at(@corner, @frame.width, @frame.height) }

pub fn Placed.plus(self, by: Point) -> Placed { Placed { frame: @frame, corner: @corner.plus(by) } }

pub spec fn Placed.edges(self) -> Edges { Edges.at(@corner, @frame.width, @frame.height) }

pub spec fn are_all_apart(frames: [Placed], gap: Int) -> Bool {
  every i in 0..frames.size {
    every j in 0..i { are_apart(frames[i].edges(), frames[j].edges(), gap) }
  }
}

// Where a block's left and top edges have to be.
pub data Pin { left: Int, top: Int }

pub type Block {
  pub readonly name: Text,
  pub readonly width: Int,
  pub readonly height: Int,
  pub readonly members: List<Placed>,  // measured from the outline's lower left
  pub readonly shape: Shape?,          // none for a loose frame
  pub readonly pin: Pin?,
}
  claim @members.size > 0
  claim every each in @members {
    is_within(each.edges(), Edges { left: 0, right: @width, bottom: 0, top: @height })
  }
  claim match @shape {
    some(shape) => are_all_apart(@members, shape.gap)
    none => @members.size == 1
  }

pub fn Block.of_frame(frame: Frame, pin: Pin? = none) -> Block {
  Block {
    name: frame.name,
    width: frame.width,
    height: frame.height,
    members: [Placed { frame, corner: Point { x: 0, y: 0 } }],
    shape: none,
    pin,
  }
}

pub fn Block.of_set(name: Str, frames: [Frame], shape: Shape, pin: Pin? = none) -> Block {
  require frames.size > 0
  claim result.frames() == frames

  in_rows = rows.lay_out(frames, shape).flat_map(row => row.members)
  outline = balance.outline(in_rows.map(each => each.rect()))
  members = in_rows.map(each => each.plus(Point { x: -outline.x.low, y: -outline.y.low }))
  Block { name, width: outline.x.size(), height: outline.y.size(), members, shape, pin }
}

pub fn Block.is_set(self) -> Bool { @shape is not none }

pub fn Block.is_spaced_by(self, gap: Int) -> Bool { @shape is none or @shape?.gap == gap }

// What a message calls it.
pub fn Block.title(self) -> Text {
  if @is_set() { "the set {@name}" } else { @name }
}

pub fn Block.frames(self) -> List<Frame> { @members.map(each => each.frame) }

pub spec fn frames_of(blocks: [Block]) -> [Frame] { blocks.flat_map(block => block.frames()) }

proof fn count_by_block(blocks: [Block], frame: Frame) {
  claim frames_of(blocks).count_of(frame) == blocks.sum(block => block.frames().count_of(frame))
}

pub proof fn reordering_keeps_frames(a: [Block], b: [Block]) {
  require is_permutation(a, b)
  claim is_permutation(frames_of(a), frames_of(b))

  prove every frame: Frame { frames_of(a).count_of(frame) == frames_of(b).count_of(frame) } by {
    count_by_block(a, frame)
    count_by_block(b, frame)
  }
}

pub fn Block.pinned_corner(self) -> Point? {
  pin = try @pin
  Point { x: pin.left, y: pin.top - @height }
}

pub fn Block.size(self, axis: Axis) -> Int {
  if axis is :x { @width } else { @height }
}

// `corner` is the outline's lower left.
pub data PlacedBlock { block: Block, corner: Point }

pub fn PlacedBlock.outline(self) -> Rect { Rect.at(@corner, @block.width, @block.height) }

pub spec fn PlacedBlock.edges(self) -> Edges { Edges.at(@corner, @block.width, @block.height) }

pub spec fn PlacedBlock.keeps_its_pin(self) -> Bool {
  if @block.pin is some(pin) { @edges().left == pin.left and @edges().top == pin.top }
}

// Its frames, at their places on the wall.
pub fn PlacedBlock.members(self) -> List<Placed> { @block.members.map(each => each.plus(@corner)) }
