// Frames that are arranged as one piece.
import ./geometry { Axis, Edges, Point, Rect }
import ./job { Frame }

// `corner` is the frame's lower left.
pub data Placed { frame: Frame, corner: Point }

pub fn Placed.rect(self) -> Rect { Rect.at(@corner, @frame.width, @frame.height) }

pub spec fn Placed.edges(self) -> Edges { Edges.at(@corner, @frame.width, @frame.height) }

pub type Block {
  pub readonly name: Text,
  pub readonly width: Int,
  pub readonly height: Int,
  pub readonly members: List<Placed>,  // measured from the outline's lower left
}

pub fn Block.of_frame(frame: Frame) -> Block {
  Block {
    name: frame.name,
    width: frame.width,
    height: frame.height,
    members: [Placed { frame, corner: Point { x: 0, y: 0 } }],
  }
}

pub fn Block.frames(self) -> List<Frame> { @members.map(each => each.frame) }

pub fn Block.size(self, axis: Axis) -> Int {
  if axis is :x { @width } else { @height }
}

// `corner` is the outline's lower left.
pub data PlacedBlock { block: Block, corner: Point }

pub fn PlacedBlock.outline(self) -> Rect { Rect.at(@corner, @block.width, @block.height) }

pub spec fn PlacedBlock.edges(self) -> Edges { Edges.at(@corner, @block.width, @block.height) }

// Its frames, at their places on the wall.
pub fn PlacedBlock.members(self) -> List<Placed> {
  @block.members.map(each => Placed { frame: each.frame, corner: each.corner.plus(@corner) })
}
