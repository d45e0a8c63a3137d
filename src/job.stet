// A hanging job: the wall, the things in the way, and the frames.
import ./geometry { Axis, Point, Rect }
import ./units { Length, Units, Weight, inch }

pub const stud_width = 3 * inch / 2

// A nail counts as in a stud this far from its middle, which leaves 1/4 inch of wood to spare.
const stud_reach = inch / 2

// An anchor needs about this much hollow wall on each side.
const anchor_room = inch / 2

pub data Job { units: Units, wall: Wall, frames: List<Frame> }

pub data Wall {
  width: Length,
  height: Length,
  eye: Point,  // The group is balanced about this point.
  gap: Length,
  weight_limit: Weight,
  studs: List<Length> = [],  // their middles
  obstacles: List<Obstacle> = [],
}

// Frames keep `clearance` from it, if that's more than the gap.
pub data Obstacle { name: Text, rect: Rect, clearance: Length = 0 }

pub type HookCount = Int where 1 <= it <= 10

// A frame's hanging points, which are in a level row about its middle.
pub data Hanger {
  hooks: HookCount = 1,
  spacing: Length = 0,      // from one hook to the next
  drop: Length,             // from the frame's top down to its hooks, or to its wire's ends
  wire_rise: Length = 0,    // under load, and 0 if there's no wire
  hook_length: Length = 0,  // from the nail down to where the wall's hook takes the load
} where wire_rise + hook_length <= drop, hooks == 1 or spacing > 0

pub fn Hanger.spread(self) -> Int { (@hooks - 1) * @spacing }

// How far below the frame's top its nails go.
pub fn Hanger.nail_drop(self) -> Int { @drop - @wire_rise - @hook_length }

pub data Frame { name: Text, width: Length, height: Length, weight: Weight, hanger: Hanger }
  where hanger.spread() < width, hanger.drop < height

pub fn Frame.size(self, axis: Axis) -> Int {
  if axis is :x { @width } else { @height }
}

// How far a hook's nail is from the frame's left edge.
pub fn Frame.nail_offset(self, hook: Int) -> Int {
  (@width - @hanger.spread()) / 2 + hook * @hanger.spacing
}

pub fn Wall.is_heavy(self, frame: Frame) -> Bool { frame.weight > @weight_limit }

// The stud that a nail at `x` would go into.
pub fn Wall.stud_at(self, x: Int) -> Length? {
  @studs.first_where(stud => (stud - x).abs() <= stud_reach)
}

// Whether an anchor's hole at `x` might catch the edge of a stud.
pub fn Wall.is_near_stud(self, x: Int) -> Bool {
  @studs.any(stud => (stud - x).abs() < stud_width / 2 + anchor_room)
}

pub fn Wall.margin(self, obstacle: Obstacle) -> Int { max(@gap, obstacle.clearance) }
