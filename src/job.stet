// A hanging job: the wall, the things in the way, and the frames.
import ./block { Block, frames_of }
import ./geometry { Point, Rect }
import ./units { Length, Units, Weight, inch, mm }
import ./wire { Wire }

pub const stud_width = 3 * inch / 2

// A nail counts as in a stud this far from its middle, which leaves 1/4 inch of wood to spare.
pub const stud_reach = inch / 2

// An anchor needs about this much hollow wall on each side.
const anchor_room = inch / 2

// A nail's head is hidden if the nail is this far inside each edge of its frame.
pub const nail_cover = 3 * mm

pub data Job { units: Units, wall: Wall, blocks: List<Block> }
  where blocks.all(block => block.is_spaced_by(wall.gap))

pub fn Job.frames(self) -> List<Frame> {
  claim result == frames_of(@blocks)

  @blocks.flat_map(block => block.frames())
}

pub fn Job.without_studs(self) -> Job { Job { ..self, wall: @wall.without_studs() } }

pub data Wall {
  width: Length,
  height: Length,
  eye: Point,  // The group is balanced about this point.
  gap: Length,
  weight_limit: Weight,
  studs: List<Length> = [],  // their middles
  obstacles: List<Obstacle> = [],
}

// Frames keep `clearance` from it, if that's more than the gap.
pub data Obstacle { name: Text, rect: Rect, clearance: Length = 0 }

pub type HookCount = Int where 1 <= it <= 10

// A frame's hanging points, which are in a level row about its middle.
pub data Hanger {
  hooks: HookCount = 1,
  spacing: Length = 0,  // from one hook to the next
  drop: Length,         // from the frame's top down to its hooks, or to its wire's ends
  wire: Wire? = none,
  hook_length: Length = 0,  // from the nail down to where the wall's hook takes the load
} where hook_length <= drop, hooks == 1 or spacing > 0

pub fn Hanger.spread(self) -> Int { (@hooks - 1) * @spacing }

pub type Frame {
  pub readonly name: Text,
  pub readonly width: Length,
  pub readonly height: Length,
  pub readonly weight: Weight,
  pub readonly hanger: Hanger,
  pub readonly wire_rise: Length,  // under load
}
  where hanger.spread() <= width - 2 * nail_cover,
    hanger.drop < height,
    nail_cover <= hanger.drop - wire_rise - hanger.hook_length <= height - nail_cover
  // The rise is that of this frame's own wire, under its own weight and over its own hooks.
  claim match @hanger.wire {
    some(wire) => wire.settles_at(@weight, (@hanger.hooks - 1) * @hanger.spacing, @wire_rise)
    none => @wire_rise == 0
  }

pub type NailShows = above | below

// Fails if the nails would show at the frame's top or bottom, once any wire has taken the load.
pub fn Frame.of(name: Str, width: Length, height: Length, weight: Weight, hanger: Hanger) -> Frame {
  claim if succeeds {
    result.name == name
      and (result.width, result.height, result.weight, result.hanger)
        == (width, height, weight, hanger)
  }

  headroom = hanger.drop - hanger.hook_length
  wire_rise = match hanger.wire {
    some(wire) => wire.rise(weight, hanger.spread(), headroom) else fail NailShows.above
    none => 0
  }

  if headroom - wire_rise < nail_cover { fail NailShows.above }
  if headroom - wire_rise > height - nail_cover { fail NailShows.below }
  Frame { name, width, height, weight, hanger, wire_rise }
}

// How far below the frame's top its nails go.
pub fn Frame.nail_drop(self) -> Int { @hanger.drop - @wire_rise - @hanger.hook_length }

// How far a hook's nail is from the frame's left edge.
pub fn Frame.nail_offset(self, hook: Int) -> Int {
  (@width - @hanger.spread()) / 2 + hook * @hanger.spacing
}

pub fn Wall.without_studs(self) -> Wall { Wall { ..self, studs: [] } }

pub fn Wall.is_heavy(self, frame: Frame) -> Bool { frame.weight > @weight_limit }

// The stud that a nail at `x` would go into.
pub fn stud_at(studs: [Length], x: Int) -> Length? {
  studs.first_where(stud => (stud - x).abs() <= stud_reach)
}

// Whether an anchor's hole at `x` might catch the edge of a stud.
pub fn Wall.is_near_stud(self, x: Int) -> Bool {
  @studs.any(stud => (stud - x).abs() < stud_width / 2 + anchor_room)
}

pub fn Wall.margin(self, obstacle: Obstacle) -> Int { max(@gap, obstacle.clearance) }
