// Where a block's heavy frames would meet studs, and how well those would hold them.
import ./block { Block }
import ./job { Frame, Wall, stud_at, stud_reach, stud_width }
import ./units { Length, mm }

// Even a lone frame or set moves this far to reach a stud.
pub const least_stud_detour = 50 * mm

pub fn seeks_studs(wall: Wall, block: Block) -> Bool {
  wall.studs.size > 0 and block.members.any(each => wall.is_heavy(each.frame))
}

// How well studs hold a frame whose left edge is at `left`. It's 0 if no nail is in a stud, and 1
// if each is in the middle of one.
fn frame_grip(studs: [Length], frame: Frame, left: Int) -> F64 {
  var grip = 0.0
  for hook in 0..frame.hanger.hooks {
    x = left + frame.nail_offset(hook)
    if stud_at(studs, x) is some(stud) { grip += 1.0 - F64((stud - x).abs()) / F64(stud_width) }
  }

  grip / F64(frame.hanger.hooks)
}

// Each heavy frame of a set counts for as much as it would alone.
pub fn stud_grip(wall: Wall, block: Block, left: Int) -> F64 {
  if not seeks_studs(wall, block) { return 0.0 }

  behind = wall.studs.filter(stud => left - stud_reach <= stud <= left + block.width + stud_reach)
  block.members.sum(each => {
    if wall.is_heavy(each.frame) {
      frame_grip(behind, each.frame, left + each.corner.x)
    } else {
      0.0
    }
  })
}

// The places for a block's left edge that put a nail of a heavy frame in the middle of a stud.
pub fn stud_lefts(wall: Wall, block: Block) -> List<Int> {
  offsets = block.members.filter(each => wall.is_heavy(each.frame)).flat_map(each => {
    List.filled_by(each.frame.hanger.hooks, hook => each.corner.x + each.frame.nail_offset(hook))
  })

  wall.studs.flat_map(stud => offsets.map(offset => stud - offset))
}
