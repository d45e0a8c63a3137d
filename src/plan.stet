// The finished plan: where each frame hangs, and where its nails go.
import ./block { Placed, PlacedBlock, are_all_apart, frames_of, is_moved, reordering_keeps_frames }
import ./geometry { Point, are_apart, is_within }
import ./job { Job, Wall, stud_at }
import ./layout { Layout, suits }
import ./search
import ./units { Units, inch, mm }

pub type Fixing = nail | stud | anchor

// `may_hit_wood` is for an anchor that's close to a stud's edge.
pub data Nail { at: Point, fixing: Fixing, may_hit_wood: Bool = false }

pub data Hanging { placed: Placed, nails: List<Nail> }

// The hangings run from left to right, and every output numbers them in that order, from 1.
pub data Plan {
  units: Units,
  wall: Wall,
  seed: Int,
  blocks: List<PlacedBlock>,
  hangings: List<Hanging>,
}

pub spec fn is_in_stud(wall: Wall, nail: Nail) -> Bool {
  any stud in wall.studs { stud - inch / 2 <= nail.at.x <= stud + inch / 2 }
}

// One nail for each hook, evenly spaced about the frame's middle to the micrometer, at the height
// from which the wall's hook and the loaded wire let the frame down to its place. `lift` is how
// far the wall's hook is above the frame's hooks, or the ends of its wire.
pub spec fn hangs_true(placed: Placed, nails: [Nail]) -> Bool {
  frame = placed.frame
  hanger = frame.hanger
  nails.size == hanger.hooks and every hook in 0..nails.size {
    at = nails[hook].at
    left_of_first = at.x - hook * hanger.spacing - placed.corner.x
    right_of_last = frame.width - left_of_first - (hanger.hooks - 1) * hanger.spacing
    lift = at.y - hanger.hook_length - (placed.corner.y + frame.height - hanger.drop)
    0 <= right_of_last - left_of_first <= 1 and lift == frame.wire_rise and match hanger.wire {
      some(wire) => wire.settles_at(frame.weight, nails[nails.size - 1].at.x - nails[0].at.x, lift)
      none => lift == 0
    }
  }
}

// The frame covers the nail's whole head.
pub spec fn is_hidden(placed: Placed, nail: Nail) -> Bool {
  3 * mm <= nail.at.x - placed.corner.x <= placed.frame.width - 3 * mm
    and 3 * mm <= nail.at.y - placed.corner.y <= placed.frame.height - 3 * mm
}

// Whatever is over the limit has a stud or an anchor, and nothing gets an anchor without need.
pub spec fn is_fixed_safely(wall: Wall, placed: Placed, nail: Nail) -> Bool {
  (nail.fixing is :stud) == is_in_stud(wall, nail)
    and (nail.fixing is :anchor)
      == (placed.frame.weight > wall.weight_limit and not is_in_stud(wall, nail))
}

// A stud reaches 3/4 inch from its middle, and an anchor needs another 1/2 inch of hollow wall.
pub spec fn warns_rightly(wall: Wall, nail: Nail) -> Bool {
  nail.may_hit_wood
    == (nail.fixing is :anchor
      and any stud in wall.studs { stud - 5 * inch / 4 < nail.at.x < stud + 5 * inch / 4 })
}

pub spec fn is_well_hung(wall: Wall, hanging: Hanging) -> Bool {
  hangs_true(hanging.placed, hanging.nails) and every nail in hanging.nails {
    is_hidden(hanging.placed, nail)
      and is_fixed_safely(wall, hanging.placed, nail)
      and warns_rightly(wall, nail)
  }
}

fn nail_for(wall: Wall, placed: Placed, hook: Int) -> Nail {
  frame = placed.frame
  at = Point {
    x: placed.corner.x + frame.nail_offset(hook),
    y: placed.corner.y + frame.height - frame.nail_drop(),
  }

  fixing: Fixing = if stud_at(wall.studs, at.x) is not none {
    :stud
  } else if wall.is_heavy(frame) {
    :anchor
  } else {
    :nail
  }

  Nail { at, fixing, may_hit_wood: fixing is :anchor and wall.is_near_stud(at.x) }
}

fn hang(wall: Wall, placed: Placed) -> Hanging {
  claim result.placed == placed and is_well_hung(wall, result)

  Hanging {
    placed,
    nails: List.filled_by(placed.frame.hanger.hooks, hook => nail_for(wall, placed, hook)),
  }
}

// All of its own frames are among `frames`, and every other is the gap or more outside its outline.
pub spec fn has_outline_to_itself(block: PlacedBlock, frames: [Placed], gap: Int) -> Bool {
  (every member in block.block.members {
    any each in frames { is_moved(each, member, block.corner) }
  })
    and every each in frames {
      are_apart(each.edges(), block.edges(), gap)
        or any member in block.block.members { is_moved(each, member, block.corner) }
    }
}

fn frames_on(layout: Layout) -> List<Placed> {
  proved require every each in layout.placed { each.block.is_spaced_by(layout.wall.gap) }
  claim result == layout.placed.flat_map(each => each.members())
  claim result.map(each => each.frame) == frames_of(layout.blocks())
  claim every each in result { suits(layout.wall, each.edges()) }
  claim every each in layout.placed { has_outline_to_itself(each, result, layout.wall.gap) }
  claim are_all_apart(result, layout.wall.gap)

  var frames = List<Placed>()
  for at, block in layout.placed {
    invariant frames.map(each => each.frame) == frames_of(layout.blocks()[..at])
    invariant every each in frames { suits(layout.wall, each.edges()) }
    invariant every done in 0..at {
      has_outline_to_itself(layout.placed[done], frames, layout.wall.gap)
    }

    invariant every each in frames {
      every later in at..layout.placed.size {
        are_apart(each.edges(), layout.placed[later].edges(), layout.wall.gap)
      }
    }

    members = block.members()
    prove every each in members { is_within(each.edges(), block.edges()) }
    frames.append(members)
  }

  frames
}

fn left_to_right(layout: Layout) -> List<Placed> {
  proved require every each in layout.placed { each.block.is_spaced_by(layout.wall.gap) }
  claim is_permutation(result, layout.placed.flat_map(each => each.members()))
  claim is_permutation(result.map(each => each.frame), frames_of(layout.blocks()))
  claim every each in result { suits(layout.wall, each.edges()) }
  claim every each in layout.placed { has_outline_to_itself(each, result, layout.wall.gap) }
  claim every i in 0..result.size {
    every j in 0..i {
      are_apart(result[i].edges(), result[j].edges(), layout.wall.gap)
        and result[j].corner.x <= result[i].corner.x
    }
  }

  frames_on(layout).sorted_by(each => (each.corner.x, -each.corner.y))
}

// Returns none if no arrangement that was tried had room for every frame.
pub fn make(job: Job, seed: Int, tries: Size) -> Plan? {
  claim (result is none) == (search.best_layout(job, seed, tries) is none)
  claim if result is some(plan) and search.best_layout(job, seed, tries) is some(best) {
    is_permutation(
      plan.hangings.map(each => each.placed),
      best.placed.flat_map(each => each.members()),
    )
  }

  claim if result is some(plan) {
    (plan.units, plan.wall, plan.seed) == (job.units, job.wall, seed)
      and is_permutation(plan.hangings.map(each => each.placed.frame), job.frames())
  }

  claim if result is some(plan) {
    every each in plan.hangings {
      suits(job.wall, each.placed.edges()) and is_well_hung(job.wall, each)
    }
  }

  claim if result is some(plan) {
    every i in 0..plan.hangings.size {
      every j in 0..i {
        are_apart(plan.hangings[i].placed.edges(), plan.hangings[j].placed.edges(), job.wall.gap)
          and plan.hangings[j].placed.corner.x <= plan.hangings[i].placed.corner.x
      }
    }
  }

  // Every set hangs whole, and whatever is pinned is at its pin.
  claim if result is some(plan) {
    is_permutation(plan.blocks.map(each => each.block), job.blocks) and every each in plan.blocks {
      suits(job.wall, each.edges())
        and each.keeps_its_pin()
        and has_outline_to_itself(each, plan.hangings.map(hanging => hanging.placed), job.wall.gap)
    }
  }

  // The harm to rule out: a nail through a switch, or into the furniture.
  claim if result is some(plan) {
    every each in plan.hangings {
      every nail in each.nails {
        every obstacle in job.wall.obstacles {
          not (obstacle.rect.x.low < nail.at.x < obstacle.rect.x.high
            and obstacle.rect.y.low < nail.at.y < obstacle.rect.y.high)
        }
      }
    }
  }

  layout = try search.best_layout(job, seed, tries)
  blocks = layout.placed.sorted_by(each => (each.corner.x, -each.corner.y))
  in_order = left_to_right(layout)
  hangings = in_order.map(placed => hang(job.wall, placed))

  // Without these steps, the prover needs half a minute to see that no frame is lost.
  prove hangings.map(each => each.placed) == in_order
  prove hangings.map(each => each.placed.frame) == in_order.map(each => each.frame)
  proof reordering_keeps_frames(layout.blocks(), job.blocks)
  Plan { units: job.units, wall: job.wall, seed, blocks, hangings }
}
