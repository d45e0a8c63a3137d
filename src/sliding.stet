// Moves a finished group as a whole, toward the eye point or onto a stud.
import ./balance { Mass }
import ./block { PlacedBlock }
import ./geometry { Axis, Point }
import ./layout { Layout }
import ./neighbors { centerpieces }
import ./stud_seeking { least_stud_detour, stud_grip, stud_lefts }

// Slides the group as far toward the eye point as the wall allows, but never off a stud.
pub fn recenter(edit layout: Layout) {
  claim layout.hangs_in_order(old layout.wall, (old layout).blocks())

  is_on_stud = layout.placed.any(each => stud_grip(layout.wall, each.block, each.corner.x) > 0.0)
  if not is_on_stud { slide(edit layout, :x) }
  slide(edit layout, :y)
}

fn slide(edit layout: Layout, axis: Axis) {
  claim layout.hangs_in_order(old layout.wall, (old layout).blocks())

  var remaining = layout.wall.eye.on(axis) - Mass.of(layout.rects()).center().on(axis)
  var step = remaining
  while step != 0 and remaining != 0 {
    if step.abs() <= remaining.abs() and shift(edit layout, Point.along(axis, step, 0)) {
      remaining -= step
    } else {
      step /= 2
    }
  }
}

// Moves a lone block sideways to the best stud that's worth the detour, if there's room.
pub fn nudge_onto_stud(edit layout: Layout) {
  claim layout.hangs_in_order(old layout.wall, (old layout).blocks())

  [PlacedBlock { block, corner }] = layout.placed else panic("a lone block")
  near = stud_lefts(layout.wall, block).filter(left => (left - corner.x).abs() <= least_stud_detour)
  lefts = ([corner.x] + near).sorted_by(left => {
    F64((left - corner.x).abs()) - F64(least_stud_detour) * stud_grip(layout.wall, block, left)
  })

  for left in lefts {
    if shift(edit layout, Point { x: left - corner.x, y: 0 }) { return }
  }
}

// Moves the group unless it's pinned or blocked, or a block would leave a centerpiece's side.
// Returns whether it moved.
fn shift(edit layout: Layout, by: Point) -> Bool {
  claim layout.hangs_in_order(old layout.wall, (old layout).blocks())

  opens_a_gap = centerpieces(layout.wall).any(centerpiece => {
    layout.placed.any(each => {
      centerpiece.is_beside(each.outline()) and not centerpiece.is_beside(each.outline().plus(by))
    })
  })

  not opens_a_gap and layout.shift(by)
}
