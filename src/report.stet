// The plan in words, to print or to read from a phone on site.
import unicode
import ./balance { Mass }
import ./plan { Fixing, Hanging, Plan }

pub fn text(plan: Plan) -> Text {
  paragraphs: List<Text> = [summary(plan), nail_table(plan)] + anchor_warnings(plan)
  paragraphs.join("\n")
}

fn summary(plan: Plan) -> Text {
  rects = plan.hangings.map(each => each.placed.rect())
  outline = balance.outline(rects)
  center = Mass.of(rects).center()
  units = plan.units
  up = offset(plan, center.y - plan.wall.eye.y, "at", "above", "below")
  across = offset(plan, center.x - plan.wall.eye.x, "on", "right of", "left of")
  """
    {rects.size.with_noun("frame", "frames")} in a group {units.number(outline.x.size())} x {units.show(outline.y.size())} (seed {plan.seed}).
    The group balances {up} eye level, and {across} the center line.
    Measure in {units.plural}, from the wall's left end and up from the floor.

    """
}

fn offset(plan: Plan, length: Int, exactly: Str, more: Str, less: Str) -> Text {
  if plan.units.number(length.abs()) == "0" { return exactly }
  "{plan.units.show(length.abs())} {if length > 0 { more } else { less }}"
}

table advice(fixing: Fixing) -> Str {
  :nail   => "nail"
  :stud   => "stud"
  :anchor => "ANCHOR"
}

fn nail_table(plan: Plan) -> Text {
  var rows: List<List<Text>> = [
    ["#", "Frame", "Left edge", "Top edge", "Wire rise", "Nail across", "Nail up", "Fixing"],
  ]
  for index, hanging in plan.hangings {
    for hook, nail in hanging.nails {
      frame: List<Text> = if hook == 0 {
        frame_cells(plan, index + 1, hanging)
      } else {
        List.filled(5, "")
      }

      rows.push(
        frame + [plan.units.number(nail.at.x), plan.units.number(nail.at.y), advice(nail.fixing)]
      )
    }
  }

  unicode.format_table(rows, [:right])
}

fn frame_cells(plan: Plan, number: Int, hanging: Hanging) -> List<Text> {
  rect = hanging.placed.rect()
  frame = hanging.placed.frame
  rise = if frame.wire_rise == 0 { "-" } else { plan.units.number(frame.wire_rise) }
  ["{number}", frame.name, plan.units.number(rect.x.low), plan.units.number(rect.y.high), rise]
}

fn anchor_warnings(plan: Plan) -> List<Text> {
  var lines = ""
  for index, hanging in plan.hangings {
    anchors = hanging.nails.count(nail => nail.fixing is :anchor)
    if anchors == 0 { continue }

    frame = hanging.placed.frame
    lines.add("Frame {index + 1}, {frame.name}, needs {anchors.with_noun("anchor", "anchors")}: ")
    lines.add("at {plan.units.show_weight(frame.weight)}, it's over the limit of ")
    lines.add("{plan.units.show_weight(plan.wall.weight_limit)}.\n")
    for nail in hanging.nails {
      if nail.may_hit_wood {
        lines.add(
          "  The one at {plan.units.show(nail.at.x)} is close to a stud's edge, and may hit wood.\n"
        )
      }
    }
  }

  if lines.is_empty() { [] } else { [lines] }
}
