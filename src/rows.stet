// Puts a set's frames in rows. They hang down from y = 0, and are centered on x = 0.
import ./block { Placed, are_all_apart }
import ./geometry { Point, Span }
import ./job { Frame }
import ./units { Length }

// What's level along a row.
pub type Level = top | middle | bottom

pub type RowSize = Int where it >= 1

pub data Shape { per_row: RowSize, level: Level, gap: Length }

// `band` is the heights that the row takes up.
pub data Row { band: Span, members: List<Placed> }

pub spec fn members_of(rows: [Row]) -> [Placed] { rows.flat_map(row => row.members) }

pub fn lay_out(frames: [Frame], shape: Shape) -> List<Row> {
  claim members_of(result).map(each => each.frame) == frames
  claim are_all_apart(members_of(result), shape.gap)

  var rows = List<Row>(), done = 0, top = 0
  while done < frames.size {
    invariant 0 <= done <= frames.size
    invariant members_of(rows).map(each => each.frame) == frames[..done]
    invariant are_all_apart(members_of(rows), shape.gap)
    invariant every each in members_of(rows) { each.edges().bottom >= top + shape.gap }

    next = done + min(shape.per_row, frames.size - done)
    row = line_up(frames[done..next], shape, top)
    top = row.band.low - shape.gap
    rows.push(row)
    done = next
  }

  rows
}

fn line_up(frames: [Frame], shape: Shape, top: Int) -> Row {
  claim result.members.map(each => each.frame) == frames
  claim result.band.low <= top and result.band.high == top
  claim every each in result.members {
    result.band.low <= each.edges().bottom and each.edges().top <= top
  }

  claim are_all_apart(result.members, shape.gap)

  tallest = frames.max_by(frame => frame.height) else panic("a row has a frame")
  width = frames.sum(frame => Int(frame.width) + shape.gap) - shape.gap
  var members = List<Placed>(), left = -(width / 2)
  for at, frame in frames {
    invariant members.map(each => each.frame) == frames[..at]
    invariant every each in members { each.edges().right + shape.gap <= left }

    space_above = match shape.level {
      :top => 0
      :middle => (tallest.height - frame.height) / 2
      :bottom => tallest.height - frame.height
    }

    members.push(Placed { frame, corner: Point { x: left, y: top - space_above - frame.height } })
    left += frame.width + shape.gap
  }

  Row { band: Span { low: top - tallest.height, high: top }, members }
}
