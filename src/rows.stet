// Puts a set's frames in rows. They hang down from y = 0, and are centered on x = 0.
import ./block { Placed, are_all_apart }
import ./geometry { Edges, Point, Span }
import ./job { Frame }
import ./units { Length }

// What's level along a row.
pub type Level = top | middle | bottom

pub type RowSize = Int where it >= 1

pub data Shape { per_row: RowSize, level: Level, gap: Length }

// `band` is the heights that the row takes up.
pub data Row { band: Span, members: List<Placed> }

pub spec fn members_of(rows: [Row]) -> [Placed] { rows.flat_map(row => row.members) }

// Middles are level, and a row is centered, to the micrometer.
spec fn is_level(frame: Edges, band: Span, level: Level) -> Bool {
  (above, below) = (band.high - frame.top, frame.bottom - band.low)
  above >= 0 and below >= 0 and match level {
    :top => above == 0
    :middle => 0 <= below - above <= 1
    :bottom => below == 0
  }
}

spec fn is_lined_up(row: Row, shape: Shape) -> Bool {
  members = row.members
  members.size > 0
    and 0 <= members[0].edges().left + members[members.size - 1].edges().right <= 1
    and (every i in 1..members.size {
      members[i].edges().left == members[i - 1].edges().right + shape.gap
    })
    and (every each in members { is_level(each.edges(), row.band, shape.level) })
    and any each in members { each.frame.height == row.band.high - row.band.low }
}

pub spec fn has_shape(rows: [Row], shape: Shape) -> Bool {
  every i, row in rows {
    is_lined_up(row, shape)
      and row.members.size <= shape.per_row
      and if i > 0 {
        rows[i - 1].members.size == shape.per_row
          and rows[i - 1].band.low - row.band.high == shape.gap
      }
  }
}

pub fn lay_out(frames: [Frame], shape: Shape) -> List<Row> {
  claim members_of(result).map(each => each.frame) == frames and has_shape(result, shape)
  claim are_all_apart(members_of(result), shape.gap)

  var rows = List<Row>(), done = 0, top = 0
  while done < frames.size {
    invariant members_of(rows).map(each => each.frame) == frames[..done]
    invariant every each in members_of(rows) { each.edges().bottom >= top + shape.gap }
    invariant if rows.last() is some(last) {
      top == last.band.low - shape.gap
        and (last.members.size == shape.per_row or done == frames.size)
    }

    next = done + min(shape.per_row, frames.size - done)
    row = line_up(frames[done..next], shape, top)
    top = row.band.low - shape.gap
    rows.push(row)
    done = next
  }

  rows
}

fn line_up(frames: [Frame], shape: Shape, top: Int) -> Row {
  claim result.members.map(each => each.frame) == frames and is_lined_up(result, shape)
  claim result.band.low <= top and result.band.high == top
  claim every each in result.members {
    result.band.low <= each.edges().bottom and each.edges().top <= top
  }

  claim are_all_apart(result.members, shape.gap)

  tallest = frames.max_by(frame => frame.height) else panic("a row has a frame")
  band = Span { low: top - tallest.height, high: top }
  width = frames.sum(frame => Int(frame.width) + shape.gap) - shape.gap
  var members = List<Placed>(), left = -(width / 2)
  for at, frame in frames {
    invariant members.map(each => each.frame) == frames[..at]
    invariant every each in members { each.edges().right + shape.gap <= left }
    invariant left + width / 2 == frames[..at].sum(each => Int(each.width) + shape.gap)
    invariant if at > 0 {
      members[0].edges().left == -(width / 2) and members[at - 1].edges().right + shape.gap == left
    }

    invariant every i in 1..members.size {
      members[i].edges().left == members[i - 1].edges().right + shape.gap
    }

    space_above = match shape.level {
      :top => 0
      :middle => (tallest.height - frame.height) / 2
      :bottom => tallest.height - frame.height
    }

    members.push(Placed { frame, corner: Point { x: left, y: top - space_above - frame.height } })
    left += frame.width + shape.gap
  }

  Row { band, members }
}
