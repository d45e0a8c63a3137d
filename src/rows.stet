// Puts a set's frames in rows. They hang down from y = 0, and are centered on x = 0.
import ./block { Placed }
import ./geometry { Point, Span }
import ./job { Frame }
import ./units { Length }

// What's level along a row.
pub type Level = top | middle | bottom

pub type RowSize = Int where it >= 1

pub data Shape { per_row: RowSize, level: Level, gap: Length }

// `band` is the heights that the row takes up.
pub data Row { band: Span, members: List<Placed> }

pub fn lay_out(frames: [Frame], shape: Shape) -> List<Row> {
  var rows = List<Row>(), done = 0, top = 0
  while done < frames.size {
    next = done + min(shape.per_row, frames.size - done)
    row = line_up(frames[done..next], shape, top)
    top = row.band.low - shape.gap
    rows.push(row)
    done = next
  }

  rows
}

fn line_up(frames: [Frame], shape: Shape, top: Int) -> Row {
  tallest = frames.max_by(frame => frame.height) else panic("a row has a frame")
  width = frames.sum(frame => Int(frame.width) + shape.gap) - shape.gap
  var members = List<Placed>(), left = -(width / 2)
  for frame in frames {
    space_above = match shape.level {
      :top => 0
      :middle => (tallest.height - frame.height) / 2
      :bottom => tallest.height - frame.height
    }

    members.push(Placed { frame, corner: Point { x: left, y: top - space_above - frame.height } })
    left += frame.width + shape.gap
  }

  Row { band: Span { low: top - tallest.height, high: top }, members }
}
