// Walls and frames for the other tests, measured in centimeters.
import ./block { Block, Pin }
import ./geometry { Point, Rect }
import ./job { Frame, Hanger, Obstacle, Wall }
import ./rows { Level, Shape }
import ./units { kg, mm }

pub const cm = 10 * mm

pub fn at(x: Int, y: Int) -> Point { Point { x: x * cm, y: y * cm } }

// The gap is 5 cm, the weight limit is 7 kg, and the eye is in the middle.
pub fn bare_wall(width: Int, height: Int) -> Wall {
  Wall {
    width: width * cm,
    height: height * cm,
    eye: at(width / 2, height / 2),
    gap: 5 * cm,
    weight_limit: 7 * kg,
  }
}

pub fn frame(
  width: Int,
  height: Int,
  kilograms: Int = 1,
  hanger: Hanger = Hanger { drop: cm / 2 },
  name: Str? = none,
) -> Frame {
  size = "{width}x{height}"
  Frame.of(name else size, width * cm, height * cm, kilograms * kg, hanger) catch _ {
    panic("its nail is hidden")
  }
}

pub fn pin(left: Int, top: Int) -> Pin { Pin { left: left * cm, top: top * cm } }

pub fn loose(frames: [Frame]) -> List<Block> { frames.map(each => Block.of_frame(each)) }

// A set for a wall with the usual gap.
pub fn set_of(
  frames: [Frame],
  per_row: Int? = none,
  level: Level = :middle,
  pinned: Pin? = none,
) -> Block {
  Block.of_set(
    "Series",
    frames,
    Shape { per_row: per_row else frames.size, level, gap: 5 * cm },
    pinned,
  )
}

pub fn obstacle(corner: Point, width: Int, height: Int, clearance: Int = 0) -> Obstacle {
  Obstacle {
    name: "Thing",
    rect: Rect.at(corner, width * cm, height * cm),
    clearance: clearance * cm,
  }
}

pub fn face_each_other(a: Rect, b: Rect, gap: Int) -> Bool {
  is_level = a.y.low < b.y.high and b.y.low < a.y.high
  is_stacked = a.x.low < b.x.high and b.x.low < a.x.high
  (is_level and [a.x.low - b.x.high, b.x.low - a.x.high].has(gap))
    or (is_stacked and [a.y.low - b.y.high, b.y.low - a.y.high].has(gap))
}

pub type Letter = Int where 32 <= it <= 126
pub type NameLength = Int where 1 <= it <= 40

// The characters that markup escapes are swapped for others, so that a label reads as it prints.
pub fn repeating_name(letters: [Letter; 3], length: NameLength) -> Text {
  var name = ""
  for at in 0..length {
    letter = Char(u8(letters[at % 3]))
    name.push_char(if letter is '&' | '<' | '>' | '"' | '\'' { '山' } else { letter })
  }

  name
}
