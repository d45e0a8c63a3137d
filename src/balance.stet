// How well a group of frames sits about eye level. The eye weighs a picture by its area.
import ./geometry { Point, Rect, Span }

// Groups look calmer when they're wider than tall, so straying up or down counts this much more.
const upright_cost = 1.4

fn area(rect: Rect) -> F64 { F64(rect.x.size()) * F64(rect.y.size()) }

pub fn micrometers(length: F64) -> Int {
  length.round().to_int() else panic("a length on the wall")
}

pub fn distance(a: Point, b: Point, upright: F64 = 1.0) -> F64 {
  (F64(a.x - b.x).powi(2) + (upright * F64(a.y - b.y)).powi(2)).sqrt()
}

// A running center of area.
pub type Mass { area: F64, moment_x: F64, moment_y: F64 }

pub fn Mass.of(rects: [Rect]) -> Mass {
  var mass = Mass { area: 0.0, moment_x: 0.0, moment_y: 0.0 }
  for rect in rects { mass = mass.plus(rect) }
  mass
}

pub fn Mass.plus(self, rect: Rect) -> Mass {
  Mass {
    area: @area + area(rect),
    moment_x: @moment_x + area(rect) * F64(rect.x.middle()),
    moment_y: @moment_y + area(rect) * F64(rect.y.middle()),
  }
}

pub fn Mass.center(self) -> Point {
  Point { x: micrometers(@moment_x / @area), y: micrometers(@moment_y / @area) }
}

pub fn outline(rects: [Rect]) -> Rect {
  claim every rect in rects {
    result.x.low <= rect.x.low
      and rect.x.high <= result.x.high
      and result.y.low <= rect.y.low
      and rect.y.high <= result.y.high
  }

  claim any rect in rects { rect.x.low == result.x.low }
  claim any rect in rects { rect.x.high == result.x.high }
  claim any rect in rects { rect.y.low == result.y.low }
  claim any rect in rects { rect.y.high == result.y.high }

  var x = rects[0].x, y = rects[0].y
  for rect in rects {
    x = Span { low: min(x.low, rect.x.low), high: max(x.high, rect.x.high) }
    y = Span { low: min(y.low, rect.y.low), high: max(y.high, rect.y.high) }
  }

  Rect { x, y }
}

// The root mean square distance from the eye to every point of every picture.
fn scatter(rects: [Rect], eye: Point) -> F64 {
  moment = rects.sum(rect => {
    size = Point { x: rect.x.size(), y: rect.y.size() }
    own = distance(size, Point { x: 0, y: 0 }, upright_cost).powi(2) / 12.0
    area(rect) * (own + distance(rect.middle(), eye, upright_cost).powi(2))
  })

  (moment / Mass.of(rects).area).sqrt()
}

// Lower is better. The center of area counts most. The outline's middle catches a group that's
// lopsided though its areas cancel, and the scatter one that's balanced but straggles.
pub fn imbalance(rects: [Rect], eye: Point) -> Int {
  off_center = distance(Mass.of(rects).center(), eye)
  lopsided = distance(outline(rects).middle(), eye)
  micrometers(off_center + lopsided / 4.0 + scatter(rects, eye))
}
