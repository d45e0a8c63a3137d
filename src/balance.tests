import ./samples { at, cm }

fn square(x: Int, y: Int, side: Int) -> Rect {
  Rect.at(at(x - side / 2, y - side / 2), side * cm, side * cm)
}

fn score(rects: [Rect]) -> Int { imbalance(rects, at(0, 0)) }

test "a picture of twice the size pulls four times as hard" {
  rects = [square(0, 0, 20), square(50, 100, 10)]
  expect Mass.of(rects).center() == at(10, 20)
  expect outline(rects) == Rect.at(at(-10, -10), 65 * cm, 115 * cm)
}

test "the best place for one picture is at the eye" {
  expect score([square(0, 0, 20)])
    < score([each(square(1, 0, 20), square(-1, 0, 20), square(0, 1, 20), square(0, -1, 20))])
}

test "a close, level pair beats one that's wide, stacked or to one side" {
  worse = each(
    [square(-30, 0, 20), square(30, 0, 20)],
    [square(0, -12, 20), square(0, 12, 20)],
    [square(0, 0, 20), square(24, 0, 20)],
  )

  expect score([square(-12, 0, 20), square(12, 0, 20)]) < score(worse)
}

// By hand: the center is 50 cm off, and the scatter is the root of 30² + 56² + (20² + 28²) / 12.
test "the score of a known picture" {
  expect score([square(30, 40, 20)]) == 500_000 + 125_000 + 643_014
}
