import ./units { mm }

fn rise_of(length_mm: Int, span_mm: Int, weight: Weight, spread_mm: Int = 0) -> Int {
  wire = Wire { length: length_mm * mm, span: span_mm * mm }
  wire.rise(weight, spread_mm * mm, max_length) else panic("no wire rises that far")
}

test "with next to no load, the slack makes a 3-4-5 triangle" {
  expect (rise_of(500, 400, 1) - 150 * mm).abs() <= 1
  expect (rise_of(700, 600, 1, spread_mm: 200) - 150 * mm).abs() <= 1
}

// By hand: the tension is 10 kg / (2 * 3/5) = 8.33 kg, which lengthens each 250 mm leg by 0.52 mm,
// and that lifts the peak by 0.52 * 5/3 = 0.87 mm.
test "a load stretches the wire" { expect (rise_of(500, 400, 10 * kg) - 150_865).abs() <= 5 }

// The textbook figure for a taut line is half its span times the cube root of load over stiffness.
test "a wire with no slack still rises" {
  expect (rise_of(500, 500, 4 * kg) - 25 * mm).abs() <= mm / 10
}

test "a rise past the most that's allowed is refused" {
  wire = Wire { length: 500 * mm, span: 400 * mm }
  expect wire.rise(10 * kg, 0, each(0, 150 * mm)) is none
  expect wire.rise(10 * kg, 0, 151 * mm) is not none
}

type Millimeters = Int where 1 <= it <= 2000
type Kilograms = Int where 1 <= it <= 50

// A hanging frame settles where its height energy and the wire's spring energy add up to least.
// That's another route to the answer than the code's balance of forces.
fn energy(length: Int, span: Int, spread: Int, kilograms: Int, rise: F64) -> F64 {
  path = F64(spread) + (F64(span - spread).powi(2) + 4.0 * rise.powi(2)).sqrt()
  stretch = max(path - F64(length), 0.0)
  4000.0 * stretch.powi(2) / (2.0 * F64(length)) - F64(kilograms) * rise
}

test "the frame settles where its energy is least" (
  beside_hooks: Millimeters,
  spread: Millimeters?,
  slack: Millimeters?,
  kilograms: Kilograms,
) {
  between = spread else 0
  span = between + beside_hooks
  length = span + (slack else 0)
  rise = F64(rise_of(length, span, kilograms * kg, between)) / F64(mm)
  expect energy(length, span, between, kilograms, rise)
    < energy(length, span, between, kilograms, rise + each(-0.01, 0.01))
}
