// Lengths and weights as people write them. Inside the program a length is a whole number of
// micrometers and a weight a whole number of milligrams, so gaps are compared exactly.

pub const mm = 1000
pub const inch = 25_400
pub const kg = 1_000_000

// These limits are far beyond any room, and keep the arithmetic from overflowing.
pub const max_length = 100_000 * mm
pub const max_weight = 1000 * kg

pub type Length = Int where 0 <= it <= max_length
pub type Weight = Int where 0 <= it <= max_weight

// `round_length` is a step that's easy to find on a tape measure.
pub table Units | plural: Str | length_name: Str | weight_name: Str | length: Int | weight: Int
    | round_length: Int {
  imperial | "inches" | "in" | "lb" | inch    | 453_592 | inch / 2
  metric   | "cm"     | "cm" | "kg" | 10 * mm | kg      | 10 * mm
}

pub fn Units.read_length(self, text: Str, rounding: Round = :half_up) -> Length? {
  Length.of(try read_scaled(text, @length, rounding))
}

pub fn Units.read_weight(self, text: Str) -> Weight? {
  Weight.of(try read_scaled(text, @weight, :half_up))
}

// Reads "16", "16.5", "1/2" or "16 1/2", and returns it times `scale`, rounded to a whole number.
fn read_scaled(text: Str, scale: Int, rounding: Round) -> Int? {
  words = text.words().list()
  match words {
    [number] => if number.has('/') {
      read_fraction(number, scale, rounding)
    } else {
      read_decimal(number, scale, rounding)
    }
    [whole, fraction] => {
      scaled = try (try read_digits(whole)).checked_mul(scale)
      scaled.checked_add(try read_fraction(fraction, scale, rounding))
    }
    else => none
  }
}

fn read_digits(text: Str) -> Int? { Int.of(try text.parse_digits(10)) }

fn read_fraction(text: Str, scale: Int, rounding: Round) -> Int? {
  (above, below) = text.cut('/')
  numerator = try read_digits(above)
  denominator = try read_digits(try below)

  // "161/2" is a slip for "16 1/2", and not a way to write 80.5.
  if numerator >= denominator { return none }
  numerator.mul_div(scale, denominator, rounding)
}

fn read_decimal(text: Str, scale: Int, rounding: Round) -> Int? {
  (whole, after_point) = text.cut('.')
  places = after_point else ""
  digits = try read_digits("{whole}{places}")
  digits.mul_div(scale, try Int(10).checked_pow(places.size), rounding)
}

// Writes a length to the nearest sixteenth of an inch or millimeter, without its unit.
pub fn Units.number(self, length: Int) -> Text {
  require length >= 0

  match self {
    :imperial => mixed_fraction((length * 16 + inch / 2) / inch)
    :metric => tenths((length + mm / 2) / mm)
  }
}

pub fn Units.show(self, length: Int) -> Text { "{@number(length)} {@length_name}" }

type Millionths = Decimal(6)

// Writes a weight in the fewest places that mean it exactly, so two that differ never look alike.
pub fn Units.show_weight(self, weight: Weight) -> Text {
  exact = Millionths.from_ratio(weight, @weight, :half_up) else panic("a weight within the limit")
  for places in 0..=Millionths.places {
    rounded = exact.round(places, :half_up) else panic("a weight within the limit")
    number = rounded.text().without_trailing_zeros()
    if @read_weight(number) == weight { return "{number} {@weight_name}" }
  }

  panic("a millionth of either unit is at most a milligram")
}

fn mixed_fraction(sixteenths: Int) -> Text {
  whole = sixteenths / 16
  rest = sixteenths % 16
  if rest == 0 { return "{whole}" }

  common = rest.gcd(16)
  fraction = "{rest / common}/{16 / common}"
  if whole == 0 { fraction } else { "{whole} {fraction}" }
}

fn tenths(count: Int) -> Text {
  if count % 10 == 0 { "{count / 10}" } else { "{count / 10}.{count % 10}" }
}

// How a job's lengths are read: the units that they're in, and which way they're rounded.
pub data Ruler { units: Units, rounding: Round }

pub fn Ruler.length(self, text: Str) -> Length? { @units.read_length(text, @rounding) }
