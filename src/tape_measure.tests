// Reads printed lengths without the program's own code, so that a slip there can't cancel out.
import ./units { Units }

// Turns a number such as "16 1/2" or "40.5" into micrometers.
pub fn measure(number: Str, units: Units) -> Int {
  var amount = 0.0
  for word in number.words() {
    (above, below) = word.cut('/')
    amount += decimal(above) / decimal(below else "1")
  }

  unit = match units {
    :imperial => 25_400.0
    :metric => 10_000.0
  }

  (amount * unit).round().to_int() else panic("a finite length")
}

// The same for a length that names its unit, such as "16 1/2 in".
pub fn measure_with_unit(length: Str) -> Int {
  if length.strip_suffix(" in") is some(number) { return measure(number, :imperial) }
  measure(length.strip_suffix(" cm") else panic("a unit"), :metric)
}

fn decimal(text: Str) -> F64 { text.to_float() else panic("a number") }
