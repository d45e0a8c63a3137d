// How far a picture wire rises between its ends once it carries its frame.
//
// The slack alone gives a triangle, or a trapezoid over several hooks. The wire also stretches, by
// more the flatter it runs, so even one with no slack rises a long way.
import ./units { Length, Weight, kg, max_length }

// The pull that would double the wire's length if it stayed elastic, so 10 kg adds 0.25%.
const stiffness = 4000 * kg

// `length` is measured along the wire, and `span` straight across from one end to the other.
pub data Wire { length: Length, span: Length } where 0 < span <= length

// Whether the wire bears `weight` when it's lifted by `rise`, over hooks whose outer two are
// `spread` apart. It slides over the hooks, so its tension is the same all along.
fn Wire.bears(self, weight: Weight, spread: Length, rise: Int) -> Bool {
  // A slack wire holds nothing up: its path is as long as it is, to within a micrometer.
  spec is_hung = weight > 0 and spread < @span and 0 < rise <= max_length
  spec sloping = (F64(@span - spread) * F64(@span - spread) + 4.0 * F64(rise) * F64(rise)).sqrt()
  claim if result and is_hung { sloping + F64(spread) + 1.0 >= F64(@length) }

  run = F64(@span - spread) / 2.0
  leg = (run * run + F64(rise) * F64(rise)).sqrt()
  stretch = 2.0 * leg + F64(spread) - F64(@length)
  tension = F64(stiffness) * stretch / F64(@length)

  // Rounding costs far less than the micrometer, and a wire that's slack by more has no tension.
  prove if is_hung { 0.4 <= run <= 6e7 }
  prove if is_hung { 1.0 <= leg <= 2e8 }
  prove if is_hung { sloping + 0.25 >= 2.0 * leg }
  prove if is_hung and stretch <= -0.25 { tension <= -1.0 }
  prove if is_hung and tension <= -1.0 { 2.0 * tension * F64(rise) / leg < 0.5 }
  2.0 * tension * F64(rise) / leg >= F64(weight)
}

// The wire bears the load at this rise, and doesn't a micrometer lower.
pub spec fn Wire.settles_at(self, weight: Weight, spread: Int, rise: Int) -> Bool {
  0 <= spread < @span
    and 0 < rise <= max_length
    and @bears(weight, spread, rise)
    and (rise == 1 or not @bears(weight, spread, rise - 1))
}

// Returns how far above its ends the wire settles, or none if that's more than `most`.
pub fn Wire.rise(self, weight: Weight, spread: Length, most: Length) -> Length? {
  require spread < @span, weight > 0
  claim (result is none) == (most == 0 or not @bears(weight, spread, most))
  claim if result is some(rise) { rise <= most and @settles_at(weight, spread, rise) }

  if most == 0 or not @bears(weight, spread, most) { return none }

  var too_low = 0, enough: Int = most
  while enough - too_low > 1 {
    // The answer stays between a rise that is too low and one that bears the load.
    invariant 0 <= too_low < enough <= most and @bears(weight, spread, enough)
    invariant too_low == 0 or not @bears(weight, spread, too_low)

    middle = (too_low + enough) / 2
    if @bears(weight, spread, middle) { enough = middle } else { too_low = middle }
  }

  enough
}
