test "lengths are read as decimals or fractions" {
  expect Units.imperial.read_length(each("16.5", "16 1/2", "16  8/16", "016.50")) == 419_100
  expect Units.imperial.read_length(each("3/4", ".75")) == 19_050
  expect Units.metric.read_length("40.5") == 405_000
  expect Units.metric.read_length("10000") == max_length
}

test "anything else is not a length" {
  text = each("", ".", "-1", "+1", "1e3", "1,5", "1.2.3", "1/0", "161/2", "1 2", "1.5 1/2", "2 in")
  expect Units.imperial.read_length(text) is none
}

test "numbers beyond the limits are refused" {
  expect Units.metric.read_length(each("10000.1", "9223372036854775807", "999999999999999999 1/2"))
    is none
  expect Units.metric.read_weight("1000.1") is none
}

test "lengths are shown as a tape measure has them" {
  expect Units.imperial.show(419_100) == "16 1/2 in"
  expect Units.imperial.show(4762) == "3/16 in"
  expect Units.imperial.show(inch - 1) == "1 in"
  expect Units.metric.show(405_499) == "40.5 cm"
  expect Units.metric.show(0) == "0 cm"
}

test "weights keep their unit" {
  expect Units.imperial.read_weight("2.5") == 1_133_980
  expect Units.imperial.show_weight(1_133_980) == "2.5 lb"
  expect Units.metric.show_weight(7 * kg) == "7 kg"
}

test "a weight that's shown reads back exactly, so no two look alike" (
  units: Units,
  weight: Weight,
) {
  expect units.read_weight(units.show_weight(weight).cut(' ').0) == weight
}

type Thousandths = Int where 0 <= it <= 999_999

test "a weight is shown as it was written" (units: Units, amount: Thousandths) {
  written = "{amount / 1000}.{(amount % 1000).zero_pad(3)}".without_trailing_zeros()
  weight = units.read_weight(written) else panic("a weight")
  expect units.show_weight(weight) == "{written} {units.weight_name}"
}

test "a length that's shown reads back to within half a tick" (units: Units, length: Length) {
  // Rounding up to a sixteenth can pass the limit.
  if length > max_length - mm { return }

  back = units.read_length(units.number(length)) else panic("what's shown can be read")
  expect (back - length).abs() <= if units is :imperial { 794 } else { 500 }
}
