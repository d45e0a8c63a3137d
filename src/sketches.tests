// Generated jobs, as the photographer would write them down. What they measure is worked out here
// without the program's code. Lengths are in ticks of 1/8 inch or 3 mm, and weights in steps of
// half a pound or a quarter of a kilogram, so that a sketch suits either of the units.
import ./units { Units }

type Small = Int where 0 <= it <= 12
type Cover = Int where 1 <= it <= 12  // With less than a tick, a nail would show.
type Side = Int where 50 <= it <= 200
type Place = Int where 300 <= it <= 800
type Load = Int where 1 <= it <= 60
type Hooks = Int where 1 <= it <= 4
type Prints = List<Print> where 1 <= it.size <= 6

// The wall is roomy, and has a stud every 128 ticks.
pub data Sketch {
  prints: Prints,
  gap: Small,
  weight_limit: Load,
  stud: Place?,
  eye: (Place, Place),
  switch: (Place, Place),
}

pub data Print {
  width: Side,
  below_hanger: Side,  // from its hooks, or its wire's ends, down to its bottom
  above_nail: Cover,   // about how far below its top the nails go
  weight: Load,
  hooks: Hooks,
  hook_length: Small,
  slack: Small?,  // none if there's no wire
}

pub const wall_size = (1600, 1000)
pub const switch_size = (24, 36)
pub const stud_spacing = 128

// A tick in micrometers.
pub table tick(units: Units) -> Int {
  :imperial => 3175
  :metric   => 3000
}

// A step of weight in milligrams.
pub table weight_step(units: Units) -> Int {
  :imperial => 226_796
  :metric   => 250_000
}

pub fn print_name(index: Int) -> Text { "Print {"ABCDEF"[index..index + 1]}" }

pub fn Print.spacing(self) -> Int {
  if @hooks == 1 { 0 } else { @width / (@hooks + 1) }
}

pub fn Print.span(self) -> Int { @width - 7 }

// There's room for the wire to rise in either of the units.
pub fn Print.drop(self) -> Int {
  (@rise(:metric).ceil().to_int() else panic("a finite rise")) + @hook_length + @above_nail
}

pub fn Print.height(self) -> Int { @drop() + @below_hanger }

// A frame settles where its height energy and its wire's spring energy add up to least. That's
// another route to the wire's rise than the program's balance of forces.
pub fn Print.rise(self, units: Units) -> F64 {
  slack = @slack else return 0.0
  var low = 0.0, high = F64(@width)
  while high - low > 1e-6 {
    third = (high - low) / 3.0
    if @energy(units, slack, low + third) < @energy(units, slack, high - third) {
      high -= third
    } else {
      low += third
    }
  }

  low
}

fn Print.energy(self, units: Units, slack: Int, rise: F64) -> F64 {
  kilograms = F64(@weight * weight_step(units)) / 1e6
  at_rest = F64(@span() + slack)
  level = (@hooks - 1) * @spacing()
  path = F64(level) + (F64(@span() - level).powi(2) + 4.0 * rise.powi(2)).sqrt()
  4000.0 * max(path - at_rest, 0.0).powi(2) / (2.0 * at_rest) - kilograms * rise
}

pub fn Sketch.job_file(self, units: Units, size: (Int, Int) = wall_size) -> Text {
  var text = """
    [wall]
    units = {if units is :imperial { "in" } else { "cm" }}
    size = {length(size.0, units)} x {length(size.1, units)}
    center = {length(@eye.0, units)}
    eye level = {length(@eye.1, units)}
    gap = {length(@gap, units)}
    weight limit = {weight(@weight_limit, units)}

    """
  if @stud is some(stud) {
    text.add("studs = {length(stud, units)} every {length(stud_spacing, units)}\n")
  }

  for index, print in @prints { text.add(print.section(print_name(index), units)) }
  text + """
    [obstacle Switch]
    left = {length(@switch.0, units)}
    bottom = {length(@switch.1, units)}
    size = {length(switch_size.0, units)} x {length(switch_size.1, units)}
    """
}

fn Print.section(self, name: Str, units: Units) -> Text {
  var text = """
    [frame {name}]
    size = {length(@width, units)} x {length(@height(), units)}
    weight = {weight(@weight, units)}
    drop = {length(@drop(), units)}

    """
  if @hooks > 1 {
    text.add("hooks = {@hooks}\nhook spacing = {length(@spacing(), units)}\n")
  }

  if @hook_length > 0 { text.add("hook length = {length(@hook_length, units)}\n") }
  if @slack is some(slack) {
    text.add("wire span = {length(@span(), units)}\n")
    text.add("wire length = {length(@span() + slack, units)}\n")
  }

  text
}

pub fn length(ticks: Int, units: Units) -> Text {
  match units {
    :imperial => "{ticks / 8} {ticks % 8}/8"
    :metric => "{ticks * 3 / 10}.{ticks * 3 % 10}"
  }
}

pub fn inches(sixteenths: Int) -> Text { "{sixteenths / 16} {sixteenths % 16}/16" }

fn weight(steps: Int, units: Units) -> Text {
  match units {
    :imperial => "{steps / 2}.{steps % 2 * 5}"
    :metric => "{steps / 4} {steps % 4}/4"
  }
}
