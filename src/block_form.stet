// Reads a set's shape and any block's pin, and words the mistake in a pin that's too close.
import ./block { Block, Pin }
import ./form { Form }
import ./job { Frame, Wall }
import ./pins
import ./rows { Level, RowSize, Shape }
import ./sections { Mistake }
import ./units { Length }

pub fn read_set(form: Form, frames: [Frame], gap: Length) -> Block {
  form.section.allow_only(["per row", "align", "left", "top"])
  name = form.name()
  if frames.is_empty() {
    fail form.mistake("[set {name}] has no frames: add set = {name} to one")
  }

  var shape = Shape { per_row: frames.size, level: :middle, gap }
  if form.section.has("per row") {
    shape.per_row =
      form.section.get("per row", "a whole number from 1", text => RowSize.of(try text.to_int()))
  }

  if form.section.has("align") {
    shape.level = form.section.get("align", "top, middle or bottom", text => Level.from_name(text))
  }

  Block.of_set(name, frames, shape, read_pin(form))
}

pub fn read_pin(form: Form) -> Pin? {
  match (form.section.has("left"), form.section.has("top")) {
    (false, false) => none
    (true, false) => fail form.section.mistake("left", "needs \"top\" too, to pin {form.name()}")
    (false, true) => fail form.section.mistake("top", "needs \"left\" too, to pin {form.name()}")
    (true, true) => Pin { left: form.position("left"), top: form.position("top") }
  }
}

pub fn pin_mistake(form: Form, block: Block, wall: Wall, earlier: [Block]) -> Mistake? {
  clash = try pins.find_clash(wall, block, earlier)
  form.section.mistake(
    if clash.axis is :x { "left" } else { "top" },
    "pins {block.title()} over or too close to {clash.name}: leave {form.ruler.units.show(clash.margin)} or more",
  )
}
