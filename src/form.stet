// Reads the kinds of setting that all sections have: names, sizes, lengths and weights.
import ./sections { Mistake, Section }
import ./units { Length, Ruler, Weight }

// A section, with the ruler that its numbers are read by.
pub data Form { section: read Section, ruler: Ruler }

pub fn Form.mistake(self, message: Str) -> Mistake { Mistake { line: @section.line, message } }

pub fn Form.name(self) -> Text {
  if @section.name.is_empty() {
    fail @mistake("this {@section.kind} needs a name in its heading")
  }

  @section.name
}

pub fn Form.size(self) -> (Length, Length) {
  @section.get("size", "a width and a height above 0 and up to 100 m, like 16 x 20", text => {
    (across, up) = text.cut('x')
    width = try @ruler.length(across)
    height = try @ruler.length(try up)
    if width > 0 and height > 0 { (width, height) } else { none }
  })
}

fn Form.length_hint(self) -> Text {
  "a number of {@ruler.units.plural} up to 100 m, like 2.5 or 2 1/2"
}

pub fn Form.length(self, key: Str) -> Length {
  @section.get(key, @length_hint(), text => @ruler.length(text))
}

pub fn Form.length_or(self, key: Str, usual: Length) -> Length {
  if @section.has(key) { @length(key) } else { usual }
}

// A negative one is read too, so that it's refused like any other pin that leaves the wall.
pub fn Form.position(self, key: Str) -> Int {
  @section.get(key, @length_hint(), text => {
    distance = Int(try @ruler.length(text.trim_prefix("-")))
    if text.starts_with("-") { -distance } else { distance }
  })
}

pub fn Form.weight(self, key: Str) -> Weight {
  @section.get(
    key,
    "a number of {@ruler.units.weight_name} up to 1,000 kg",
    text => @ruler.units.read_weight(text),
  )
}
