// Reads a frame and its hanger, and refuses one that can't hang with its nails hidden.
import ./form { Form }
import ./job { Frame, Hanger, HookCount, nail_cover }
import ./sections { Mistake }
import ./units { Length, Weight, mm }
import ./wire { Wire }

pub fn read_frame(form: Form) -> Frame {
  claim if succeeds { result.name == form.section.name }

  form.section.allow_only([
    "size", "weight", "drop", "hooks", "hook spacing", "hook length", "wire length", "wire span",
    "set", "left", "top",
  ])
  if form.section.has("set")
      and ["left", "top"].first_where(key => form.section.has(key)) is some(key) {
    fail form.section.mistake(key, "can't pin {form.name()}, which is in a set: pin the whole set")
  }

  (width, height) = form.size()
  if min(width, height) < 2 * nail_cover { fail nail_shows(form, "size", "is too small") }

  weight = form.weight("weight")
  if weight == 0 { fail form.section.mistake("weight", "has to be more than 0") }

  (hooks, spacing) = read_hooks(form)
  spread = (hooks - 1) * spacing
  if spread > width - 2 * nail_cover {
    fail nail_shows(form, "hook spacing", "puts hooks outside the frame, or too near its sides")
  }

  drop = form.length("drop")
  if drop < nail_cover { fail nail_shows(form, "drop", "is too small") }
  if drop >= height {
    fail form.section.mistake(
      "drop",
      "has to be less than the frame's height, or the hanger or the nail would show",
    )
  }

  hook_length = form.length_or("hook length", 0)
  if hook_length > drop - nail_cover {
    fail nail_shows(form, "hook length", "would put the nail above the frame, or too near its top")
  }

  hanger = Hanger { hooks, spacing, drop, wire: read_wire(form, width, spread), hook_length }
  name = form.name()
  Frame.of(name, width, height, weight, hanger) catch shows {
    fail match shows {
      :above if could_shorten_wire(hanger, weight) => nail_shows(
        form,
        "wire length",
        "lets the wire rise too far (shorten it, or fix its ends lower)",
      )
      :above => nail_shows(form, "drop", "is too small, even for a wire with no slack")
      :below => nail_shows(form, "drop", "is too near the frame's bottom")
    }
  }
}

// Whether the nails would be low enough if the wire had no slack.
fn could_shorten_wire(hanger: Hanger, weight: Weight) -> Bool {
  wire = hanger.wire else return false
  taut = Wire { length: wire.span, span: wire.span }
  taut.rise(weight, hanger.spread(), hanger.drop - hanger.hook_length - nail_cover) is not none
}

fn nail_shows(form: Form, key: Str, problem: Str) -> Mistake {
  form.section.mistake(
    key,
    "{problem}: the nail would show unless it's {nail_cover / mm} mm inside each edge",
  )
}

fn read_hooks(form: Form) -> (HookCount, Length) {
  hooks = if form.section.has("hooks") {
    form.section.get("hooks", "a count from 1 to 10", text => HookCount.of(try text.to_int()))
  } else {
    1
  }

  if hooks == 1 {
    if form.section.has("hook spacing") {
      fail form.section.mistake("hook spacing", "needs hooks = 2 or more")
    }

    return (hooks, 0)
  }

  spacing = form.length("hook spacing")
  if spacing == 0 {
    fail form.section.mistake("hook spacing", "has to be more than 0")
  }

  (hooks, spacing)
}

fn read_wire(form: Form, frame_width: Length, spread: Int) -> Wire? {
  if not form.section.has("wire length") and not form.section.has("wire span") { return none }

  length = form.length("wire length")
  span = form.length("wire span")
  if span > frame_width {
    fail form.section.mistake("wire span", "is wider than the frame")
  }

  if span <= spread {
    fail form.section.mistake("wire span", "has to reach past the hooks")
  }

  if length < span {
    fail form.section.mistake("wire length", "is shorter than the wire's span")
  }

  Wire { length, span }
}
