// The job file's syntax: headings such as "[frame Harbor]", each with "name = value" lines below.
import unicode

pub data Mistake { line: Int?, message: Text }

pub Mistake is Shown {
  fn text(self) -> Text {
    if @line is some(line) { "line {line}: {@message}" } else { @message }
  }
}

data Setting { line: Int, value: Text, with_comment: Text }

pub type Section {
  pub readonly line: Int,
  pub readonly kind: Text,
  pub readonly name: Text,
  settings: Map<Text, Setting>,
}

pub fn parse(text: Str) -> List<Section> {
  var sections = List<Section>()
  for index, raw in text.trim_prefix("\u{feff}").lines() {
    line = index + 1
    content = unicode.trim(raw).replace("\t", " ").replace("\u{a0}", " ")
    if content.is_blank() or content.starts_with("#") { continue }
    if content.chars.any(c => c.is_unsafe_to_print()) {
      fail Mistake { line, message: "there's a control character here" }
    }

    if content.strip_prefix("[") is some(rest) {
      heading = rest.strip_suffix("]") else fail Mistake { line, message: "a heading ends with ]" }
      (kind, name) = heading.trim().cut(' ')
      sections.push(Section {
        line,
        kind: kind.lower_ascii(),
        name: (name else "").trim(),
        settings: Map(),
      })
    } else {
      edit section = sections.last()
        else fail Mistake { line, message: "expected a heading, such as [wall]" }
      section.add(line, content)
    }
  }

  sections
}

fn Section.add(edit self, line: Int, content: Str) {
  (before, some(after)) = content.cut('=')
    else fail Mistake { line, message: "expected a setting, such as gap = 2" }
  key = before.lower_ascii().words().list().join(" ")
  if @settings.has(key) { fail Mistake { line, message: "\"{key}\" is given twice" } }
  @settings[key] = Setting { line, value: after.cut('#').0.trim(), with_comment: after.trim() }
}

// A misspelled setting would otherwise take its default, and move a nail without a word.
pub fn Section.allow_only(self, keys: [Str]) {
  for key, _ in @settings {
    if not keys.has(key) { fail @mistake(key, "isn't one of: {keys.join(", ")}") }
  }
}

pub fn Section.has(self, key: Str) -> Bool { @settings.has(key) }

// Whether the setting is exactly `name`, before any comment. A name may have a # of its own.
pub fn Section.says(self, key: Str, name: Str) -> Bool {
  setting = @settings.get(key) else return false
  setting.with_comment.strip_prefix(name) is some(rest) and rest.cut('#').0.trim().is_empty()
}

// A mistake in one setting, which is reported at the heading if the setting is missing.
pub fn Section.mistake(self, key: Str, problem: Str) -> Mistake {
  Mistake { line: @settings.get(key)?.line else @line, message: "\"{key}\" {problem}" }
}

// `expected` describes the values that `parse_value` accepts.
pub fn Section.get<T: Owned>(self, key: Str, expected: Str, parse_value: fn(Str) -> T?) -> T {
  setting = @settings.get(key) else fail @mistake(key, "is missing from this {@kind}")
  parse_value(setting.value) else fail @mistake(key, "has to be {expected}")
}
