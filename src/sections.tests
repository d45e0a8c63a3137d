fn mistake_in(text: Str) -> Text {
  _ = parse(text) catch mistake { return mistake.text() }
  "no mistake"
}

test "settings belong to the heading above them" {
  sections =
    parse("\u{feff}# Hall\r\n[Wall]\r\n\r\n[frame  Pier #2 ]\r\n\tHook  Length = 3 # big\r\n")
  expect sections.map(section => "{section.kind}/{section.name}") == ["wall/", "frame/Pier #2"]
  expect not sections[0].has("hook length")
  expect sections[1].get("hook length", "a number", text => text.to_int()) == 3
}

test "a pasted no-break space is a space, at the ends of a line too" {
  sections = parse("\u{a0}# Hall\n\u{a0}[frame\u{a0}Pier]\u{a0}\n\u{a0}drop = 3\u{a0}")
  expect sections.map(section => "{section.kind}/{section.name}") == ["frame/Pier"]
  expect sections[0].get("drop", "a number", text => text.to_int()) == 3
}

test "a mistake in the syntax names its line" {
  expect mistake_in("gap = 2") == "line 1: expected a heading, such as [wall]"
  expect mistake_in("\n[wall") == "line 2: a heading ends with ]"
  expect mistake_in("[wall]\ngap 2") == "line 2: expected a setting, such as gap = 2"
  expect mistake_in("[wall]\ngap = 2\nGap = 3") == `line 3: "gap" is given twice`
  expect mistake_in("[frame \u{1b}c]") == "line 1: there's a control character here"
}

test "a missing, malformed or unknown setting is refused" {
  sections = parse("[wall]\ngap = wide")
  expect sections[0].get("size", "a number", text => text.to_int()) fails Mistake {
    line: 1,
    message: `"size" is missing from this wall`,
  }

  expect sections[0].get("gap", "a number", text => text.to_int()) fails Mistake {
    line: 2,
    message: `"gap" has to be a number`,
  }

  expect sections[0].allow_only(["size", "studs"]) fails Mistake {
    line: 2,
    message: `"gap" isn't one of: size, studs`,
  }
}
