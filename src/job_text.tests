// Sections of a job file for the other tests. Each ends its last line, so they can be joined.

// Either wall takes five lines.
pub fn wall_in_inches(size: Str = "120 x 96", gap: Str = "2") -> Text {
  "[wall]\nunits = in\nsize = {size}\ngap = {gap}\nweight limit = 15\n"
}

pub fn wall_in_cm(size: Str = "300 x 250") -> Text {
  "[wall]\nunits = cm\nsize = {size}\ngap = 5\nweight limit = 7\n"
}

pub fn light_frame(name: Str, size: Str, more: Str = "") -> Text {
  "[frame {name}]\nsize = {size}\nweight = 5\ndrop = 2\n{more}\n"
}

pub fn furniture(name: Str, left: Int, bottom: Int, size: Str) -> Text {
  "[obstacle {name}]\nleft = {left}\nbottom = {bottom}\nsize = {size}\n"
}

// A whole job, whose plan has one nail on one sheet.
pub const lighthouse = wall_in_inches() + light_frame("Lighthouse", "16 x 20")

// A whole job of 16 lines, whose plan has a stud and an anchor on two sheets.
pub const hall = wall_in_cm("300 x 240") + """
  eye level = 150
  studs = 130

  [frame Pier]
  size = 50 x 60
  weight = 10
  drop = 20
  hooks = 2
  hook spacing = 38
  wire span = 46
  wire length = 48

  """
