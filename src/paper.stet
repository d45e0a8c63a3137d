// What the drawings share. Their coordinates are millimeters of paper, from the top left.
import markup
import unicode
import ./geometry { Span }
import ./plan { Fixing }
import ./units { mm }

// This fits inside a printer's margins on both Letter and A4, turned sideways.
pub const page_width = 255 * mm
pub const page_height = 185 * mm

pub const margin = 3 * mm

// Writes micrometers as millimeters.
pub fn size(length: Int) -> Text { Decimal3.units(length).text().without_trailing_zeros() }

type Decimal3 = Decimal(3)

// The next run knows a drawing by its first line and its title's first word (folder.beginning_of).
pub fn page(title: Str, body: [Html]) -> Text {
  width = size(page_width)
  height = size(page_height)
  document: Html = """
    <svg xmlns="http://www.w3.org/2000/svg" width="{width}mm" height="{height}mm" viewBox="0 0 {width} {height}" font-family="Helvetica, Arial, sans-serif">
    <title>{title}</title>
    <rect width="{width}" height="{height}" fill="white"/>
    {body}</svg>

    """
  document.xml()
}

// A box on the page, in micrometers.
pub data Area { left: Int, top: Int, width: Int, height: Int }

pub fn Area.inset(self, by: Int) -> Area {
  Area { left: @left + by, top: @top + by, width: @width - 2 * by, height: @height - 2 * by }
}

// How much paper the two share.
pub fn Area.overlap(self, other: Area) -> Int {
  Span.starting(@left, @width).overlap(Span.starting(other.left, other.width))
    * Span.starting(@top, @height).overlap(Span.starting(other.top, other.height))
}

pub data Pen { color: Str, width: Int = mm / 5, dashes: Str = "none" }

pub fn box(area: Area, fill: Str, pen: Pen = Pen { color: "none" }) -> Html {
  """
    <rect x="{size(area.left)}" y="{size(area.top)}" width="{size(area.width)}" height="{size(area.height)}" fill="{fill}" stroke="{pen.color}" stroke-width="{size(pen.width)}" stroke-dasharray="{pen.dashes}"/>

    """
}

pub fn line(from: (Int, Int), to: (Int, Int), pen: Pen) -> Html {
  """
    <line x1="{size(from.0)}" y1="{size(from.1)}" x2="{size(to.0)}" y2="{size(to.1)}" stroke="{pen.color}" stroke-width="{size(pen.width)}" stroke-dasharray="{pen.dashes}"/>

    """
}

pub type Align = start | middle | end

pub const ink = "#22252a"

pub fn label(
  text: Str,
  at: (Int, Int),
  height: Int,
  align: Align = :start,
  color: Str = ink,
) -> Html {
  """
    <text x="{size(at.0)}" y="{size(at.1)}" font-size="{size(height)}" text-anchor="{align.name}" fill="{color}">{text}</text>

    """
}

// A label that reads upward from `at`.
pub fn turned_label(text: Str, at: (Int, Int), height: Int) -> Html {
  (x, y) = (size(at.0), size(at.1))
  """
    <text x="{x}" y="{y}" font-size="{size(height)}" text-anchor="start" fill="{ink}" transform="rotate(-90 {x} {y})">{text}</text>

    """
}

// How wide a character can be in the page's fonts, as a percentage of its height.
fn char_room(c: Char) -> Int {
  match c {
    ' ' | '.' | ',' | '-' | 'f' | 'i' | 'j' | 'l' | 'r' | 't' | 'I' => 34
    'm' | 'w' | 'M' | 'W' => 95
    '#' | '0'..='9' | 'a'..='z' => 56
    'A'..='Z' => 78
    else => [0, 102, 130][unicode.char_width(c)]
  }
}

// The width that's enough for a text, in letters of this height.
pub fn room_for(text: Str, height: Int) -> Int {
  (text.char_list().sum(c => char_room(c)) * height).ceil_div(100)
}

// Shortens a text until it fits this width, in letters of this height.
pub fn shorten(text: Str, width: Int, height: Int) -> Text {
  if room_for(text, height) <= width { return text }

  var kept = ""
  for letter in unicode.graphemes(text) {
    if room_for("{kept}{letter}…", height) > width { break }
    kept.add(letter)
  }

  "{kept}…"
}

pub table color(fixing: Fixing) -> Str {
  :nail   => "#22252a"
  :stud   => "#17703a"
  :anchor => "#c4261d"
}

// The paper that a nail's mark takes up, with its arms and the width of its lines.
pub fn mark_area(at: (Int, Int), radius: Int) -> Area {
  reach = radius * 3 / 2 + mark_line_width(radius)
  Area { left: at.0 - reach, top: at.1 - reach, width: 2 * reach, height: 2 * reach }
}

fn mark_line_width(radius: Int) -> Int { mm / 8 + radius / 16 }

// A cross for the nail. Its ring differs in shape as well as color, for printers that have none.
pub fn nail_mark(at: (Int, Int), radius: Int, fixing: Fixing) -> Html {
  r = size(radius)
  arm = size(radius * 3 / 2)
  across = size(radius * 2)
  ring: Html = match fixing {
    :nail => "<circle r='{r}'/>"
    :stud => "<rect x='-{r}' y='-{r}' width='{across}' height='{across}'/>"
    :anchor => "<path d='M-{arm} 0L0 -{arm}L{arm} 0L0 {arm}Z'/>"
  }

  """
    <g transform="translate({size(at.0)} {size(at.1)})" fill="white" stroke="{color(fixing)}" stroke-width="{size(mark_line_width(radius))}">{ring}<path d="M-{arm} 0H{arm}M0 -{arm}V{arm}"/></g>

    """
}
