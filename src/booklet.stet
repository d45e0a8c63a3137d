// All of a plan's sheets in one HTML document, which a browser prints one to a page.

// The next run knows the document by this.
pub const beginning = """
  <!doctype html>
  <html lang="en">
  <head>
  <meta charset="utf-8">
  <title>Nail strips</title>
  """

// The paper's size is left to the printer, and these margins leave room for a sheet at full size on
// both Letter and A4. Breaks only come between sheets, so that no page is blank.
const opening = """
  {beginning}
  <style>
  @page \{ size: landscape; margin: 10mm }
  body \{ margin: 0 }
  svg \{ display: block; margin: 0 auto; break-inside: avoid }
  svg + svg \{ break-before: page }
  </style>
  </head>
  <body>

  """

const closing = "</body>\n</html>\n"

// Each sheet is a finished SVG drawing, whose names are escaped already, so it goes in unchanged.
pub fn bind(sheets: [Text]) -> Text {
  // Between its fixed ends, it has every sheet exactly once, in order, and nothing else.
  claim result.bytes == opening.bytes + sheets.flat_map(sheet => sheet.bytes) + closing.bytes

  opening + sheets.join("") + closing
}
