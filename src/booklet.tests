import html
import ./job { Job }
import ./plan
import ./samples { bare_wall, frame, loose }
import ./sheets
import ./svg_reading { pages }

fn sheets_for(name: Str) -> List<Text> {
  blocks = loose([frame(40, 30, name: name), frame(50, 30, 9)])
  made = plan.make(Job { units: :metric, wall: bare_wall(300, 240), blocks }, 1, 1)
  sheets.draw(made else panic("there's room"), "DDDDDD")
}

test "the pages are the sheets, in order" {
  drawn = sheets_for("Pier")
  count = each(1..=drawn.size)
  expect drawn.size > 1 and pages(bind(drawn[..count])) == drawn[..count]
}

const plain_tags = [
  "html", "head", "meta", "title", "style", "body", "svg", "rect", "line", "text", "g", "circle",
  "path",
]

test "read as HTML, a name is only text, and nothing is run or fetched" {
  name = each("Salt & <Sea>", "</svg><script>", "<img src=x>", "<!--", "&amp;", "Café 山")
  document = bind(sheets_for(name))
  tokens = html.tokens(document)
  expect tokens.count(token => token is :text(words) and words.ends_with(" {name}")) == 1
  expect tokens.any(token => token is :start(tag) and tag.get("charset") == "utf-8")
  expect not document.contains("url(") and not document.contains("@import")
  for token in tokens {
    if token is :start(tag) { expect plain_tags.has(tag.name) }
  }
}
