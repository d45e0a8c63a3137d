// All the drawings of one plan, with the code that tells them from those of any other.
import xxh
import ./plan { Plan }
import ./preview
import ./sheets

pub data Drawings { preview: Text, sheets: List<Text> }

// The code comes from the drawings and not from the job, so it changes just when the paper does.
pub fn draw(plan: Plan) -> Drawings {
  claim any code: Text {
    result.preview == preview.draw(plan, code) and result.sheets == sheets.draw(plan, code)
  }

  with_code(plan, code_for(with_code(plan, "")))
}

fn with_code(plan: Plan, code: Str) -> Drawings {
  Drawings { preview: preview.draw(plan, code), sheets: sheets.draw(plan, code) }
}

// Six hex digits, which two plans share once in 16 million times.
fn code_for(uncoded: Drawings) -> Text {
  var hash = xxh.Xxh64.new()
  hash.add(uncoded.preview)
  for sheet in uncoded.sheets { hash.add(sheet) }
  Int(hash.digest() & 0xff_ffff).hex(6).upper_ascii()
}
