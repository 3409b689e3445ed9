// Words a cell, or any text from the page, as the report's lines and its problems both show them.
import unicode
import ./grid { Cell }
import ./layout { Extent }

pub fn name_of(cell: Cell) -> Text { "{address_of(cell)} {quote(cell.text)}" }

// Writes where a cell is, as in "R2 C3-4".
pub fn address_of(cell: Cell) -> Text { "R{numbers(cell.area.rows)} C{numbers(cell.area.columns)}" }

fn numbers(extent: Extent) -> Text {
  if extent.size() == 1 { "{extent.end}" } else { "{extent.start + 1}-{extent.end}" }
}

const max_quoted_chars = 80

pub fn quote(text: Str) -> Text { "\"{excerpt(text)}\"" }

// Makes text from the page safe to print. Long text is cut, since a header is repeated for each of
// its cells.
pub fn excerpt(text: Str) -> Text {
  var quoted = "", length = 0
  for char in text.chars {
    if length == max_quoted_chars { return quoted + "…" }
    if char is '"' | '\\' { quoted.push('\\') }
    if not unicode.is_default_ignorable(char) or not char.is_unsafe_to_print() {
      quoted.push_char(if char.is_unsafe_to_print() { '\u{fffd}' } else { char })
    }

    length += 1
  }

  quoted
}

expect quote("5\" \u{1b}[2J\u{200f}") == "\"5\\\" \u{fffd}[2J\""
expect quote("é".repeat(80)) == "\"{"é".repeat(80)}\""
expect quote("é".repeat(81)) == "\"{"é".repeat(80)}…\""
