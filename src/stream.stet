// The tags and text of a page. Nothing can be proved about the Python that finds them, so its
// answer is checked against the page here, and only this module can make a Stream.
import ./tokenizer { Event, Position, Token, Tokenizer }

pub type Stream { pub readonly tokens: List<Token> }

pub type StreamError = parser_failed(Text) | no_answer | mismatch(Position)

pub StreamError is Shown {
  fn text(self) -> Text {
    match self {
      :parser_failed(message) => "Python's HTML parser failed: {message}"
      :no_answer => "Python's HTML parser didn't finish"
      :mismatch(at) => "what Python's HTML parser reported at {at} doesn't match the page"
    }
  }
}

// Valid UTF-8 is taken as that whatever the page declares, since saving a page often converts it.
fn decode(source: [u8]) -> Text {
  if source.utf8() is some(text) { return text.trim_prefix("\u{feff}") }
  match take Tokenizer.decode(source) {
    :ok(text) => text
    :failed(e) => fail StreamError.parser_failed(e.message)
    :timed_out | :canceled | :malformed => fail StreamError.no_answer
  }
}

pub fn Stream.read(source: [u8]) -> Stream {
  // html.parser counts lines by LF alone.
  page = decode(source).replace("\r\n", "\n").replace("\r", "\n")
  tokens = match take Tokenizer.tokenize(page) {
    :ok(found) => found
    :failed(e) => fail StreamError.parser_failed(e.message)
    :timed_out | :canceled | :malformed => fail StreamError.no_answer
  }

  if first_mismatch(page, tokens) is some(at) { fail StreamError.mismatch(at) }
  Stream { tokens }
}

// Each token has to come after the one before, at a place that the page has, and each tag has to be
// written there.
fn first_mismatch(page: Str, tokens: [Token]) -> Position? {
  var offset = 0, here = Position { line: 1, column: 1 }
  for index, token in tokens {
    if index > 0 and token.at == here { return token.at }
    while here < token.at {
      (char, size) = page.bytes.decode_char(offset) else return token.at
      offset += size
      here = if char == '\n' {
        Position { line: here.line + 1, column: 1 }
      } else {
        Position { ..here, column: here.column + 1 }
      }
    }

    if here != token.at or not begins_with(page.bytes[offset..], token.event) { return token.at }
  }

  none
}

fn begins_with(source: [u8], event: Event) -> Bool {
  match event {
    :start(tag) => source.strip_prefix("<") is some(rest) and begins_with_name(rest, tag.name)
    :end(name) =>
      source.strip_prefix("</") is some(rest) and begins_with_name(rest.trim_start(), name)
    :text(_) => not source.is_empty()
  }
}

const name_ends = ascii_set(" \t\n\u{c}/>")

fn begins_with_name(source: [u8], name: Str) -> Bool {
  written = source[..source.find_in(name_ends) else source.size]

  // Python trims and lowercases other characters by rules of its own. No HTML element has any.
  written.any(byte => byte is not '!'..='~') or written.lower_ascii() == name.bytes
}
