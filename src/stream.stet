// The tags and text of a page. Nothing can be proved about the Python that finds them, so its
// answer is checked against the page here, and only this module can make a Stream.
import scan
import ./markup { name_ends }
import ./tokenizer { Event, Position, Token, Tokenizer }

pub type Stream { pub readonly tokens: List<Token> }

pub type StreamError = parser_failed(Text) | no_answer | mismatch(Position)

pub StreamError is Shown {
  fn text(self) -> Text {
    match self {
      :parser_failed(message) => "Python's HTML parser failed: {message}"
      :no_answer => "Python's HTML parser didn't finish"
      :mismatch(at) => "what Python's HTML parser reported at {at} doesn't match the page"
    }
  }
}

// Valid UTF-8 is taken as that whatever the page declares, since saving a page often converts it.
fn decode(source: [u8]) -> Text {
  if source.utf8() is some(text) { return text.trim_prefix("\u{feff}") }
  match take Tokenizer.decode(source) {
    :ok(text) => text
    :failed(e) => fail StreamError.parser_failed(e.message)
    :timed_out | :canceled | :malformed => fail StreamError.no_answer
  }
}

pub fn Stream.read(source: [u8]) -> Stream {
  // html.parser counts lines by LF alone.
  page = decode(source).replace("\r\n", "\n").replace("\r", "\n")
  tokens = match take Tokenizer.tokenize(page) {
    :ok(found) => found
    :failed(e) => fail StreamError.parser_failed(e.message)
    :timed_out | :canceled | :malformed => fail StreamError.no_answer
  }

  if first_mismatch(page, tokens) is some(at) { fail StreamError.mismatch(at) }
  Stream { tokens }
}

// Each token has to come after the one before, and be just what's written at its place in the page.
// Nothing but comments may be left over.
fn first_mismatch(page: Str, tokens: [Token]) -> Position? {
  var offset = 0, here = Position { line: 1, column: 1 }
  var unclaimed = 0  // The page before this offset is accounted for.
  for index, token in tokens {
    if index > 0 and token.at == here { return token.at }
    while here < token.at {
      (char, size) = page.bytes.decode_char(offset) else return token.at
      offset += size
      here = if char == '\n' {
        Position { line: here.line + 1, column: 1 }
      } else {
        Position { ..here, column: here.column + 1 }
      }
    }

    if here != token.at or not begins_with(page.bytes[offset..], token.event) { return token.at }
    if first_unclaimed(page, unclaimed, offset) is some(at) { return at }

    // Of malformed markup, only the name is checked.
    unclaimed = offset
    if markup.first_piece(page[offset..]) is some((piece, rest)) {
      if not piece.matches(token.event) { return token.at }
      unclaimed = page.size - rest.size
    }
  }

  first_unclaimed(page, unclaimed, page.size)
}

// Checks the gap between two tokens. It finds a tag or text that's in the gap, or else the second
// token if that's inside the first or inside a comment.
fn first_unclaimed(page: Str, start: Int, end: Int) -> Position? {
  var offset = start
  while offset < end {
    // There's no telling where malformed markup ends, so Python's word is taken for that.
    (piece, rest) = try markup.first_piece(page[offset..])
    if piece is not :comment { break }
    offset = page.size - rest.size
  }

  if offset == end { return none }
  at = scan.position(page, min(offset, end))
  Position { line: at.line, column: at.column }
}

fn begins_with(source: [u8], event: Event) -> Bool {
  match event {
    :start(tag) => source.strip_prefix("<") is some(rest) and begins_with_name(rest, tag.name)
    :end(name) =>
      source.strip_prefix("</") is some(rest) and begins_with_name(rest.trim_start(), name)
    :text(_) => not source.is_empty()
  }
}

fn begins_with_name(source: [u8], name: Str) -> Bool {
  written = source[..source.find_in(name_ends) else source.size]
  not markup.is_plain(written) or written.lower_ascii() == name.bytes
}
