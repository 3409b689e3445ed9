// The tags and text of a page. Nothing can be proved about the Python that finds them, so its
// answer is checked against the page here, and only this module can make a Stream.
import tasks
import ./encoding
import ./markup
import ./tokenizer { Position, Token, Tokenizer }

// `unclosed` is the comment, tag or element that holds no markup which is open when the page ends.
// `self_closing` has the start tags that end in "/>".
pub type Stream {
  pub readonly tokens: List<Token>,
  pub readonly self_closing: Set<Position>,
  pub readonly unclosed: Position?,
  pub readonly looks_like_text: Bool,
}

pub type StreamError = archive | not_html | parser_failed(Text) | no_answer | mismatch(Position)

pub StreamError is Shown {
  fn text(self) -> Text {
    match self {
      :archive => "it's a web archive (MHTML) or a mail message; save the page as HTML"
      :not_html => "it's empty, or isn't HTML text"
      :parser_failed(message) => "Python's HTML parser failed: {message}"
      :no_answer => "Python's HTML parser didn't finish"
      :mismatch(at) => "what Python's HTML parser reported at {at} doesn't match the page"
    }
  }
}

pub fn Stream.read(source: [u8]) -> Stream {
  // html.parser counts lines by LF alone.
  page = encoding.decode(source).replace("\r\n", "\n").replace("\r", "\n")
  if encoding.is_archive(page) { fail StreamError.archive }

  // If Python dies or runs out of time, only this page is lost.
  answer = tasks.isolated(() => Tokenizer.tokenize(page)) catch tasks.StopReport(_) {
    fail StreamError.no_answer
  }

  tokens = match take answer {
    :ok(found) => found
    :failed(e) => fail StreamError.parser_failed(e.message)
    :timed_out | :canceled | :malformed => fail StreamError.no_answer
  }

  Stream.checked(page, tokens)
}

const page_start = Position { line: 1, column: 1 }

// The tokens have to be just what's written in the page, in order and each at its place.
fn Stream.checked(page: Str, take tokens: List<Token>) -> Stream {
  var reader = markup.Reader.new(page), matched = 0, self_closing = Set<Position>()
  var offset = 0, here = page_start
  while reader.next() is some((piece, size_left)) {
    here = position_after(here, page[offset..page.size - size_left])
    offset = page.size - size_left
    token = tokens.get(matched) else fail StreamError.mismatch(here)
    if token.at != here or not piece.matches(token.event) {
      fail StreamError.mismatch(min(token.at, here))
    }

    if piece is :start(tag) and tag.is_self_closing { self_closing.add(here) }
    matched += 1
  }

  if tokens.get(matched) is some(extra) { fail StreamError.mismatch(extra.at) }
  unclosed =
    reader.unclosed.map(size_left => position_after(page_start, page[..page.size - size_left]))
  Stream { tokens, self_closing, unclosed, looks_like_text: encoding.looks_like_text(page) }
}

fn position_after(start: Position, text: Str) -> Position {
  (before, some(last_line)) = text.cut_last('\n')
    else return Position { ..start, column: start.column + text.char_count() }

  Position { line: start.line + before.count("\n") + 1, column: last_line.char_count() + 1 }
}
