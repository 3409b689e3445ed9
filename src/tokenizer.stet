// Asks Python's html.parser for a page's tags and text. tokenizer.py answers the port, and nothing
// uses its tokens until stream.stet has checked them.
import glue

// Both count from 1, and the column counts characters.
pub data Position { line: Int, column: Int }

pub Position is Ordered

pub Position is Shown {
  fn text(self) -> Text { "{@line}:{@column}" }
}

pub data Attribute { name: Text, value: Text }
pub data Tag { name: Text, attributes: List<Attribute> }
pub type Event = start(Tag) | end(Text) | text(Text)
pub data Token { at: Position, event: Event }

pub port Tokenizer {
  // Stet can't interrupt Python, so Python ends its own process once it has parsed for two minutes.
  // The call then panics, as it does however Python dies, and the next call starts a new process.
  // `within` is only a last resort, and leaves time to hand over the tokens.
  tokenize(page: Str) readonly within 3m -> ok(List<Token>) | failed(glue.LibraryError)
}

// As in a browser, the first of two attributes with the same name counts.
pub fn Tag.get(self, name: Str) -> Str? {
  (try @attributes.first_where(attribute => attribute.name == name)).value[..]
}
