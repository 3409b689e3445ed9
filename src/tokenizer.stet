// Asks Python's html.parser for a page's tags and text. tokenizer.py answers the port, and nothing
// uses its tokens until stream.stet has checked them.
import glue

// Both count from 1, and the column counts characters.
pub data Position { line: Int, column: Int }

pub Position is Ordered

pub Position is Shown {
  fn text(self) -> Text { "{@line}:{@column}" }
}

pub data Attribute { name: Text, value: Text }
pub data Tag { name: Text, attributes: List<Attribute> }
pub type Event = start(Tag) | end(Text) | text(Text)
pub data Token { at: Position, event: Event }

pub port Tokenizer {
  // Stet can't interrupt Python, so Python ends its own process once it has parsed for two minutes.
  // The call then panics, as it does however Python dies, and the next call starts a new process.
  // `within` is only a last resort, and leaves time to hand over the tokens.
  tokenize(page: Str) readonly within 3m -> ok(List<Token>) | failed(glue.LibraryError)
}

// As in a browser, the first of two attributes with the same name counts.
pub fn Tag.get(self, name: Str) -> Str? {
  (try @attributes.first_where(attribute => attribute.name == name)).value[..]
}

// As in a browser, the first word that's a real role counts. Those after it are fallbacks.
pub fn Tag.role(self) -> Text? {
  for written in (try @get("role")).words() {
    word = written.lower_ascii()
    if is_role(word) { return word }
  }

  none
}

fn is_role(word: Str) -> Bool {
  aria_roles.has(word) or word.starts_with("doc-") or word.starts_with("graphics-")
}

// These are the roles of WAI-ARIA 1.2 that aren't abstract.
const aria_roles: Set<Text> = Set.of([
  "alert", "alertdialog", "application", "article", "banner", "blockquote", "button", "caption",
  "cell", "checkbox", "code", "columnheader", "combobox", "complementary", "contentinfo",
  "definition", "deletion", "dialog", "directory", "document", "emphasis", "feed", "figure", "form",
  "generic", "grid", "gridcell", "group", "heading", "img", "insertion", "link", "list", "listbox",
  "listitem", "log", "main", "marquee", "math", "menu", "menubar", "menuitem", "menuitemcheckbox",
  "menuitemradio", "meter", "navigation", "none", "note", "option", "paragraph", "presentation",
  "progressbar", "radio", "radiogroup", "region", "row", "rowgroup", "rowheader", "scrollbar",
  "search", "searchbox", "separator", "slider", "spinbutton", "status", "strong", "subscript",
  "superscript", "switch", "tab", "table", "tablist", "tabpanel", "term", "textbox", "time",
  "timer", "toolbar", "tooltip", "tree", "treegrid", "treeitem",
])
