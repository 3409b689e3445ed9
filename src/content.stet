// Works out the words that a cell or a caption holds, from the tags and text inside it.
import unicode
import ./aria
import ./tokenizer { Tag }
import ./visibility { is_hidden }

// `hidden` is the level of the outermost hidden element that's open inside the cell or caption, as
// nesting.stet counts.
pub type Content {
  text: Text = "",
  inner_label: Text = "",
  first_control: Text? = none,
  hidden: Int? = none,
}
  // **Nothing is added while a hidden element is open,** and only an end brings words back.
  claim every method except [end_from] {
    if old @hidden is not none { identical(self, old self) }
  }

// Whether `hidden` is all that has changed, so that a listener would hear the same.
spec fn adds_nothing(before: Content, after: Content, hidden: Int?) -> Bool {
  identical(after, Content { ..before, hidden })
}

// The words on the two sides of these tags don't run together. If one's end tag is optional, like
// </p>, then each tag that can stand in for it has to be here too.
const separators: Set<Text> = Set.of([
  "address", "article", "aside", "blockquote", "br", "button", "canvas", "center", "datalist", "dd",
  "details", "dialog", "dir", "div", "dl", "dt", "fieldset", "figcaption", "figure", "footer",
  "form", "h1", "h2", "h3", "h4", "h5", "h6", "header", "hgroup", "hr", "legend", "li", "listing",
  "main", "menu", "nav", "object", "ol", "optgroup", "option", "p", "plaintext", "pre", "search",
  "section", "select", "slot", "summary", "text", "title", "ul", "xmp",
])

pub const unnamed_image = "[image]"

pub fn Content.new() -> Content { Content {} }

pub fn Content.add_text(edit self, text: Str) {
  claim if old @hidden is none { @text == old @text + text and @hidden is none }

  if @hidden is none { @text.add(text) }
}

pub fn Content.add_start(edit self, tag: Tag, level: Int) {
  claim if old @hidden is none {
    if is_hidden(tag) { adds_nothing(old self, self, level) } else { @hidden is none }
  }

  @enter(tag, level)
  if @hidden is not none { return }
  if stand_in(tag) is some(words) { @text.add(" {words} ") }
  if separators.has(tag.name) { @text.push(' ') }
  for attribute in ["aria-label", "title"] {
    if @inner_label.is_empty() { @inner_label = tidy(tag.get(attribute) else "") }
  }

  if @first_control is none { @first_control = control_name(tag) }
}

// A nested table of either kind is only mentioned. What it holds goes to its own cells.
pub fn Content.add_table(edit self, tag: Tag, level: Int, number: Int) {
  claim if old @hidden is none {
    if is_hidden(tag) { adds_nothing(old self, self, level) } else { @hidden is none }
  }

  @enter(tag, level)
  @add_text(" [table {number}] ")
}

fn Content.enter(edit self, tag: Tag, level: Int) {
  if @hidden is none and is_hidden(tag) { @hidden = level }
}

pub fn Content.add_end(edit self, name: Str) {
  if @hidden is none and separators.has(name) { @text.push(' ') }
}

// Ends the element that has this name and level, and those inside it. It keeps words apart if it's
// shown, whichever tag ended it, and even if it held something hidden that was still open.
pub fn Content.end_from(edit self, name: Str, level: Int) {
  // Hiding lasts just until the hidden element ends, and its own end adds no space.
  claim if old @hidden is some(hiding) {
    if level > hiding {
      identical(self, old self)
    } else if level == hiding {
      adds_nothing(old self, self, none)
    } else {
      @hidden is none
    }
  }

  if @hidden is some(inner) and inner > level { @hidden = none }
  @add_end(name)
  if @hidden == level { @hidden = none }
}

// An icon often has no text, and then its label is all that there is to hear.
pub fn Content.words(self) -> Text {
  text = tidy(@text)
  if text.is_empty() { @inner_label } else { text }
}

// A control with no words still leaves a listener asking what it's for, so its cell isn't blank.
pub fn Content.words_or_control(self) -> Text {
  words = @words()
  if words.is_empty() and @first_control is some(name) { "[{name}]" } else { words }
}

// These are the controls that are usually named by the words inside them, and so have no stand-in.
fn control_name(tag: Tag) -> Text? {
  if aria.control_role(tag) is some(role) { return role }
  match tag.name {
    "a" if tag.get("href") is not none => "link"
    "button" | "canvas" | "details" | "embed" | "object" => tag.name
    else => none
  }
}

// Returns what to say for an element that has no text of its own.
fn stand_in(tag: Tag) -> Text? {
  match tag.name {
    "img" => tag.get("alt") else tag.get("aria-label") else unnamed_image
    "input" if tag.get("type") is some(kind) and kind.equals_no_case_ascii("hidden") => none
    "input" | "select" | "textarea" | "iframe" | "video" | "audio" | "meter"
      | "progress" => if tag.get("aria-label") is some(label) {
        "[{tag.name} {label}]"
      } else {
        "[{tag.name}]"
      }
    else => none
  }
}

// Collapses white space. Text with nothing to hear, such as a no-break space, becomes empty.
pub fn tidy(text: Str) -> Text {
  if text.chars.all(char => char.is_space() or unicode.is_default_ignorable(char)) { return "" }
  unicode.words(text).join(" ")
}

expect tidy(" a\n\u{a0}b ") == "a b"
expect tidy("\u{a0}\u{200b} ") == ""
