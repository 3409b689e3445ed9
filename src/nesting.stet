// Keeps track of the elements that are open, and says which of them a tag ends. An element's level
// is the number of open elements around it. Nothing here searches them, since a page may leave any
// number open.
import html
import ./markup

// `levels` has those of the open elements with each name, with the innermost last.
pub type Elements { open: List<Open> = [], levels: Map<Text, List<Int>> = Map() }

// A start tag inside this element may end the one at the level `paragraph` or `item`.
// `is_foreign` is true if it's an element of SVG or MathML.
data Open { name: Text, paragraph: Int?, item: Int?, is_foreign: Bool }

pub fn Elements.new() -> Elements { Elements {} }

// Returns the new element's level.
pub fn Elements.push(edit self, name: Str) -> Int {
  level = @open.size
  var paragraph = @open.last()?.paragraph, item = @open.last()?.item
  if shields_paragraph.has(name) { paragraph = none }
  if shields_item(name) { item = none }
  if name == "p" { paragraph = level }
  if name is "li" | "dt" | "dd" { item = level }

  is_foreign = name is "svg" | "math"
    or (@open.last() is some(parent)
      and parent.is_foreign
      and not html.is_integration_tag(parent.name))
  @open.push(Open { name, paragraph, item, is_foreign })
  @levels.get_or_insert(name, []).push(level)
  level
}

// Ends the element at this level, and those inside it.
pub fn Elements.end_from(edit self, level: Int) {
  while @open.size > level and @open.pop() is some(ended) {
    edit levels = @levels.get(ended.name) else panic("every open element is listed by its name")
    _ = levels.pop()
  }
}

pub fn Elements.name_at(self, level: Int) -> Str? { (try @open.get(level)).name[..] }

pub fn Elements.innermost(self, name: Str) -> Int? { try (try @levels.get(name)).last() }

// Returns the level of the element that an end tag closes, or none if the tag is ignored.
pub fn Elements.ended_by_end_tag(self, name: Str) -> Int? {
  level = try @innermost(name)
  if @innermost("table") is some(table) and table > level { none } else { level }
}

// Returns the level of an element whose end tag may be left out before this start tag. Once that
// one has ended, there may be another.
pub fn Elements.ended_by_start_tag(self, name: Str) -> Int? {
  current = try @open.last()
  if current.item is some(level) and is_ended_by(@open[level].name, name) { return level }
  if current.paragraph is some(level) and ends_paragraph(name) { return level }
  if is_ended_by(current.name, name) { @open.size - 1 } else { none }
}

// Whether a "/>" closes the element at this level. For most of HTML, the slash means nothing.
pub fn Elements.can_close_itself(self, level: Int) -> Bool {
  @open[level].is_foreign or markup.raw_elements.has(@open[level].name)
}

// A <head> shows nothing, so it's ended at once, and then it can't matter where </head> is.
pub fn holds_nothing(name: Str) -> Bool { html.is_void(name) or name == "head" }

pub fn needs_end_tag(name: Str) -> Bool {
  not holds_nothing(name)
    and name is not "html" | "body" | "p" | "li" | "dt" | "dd" | "rt" | "rp" | "option" | "optgroup"
}

table is_ended_by(open: Str, next: Str) -> Bool {
  "li"         | "li"                           => true
  "dt" or "dd" | "dt" or "dd"                   => true
  "rt" or "rp" | "rt" or "rp"                   => true
  "option"     | "option" or "optgroup" or "hr" => true
  "optgroup"   | "optgroup" or "hr"             => true
  _            | _                              => false
}

// The lists below are from the HTML standard's rules for parsing.
const blocks: Set<Text> = Set.of([
  "address", "article", "aside", "blockquote", "center", "dd", "details", "dialog", "dir", "div",
  "dl", "dt", "fieldset", "figcaption", "figure", "footer", "form", "h1", "h2", "h3", "h4", "h5",
  "h6", "header", "hgroup", "hr", "li", "listing", "main", "menu", "nav", "ol", "p", "plaintext",
  "pre", "search", "section", "summary", "table", "ul", "xmp",
])

fn ends_paragraph(name: Str) -> Bool { blocks.has(name) }

// No start tag inside one of these ends a <p> that's around it.
const shields_paragraph: Set<Text> = Set.of([
  "annotation-xml", "applet", "button", "desc", "foreignobject", "marquee", "mi", "mn", "mo", "ms",
  "mtext", "object", "table", "title",
])

// Whether the element keeps the start tags inside it from ending an <li>, <dt> or <dd> around it.
fn shields_item(name: Str) -> Bool {
  (blocks.has(name) and name is not "address" | "dialog" | "div" | "p")
    or shields_paragraph.has(name)
    or name is "noscript" | "select"
}
