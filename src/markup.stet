// Reads a page's tags and text as the HTML standard does, so that stream.stet can check Python's
// tokens against them. All that a report takes from here is the place of any unclosed markup, and
// which tags end in "/>".
import html
import unicode
import ./tokenizer { Event }

// Values and text are as they're written, with their character references.
pub data Tag { name: Str, attributes: List<(Str, Str)>, is_self_closing: Bool }

// `verbatim` is text that has no character references.
pub type Piece = start(Tag) | end(Str) | text(Str) | verbatim(Str)

// `raw_element` is the name of the element that has just begun, if it holds no markup.
// `unclosed` is the size of the page from the "<" of such an element, a comment or a tag, if the
// reader is still inside one.
pub type Reader {
  rest: Str,
  raw_element: Text? = none,
  has_seen_svg: Bool = false,
  pub readonly unclosed: Int? = none,
}

pub fn Reader.new(page: Str) -> Reader { Reader { rest: page } }

// Returns the next piece, and the size of the page from there on. Comments are skipped, and so is a
// tag that's never closed.
pub fn Reader.next(edit self) -> (Piece, Int)? {
  if @raw_element.take() is some(name) {
    source = @rest
    @rest = after_raw_text(name, source)
    if name is "xmp" | "plaintext" and @rest.size < source.size {
      return (:verbatim(source[..source.size - @rest.size]), source.size)
    }
  }

  while not @rest.is_empty() {
    size = @rest.size
    (found, rest) = first_piece(@rest) else {
      // An element whose end tag is cut short is still open, and began first.
      if @unclosed is none { @unclosed = size }
      return none
    }

    @rest = rest
    piece = found else continue
    if piece is :start(tag) { @begin(tag) }
    @unclosed = if @raw_element is none { none } else { size }
    return (piece, size)
  }

  none
}

// These hold no markup. tokenizer.py has the same list.
pub const raw_elements: Set<Text> = Set.of([
  "iframe", "noembed", "noframes", "plaintext", "script", "style", "textarea", "title", "xmp",
])

fn Reader.begin(edit self, tag: Tag) {
  name = tag.name.lower_ascii()
  if name == "svg" { @has_seen_svg = true }

  // The page's title comes before any <svg>, whose own is ordinary.
  is_raw = raw_elements.has(name) and not (name == "title" and @has_seen_svg)
  if is_raw and not tag.is_self_closing { @raw_element = name }
}

// Returns the piece that `source` begins with, if any, and all that follows it. Returns none if
// it begins with a comment or a tag that's never closed.
fn first_piece(source: Str) -> (Piece?, Str)? {
  inside = source.strip_prefix("<") else {
    (text, rest) = split_before(source, "<")
    return (:text(text), rest)
  }

  if inside.strip_prefix("!--") is some(rest) { return (none, try after_comment(rest)) }
  if begins_with_letter(inside.trim_prefix("/")) {
    (tag, rest) = try read_tag(inside.trim_prefix("/"))
    return if inside.starts_with("/") { (:end(tag.name), rest) } else { (:start(tag), rest) }
  }

  // A "</" that ends the page opens nothing.
  if inside == "/" { return (none, "") }
  if inside.get(0) is some('!' | '?' | '/') { return (none, try inside.cut('>').1) }
  (:text("<"), inside)
}

pub fn Piece.matches(self, event: Event) -> Bool {
  match event {
    :start(tag) => self is :start(written) and same_tag(written, tag)
    :end(name) => self is :end(written) and same_name(written, name)
    :text(text) => (self is :text(written) and same_text(html.unescape(written), text))
      or (self is :verbatim(shown) and shown == text)
  }
}

fn same_tag(written: Tag, tag: tokenizer.Tag) -> Bool {
  if not same_name(written.name, tag.name) { return false }
  if written.attributes.size != tag.attributes.size { return false }
  for index, attribute in tag.attributes {
    (name, value) = written.attributes[index]
    is_same_value = same_text(html.unescape_attribute(value), attribute.value)
    if not same_name(name, attribute.name) or not is_same_value { return false }
  }

  true
}

// Python lowercases letters outside ASCII too. No name in HTML has any.
fn same_name(written: Str, reported: Str) -> Bool {
  if written.is_ascii() { return written.lower_ascii() == reported }
  unicode.fold_full(written) == unicode.fold_full(reported)
}

fn same_text(decoded: Str, reported: Str) -> Bool {
  decoded == reported or kept_chars(decoded) == kept_chars(reported)
}

// Python drops a reference to a control character or a noncharacter, such as "&#1;".
fn kept_chars(text: Str) -> List<Char> {
  text.char_list().filter(char => {
    code = Int(char)
    code is not 1..=8 | 0xb | 0xe..=0x1f | 0x7f | 0xfdd0..=0xfdef and code % 0x10000 < 0xfffe
  })
}

const spaces = ascii_set(" \t\n\u{c}")
const name_ends = ascii_set(" \t\n\u{c}/>")
const attribute_name_ends = ascii_set(" \t\n\u{c}/>=")
const value_ends = ascii_set(" \t\n\u{c}>")
const between_attributes = ascii_set(" \t\n\u{c}/")

fn split_before(source: Str, stops: AsciiSet) -> (Str, Str) {
  from source

  at = source.find_in(stops) else source.size
  (source[..at], source[at..])
}

fn begins_with_letter(source: Str) -> Bool { source.get(0) is some(byte) and byte.is_letter() }

// `source` begins at the tag's name. Returns none if the page ends first.
fn read_tag(source: Str) -> (Tag, Str)? {
  (name, after_name) = split_before(source, name_ends)
  var attributes = List<(Str, Str)>(), rest = after_name
  loop {
    next = rest.trim_start_chars(between_attributes)
    if next.is_empty() { return none }
    if next.strip_prefix(">") is some(after) {
      is_self_closing = rest[..rest.size - next.size].ends_with("/")
      return (Tag { name, attributes, is_self_closing }, after)
    }

    // An "=" is part of an attribute's name if it comes first.
    (_, after_key) = split_before(next.trim_prefix("="), attribute_name_ends)
    (value, after_value) = try read_value(after_key)
    attributes.push((next[..next.size - after_key.size], value))
    rest = after_value
  }
}

// `source` begins just after an attribute's name. Returns none if a quote is never closed.
fn read_value(source: Str) -> (Str, Str)? {
  after_equals = source.trim_start_chars(spaces).strip_prefix("=") else return ("", source)
  written = after_equals.trim_start_chars(spaces)
  if written.get(0) is not some('"' | '\'') { return split_before(written, value_ends) }
  (quoted, rest) = written[1..].cut_text(written[..1])
  (quoted, try rest)
}

// `source` begins just after the "<!--". Returns none if the page ends first.
fn after_comment(source: Str) -> Str? {
  if (source.strip_prefix(">") else source.strip_prefix("->")) is some(after) { return after }

  var rest = source
  loop {
    (body, some(after)) = rest.cut('>') else return none
    if body.ends_with("--") or body.ends_with("--!") { return after }
    rest = after
  }
}

// `source` begins just after the start tag. Returns the part of it from the end tag on.
fn after_raw_text(name: Str, source: Str) -> Str {
  from source

  if name == "plaintext" { return "" }
  if name == "script" { return after_script(source) }

  var rest = source
  loop {
    rest = rest[(rest.find_bytes("</") else return "")..]
    if begins_with_name(rest[2..], name) { return rest }
    rest = rest[2..]
  }
}

// Inside a script's "<!--", a "<script" takes the next "</script" for its own.
type InScript = code | comment | inner_script

fn after_script(source: Str) -> Str {
  from source

  var inside = InScript.code
  for at, byte in source.bytes {
    if byte == '>' and source[..at].ends_with("--") { inside = :code }
    if byte != '<' { continue }
    next = source[at + 1..]
    is_end_tag = next.strip_prefix("/") is some(name) and begins_with_name(name, "script")
    match inside {
      :code | :comment if is_end_tag => return source[at..]
      :code if next.starts_with("!--") => inside = :comment
      :comment if begins_with_name(next, "script") => inside = :inner_script
      :inner_script if is_end_tag => inside = :comment
      else => {}
    }
  }

  ""
}

fn begins_with_name(source: Str, name: Str) -> Bool {
  source.get(name.size) is some(byte)
    and name_ends.has(byte)
    and source.bytes[..name.size].equals_no_case_ascii(name)
}
