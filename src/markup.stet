// Reads one tag, comment or run of text, so that stream.stet can check Python's token against it.
// Nothing that's read here goes into a report.
import html
import ./tokenizer { Event }

// Values and text are as they're written, with their character references.
pub data Tag { name: Str, attributes: List<(Str, Str)>, is_self_closing: Bool }
pub type Piece = start(Tag) | end(Str) | text(Str) | comment

// Returns the piece that `source` begins with, and all that follows it. Returns none if it's
// malformed in a way that versions of html.parser and browsers disagree on.
pub fn first_piece(source: Str) -> (Piece, Str)? {
  inside = source.strip_prefix("<") else {
    (text, rest) = split_before(source, "<")
    return (:text(text), rest)
  }

  if inside.strip_prefix("!--") is some(rest) { return (:comment, after_comment(rest)) }
  if inside.strip_prefix("/") is some(rest) { return end_tag(rest) }
  if inside.get(0) is some('!' | '?') {
    (body, rest) = inside.cut('>')
    if body.starts_with("![CDATA[") and not body.ends_with("]]") { return none }
    return (:comment, try rest)
  }

  if not begins_with_letter(inside) { return (:text("<"), inside) }
  (tag, rest) = try read_tag(inside)
  after = after_raw_text(tag, rest)
  (:start(tag), after)
}

pub fn Piece.matches(self, event: Event) -> Bool {
  match event {
    :start(tag) => self is :start(written) and same_tag(written, tag)
    :end(name) => self is :end(written) and written.lower_ascii() == name
    :text(text) => self is :text(written) and same_text(html.unescape(written), text)
  }
}

fn same_tag(written: Tag, tag: tokenizer.Tag) -> Bool {
  if written.name.lower_ascii() != tag.name { return false }
  if written.attributes.size != tag.attributes.size { return false }
  for index, attribute in tag.attributes {
    (name, value) = written.attributes[index]

    // Older versions of html.parser decode the "&copy" of "?a&copy=1", and newer ones don't.
    is_same_value = same_text(html.unescape(value), attribute.value)
      or same_text(html.unescape_attribute(value), attribute.value)
    if name.lower_ascii() != attribute.name or not is_same_value { return false }
  }

  true
}

fn same_text(decoded: Str, reported: Str) -> Bool {
  decoded == reported or kept_chars(decoded) == kept_chars(reported)
}

// Python drops a reference to a control character or a noncharacter, such as "&#1;".
fn kept_chars(text: Str) -> List<Char> {
  text.char_list().filter(char => {
    code = Int(char)
    code is not 1..=8 | 0xb | 0xe..=0x1f | 0x7f | 0xfdd0..=0xfdef and code % 0x10000 < 0xfffe
  })
}

pub const name_ends = ascii_set(" \t\n\u{c}/>")
const attribute_name_ends = ascii_set(" \t\n\u{c}/>=")
const value_ends = ascii_set(" \t\n\u{c}>")
const between_attributes = ascii_set(" \t\n\u{c}/")

fn split_before(source: Str, stops: AsciiSet) -> (Str, Str) {
  from source

  at = source.find_in(stops) else source.size
  (source[..at], source[at..])
}

fn begins_with_letter(source: Str) -> Bool { source.get(0) is some(byte) and byte.is_letter() }

// Python trims and lowercases other characters by rules of its own. No name in HTML has any.
pub fn is_plain(name: [u8]) -> Bool { name.all(byte => byte is '!'..='~') }

// `source` begins at the tag's name.
fn read_tag(source: Str) -> (Tag, Str)? {
  (name, after_name) = split_before(source, name_ends)
  if not is_plain(name) { return none }

  var attributes = List<(Str, Str)>(), rest = after_name
  loop {
    next = rest.trim_start_chars(between_attributes)
    if next.strip_prefix(">") is some(after) {
      is_self_closing = rest[..rest.size - next.size].ends_with("/")
      return (Tag { name, attributes, is_self_closing }, after)
    }

    (key, after_key) = split_before(next, attribute_name_ends)
    if key.is_empty() or not is_plain(key) { return none }
    (value, after_value) = try read_value(after_key)
    attributes.push((key, value))
    rest = after_value
  }
}

// `source` begins just after an attribute's name.
fn read_value(source: Str) -> (Str, Str)? {
  written = (source.trim_start().strip_prefix("=") else return ("", source)).trim_start()
  if written.get(0) is some('"' | '\'') {
    (quoted, rest) = written[1..].cut_text(written[..1])
    return (quoted, try rest)
  }

  // Older versions of html.parser skip a second "=", and end a value at any kind of space.
  (value, rest) = split_before(written, value_ends)
  is_disputed = value.starts_with("=") or value.chars.any(char => char.is_space() or char < ' ')
  if is_disputed { none } else { (value, rest) }
}

// `source` begins just after the "</". Older versions of html.parser allow a space there, and end
// the tag at its first ">" even if that's in quotes.
fn end_tag(source: Str) -> (Piece, Str)? {
  rest = try source.cut('>').1
  if not begins_with_letter(source) {
    return if is_plain(source.bytes[..1]) { (:comment, rest) } else { none }
  }

  (tag, _) = try read_tag(source[..source.size - rest.size])
  (:end(tag.name), rest)
}

// `source` begins just after the "<!--".
fn after_comment(source: Str) -> Str {
  if (source.strip_prefix(">") else source.strip_prefix("->")) is some(after) { return after }

  var rest = source
  loop {
    (body, some(after)) = rest.cut('>') else return ""
    if body.ends_with("--") or body.ends_with("--!") { return after }
    rest = after
  }
}

// What's inside these elements has no tokens. tokenizer.py has the same list.
fn after_raw_text(tag: Tag, source: Str) -> Str {
  from source

  name = tag.name.lower_ascii()
  is_raw = name is "script" | "style" | "textarea" | "iframe" | "noembed" | "noframes"
  if not is_raw or tag.is_self_closing { return source }

  var rest = source
  loop {
    rest = rest[(rest.find_bytes("</") else return "")..]
    is_whole_name = rest.get(2 + name.size) is some(byte) and name_ends.has(byte)
    if is_whole_name and rest.bytes[2..2 + name.size].equals_no_case_ascii(name) { return rest }
    rest = rest[2..]
  }
}
