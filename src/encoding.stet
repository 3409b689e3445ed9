// Turns a saved page's bytes into its text.
import html
import extra/mime
import html/editing

const utf8_mark = "\u{feff}"

pub fn decode(source: [u8]) -> Text {
  // Valid UTF-8 is taken as that whatever the page declares, since saving a page often converts it.
  // But ISO-2022-JP is all ASCII, and can only be told by its escapes.
  may_be_escaped = source.is_ascii() and source.has(0x1b)
  if source.utf8() is some(text) and not may_be_escaped { return text.trim_prefix(utf8_mark) }

  // The library looks for a <meta> only as far as <body>, and old pages often have theirs after it.
  has_mark = source.starts_with(utf8_mark) or source.be16(0) is some(0xfeff | 0xfffe)
  top = if has_mark { "" } else { declarations(source) }
  mime.decode_web_page_lossy(concat([top, source]), "text/html").trim_prefix(top)
}

// Returns the <meta> tags that might name an encoding. They're ASCII, so they decode as themselves.
fn declarations(source: [u8]) -> Text {
  var tags = ""
  bytes_as_text = Text.from_latin1(source)
  for token in html.tokenizer(bytes_as_text) {
    :start(tag) = token else continue
    if tag.name != "meta" { continue }
    written = editing.written(tag)
    is_printable = written.bytes.all(byte => byte is ' '..='~')
    if is_printable and written.lower_ascii().contains("charset") { tags.add(written) }
  }

  tags
}

// Whether this is a MIME message, as MHTML is. Any page in one is encoded, so it would be misread.
pub fn is_archive(page: Str) -> Bool {
  if page.starts_with("<") { return false }
  fields = mime.Headers.parse(page)
  fields.get("MIME-Version") is not none
    or fields.get("Content-Transfer-Encoding") is not none
    or fields.content_type().starts_with("multipart/")
}

// A compressed file nearly always has a NUL, and so does UTF-16 that was read as something else.
pub fn looks_like_text(page: Str) -> Bool {
  not page.bytes.has(0) and not page.chars.all(char => char.is_space())
}
