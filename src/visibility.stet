// Tells whether an element's own attributes hide it. Style sheets aren't read.
import html/css_syntax
import ./tokenizer { Tag }

pub fn is_hidden(tag: Tag) -> Bool {
  tag.get("hidden") is not none
    or (tag.get("aria-hidden") is some(value) and value.trim().equals_no_case_ascii("true"))
    or (tag.get("style") is some(style) and last_display(style) == "none")
}

// Unlike in a browser, the last one counts even if an earlier one is !important.
fn last_display(style: Str) -> Text? {
  css = strip_comments(style.lower_ascii())
  for declaration in reverse css_syntax.split_outside(css, ";") {
    (property, some(written)) = declaration.cut(':') else continue
    if property.trim() != "display" { continue }
    (value, priority) = written.cut('!')
    return if priority?.trim() == "important" { value.trim() } else { written.trim() }
  }

  none
}

expect last_display("display:block;\tDISPLAY\n: None ! Important ;") == "none"
expect last_display("display:none!x") == "none!x"
expect last_display("display;background:url(a;display:none;b)") is none

// Unlike css_syntax's own, this begins no comment inside a url(). `css` is in lower case.
fn strip_comments(css: Str) -> Text {
  var kept = "", rest = css, at = 0, is_in_url = false
  while at < rest.size {
    next = rest.bytes[at..]
    if next.starts_with("/*") and not is_in_url {
      kept.add(rest[..at])
      rest = rest[at + 2..].cut_text("*/").1 else return kept
      at = 0
      continue
    }

    if next.starts_with("url(") { is_in_url = true }
    if next.starts_with(")") { is_in_url = false }

    // A name is passed over whole, so that "curl(" isn't a url.
    name_size = css_syntax.name_size(next)
    at += if name_size > 0 { name_size } else { css_syntax.skip_token(next, 0) }
  }

  kept + rest
}
