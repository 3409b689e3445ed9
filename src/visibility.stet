// Tells whether an element's own attributes hide it. Style sheets aren't read.
import html/css_syntax
import ./tokenizer { Tag }

pub fn is_hidden(tag: Tag) -> Bool {
  tag.get("hidden") is not none
    or (tag.get("aria-hidden") is some(value) and value.trim().equals_no_case_ascii("true"))
    or (tag.get("style") is some(style) and last_display(style) == "none")
}

// Unlike in a browser, the last one counts even if an earlier one is !important.
fn last_display(style: Str) -> Text? {
  css = css_syntax.strip_comments(style).lower_ascii()
  for declaration in reverse css_syntax.split_outside(css, ";") {
    (property, some(written)) = declaration.cut(':') else continue
    if property.trim() != "display" { continue }
    (value, priority) = written.cut('!')
    return if priority?.trim() == "important" { value.trim() } else { written.trim() }
  }

  none
}

expect last_display("display:block;\tDISPLAY\n: None ! Important ;") == "none"
expect last_display("display:none!x") == "none!x"
expect last_display("display;background:url(a;display:none;b)") is none
