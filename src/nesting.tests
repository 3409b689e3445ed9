import ./samples

// Returns the elements that are open after these tags, such as "ul li /li".
fn open_after(tags: Str) -> Text {
  var elements = Elements.new()
  for tag in tags.words() {
    if tag.strip_prefix("/") is some(name) {
      if elements.ended_by_end_tag(name) is some(level) { elements.end_from(level) }
    } else {
      while elements.ended_by_start_tag(tag) is some(level) { elements.end_from(level) }
      _ = elements.push(tag)
    }
  }

  elements.open.map(element => element.name).join(" ")
}

test "an end tag ends the innermost element of its name, and those inside it" {
  expect open_after("div b div i span /div") == "div b"
  expect open_after("div b div i span /div /span /i /div") == ""
}

test "an end tag is ignored if it matches nothing, or would reach out of a table" {
  expect open_after("div /span /p") == "div"
  expect open_after("div table b /div") == "div table b"
  expect open_after("div table div /div /table /div") == ""
}

test "a start tag ends the element whose end tag may be left out before it" {
  expect open_after("ul li p li") == "ul li"
  expect open_after("dl dt dt dd p dd dt") == "dl dt"
  expect open_after("ruby rp rt rp") == "ruby rp"
  expect open_after("select option option optgroup option optgroup") == "select optgroup"
  expect open_after("select optgroup option hr") == "select hr"
}

test "a block ends a paragraph, and an inline element doesn't" {
  for name in samples.paragraph_enders.words() { expect open_after("p {name}") == name }
  expect open_after("p span a x-cell") == "p span a x-cell"
}

test "as in a browser, what was left open ends too, unless it shields the outer element" {
  expect open_after("p b div") == "div"
  expect open_after("li div span li") == "li"
  expect open_after("p button div") == "p button div"
  expect open_after("li ul li") == "li ul li"
  expect open_after("dd dl dt") == "dd dl dt"
  expect open_after("li table li") == "li table li"
  expect open_after("li dd li") == "li dd li"
}

test "an end tag is needed unless the element is void, or the standard makes it optional" {
  for name in "br img input html head body p li dt dd rt rp option optgroup".words() {
    expect not needs_end_tag(name)
  }

  for name in "div span ul section x-grid".words() { expect needs_end_tag(name) }
}
