import random { Rng }
import ./drawn { pick, few_of, soup }

// Returns a url(), a string or a comment, whose insides are made to look like something else.
fn decoy(edit rng: Rng) -> Text {
  url = pick(edit rng, ["url", "URL", "Url"])
  plain = soup(edit rng, few_of(edit rng, `/*|/*|*/|/|*|é|;|display:none|;display:block;|\)|\'`), 9)
  quoted = soup(edit rng, few_of(edit rng, `/*|*/|(|)|url(|"|\'|;display:none;`), 9)
  comment = soup(edit rng, few_of(edit rng, `/* |(|)|url(|"|'|;display:none;|;display:block;`), 9)
  pick(edit rng, ["{url}({plain})", "{url}( '{quoted}' )", "'{quoted}'", "/*{comment}*/"])
}

test "the last display is found among any urls, strings and comments" (seed: u64) {
  var rng = random.new(seed), style = "", expected: Text? = none
  for _ in 0..20 {
    if rng.chance(0.3) {
      value = pick(edit rng, ["none", "block"])
      style.add("display:{pick(edit rng, ["", "/**/"])}{value};")
      expected = value
    } else {
      style.add("background:{decoy(edit rng)}{pick(edit rng, ["", " ", ","])}{decoy(edit rng)};")
    }

    expect (style, last_display(style)) == (style, expected)
  }
}

test "no comment begins anywhere in a url(), but one may in any other function" {
  expect last_display("a:url('b'/*);display:none") == "none"
  expect last_display("a:image-set(url(/*) /*)*/);display:none") == "none"
  expect last_display("a:{each("calc", "curl", "-url", "éurl", "url ")}(/*);display:none") is none
}

test "outside a url(), comments are just those that the library finds" (seed: u64) {
  var rng = random.new(seed)
  for _ in 0..100 {
    css = soup(edit rng, few_of(edit rng, "/*|/*|*/|/|*|(|)|'|\"|\\|\n|é|a|;| url(a)"), 9)
    expect (css, strip_comments(css)) == (css, css_syntax.strip_comments(css))
  }
}
