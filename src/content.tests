import html/appearance
import ./samples { cell_text, outline }

// These are the elements of HTML, old and new, and of SVG's text, that can hold a cell's words.
const elements = "a abbr acronym address article aside b bdi bdo big blockquote button canvas center cite code data dd del details dfn dialog dir div dl dt em fieldset figcaption figure font footer form h1 h2 h3 h4 h5 h6 header hgroup i ins kbd label legend li listing main map mark menu nav nobr noscript ol optgroup option output p picture pre q ruby s samp search section small span strike strong sub summary sup text time tspan tt u ul var xmp"

test "a cell's text is what a listener would hear" {
  expect cell_text(" <b>Net</b>work<br>load<p>now</p>&nbsp;") == "Network load now"
  expect cell_text("<img alt=Yes><img alt=''><img>") == "Yes [image]"
  expect cell_text("<input type=HIDDEN><input aria-label=Age>") == "[input Age]"
  expect cell_text("<i aria-label=Done></i>") == "Done"
  expect cell_text("<a title=More>Go</a>") == "Go"
  expect outline("<table><th aria-label=Number>#") == "tbody(Number)"
}

test "an icon's title is heard, and may hold markup" {
  expect cell_text("<svg><title><!---->Up</title></svg>") == "Up"
  expect outline("<table><td><svg><title>Up</svg><td>2") == "tbody(Up,2)"
}

test "a legend is kept apart from the words after it" {
  expect cell_text("<fieldset><legend>Size</legend>Small</fieldset>") == "Size Small"
}

// The names are from the HTML standard's rules for when each end tag is optional.
test "words don't run together where an end tag inside a cell is left out" {
  for name in samples.paragraph_enders.words() {
    expect cell_text("<p>a<{name}>b") == cell_text("<p>a</p><{name}>b")
  }

  for (child, parents) in [
    (
      "p",
      "aside canvas center dd dialog div fieldset footer form header hgroup li main nav object search slot",
    ),
    ("li", "menu ol ul"),
    ("dd", "div dl"),
    ("option", "datalist optgroup select"),
    ("optgroup", "select"),
  ] {
    for parent in parents.words() {
      expect cell_text("<{parent}><{child}>a</{parent}>b")
        == cell_text("<{parent}><{child}>a</{child}></{parent}>b")
    }
  }
}

test "words are kept apart just where a browser's own style parts them" {
  for name in elements.words() {
    words = if appearance.separates_words(name) { "a b c" } else { "abc" }
    expect "{name}: {cell_text("a<{name}>b</{name}>c")}" == "{name}: {words}"
  }

  expect cell_text("a<plaintext>b") == "a b"
  expect cell_text("<svg><title>Up</title>5</svg>") == "Up 5"
}
