import random
import html/appearance
import ./drawn
import ./page { GroupKind }
import ./samples { outline, parse }

fn cell_text(html: Str) -> Text {
  parse("<table><td>{html}").tables[0].row_groups[0].rows[0][0].text
}

test "end tags and the start tags of rows and bodies can be left out" {
  expect outline("<table><thead><th>a<th>b<tbody><tr><td>c<td>d<tr><td>e</table>")
    == "thead(a,b) tbody(c,d/e)"
  expect outline("<table><td>a</tr><td>b</tbody><td>c<tfoot><tr>") == "tbody(a/b) tbody(c) tfoot()"
}

test "an end tag that matches nothing is ignored" {
  expect outline("</table></td><table><th>a</td>b</thead></caption>c</th>lost<td>d")
    == "tbody(abc,d)"
}

test "a nested table keeps its cells and end tags to itself" {
  html = "<table><tr><td>a<table></td></tr><td>x<td>y</table>b<td>c</table><table><td>z"
  expect outline(html) == "tbody(a [table 2] b,c) | tbody(x,y) | tbody(z)"
  expect parse(html).tables.map(table => (table.parent, table.depth, table.has_end_tag))
    == [(none, 1, true), (some(1), 2, true), (none, 1, false)]
}

test "a table that isn't in a cell ends the one before" {
  expect outline("<table><td>a</td><table><td>b</table><td>c") == "tbody(a) | tbody(b)"
}

test "captions, column groups, ids and stray cells are recorded" {
  page = parse("<td id=a><table id=a><caption>One<caption>Two<col><col><colgroup><td>x")
  expect page.tables[0].caption == "One"
  expect page.tables[0].column_groups.map(group => group.columns.size) == [2, 0]
  expect page.ids.get("a") == Position { line: 1, column: 1 }
  expect page.stray_cells == [Position { line: 1, column: 1 }]
}

test "templates aren't part of the page" {
  expect outline("<table><template><td>x<template></template><td>y</template><td>a") == "tbody(a)"
}

test "a cell's text is what a listener would hear" {
  expect cell_text(" <b>Net</b>work<br>load<p>now</p>&nbsp;") == "Network load now"
  expect cell_text("<img alt=Yes><img alt=''><img>") == "Yes [image]"
  expect cell_text("<input type=HIDDEN><input aria-label=Age>") == "[input Age]"
  expect cell_text("<i aria-label=Done></i>") == "Done"
  expect cell_text("<a title=More>Go</a>") == "Go"
  expect outline("<table><th aria-label=Number>#") == "tbody(Number)"
}

data SampleCell { is_header: Bool, has_table: Bool, has_end_tag: Bool }
data SampleRow { cells: List<SampleCell>, has_end_tag: Bool }
data SampleGroup { kind: GroupKind, rows: List<SampleRow>, has_end_tag: Bool }

fn sample_html(groups: [SampleGroup], all_end_tags: Bool) -> Text {
  var html = "<table>"
  for group in groups {
    html.add("<{group.kind.name}>")
    for row in group.rows {
      html.add("<tr>")
      for index, cell in row.cells {
        name = if cell.is_header { "th" } else { "td" }
        html.add("<{name}>{index}")
        if cell.has_table {
          html.add(if all_end_tags { "<table><td>x</td></table>" } else { "<table><td>x</table>" })
        }

        if cell.has_end_tag or all_end_tags { html.add("</{name}>") }
      }

      if row.has_end_tag or all_end_tags { html.add("</tr>") }
    }

    if group.has_end_tag or all_end_tags { html.add("</{group.kind.name}>") }
  }

  html + "</table>"
}

test "leaving out optional end tags changes nothing" (groups: List<SampleGroup>) {
  short = sample_html(groups, all_end_tags: false)
  expect outline(short) == outline(sample_html(groups, all_end_tags: true))
  expect parse(short).tables[0].row_groups.map(group => group.rows.map(row => row.size))
    == groups.map(group => group.rows.map(row => row.cells.size))
}

// The names are from the HTML standard's rules for when each end tag is optional.
test "words don't run together where an end tag inside a cell is left out" {
  for name in samples.paragraph_enders.words() {
    expect cell_text("<p>a<{name}>b") == cell_text("<p>a</p><{name}>b")
  }

  for (child, parents) in [
    (
      "p",
      "aside canvas center dd dialog div fieldset footer form header hgroup li main nav object search slot",
    ),
    ("li", "menu ol ul"),
    ("dd", "div dl"),
    ("option", "datalist optgroup select"),
    ("optgroup", "select"),
  ] {
    for parent in parents.words() {
      expect cell_text("<{parent}><{child}>a</{parent}>b")
        == cell_text("<{parent}><{child}>a</{child}></{parent}>b")
    }
  }
}

test "a malformed tag neither widens a cell nor loses one" {
  expect outline("<table><td>1<td class='a>2<td>3</table>") == "tbody(1)"
  expect outline("<table><td>1</b title='><td>'><td>2</ table><td>3") == "tbody(1,2,3)"
  for (tag, colspan) in [("<td colspan==2>", some("=2")), ("<td class='a'\u{a0}colspan=2>", none)] {
    expect parse("<table>{tag}").tables[0].row_groups[0].rows[0][0].tag.get("colspan") == colspan
  }
}

test "a tag that's only mentioned in a title, a script or an example isn't part of the page" {
  for name in ["table", "template", "style"] {
    expect outline("<title>The <{name}> element</title><table><td>1") == "tbody(1)"
  }

  script = `<script><!-- document.write("<script src=a></script><td>ad") //--></script>`
  expect outline("<table><td>1{script}<td>2") == "tbody(1,2)"
  expect outline("<table><td><xmp><td>&lt;</xmp><td>2") == "tbody(<td>&lt;,2)"
}

test "an icon's title is heard, and may hold markup" {
  expect cell_text("<svg><title><!---->Up</title></svg>") == "Up"
  expect outline("<table><td><svg><title>Up</svg><td>2") == "tbody(Up,2)"
}

test "a legend is kept apart from the words after it" {
  expect cell_text("<fieldset><legend>Size</legend>Small</fieldset>") == "Size Small"
}

// These are the elements of HTML, old and new, and of SVG's text, that can hold a cell's words.
const elements = "a abbr acronym address article aside b bdi bdo big blockquote button canvas center cite code data dd del details dfn dialog dir div dl dt em fieldset figcaption figure font footer form h1 h2 h3 h4 h5 h6 header hgroup i ins kbd label legend li listing main map mark menu nav nobr noscript ol optgroup option output p picture pre q ruby s samp search section small span strike strong sub summary sup text time tspan tt u ul var xmp"

test "words are kept apart just where a browser's own style parts them" {
  for name in elements.words() {
    words = if appearance.separates_words(name) { "a b c" } else { "abc" }
    expect "{name}: {cell_text("a<{name}>b</{name}>c")}" == "{name}: {words}"
  }

  expect cell_text("a<plaintext>b") == "a b"
  expect cell_text("<svg><title>Up</title>5</svg>") == "Up 5"
}

// Expects this text of a <td>, of a caption and of an ARIA cell that each hold `html`.
fn expect_heard(html: Str, text: Str) {
  in_aria = outline("<x-grid role=grid><x-row role=row><x-cell role=cell>{html}")
  expect (html, cell_text(html)) == (html, text)
  expect (html, parse("<table><caption>{html}").tables[0].caption) == (html, text)
  expect (html, in_aria) == (html, "tbody({text})")
}

test "a hidden element gives no label, title or control, and nothing in it is brought back" {
  expect_heard("<i hidden aria-label=A></i><b hidden><i title=B></i></b><i title=C></i>", "C")
  expect_heard("<button hidden></button><b hidden><a href=x></a></b>", "")
  expect_heard("a<b hidden><i aria-hidden=false>x</i><i hidden>y</i>z</b>b", "ab")
  expect_heard("a<b hidden><b>x</b>y</p></br></div></b>b", "ab")
}

test "a hidden element ends where any other would" {
  expect_heard("a<svg aria-hidden='true'/>b<textarea hidden>x</textarea>c<i hidden />x", "abc")
  expect_heard("<select><option hidden>x<option>a</select>", "[select] a")
  expect_heard("a<p hidden>x<p hidden>y</p>b", "ab")
  expect_heard("<b>a<div hidden>x</b>b", "ab")
  expect_heard("<div>a<b hidden>x</div>b", "a b")
}

test "a paragraph or an item that a hidden one ends still keeps words apart" {
  for name in ["p", "li", "dd", "option"] {
    expect_heard("<{name}>a</{name}><{name} hidden>x</{name}>b", "a b")
    expect_heard("<{name}>a<{name} hidden>x</{name}>b", "a b")
  }
}

test "a hidden element that's left open hides nothing after its cell or caption" {
  expect outline("<table><caption><b hidden>x<td>a<b hidden>x<td>b<i hidden></td><td>c")
    == "tbody(a,b,c)"
  expect outline("<ul role=grid><li role=row><i role=cell>a<b hidden>x</i><i role=cell>b")
    == "tbody(a,b)"
}

test "a caption that's itself hidden still gives its text" {
  expect parse("<table><caption hidden>a<b hidden>x</b>").tables[0].caption == "a"
}

test "a table that's hidden in a cell isn't mentioned there, but has its number and its text" {
  cells = ["<table><td>", "<ul role=grid><li role=row><i role=cell>"]
  tables = [
    "<table LOOK><td>x<u hidden>y</u>z<u hidden></table>",
    "<div role=grid LOOK><p role=row><b role=cell>x<u hidden>y</u>z<u hidden></div>",
  ]
  for cell in cells {
    for table in tables {
      (shown, hidden) = (table.replace("LOOK", ""), table.replace("LOOK", "hidden"))
      for inner in [hidden, "<nav hidden>y{shown}y</nav>", "<nav hidden>y{hidden}y</nav>"] {
        expect (inner, outline("{cell}a{inner}b{shown}c"))
          == (inner, "tbody(ab [table 3] c) | tbody(xz) | tbody(xz)")
      }
    }
  }
}

test "a hidden table that lacks its end tag hides nothing after it ends" {
  expect cell_text("a<table hidden><tr><table></table>b") == "a [table 3] b"
  expect cell_text("<div>a<b role=grid hidden><i role=row><u role=cell>x</div>b") == "a b"
  expect cell_text("a<br role=grid hidden>b") == "ab"
  expect cell_text("<p>a<table hidden></table>b") == "a b"
}

// An element's look goes in place of its "?", and what it holds in place of any "$".
const shapes: List<Text> = [
  "<span?>$</span>",
  "<div?>$</div>",
  "<i title=Tip?>$</i>",
  "<b aria-label=Label?>$</b>",
  "<a href=x?>$</a>",
  "<u role=checkbox?>$</u>",
  "<ul?><li>$</li></ul>",
  "<svg?><title>Icon</title><path /></svg>",
  "<svg? />",
  "<img alt=Alt?>",
  "<input?>",
  "<br?>",
  "<table?><tr><td>$</table>",
  "<div role=grid?><div role=row><div role=cell>$</div></div></div>",
]

// Returns some HTML, and the same with its hidden elements never written.
fn draw_content(edit rng: random.Rng, depth: Int) -> (Text, Text) {
  var whole = "", shown = ""
  for _ in 0..rng.between(0, 3) {
    if depth == 0 or rng.chance(0.3) {
      word = drawn.pick(edit rng, ["a", "b", " "])
      whole.add(word)
      shown.add(word)
      continue
    }

    shape = drawn.pick(edit rng, shapes)
    look = if rng.chance(0.5) { drawn.pick(edit rng, drawn.Look.all) } else { :plain }
    (inside, shown_inside) = draw_content(edit rng, depth - 1)
    whole.add(shape.replace("?", look.attribute).replace("$", inside))
    if not look.is_hidden { shown.add(shape.replace("?", "").replace("$", shown_inside)) }
  }

  (whole, shown)
}

// Hidden tables are numbered too, so the numbers of the others are left out.
fn first_table_text(html: Str) -> Text {
  table = parse(html).tables[0]
  cells = table.row_groups.flat_map(group => group.rows.flat_map(row => row))
  text = "{table.caption}|{cells.map(cell => cell.text).join("|")}"
  text.split_in(digits).list().join("")
}

const digits = ascii_set("0123456789")

test "a cell or a caption has the text that it would if what's hidden weren't written" (seed: u64) {
  var rng = random.new(seed)
  for around in [
    "<table><caption>$<th>$<td>$<td>end",
    "<nav role=grid><nav role=row><nav role=rowheader>$</nav><nav role=cell>$</nav><i role=cell>end",
  ] {
    for _ in 0..5 {
      (whole, shown) = draw_content(edit rng, 3)
      expect (whole, first_table_text(around.replace("$", whole)))
        == (whole, first_table_text(around.replace("$", shown)))
    }
  }
}

test "a hidden row group still ends a run of rows that have no group" {
  expect outline("<table><tr><td>a<tbody hidden>{each("", "<tr><td>x")}</tbody><tr><td>b")
    == "tbody(a) tbody(b)"
}
