import html/appearance
import ./page { GroupKind }
import ./samples { cell_text, outline, parse }

test "end tags and the start tags of rows and bodies can be left out" {
  expect outline("<table><thead><th>a<th>b<tbody><tr><td>c<td>d<tr><td>e</table>")
    == "thead(a,b) tbody(c,d/e)"
  expect outline("<table><td>a</tr><td>b</tbody><td>c<tfoot><tr>") == "tbody(a/b) tbody(c) tfoot()"
}

test "an end tag that matches nothing is ignored" {
  expect outline("</table></td><table><th>a</td>b</thead></caption>c</th>lost<td>d")
    == "tbody(abc,d)"
}

test "a nested table keeps its cells and end tags to itself" {
  html = "<table><tr><td>a<table></td></tr><td>x<td>y</table>b<td>c</table><table><td>z"
  expect outline(html) == "tbody(a [table 2] b,c) | tbody(x,y) | tbody(z)"
  expect parse(html).tables.map(table => (table.parent, table.depth, table.has_end_tag))
    == [(none, 1, true), (some(1), 2, true), (none, 1, false)]
}

test "a table that isn't in a cell ends the one before" {
  expect outline("<table><td>a</td><table><td>b</table><td>c") == "tbody(a) | tbody(b)"
}

test "captions, column groups, ids and stray cells are recorded" {
  page = parse("<td id=a><table id=a><caption>One<caption>Two<col><col><colgroup><td>x")
  expect page.tables[0].caption == "One"
  expect page.tables[0].column_groups.map(group => group.columns.size) == [2, 0]
  expect page.ids.get("a") == Position { line: 1, column: 1 }
  expect page.stray_cells == [Position { line: 1, column: 1 }]
}

test "templates aren't part of the page" {
  expect outline("<table><template><td>x<template></template><td>y</template><td>a") == "tbody(a)"
}

test "a cell's text is what a listener would hear" {
  expect cell_text(" <b>Net</b>work<br>load<p>now</p>&nbsp;") == "Network load now"
  expect cell_text("<img alt=Yes><img alt=''><img>") == "Yes [image]"
  expect cell_text("<input type=HIDDEN><input aria-label=Age>") == "[input Age]"
  expect cell_text("<i aria-label=Done></i>") == "Done"
  expect cell_text("<a title=More>Go</a>") == "Go"
  expect outline("<table><th aria-label=Number>#") == "tbody(Number)"
}

data SampleCell { is_header: Bool, has_table: Bool, has_end_tag: Bool }
data SampleRow { cells: List<SampleCell>, has_end_tag: Bool }
data SampleGroup { kind: GroupKind, rows: List<SampleRow>, has_end_tag: Bool }

fn sample_html(groups: [SampleGroup], all_end_tags: Bool) -> Text {
  var html = "<table>"
  for group in groups {
    html.add("<{group.kind.name}>")
    for row in group.rows {
      html.add("<tr>")
      for index, cell in row.cells {
        name = if cell.is_header { "th" } else { "td" }
        html.add("<{name}>{index}")
        if cell.has_table {
          html.add(if all_end_tags { "<table><td>x</td></table>" } else { "<table><td>x</table>" })
        }

        if cell.has_end_tag or all_end_tags { html.add("</{name}>") }
      }

      if row.has_end_tag or all_end_tags { html.add("</tr>") }
    }

    if group.has_end_tag or all_end_tags { html.add("</{group.kind.name}>") }
  }

  html + "</table>"
}

test "leaving out optional end tags changes nothing" (groups: List<SampleGroup>) {
  short = sample_html(groups, all_end_tags: false)
  expect outline(short) == outline(sample_html(groups, all_end_tags: true))
  expect parse(short).tables[0].row_groups.map(group => group.rows.map(row => row.size))
    == groups.map(group => group.rows.map(row => row.cells.size))
}

// The names are from the HTML standard's rules for when each end tag is optional.
test "words don't run together where an end tag inside a cell is left out" {
  for name in samples.paragraph_enders.words() {
    expect cell_text("<p>a<{name}>b") == cell_text("<p>a</p><{name}>b")
  }

  for (child, parents) in [
    (
      "p",
      "aside canvas center dd dialog div fieldset footer form header hgroup li main nav object search slot",
    ),
    ("li", "menu ol ul"),
    ("dd", "div dl"),
    ("option", "datalist optgroup select"),
    ("optgroup", "select"),
  ] {
    for parent in parents.words() {
      expect cell_text("<{parent}><{child}>a</{parent}>b")
        == cell_text("<{parent}><{child}>a</{child}></{parent}>b")
    }
  }
}

test "a malformed tag neither widens a cell nor loses one" {
  expect outline("<table><td>1<td class='a>2<td>3</table>") == "tbody(1)"
  expect outline("<table><td>1</b title='><td>'><td>2</ table><td>3") == "tbody(1,2,3)"
  for (tag, colspan) in [("<td colspan==2>", some("=2")), ("<td class='a'\u{a0}colspan=2>", none)] {
    expect parse("<table>{tag}").tables[0].row_groups[0].rows[0][0].tag.get("colspan") == colspan
  }
}

test "a tag that's only mentioned in a title, a script or an example isn't part of the page" {
  for name in ["table", "template", "style"] {
    expect outline("<title>The <{name}> element</title><table><td>1") == "tbody(1)"
  }

  script = `<script><!-- document.write("<script src=a></script><td>ad") //--></script>`
  expect outline("<table><td>1{script}<td>2") == "tbody(1,2)"
  expect outline("<table><td><xmp><td>&lt;</xmp><td>2") == "tbody(<td>&lt;,2)"
}

test "an icon's title is heard, and may hold markup" {
  expect cell_text("<svg><title><!---->Up</title></svg>") == "Up"
  expect outline("<table><td><svg><title>Up</svg><td>2") == "tbody(Up,2)"
}

test "a legend is kept apart from the words after it" {
  expect cell_text("<fieldset><legend>Size</legend>Small</fieldset>") == "Size Small"
}

// These are the elements of HTML, old and new, and of SVG's text, that can hold a cell's words.
const elements = "a abbr acronym address article aside b bdi bdo big blockquote button canvas center cite code data dd del details dfn dialog dir div dl dt em fieldset figcaption figure font footer form h1 h2 h3 h4 h5 h6 header hgroup i ins kbd label legend li listing main map mark menu nav nobr noscript ol optgroup option output p picture pre q ruby s samp search section small span strike strong sub summary sup text time tspan tt u ul var xmp"

test "words are kept apart just where a browser's own style parts them" {
  for name in elements.words() {
    words = if appearance.separates_words(name) { "a b c" } else { "abc" }
    expect "{name}: {cell_text("a<{name}>b</{name}>c")}" == "{name}: {words}"
  }

  expect cell_text("a<plaintext>b") == "a b"
  expect cell_text("<svg><title>Up</title>5</svg>") == "Up 5"
}
