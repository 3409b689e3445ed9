import ./page { GroupKind }
import ./samples { outline, parse }

test "end tags and the start tags of rows and bodies can be left out" {
  expect outline("<table><thead><th>a<th>b<tbody><tr><td>c<td>d<tr><td>e</table>")
    == "thead(a,b) tbody(c,d/e)"
  expect outline("<table><td>a</tr><td>b</tbody><td>c<tfoot><tr>") == "tbody(a/b) tbody(c) tfoot()"
}

test "an end tag that matches nothing is ignored" {
  expect outline("</table></td><table><th>a</td>b</thead></caption>c</th>lost<td>d")
    == "tbody(abc,d)"
}

test "a nested table keeps its cells and end tags to itself" {
  html = "<table><tr><td>a<table></td></tr><td>x<td>y</table>b<td>c</table><table><td>z"
  expect outline(html) == "tbody(a [table 2] b,c) | tbody(x,y) | tbody(z)"
  expect parse(html).tables.map(table => (table.parent, table.depth, table.has_end_tag))
    == [(none, 1, true), (some(1), 2, true), (none, 1, false)]
}

test "a table that isn't in a cell ends the one before" {
  expect outline("<table><td>a</td><table><td>b</table><td>c") == "tbody(a) | tbody(b)"
}

test "captions, column groups, ids and stray cells are recorded" {
  page = parse("<td id=a><table id=a><caption>One<caption>Two<col><col><colgroup><td>x")
  expect page.tables[0].caption == "One"
  expect page.tables[0].column_groups.map(group => group.columns.size) == [2, 0]
  expect page.ids.get("a") == Position { line: 1, column: 1 }
  expect page.stray_cells == [Position { line: 1, column: 1 }]
}

test "templates aren't part of the page" {
  expect outline("<table><template><td>x<template></template><td>y</template><td>a") == "tbody(a)"
}

data SampleCell { is_header: Bool, has_table: Bool, has_end_tag: Bool }
data SampleRow { cells: List<SampleCell>, has_end_tag: Bool }
data SampleGroup { kind: GroupKind, rows: List<SampleRow>, has_end_tag: Bool }

fn sample_html(groups: [SampleGroup], all_end_tags: Bool) -> Text {
  var html = "<table>"
  for group in groups {
    html.add("<{group.kind.name}>")
    for row in group.rows {
      html.add("<tr>")
      for index, cell in row.cells {
        name = if cell.is_header { "th" } else { "td" }
        html.add("<{name}>{index}")
        if cell.has_table {
          html.add(if all_end_tags { "<table><td>x</td></table>" } else { "<table><td>x</table>" })
        }

        if cell.has_end_tag or all_end_tags { html.add("</{name}>") }
      }

      if row.has_end_tag or all_end_tags { html.add("</tr>") }
    }

    if group.has_end_tag or all_end_tags { html.add("</{group.kind.name}>") }
  }

  html + "</table>"
}

test "leaving out optional end tags changes nothing" (groups: List<SampleGroup>) {
  short = sample_html(groups, all_end_tags: false)
  expect outline(short) == outline(sample_html(groups, all_end_tags: true))
  expect parse(short).tables[0].row_groups.map(group => group.rows.map(row => row.size))
    == groups.map(group => group.rows.map(row => row.cells.size))
}

test "a malformed tag neither widens a cell nor loses one" {
  expect outline("<table><td>1<td class='a>2<td>3</table>") == "tbody(1)"
  expect outline("<table><td>1</b title='><td>'><td>2</ table><td>3") == "tbody(1,2,3)"
  for (tag, colspan) in [("<td colspan==2>", some("=2")), ("<td class='a'\u{a0}colspan=2>", none)] {
    expect parse("<table>{tag}").tables[0].row_groups[0].rows[0][0].tag.get("colspan") == colspan
  }
}

test "a tag that's only mentioned in a title, a script or an example isn't part of the page" {
  for name in ["table", "template", "style"] {
    expect outline("<title>The <{name}> element</title><table><td>1") == "tbody(1)"
  }

  script = `<script><!-- document.write("<script src=a></script><td>ad") //--></script>`
  expect outline("<table><td>1{script}<td>2") == "tbody(1,2)"
  expect outline("<table><td><xmp><td>&lt;</xmp><td>2") == "tbody(<td>&lt;,2)"
}
