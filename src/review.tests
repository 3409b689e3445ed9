import random
import ./drawn
import ./samples

test "nesting is bounded, and the page goes on after it" {
  depth = max_nesting + 5
  nest = "{"<table><th>x".repeat(depth)}{"</table>".repeat(depth)}"
  html = samples.parse("{nest}<table><th>last</table>")
  checked = Review.of(html)
  expect checked.problems.count(problem => problem.kind == :too_deep) == 1
  expect checked.tables.count(table => table.outcome is :checked(_)) == max_nesting + 1
  expect checked.tables[max_nesting + 1].outcome is :checked(last)
    and last.grid.cells[0].text == "last"
}

// Returns the report's lines for one table's cells, and then the code of each of its problems.
// Those about a named header's id are left out, since they do depend on the ids in the rest of the
// page.
fn said_of(html: Str, number: Int) -> List<Text> {
  var said = List<Text>(), is_inside = false
  for line in samples.report_lines(html) {
    if line.starts_with("Table ") { is_inside = line.starts_with("Table {number} ") }
    if is_inside and line.starts_with("  R") { said.push(line) }
    if line.contains(": table {number}: ") and line.cut_last('[').1 is some(code) {
      if code is not "shadowed-id]" | "weak-reference]" { said.push(code) }
    }
  }

  said
}

// Writes the table with `html` in one of its cells, or in its caption.
fn holding(take outer: drawn.Table, html: Str, seed: u64) -> Text {
  var rng = random.new(seed)
  var left = rng.between(0, outer.cell_count())
  if left == 0 { outer.caption_html = html }
  for edit group in outer.groups {
    for edit row in group.rows {
      for edit cell in row.cells {
        left -= 1
        if left == 0 { cell.inner_html = html }
      }
    }
  }

  outer.html()
}

test "two tables get the same headers with one inside the other as they do alone" (seed: u64) {
  tables = drawn.both_kinds(seed, 4)
  for index, outer in tables {
    inner = tables[(index + 1) % tables.size].html()
    nested = holding(outer, inner, seed)
    expect said_of(nested, 2) == said_of(inner, 1)
    expect said_of(nested, 1) == said_of(holding(outer, " [table 2]", seed), 1)
  }
}

fn places_of(kind: problems.Kind, html: Str) -> List<Position> {
  parsed = samples.parse(html)
  Review.of(parsed).problems.filter(problem => problem.kind == kind).map(problem => problem.at)
}

// Returns the position just after a line of ASCII.
fn just_after(html: Str) -> Position { Position { line: 1, column: html.size + 1 } }

const containers = "template script style textarea iframe noembed noframes title xmp plaintext"

const scraps =
  "<|</|>|/>|<a|</a| b=|\"|'| |<!--|-->|--!>|-|<!|<?|<![CDATA[|<svg>|<template>|</template>"

test "whatever comes before a table, it's either found, or one error says why not" (seed: u64) {
  var rng = random.new(seed)
  for name in containers.words() {
    own_tags = "<{name}>|<{name} |</{name}>|</{name} "
    few = drawn.few_of(edit rng, scraps, 5) + own_tags.split('|').list()
    for _ in 0..3 {
      soup = drawn.soup(edit rng, few, 11)
      html = "{soup}><table></table>"
      tables = samples.parse(html).tables
      expect (html, tables.size + places_of(:unclosed_markup, html).size) == (html, 1)
    }
  }
}

test "the error is at the earliest markup that's still open when the page ends" {
  var openers = "<!--|<!-- >|<!x|<?x|</ |<a|</a|<a b='>|</a b='>".split('|').map(start => "{start}")
  for name in containers.words() { openers.extend(["<{name}>", "<{name}>a</{name} "]) }
  for before in ["", "<table><td>1", "<!----><script/><style></style><template></template>"] {
    for opener in openers {
      for rest in ["", " a", " <!-- <a b=\""] {
        html = "{before}{opener}{rest}"
        expect (html, places_of(:unclosed_markup, html)) == (html, [just_after(before)])
      }
    }
  }

  expect places_of(:unclosed_markup, "<template><template><template></template><xmp>")
    == [just_after("")]
  expect places_of(:unclosed_markup, "<p>\r\né<!--\n-->é<!--\n")
    == [Position { line: 3, column: 5 }]
}

test "a page may end in text, or with an ordinary element open" {
  for html in ["<div><p>a", "a <", "a </", "a &amp", "<svg><title>a", "</template>", "<!-->"] {
    expect places_of(:unclosed_markup, html).is_empty()
  }
}

table Step    | html: Str {
  plain       | "<template>"
  shadow      | "<template shadowrootmode=open>"
  bare_shadow | "<TEMPLATE ShadowRootMode>"
  close       | "</template>"
  whole_table | "<table><td>1</table>"
  open_table  | "<table role=none><td>"
  whole_grid  | "<div role=grid></div>"
  open_grid   | "<div role=table>"
}

test "a table that no plain template is around is either numbered or warned of" (seed: u64) {
  var rng = random.new(seed)
  for length in 1..=12 {
    var html = "", around = List<Step>(), numbered = List<Position>(), warned = List<Position>()
    for _ in 0..length {
      step = drawn.pick(edit rng, Step.all)
      match step {
        :plain | :shadow | :bare_shadow => around.push(step)
        :close => _ = around.pop()
        _ if around.is_empty() => numbered.push(just_after(html))
        _ if not around.has(:plain) => warned.push(just_after(html))
        else => {}
      }

      html.add(step.html)
    }

    expect (html, places_of(:shadow_table, html)) == (html, warned)
    expect samples.parse(html).tables.map(table => (table.number, table.at))
      == List.filled_by(numbered.size, index => (index + 1, numbered[index]))

    lines = samples.report_lines(html)
    is_all_read = warned.is_empty() and around.is_empty()
    expect lines.has("It has no tables.") == (numbered.is_empty() and is_all_read)
    expect lines.has("No tables were checked.") == (numbered.is_empty() and not is_all_read)
  }
}
