import random
import server/scenarios
import ../drawn
import ../main { reported, run_on, run_on_files }
import ../review { Review }
import ../samples
import ../tokenizer { Position }

fn places_of(kind: problems.Kind, html: Str) -> List<Position> {
  parsed = samples.parse(html)
  Review.of(parsed).problems.filter(problem => problem.kind == kind).map(problem => problem.at)
}

// Returns the position just after a line of ASCII.
fn just_after(html: Str) -> Position { Position { line: 1, column: html.size + 1 } }

const containers = "template script style textarea iframe noembed noframes title xmp plaintext"

const scraps =
  "<|</|>|/>|<a|</a| b=|\"|'| |<!--|-->|--!>|-|<!|<?|<![CDATA[|<svg>|<template>|</template>"

table Step    | html: Str {
  plain       | "<template>"
  shadow      | "<template shadowrootmode=open>"
  bare_shadow | "<TEMPLATE ShadowRootMode>"
  close       | "</template>"
  whole_table | "<table><td>1</table>"
  open_table  | "<table role=none><td>"
  whole_grid  | "<div role=grid></div>"
  open_grid   | "<div role=table>"
}

test "nesting is bounded, and the page goes on after it" {
  depth = max_nesting + 5
  nest = "{"<table><th>x".repeat(depth)}{"</table>".repeat(depth)}"
  html = samples.parse("{nest}<table><th>last</table>")
  checked = Review.of(html)
  expect checked.problems.count(problem => problem.kind == :too_deep) == 1
  expect checked.tables.count(table => table.outcome is :checked(_)) == max_nesting + 1
  expect checked.tables[max_nesting + 1].outcome is :checked(last)
    and last.grid.cells[0].text == "last"
}

test "the first table that's too deep is listed, and those inside it only use up numbers"
    with scenarios {
  nest = "<table role=none><td>\n".repeat(34) + "</table>".repeat(34)
  var expected = "Page -\n\n"
  for number in 1..=32 {
    expected.add("Table {number} at line {number}")
    if number > 1 { expected.add(", inside table {number - 1}") }
    expected.add(": marked as layout, so no headers are announced\n\n")
  }

  expected += """
    Table 33 at line 33, inside table 32: nested too deeply to check

    Table 35 at line 36: 2 rows, 1 column
      R1 C1 "A" (column header)
      R2 C1 "1" | column: "A" (guess)

    Problems: 0 errors, 1 warning, 0 notes
      -:33:1: warning: table 33: tables are nested more than 32 deep, so this one and any inside it aren't checked [too-deep]
    """
  expect run_on("{nest}\n<table><tr><th>A<tr><td>1</table>\n") == reported(expected, exit_code: 0)
}

test "markup that's never closed is an error, and the tables before it are reported"
    with scenarios {
  pages: List<(Str, [u8])> = [
    ("a.html", "<table><tr><th>Item<tr><td>Pen</table>\n<p>Hi<!-- old <table><td>1</table>\n"),
    ("b.html", "<p>See <a href=\"x>this</a>\n<table><td>1</table>\n"),
    ("c.html", "<p>Hi</p>\n<script>var a;\n<table><td>1</table>\n"),
    ("d.html", "<div><template><p>Hi<!-- old\n<table><td>1</table>\n"),
  ]
  expected = """
    Page a.html

    Table 1 at line 1: 2 rows, 1 column
      R1 C1 "Item" (column header)
      R2 C1 "Pen" | column: "Item" (guess)

    Problems: 1 error, 0 warnings, 0 notes
      a.html:2:6: error: this is never closed, so the rest of the page isn't checked [unclosed-markup]

    Page b.html
    No tables were checked.

    Problems: 1 error, 0 warnings, 0 notes
      b.html:1:8: error: this is never closed, so the rest of the page isn't checked [unclosed-markup]

    Page c.html
    No tables were checked.

    Problems: 1 error, 0 warnings, 0 notes
      c.html:2:1: error: this is never closed, so the rest of the page isn't checked [unclosed-markup]

    Page d.html
    No tables were checked.

    Problems: 1 error, 0 warnings, 0 notes
      d.html:1:6: error: this is never closed, so the rest of the page isn't checked [unclosed-markup]
    """
  expect run_on_files(pages) == reported(expected, exit_code: 1)
}

test "whatever comes before a table, it's either found, or one error says why not" (seed: u64) {
  var rng = random.new(seed)
  for name in containers.words() {
    own_tags = "<{name}>|<{name} |</{name}>|</{name} "
    few = drawn.few_of(edit rng, scraps, 5) + own_tags.split('|').list()
    for _ in 0..3 {
      soup = drawn.soup(edit rng, few, 11)
      html = "{soup}><table></table>"
      tables = samples.parse(html).tables
      expect (html, tables.size + places_of(:unclosed_markup, html).size) == (html, 1)
    }
  }
}

test "the error is at the earliest markup that's still open when the page ends" {
  var openers = "<!--|<!-- >|<!x|<?x|</ |<a|</a|<a b='>|</a b='>".split('|').map(start => "{start}")
  for name in containers.words() { openers.extend(["<{name}>", "<{name}>a</{name} "]) }
  for before in ["", "<table><td>1", "<!----><script/><style></style><template></template>"] {
    for opener in openers {
      for rest in ["", " a", " <!-- <a b=\""] {
        html = "{before}{opener}{rest}"
        expect (html, places_of(:unclosed_markup, html)) == (html, [just_after(before)])
      }
    }
  }

  expect places_of(:unclosed_markup, "<template><template><template></template><xmp>")
    == [just_after("")]
  expect places_of(:unclosed_markup, "<p>\r\né<!--\n-->é<!--\n")
    == [Position { line: 3, column: 5 }]
}

test "a page may end in text, or with an ordinary element open" {
  for html in ["<div><p>a", "a <", "a </", "a &amp", "<svg><title>a", "</template>", "<!-->"] {
    expect places_of(:unclosed_markup, html).is_empty()
  }
}

test "a table in a shadow root gets a warning, and no number" with scenarios {
  pages: List<(Str, [u8])> = [
    ("a.html", "<div><template shadowrootmode=open><table><td>1</table></template></div>\n"),
    (
      "b.html",
      "<template><div><template shadowrootmode=open><table><td>1</table></template></div></template>\n<div><template shadowrootmode=closed><table><td>2</table></template></div>\n<table><tr><th>Item<tr><td>Pen</table>\n",
    ),
  ]
  expected = """
    Page a.html
    No tables were checked.

    Problems: 0 errors, 1 warning, 0 notes
      a.html:1:36: warning: this table is in a shadow root, so it isn't checked [shadow-table]

    Page b.html

    Table 1 at line 3: 2 rows, 1 column
      R1 C1 "Item" (column header)
      R2 C1 "Pen" | column: "Item" (guess)

    Problems: 0 errors, 1 warning, 0 notes
      b.html:2:38: warning: this table is in a shadow root, so it isn't checked [shadow-table]
    """
  expect run_on_files(pages) == reported(expected, exit_code: 0)
}

test "an ARIA table in a shadow root gets a warning, and ARIA's spans mean nothing on a <td>"
    with scenarios {
  pages: List<(Str, [u8])> = [
    (
      "a.html",
      "<x-grid><template shadowrootmode=open><div role=grid><div role=row><i role=gridcell>1</i></div></div></template></x-grid>\n",
    ),
    (
      "b.html",
      "<table role=grid><tr><th>Item<th>Price<tr><td aria-colindex=2 aria-colspan=2>Pen<td>3</table>\n",
    ),
  ]
  expected = """
    Page a.html
    No tables were checked.

    Problems: 0 errors, 1 warning, 0 notes
      a.html:1:39: warning: this table is in a shadow root, so it isn't checked [shadow-table]

    Page b.html

    Table 1 at line 1: 2 rows, 2 columns
      R1 C1 "Item" (column header)
      R1 C2 "Price" (column header)
      R2 C1 "Pen" | column: "Item" (guess)
      R2 C2 "3" | column: "Price" (guess)

    Problems: none
    """
  expect run_on_files(pages) == reported(expected, exit_code: 0)
}

test "a NUL doesn't cost a table in a shadow root its warning" with scenarios {
  run = run_on("<template shadowrootmode=open><table></table></template>\u{0}")
  expect run.exit_code == 0 and run.stdout.contains("[shadow-table]")
}

test "a table that no plain template is around is either numbered or warned of" (seed: u64) {
  var rng = random.new(seed)
  for length in 1..=12 {
    var html = "", around = List<Step>(), numbered = List<Position>(), warned = List<Position>()
    for _ in 0..length {
      step = drawn.pick(edit rng, Step.all)
      match step {
        :plain | :shadow | :bare_shadow => around.push(step)
        :close => _ = around.pop()
        _ if around.is_empty() => numbered.push(just_after(html))
        _ if not around.has(:plain) => warned.push(just_after(html))
        else => {}
      }

      html.add(step.html)
    }

    expect (html, places_of(:shadow_table, html)) == (html, warned)
    expect samples.parse(html).tables.map(table => (table.number, table.at))
      == List.filled_by(numbered.size, index => (index + 1, numbered[index]))

    lines = samples.report_lines(html)
    is_all_read = warned.is_empty() and around.is_empty()
    expect lines.has("It has no tables.") == (numbered.is_empty() and is_all_read)
    expect lines.has("No tables were checked.") == (numbered.is_empty() and not is_all_read)
  }
}
