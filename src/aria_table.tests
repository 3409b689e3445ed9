import random
import server/scenarios
import ./drawn
import ./main { reported, run_on, run_on_files }
import ./problems { Kind }
import ./samples { outline }
import ./wording

pub fn row(text: Str) -> Text { "<div role=row><i role=cell>{text}</i></div>" }
fn group(inside: Str) -> Text { "<div role=rowgroup>{inside}</div>" }
pub fn grid(inside: Str) -> Text { "<div role=grid>{inside}</div>" }

test "an ARIA table has one of three roles, and isn't a part of a <table>" {
  for role in ["table", "GRID", "' treegrid table'"] {
    expect outline("<x-list role={role}>{row("a")}") == "tbody(a)"
  }

  expect outline("<div role=list>{row("a")}<tbody role=grid>{row("b")}") == ""
  expect outline("<table role=grid><tr role=grid><td role=table>{row("a")}") == "tbody(a)"
  expect outline(grid("<tr role=row><td role=cell>a")) == ""
}

test "each run of rows makes a group, which only a group that's shown ends" {
  expect outline(grid("{row("a")}<nav>{row("b")}</nav>{group(row("c"))}{row("d")}{row("e")}"))
    == "tbody(a/b) tbody(c) tbody(d/e)"
  expect outline(grid("{row("a")}{group("")}{row("b")}")) == "tbody(a) tbody() tbody(b)"
  expect outline(grid("{row("a")}<nav hidden>{group(row("x"))}</nav>{row("b")}")) == "tbody(a/b)"
}

test "a part where it can't be one is only a wrapper" {
  expect outline(grid(row("a{group(row("b"))}c"))) == "tbody(a b c)"
  expect outline(grid("<div role=row>{row("a")}{group(row("b"))}<i role=cell>c")) == "tbody(a,b,c)"
  expect outline(grid(group("{row("a")}{group(row("b"))}{row("c")}"))) == "tbody(a/b/c)"
  expect outline(grid("<div role=row><b role=row hidden><i role=cell>x</b><i role=cell>a"))
    == "tbody(a)"
}

test "an ARIA table's headers come from their roles, whatever is wrapped around its parts"
    with scenarios {
  html = """
    <div role=grid aria-label=Orders>
    <div role=rowgroup><div role=row>
    <div role=columnheader abbr=No>Order</div><div role=columnheader scope=row>Item</div>
    </div></div>
    <div class=scroll><div role=ROW>
    <div role=rowheader>A1</div>
    <div class=pad><div role=gridcell><div>Pen</div><div role=cell>blue</div></div></div>
    <div role=gridcell>3</div>
    </div></div>
    </div>

    """
  expected = """
    Page -

    Table 1 (ARIA grid) "Orders" at line 1: 2 rows, 3 columns
      R1 C1 "Order" (column header)
      R1 C2 "Item" (column header)
      R2 C1 "A1" (row header) | column: "Order" (scope)
      R2 C2 "Pen blue" | row: "A1" (scope) | column: "Item" (scope)
      R2 C3 "3" | row: "A1" (scope)

    Problems: 0 errors, 1 warning, 0 notes
      -:8:1: warning: table 1: R2 C3 "3" has no column header, though other cells do [no-column-header]
    """
  expect run_on(html) == reported(expected, exit_code: 0)
}

test "a void element holds nothing" {
  expect outline(grid("<hr role=row><div role=row><input role=cell aria-label=A>x<br role=cell>y"))
    == "tbody(/A,)"
  expect outline(grid("<div role=row><img hidden><i role=cell>a<img alt=b>")) == "tbody(a b)"
}

test "a slash closes an element of SVG, or one that holds no tags, and no other" {
  chart =
    "<svg role=table><g role=row><rect role=cell aria-label='a'/><path hidden /><text role=cell>b"
  expect outline(chart) == "tbody(a,b)"
  expect outline(grid("<svg aria-hidden='true'/><iframe hidden/>{row("a")}")) == "tbody(a)"
  expect outline(grid("<div role=row><i role='cell'/>a</i>")) == "tbody(a)"
  expect outline("<svg><foreignObject><div role='grid'/>{row("a")}") == "tbody(a)"
}

test "a stray end tag parts no words in a cell, unless it would in a browser" {
  expect outline(grid(row("a</section></td></table>b</br>c</p>d"))) == "tbody(ab c d)"
}

test "either kind of table may hold either, and keeps its parts to itself" {
  html = grid("{row("a{grid(row("b"))}")}<table><td>{row("c")}{grid(row("d"))}</table>{row("e")}")
  expect outline(html) == "tbody(a [table 2]/e) | tbody(b) | tbody(c [table 4]) | tbody(d)"
  expect samples.parse(html).tables.map(table => (table.parent, table.depth))
    == [(none, 1), (some(1), 2), (some(1), 2), (some(3), 3)]
}

test "tables of the two kinds hold each other, and none borrows" with scenarios {
  html = """
    <table><tr><th id=o>Order<tr><td>
    <div role=table>
    <div role=row><b role=columnheader id=i>Item</b><b role=columnheader>Parts</b></div>
    <div role=row>
    <div role=cell headers="o i">Pen</div>
    <div role=cell><table><tr><th>Part<tr role=row><td></div><b role=cell>Nib</b></table></div>
    </div>
    </div>
    </table>

    """
  expected = """
    Page -

    Table 1 at line 1: 2 rows, 1 column
      R1 C1 "Order" (column header)
      R2 C1 "[table 2]" | column: "Order" (guess)

    Table 2 (ARIA table) at line 2, inside table 1: 2 rows, 2 columns
      R1 C1 "Item" (column header)
      R1 C2 "Parts" (column header)
      R2 C1 "Pen" | column: "Item" (named)
      R2 C2 "[table 3]" | column: "Parts" (scope)

    Table 3 at line 6, inside table 2: 2 rows, 1 column
      R1 C1 "Part" (column header)
      R2 C1 "Nib" | column: "Part" (guess)

    Problems: 1 error, 1 warning, 0 notes
      -:5:1: error: table 2: R2 C1 "Pen" names the header "o", but the element with that id, at 1:12, isn't a cell of this table [broken-reference]
      -:5:1: warning: table 2: R2 C1 "Pen" has headers, which browsers only heed in a <table> [html-only]
    """
  expect run_on(html) == reported(expected, exit_code: 1)
}

test "whatever ends a <td> ends the ARIA table inside it" {
  for end in ["<td>", "</td><td>", "<tr><td>", "</tr><td>", "</tbody><td>", "</table><table><td>"] {
    html = "<table><td><div role=grid><div role=row><i role=cell>a</th>b{end}c</div>d"
    tables = outline(html).split_text(" | ").list()
    expect tables[1] == "tbody(ab)" and outline(html).contains("c d)")
  }
}

test "nesting is bounded, whichever kinds of table it's made of" {
  html = "{"<div role=grid><table><td>".repeat(16)}<div role=grid><div role=grid>"
  expect samples.problems_in(html, [:too_deep]).size == 1
  expect samples.report_lines(html)
    .has("Table 33 (ARIA grid) at line 1, inside table 32: nested too deeply to check")
}

test "a table is unclosed only if it needs an end tag, and lacks its own" {
  for (html, lacked) in [
    ("<div role=grid><div role=row><b></div></div>", ""),
    ("<ul><li role=grid><li><p role=grid></ul><br role=grid><body role=grid>", ""),
    ("<div role=grid><div></div>", "div"),
    ("<b><span role=grid></b></span>", "span"),
    ("<p><span role=grid><div></div></span>", "span"),
    ("<div role=grid><table></div></table>", "div"),
    ("<table><td><div role=grid></table></div>", "div"),
    ("<x\u{1b}y role=grid>", "x\u{fffd}y"),
  ] {
    warning =
      "unclosed_table: the table has no </{lacked}>, so it may not end where its author meant it to"
    expect (html, samples.problems_in(html, [Kind.unclosed_table]).join("\n"))
      == (html, if lacked == "" { "" } else { warning })
  }
}

test "an ARIA table ends with the element around it, and its parts' end tags may be left out"
    with scenarios {
  html = """
    <section><div role=table><ul role=rowgroup>
    <li role=row><p role=columnheader>Item<p role=columnheader>Price
    <li role=row><p role=cell>Red<br>pen</span><p role=cell><b>3
    </ul></section>
    <div role=row><i role=cell>After</i></div>

    """
  expected = """
    Page -

    Table 1 (ARIA table) at line 1: 2 rows, 2 columns
      R1 C1 "Item" (column header)
      R1 C2 "Price" (column header)
      R2 C1 "Red pen" | column: "Item" (scope)
      R2 C2 "3" | column: "Price" (scope)

    Problems: 0 errors, 1 warning, 0 notes
      -:1:10: warning: table 1: the table has no </div>, so it may not end where its author meant it to [unclosed-table]
    """
  expect run_on(html) == reported(expected, exit_code: 0)
}

test "scope means nothing on an ARIA cell, and no message calls one a <td>" {
  cells = "<b role=columnheader scope=colgroup>A</b><b role=rowheader scope=x>B</b><i role=cell scope=col id=c>C</i><i role=cell headers=c>D</i>"
  html = grid("<div role=row>{cells}</div>")
  expect samples.check(html).0.facings.map(facing => facing?.scope)
    == [some(:col), some(:row), none, none]
  expect samples.problems_in(html, [:invalid_scope, :data_cell_scope, :weak_reference]) == [
    `weak_reference: R1 C3 "C" is named as the header "c", but it's a data cell, which some screen readers skip`,
  ]
  expect samples.problems_in(grid(row("a")), Kind.all) == [
    `no_headers: there are no headers, which orphans 1 cell; add cells with role="columnheader" or role="rowheader"`,
  ]
}

test "a cell in no row is misplaced unless it's hidden, and a table may be left empty" {
  misplaced = "misplaced_cell: this cell isn't in a row, so it's left out"
  empty = "empty_table: the table has no cells that can be checked"
  hidden = "hidden_cells: the report leaves out 1 hidden cell"
  expect samples.problems_in(grid(group("<i role=cell>{row("a")}</i>")), Kind.all)
    == [misplaced, empty]
  expect samples.problems_in(grid("<b hidden><i role=cell>a</i></b>"), Kind.all) == [empty, hidden]
  expect samples.problems_in(grid("<div role=row></div>"), Kind.all) == [empty]
  expect samples.problems_in("<table role=grid></table>", Kind.all).is_empty()
}

test "an ARIA cell in no row is an error, and an ARIA table with no cells gets a warning"
    with scenarios {
  pages: List<(Str, [u8])> = [
    (
      "a.html",
      "<div role=table>\n<div class=head><b role=columnheader>Item</b></div>\n<div role=row><i role=cell>Pen</i><i role=cell>3</i></div>\n</div>\n",
    ),
    (
      "b.html",
      "<div role=grid>\n<table role=presentation><tr role=row><td role=gridcell>1</table>\n</div>\n",
    ),
  ]
  expected = """
    Page a.html

    Table 1 (ARIA table) at line 1: 1 row, 2 columns
      R1 C1 "Pen" | no headers
      R1 C2 "3" | no headers

    Problems: 2 errors, 0 warnings, 0 notes
      a.html:1:1: error: table 1: there are no headers, which orphans 2 cells; add cells with role="columnheader" or role="rowheader" [no-headers]
      a.html:2:17: error: table 1: this cell isn't in a row, so it's left out [misplaced-cell]

    Page b.html

    Table 1 (ARIA grid) at line 1: 0 rows, 0 columns

    Table 2 at line 2, inside table 1: marked as layout, so no headers are announced

    Problems: 0 errors, 1 warning, 0 notes
      b.html:1:1: warning: table 1: the table has no cells that can be checked [empty-table]
    """
  expect run_on_files(pages) == reported(expected, exit_code: 1)
}

test "each attribute that's only for a <table> gets a warning, in a fixed order" {
  html = grid("<div role=row><i role=cell headers rowspan=70000 colspan=x>a</i></div>")
  expect samples.problems_in(html, [:html_only, :absurd_span, :invalid_span])
    == ["colspan", "rowspan", "headers"].map(
      name => "html_only: R1 C1 \"a\" has {name}, which browsers only heed in a <table>"
    )
}

test "an ARIA cell has ARIA's spans, and not HTML's" with scenarios {
  html = """
    <div role=table>
    <div role=row><b role=columnheader>Day</b><b role=columnheader aria-colspan=2>Hours</b></div>
    <div role=rowgroup>
    <div role=row><b role=rowheader aria-rowspan=3>Mon</b><i role=cell>9</i><i role=cell>12</i></div>
    <div role=row><i role=cell colspan=2>13</i><i role=cell>17</i></div>
    </div>
    <div role=row><b role=rowheader>Sun</b><i role=cell aria-colspan=5000>Shut</i></div>
    </div>

    """
  expected = """
    Page -

    Table 1 (ARIA table) at line 1: 4 rows, 1,001 columns
      R1 C1 "Day" (column header)
      R1 C2-3 "Hours" (column header)
      R2-3 C1 "Mon" (row header) | column: "Day" (scope)
      R2 C2 "9" | row: "Mon" (scope) | column: "Hours" (scope)
      R2 C3 "12" | row: "Mon" (scope) | column: "Hours" (scope)
      R3 C2 "13" | row: "Mon" (scope) | column: "Hours" (scope)
      R3 C3 "17" | row: "Mon" (scope) | column: "Hours" (scope)
      R4 C1 "Sun" (row header) | column: "Day" (scope)
      R4 C2-1001 "Shut" | row: "Sun" (scope) | column: "Hours" (scope)

    Problems: 0 errors, 3 warnings, 0 notes
      -:4:15: warning: table 1: aria-rowspan="3" runs past the end of its row group, so it counts as 2 [long-span]
      -:5:15: warning: table 1: R3 C2 "13" has colspan, which browsers only heed in a <table> [html-only]
      -:7:40: warning: table 1: aria-colspan="5000" is absurdly large, so it counts as 1000 [absurd-span]
    """
  expect run_on(html) == reported(expected, exit_code: 0)
}

test "an index is read as a span's number is, and has to be from 1 to 100,000" {
  for (index, column) in [
    ("1", some(1)),
    (" +07px", some(7)),
    ("100000", some(100_000)),
    ("100001", none),
    ("0", none),
    ("-1", none),
    ("", none),
    ("99999999999999999999", none),
  ] {
    html = grid("<div role=row><i role=cell>a</i><i role=cell aria-colindex='{index}'>b</i></div>")
    expect wording.address_of(samples.check(html).0.grid.cells[1]) == "R1 C{column else 2}"
    expect samples.problems_in(html, [:invalid_index]).is_empty() == (column is not none)
  }

  expect samples.problems_in("<table><td aria-colindex=0>", [:invalid_index]).is_empty()
}

test "aria-colindex gives a cell its column, even out of order" with scenarios {
  html = """
    <div role=treegrid>
    <div role=row><b role=columnheader>Name</b><b role=columnheader aria-colindex=7>July</b><b role=columnheader>August</b></div>
    <div role=row><i role=gridcell aria-colindex=8>80</i><b role=rowheader aria-colindex=1>Ann</b><i role=gridcell aria-colindex=7>70</i></div>
    <div role=row><b role=rowheader aria-colindex=0>Bob</b><i role=gridcell aria-colindex=7 aria-colspan=2>Away</i>
    <i role=gridcell aria-colindex=8>81</i></div>
    </div>

    """
  expected = """
    Page -

    Table 1 (ARIA treegrid) at line 1: 3 rows, 8 columns
      R1 C1 "Name" (column header)
      R1 C7 "July" (column header)
      R1 C8 "August" (column header)
      R2 C1 "Ann" (row header) | column: "Name" (scope)
      R2 C7 "70" | row: "Ann" (scope) | column: "July" (scope)
      R2 C8 "80" | row: "Ann" (scope) | column: "August" (scope)
      R3 C1 "Bob" (row header) | column: "Name" (scope)
      R3 C7-8 "Away" | row: "Bob" (scope) | column: "July" (scope), "August" (scope)
      R3 C8 "81" | row: "Bob" (scope) | column: "August" (scope)

    Problems: 1 error, 1 warning, 0 notes
      -:5:1: error: table 1: R3 C8 "81" overlaps R3 C7-8 "Away", so screen readers may disagree on their headers [overlap]
      -:4:15: warning: table 1: aria-colindex="0" isn't a valid column, so it's ignored [invalid-index]
    """
  expect run_on(html) == reported(expected, exit_code: 1)
}

const names = "div div span p li dd svg br table td tr caption col"
pub const table_roles = "none grid rowgroup row row cell cell columnheader"

test "whatever the tags are, each table is numbered, and no cell is in two" (seed: u64) {
  var rng = random.new(seed)
  for _ in 0..20 {
    var html = "", tables = List<Int>()
    for line in 1..=rng.between(1, 60) {
      name = drawn.pick(edit rng, names.words().list())
      role = drawn.pick(edit rng, table_roles.words().list())
      if rng.chance(0.3) {
        html.add("</{name}>\n")
        continue
      }

      html.add("<{name} role={role} {drawn.pick(edit rng, ["", "", "", "hidden", "/"])}>\n")
      if name == "table" or (role == "grid" and name is not "td" | "tr" | "caption" | "col") {
        tables.push(line)
      }
    }

    found = samples.parse(html).tables
    expect found.map(table => table.at.line) == tables
    var cells = List<Int>()
    for index, table in found {
      expect table.number == index + 1
      expect table.depth == 1 + (table.parent.map(parent => found[parent - 1].depth) else 0)
      shown = table.row_groups.flat_map(each => each.rows.flat_map(cells_in => cells_in))
      expect shown.all(cell => (cell.tag.name == "td") == (table.tag.name == "table"))
      places = shown.map(cell => cell.at) + table.hidden_cells.map(cell => cell.at)
      cells.append((places + table.misplaced_cells).map(at => at.line))
    }

    expect Set.of(cells).size == cells.size
  }
}
