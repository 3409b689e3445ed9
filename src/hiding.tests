// What hiding does to a table and to a cell's text. visibility.tests covers the reading of a style.
import random
import server/scenarios
import ./aria_table { grid, row }
import ./drawn
import ./main { reported, run_on }
import ./problems
import ./samples { cell_text, outline, parse, report_lines }

// These are the parts of a table that can be written after a tag without closing anything.
table parts_after(tag: Str) -> Str {
  "tr" or "/td" or "/th"                 => "td th"
  "thead" or "tbody" or "tfoot" or "/tr" => "td th tr"
  "/thead" or "/tbody" or "/tfoot" or "/caption" => "td th tr thead tbody tfoot"
  else                                   => ""
}

fn draw_hidden(edit rng: random.Rng, name: Str) -> Text {
  look = drawn.hidden_look(edit rng)
  inside = if name is "td" | "th" { "unheard" } else { "<th rowspan=0>unheard<td colspan=x>" }
  "<{name} colspan=2 rowspan=3 scope=row headers=gone{look.attribute}>{inside}</{name}>"
}

fn without_hidden_note(html: Str) -> List<Text> {
  report_lines(html)
    .filter(line => not line.ends_with("[hidden-cells]") and not line.starts_with("Problems: "))
}

// Expects this text of a <td>, of a caption and of an ARIA cell that each hold `html`.
fn expect_heard(html: Str, text: Str) {
  in_aria = outline("<x-grid role=grid><x-row role=row><x-cell role=cell>{html}")
  expect (html, cell_text(html)) == (html, text)
  expect (html, parse("<table><caption>{html}").tables[0].caption) == (html, text)
  expect (html, in_aria) == (html, "tbody({text})")
}

// An element's look goes in place of its "?", and what it holds in place of any "$".
const shapes: List<Text> = [
  "<span?>$</span>",
  "<div?>$</div>",
  "<i title=Tip?>$</i>",
  "<b aria-label=Label?>$</b>",
  "<a href=x?>$</a>",
  "<u role=checkbox?>$</u>",
  "<ul?><li>$</li></ul>",
  "<svg?><title>Icon</title><path /></svg>",
  "<svg? />",
  "<img alt=Alt?>",
  "<input?>",
  "<br?>",
  "<table?><tr><td>$</table>",
  "<div role=grid?><div role=row><div role=cell>$</div></div></div>",
]

// Returns some HTML, and the same with its hidden elements never written.
fn draw_content(edit rng: random.Rng, depth: Int) -> (Text, Text) {
  var whole = "", shown = ""
  for _ in 0..rng.between(0, 3) {
    if depth == 0 or rng.chance(0.3) {
      word = drawn.pick(edit rng, ["a", "b", " "])
      whole.add(word)
      shown.add(word)
      continue
    }

    shape = drawn.pick(edit rng, shapes)
    look = if rng.chance(0.5) { drawn.pick(edit rng, drawn.Look.all) } else { :plain }
    (inside, shown_inside) = draw_content(edit rng, depth - 1)
    whole.add(shape.replace("?", look.attribute).replace("$", inside))
    if not look.is_hidden { shown.add(shape.replace("?", "").replace("$", shown_inside)) }
  }

  (whole, shown)
}

const digits = ascii_set("0123456789")

// Hidden tables are numbered too, so the numbers of the others are left out.
fn first_table_text(html: Str) -> Text {
  table = parse(html).tables[0]
  cells = table.row_groups.flat_map(group => group.rows.flat_map(row => row))
  text = "{table.caption}|{cells.map(cell => cell.text).join("|")}"
  text.split_in(digits).list().join("")
}

// Hidden cells, rows and row groups.

test "a hidden cell puts no data under the wrong header" with scenarios {
  html = """
    <table>
    <tr><th>Item<th hidden>Id<th>Price
    <tr><td style="color:red; DISPLAY : None !important">17<td>Pen<td style="display:none;display:table-cell">3
    </table>

    """
  expected = """
    Page -

    Table 1 at line 1: 2 rows, 2 columns
      R1 C1 "Item" (column header)
      R1 C2 "Price" (column header)
      R2 C1 "Pen" | column: "Item" (guess)
      R2 C2 "3" | column: "Price" (guess)

    Problems: 0 errors, 0 warnings, 1 note
      -:1:1: note: table 1: the report leaves out 2 hidden cells [hidden-cells]
    """
  expect run_on(html) == reported(expected, exit_code: 0)
}

test "a rowspan skips a hidden row, and a table that's hidden is still checked" with scenarios {
  html = """
    <table hidden>
    <tr><th scope=col>Order<th scope=col>Item
    <tr><th scope=row rowspan=2>A1<td>Pen
    <tr style="display:none"><td><table><tr><th>Color<tr><td>Blue</table>
    <tr><td>Ink
    </table>

    """
  expected = """
    Page -

    Table 1 at line 1: 3 rows, 2 columns
      R1 C1 "Order" (column header)
      R1 C2 "Item" (column header)
      R2-3 C1 "A1" (row header) | column: "Order" (scope)
      R2 C2 "Pen" | row: "A1" (scope) | column: "Item" (scope)
      R3 C2 "Ink" | row: "A1" (scope) | column: "Item" (scope)

    Table 2 at line 4, inside table 1: 2 rows, 1 column
      R1 C1 "Color" (column header)
      R2 C1 "Blue" | column: "Color" (guess)

    Problems: 0 errors, 0 warnings, 1 note
      -:1:1: note: table 1: the report leaves out 1 hidden cell [hidden-cells]
    """
  expect run_on(html) == reported(expected, exit_code: 0)
}

test "a table inside a hidden part is still checked" {
  expect outline(grid("<div hidden>{row(grid(row("a")))}</div>{row("b")}")) == "tbody(b) | tbody(a)"
}

test "naming a hidden header is a broken reference" with scenarios {
  html = """
    <table>
    <thead hidden><tr><th>Item<th id=p>Price
    <tbody><tr><th scope=row>Pen<td headers=p>3
    </table>

    """
  expected = """
    Page -

    Table 1 at line 1: 1 row, 2 columns
      R1 C1 "Pen" (row header)
      R1 C2 "3" | no headers

    Problems: 2 errors, 0 warnings, 2 notes
      -:3:29: error: table 1: R1 C2 "3" names the header "p", but the element with that id, at 2:27, is hidden [broken-reference]
      -:3:29: error: table 1: R1 C2 "3" has no headers [orphan]
      -:1:1: note: table 1: the report leaves out 2 hidden cells [hidden-cells]
      -:3:12: note: table 1: R1 C1 "Pen" is a header, but heads no cell [unused-header]
    """
  expect run_on(html) == reported(expected, exit_code: 1)
}

test "aria-hidden hides a part of either kind of table, and a hidden wrapper hides those in it"
    with scenarios {
  html = """
    <div role=grid aria-hidden=true>
    <div role=row><b role=columnheader>Item</b><b role=columnheader aria-hidden=" TRUE ">Id</b><b role=columnheader aria-hidden=false>Price</b></div>
    <div style="display:none"><div role=row><i role=gridcell>Ink</i><i role=gridcell>5</i></div></div>
    <div role=row><i role=gridcell>Pen</i><span hidden><i role=gridcell>17</i></span><i role=gridcell>3</i></div>
    </div>
    <table><tr><th>Item<tr aria-hidden=true><td>Spacer<tr><td>Pen</table>

    """
  expected = """
    Page -

    Table 1 (ARIA grid) at line 1: 2 rows, 2 columns
      R1 C1 "Item" (column header)
      R1 C2 "Price" (column header)
      R2 C1 "Pen" | column: "Item" (scope)
      R2 C2 "3" | column: "Price" (scope)

    Table 2 at line 6: 2 rows, 1 column
      R1 C1 "Item" (column header)
      R2 C1 "Pen" | column: "Item" (guess)

    Problems: 0 errors, 0 warnings, 2 notes
      -:1:1: note: table 1: the report leaves out 4 hidden cells [hidden-cells]
      -:6:1: note: table 2: the report leaves out 1 hidden cell [hidden-cells]
    """
  expect run_on(html) == reported(expected, exit_code: 0)
}

test "display:none counts after a url() that seems to begin a comment" with scenarios {
  html = """
    <table>
    <tr><th>Name<th style="background:url(a.png);/* display:none */">Age
    <tr><td style="background:url(a/*/b.png);display:none">id<td>Ann<td>1<span style="background:URL(a/*/b.png);display:/* off */none">x</span>7
    </table>

    """
  expected = """
    Page -

    Table 1 at line 1: 2 rows, 2 columns
      R1 C1 "Name" (column header)
      R1 C2 "Age" (column header)
      R2 C1 "Ann" | column: "Name" (guess)
      R2 C2 "17" | column: "Age" (guess)

    Problems: 0 errors, 0 warnings, 1 note
      -:1:1: note: table 1: the report leaves out 1 hidden cell [hidden-cells]
    """
  expect run_on(html) == reported(expected, exit_code: 0)
}

test "a hidden row group still ends a run of rows that have no group" {
  expect outline("<table><tr><td>a<tbody hidden>{each("", "<tr><td>x")}</tbody><tr><td>b")
    == "tbody(a) tbody(b)"
}

test "a layout table gets no note for its hidden cells" {
  html = "<table role=none><td hidden>1</table>"
  expect samples.problems_in(html, problems.Kind.all).is_empty()
}

test "hidden cells, rows and row groups change nothing in the report but one note" (seed: u64) {
  var rng = random.new(seed)
  for table in drawn.tables(seed, 4) {
    // Spaces take each hidden part's place, so that the positions in the report stay the same.
    var written = "", unwritten = ""
    for piece in table.html().trim_suffix(">").split('>') {
      parts = parts_after(piece.cut('<').1 else panic("a piece ends in a tag")).words().list()
      hidden = if rng.chance(0.3) and rng.choice(parts) is some(name) {
        draw_hidden(edit rng, name)
      } else {
        ""
      }

      written.add("{piece}>{hidden}")
      unwritten.add("{piece}>{" ".repeat(hidden.size)}")
    }

    expect without_hidden_note(written) == without_hidden_note(unwritten)
  }
}

test "hidden parts and wrappers change nothing in an ARIA table's report but one note" (seed: u64) {
  var rng = random.new(seed)
  inside = "<u role=row><i role=columnheader aria-colindex=1 aria-rowspan=0>unheard</i></u>"
  for table in drawn.aria_tables(seed, 4) {
    var written = "", unwritten = ""
    for piece in table.html().trim_suffix(">").split('>') {
      begins_cell =
        ["role=cell", "role=columnheader", "role=rowheader"].any(role => piece.contains(role))
      role = drawn.pick(edit rng, ["none", "rowgroup", "row", "rowheader"])
      look = drawn.hidden_look(edit rng)
      is_added = rng.chance(0.3) and not begins_cell
      hidden = if is_added { "<b role={role} colspan=2{look.attribute}>{inside}</b>" } else { "" }
      written.add("{piece}>{hidden}")
      unwritten.add("{piece}>{" ".repeat(hidden.size)}")
    }

    expect without_hidden_note(written) == without_hidden_note(unwritten)
  }
}

// What's hidden inside a cell or a caption.

test "sort icons and sort keys that are hidden aren't read out" with scenarios {
  html = """
    <table>
    <caption>Towns<span hidden> (draft)</span></caption>
    <tr><th scope=col>Name<span aria-hidden=" TRUE ">arrow_upward</span></th><th scope=col>People<span aria-hidden=false> (2026)</span></th></tr>
    <tr><th scope=row>York<span class=sr-only>, England</span></th><td><span style="display:none">0000142</span>142,000</td></tr>
    </table>

    """
  expected = """
    Page -

    Table 1 "Towns" at line 1: 2 rows, 2 columns
      R1 C1 "Name" (column header)
      R1 C2 "People (2026)" (column header)
      R2 C1 "York, England" (row header) | column: "Name" (scope)
      R2 C2 "142,000" | row: "York, England" (scope) | column: "People (2026)" (scope)

    Problems: none
    """
  expect run_on(html) == reported(expected, exit_code: 0)
}

test "a header that holds only a hidden icon is blank" with scenarios {
  html = """
    <table>
    <tr><th scope=col>Subject</th>
    <th scope=col><i aria-hidden=true title=Files>attach_file</i></th>
    <th scope=col aria-label=Starred><i aria-hidden=true>star</i></th></tr>
    <tr><td>Hello</td>
    <td>2</td>
    <td><i aria-hidden=true>check</i></td></tr>
    </table>

    """
  expected = """
    Page -

    Table 1 at line 1: 2 rows, 3 columns
      R1 C1 "Subject" (column header)
      R1 C2 "" (column header)
      R1 C3 "Starred" (column header)
      R2 C1 "Hello" | column: "Subject" (scope)
      R2 C2 "2" | no headers
      R2 C3 "" | column: "Starred" (scope)

    Problems: 1 error, 1 warning, 0 notes
      -:6:1: error: table 1: R2 C2 "2" has no headers [orphan]
      -:3:1: warning: table 1: R1 C2 "" is a header with nothing to announce [blank-header]
    """
  expect run_on(html) == reported(expected, exit_code: 1)
}

test "what's hidden in an ARIA cell is left out, but not a button around it" with scenarios {
  html = """
    <div role=grid>
    <div role=row><div role=columnheader><div aria-hidden=true><div><input type=checkbox aria-label="Pick all"></div><b aria-hidden=false>1</b></div>Athlete</div><div role=columnheader><button aria-label=Sort><span aria-hidden=true>swap_vert</span></button></div></div>
    <div role=row><div role=gridcell>Ann</div><div role=gridcell><a href=x hidden></a><button><svg aria-hidden=true><title>Pencil</title><path d=""/></svg></button></div></div>
    </div>

    """
  expected = """
    Page -

    Table 1 (ARIA grid) at line 1: 2 rows, 2 columns
      R1 C1 "Athlete" (column header)
      R1 C2 "Sort" (column header)
      R2 C1 "Ann" | column: "Athlete" (scope)
      R2 C2 "[button]" | column: "Sort" (scope)

    Problems: none
    """
  expect run_on(html) == reported(expected, exit_code: 0)
}

test "a hidden element adds no brackets and no space" with scenarios {
  html = """
    <table>
    <tr><th scope=col><img src=a.png aria-hidden=true>Price</th><th scope=col><img src=b.png alt=Flag hidden>Code</th></tr>
    <tr><td>12<div hidden>x</div>50<input style="display:none"> each</td><td>A<br hidden>B<br>C</td></tr>
    </table>

    """
  expected = """
    Page -

    Table 1 at line 1: 2 rows, 2 columns
      R1 C1 "Price" (column header)
      R1 C2 "Code" (column header)
      R2 C1 "1250 each" | column: "Price" (scope)
      R2 C2 "AB C" | column: "Code" (scope)

    Problems: none
    """
  expect run_on(html) == reported(expected, exit_code: 0)
}

test "an id in hidden content still counts in the page" with scenarios {
  html = """
    <table>
    <tr><th scope=col id=h>Plan</th></tr>
    <tr><td headers="h tip">Basic<span id=tip hidden>Our cheapest</span></td></tr>
    </table>

    """
  expected = """
    Page -

    Table 1 at line 1: 2 rows, 1 column
      R1 C1 "Plan" (column header)
      R2 C1 "Basic" | column: "Plan" (named)

    Problems: 1 error, 0 warnings, 0 notes
      -:3:5: error: table 1: R2 C1 "Basic" names the header "tip", but the element with that id, at 3:30, isn't a cell of this table [broken-reference]
    """
  expect run_on(html) == reported(expected, exit_code: 1)
}

test "a table in hidden content is still numbered and checked" with scenarios {
  html = """
    <table><tr><th>Plan<tr><td>Basic<div hidden>Details
    <table><tr><td>5 GB</table>
    </div></table>

    """
  expected = """
    Page -

    Table 1 at line 1: 2 rows, 1 column
      R1 C1 "Plan" (column header)
      R2 C1 "Basic" | column: "Plan" (guess)

    Table 2 at line 2, inside table 1: 1 row, 1 column
      R1 C1 "5 GB" | no headers

    Problems: 1 error, 0 warnings, 0 notes
      -:2:1: error: table 2: there are no headers, which orphans 1 cell; add <th> cells, or role="presentation" if the table is only for layout [no-headers]
    """
  expect run_on(html) == reported(expected, exit_code: 1)
}

test "a hidden element gives no label, title or control, and nothing in it is brought back" {
  expect_heard("<i hidden aria-label=A></i><b hidden><i title=B></i></b><i title=C></i>", "C")
  expect_heard("<button hidden></button><b hidden><a href=x></a></b>", "")
  expect_heard("a<b hidden><i aria-hidden=false>x</i><i hidden>y</i>z</b>b", "ab")
  expect_heard("a<b hidden><b>x</b>y</p></br></div></b>b", "ab")
}

test "a hidden element ends where any other would" {
  expect_heard("a<svg aria-hidden='true'/>b<textarea hidden>x</textarea>c<i hidden />x", "abc")
  expect_heard("<select><option hidden>x<option>a</select>", "[select] a")
  expect_heard("a<p hidden>x<p hidden>y</p>b", "ab")
  expect_heard("<b>a<div hidden>x</b>b", "ab")
  expect_heard("<div>a<b hidden>x</div>b", "a b")
}

test "a paragraph or an item that a hidden one ends still keeps words apart" {
  for name in ["p", "li", "dd", "option"] {
    expect_heard("<{name}>a</{name}><{name} hidden>x</{name}>b", "a b")
    expect_heard("<{name}>a<{name} hidden>x</{name}>b", "a b")
  }
}

test "a hidden element that's left open hides nothing after its cell or caption" {
  expect outline("<table><caption><b hidden>x<td>a<b hidden>x<td>b<i hidden></td><td>c")
    == "tbody(a,b,c)"
  expect outline("<ul role=grid><li role=row><i role=cell>a<b hidden>x</i><i role=cell>b")
    == "tbody(a,b)"
}

test "a caption that's itself hidden still gives its text" {
  expect parse("<table><caption hidden>a<b hidden>x</b>").tables[0].caption == "a"
}

test "a table that's hidden in a cell isn't mentioned there, but has its number and its text" {
  cells = ["<table><td>", "<ul role=grid><li role=row><i role=cell>"]
  tables = [
    "<table LOOK><td>x<u hidden>y</u>z<u hidden></table>",
    "<div role=grid LOOK><p role=row><b role=cell>x<u hidden>y</u>z<u hidden></div>",
  ]
  for cell in cells {
    for table in tables {
      (shown, hidden) = (table.replace("LOOK", ""), table.replace("LOOK", "hidden"))
      for inner in [hidden, "<nav hidden>y{shown}y</nav>", "<nav hidden>y{hidden}y</nav>"] {
        expect (inner, outline("{cell}a{inner}b{shown}c"))
          == (inner, "tbody(ab [table 3] c) | tbody(xz) | tbody(xz)")
      }
    }
  }
}

test "a hidden table that lacks its end tag hides nothing after it ends" {
  expect cell_text("a<table hidden><tr><table></table>b") == "a [table 3] b"
  expect cell_text("<div>a<b role=grid hidden><i role=row><u role=cell>x</div>b") == "a b"
  expect cell_text("a<br role=grid hidden>b") == "ab"
  expect cell_text("<p>a<table hidden></table>b") == "a b"
}

test "a cell or a caption has the text that it would if what's hidden weren't written" (seed: u64) {
  var rng = random.new(seed)
  for around in [
    "<table><caption>$<th>$<td>$<td>end",
    "<nav role=grid><nav role=row><nav role=rowheader>$</nav><nav role=cell>$</nav><i role=cell>end",
  ] {
    for _ in 0..5 {
      (whole, shown) = draw_content(edit rng, 3)
      expect (whole, first_table_text(around.replace("$", whole)))
        == (whole, first_table_text(around.replace("$", shown)))
    }
  }
}
