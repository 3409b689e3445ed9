import random
import ./drawn
import ./problems { Kind }
import ./samples { outline }
import ./wording

fn row(text: Str) -> Text { "<div role=row><i role=cell>{text}</i></div>" }
fn group(inside: Str) -> Text { "<div role=rowgroup>{inside}</div>" }
fn grid(inside: Str) -> Text { "<div role=grid>{inside}</div>" }

test "an ARIA table has one of three roles, and isn't a part of a <table>" {
  for role in ["table", "GRID", "' treegrid table'"] {
    expect outline("<x-list role={role}>{row("a")}") == "tbody(a)"
  }

  expect outline("<div role=list>{row("a")}<tbody role=grid>{row("b")}") == ""
  expect outline("<table role=grid><tr role=grid><td role=table>{row("a")}") == "tbody(a)"
  expect outline(grid("<tr role=row><td role=cell>a")) == ""
}

test "each run of rows makes a group, which only a group that's shown ends" {
  expect outline(grid("{row("a")}<nav>{row("b")}</nav>{group(row("c"))}{row("d")}{row("e")}"))
    == "tbody(a/b) tbody(c) tbody(d/e)"
  expect outline(grid("{row("a")}{group("")}{row("b")}")) == "tbody(a) tbody() tbody(b)"
  expect outline(grid("{row("a")}<nav hidden>{group(row("x"))}</nav>{row("b")}")) == "tbody(a/b)"
}

test "a part where it can't be one is only a wrapper" {
  expect outline(grid(row("a{group(row("b"))}c"))) == "tbody(a b c)"
  expect outline(grid("<div role=row>{row("a")}{group(row("b"))}<i role=cell>c")) == "tbody(a,b,c)"
  expect outline(grid(group("{row("a")}{group(row("b"))}{row("c")}"))) == "tbody(a/b/c)"
  expect outline(grid("<div role=row><b role=row hidden><i role=cell>x</b><i role=cell>a"))
    == "tbody(a)"
}

test "a void element holds nothing" {
  expect outline(grid("<hr role=row><div role=row><input role=cell aria-label=A>x<br role=cell>y"))
    == "tbody(/A,)"
  expect outline(grid("<div role=row><img hidden><i role=cell>a<img alt=b>")) == "tbody(a b)"
}

test "a slash closes an element of SVG, or one that holds no tags, and no other" {
  chart =
    "<svg role=table><g role=row><rect role=cell aria-label='a'/><path hidden /><text role=cell>b"
  expect outline(chart) == "tbody(a,b)"
  expect outline(grid("<svg aria-hidden='true'/><iframe hidden/>{row("a")}")) == "tbody(a)"
  expect outline(grid("<div role=row><i role='cell'/>a</i>")) == "tbody(a)"
  expect outline("<svg><foreignObject><div role='grid'/>{row("a")}") == "tbody(a)"
}

test "a stray end tag parts no words in a cell, unless it would in a browser" {
  expect outline(grid(row("a</section></td></table>b</br>c</p>d"))) == "tbody(ab c d)"
}

test "either kind of table may hold either, and keeps its parts to itself" {
  html = grid("{row("a{grid(row("b"))}")}<table><td>{row("c")}{grid(row("d"))}</table>{row("e")}")
  expect outline(html) == "tbody(a [table 2]/e) | tbody(b) | tbody(c [table 4]) | tbody(d)"
  expect samples.parse(html).tables.map(table => (table.parent, table.depth))
    == [(none, 1), (some(1), 2), (some(1), 2), (some(3), 3)]
}

test "a table inside a hidden part is still checked" {
  expect outline(grid("<div hidden>{row(grid(row("a")))}</div>{row("b")}")) == "tbody(b) | tbody(a)"
}

test "whatever ends a <td> ends the ARIA table inside it" {
  for end in ["<td>", "</td><td>", "<tr><td>", "</tr><td>", "</tbody><td>", "</table><table><td>"] {
    html = "<table><td><div role=grid><div role=row><i role=cell>a</th>b{end}c</div>d"
    tables = outline(html).split_text(" | ").list()
    expect tables[1] == "tbody(ab)" and outline(html).contains("c d)")
  }
}

test "nesting is bounded, whichever kinds of table it's made of" {
  html = "{"<div role=grid><table><td>".repeat(16)}<div role=grid><div role=grid>"
  expect samples.problems_in(html, [:too_deep]).size == 1
  expect samples.report_lines(html)
    .has("Table 33 (ARIA grid) at line 1, inside table 32: nested too deeply to check")
}

test "a table is unclosed only if it needs an end tag, and lacks its own" {
  for (html, lacked) in [
    ("<div role=grid><div role=row><b></div></div>", ""),
    ("<ul><li role=grid><li><p role=grid></ul><br role=grid><body role=grid>", ""),
    ("<div role=grid><div></div>", "div"),
    ("<b><span role=grid></b></span>", "span"),
    ("<p><span role=grid><div></div></span>", "span"),
    ("<div role=grid><table></div></table>", "div"),
    ("<table><td><div role=grid></table></div>", "div"),
    ("<x\u{1b}y role=grid>", "x\u{fffd}y"),
  ] {
    warning =
      "unclosed_table: the table has no </{lacked}>, so it may not end where its author meant it to"
    expect (html, samples.problems_in(html, [Kind.unclosed_table]).join("\n"))
      == (html, if lacked == "" { "" } else { warning })
  }
}

test "scope means nothing on an ARIA cell, and no message calls one a <td>" {
  cells = "<b role=columnheader scope=colgroup>A</b><b role=rowheader scope=x>B</b><i role=cell scope=col id=c>C</i><i role=cell headers=c>D</i>"
  html = grid("<div role=row>{cells}</div>")
  expect samples.check(html).0.facings.map(facing => facing?.scope)
    == [some(:col), some(:row), none, none]
  expect samples.problems_in(html, [:invalid_scope, :data_cell_scope, :weak_reference]) == [
    `weak_reference: R1 C3 "C" is named as the header "c", but it's a data cell, which some screen readers skip`,
  ]
  expect samples.problems_in(grid(row("a")), Kind.all) == [
    `no_headers: there are no headers, which orphans 1 cell; add cells with role="columnheader" or role="rowheader"`,
  ]
}

test "a cell in no row is misplaced unless it's hidden, and a table may be left empty" {
  misplaced = "misplaced_cell: this cell isn't in a row, so it's left out"
  empty = "empty_table: the table has no cells that can be checked"
  hidden = "hidden_cells: the report leaves out 1 hidden cell"
  expect samples.problems_in(grid(group("<i role=cell>{row("a")}</i>")), Kind.all)
    == [misplaced, empty]
  expect samples.problems_in(grid("<b hidden><i role=cell>a</i></b>"), Kind.all) == [empty, hidden]
  expect samples.problems_in(grid("<div role=row></div>"), Kind.all) == [empty]
  expect samples.problems_in("<table role=grid></table>", Kind.all).is_empty()
}

test "each attribute that's only for a <table> gets a warning, in a fixed order" {
  html = grid("<div role=row><i role=cell headers rowspan=70000 colspan=x>a</i></div>")
  expect samples.problems_in(html, [:html_only, :absurd_span, :invalid_span])
    == ["colspan", "rowspan", "headers"].map(
      name => "html_only: R1 C1 \"a\" has {name}, which browsers only heed in a <table>"
    )
}

test "an index is read as a span's number is, and has to be from 1 to 100,000" {
  for (index, column) in [
    ("1", some(1)),
    (" +07px", some(7)),
    ("100000", some(100_000)),
    ("100001", none),
    ("0", none),
    ("-1", none),
    ("", none),
    ("99999999999999999999", none),
  ] {
    html = grid("<div role=row><i role=cell>a</i><i role=cell aria-colindex='{index}'>b</i></div>")
    expect wording.address_of(samples.check(html).0.grid.cells[1]) == "R1 C{column else 2}"
    expect samples.problems_in(html, [:invalid_index]).is_empty() == (column is not none)
  }

  expect samples.problems_in("<table><td aria-colindex=0>", [:invalid_index]).is_empty()
}

const names = "div div span p li dd svg br table td tr caption col"
const roles = "none grid rowgroup row row cell cell columnheader"

test "whatever the tags are, each table is numbered, and no cell is in two" (seed: u64) {
  var rng = random.new(seed)
  for _ in 0..20 {
    var html = "", tables = List<Int>()
    for line in 1..=rng.between(1, 60) {
      name = drawn.pick(edit rng, names.words().list())
      role = drawn.pick(edit rng, roles.words().list())
      if rng.chance(0.3) {
        html.add("</{name}>\n")
        continue
      }

      html.add("<{name} role={role} {drawn.pick(edit rng, ["", "", "", "hidden", "/"])}>\n")
      if name == "table" or (role == "grid" and name is not "td" | "tr" | "caption" | "col") {
        tables.push(line)
      }
    }

    found = samples.parse(html).tables
    expect found.map(table => table.at.line) == tables
    var cells = List<Int>()
    for index, table in found {
      expect table.number == index + 1
      expect table.depth == 1 + (table.parent.map(parent => found[parent - 1].depth) else 0)
      shown = table.row_groups.flat_map(each => each.rows.flat_map(cells_in => cells_in))
      expect shown.all(cell => (cell.tag.name == "td") == (table.tag.name == "table"))
      places = shown.map(cell => cell.at) + table.hidden_cells.map(cell => cell.at)
      cells.append((places + table.misplaced_cells).map(at => at.line))
    }

    expect Set.of(cells).size == cells.size
  }
}

// These are ARIA's abstract roles, some that came after 1.2, and words that only look like roles.
const non_roles = "command composite input landmark range roletype section sectionhead select structure widget window comment image mark suggestion datagrid cells doc graphics x-doc-toc lin\u{212a}"

test "a role means the same after words that aren't roles, and before any others" (seed: u64) {
  var rng = random.new(seed)
  for table in drawn.both_kinds(seed, 3) {
    plain = "{table.html()}<table role=none><td><table><td><i role=switch></i></table></table>"
    var padded = ""
    for index, part in plain.split_text("role=").list() {
      if index == 0 {
        padded.add(part)
        continue
      }

      end = part.find_in(ascii_set(" >")) else panic("the tag is closed")
      before = rng.sample(non_roles.words().list(), rng.between(0, 3)).join(" ")
      after = rng.sample("{roles} {non_roles}".words().list(), rng.between(0, 2)).join(" ")
      padded.add("role='{before}\t{part[..end].upper_ascii()} {after}'{part[end..]}")
    }

    // With each tag on its own line, the padding moves none of them.
    expect samples.report_lines(padded.replace("<", "\n<"))
      == samples.report_lines(plain.replace("<", "\n<"))
  }
}

// These are WAI-ARIA 1.2's own categories, without the parts of a table.
const other_roles = """
  button checkbox link menuitem menuitemcheckbox menuitemradio option progressbar radio scrollbar
  searchbox separator slider spinbutton switch tab tabpanel textbox treeitem

  combobox listbox menu menubar radiogroup tablist tree

  application article blockquote caption code definition deletion directory document emphasis feed
  figure generic group heading img insertion list listitem math meter none note paragraph
  presentation strong subscript superscript term time toolbar tooltip

  banner complementary contentinfo form main navigation region search

  alert log marquee status timer

  alertdialog dialog
  """

test "an element whose first real role is another is no table, and no part of one" {
  for role in "{other_roles} doc-toc DOC-x Graphics-symbol".words() {
    cells = "<i role='x {role} cell'>a</i><i role='{role} grid'></i><i role=cell>b</i>"
    expect (role, outline(grid("<div role=row>{cells}</div>"))) == (role, "tbody(b)")
  }
}
