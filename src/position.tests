import server/scenarios
import ./main { reported, run_on }
import ./samples { lay_out }

// Lists each data cell as "text=column headers/row headers".
fn heard(html: Str) -> Text {
  var words = List<Text>()
  table = lay_out(html)
  facings = scopes.assign(table)
  columns = headers_on(:column, table, facings)
  rows = headers_on(:row, table, facings)
  for index, cell in table.cells {
    if facings[index] is not none { continue }
    words.push("{cell.text}={texts(table, columns[index])}/{texts(table, rows[index])}")
  }

  words.join(" ")
}

fn texts(table: Grid, found: Found) -> Text {
  found.headers.map(index => table.cells[index].text).join(",")
}

test "merged cells leave their neighbors under the right headings" {
  expect heard(
    "<th>A<th>B<th>C<tr><th rowspan=2>r<td>1<td rowspan=2>2<tr><td>3<tr><td colspan=2>4<td>5"
  ) == "1=B/r 2=C/r 3=B/r 4=A,B/ 5=C/"
}

test "levels of headers are announced from the outside in" {
  expect heard("<th rowspan=2>N<th colspan=2>Y<tr><th>a<th>b<tr><th>r<td>1<td>2")
    == "1=Y,a/r 2=Y,b/r"
}

test "the neighbor of an absurd span gets no heading, and not a wrong one" {
  expect heard("<th>A<th>B<tr><td colspan=99999>1<td>2<tr><td>3<td>4") == "1=A,B/ 2=/ 3=A/ 4=B/"
}

test "later headers take over, even blank ones" {
  expect heard("<th>A<th>B<tr><td>1<td>2<tr><th>C<th><tr><td>3<td>4") == "1=A/ 2=B/ 3=C/ 4=/"
  expect heard("<th>a<td>1<th>b<td>2") == "1=/a 2=/b"
}

test "a row of subtotals in <th> cells doesn't take over from headers that have a scope" {
  expect heard("<th scope=col>A<th scope=col>B<tr><td>1<td>2<tr><th>Sum<th>9<tr><td>3<td>4")
    == "1=A/ 2=B/ 3=A,Sum/ 4=B,9/"
}

test "a row group header reaches the end of its group, or the next one" {
  expect heard("<th scope=rowgroup>G<td>1<tr><td>2<tr><th scope=rowgroup>H<td>3<tbody><td>4")
    == "1=/G 2=/G 3=/H 4=/"
  expect heard(
    "<th>A<th>B<tr><th colspan=2>S<tr><td>1<td>2<tr><th colspan=2>T<tr><td>3<tfoot><td>4"
  ) == "1=A/S 2=B/S 3=A/T 4=A/"
}

test "group headers are announced in their groups, and one with none gets a note" with scenarios {
  html = """
    <table>
    <colgroup></colgroup><colgroup span=2></colgroup>
    <thead><tr><td><th scope=colgroup>2026<td>
    <tbody><tr><th scope=rowgroup>North<td>1<td>2
    <tr><th scope=row>York<td>3<td>4
    <tbody><tr><th scope=row>Bath<td>5<td>6
    </table>
    <table>
    <tr><th scope=colgroup>A
    <tr><td>7
    </table>

    """
  expected = """
    Page -

    Table 1 at line 1: 4 rows, 3 columns
      R1 C1 "" | no headers
      R1 C2 "2026" (column group header)
      R1 C3 "" | column: "2026" (scope)
      R2 C1 "North" (row group header)
      R2 C2 "1" | row: "North" (scope) | column: "2026" (scope)
      R2 C3 "2" | row: "North" (scope) | column: "2026" (scope)
      R3 C1 "York" (row header) | row: "North" (scope)
      R3 C2 "3" | row: "North" (scope), "York" (scope) | column: "2026" (scope)
      R3 C3 "4" | row: "North" (scope), "York" (scope) | column: "2026" (scope)
      R4 C1 "Bath" (row header)
      R4 C2 "5" | row: "Bath" (scope) | column: "2026" (scope)
      R4 C3 "6" | row: "Bath" (scope) | column: "2026" (scope)

    Table 2 at line 8: 2 rows, 1 column
      R1 C1 "A" (column group header)
      R2 C1 "7" | column: "A" (scope)

    Problems: 0 errors, 0 warnings, 1 note
      -:9:5: note: table 2: R1 C1 "A" has scope="colgroup" but is in no <colgroup>, so it heads just its own columns [no-column-group]
    """
  expect run_on(html) == reported(expected, exit_code: 0)
}

test "a column group header reaches its group, or else its own columns" {
  cells = "<tr><th scope=colgroup>G<td>x<th scope=colgroup>H<tr><td>1<td>2<td>3<td>4"
  expect heard("<colgroup span=2><colgroup span=2>{cells}") == "x=G/ 1=G/ 2=G/ 3=H/ 4=H/"
  expect heard("<col><colgroup span=3>{cells}") == "x=/ 1=G/ 2=/ 3=H/ 4=H/"
  expect heard(cells) == "x=/ 1=G/ 2=/ 3=H/ 4=/"
}

type Small = Int where 1 <= it <= 3
type SampleKind = data | col | row
data Sample { kind: SampleKind, height: Small, width: Small }

// Walks back from the cell through each of its lanes, one slot at a time.
fn model(areas: [Area], is_header: [Bool], cell: Int, is_down: Bool) -> List<Int> {
  turned =
    areas.map(area => if is_down { area } else { Area { rows: area.columns, columns: area.rows } })
  var headers = Set<Int>()
  for x in turned[cell].columns.start..turned[cell].columns.end {
    var passed = List<Extent>(), blocked = List<Extent>()
    for y in reverse 0..turned[cell].rows.start {
      for other, area in turned {
        if area.rows.start != y or not area.columns.start <= x < area.columns.end { continue }
        if not is_header[other] {
          blocked.extend(passed)
        } else {
          if not blocked.has(area.columns) { headers.add(other) }
          passed.push(area.columns)
        }
      }
    }
  }

  headers.keys().sorted()
}

test "agrees with a walk through every slot" (rows: List<List<Sample>>) {
  var html = "", kinds = List<SampleKind>()
  for row in rows.first_items(6) {
    html.add("<tr>")
    for cell in row.first_items(6) {
      name = if cell.kind == :data { "td" } else { "th scope={cell.kind.name}" }
      html.add("<{name} rowspan={cell.height} colspan={cell.width}>x")
      kinds.push(cell.kind)
    }
  }

  table = lay_out(html)
  areas = table.cells.map(cell => cell.area)
  facings = scopes.assign(table)
  for (axis, kind) in [(Axis.column, SampleKind.col), (Axis.row, SampleKind.row)] {
    for index, found in headers_on(axis, table, facings) {
      expect found.headers.sorted()
        == model(areas, kinds.map(each => each == kind), index, axis == :column)
    }
  }
}
