import server/scenarios
import ../main { reported, run_on }
import ../samples

fn faults(html: Str) -> List<Text> { samples.problems_in("<table>{html}</table>", Kind.all) }

test "a sound table has no problems, whatever its corner is" {
  for corner in ["<td>", "<th>", "<th>Name"] {
    expect faults("{corner}<th>A<th>B<tr><th>r<td>1<td>2").is_empty()
  }

  expect faults("<th>A<th>B<tr><td>1<td>2").is_empty()
  expect faults("").is_empty()
}

test "a cell past the last header is an orphan, unless it's blank" {
  expect faults("<th>A<tr><td>1<td>2<td>") == [`orphan: R2 C2 "2" has no headers`]
}

test "a table with no headers gets one error, and not one for each cell" {
  [fault] = faults("<td>1<td>2<tr><td>3<td>") else panic("there's one problem")
  expect fault.starts_with("no_headers: there are no headers, which orphans 3 cells")
}

test "a cell that lacks a header which others have is pointed out, after worse problems" {
  expect faults("<td><th>A<tr><td><td>1<tr><th>r<td>2<td>3<tr><td><td><td>4") == [
    `orphan: R4 C3 "4" has no headers`,
    `no_column_header: R3 C3 "3" has no column header, though other cells do`,
    `no_row_header: R2 C2 "1" has no row header, though other cells do`,
  ]
}

test "a header that gives no context is pointed out" {
  expect faults("<th scope=colgroup>A<th>&nbsp;<th>C<tr><td>1<td>") == [
    `blank_header: R1 C2 "" is a header with nothing to announce`,
    `no_column_group: R1 C1 "A" has scope="colgroup" but is in no <colgroup>, so it heads just its own columns`,
    `unused_header: R1 C3 "C" is a header, but heads no cell`,
  ]
}

test "a pile of headers earns one warning" {
  expect faults("{"<tr><th scope=col>h".repeat(60)}<tr><td>1") == [
    `too_many_headers: R52 C1 "h" is the first cell with over 50 row or column headers; only 50 are shown`,
  ]
}

test "a cell with only an icon button or link is an orphan if it has no headers" {
  expect faults("<th>A<tr><td>1<td><button class=delete></button><td><a href=x><i></i></a>")
    == [`orphan: R2 C2 "[button]" has no headers`, `orphan: R2 C3 "[link]" has no headers`]
}

// These are the HTML standard's interactive and embedded content, and ARIA's widgets.
const announced = "a href=x|audio controls|button|canvas|details|embed|iframe|img|input|meter|object|progress|select|textarea|video"
const announced_roles = "button checkbox combobox img link listbox menuitem meter progressbar radio searchbox slider spinbutton switch tab textbox"

fn element(start: Str) -> Text { "<{start}></{start.cut(' ').0}>" }

test "a cell with no headers is an orphan if it holds anything that's announced, and only then" {
  labeled = ["i aria-label=Edit", "i title=Edit", "i aria-label='' title=Edit"]
  heard = announced.split('|').map(start => element(start))
    + announced_roles.words().map(role => element("span role={role}"))
    + labeled.map(start => element(start))
  silent = [
    "a name=x", "br", "i class=icon", "img alt=''", "input type=hidden", "span role=none",
  ].map(start => element(start))
  for inside in heard + silent {
    for html in [inside, "<div>&nbsp;{inside}</div>", "{silent.join("")}{inside}"] {
      orphans = samples.problems_in("<table><th>A<tr><td>1<td>{html}</table>", [:orphan])
      expect (html, orphans.size) == (html, if heard.has(inside) { 1 } else { 0 })
    }
  }
}

test "a header with only an icon button is still blank, and gives no context" {
  header = each("th", "td role=columnheader")
  expect faults("<th>A<{header}><button class=sort></button><tr><td>1<td>2") == [
    `orphan: R2 C2 "2" has no headers`,
    `blank_header: R1 C2 "" is a header with nothing to announce`,
  ]
}

test "a title alone is weak context, except for a cell that's as wide" with scenarios {
  html = """
    <table>
    <tr><th colspan=2>Prices
    <tr><td colspan=2>From May
    <tr><td>Item<td>Cost
    <tr><th scope=row>Pen<td>3
    </table>

    """
  expected = """
    Page -

    Table 1 at line 1: 4 rows, 2 columns
      R1 C1-2 "Prices" (column header)
      R2 C1-2 "From May" | column: "Prices" (guess)
      R3 C1 "Item" | column: "Prices" (guess)
      R3 C2 "Cost" | column: "Prices" (guess)
      R4 C1 "Pen" (row header) | column: "Prices" (guess)
      R4 C2 "3" | row: "Pen" (scope) | column: "Prices" (guess)

    Problems: 0 errors, 1 warning, 3 notes
      -:4:5: warning: table 1: R3 C1 "Item" is the first cell whose headers are only titles or images with no alt [weak-context]
      -:3:5: note: table 1: R2 C1-2 "From May" has no row header, though other cells do [no-row-header]
      -:4:5: note: table 1: R3 C1 "Item" has no row header, though other cells do [no-row-header]
      -:4:13: note: table 1: R3 C2 "Cost" has no row header, though other cells do [no-row-header]
    """
  expect run_on(html) == reported(expected, exit_code: 0)
}

test "an image with no alt is weak context, unless its header has an abbreviation" with scenarios {
  html = """
    <table>
    <tr><th><img src=a.png alt=Gold><th abbr=Silver><img src=b.png><th><img src=c.png>
    <tr><td>1<td>2<td>
    <tr><td>4<td>5<td>6
    </table>

    """
  expected = """
    Page -

    Table 1 at line 1: 3 rows, 3 columns
      R1 C1 "Gold" (column header)
      R1 C2 "[image]" (column header)
      R1 C3 "[image]" (column header)
      R2 C1 "1" | column: "Gold" (guess)
      R2 C2 "2" | column: "Silver" (guess)
      R2 C3 "" | column: "[image]" (guess)
      R3 C1 "4" | column: "Gold" (guess)
      R3 C2 "5" | column: "Silver" (guess)
      R3 C3 "6" | column: "[image]" (guess)

    Problems: 0 errors, 1 warning, 0 notes
      -:4:15: warning: table 1: R3 C3 "6" is the first cell whose headers are only titles or images with no alt [weak-context]
    """
  expect run_on(html) == reported(expected, exit_code: 0)
}

test "context is weak by what's announced, and a nested table is context enough" {
  for (html, count) in [
    ("<th>Title<tr><td>1", 0),
    ("<th><img> Gold<tr><td>1", 0),
    ("<th><table></table><tr><td>1", 0),
    ("<th abbr=[image]>Gold<tr><td>1", 1),
    ("<th colspan=2>Title<tr><th><img><td>1", 1),
    ("<th id=t colspan=2>Title<tr><th>Pen<td headers=t>1", 1),
  ] {
    expect (html, samples.problems_in("<table>{html}", [:weak_context]).size) == (html, count)
  }
}

// Returns the place of each cell that gets the warning.
fn taking_over(html: Str) -> Text {
  samples.problems_in("<table>{html}", [:replaced_header])
    .map(problem => problem.trim_prefix("replaced_header: ").cut_text(" \"").0)
    .join(", ")
}

test "a subtotal row that takes over the column headers gets a warning" with scenarios {
  html = """
    <table>
    <thead><tr><th>Item<th>Cost
    <tbody><tr><td>Fig<td>2
    <tr><th>Subtotal<th>2
    <tr><td>Pea<td>3
    </table>

    """
  expected = """
    Page -

    Table 1 at line 1: 4 rows, 2 columns
      R1 C1 "Item" (column header)
      R1 C2 "Cost" (column header)
      R2 C1 "Fig" | column: "Item" (guess)
      R2 C2 "2" | column: "Cost" (guess)
      R3 C1 "Subtotal" (column header) | column: "Item" (guess)
      R3 C2 "2" (column header) | column: "Cost" (guess)
      R4 C1 "Pea" | column: "Subtotal" (guess)
      R4 C2 "3" | column: "2" (guess)

    Problems: 0 errors, 1 warning, 0 notes
      -:4:5: warning: table 1: R3 C1 "Subtotal" is guessed to be a column header, and replaces one above it; give it a scope, or make it a <td> [replaced-header]
    """
  expect run_on(html) == reported(expected, exit_code: 0)
}

test "a header may be repeated in the same words, or replaced by one that has a scope"
    with scenarios {
  html = """
    <table>
    <tr><th>Item<th abbr=Cost>Cost in pounds<th>Stock
    <tr><td>Fig<td>2<td>5
    <tr><th>Item<th>Cost<th>Sold
    <tr><td>Pea<td>3<td>6
    </table>
    <table>
    <tr><th>Fruit
    <tr><td>Fig
    <tr><th scope=col>Nuts
    <tr><td>Pecan
    </table>

    """
  expected = """
    Page -

    Table 1 at line 1: 4 rows, 3 columns
      R1 C1 "Item" (column header)
      R1 C2 "Cost in pounds" (column header)
      R1 C3 "Stock" (column header)
      R2 C1 "Fig" | column: "Item" (guess)
      R2 C2 "2" | column: "Cost" (guess)
      R2 C3 "5" | column: "Stock" (guess)
      R3 C1 "Item" (column header) | column: "Item" (guess)
      R3 C2 "Cost" (column header) | column: "Cost" (guess)
      R3 C3 "Sold" (column header) | column: "Stock" (guess)
      R4 C1 "Pea" | column: "Item" (guess)
      R4 C2 "3" | column: "Cost" (guess)
      R4 C3 "6" | column: "Sold" (guess)

    Table 2 at line 7: 4 rows, 1 column
      R1 C1 "Fruit" (column header)
      R2 C1 "Fig" | column: "Fruit" (guess)
      R3 C1 "Nuts" (column header) | column: "Fruit" (guess)
      R4 C1 "Pecan" | column: "Nuts" (scope)

    Problems: 0 errors, 1 warning, 0 notes
      -:4:21: warning: table 1: R3 C3 "Sold" is guessed to be a column header, and replaces one above it; give it a scope, or make it a <td> [replaced-header]
    """
  expect run_on(html) == reported(expected, exit_code: 0)
}

test "a header and the one that it replaces are compared by all that's announced" {
  long = "x".repeat(80)
  for (older, newer, place) in [
    ("<th>Cost", "<th> Cost <i hidden>up</i>", ""),
    ("<th>Cost", "<th abbr=Cost>Price", ""),
    ("<th>", "<th>Cost", ""),
    ("<th>Cost", "<th>", ""),
    ("<th>Cost", "<th>cost", "R3 C1"),
    ("<th abbr=Price>Cost", "<th>Cost", "R3 C1"),
    ("<th>{long}a", "<th>{long}b", "R3 C1"),
  ] {
    expect (older, newer, taking_over("{older}<tr><td>1<tr>{newer}<tr><td>2"))
      == (older, newer, place)
  }
}

test "a header that replaces another only gets a warning if it's guessed for data, blank or not" {
  top = "<th>A<th>B<tr><td>1<td>2<tr><th>A<th id=sum>Sum<tr><td>3"
  expect taking_over("{top}<td>") == "R3 C2"
  expect taking_over(top) == ""
  expect taking_over("{top}<td headers=sum>4") == ""
  expect taking_over("{top}<th scope=row>r") == ""
}

test "a repeated header gets the warning if it replaces a second one too" {
  stack = "<tr><th>Cost<tr><th>Pounds<tr><td>1"
  expect taking_over(stack.repeat(2)) == "R4 C1"

  levels = "<tr><th colspan=2>Cost<tr><th>Net<th>Gross<tr><td>1<td>2"
  expect taking_over(levels.repeat(2)) == ""
}

test "a subtotal after a spacer row of blank headers gets no warning, since they did the replacing" {
  (top, subtotal) = ("<th>Item<th>Cost<tr><td>Fig<td>2", "<tr><th>Sum<th>2<tr><td>Pea<td>3")
  expect taking_over("{top}{subtotal}") == "R3 C1"
  expect taking_over("{top}<tr><th><th>{subtotal}") == ""
}

test "stacked headers that are repeated get the warning, and a subtotal after a spacer doesn't"
    with scenarios {
  html = """
    <table>
    <tr><th>Cost<tr><th>Pounds<tr><td>1
    <tr><th>Cost<tr><th>Pounds<tr><td>2
    </table>
    <table>
    <tr><th>Item<th>Cost
    <tr><td>Fig<td>2
    <tr><th><th>
    <tr><th>Subtotal<th>2
    <tr><td>Pea<td>3
    </table>

    """
  expected = """
    Page -

    Table 1 at line 1: 6 rows, 1 column
      R1 C1 "Cost" (column header)
      R2 C1 "Pounds" (column header) | column: "Cost" (guess)
      R3 C1 "1" | column: "Cost" (guess), "Pounds" (guess)
      R4 C1 "Cost" (column header) | column: "Cost" (guess), "Pounds" (guess)
      R5 C1 "Pounds" (column header) | column: "Cost" (guess)
      R6 C1 "2" | column: "Cost" (guess), "Pounds" (guess)

    Table 2 at line 5: 5 rows, 2 columns
      R1 C1 "Item" (column header)
      R1 C2 "Cost" (column header)
      R2 C1 "Fig" | column: "Item" (guess)
      R2 C2 "2" | column: "Cost" (guess)
      R3 C1 "" (column header) | column: "Item" (guess)
      R3 C2 "" (column header) | column: "Cost" (guess)
      R4 C1 "Subtotal" (column header)
      R4 C2 "2" (column header)
      R5 C1 "Pea" | column: "Subtotal" (guess)
      R5 C2 "3" | column: "2" (guess)

    Problems: 0 errors, 2 warnings, 0 notes
      -:3:5: warning: table 1: R4 C1 "Cost" is guessed to be a column header, and replaces one above it; give it a scope, or make it a <td> [replaced-header]
      -:8:9: warning: table 2: R3 C2 "" is a header with nothing to announce [blank-header]
    """
  expect run_on(html) == reported(expected, exit_code: 0)
}

test "an abbr doesn't stop a header that's empty, or all hidden, from being blank" {
  expect faults("<th>A<th abbr=Status>{each("", "<i aria-hidden=true>*</i>")}<tr><td>1<td>2") == [
    `orphan: R2 C2 "2" has no headers`,
    `blank_header: R1 C2 "" is a header with nothing to announce`,
  ]
}
