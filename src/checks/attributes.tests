import server/scenarios
import ../main { reported, run_on }

test "each attribute that can't be used is reported, and so is a stray cell" with scenarios {
  html = """
    <td>Lost
    <table>
    <tr><th scope=column>Item
    <th colspan=x>Cost
    <tr><td scope=row>Pen
    <td headers="">3
    </table>

    """
  expected = """
    Page -

    Table 1 at line 2: 2 rows, 2 columns
      R1 C1 "Item" (column header)
      R1 C2 "Cost" (column header)
      R2 C1 "Pen" | column: "Item" (guess)
      R2 C2 "3" | column: "Cost" (guess)

    Problems: 0 errors, 4 warnings, 1 note
      -:1:1: warning: this cell isn't in a table, so it's read as plain text [stray-cell]
      -:3:5: warning: table 1: R1 C1 "Item" has scope="column", which isn't col, row, colgroup or rowgroup [invalid-scope]
      -:4:1: warning: table 1: colspan="x" isn't a valid span, so it counts as 1 [invalid-span]
      -:5:5: warning: table 1: R2 C1 "Pen" is a <td>, so its scope is ignored; make it a <th> [data-cell-scope]
      -:6:1: note: table 1: R2 C2 "3" has an empty headers attribute, so its position is used [empty-reference]
    """
  expect run_on(html) == reported(expected, exit_code: 0)
}
