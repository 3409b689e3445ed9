import server/scenarios
import ./main { reported, run_on }

test "long text is cut and quotes are escaped, in a cell and in its headers" with scenarios {
  html = """
    <table><tr><th>Number of households with at least one person aged sixty-five or over, by region and year<th>Size 5"<tr><td>1<td>2</table>

    """
  expected = """
    Page -

    Table 1 at line 1: 2 rows, 2 columns
      R1 C1 "Number of households with at least one person aged sixty-five or over, by region…" (column header)
      R1 C2 "Size 5\\"" (column header)
      R2 C1 "1" | column: "Number of households with at least one person aged sixty-five or over, by region…" (guess)
      R2 C2 "2" | column: "Size 5\\"" (guess)

    Problems: none
    """
  expect run_on(html) == reported(expected, exit_code: 0)
}
