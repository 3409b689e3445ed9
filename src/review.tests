import ./stream { Stream }

test "nesting is bounded, and the page goes on after it" {
  depth = max_nesting + 5
  nest = "{"<table><th>x".repeat(depth)}{"</table>".repeat(depth)}"
  html = Page.parse(Stream.read("{nest}<table><th>last</table>"))
  checked = Review.of(html)
  expect checked.problems.count(problem => problem.kind == :too_deep) == 1
  expect checked.tables.count(table => table.outcome is :checked(_)) == max_nesting + 1
  expect checked.tables[max_nesting + 1].outcome is :checked(last)
    and last.grid.cells[0].text == "last"
}
