import ./attributes
import ../samples { lay_out }

pub fn flaws(html: Str) -> List<Problem> {
  cells = lay_out(html).cells
  check(cells, samples.parse("<table>{html}").tables[0].column_groups) + attributes.check(cells)
}

pub fn messages(html: Str) -> List<Text> { flaws(html).map(problem => problem.message) }

test "a span that's wider than the table earns a warning" {
  expect messages("<td colspan=100>a<tr><td>b<td>c")
    == ["R1 C1-100 \"a\" spans 100 columns, but the table's cells begin in only 2"]
  expect messages("<td colspan=2>a<tr><td>b<td>c").is_empty()
}

test "cells that overlap are reported" {
  expect messages("<td>a<td rowspan=2>b<tr><td colspan=2>c<tr><td colspan=2>d")
    == ["R2 C1-2 \"c\" overlaps R1-2 C2 \"b\", so screen readers may disagree on their headers"]
}

test "a cell that overlaps several gets one error, which names the leftmost" {
  expect messages("<td>a<td>b<td rowspan=3>c<tr><td>d<td rowspan=2>e<tr><td colspan=3>f")
    == ["R3 C1-3 \"f\" overlaps R2-3 C2 \"e\", so screen readers may disagree on their headers"]
}
