import random
import ./drawn
import ./samples

// Returns the report's lines for one table's cells, and then the code of each of its problems.
// Those about a named header's id are left out, since they do depend on the ids in the rest of the
// page.
fn said_of(html: Str, number: Int) -> List<Text> {
  var said = List<Text>(), is_inside = false
  for line in samples.report_lines(html) {
    if line.starts_with("Table ") { is_inside = line.starts_with("Table {number} ") }
    if is_inside and line.starts_with("  R") { said.push(line) }
    if line.contains(": table {number}: ") and line.cut_last('[').1 is some(code) {
      if code is not "shadowed-id]" | "weak-reference]" { said.push(code) }
    }
  }

  said
}

// Writes the table with `html` in one of its cells, or in its caption.
fn holding(take outer: drawn.Table, html: Str, seed: u64) -> Text {
  var rng = random.new(seed)
  var left = rng.between(0, outer.cell_count())
  if left == 0 { outer.caption_html = html }
  for edit group in outer.groups {
    for edit row in group.rows {
      for edit cell in row.cells {
        left -= 1
        if left == 0 { cell.inner_html = html }
      }
    }
  }

  outer.html()
}

test "two tables get the same headers with one inside the other as they do alone" (seed: u64) {
  tables = drawn.both_kinds(seed, 4)
  for index, outer in tables {
    inner = tables[(index + 1) % tables.size].html()
    nested = holding(outer, inner, seed)
    expect said_of(nested, 2) == said_of(inner, 1)
    expect said_of(nested, 1) == said_of(holding(outer, " [table 2]", seed), 1)
  }
}
