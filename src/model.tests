// A slow, plain version of the rules in NOTES.md, to compare the program with. It starts from a
// drawn table and not from its HTML, and mustn't call the code that it checks.
import ./drawn
import ./page { GroupKind, Page }
import ./review { Checked, Review }
import ./problems { Problem }
import ./samples

// The rows or the columns from `first` to `last`, which is included.
data Range { first: Int, last: Int }

fn Range.has(self, index: Int) -> Bool { @first <= index <= @last }
fn Range.meets(self, other: Range) -> Bool { @has(other.first) or other.has(@first) }

data Cell {
  written: drawn.Cell,
  text: Text,
  rows: Range,
  columns: Range,
  group_kind: GroupKind,
  group_rows: Range,
}

table width(colspan: drawn.Span) -> Int {
  :two    => 2
  :three  => 3
  :absurd => 1000
  else    => 1
}

fn last_row(rowspan: drawn.Span, row: Int, group: Range) -> Int {
  match rowspan {
    :absent | :one | :invalid => row
    :two => min(row + 1, group.last)
    :three => min(row + 2, group.last)
    :zero | :absurd => group.last
  }
}

fn top_to_bottom(groups: [drawn.Group]) -> List<Int> {
  var head = List<Int>(), body = List<Int>(), foot = List<Int>()
  for index, group in groups {
    match group.kind {
      :thead if head.is_empty() => head.push(index)
      :thead | :tbody => body.push(index)
      :tfoot => foot.push(index)
    }
  }

  head + body + foot
}

fn lay_out(table: drawn.Table) -> List<Cell> {
  var cells = List<Cell>(), top = 0
  for g in top_to_bottom(table.groups) {
    group = table.groups[g]
    group_rows = Range { first: top, last: top + group.rows.size - 1 }
    for r, row in group.rows {
      var x = 0
      y = top + r
      for c, written in row {
        while cells.first_where(cell => cell.rows.has(y) and cell.columns.has(x)) is some(there) {
          x = there.columns.last + 1
        }

        cells.push(Cell {
          written,
          text: written.text(g, r, c),
          rows: Range { first: y, last: last_row(written.rowspan, y, group_rows) },
          columns: Range { first: x, last: x + width(written.colspan) - 1 },
          group_kind: group.kind,
          group_rows,
        })
      }
    }

    top += group.rows.size
  }

  cells
}

// Returns the index of the cell that each problem of this kind points to.
fn flagged(checked: Checked, found: [Problem], kind: problems.Kind) -> List<Int> {
  found
    .filter(problem => problem.kind == kind)
    .map(
      problem => checked.grid.cells.find_where(cell => cell.at == problem.at)
        else panic("it's at a cell")
    )
    .sorted()
}

test "each cell is where the model puts it, with a problem if it's absurd or overlaps" (
  table: drawn.Table,
) {
  (checked, found) = samples.check(table.html())
  cells = lay_out(table)
  expect checked.grid.cells.size == cells.size

  var absurd = List<Int>(), overlapping = List<Int>()
  for index, cell in cells {
    area = checked.grid.cells[index].area
    expect checked.grid.cells[index].text == cell.text
    expect Range { first: area.rows.start, last: area.rows.end - 1 } == cell.rows
    expect Range { first: area.columns.start, last: area.columns.end - 1 } == cell.columns
    for span in [cell.written.colspan, cell.written.rowspan] {
      if span == :absurd { absurd.push(index) }
    }

    if cells[..index].any(
      other => other.rows.meets(cell.rows) and other.columns.meets(cell.columns)
    ) {
      overlapping.push(index)
    }
  }

  expect flagged(checked, found, :absurd_span) == absurd
  expect flagged(checked, found, :overlap) == overlapping
}
