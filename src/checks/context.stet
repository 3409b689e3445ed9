// Points out the cells that are left without context, and the headers that give none.
import ../content
import ../grid { Cell }
import ../headers { Relation }
import ../page { Table }
import ../problems { Kind, Problem, about, is_reported }
import ../review { Checked }
import ../sweep { max_headers }
import ../tokenizer { Position }

spec fn is_orphan(table: Checked, index: Int) -> Bool {
  0 <= index < table.grid.cells.size
    and table.facings[index] is none
    and table.grid.cells[index].text.size > 0
    and table.assigned[index].headers.size == 0
}

// The cell has an error of its own, or else the table has no header cells, and has an error for
// that.
spec fn is_flagged(table: Checked, table_at: Position, index: Int, found: [Problem]) -> Bool {
  0 <= index < table.grid.cells.size and any problem in found {
    (problem.kind == :orphan and problem.at == table.grid.cells[index].at)
      or (problem.kind == :no_headers
        and problem.at == table_at
        and every facing in table.facings { facing is none })
  }
}

pub spec fn flags_every_orphan(table: Checked, table_at: Position, found: [Problem]) -> Bool {
  every index in 0..table.grid.cells.size {
    if is_orphan(table, index) { is_flagged(table, table_at, index, found) }
  }
}

// The cell holds data and has headers, but none of them says anything about it.
spec fn is_unexplained(table: Checked, index: Int) -> Bool {
  cells = table.grid.cells
  0 <= index < cells.size
    and table.facings[index] is none
    and cells[index].text.size > 0
    and table.assigned[index].headers.size > 0
    and every header in table.assigned[index].headers {
      cells.get(header.cell) is some(heard)
        and (is_unnamed_image(heard) or is_title(heard, cells[index], table.grid.column_count))
    }
}

pub spec fn flags_first_weak_context(table: Checked, found: [Problem]) -> Bool {
  every index, cell in table.grid.cells {
    if is_unexplained(table, index) {
      is_reported(found, :weak_context, cell.at)
        or any earlier in 0..index { is_unexplained(table, earlier) }
    }
  }
}

// Whether the cell at `index` is a data cell, blank or not, that gets this header by a guess.
spec fn is_guessed_for(table: Checked, header: Int, index: Int) -> Bool {
  0 <= index < table.grid.cells.size
    and table.facings[index] is none
    and any heard in table.assigned[index].headers {
      heard.cell == header and heard.basis == :guess
    }
}

// The header replaced one with other words, and is guessed to head some data.
spec fn takes_over(table: Checked, header: Int) -> Bool {
  opaque

  cells = table.grid.cells
  0 <= header < cells.size
    and (any index in 0..cells.size { is_guessed_for(table, header, index) })
    and any older in table.assigned[header].replaced {
      cells.get(older) is some(lost) and lost.announcement() != cells[header].announcement()
    }
}

pub spec fn flags_first_takeover(table: Checked, found: [Problem]) -> Bool {
  every index, cell in table.grid.cells {
    if takes_over(table, index) {
      is_reported(found, :replaced_header, cell.at)
        or any earlier in 0..index { takes_over(table, earlier) }
    }
  }
}

pub fn check(table: Checked, written: Table) -> List<Problem> {
  // **No orphan is missed.**
  claim flags_every_orphan(table, written.at, result)

  // **Weak context isn't missed.**
  claim flags_first_weak_context(table, result)

  // **The first guess that's known to replace a header is reported.**
  claim flags_first_takeover(table, result)

  orphans(table, written)
    + lacking_header(table, :column, :no_column_header)
    + lacking_header(table, :row, :no_row_header)
    + too_many_headers(table)
    + weak_context(table)
    + replaced_header(table)
    + blank_header(table)
    + unused_header(table)
    + no_column_group(table)
}

// A blank cell has nothing that needs explaining, and is often just a corner or a spacer.
fn holds_data(table: Checked, index: Int) -> Bool {
  table.facings[index] is none and not table.grid.cells[index].is_blank()
}

fn is_unnamed_image(header: Cell) -> Bool { header.announcement() == content.unnamed_image }

// A header that spans the whole table is a mere title, except to a cell that does so too.
fn is_title(header: Cell, cell: Cell, column_count: Int) -> Bool {
  header.area.columns.size() == column_count and cell.area.columns.size() < column_count
}

// A table with no headers at all gets one no-headers error, in place of one for each orphan.
fn orphans(table: Checked, written: Table) -> List<Problem> {
  claim flags_every_orphan(table, written.at, result)

  var found = List<Problem>()
  for index, assigned in table.assigned {
    if holds_data(table, index) and assigned.headers.is_empty() {
      found.push(about(table.grid.cells[index], :orphan, "has no headers"))
    }
  }

  has_headers = table.facings.any(facing => facing is not none)
    or table.assigned.any(assigned => not assigned.headers.is_empty())
  if has_headers or found.is_empty() { return found }

  advice = if written.is_aria() {
    `add cells with role="columnheader" or role="rowheader"`
  } else {
    `add <th> cells, or role="presentation" if the table is only for layout`
  }

  message = "there are no headers, which orphans {found.size.with_noun("cell", "cells")}; {advice}"
  [Problem { kind: :no_headers, at: written.at, message }]
}

// A list with column headers alone is fine, so a missing header counts only if other cells have
// one.
fn lacking_header(table: Checked, relation: Relation, kind: Kind) -> List<Problem> {
  var lacking = List<Int>(), is_expected = false
  for index, assigned in table.assigned {
    if not holds_data(table, index) or assigned.headers.is_empty() { continue }
    if assigned.headers.any(header => header.relation == relation) {
      is_expected = true
    } else if assigned.headers.all(header => header.relation != :other) {
      lacking.push(index)
    }
  }

  if not is_expected { return [] }
  fault = "has no {relation.name} header, though other cells do"
  lacking.map(index => about(table.grid.cells[index], kind, fault))
}

// One warning is enough, since the cells after such a cell usually have as many.
fn too_many_headers(table: Checked) -> List<Problem> {
  index = table.assigned.find_where(assigned => assigned.is_cut_short) else return []
  fault =
    "is the first cell with over {max_headers} row or column headers; only {max_headers} are shown"
  [about(table.grid.cells[index], :too_many_headers, fault)]
}

// One warning is enough, since the same missing headers usually affect the cells after it.
fn weak_context(table: Checked) -> List<Problem> {
  claim flags_first_weak_context(table, result)

  cells = table.grid.cells
  for index, assigned in table.assigned {
    if not holds_data(table, index) or assigned.headers.is_empty() { continue }
    is_weak = assigned.headers.all(header => {
      heard = cells[header.cell]
      is_unnamed_image(heard) or is_title(heard, cells[index], table.grid.column_count)
    })

    if is_weak {
      fault = "is the first cell whose headers are only titles or images with no alt"
      return [about(cells[index], :weak_context, fault)]
    }
  }

  []
}

// A row of subtotals in <th> cells can't be told from a new row of headers, so the tester has to
// look. One warning is enough, since the rest of its row is usually the same.
fn replaced_header(table: Checked) -> List<Problem> {
  claim flags_first_takeover(table, result)

  guessed = guessed_for_data(table)
  cells = table.grid.cells
  for index, assigned in table.assigned {
    invariant every earlier in 0..index { not takes_over(table, earlier) }

    words = cells[index].announcement()
    if assigned.replaced.any(older => cells[older].announcement() != words) and guessed.has(index) {
      fault = "is guessed to be a column header, and replaces one above it; give it a scope, or make it a <td>"
      return [about(cells[index], :replaced_header, fault)]
    }
  }

  []
}

// Returns the headers that some data cell gets by a guess.
fn guessed_for_data(table: Checked) -> Set<Int> {
  claim every header: Int, index: Int {
    if is_guessed_for(table, header, index) { result.has(header) }
  }

  claim every header in result {
    any index in 0..table.grid.cells.size { is_guessed_for(table, header, index) }
  }

  var guessed = Set<Int>()
  for index, assigned in table.assigned {
    invariant every header: Int {
      guessed.has(header) == any earlier in 0..index { is_guessed_for(table, header, earlier) }
    }

    if table.facings[index] is not none { continue }
    guessed.extend(
      assigned.headers.filter(header => header.basis == :guess).map(header => header.cell)
    )
  }

  guessed
}

fn blank_header(table: Checked) -> List<Problem> {
  var found = List<Problem>()
  for index, cell in table.grid.cells {
    facing = table.facings[index] else continue
    is_corner = cell.area.columns.start == 0 and facing.scope == :col
    if cell.is_blank() and not is_corner {
      found.push(about(cell, :blank_header, "is a header with nothing to announce"))
    }
  }

  found
}

fn unused_header(table: Checked) -> List<Problem> {
  var found = List<Problem>(), is_used = List.filled(table.grid.cells.size, false)
  for assigned in table.assigned {
    for header in assigned.headers { is_used[header.cell] = true }
  }

  for index, cell in table.grid.cells {
    if table.facings[index] is none or cell.is_blank() or is_used[index] { continue }
    found.push(about(cell, :unused_header, "is a header, but heads no cell"))
  }

  found
}

fn no_column_group(table: Checked) -> List<Problem> {
  var found = List<Problem>()
  for index, cell in table.grid.cells {
    if table.facings[index]?.scope != :colgroup { continue }
    if table.grid.column_group(cell.area.columns.start) is none {
      fault = "has scope=\"colgroup\" but is in no <colgroup>, so it heads just its own columns"
      found.push(about(cell, :no_column_group, fault))
    }
  }

  found
}
