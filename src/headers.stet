// Gives each cell of one table its headers. It sees no other table, so it can't borrow from one.
import ./grid { Cell, Grid }
import ./position { Axis, is_fit_header }
import ./scopes { Facing }
import ./sweep { Found }

// `other` is a named header that's in line with neither the cell's row nor its column.
pub type Relation = row | column | other

// Says why the cell has this header.
pub type Basis = named | scope | guess

// `cell` is the header's index among the table's cells.
pub data Header { cell: Int, relation: Relation, basis: Basis }

// `replaced` has the indexes of the column headers that the cell takes over from. None is blank.
pub data Assigned { headers: List<Header>, replaced: List<Int>, is_cut_short: Bool = false }

pub spec fn is_first_with_id(cells: [Cell], index: Int, id: Str) -> Bool {
  0 <= index < cells.size
    and cells[index].id() == id
    and every earlier in 0..index { cells[earlier].id() != id }
}

// Whether one of `ids` names `target`, and it's a cell that could be announced for the one at
// `index`.
spec fn is_named(cells: [Cell], index: Int, ids: [Str], target: Int) -> Bool {
  (any id in ids { is_first_with_id(cells, target, id) })
    and target != index
    and not cells[target].is_blank()
}

spec fn are_as_named(cells: [Cell], index: Int, headers: [Header]) -> Bool {
  ids = cells[index].named_ids()
  (every header in headers {
    header.basis == :named and is_named(cells, index, ids, header.cell)
  })
    and every target in 0..cells.size {
      if is_named(cells, index, ids, target) {
        any header in headers { header.cell == target }
      }
    }
}

spec fn are_in_line(table: Grid, facings: [Facing?], index: Int, headers: [Header]) -> Bool {
  every header in headers {
    axis = if header.relation == :row { Axis.row } else { Axis.column }
    header.relation != :other
      and is_fit_header(axis, table, facings, header.cell, index)
      and header.basis
        == if facings[header.cell]?.is_guess == true { Basis.guess } else { Basis.scope }
  }
}

// Finds a table's cells by their ids. Of two with the same id, it has the first in reading order.
pub fn index_ids(cells: [Cell]) -> Map<Text, Int> {
  claim every id, index in result { is_first_with_id(cells, index, id) }
  claim every cell in cells {
    if cell.id() is some(id) { result.has(id) }
  }

  var ids = Map<Text, Int>()
  for index, cell in cells {
    invariant every earlier in 0..index {
      if cells[earlier].id() is some(id) { ids.has(id) }
    }

    if cell.id() is some(id) and not ids.has(id) { ids[id] = index }
  }

  ids
}

pub fn assign(table: Grid, facings: [Facing?]) -> List<Assigned> {
  require facings.size == table.cells.size
  claim result.size == table.cells.size

  // **Named headers win.** A cell that names its headers gets just those.
  claim every index, cell in table.cells {
    if not cell.named_ids().is_empty() { are_as_named(table.cells, index, result[index].headers) }
  }

  // **No wrong heading.** Any other cell only gets headers of its own rows, columns or groups.
  claim every index, cell in table.cells {
    if cell.named_ids().is_empty() { are_in_line(table, facings, index, result[index].headers) }
  }

  ids = index_ids(table.cells)
  rows = position.headers_on(:row, table, facings)
  columns = position.headers_on(:column, table, facings)
  var assigned = List<Assigned>()
  for index, cell in table.cells {
    replaced = columns[index].replaced
    assigned.push(
      if cell.named_ids().is_empty() {
        Assigned {
          headers: by_position(rows[index], :row, facings)
            + by_position(columns[index], :column, facings),
          replaced,
          is_cut_short: rows[index].is_cut_short or columns[index].is_cut_short,
        }
      } else {
        Assigned { headers: by_name(index, table.cells, facings, ids), replaced }
      }
    )
  }

  assigned
}

fn by_position(found: Found, relation: Relation, facings: [Facing?]) -> List<Header> {
  found.headers.map(cell => {
    facing = facings[cell] else panic("only headers are carried to other cells")
    Header { cell, relation, basis: if facing.is_guess { :guess } else { :scope } }
  })
}

// The headers come once each, in the author's order. They don't bring their own headers with them.
fn by_name(index: Int, cells: [Cell], facings: [Facing?], ids: Map<Text, Int>) -> List<Header> {
  require 0 <= index < cells.size
  proved require every id, first in ids { is_first_with_id(cells, first, id) }
  proved require every cell in cells {
    if cell.id() is some(id) { ids.has(id) }
  }

  claim are_as_named(cells, index, result)

  names = cells[index].named_ids()
  var targets = Set<Int>()
  for done, id in names {
    invariant every target in targets { is_named(cells, index, names, target) }
    invariant every target in 0..cells.size {
      if is_named(cells, index, names[..done], target) { targets.has(target) }
    }

    if ids.get(id) is some(target) and target != index and not cells[target].is_blank() {
      targets.add(target)
    }
  }

  targets.keys().map(cell => {
    Header { cell, relation: relation_of(cells[cell], facings[cell], cells[index]), basis: :named }
  })
}

fn relation_of(header: Cell, facing: Facing?, cell: Cell) -> Relation {
  // A group header may be out of line with its cells, or above them and still head their rows.
  if facing?.scope == :rowgroup { return :row }
  if facing?.scope == :colgroup { return :column }
  if header.area.rows.meets(cell.area.rows) { return :row }
  if header.area.columns.meets(cell.area.columns) { :column } else { :other }
}
