// Decides which cells are headers, and which way each one faces. All of the guessing is here.
import ./aria
import ./grid { Cell, Grid }
import ./page { is_header }

pub table Scope | label: Str {
  col           | "column header"
  colgroup      | "column group header"
  row           | "row header"
  rowgroup      | "row group header"
}

// Which way a header faces, as its author stated or as it was guessed.
pub data Facing { scope: Scope, is_guess: Bool }

pub spec fn follows_markup(cells: [Cell], facings: [Facing?]) -> Bool {
  facings.size == cells.size and every i, cell in cells {
    is_marked =
      cell.tag.name == "th" or aria.role_of(cell.tag) is some("columnheader" | "rowheader")
    (facings[i] is not none) == is_marked
      and if stated_scope(cell) is some(scope) { facings[i] == Facing { scope, is_guess: false } }
      and if cell.tag.name is not "td" | "th" { follows_aria_role(cell, facings[i]) }
  }
}

spec fn follows_aria_role(cell: Cell, facing: Facing?) -> Bool {
  match aria.role_of(cell.tag) else "" {
    "columnheader" => facing == Facing { scope: :col, is_guess: false }
    "rowheader" => facing == Facing { scope: :row, is_guess: false }
    else => facing is none
  }
}

// Returns a facing for each cell, which is none for a data cell.
pub fn assign(table: Grid) -> List<Facing?> {
  claim result.size == table.cells.size

  // Only the author makes a cell a header, and a scope that they gave is never overruled by a
  // guess.
  claim follows_markup(table.cells, result)

  survey = Survey.of(table)
  table.cells.map(cell => facing_of(cell, survey))
}

fn facing_of(cell: Cell, survey: Survey) -> Facing? {
  if not is_header(cell.tag) { return none }
  if stated_scope(cell) is some(scope) { return Facing { scope, is_guess: false } }
  Facing { scope: survey.guess(cell), is_guess: true }
}

fn scope_attribute(cell: Cell) -> Str? {
  if cell.is_aria() { none } else { cell.tag.get("scope") }
}

fn stated_scope(cell: Cell) -> Scope? {
  written = Scope.from_name((scope_attribute(cell) else "").lower_ascii())
  match aria.role_of(cell.tag) else "" {
    "columnheader" => if written == :colgroup { :colgroup } else { :col }
    "rowheader" => if written == :rowgroup { :rowgroup } else { :row }
    else => if cell.tag.name == "th" { written } else { none }
  }
}

// What the guesses go by. The lists have an item for each row.
type Survey {
  has_data: List<Bool>,
  cell_counts: List<Int>,
  last_data_row: Int?,
  column_count: Int,
  has_sections: Bool = false,
}

fn Survey.of(table: Grid) -> Survey {
  var last_headers = List.filled(table.row_count, 0)
  for index, cell in table.cells {
    if is_header(cell.tag) { last_headers[cell.area.rows.start] = index }
  }

  var has_data = List.filled(table.row_count, false), cell_counts = List.filled(table.row_count, 0)
  for index, cell in table.cells {
    rows = cell.area.rows
    is_data = not is_header(cell.tag) and not is_padding(cell, index < last_headers[rows.start])
    for row in rows.start..rows.end {
      cell_counts[row] += 1
      if is_data { has_data[row] = true }
    }
  }

  last_data_row = has_data.find_last_where(is_data => is_data)
  var survey = Survey { has_data, cell_counts, last_data_row, column_count: table.column_count }
  survey.has_sections = table.cells.any(cell => cell.area.rows.start > 0 and survey.is_banner(cell))
  survey
}

// A row of headers often has a <td> in the corner, or a blank one as a spacer.
fn is_padding(cell: Cell, is_before_header: Bool) -> Bool {
  in_first_row = cell.area.rows.start == 0
  is_corner = in_first_row and cell.area.columns.start == 0
  if cell.is_blank() { in_first_row or is_before_header } else { is_corner and is_before_header }
}

fn Survey.guess(self, cell: Cell) -> Scope {
  rows = cell.area.rows
  if cell.group.kind == :thead { return :col }

  // A banner in the first row is the table's title, unless more of them divide it into sections.
  if @is_banner(cell) {
    return if @has_sections { :rowgroup } else { :col }
  }

  if @has_data[rows.start..rows.end].has(true) { return :row }
  if rows.start == 0 { return :col }

  // This is a row whose data was left out.
  if @is_alone(cell) and @column_count > 1 { return :row }

  // With no data below, this is a row of totals, or a table that's all <th>.
  if @last_data_row is some(last) and last >= rows.end { :col } else { :row }
}

fn Survey.is_alone(self, cell: Cell) -> Bool { @cell_counts[cell.area.rows.start] == 1 }

// A banner is a wide header that has a row to itself.
fn Survey.is_banner(self, cell: Cell) -> Bool {
  is_header(cell.tag)
    and cell.group.kind != :thead
    and @is_alone(cell)
    and cell.area.rows.size() == 1
    and cell.area.columns.size() > 1
}
