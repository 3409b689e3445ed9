// Points out what the report leaves out of a page or a table, or may have cut short.
import ../grid { Grid }
import ../page { Page, Table, max_nesting }
import ../problems { Problem, is_reported }
import ../wording

pub spec fn flags_all_that_is_unlisted(table: Table, laid_out: Grid, found: [Problem]) -> Bool {
  (every at in table.misplaced_cells { is_reported(found, :misplaced_cell, at) })
    and if table.tag.name != "table" and laid_out.cells.size == 0 {
      is_reported(found, :empty_table, table.at)
    }
}

pub spec fn flags_all_that_is_lost(html: Page, found: [Problem]) -> Bool {
  (every at in html.shadow_tables { is_reported(found, :shadow_table, at) })
    and if html.unclosed is some(at) { is_reported(found, :unclosed_markup, at) }
}

// Returns the problems that belong to none of the page's tables.
pub fn outside_tables(html: Page) -> List<Problem> {
  claim flags_all_that_is_lost(html, result)

  var found = html.stray_cells.map(at => {
    message = "this cell isn't in a table, so it's read as plain text"
    Problem { kind: :stray_cell, at, message }
  })

  for at in html.shadow_tables {
    message = "this table is in a shadow root, so it isn't checked"
    found.push(Problem { kind: :shadow_table, at, message })
  }

  if html.unclosed is some(at) {
    message = "this is never closed, so the rest of the page isn't checked"
    found.push(Problem { kind: :unclosed_markup, at, message })
  }

  found
}

pub fn too_deep(table: Table) -> Problem {
  message =
    "tables are nested more than {max_nesting} deep, so this one and any inside it aren't checked"
  Problem { kind: :too_deep, at: table.at, message }
}

pub fn unclosed_table(table: Table) -> List<Problem> {
  if table.has_end_tag { return [] }
  name = wording.excerpt(table.tag.name)
  message = "the table has no </{name}>, so it may not end where its author meant it to"
  [Problem { kind: :unclosed_table, at: table.at, message }]
}

// Returns the problems about the cells that a checked table's report doesn't list.
pub fn unlisted(table: Table, laid_out: Grid) -> List<Problem> {
  claim flags_all_that_is_unlisted(table, laid_out, result)

  hidden_cells(table) + misplaced_cell(table) + empty_table(table, laid_out)
}

fn hidden_cells(table: Table) -> List<Problem> {
  if table.hidden_cells.is_empty() { return [] }
  count = table.hidden_cells.size.with_noun("hidden cell", "hidden cells")
  [Problem { kind: :hidden_cells, at: table.at, message: "the report leaves out {count}" }]
}

// Unlike a <table>, which a browser mends, an ARIA table loses the cells that aren't in its rows.
fn misplaced_cell(table: Table) -> List<Problem> {
  table.misplaced_cells.map(at => {
    Problem { kind: :misplaced_cell, at, message: "this cell isn't in a row, so it's left out" }
  })
}

fn empty_table(table: Table, laid_out: Grid) -> List<Problem> {
  if not table.is_aria() or not laid_out.cells.is_empty() { return [] }
  message = "the table has no cells that can be checked"
  [Problem { kind: :empty_table, at: table.at, message }]
}
