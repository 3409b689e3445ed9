// Checks each table of a page on its own, and gathers the problems.
import ./context
import ./grid { Grid }
import ./headers { Assigned }
import ./page { Page, Table, max_nesting }
import ./problems { Problem }
import ./references
import ./roles { Role }
import ./tokenizer { Position }

pub data Checked { grid: Grid, roles: List<Role?>, assigned: List<Assigned> }
  where roles.size == grid.cells.size and assigned.size == grid.cells.size

pub type Outcome = checked(Checked) | for_layout | too_deep
pub data TableReview { table: read Table, outcome: Outcome }
pub data Review { tables: List<TableReview>, problems: List<Problem> }

pub fn Review.of(html: Page) -> Review {
  var tables = List<TableReview>(), all_found = List<Problem>()
  for table in html.tables {
    // One warning stands for a table that's too deep and for all those inside it.
    if table.depth > max_nesting + 1 { continue }

    var found = List<Problem>()
    tables.push(TableReview { table, outcome: check_table(table, html.ids, edit found) })
    for problem in take found { all_found.push(Problem { ..problem, table: table.number }) }
  }

  for at in html.stray_cells {
    message = "this cell isn't in a table, so it's read as plain text"
    all_found.push(Problem { kind: :stray_cell, at, message })
  }

  Review { tables, problems: problems.worst_first(all_found) }
}

pub fn Review.has_errors(self) -> Bool { @problems.any(problem => problem.kind.severity == :error) }

fn check_table(table: Table, page_ids: Map<Text, Position>, edit found: List<Problem>) -> Outcome {
  if table.depth > max_nesting {
    message =
      "tables are nested more than {max_nesting} deep, so this one and any inside it aren't checked"
    found.push(Problem { kind: :too_deep, at: table.at, message })
    return :too_deep
  }

  if not table.has_end_tag {
    message = "the table has no </table>, so it may not end where its author meant it to"
    found.push(Problem { kind: :unclosed_table, at: table.at, message })
  }

  if table.tag.role() is some("presentation" | "none") { return :for_layout }
  laid_out = Grid.of(table, edit found)
  cell_roles = roles.assign(laid_out, edit found)
  found.append(references.check(laid_out.cells, cell_roles, page_ids))
  assigned = headers.assign(laid_out, cell_roles)
  checked = Checked { grid: laid_out, roles: cell_roles, assigned }
  found.append(context.check(checked, table.at))
  :checked(checked)
}
