// Checks each table of a page on its own, and gathers the problems.
import ./aria
import ./checks/attributes
import ./checks/context { flags_every_orphan, flags_first_takeover, flags_first_weak_context }
import ./checks/placement { flags_every_absurd_span }
import ./checks/references { flags_every_broken_reference }
import ./checks/structure { flags_all_that_is_lost, flags_all_that_is_unlisted }
import ./grid { Grid }
import ./headers { Assigned }
import ./page { ColumnGroup, Page, RowGroup, Table, max_nesting }
import ./problems { Problem, is_reported }
import ./scopes { Facing }
import ./tokenizer { Position }

pub data Checked { grid: Grid, facings: List<Facing?>, assigned: List<Assigned> }
  where facings.size == grid.cells.size and assigned.size == grid.cells.size

pub type Outcome = checked(Checked) | for_layout | too_deep
pub data TableReview { table: read Table, outcome: Outcome }
pub data Review { tables: List<TableReview>, problems: List<Problem> }

// The cells get their headers here, where nothing is known of any other table or of the page.
fn Checked.of(row_groups: [RowGroup], column_groups: [ColumnGroup]) -> Checked {
  claim grid.has_just_the_cells_of(row_groups, result.grid.cells)
  claim grid.are_in_place(result.grid.cells)
  claim scopes.follows_markup(result.grid.cells, result.facings)
  claim result.assigned == headers.assign(result.grid, result.facings)

  laid_out = Grid.of(row_groups, column_groups)
  facings = scopes.assign(laid_out)
  assigned = headers.assign(laid_out, facings)
  Checked { grid: laid_out, facings, assigned }
}

spec fn flags_every_fault(outcome: Outcome, written: Table, found: [Problem]) -> Bool {
  :checked(table) = outcome else return true
  flags_every_orphan(table, written.at, found)
    and flags_all_that_is_unlisted(written, table.grid, found)
    and flags_first_weak_context(table, found)
    and flags_first_takeover(table, found)
    and flags_every_broken_reference(table.grid.cells, found)
    and flags_every_absurd_span(table.grid.cells, found)
}

spec fn are_all_reported(part: [Problem], whole: [Problem]) -> Bool {
  every problem in part { is_reported(whole, problem.kind, problem.at) }
}

spec fn is_checked_alone(table: Table, outcome: Outcome) -> Bool {
  if table.depth > 32 { return outcome is :too_deep }
  if aria.role_of(table.tag) is some("presentation" | "none") { return outcome is :for_layout }
  outcome is :checked(checked) and checked == Checked.of(table.row_groups, table.column_groups)
}

pub fn Review.of(html: Page) -> Review {
  // **No table is skipped, and none borrows.** Whatever else is in the page, each one gets what its
  // own rows and columns give it.
  claim every table in html.tables {
    if table.depth <= 32 {
      any reviewed in result.tables { reviewed.table == table }
    }
  }

  claim every reviewed in result.tables { is_checked_alone(reviewed.table, reviewed.outcome) }

  // **No orphan, weak context, replaced header, broken reference, absurd span, misplaced cell or
  // empty ARIA table is missed,** and the worst problems come first.
  claim every reviewed in result.tables {
    flags_every_fault(reviewed.outcome, reviewed.table, result.problems)
  }

  claim problems.is_worst_first(result.problems)

  // **What's known to be lost is reported.**
  claim flags_all_that_is_lost(html, result.problems)

  var tables = List<TableReview>(), all_found = List<Problem>()
  for table in html.tables {
    invariant every reviewed in tables {
      flags_every_fault(reviewed.outcome, reviewed.table, all_found)
    }

    // One warning stands for a table that's too deep and for all those inside it.
    if table.depth > max_nesting + 1 { continue }

    (outcome, found) = check_table(table, html.ids)
    add_problems(edit all_found, found, table.number)
    prove flags_every_fault(outcome, table, all_found)
    prove every reviewed in tables {
      flags_every_fault(reviewed.outcome, reviewed.table, all_found)
    }

    tables.push(TableReview { table, outcome })
  }

  all_found.append(structure.outside_tables(html))
  Review { tables, problems: problems.worst_first(all_found) }
}

fn add_problems(edit all_found: List<Problem>, found: [Problem], table: Int) {
  claim are_all_reported(old all_found, all_found) and are_all_reported(found, all_found)

  for problem in found { all_found.push(Problem { ..problem, table }) }
}

pub fn Review.has_errors(self) -> Bool {
  claim every problem in @problems {
    if problem.kind is :orphan | :no_headers | :broken_reference | :misplaced_cell
        | :unclosed_markup {
      result
    }
  }

  @problems.any(problem => problem.kind.severity == :error)
}

fn check_table(table: Table, page_ids: Map<Text, Position>) -> (Outcome, List<Problem>) {
  claim is_checked_alone(table, result.0)
  claim flags_every_fault(result.0, table, result.1)

  if table.depth > max_nesting { return (:too_deep, [structure.too_deep(table)]) }
  var found = structure.unclosed_table(table)
  if aria.has_layout_role(table.tag) { return (:for_layout, found) }

  // Problems that have the same place and severity are printed in this order.
  checked = Checked.of(table.row_groups, table.column_groups)
  found.append(structure.unlisted(table, checked.grid))
  found.append(placement.check(checked.grid.cells, table.column_groups))
  found.append(attributes.check(checked.grid.cells))
  found.append(references.check(checked.grid.cells, checked.facings, table.hidden_cells, page_ids))
  found.append(context.check(checked, table))
  (:checked(checked), found)
}
