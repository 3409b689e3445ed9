// Writes a review as plain lines, which read as well through a screen reader as on a screen.
import printf
import ./aria
import ./headers { Relation }
import ./problems { Problem, Severity }
import ./review { Checked, Review, TableReview }
import ./wording { quote }

pub const caveat = "Actual screen readers vary. These are the headers that should be announced, so confirm what matters with a real one."

pub fn write<E>(file_name: Str, page: Review, print: fn(Str) fails E) fails E {
  // Every problem is printed once, and in order.
  claim if succeeds { print_problem.calls.size == page.problems.size }
  claim before print_problem(_, problem, _) {
    page.problems.get(print_problem.calls.size) == problem
  }

  name = printf.replace_control_chars(file_name)
  print("Page {name}")
  if page.tables.is_empty() {
    may_have_tables = page.problems.any(problem => problem.kind is :unclosed_markup | :shadow_table)
    print(if may_have_tables { "No tables were checked." } else { "It has no tables." })
  }

  for table in page.tables {
    print("")
    print(title(table))
    :checked(checked) = table.outcome else continue
    for index in 0..checked.grid.cells.size { print("  {cell_line(checked, index)}") }
  }

  print("")
  print("Problems: {totals(page.problems)}")
  for problem in page.problems { print_problem(name, problem, print) }
  print("")
}

fn title(reviewed: TableReview) -> Text {
  table = reviewed.table
  var line = "Table {table.number}"
  if table.is_aria() and aria.role_of(table.tag) is some(role) { line.add(" (ARIA {role})") }
  if not table.caption.is_empty() { line.add(" {quote(table.caption)}") }
  line.add(" at line {table.at.line}")
  if table.parent is some(parent) { line.add(", inside table {parent}") }
  "{line}: {summary(reviewed.outcome)}"
}

fn summary(outcome: review.Outcome) -> Text {
  match outcome {
    :checked(checked) => {
      rows = checked.grid.row_count.with_noun("row", "rows")
      "{rows}, {checked.grid.column_count.with_noun("column", "columns")}"
    }
    :for_layout => "marked as layout, so no headers are announced"
    :too_deep => "nested too deeply to check"
  }
}

fn cell_line(table: Checked, index: Int) -> Text {
  cells = table.grid.cells
  var line = wording.name_of(cells[index])
  if table.facings[index] is some(facing) { line.add(" ({facing.scope.label})") }
  for relation in Relation.all {
    heard = table.assigned[index].headers.filter(header => header.relation == relation)
    if heard.is_empty() { continue }
    texts = heard.map(header => "{quote(cells[header.cell].announcement())} ({header.basis.name})")
    line.add(" | {relation.name}: {texts.join(", ")}")
  }

  if table.assigned[index].headers.is_empty() and table.facings[index] is none {
    line.add(" | no headers")
  }

  line
}

fn totals(found: [Problem]) -> Text {
  if found.is_empty() { return "none" }
  Severity.all
    .map(severity => {
      count = found.count(problem => problem.kind.severity == severity)
      count.with_noun(severity.name, "{severity.name}s")
    })
    .join(", ")
}

fn print_problem<E>(file_name: Str, problem: Problem, print: fn(Str) fails E) fails E {
  table = if problem.table is some(number) { "table {number}: " } else { "" }
  code = problem.kind.name.replace("_", "-")
  severity = problem.kind.severity.name
  print("  {file_name}:{problem.at}: {severity}: {table}{problem.message} [{code}]")
}
