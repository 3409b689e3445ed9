// Writes a review as plain lines, which read as well through a screen reader as on a screen.
import printf
import ./grid { Cell }
import ./problems { Problem, Severity, quote }
import ./review { Review, TableReview }

pub const caveat = "Actual screen readers vary. These are the headers that should be announced, so confirm what matters with a real one."

pub fn write<E>(file_name: Str, checked: Review, print: fn(Str) fails E) fails E {
  name = printf.replace_control_chars(file_name)
  print("Page {name}")
  if checked.tables.is_empty() { print("It has no tables.") }
  for table in checked.tables {
    print("")
    print(title(table))
    :checked(laid_out) = table.outcome else continue
    for cell in laid_out.cells { print("  {cell_line(cell)}") }
  }

  print("")
  print("Problems: {totals(checked.problems)}")
  for problem in checked.problems { print("  {problem_line(name, problem)}") }
  print("")
}

fn title(checked: TableReview) -> Text {
  table = checked.table
  var line = "Table {table.number}"
  if not table.caption.is_empty() { line.add(" {quote(table.caption)}") }
  line.add(" at line {table.at.line}")
  if table.parent is some(parent) { line.add(", inside table {parent}") }
  line + ": " + match checked.outcome {
    :checked(laid_out) => "{laid_out.row_count.with_noun("row", "rows")}, {laid_out.column_count.with_noun("column", "columns")}"
    :for_layout => "marked as layout, so no headers are announced"
    :too_deep => "nested too deeply to check"
  }
}

fn cell_line(cell: Cell) -> Text { cell.name() }

fn totals(found: [Problem]) -> Text {
  if found.is_empty() { return "none" }
  Severity.all
    .map(severity => {
      count = found.count(problem => problem.kind.severity == severity)
      count.with_noun(severity.name, "{severity.name}s")
    })
    .join(", ")
}

fn problem_line(file_name: Str, problem: Problem) -> Text {
  table = if problem.table is some(number) { "table {number}: " } else { "" }
  code = problem.kind.name.replace("_", "-")
  "{file_name}:{problem.at}: {problem.kind.severity.name}: {table}{problem.message} [{code}]"
}
