// The kinds of problem that the report can point out, and how much each one matters.
import ./grid { Cell }
import ./tokenizer { Position }
import ./wording

// An error leaves a listener with no header or a wrong one, or hides the rest of the page. A
// warning is markup that screen readers may take in different ways. A note is worth a look, and may
// be harmless.
pub table Severity | rank: Int {
  error            | 0
  warning          | 1
  note             | 2
}

pub table Kind     | severity: Severity {
  no_headers       | :error
  orphan           | :error
  broken_reference | :error
  shadowed_id      | :error
  overlap          | :error
  misplaced_cell   | :error
  unclosed_markup  | :error
  no_column_header | :warning
  weak_context     | :warning
  replaced_header  | :warning
  blank_header     | :warning
  too_many_headers | :warning
  absurd_span      | :warning
  invalid_span     | :warning
  invalid_index    | :warning
  html_only        | :warning
  invalid_scope    | :warning
  data_cell_scope  | :warning
  duplicate_id     | :warning
  weak_reference   | :warning
  too_deep         | :warning
  unclosed_table   | :warning
  empty_table      | :warning
  stray_cell       | :warning
  shadow_table     | :warning
  long_span        | :warning
  no_row_header    | :note
  unused_header    | :note
  no_column_group  | :note
  empty_reference  | :note
  hidden_cells     | :note
}

// `table` is the table's number, if the problem is in one.
pub data Problem { kind: Kind, at: Position, message: Text, table: Int? = none }

// The message is the cell's address and text, followed by `fault`.
pub fn about(cell: Cell, kind: Kind, fault: Str) -> Problem {
  Problem { kind, at: cell.at, message: "{wording.name_of(cell)} {fault}" }
}

pub spec fn is_reported(found: [Problem], kind: Kind, at: Position) -> Bool {
  any problem in found { problem.kind == kind and problem.at == at }
}

pub spec fn is_worst_first(found: [Problem]) -> Bool {
  every i in 1..found.size {
    found[i - 1].kind.severity.rank <= found[i].kind.severity.rank
  }
}

// Sorts by severity, and then by place in the page.
pub fn worst_first(problems: [Problem]) -> List<Problem> {
  claim is_permutation(result, problems)
  claim is_worst_first(result)

  problems.sorted_by(problem => (problem.kind.severity.rank, problem.at.line, problem.at.column))
}
