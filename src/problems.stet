// The kinds of problem that the report can point out, and how much each one matters.
import unicode
import ./tokenizer { Position }

// An error leaves a listener with no header or a wrong one, or hides the rest of the page. A
// warning is markup that screen readers may take in different ways. A note is worth a look, and may
// be harmless.
pub table Severity | rank: Int {
  error            | 0
  warning          | 1
  note             | 2
}

pub table Kind     | severity: Severity {
  no_headers       | :error
  orphan           | :error
  broken_reference | :error
  shadowed_id      | :error
  overlap          | :error
  misplaced_cell   | :error
  unclosed_markup  | :error
  no_column_header | :warning
  weak_context     | :warning
  replaced_header  | :warning
  blank_header     | :warning
  too_many_headers | :warning
  absurd_span      | :warning
  invalid_span     | :warning
  invalid_index    | :warning
  html_only        | :warning
  invalid_scope    | :warning
  data_cell_scope  | :warning
  duplicate_id     | :warning
  weak_reference   | :warning
  too_deep         | :warning
  unclosed_table   | :warning
  empty_table      | :warning
  stray_cell       | :warning
  shadow_table     | :warning
  long_span        | :warning
  no_row_header    | :note
  unused_header    | :note
  no_column_group  | :note
  empty_reference  | :note
  hidden_cells     | :note
}

// `table` is the table's number, if the problem is in one.
pub data Problem { kind: Kind, at: Position, message: Text, table: Int? = none }

pub spec fn is_reported(found: [Problem], kind: Kind, at: Position) -> Bool {
  any problem in found { problem.kind == kind and problem.at == at }
}

pub spec fn is_worst_first(found: [Problem]) -> Bool {
  every i in 1..found.size {
    found[i - 1].kind.severity.rank <= found[i].kind.severity.rank
  }
}

// Sorts by severity, and then by place in the page.
pub fn worst_first(problems: [Problem]) -> List<Problem> {
  claim is_permutation(result, problems)
  claim is_worst_first(result)

  problems.sorted_by(problem => (problem.kind.severity.rank, problem.at.line, problem.at.column))
}

const max_quoted_chars = 80

pub fn quote(text: Str) -> Text { "\"{excerpt(text)}\"" }

// Makes text from the page safe to print. Long text is cut, since a header is repeated for each of
// its cells.
pub fn excerpt(text: Str) -> Text {
  var quoted = "", length = 0
  for char in text.chars {
    if length == max_quoted_chars { return quoted + "…" }
    if char is '"' | '\\' { quoted.push('\\') }
    if not unicode.is_default_ignorable(char) or not char.is_unsafe_to_print() {
      quoted.push_char(if char.is_unsafe_to_print() { '\u{fffd}' } else { char })
    }

    length += 1
  }

  quoted
}

expect quote("5\" \u{1b}[2J\u{200f}") == "\"5\\\" \u{fffd}[2J\""
expect quote("é".repeat(80)) == "\"{"é".repeat(80)}\""
expect quote("é".repeat(81)) == "\"{"é".repeat(80)}…\""
