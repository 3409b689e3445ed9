// Points out the attributes that have no valid value, or that aren't meant for the cell they're on.
import ../grid { Cell }
import ../page { is_header }
import ../problems { Problem, about }
import ../scopes { Scope }
import ../wording { quote }

pub fn check(cells: [Cell]) -> List<Problem> {
  var found = List<Problem>()
  for cell in cells {
    if cell.is_aria() {
      html_only(cell, edit found)
      invalid_index(cell, edit found)
    } else if cell.tag.get("scope") is some(scope) {
      if is_header(cell.tag) {
        invalid_scope(cell, scope, edit found)
      } else {
        data_cell_scope(cell, edit found)
      }
    }
  }

  found
}

// The report ignores the two spans, but still follows `headers`, since named headers always win.
fn html_only(cell: Cell, edit found: List<Problem>) {
  for attribute in ["colspan", "rowspan", "headers"] {
    if cell.tag.get(attribute) is none { continue }
    found.push(about(cell, :html_only, "has {attribute}, which browsers only heed in a <table>"))
  }
}

fn invalid_index(cell: Cell, edit found: List<Problem>) {
  if cell.tag.get("aria-colindex") is some(value) and grid.stated_column(cell.tag) is none {
    message = "aria-colindex={quote(value)} isn't a valid column, so it's ignored"
    found.push(Problem { kind: :invalid_index, at: cell.at, message })
  }
}

fn invalid_scope(header: Cell, scope: Str, edit found: List<Problem>) {
  if Scope.from_name(scope.lower_ascii()) is none {
    fault = "has scope={quote(scope)}, which isn't col, row, colgroup or rowgroup"
    found.push(about(header, :invalid_scope, fault))
  }
}

fn data_cell_scope(cell: Cell, edit found: List<Problem>) {
  found.push(about(cell, :data_cell_scope, "is a <td>, so its scope is ignored; make it a <th>"))
}
