// Points out what's wrong with where a table's cells are: flawed spans, and cells that overlap.
import ../grid { Cell, colspan_name, height_of, rowspan_name, width_of }
import ../layout { Area }
import ../page { ColumnGroup }
import ../problems { Kind, Problem, about, is_reported }
import ../spans { Span }
import ../tokenizer { Position, Tag }
import ../wording { quote }

spec fn has_absurd_span(tag: Tag) -> Bool {
  (grid.written_colspan(tag) is :number(width) and width > 1000)
    or (grid.written_rowspan(tag) is :number(height) and height > 65534)
}

pub spec fn flags_every_absurd_span(cells: [Cell], found: [Problem]) -> Bool {
  every cell in cells {
    if has_absurd_span(cell.tag) { is_reported(found, :absurd_span, cell.at) }
  }
}

pub fn check(cells: [Cell], column_groups: [ColumnGroup]) -> List<Problem> {
  // **An absurd span earns a warning.**
  claim flags_every_absurd_span(cells, result)

  starts = Set.of(cells.map(cell => cell.area.columns.start)).keys().sorted()
  flawed_cell_spans(cells)
    + flawed_column_spans(column_groups)
    + overlap(cells, starts)
    + long_span(cells, used: starts.size)
}

// A flaw is an invalid-span, an absurd-span or a rowspan's long-span.
fn flawed_cell_spans(cells: [Cell]) -> List<Problem> {
  claim flags_every_absurd_span(cells, result)

  var found = List<Problem>()
  for cell in cells {
    height = height_of(cell.tag, cell.area.rows.start, cell.group)
    report_flaw(cell.at, cell.tag, colspan_name(cell.tag), width_of(cell.tag), edit found)
    report_flaw(cell.at, cell.tag, rowspan_name(cell.tag), height, edit found)
  }

  found
}

fn flawed_column_spans(groups: [ColumnGroup]) -> List<Problem> {
  var found = List<Problem>()
  for group in groups {
    for element in group.sized_by() {
      report_flaw(element.at, element.tag, "span", grid.columns_of(element.tag), edit found)
    }
  }

  found
}

table explain(flaw: spans.Flaw) -> (Kind, Str) {
  :invalid    => (:invalid_span, "isn't a valid span")
  :absurd     => (:absurd_span, "is absurdly large")
  :past_group => (:long_span, "runs past the end of its row group")
}

fn report_flaw(at: Position, tag: Tag, attribute: Str, span: Span, edit found: List<Problem>) {
  (kind, reason) = explain(span.flaw else return)
  value = tag.get(attribute) else panic("a span that's absent has no flaw")
  message = "{attribute}={quote(value)} {reason}, so it counts as {span.size}"
  found.push(Problem { kind, at, message })
}

// If two cells share any column, they share one in which a cell begins, so only `starts` are tried.
fn overlap(cells: [Cell], starts: [Int]) -> List<Problem> {
  var found = List<Problem>()

  // For each of those columns, this has the cell that reaches furthest down it so far.
  var lowest = List<Int?>.filled(starts.size, none)
  for index, cell in cells {
    Area { rows, columns } = cell.area
    var overlapped: Int? = none
    for at in starts.partition_point(start => start < columns.start)..starts.size {
      if starts[at] >= columns.end { break }
      if lowest[at] is some(other) and cells[other].area.rows.meets(rows) {
        if overlapped is none { overlapped = other }
        if cells[other].area.rows.end >= rows.end { continue }
      }

      lowest[at] = index
    }

    other = cells[overlapped else continue]
    fault = "overlaps {wording.name_of(other)}, so screen readers may disagree on their headers"
    found.push(about(cell, :overlap, fault))
  }

  found
}

// A colspan can be within the limit, and still be more than the table has a use for.
fn long_span(cells: [Cell], used: Int) -> List<Problem> {
  var found = List<Problem>()
  for cell in cells {
    span = width_of(cell.tag)
    if span.size <= used or span.flaw is not none { continue }
    fault = "spans {span.size} columns, but the table's cells begin in only {used}"
    found.push(about(cell, :long_span, fault))
  }

  found
}
