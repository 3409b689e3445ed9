// Lays out one table: puts its row groups in order, bounds its spans and gives each cell its area.
import ./layout { Area, Extent, Shape }
import ./page { ColumnGroup, Element, GroupKind, RowGroup, Table }
import ./problems { Kind, Problem, quote }
import ./spans { Span }
import ./tokenizer { Position, Tag }

pub data Group { kind: GroupKind, rows: Extent }
pub data Cell { at: Position, tag: Tag, text: Text, area: Area, group: Group }

// The cells are in reading order: by their first row, and then by their first column.
pub data Grid { cells: List<Cell>, column_groups: List<Extent>, row_count: Int, column_count: Int }

pub fn Grid.of(table: Table, edit found: List<Problem>) -> Grid {
  var shapes = List<Shape>(), sources = List<(read page.Cell, Group)>(), row = 0
  for index in display_order(table.row_groups) {
    rows = table.row_groups[index].rows
    if rows.is_empty() { continue }
    group = Group {
      kind: table.row_groups[index].kind,
      rows: Extent { start: row, end: row + rows.size },
    }

    for cells in rows {
      for cell in cells {
        shapes.push(shape_of(cell, row, group, edit found))
        sources.push((cell, group))
      }

      row += 1
    }
  }

  var cells = List<Cell>()
  for index, area in layout.place(shapes) {
    (source, group) = sources[index]
    cells.push(Cell { at: source.at, tag: source.tag, text: source.text, area, group })
  }

  find_overlaps(cells, edit found)
  find_wide_cells(cells, edit found)
  Grid {
    column_groups: column_groups(table.column_groups, edit found),
    row_count: row,
    column_count: cells.map(cell => cell.area.columns.end).max() else 0,
    cells,
  }
}

// Wherever they're written, the first <thead> is at the top, and each <tfoot> is at the bottom.
fn display_order(groups: [RowGroup]) -> List<Int> {
  head = groups.find_where(group => group.kind == :thead)
  List
    .filled_by(groups.size, index => index)
    .sorted_by(index => (head != index, groups[index].kind == :tfoot))
}

fn shape_of(cell: page.Cell, row: Int, group: Group, edit found: List<Problem>) -> Shape {
  width = spans.across(spans.parse(cell.tag.get("colspan")))
  height = spans.down(spans.parse(cell.tag.get("rowspan")), group.rows.end - row)
  report_flaw(cell.at, cell.tag, "colspan", width, edit found)
  report_flaw(cell.at, cell.tag, "rowspan", height, edit found)
  Shape { rows: Extent { start: row, end: row + height.size }, width: width.size }
}

table explain(flaw: spans.Flaw) -> (Kind, Str) {
  :invalid    => (:invalid_span, "isn't a valid span")
  :absurd     => (:absurd_span, "is absurdly large")
  :past_group => (:long_span, "runs past the end of its row group")
}

fn report_flaw(at: Position, tag: Tag, attribute: Str, span: Span, edit found: List<Problem>) {
  (kind, reason) = explain(span.flaw else return)
  value = tag.get(attribute) else panic("a span that's absent has no flaw")
  message = "{attribute}={quote(value)} {reason}, so it counts as {span.size}"
  found.push(Problem { kind, at, message })
}

// Returns the columns of each <colgroup>. A bare <col> takes up columns, but makes no group.
fn column_groups(groups: [ColumnGroup], edit found: List<Problem>) -> List<Extent> {
  var extents = List<Extent>(), end = 0
  for group in groups {
    start = end
    for column in group.columns { end += columns_of(column, edit found) }
    element = group.element else continue
    if group.columns.is_empty() { end += columns_of(element, edit found) }
    extents.push(Extent { start, end })
  }

  extents
}

fn columns_of(element: Element, edit found: List<Problem>) -> Int {
  span = spans.across(spans.parse(element.tag.get("span")))
  report_flaw(element.at, element.tag, "span", span, edit found)
  span.size
}

// A cell begins in a free slot, so it can only overlap one that begins in one of its other columns.
fn find_overlaps(cells: [Cell], edit found: List<Problem>) {
  var last_tall_cell = Map<Int, Int>()
  for index, cell in cells {
    for column in cell.area.columns.start + 1..cell.area.columns.end {
      tall = cells[last_tall_cell.get(column) else continue]
      if not tall.area.rows.meets(cell.area.rows) { continue }
      message =
        "{cell.name()} overlaps {tall.name()}, so screen readers may disagree on their headers"
      found.push(Problem { kind: :overlap, at: cell.at, message })
      break
    }

    if cell.area.rows.size() > 1 { last_tall_cell[cell.area.columns.start] = index }
  }
}

// A colspan can be within the limit, and still be more than the table has a use for.
fn find_wide_cells(cells: [Cell], edit found: List<Problem>) {
  used = Set.of(cells.map(cell => cell.area.columns.start)).size
  for cell in cells {
    span = spans.across(spans.parse(cell.tag.get("colspan")))
    if span.size <= used or span.flaw is not none { continue }
    message = "{cell.name()} spans {span.size} columns, but the table's cells begin in only {used}"
    found.push(Problem { kind: :long_span, at: cell.at, message })
  }
}

pub fn Grid.column_group(self, column: Int) -> Extent? {
  group = try @column_groups.get(@column_groups.partition_point(each => each.end <= column))
  if group.has(column) { group } else { none }
}

pub fn Cell.id(self) -> Str? { @tag.get("id") }

// Returns the ids in the cell's headers attribute.
pub fn Cell.named_ids(self) -> List<Str> { (@tag.get("headers") else "").words().list() }

pub fn Cell.is_blank(self) -> Bool { @text.is_empty() }

// Writes where a cell is, as in "R2 C3-4".
pub fn Cell.address(self) -> Text { "R{numbers(@area.rows)} C{numbers(@area.columns)}" }

pub fn Cell.name(self) -> Text { "{@address()} {quote(@text)}" }

fn numbers(extent: Extent) -> Text {
  if extent.size() == 1 { "{extent.end}" } else { "{extent.start + 1}-{extent.end}" }
}
