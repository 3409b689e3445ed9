// Lays out one table: puts its row groups in order, bounds its spans and gives each cell its area.
import ./content
import ./layout { Area, Extent, Shape, is_unshifted }
import ./page { ColumnGroup, GroupKind, RowGroup, is_aria_cell }
import ./spans { Span }
import ./tokenizer { Position, Tag }

pub data Group { kind: GroupKind, rows: Extent }

// `abbreviation` is empty unless the cell is a <th> with words in its abbr attribute.
pub data Cell { at: Position, tag: Tag, text: Text, abbreviation: Text, area: Area, group: Group }

const max_column_index = 100_000

// The cells are in reading order: by their first row, then their first column, and then as written.
pub data Grid { cells: List<Cell>, column_groups: List<Extent>, row_count: Int, column_count: Int }

// A cell as it's written, with the row that it begins in.
data Source { cell: read page.Cell, row: Int, group: Group } where group.rows.has(row)

spec fn is_written_in(groups: [RowGroup], cell: page.Cell) -> Bool {
  any group in groups {
    any row in group.rows { row.has(cell) }
  }
}

spec fn are_listed(rows: [List<page.Cell>], sources: [Source]) -> Bool {
  every row in rows {
    every written in row {
      any source in sources { source.cell == written }
    }
  }
}

spec fn Cell.is_from(self, written: page.Cell) -> Bool {
  @at == written.at
    and @tag == written.tag
    and @text == written.text
    and @abbreviation == abbreviation_of(written.tag)
}

pub spec fn written_colspan(tag: Tag) -> spans.Written {
  spans.parse(if tag.name is "td" | "th" { tag.get("colspan") } else { tag.get("aria-colspan") })
}

pub spec fn written_rowspan(tag: Tag) -> spans.Written {
  spans.parse(if tag.name is "td" | "th" { tag.get("rowspan") } else { tag.get("aria-rowspan") })
}

spec fn Cell.has_its_spans(self) -> Bool {
  rows_left = @group.rows.end - @area.rows.start
  @group.rows.has(@area.rows.start)
    and @area.columns.size() == spans.across(written_colspan(@tag)).size
    and @area.rows.size() == spans.down(written_rowspan(@tag), rows_left).size
}

// The grid has all of the table's cells, and no others, whatever their spans are.
pub spec fn has_just_the_cells_of(row_groups: [RowGroup], cells: [Cell]) -> Bool {
  (every group in row_groups {
    every row in group.rows {
      every written in row {
        any cell in cells { cell.is_from(written) }
      }
    }
  })
    and every cell in cells {
      any group in row_groups {
        any row in group.rows {
          any written in row { cell.is_from(written) }
        }
      }
    }
}

spec fn valid_index(tag: Tag) -> Int? {
  if tag.name is "td" | "th" { return none }
  if spans.parse(tag.get("aria-colindex")) is :number(n) and 1 <= n <= 100_000 { n } else { none }
}

spec fn Cell.is_at_its_index(self) -> Bool {
  if valid_index(@tag) is some(index) { @area.columns.start + 1 == index }
}

// Each cell has the size that its spans give it, and begins where its index says. If no cell has
// one, each begins in the first free slot.
pub spec fn are_in_place(cells: [Cell]) -> Bool {
  (every cell in cells { cell.has_its_spans() and cell.is_at_its_index() })
    and ((any cell in cells { valid_index(cell.tag) is not none })
      or is_unshifted(cells.map(cell => cell.area)))
}

pub fn Grid.of(row_groups: [RowGroup], columns: [ColumnGroup]) -> Grid {
  // **No shifting.**
  claim has_just_the_cells_of(row_groups, result.cells)
  claim are_in_place(result.cells)

  (sources, row_count) = top_to_bottom(row_groups)
  cells = in_reading_order(place(sources))
  Grid {
    column_groups: column_groups(columns),
    row_count,
    column_count: cells.map(cell => cell.area.columns.end).max() else 0,
    cells,
  }
}

// Returns the cells from the top row down, and the number of rows.
fn top_to_bottom(groups: [RowGroup]) -> (List<Source>, Int) {
  claim every group in groups { are_listed(group.rows, result.0) }
  claim every source in result.0 { is_written_in(groups, source.cell) }

  var sources = List<Source>(), row = 0
  order = display_order(groups)
  for done, index in order {
    invariant every earlier in 0..done { are_listed(groups[order[earlier]].rows, sources) }

    sources.append(cells_of(groups[index], row))
    row += groups[index].rows.size
  }

  (sources, row)
}

fn cells_of(written: RowGroup, first_row: Int) -> List<Source> {
  claim are_listed(written.rows, result)
  claim every source in result {
    any row in written.rows { row.has(source.cell) }
  }

  var sources = List<Source>()
  for index, cells in written.rows {
    rows = Extent { start: first_row, end: first_row + written.rows.size }
    group = Group { kind: written.kind, rows }
    for cell in cells { sources.push(Source { cell, row: first_row + index, group }) }
  }

  sources
}

fn place(sources: [Source]) -> List<Cell> {
  claim result.size == sources.size
  claim every i, cell in result { cell.is_from(sources[i].cell) }
  claim are_in_place(result)

  areas = layout.place(sources.map(source => shape_of(source)))
  List.filled_by(sources.size, index => {
    Source { cell, group, .. } = sources[index]
    abbreviation = abbreviation_of(cell.tag)
    Cell { at: cell.at, tag: cell.tag, text: cell.text, abbreviation, area: areas[index], group }
  })
}

// Only an index can put the cells of a row out of order.
fn in_reading_order(take cells: List<Cell>) -> List<Cell> {
  claim is_permutation(result, old cells)
  claim if are_in_place(old cells) { are_in_place(result) }

  if cells.any(cell => stated_column(cell.tag) is not none) {
    cells.sort_by(cell => (cell.area.rows.start, cell.area.columns.start))
  }

  cells
}

// Wherever they're written, the first <thead> is at the top, and each <tfoot> is at the bottom.
fn display_order(groups: [RowGroup]) -> List<Int> {
  claim every index in 0..groups.size { result.has(index) }
  claim every index in result { 0 <= index < groups.size }

  head = groups.find_where(group => group.kind == :thead)
  List
    .filled_by(groups.size, index => index)
    .sorted_by(index => (head != index, groups[index].kind == :tfoot))
}

pub fn colspan_name(tag: Tag) -> Str {
  if is_aria_cell(tag) { "aria-colspan" } else { "colspan" }
}

pub fn rowspan_name(tag: Tag) -> Str {
  if is_aria_cell(tag) { "aria-rowspan" } else { "rowspan" }
}

pub fn width_of(tag: Tag) -> Span { spans.across(spans.parse(tag.get(colspan_name(tag)))) }

pub fn height_of(tag: Tag, row: Int, group: Group) -> Span {
  spans.down(spans.parse(tag.get(rowspan_name(tag))), group.rows.end - row)
}

// Returns the column that an ARIA cell's index gives it, counting from 0.
pub fn stated_column(tag: Tag) -> Int? {
  if not is_aria_cell(tag) { return none }
  :number(index) = spans.parse(tag.get("aria-colindex")) else return none
  if 1 <= index <= max_column_index { index - 1 } else { none }
}

fn shape_of(source: Source) -> Shape {
  Source { cell, row, group } = source
  rows = Extent { start: row, end: row + height_of(cell.tag, row, group).size }
  Shape { rows, width: width_of(cell.tag).size, column: stated_column(cell.tag) }
}

// Returns the columns of each <colgroup>. A bare <col> takes up columns, but makes no group.
fn column_groups(groups: [ColumnGroup]) -> List<Extent> {
  var extents = List<Extent>(), end = 0
  for group in groups {
    start = end
    for element in group.sized_by() { end += columns_of(element.tag).size }
    if group.element is not none { extents.push(Extent { start, end }) }
  }

  extents
}

// Returns the span of a <col> or a <colgroup>.
pub fn columns_of(tag: Tag) -> Span { spans.across(spans.parse(tag.get("span"))) }

pub fn Grid.column_group(self, column: Int) -> Extent? {
  group = try @column_groups.get(@column_groups.partition_point(each => each.end <= column))
  if group.has(column) { group } else { none }
}

pub fn Cell.is_aria(self) -> Bool { is_aria_cell(@tag) }

pub fn Cell.id(self) -> Str? { @tag.get("id") }

// Returns the ids in the cell's headers attribute.
pub fn Cell.named_ids(self) -> List<Str> { (@tag.get("headers") else "").words().list() }

pub fn Cell.is_blank(self) -> Bool { @text.is_empty() }

// Returns what a listener hears when this cell is announced as a header.
pub fn Cell.announcement(self) -> Str {
  if @abbreviation.is_empty() { @text } else { @abbreviation }
}

fn abbreviation_of(tag: Tag) -> Text {
  if tag.name == "th" and tag.get("abbr") is some(words) { content.tidy(words) } else { "" }
}
