// Builds a table from the ARIA roles of the elements inside it.
import ./aria
import ./content { Content }
import ./page { Element, RowGroup, Table }
import ./visibility { is_hidden }

// `level` is that of the table's own element, as nesting.stet counts. `group`, `row` and `hidden`
// are those of its open row group, its open row and the outermost open element that hides its
// parts.
pub type OpenTable {
  pub readonly table: Table,
  pub readonly level: Int,
  group: Int? = none,
  row: Int? = none,
  hidden: Int? = none,
  cell: OpenCell? = none,
  is_in_run: Bool = false,  // This is true if the last row group is a run of rows outside any.
}

data OpenCell { level: Int, element: Element, content: Content }

pub fn OpenTable.new(take table: Table, level: Int) -> OpenTable {
  table.caption = content.tidy(table.tag.get("aria-label") else "")
  OpenTable { table, level }
}

pub fn OpenTable.content(self) -> edit Content? {
  edit cell = try @cell
  cell.content
}

// Takes any element that begins in this table, but outside its cells.
pub fn OpenTable.start(edit self, take element: Element, level: Int) {
  if @hidden is none and is_hidden(element.tag) { @hidden = level }
  match aria.role_of(element.tag) else "" {
    "rowgroup" if @group is none and @row is none => {
      @group = level
      if @hidden is none { @add_group(is_run: false) }
    }
    "row" if @row is none => {
      @row = level
      if @hidden is none { @add_row() }
    }
    "cell" | "gridcell" | "columnheader" | "rowheader" => {
      @cell = OpenCell { level, element, content: Content.new() }
    }
    else => {}
  }
}

// Ends the parts at this level, and those inside it.
pub fn OpenTable.end_from(edit self, level: Int) {
  if is_ended(@cell?.level, level) and @cell.take() is some(cell) { @add_cell(cell) }
  if is_ended(@row, level) { @row = none }
  if is_ended(@group, level) { @group = none }
  if is_ended(@hidden, level) { @hidden = none }
}

pub fn OpenTable.finish(take self, has_end_tag: Bool) -> Table {
  @end_from(@level)
  @table.has_end_tag = has_end_tag
  take @table
}

fn is_ended(part: Int?, from: Int) -> Bool { part is some(level) and level >= from }

fn OpenTable.add_group(edit self, is_run: Bool) {
  @table.row_groups.push(RowGroup { kind: :tbody })
  @is_in_run = is_run
}

fn OpenTable.add_row(edit self) {
  if @group is none and not @is_in_run { @add_group(is_run: true) }
  @table.last_group().rows.push([])
}

fn OpenTable.add_cell(edit self, take cell: OpenCell) {
  if @hidden is not none { return @table.hidden_cells.push(cell.element) }
  if @row is none { return @table.misplaced_cells.push(cell.element.at) }
  @table.add_to_last_row(cell.element, cell.content)
}
