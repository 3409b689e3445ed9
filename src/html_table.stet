// Builds a table from the parts of a <table>. It closes the cells, rows and row groups whose end
// tags were left out, and opens those whose start tags were, as a browser does.
import ./content { Content }
import ./page { ColumnGroup, Element, GroupKind, RowGroup, Table }
import ./visibility { is_hidden }

// This counts the <table> itself.
pub fn is_part(name: Str) -> Bool {
  name is "td" | "th" | "tr" | "table" | "caption" | "colgroup" | "col" | "thead" | "tbody"
    | "tfoot"
}

// The innermost element of a table that's still open.
type Inside = table | caption | column_group | row_group | row | cell(Element)

// A row with no <tr> is only there for its cells, so it stays `implied` until one of them is shown.
type RowState = shown | hidden | implied

// `level` is that of the <table>, as nesting.stet counts. `held` is what the open cell or caption
// holds so far. `group_kind`, `is_group_hidden` and `row` are about the latest row group and row.
pub type OpenTable {
  pub readonly table: Table,
  pub readonly level: Int,
  inside: Inside = :table,
  held: Content = Content.new(),
  group_kind: GroupKind = :tbody,
  is_group_hidden: Bool = false,
  row: RowState = :implied,
}

pub fn OpenTable.new(take table: Table, level: Int) -> OpenTable { OpenTable { table, level } }

pub fn OpenTable.holds_content(self) -> Bool { @inside is :cell(_) | :caption }

pub fn OpenTable.content(self) -> edit Content? {
  if not @holds_content() { return none }
  @held
}

pub fn OpenTable.start_part(edit self, take element: Element) {
  @close_content()
  match element.tag.name {
    "caption" => @inside = :caption
    "colgroup" => @open_column_group(element)
    "col" => {
      if @inside is not :column_group { @open_column_group(none) }
      @table.column_groups[@table.column_groups.size - 1].columns.push(element)
    }
    "tr" => @open_row(if is_hidden(element.tag) { :hidden } else { :shown })
    "td" | "th" => {
      if @inside is not :row { @open_row(:implied) }
      @inside = :cell(element)
    }
    name => {
      kind = GroupKind.from_name(name) else panic("the other parts are row groups")
      @open_row_group(kind, is_hidden(element.tag))
    }
  }
}

// An end tag that matches nothing that's open is ignored, as is </td> after <th>. Returns false
// for one of those.
pub fn OpenTable.end_part(edit self, name: Str) -> Bool {
  match @inside {
    :cell(element) if name == element.tag.name => @close_content()
    :cell(_) | :row if name == "tr" => @close_to(:row_group)
    :cell(_) | :row | :row_group if name == @group_kind.name => @close_to(:table)
    :caption if name == "caption" => @close_content()
    :column_group if name == "colgroup" => @inside = :table
    else => return false
  }

  true
}

pub fn OpenTable.finish(take self, has_end_tag: Bool) -> Table {
  @close_content()
  @table.has_end_tag = has_end_tag
  take @table
}

fn OpenTable.open_column_group(edit self, take element: Element?) {
  @table.column_groups.push(ColumnGroup { element })
  @inside = :column_group
}

fn OpenTable.open_row_group(edit self, kind: GroupKind, is_group_hidden: Bool) {
  if not is_group_hidden { @table.row_groups.push(RowGroup { kind }) }
  @group_kind = kind
  @is_group_hidden = is_group_hidden
  @inside = :row_group
}

fn OpenTable.open_row(edit self, row: RowState) {
  if @inside is not :row_group | :row { @open_row_group(:tbody, is_group_hidden: false) }
  @row = if @is_group_hidden { :hidden } else { row }
  if @row == :shown { @table.last_group().rows.push([]) }
  @inside = :row
}

fn OpenTable.close_to(edit self, take outer: Inside) {
  @close_content()
  @inside = outer
}

// Closes the open cell or caption, if there is one.
fn OpenTable.close_content(edit self) {
  match @inside {
    :cell(element) => {
      @add_cell(element)
      @inside = :row
    }
    :caption => {
      if @table.caption.is_empty() { @table.caption = @held.words() }
      @inside = :table
    }
    else => return
  }

  @held = Content.new()
}

fn OpenTable.add_cell(edit self, take element: Element) {
  if @row == :hidden or is_hidden(element.tag) { return @table.hidden_cells.push(element) }
  if @row == :implied { @table.last_group().rows.push([]) }
  @row = :shown
  @table.add_to_last_row(element, @held)
}
