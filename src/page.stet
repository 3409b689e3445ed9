// A page's tables as they're written, before they're laid out. reader.stet fills these in.
import ./aria
import ./content { Content }
import ./tokenizer { Position, Tag }

// Tables that are nested deeper than this aren't checked.
pub const max_nesting = 32

pub data Element { at: Position, tag: Tag }
pub data Cell { at: Position, tag: Tag, text: Text }
pub type GroupKind = thead | tbody | tfoot
pub data RowGroup { kind: GroupKind, rows: List<List<Cell>> = [] }

// `element` is none if the columns had no <colgroup> around them.
pub data ColumnGroup { element: Element?, columns: List<Element> = [] }

// Returns the elements whose spans add up to the group's width. Its own only counts with no <col>.
pub fn ColumnGroup.sized_by(self) -> List<read Element> {
  var elements = List<read Element>()
  for column in @columns { elements.push(column) }
  if elements.is_empty() and @element is some(own) { elements.push(own) }
  elements
}

// A table holds only its own cells, and nothing of the tables inside it or around it.
pub data Table {
  number: Int,  // This counts from 1, in the order of the start tags.
  at: Position,
  tag: Tag,
  parent: Int?,  // This is the number of the table around it.
  depth: Int,    // This is 1 for a table that has no parent.
  caption: Text = "",
  column_groups: List<ColumnGroup> = [],
  row_groups: List<RowGroup> = [],  // These have only the groups, rows and cells that are shown.
  hidden_cells: List<Element> = [],
  misplaced_cells: List<Position> = [],  // These are ARIA cells that are shown, but in no row.
  has_end_tag: Bool = false,             // This is also true if its element needs none.
}

pub fn Table.is_aria(self) -> Bool { @tag.name != "table" }

pub fn Table.last_group(self) -> edit RowGroup {
  @row_groups.last() else panic("a row is always in a row group")
}

pub fn Table.add_to_last_row(edit self, take element: Element, inside: Content) {
  text = text_of(element.tag, inside)
  edit row = @last_group().rows.last() else panic("a cell is always in a row")
  row.push(Cell { at: element.at, tag: element.tag, text })
}

pub data Page {
  tables: List<Table> = [],
  ids: Map<Text, Position> = Map(),  // This has the first element with each id.
  stray_cells: List<Position> = [],  // These are cells outside any table.
  shadow_tables: List<Position> = [],  // These are in shadow roots, and aren't among `tables`.
  unclosed: Position? = none,  // This is the earliest markup that hides the rest of the page.
}

pub fn is_aria_cell(cell: Tag) -> Bool { cell.name is not "td" | "th" }

pub fn is_header(cell: Tag) -> Bool { cell.name == "th" or aria.has_header_role(cell) }

fn text_of(cell: Tag, inside: Content) -> Text {
  label = content.tidy(cell.get("aria-label") else "")
  if not label.is_empty() { return label }

  // A control with no words gives other cells no context, so it leaves a header blank.
  if is_header(cell) { inside.words() } else { inside.words_or_control() }
}
