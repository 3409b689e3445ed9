// Tables for Stet to generate, with all the markup that decides a cell's place and its headers.
import ./page { GroupKind }

pub table Span | written: Str {
  absent       | ""
  one          | "1"
  two          | "2"
  three        | "3"
  zero         | "0"
  invalid      | "x"
  absurd       | "70000"
}

pub table Kind | element: Str | attribute: Str {
  td           | "td"         | ""
  th           | "th"         | ""
  col          | "th"         | "scope=col"
  row          | "th"         | "scope=ROW"
  colgroup     | "th"         | "scope=colgroup"
  rowgroup     | "th"         | "scope=rowgroup"
  aria_column  | "td"         | "role=columnheader"
  aria_row     | "td"         | "role=rowheader"
  scoped_td    | "td"         | "scope=col"
  misscoped_th | "th"         | "scope=column"
}

// There are few ids, so that cells often share one, and often name one that's there.
pub type Id = a | b | c
pub type Ids = List<Id> where it.size <= 3

pub data Cell { kind: Kind, is_blank: Bool, colspan: Span, rowspan: Span, id: Id?, names: Ids? }
pub type Row = List<Cell> where it.size <= 4
pub type Rows = List<Row> where it.size <= 4
pub data Group { kind: GroupKind, rows: Rows }
pub type Groups = List<Group> where it.size <= 3
pub type Width = Int where 1 <= it <= 3
pub type Widths = List<Width> where it.size <= 3
pub data Table { column_groups: Widths, groups: Groups }

// A cell's text says where it's written, so no two are the same.
pub fn Cell.text(self, group: Int, row: Int, index: Int) -> Text {
  if @is_blank { "" } else { "g{group}r{row}c{index}" }
}

pub fn Cell.start_tag(self) -> Text {
  var tag = "<{@kind.element} {@kind.attribute}"
  if @colspan != :absent { tag.add(" colspan={@colspan.written}") }
  if @rowspan != :absent { tag.add(" rowspan={@rowspan.written}") }
  if @id is some(id) { tag.add(" id={id.name}") }
  if @names is some(names) { tag.add(" headers='{names.map(id => id.name).join(" ")}'") }
  tag + ">"
}

// Writes the table with all of its end tags.
pub fn Table.html(self) -> Text {
  var html = "<table><caption>Drawn</caption>"
  for index, width in @column_groups {
    start = if index % 2 == 0 {
      "<colgroup span={width}>"
    } else {
      "<colgroup>{"<col>".repeat(width)}"
    }

    html.add("{start}</colgroup>")
  }

  for g, group in @groups {
    html.add("<{group.kind.name}>")
    for r, row in group.rows {
      html.add("<tr>")
      for c, cell in row {
        html.add("{cell.start_tag()}{cell.text(g, r, c)}</{cell.kind.element}>")
      }

      html.add("</tr>")
    }

    html.add("</{group.kind.name}>")
  }

  html + "</table>"
}
