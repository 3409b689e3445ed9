// Random tables, with all the markup that decides a cell's place and its headers.
import random { Rng }
import ./page { GroupKind }

pub table Span | written: Str {
  absent       | ""
  one          | "1"
  two          | "2"
  three        | "3"
  zero         | "0"
  invalid      | "x"
  absurd       | "70000"
}

pub table Kind | element: Str | attribute: Str {
  td           | "td"         | ""
  th           | "th"         | ""
  col          | "th"         | "scope=col"
  row          | "th"         | "scope=ROW"
  colgroup     | "th"         | "scope=colgroup"
  rowgroup     | "th"         | "scope=rowgroup"
  aria_column  | "td"         | "role=columnheader"
  aria_row     | "td"         | "role=rowheader"
  scoped_td    | "td"         | "scope=col"
  misscoped_th | "th"         | "scope=column"
}

pub table Look   | attribute: Str                        | is_hidden: Bool {
  plain          | ""                                    | false
  hidden         | " hidden"                             | true
  hidden_false   | " HIDDEN=false"                       | true
  hidden_block   | " hidden style=display:block"         | true
  undisplayed    | " style=display:none"                 | true
  important      | " style='color:red; DISPLAY : None !IMPORTANT ;'" | true
  none_last      | " style='display:block!important;display:none;top:0'" | true
  after_comment  | " style='/* a */display:none'"        | true
  none_first     | " style='display:none!important;display:block'" | false
  other_property | " style='--display:none;border:none'" | false
  in_comment     | " style='/*;display:none;*/'"         | false
  in_string      | " style='content:\";display:none;\"'" | false
  invisible      | " style=visibility:hidden"            | false
  hidden_class   | " class=hidden"                       | false
  aria_hidden    | " aria-hidden=true"                   | true
  aria_spaced    | " ARIA-HIDDEN=' True '"               | true
  aria_false     | " aria-hidden=false"                  | false
  aria_empty     | " aria-hidden"                        | false
  aria_overruled | " aria-hidden=false hidden"           | true
}

// There are few ids, so that cells often share one, and often name one that's there.
pub type Id = a | b | c

pub data Cell {
  kind: Kind,
  look: Look,
  is_blank: Bool,
  colspan: Span,
  rowspan: Span,
  id: Id?,
  names: List<Id>?,
  index: Int? = none,  // This is its aria-colindex.
  icon: Look? = none,  // This is how an element before its text is hidden, if it has one.
  inner_html: Text = "",
}

pub data Row { look: Look, cells: List<Cell> }
pub data Group { kind: GroupKind, look: Look, rows: List<Row> = [] }

// All but the first are ARIA tables. `lists` has end tags that are optional. `wrapped` has a
// wrapper with each part's look, and its first group is just a run of rows.
pub type Markup = html | divs | lists | wrapped

// `column_groups` has the width of each.
pub data Table {
  markup: Markup = :html,
  caption_html: Text = "Drawn",
  column_groups: List<Int> = [],
  groups: List<Group> = [],
}

// Stet could generate a Table by itself, but its tables have too few cells for one header to get in
// the way of another. These come smallest first, so that a failure is as plain as it can be.
pub fn tables(seed: u64, count: Int) -> List<Table> {
  var rng = random.new(seed), all = List<Table>()
  for _ in 0..count { all.push(draw_table(edit rng)) }
  all.sorted_by(table => table.cell_count())
}

// These have only what ARIA can say, so each means the same in any markup, but for its indexes.
pub fn aria_tables(seed: u64, count: Int) -> List<Table> {
  var rng = random.new(seed), all = tables(~seed, count)
  for edit table in all {
    table.markup = pick(edit rng, [Markup.divs, :lists, :wrapped])
    table.column_groups = []
    indexes = pick(edit rng, [0.0, 0.2, 0.7])
    for edit group in table.groups {
      group.kind = :tbody
      for edit row in group.rows {
        for edit cell in row.cells {
          cell.kind = nearest_in_aria(cell.kind)
          if rng.chance(indexes) { cell.index = pick(edit rng, [1, 2, 3, 4, 5, 7, 0, 100_001]) }
        }
      }
    }
  }

  all
}

pub fn both_kinds(seed: u64, count: Int) -> List<Table> {
  tables(seed, count) + aria_tables(seed, count)
}

table nearest_in_aria(kind: Kind) -> Kind {
  :td                            => :td
  :scoped_td                     => :scoped_td
  :row or :rowgroup or :aria_row => :aria_row
  else                           => :aria_column
}

// What the cells of one table have in common. With only a few kinds, like headers often meet.
data Style { kinds: List<Kind>, blanks: F64, spans: F64, names: F64, looks: F64 }

fn draw_table(edit rng: Rng) -> Table {
  style = Style {
    kinds: rng.sample([Kind.td, :td, :th, :th], 3) + rng.sample(Kind.all, rng.between(0, 3)),
    blanks: pick(edit rng, [0.0, 0.3]),
    spans: pick(edit rng, [0.05, 0.2, 0.4]),
    names: pick(edit rng, [0.0, 0.0, 0.4]),
    looks: pick(edit rng, [0.0, 0.0, 0.3]),
  }

  var table = Table {}
  for _ in 0..rng.between(0, 3) { table.column_groups.push(rng.between(1, 3)) }

  longest_row = rng.between(1, 5)
  for _ in 0..rng.between(1, 3) {
    kind = pick(edit rng, [GroupKind.thead, :tbody, :tbody, :tfoot])
    var group = Group { kind, look: draw_look(edit rng, style) }
    for _ in 0..rng.between(0, 5) {
      cells = List.filled_by(rng.between(0, longest_row), _ => draw_cell(edit rng, style))
      group.rows.push(Row { look: draw_look(edit rng, style), cells })
    }

    table.groups.push(group)
  }

  table
}

fn draw_cell(edit rng: Rng, style: Style) -> Cell {
  names = List.filled_by(rng.between(0, 3), _ => pick(edit rng, Id.all))
  Cell {
    kind: pick(edit rng, style.kinds),
    look: draw_look(edit rng, style),
    is_blank: rng.chance(style.blanks),
    colspan: if rng.chance(style.spans) { pick(edit rng, Span.all) } else { :absent },
    rowspan: if rng.chance(style.spans) { pick(edit rng, Span.all) } else { :absent },
    id: if rng.chance(style.names) { pick(edit rng, Id.all) } else { none },
    names: if rng.chance(style.names) { names } else { none },
    icon: if rng.chance(style.looks) { hidden_look(edit rng) } else { none },
  }
}

fn draw_look(edit rng: Rng, style: Style) -> Look {
  if rng.chance(style.looks) { pick(edit rng, Look.all) } else { :plain }
}

pub fn hidden_look(edit rng: Rng) -> Look {
  pick(edit rng, Look.all.filter(look => look.is_hidden))
}

pub fn pick<T: Copy>(edit rng: Rng, choices: [T]) -> T {
  rng.choice(choices) else panic("there's something to choose")
}

// Picks from scraps that are written with "|" between them. With only a few, they often meet.
pub fn few_of(edit rng: Rng, scraps: Str, count: Int = 6) -> List<Str> {
  from scraps

  rng.sample(scraps.split('|').list(), count)
}

// Joins at most this many scraps, each picked at random.
pub fn soup(edit rng: Rng, scraps: [Str], max_scraps: Int) -> Text {
  List.filled_by(rng.below(max_scraps + 1), _ => pick(edit rng, scraps)).join("")
}

pub fn Table.cell_count(self) -> Int { @groups.sum(group => group.rows.sum(row => row.cells.size)) }

// A cell's text says where it's written, so no two are the same. Its icon adds nothing to that.
pub fn Cell.text(self, group: Int, row: Int, index: Int) -> Text {
  if @is_blank { "" } else { "g{group}r{row}c{index}" }
}

fn Cell.inside(self, group: Int, row: Int, index: Int) -> Text {
  icon = @icon.map(look => "<span title=Sort{look.attribute}>up<img></span>") else ""
  "{icon}{@text(group, row, index)}{@inner_html}"
}

// `prefix` goes before the name of each span.
fn Cell.attributes(self, prefix: Str) -> Text {
  var tag = " {@kind.attribute}"
  if @colspan != :absent { tag.add(" {prefix}colspan={@colspan.written}") }
  if @rowspan != :absent { tag.add(" {prefix}rowspan={@rowspan.written}") }
  if @index is some(index) { tag.add(" aria-colindex={index}") }
  if @id is some(id) { tag.add(" id=id-{id.name}") }
  if @names is some(names) {
    tag.add(" headers='{names.map(id => "id-{id.name}").join(" ")}'")
  }

  tag
}

// Writes the table with all of its end tags.
pub fn Table.html(self) -> Text {
  if @markup != :html { return @aria_html() }
  var html = "<table><caption>{@caption_html}</caption>"
  for index, width in @column_groups {
    start = if index % 2 == 0 {
      "<colgroup span={width}>"
    } else {
      "<colgroup>{"<col>".repeat(width)}"
    }

    html.add("{start}</colgroup>")
  }

  for g, group in @groups {
    html.add("<{group.kind.name}{group.look.attribute}>")
    for r, row in group.rows {
      html.add("<tr{row.look.attribute}>")
      for c, cell in row.cells {
        html.add("<{cell.kind.element}{cell.attributes("")}{cell.look.attribute}>")
        html.add("{cell.inside(g, r, c)}</{cell.kind.element}>")
      }

      html.add("</tr>")
    }

    html.add("</{group.kind.name}>")
  }

  html + "</table>"
}

fn Table.aria_html(self) -> Text {
  var groups = ""
  for g, group in @groups {
    var rows = ""
    for r, row in group.rows {
      var cells = ""
      for c, cell in row.cells {
        role = if cell.kind is :td | :scoped_td { " role=cell" } else { "" }
        inside = cell.inside(g, r, c)
        cells.add(@markup.part("dd", role + cell.attributes("aria-"), cell.look, inside))
      }

      rows.add(@markup.part("li", " role=row", row.look, "<dl>{cells}</dl>"))
    }

    role = if @markup == :wrapped and g == 0 { "" } else { " role=rowgroup" }
    groups.add(@markup.part("ul", role, group.look, rows))
  }

  "<div role=grid><header>{@caption_html}</header>{groups}</div>"
}

fn Markup.part(self, in_list: Str, attributes: Str, look: Look, inside: Str) -> Text {
  name = if self == :lists { in_list } else { "div" }
  if self != :wrapped {
    return "<{name}{attributes}{look.attribute}>{inside}</{name}>"
  }

  "<div{look.attribute}><br hidden><div{attributes}>{inside}</div></div>"
}
