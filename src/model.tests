// A slow, plain version of the rules in README.md and NOTES.md, to compare the program with. It
// starts from a drawn table and not from its HTML, and mustn't call the code that it checks.
import random
import ./drawn
import ./headers { Basis, Header, Relation }
import ./page { GroupKind }
import ./review { Checked }
import ./problems { Kind, Problem }
import ./scopes { Facing, Scope }
import ./samples

// The rows or the columns from `first` to `last`, which is included.
data Range { first: Int, last: Int }

fn Range.has(self, index: Int) -> Bool { @first <= index <= @last }
fn Range.meets(self, other: Range) -> Bool { @has(other.first) or other.has(@first) }

data Cell {
  written: drawn.Cell,
  text: Text,
  rows: Range,
  columns: Range,
  group_kind: GroupKind,
  group_rows: Range,
}

table width(colspan: drawn.Span) -> Int {
  :two    => 2
  :three  => 3
  :absurd => 1000
  else    => 1
}

fn last_row(rowspan: drawn.Span, row: Int, group: Range) -> Int {
  match rowspan {
    :absent | :one | :invalid => row
    :two => min(row + 1, group.last)
    :three => min(row + 2, group.last)
    :zero | :absurd => group.last
  }
}

fn top_to_bottom(groups: [drawn.Group]) -> List<Int> {
  var head = List<Int>(), body = List<Int>(), foot = List<Int>()
  for index, group in groups {
    if group.look.is_hidden { continue }
    match group.kind {
      :thead if head.is_empty() => head.push(index)
      :thead | :tbody => body.push(index)
      :tfoot => foot.push(index)
    }
  }

  head + body + foot
}

fn count_shown(rows: [drawn.Row]) -> Int { rows.count(row => not row.look.is_hidden) }

fn hidden_cells(table: drawn.Table) -> List<drawn.Cell> {
  var hidden = List<drawn.Cell>()
  for group in table.groups {
    for row in group.rows {
      for cell in row.cells {
        if [group.look, row.look, cell.look].any(look => look.is_hidden) { hidden.push(cell) }
      }
    }
  }

  hidden
}

fn lay_out(table: drawn.Table) -> List<Cell> {
  var cells = List<Cell>(), top = 0
  for g in top_to_bottom(table.groups) {
    group = table.groups[g]
    group_rows = Range { first: top, last: top + count_shown(group.rows) - 1 }
    for r, row in group.rows {
      var x = 0
      y = top + count_shown(group.rows[..r])
      for c, written in row.cells {
        if row.look.is_hidden or written.look.is_hidden { continue }
        while cells.first_where(cell => cell.rows.has(y) and cell.columns.has(x)) is some(there) {
          x = there.columns.last + 1
        }

        if table.markup != :html and written.index is some(index) and 1 <= index <= 100_000 {
          x = index - 1
        }

        cells.push(Cell {
          written,
          text: written.text(g, r, c),
          rows: Range { first: y, last: last_row(written.rowspan, y, group_rows) },
          columns: Range { first: x, last: x + width(written.colspan) - 1 },
          group_kind: group.kind,
          group_rows,
        })

        x += width(written.colspan)
      }
    }

    top += count_shown(group.rows)
  }

  cells.sorted_by(cell => (cell.rows.first, cell.columns.first))
}

table stated_scope(kind: drawn.Kind) -> Scope? {
  :col or :aria_column => :col
  :row or :aria_row    => :row
  :colgroup            => :colgroup
  :rowgroup            => :rowgroup
  else                 => none
}

fn Cell.is_header(self) -> Bool { @written.kind is not :td | :scoped_td }

fn Cell.is_data(self, cells: [Cell]) -> Bool {
  is_top_left = @rows.first == 0 and @columns.first == 0
  header_follows = cells.any(other => {
    other.is_header() and other.rows.first == @rows.first and other.columns.first > @columns.first
  })

  not @is_header()
    and not (@written.is_blank and @rows.first == 0)
    and not ((@written.is_blank or is_top_left) and header_follows)
}

fn Cell.is_alone(self, cells: [Cell]) -> Bool {
  cells.count(other => other.rows.has(@rows.first)) == 1
}

fn Cell.is_banner(self, cells: [Cell]) -> Bool {
  is_wide = @columns.last > @columns.first and @rows.last == @rows.first
  @is_header() and @group_kind != :thead and is_wide and @is_alone(cells)
}

fn Cell.guess(self, cells: [Cell]) -> Scope {
  data_cells = cells.filter(other => other.is_data(cells))
  if @group_kind == :thead { return :col }
  if @is_banner(cells) {
    is_title = @rows.first == 0 and cells.count(other => other.is_banner(cells)) == 1
    return if is_title { :col } else { :rowgroup }
  }

  if data_cells.any(other => other.rows.meets(@rows)) { return :row }
  if @rows.first == 0 { return :col }
  if @is_alone(cells) and cells.any(other => other.columns.last > 0) { return :row }
  if data_cells.any(other => other.rows.first > @rows.last) { :col } else { :row }
}

fn Cell.facing(self, cells: [Cell]) -> Facing? {
  if stated_scope(@written.kind) is some(scope) { return Facing { scope, is_guess: false } }
  if @is_header() { Facing { scope: @guess(cells), is_guess: true } } else { none }
}

// A cell as it's met on the way down the columns, or along the rows. It has a `facing` only if it's
// a header that faces that way.
data Met { index: Int, depth: Int, lanes: Range, reach: Range, facing: Facing?, is_blank: Bool }

fn Met.heads_group(self) -> Bool { @facing?.scope is some(:colgroup | :rowgroup) }

fn last_in_column_group(table: drawn.Table, column: Int) -> Int {
  var last = -1
  for size in table.column_groups {
    last += size
    if column <= last { return last }
  }

  column
}

fn walk(table: drawn.Table, cells: [Cell], is_down: Bool) -> List<Met> {
  var path = List<Met>()
  for index, cell in cells {
    (lanes, along) = if is_down { (cell.columns, cell.rows) } else { (cell.rows, cell.columns) }
    var facing = cell.facing(cells)
    if (facing?.scope is some(:col | :colgroup)) != is_down { facing = none }
    is_blank = cell.written.is_blank
    path.push(Met { index, depth: along.first, lanes, reach: lanes, facing, is_blank })
  }

  group_headers = path.filter(met => met.heads_group())
  for header in group_headers {
    var last = if is_down {
      last_in_column_group(table, header.lanes.first)
    } else {
      cells[header.index].group_rows.last
    }

    for next in group_headers {
      if next.lanes.first > header.lanes.first and next.depth <= header.depth {
        last = min(last, next.lanes.first - 1)
      }
    }

    path[header.index].reach.last = max(last, header.lanes.last)
  }

  path.sorted_by(met => (met.depth, met.lanes.first))
}

fn Met.replaces(self, earlier: Met) -> Bool {
  is_weaker = @facing?.is_guess == true and earlier.facing?.is_guess == false
  @facing?.scope == earlier.facing?.scope and @reach == earlier.reach and not is_weaker
}

fn heads(header: Met, between: [Met], cell: Met) -> Bool {
  if header.facing is none or header.is_blank or not header.reach.meets(cell.lanes) { return false }
  successor = between.find_last_where(met => met.replaces(header)) else return true
  for lane in max(header.reach.first, cell.lanes.first)..=min(header.reach.last, cell.lanes.last) {
    if not between[..successor].any(met => met.facing is none and met.lanes.has(lane)) {
      return true
    }
  }

  false
}

fn by_position(path: [Met], index: Int, relation: Relation) -> List<Header> {
  var found = List<Header>()
  end = path.find_where(met => met.index == index) else panic("a walk meets every cell")
  for step, header in path[..end] {
    if not heads(header, path[step + 1..end], path[end]) { continue }
    basis: Basis = if header.facing?.is_guess == true { :guess } else { :scope }
    found.push(Header { cell: header.index, relation, basis })
  }

  found
}

// Returns the cells that would head some lane just before this step of the walk, but not just
// after.
fn replaced_at(path: [Met], step: Int) -> List<Int> {
  var found = List<Int>()
  for start, header in path[..step] {
    if not path[step].replaces(header) { continue }
    for lane in header.reach.first..=header.reach.last {
      below = Met { ..path[step], lanes: Range { first: lane, last: lane } }
      if heads(header, path[start + 1..step], below)
          and not heads(header, path[start + 1..step + 1], below) {
        found.push_unique(header.index)
      }
    }
  }

  found
}

fn Cell.names(self) -> List<drawn.Id> { Set.of(@written.names else return []).keys() }

// Returns none if the reference is broken.
fn look_up(cells: [Cell], from: Int, id: drawn.Id) -> Int? {
  target = try cells.find_where(cell => cell.written.id == id)
  if target == from { none } else { target }
}

// Returns the index of the cell that each problem of this kind points to.
fn flagged(checked: Checked, found: [Problem], kind: Kind) -> List<Int> {
  found
    .filter(problem => problem.kind == kind)
    .map(
      problem => checked.grid.cells.find_where(cell => cell.at == problem.at)
        else panic("it's at a cell")
    )
    .sorted()
}

test "each cell is where the model puts it, with a problem if it's absurd or overlaps" (seed: u64) {
  for table in drawn.both_kinds(seed, 10) {
    (checked, found) = samples.check(table.html())
    cells = lay_out(table)
    expect checked.grid.cells.size == cells.size

    var absurd = List<Int>(), overlapping = List<Int>()
    for index, cell in cells {
      area = checked.grid.cells[index].area
      expect checked.grid.cells[index].text == cell.text
      expect Range { first: area.rows.start, last: area.rows.end - 1 } == cell.rows
      expect Range { first: area.columns.start, last: area.columns.end - 1 } == cell.columns
      for span in [cell.written.colspan, cell.written.rowspan] {
        if span == :absurd { absurd.push(index) }
      }

      if cells[..index].any(
        other => other.rows.meets(cell.rows) and other.columns.meets(cell.columns)
      ) {
        overlapping.push(index)
      }
    }

    expect flagged(checked, found, :absurd_span) == absurd
    expect flagged(checked, found, :overlap) == overlapping
  }
}

test "each cell has the model's facing and headers, with a problem if it's an orphan" (seed: u64) {
  for table in drawn.both_kinds(seed, 10) {
    (checked, found) = samples.check(table.html())
    cells = lay_out(table)
    expect checked.facings == cells.map(cell => cell.facing(cells))

    var orphans = List<Int>()
    (along, down) = (walk(table, cells, is_down: false), walk(table, cells, is_down: true))
    for index, cell in cells {
      given = checked.assigned[index].headers
      if cell.names().is_empty() {
        expect given == by_position(along, index, :row) + by_position(down, index, :column)
      } else {
        targets = cell.names().filter_map(id => look_up(cells, index, id))
        expect given.map(header => header.cell)
          == targets.filter(target => not cells[target].written.is_blank)
      }

      if given.is_empty() and not cell.is_header() and not cell.written.is_blank {
        orphans.push(index)
      }
    }

    has_headers = cells.any(cell => cell.is_header())
      or checked.assigned.any(assigned => not assigned.headers.is_empty())
    expect flagged(checked, found, :orphan) == if has_headers { orphans } else { [] }
    expect found.count(problem => problem.kind == :no_headers)
      == if has_headers or orphans.is_empty() { 0 } else { 1 }
  }
}

test "each broken reference is one problem, and no other reference is" (seed: u64) {
  for table in drawn.both_kinds(seed, 10) {
    (checked, found) = samples.check(table.html())
    cells = lay_out(table)
    var broken = List<Int>()
    for index, cell in cells {
      for id in cell.names() {
        if look_up(cells, index, id) is none { broken.push(index) }
      }
    }

    expect flagged(checked, found, :broken_reference) == broken
  }
}

test "a data cell is reported if it lacks a row or a column header that another has" (seed: u64) {
  for table in drawn.both_kinds(seed, 5) {
    (checked, found) = samples.check(table.html())
    cells = lay_out(table)
    relations = checked.assigned.map(assigned => assigned.headers.map(header => header.relation))
    headed = List.filled_by(cells.size, index => index).filter(index => {
      not cells[index].is_header() and cells[index].text != "" and not relations[index].is_empty()
    })

    for (relation, kind) in [
      (Relation.row, Kind.no_row_header),
      (Relation.column, Kind.no_column_header),
    ] {
      // A named header that's in line with neither could be meant as either.
      lacking = headed.filter(
        index => not relations[index].has(relation) and not relations[index].has(:other)
      )
      is_expected = headed.any(index => relations[index].has(relation))
      expect flagged(checked, found, kind) == if is_expected { lacking } else { [] }
    }
  }
}

test "hidden cells are counted in one note, and a reference to one says so" (seed: u64) {
  for table in drawn.both_kinds(seed, 10) {
    found = samples.check(table.html()).1
    (cells, hidden) = (lay_out(table), hidden_cells(table))
    note = "1:1 the report leaves out {hidden.size.with_noun("hidden cell", "hidden cells")}"
    notes = found.filter(problem => problem.kind == :hidden_cells)
    expect notes.map(problem => "{problem.at} {problem.message}").join("\n")
      == if hidden.is_empty() { "" } else { note }

    var references = 0
    for cell in cells {
      references += cell.names().count(id => {
        hidden.any(other => other.id == id) and not cells.any(other => other.written.id == id)
      })
    }

    expect found.count(problem => problem.message.ends_with("is hidden")) == references
  }
}

test "the first cell that hears only titles and unnamed images gets a warning" (seed: u64) {
  for table in drawn.both_kinds(seed, 10) {
    // The first cell that's written in each row is an image, unless it's blank.
    cells = lay_out(table)
    is_image = cells.map(cell => cell.text.ends_with("c0"))
    var html = table.html()
    for index, cell in cells {
      if is_image[index] { html = html.replace(cell.text, "<img>") }
    }

    (checked, found) = samples.check(html)
    spans_all = cells.map(cell => {
      cell.columns.first == 0 and cells.all(other => other.columns.last <= cell.columns.last)
    })

    weak = List.filled_by(cells.size, index => index).filter(index => {
      heard = checked.assigned[index].headers.map(header => header.cell)
      not cells[index].is_header()
        and cells[index].text != ""
        and not heard.is_empty()
        and heard.all(header => is_image[header] or (spans_all[header] and not spans_all[index]))
    })

    expect flagged(checked, found, :weak_context) == weak.first_items(1)
  }
}

test "the first guessed header that takes data over from other words gets a warning" (seed: u64) {
  var rng = random.new(seed)
  for table in drawn.tables(seed, 20) {
    // With so few words, a header often repeats the one that it replaces.
    cells = lay_out(table)
    words = cells.map(_ => drawn.pick(edit rng, ["Cost", "Cost", "cost", "Costs"]))
    var html = table.html()
    for index, cell in cells {
      if not cell.written.is_blank { html = html.replace(cell.text, words[index]) }
    }

    down = walk(table, cells, is_down: true)
    var guessed_for_data = Set<Int>()
    for index, cell in cells {
      if cell.is_header() or not cell.names().is_empty() { continue }
      for header in by_position(down, index, :column) {
        if header.basis == :guess { guessed_for_data.add(header.cell) }
      }
    }

    var taking_over = List<Int>()
    for step, met in down {
      if guessed_for_data.has(met.index)
          and replaced_at(down, step).any(older => words[older] != words[met.index]) {
        taking_over.push(met.index)
      }
    }

    (checked, found) = samples.check(html)
    expect flagged(checked, found, :replaced_header) == taking_over.first_items(1)
  }
}

test "an ARIA table warns of each invalid index and headers attribute, and of having no cells" (
  seed: u64,
) {
  for table in drawn.aria_tables(seed, 10) {
    (checked, found) = samples.check(table.html())
    cells = lay_out(table)
    all = List.filled_by(cells.size, index => index)
    expect flagged(checked, found, :invalid_index)
      == all.filter(index => cells[index].written.index is some(0 | 100_001))
    expect flagged(checked, found, :html_only)
      == all.filter(index => cells[index].written.names is not none)
    expect found.count(problem => problem.kind == :empty_table)
      == if cells.is_empty() { 1 } else { 0 }
    expect not found.any(problem => problem.kind is :misplaced_cell | :unclosed_table)
    expect not found.any(problem => problem.message.contains("<td>"))
  }
}

// Returns the size in the table's title, and the report's line for each of its cells.
fn listing(table: drawn.Table) -> List<Text> {
  samples.report_lines(table.html()).filter_map(line => {
    if line.starts_with("Table ") { return "{try line.cut(':').1}" }
    if line.starts_with("  R") { line } else { none }
  })
}

test "an ARIA table that says the same as a <table> gets the same places and headers" (seed: u64) {
  for table in drawn.aria_tables(seed, 5) {
    // The <table> keeps the indexes that were drawn, since they mean nothing there.
    twin = drawn.Table { ..table, markup: :html }
    laid_out = lay_out(twin)
    var plain = copy table, indexed = copy table
    for g, group in table.groups {
      for r, row in group.rows {
        for c, cell in row.cells {
          placed = laid_out.first_where(each => each.text == cell.text(g, r, c))
          plain.groups[g].rows[r].cells[c].index = none
          indexed.groups[g].rows[r].cells[c].index = if cell.is_blank {
            none
          } else {
            placed.map(each => each.columns.first + 1)
          }
        }
      }
    }

    expect listing(plain) == listing(twin)
    expect listing(indexed) == listing(twin)
  }
}
