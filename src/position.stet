// Finds the headers that each cell gets from its position and from their scopes.
import ./grid { Cell, Grid }
import ./layout { Area, Extent }
import ./scopes { Facing, Scope }
import ./sweep { Found, Heading, Stop }

// Column headers are carried down the table, and row headers from left to right.
pub type Axis = column | row

pub table axis_of(scope: Scope) -> Axis {
  :col or :colgroup => :column
  :row or :rowgroup => :row
}

fn Axis.lanes(self, area: Area) -> Extent {
  if self == :column { area.columns } else { area.rows }
}

// Returns how far along its lanes the area begins.
fn Axis.depth(self, area: Area) -> Int {
  if self == :column { area.rows.start } else { area.columns.start }
}

// Whether `header` is in line with `cell`, or is a group header earlier in the cell's group.
pub spec fn may_head(table: Grid, header: Cell, scope: Scope, cell: Cell) -> Bool {
  (from, to) = (header.area, cell.area)
  match scope {
    :col => from.rows.start <= to.rows.start and overlap(from.columns, to.columns)
    :row => from.columns.start <= to.columns.start and overlap(from.rows, to.rows)
    :colgroup => from.rows.start <= to.rows.start
      and (overlap(from.columns, to.columns)
        or any group in table.column_groups { begin_in(group, from.columns, to.columns) })
    :rowgroup => from.columns.start <= to.columns.start
      and (overlap(from.rows, to.rows) or from.rows.start <= to.rows.start < header.group.rows.end)
  }
}

spec fn overlap(a: Extent, b: Extent) -> Bool { max(a.start, b.start) < min(a.end, b.end) }

spec fn begin_in(group: Extent, first: Extent, second: Extent) -> Bool {
  group.start <= first.start <= second.start < group.end
}

pub spec fn is_fit_header(
  axis: Axis,
  table: Grid,
  facings: [Facing?],
  header: Int,
  cell: Int,
) -> Bool {
  0 <= header < min(table.cells.size, facings.size)
    and 0 <= cell < table.cells.size
    and header != cell
    and table.cells[header].text.size > 0
    and facings[header] is some(facing)
    and (axis == :column) == (facing.scope is :col | :colgroup)
    and may_head(table, table.cells[header], facing.scope, table.cells[cell])
}

// Whether `reach` begins with the header, and stops by its end or the end of its group.
spec fn is_fair_reach(
  axis: Axis,
  table: Grid,
  header: Cell,
  facing: Facing?,
  reach: Extent,
) -> Bool {
  own = axis.lanes(header.area)
  reach.start == own.start
    and (reach.end <= own.end or match axis {
      :row => facing?.scope == :rowgroup and reach.end <= header.group.rows.end
      :column => facing?.scope == :colgroup
        and any group in table.column_groups { group.start <= own.start and reach.end <= group.end }
    })
}

// Returns the headers of each cell on one axis, as indexes of the table's cells.
pub fn headers_on(axis: Axis, table: Grid, facings: [Facing?]) -> List<Found> {
  require facings.size == table.cells.size
  claim result.size == table.cells.size
  claim every cell, found in result {
    every header in found.headers { is_fit_header(axis, table, facings, header, cell) }
  }

  reaches = reaches_on(axis, table, facings)
  order = sweep_order(axis, table.cells)
  stops = order.map(index => stop_at(axis, table.cells[index], facings[index], reaches[index]))

  var by_cell = List.filled(order.size, Found { headers: [], is_cut_short: false })
  for stop, found in sweep.headers_of(stops) {
    by_cell[order[stop]] = Found {
      ..found,
      headers: found.headers.map(header => order[header]),
      replaced: found.replaced.map(header => order[header]),
    }
  }

  by_cell
}

// Returns the cells' indexes, from the top down or from left to right.
fn sweep_order(axis: Axis, cells: [Cell]) -> List<Int> {
  claim result.size == cells.size
  claim every index in result { 0 <= index < cells.size }
  claim every j in 0..result.size {
    every i in 0..j {
      result[i] != result[j]
        and axis.depth(cells[result[i]].area) <= axis.depth(cells[result[j]].area)
    }
  }

  var order = List.filled_by(cells.size, index => index)
  order.sort_by_int(index => axis.depth(cells[index].area))
  order
}

fn stop_at(axis: Axis, cell: Cell, maybe_facing: Facing?, reach: Extent) -> Stop {
  var stop = Stop { lanes: axis.lanes(cell.area), heading: none }
  if maybe_facing is some(facing) and axis_of(facing.scope) == axis {
    is_group = facing.scope is :colgroup | :rowgroup
    stop.heading = Heading { reach, is_group, is_guess: facing.is_guess, is_blank: cell.is_blank() }
  }

  stop
}

// A plain header reaches its own lanes. A group header goes on to the end of its group, or to the
// next group header that's as far out as it is, since authors often put several in one group.
fn reaches_on(axis: Axis, table: Grid, facings: [Facing?]) -> List<Extent> {
  require facings.size == table.cells.size
  claim result.size == table.cells.size
  claim every i, reach in result {
    is_fair_reach(axis, table, table.cells[i], facings[i], reach)
  }

  var reaches = table.cells.map(cell => axis.lanes(cell.area)), group_headers = List<Int>()
  group_scope = if axis == :column { Scope.colgroup } else { Scope.rowgroup }
  for index, facing in facings {
    invariant every header in group_headers {
      0 <= header < index and facings[header]?.scope == group_scope
    }

    if facing?.scope == group_scope { group_headers.push(index) }
  }

  // `later` has the later headers that could end an earlier one's reach, with the nearest last.
  group_headers.sort_by_int(index => reaches[index].start)
  var later = List<Area>()
  for index in reverse group_headers {
    // Each reach begins as its cell's own lanes, and only grows within its group.
    invariant every i, reach in reaches {
      is_fair_reach(axis, table, table.cells[i], facings[i], reach)
    }

    cell = table.cells[index]
    own = axis.lanes(cell.area)
    while later.last() is some(next) and axis.depth(next) > axis.depth(cell.area) {
      _ = later.pop()
    }

    group = if axis == :column { table.column_group(own.start) else own } else { cell.group.rows }
    end = if later.last() is some(next) {
      min(group.end, axis.lanes(next).start)
    } else {
      group.end
    }

    reaches[index] = Extent { start: own.start, end: max(own.end, end) }
    prove is_fair_reach(axis, table, cell, facings[index], reaches[index])
    later.push(cell.area)
  }

  reaches
}
