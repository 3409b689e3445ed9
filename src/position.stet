// Finds the headers that each cell gets from its position and from their scopes.
import ./grid { Grid }
import ./layout { Area, Extent }
import ./roles { Role, Scope }
import ./sweep { Found, Heading, Stop }

// Column headers are carried down the table, and row headers from left to right.
pub type Axis = column | row

pub table axis_of(scope: Scope) -> Axis {
  :col or :colgroup => :column
  :row or :rowgroup => :row
}

fn Axis.lanes(self, area: Area) -> Extent {
  if self == :column { area.columns } else { area.rows }
}

// Returns how far along its lanes the area begins.
fn Axis.depth(self, area: Area) -> Int {
  if self == :column { area.rows.start } else { area.columns.start }
}

// Returns the headers of each cell on one axis, as indexes of the table's cells.
pub fn headers_on(axis: Axis, table: Grid, cell_roles: [Role?]) -> List<Found> {
  require cell_roles.size == table.cells.size

  reaches = reaches_on(axis, table, cell_roles)
  var order = List.filled_by(table.cells.size, index => index)
  order.sort_by_int(index => axis.depth(table.cells[index].area))
  stops = order.map(index => {
    cell = table.cells[index]
    var stop = Stop { lanes: axis.lanes(cell.area), heading: none }
    if cell_roles[index] is some(role) and axis_of(role.scope) == axis {
      is_group = role.scope is :colgroup | :rowgroup
      stop.heading = Heading {
        reach: reaches[index],
        is_group,
        is_guess: role.is_guess,
        is_blank: cell.is_blank(),
      }
    }

    stop
  })

  var by_cell = List.filled(order.size, Found { headers: [], is_cut_short: false })
  for stop, found in sweep.headers_of(stops) {
    by_cell[order[stop]] = Found { ..found, headers: found.headers.map(header => order[header]) }
  }

  by_cell
}

// A plain header reaches its own lanes. A group header goes on to the end of its group, or to the
// next group header that's as far out as it is, since authors often put several in one group.
fn reaches_on(axis: Axis, table: Grid, cell_roles: [Role?]) -> List<Extent> {
  var reaches = table.cells.map(cell => axis.lanes(cell.area)), group_headers = List<Int>()
  for index, role in cell_roles {
    if role?.scope == (if axis == :column { Scope.colgroup } else { Scope.rowgroup }) {
      group_headers.push(index)
    }
  }

  // `later` has the later headers that could end an earlier one's reach, with the nearest last.
  group_headers.sort_by_int(index => reaches[index].start)
  var later = List<Area>()
  for index in reverse group_headers {
    cell = table.cells[index]
    own = axis.lanes(cell.area)
    while later.last() is some(next) and axis.depth(next) > axis.depth(cell.area) {
      _ = later.pop()
    }

    group = if axis == :column { table.column_group(own.start) else own } else { cell.group.rows }
    end = if later.last() is some(next) {
      min(group.end, axis.lanes(next).start)
    } else {
      group.end
    }

    reaches[index] = Extent { start: own.start, end: max(own.end, end) }
    later.push(cell.area)
  }

  reaches
}
