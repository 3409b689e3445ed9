// Decides which column each cell begins in. This is the rule that browsers follow, so the report
// matches what's on the screen, unless an ARIA cell states its own column.

// The rows or the columns from `start` up to `end`, which isn't included. They count from 0.
pub data Extent { start: Int, end: Int } where 0 <= start < end

pub fn Extent.has(self, index: Int) -> Bool { @start <= index < @end }
pub fn Extent.meets(self, other: Extent) -> Bool { @start < other.end and other.start < @end }
pub fn Extent.size(self) -> Int { @end - @start }

pub data Area { rows: Extent, columns: Extent }

// What's known of a cell before it's laid out. It has a `column` if its author gave it one.
pub data Shape { rows: Extent, width: Int, column: Int? = none }
  where width >= 1 and (column else 0) >= 0

spec fn is_covered(areas: [Area], row: Int, column: Int) -> Bool {
  any area in areas {
    area.rows.start <= row < area.rows.end and area.columns.start <= column < area.columns.end
  }
}

spec fn begins_in_first_free_slot(earlier: [Area], area: Area) -> Bool {
  not is_covered(earlier, area.rows.start, area.columns.start)
    and every column in 0..area.columns.start { is_covered(earlier, area.rows.start, column) }
}

pub spec fn is_unshifted(areas: [Area]) -> Bool {
  every i in 0..areas.size { begins_in_first_free_slot(areas[..i], areas[i]) }
}

// This is the column after the last of `earlier`, if that one begins in the same row.
spec fn after_previous(earlier: [Area], row: Int) -> Int {
  if earlier.last() is some(previous) and previous.rows.start == row {
    previous.columns.end
  } else {
    0
  }
}

spec fn begins_as_given(earlier: [Area], area: Area, shape: Shape) -> Bool {
  if shape.column is some(own) { return area.columns.start == own }
  from = after_previous(earlier, area.rows.start)
  from <= area.columns.start
    and not is_covered(earlier, area.rows.start, area.columns.start)
    and every column in from..area.columns.start { is_covered(earlier, area.rows.start, column) }
}

spec fn have_no_columns(shapes: [Shape]) -> Bool {
  every shape in shapes { shape.column is none }
}

spec fn is_left_to_right(areas: [Area]) -> Bool {
  every i in 0..areas.size {
    every j in i..areas.size { areas[i].columns.start <= areas[j].columns.start }
  }
}

// The shapes come a row at a time, from the top. No grid of slots is built, since a few absurd
// spans could make it huge.
pub fn place(shapes: [Shape]) -> List<Area> {
  require every i in 1..shapes.size { shapes[i - 1].rows.start <= shapes[i].rows.start }

  // Every cell keeps its rows and its width.
  claim result.size == shapes.size
  claim every i in 0..shapes.size {
    result[i].rows == shapes[i].rows and result[i].columns.size() == shapes[i].width
  }

  // **No shifting.** A cell begins in its own column, or else in the first free one after the cell
  // before it. If no cell has its own, that's the leftmost slot that no earlier cell covers.
  claim every i, shape in shapes { begins_as_given(result[..i], result[i], shape) }
  claim if have_no_columns(shapes) { is_unshifted(result) }

  var areas = List<Area>(), row = 0, column = 0

  // These are the areas that cover `row`, from left to right. The first `passed` end by `column`.
  var open = List<Area>(), passed = 0
  for done, shape in shapes {
    invariant areas.size == done and 0 <= passed <= open.size and column >= 0
    invariant row == if done == 0 { 0 } else { shapes[done - 1].rows.start }
    invariant column == after_previous(areas, row)
    invariant every i in 0..done { begins_as_given(areas[..i], areas[i], shapes[i]) }
    invariant if have_no_columns(shapes) {
      is_unshifted(areas) and every left in 0..column { is_covered(areas, row, left) }
    }

    invariant every area in areas {
      if area.rows.end > row { open.has(area) }
    }

    invariant every area in open { areas.has(area) and area.rows.has(row) }
    invariant is_left_to_right(open)

    if shape.rows.start != row {
      row = shape.rows.start
      open.retain(area => area.rows.end > row)
      (column, passed) = (0, 0)
    }

    if shape.column is some(own) {
      if own < column { passed = 0 }
      column = own
    } else {
      while passed < open.size and open[passed].columns.start <= column {
        invariant every i in 0..passed { open[i].columns.end <= column }
        invariant column >= after_previous(areas, row)
        invariant every left in after_previous(areas, row)..column { is_covered(areas, row, left) }

        column = max(column, open[passed].columns.end)
        passed += 1
      }

      prove every other in open { not other.columns.has(column) }
    }

    area = Area { rows: shape.rows, columns: Extent { start: column, end: column + shape.width } }
    open.insert(open.partition_point(other => other.columns.start <= column), area)
    areas.push(area)
    column = area.columns.end
  }

  areas
}
