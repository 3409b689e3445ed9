fn shape(row: Int, height: Int, width: Int) -> Shape {
  Shape { rows: Extent { start: row, end: row + height }, width }
}

fn first_columns(shapes: [Shape]) -> List<Int> { place(shapes).map(area => area.columns.start) }

test "cells step around a merged cell from above" {
  expect first_columns([shape(0, 1, 1), shape(0, 2, 2), shape(1, 1, 1), shape(1, 1, 1)])
    == [0, 1, 0, 3]
}

test "a merged cell ends when its rows do, even if they have no cells" {
  expect first_columns([shape(0, 3, 1), shape(0, 2, 1), shape(2, 1, 1), shape(3, 1, 1)])
    == [0, 1, 1, 0]
}

test "a wide cell that runs into a tall one keeps its width, so its neighbor stays put" {
  expect first_columns([shape(0, 1, 1), shape(0, 2, 1), shape(1, 1, 3), shape(1, 1, 1)])
    == [0, 1, 0, 3]
}

test "a cell with no column of its own takes the first free one after the cell before it" {
  own = [4, 2, 0].map(column => Shape { ..shape(1, 1, 1), column })
  plain = shape(1, 1, 1)
  expect first_columns([shape(0, 2, 1), own[0], plain, own[1], plain, plain, own[2], plain])
    == [0, 4, 5, 2, 3, 6, 0, 1]
}

type Small = Int where 1 <= it <= 4
type Near = Int where 0 <= it <= 8
data Sample { height: Small, width: Small, column: Near? = none }

test "agrees with a grid of slots" (rows: List<List<(Small, Small)>>) {
  check_against_slots(rows.map(cells => cells.map(((height, width)) => Sample { height, width })))
}

test "agrees with a grid of slots when some cells have their own columns" (
  rows: List<List<Sample>>,
) {
  check_against_slots(rows)
}

// This is the HTML standard's way, with every slot marked.
fn check_against_slots(rows: [List<Sample>]) {
  var taken = Set<(Int, Int)>(), shapes = List<Shape>(), expected = List<Int>()
  for y, cells in rows {
    var x = 0
    for cell in cells {
      Sample { height, width, column } = cell
      while taken.has((x, y)) { x += 1 }
      if column is some(own) { x = own }
      shapes.push(Shape { ..shape(y, height, width), column })
      expected.push(x)
      for down in 0..height {
        for across in 0..width { taken.add((x + across, y + down)) }
      }

      x += width
    }
  }

  expect first_columns(shapes) == expected
}
