fn shape(row: Int, height: Int, width: Int) -> Shape {
  Shape { rows: Extent { start: row, end: row + height }, width }
}

fn first_columns(shapes: [Shape]) -> List<Int> { place(shapes).map(area => area.columns.start) }

test "cells step around a merged cell from above" {
  expect first_columns([shape(0, 1, 1), shape(0, 2, 2), shape(1, 1, 1), shape(1, 1, 1)])
    == [0, 1, 0, 3]
}

test "a merged cell ends when its rows do, even if they have no cells" {
  expect first_columns([shape(0, 3, 1), shape(0, 2, 1), shape(2, 1, 1), shape(3, 1, 1)])
    == [0, 1, 1, 0]
}

test "a wide cell that runs into a tall one keeps its width, so its neighbor stays put" {
  expect first_columns([shape(0, 1, 1), shape(0, 2, 1), shape(1, 1, 3), shape(1, 1, 1)])
    == [0, 1, 0, 3]
}

type Small = Int where 1 <= it <= 4

// This is the HTML standard's way, with every slot marked.
test "agrees with a grid of slots" (rows: List<List<(Small, Small)>>) {
  var taken = Set<(Int, Int)>(), shapes = List<Shape>(), expected = List<Int>()
  for y, cells in rows {
    var x = 0
    for (height, width) in cells {
      while taken.has((x, y)) { x += 1 }
      shapes.push(shape(y, height, width))
      expected.push(x)
      for down in 0..height {
        for across in 0..width { taken.add((x + across, y + down)) }
      }

      x += width
    }
  }

  expect first_columns(shapes) == expected
}
