fn extent(start: Int, size: Int) -> Extent { Extent { start, end: start + size } }

fn header(start: Int, size: Int) -> Stop {
  heading = Heading {
    reach: extent(start, size),
    is_group: false,
    is_guess: false,
    is_blank: false,
  }

  Stop { lanes: extent(start, size), heading }
}

fn plain(start: Int, size: Int) -> Stop { Stop { lanes: extent(start, size), heading: none } }

fn of_last(stops: [Stop]) -> Found { headers_of(stops)[stops.size - 1] }

test "a cell gets every header that meets its lanes, once" {
  expect of_last([header(0, 3), header(0, 1), header(1, 1), header(2, 1), plain(1, 2)]).headers
    == [0, 2, 3]
}

test "a header replaces one of the same reach, if another cell is between them" {
  expect of_last([header(0, 2), header(0, 1), plain(0, 1), header(0, 1), plain(0, 1)]).headers
    == [0, 3]
  expect of_last([header(0, 1), header(0, 1), plain(0, 1)]).headers == [0, 1]
}

test "a header stays in force in a lane where no cell has come between" {
  expect of_last([header(0, 2), plain(0, 1), header(0, 2), plain(0, 2)]).headers == [0, 2]
}

test "a cell with too many headers keeps the nearest, and says so" {
  full = List.filled(max_headers, header(0, 1))
  expect not of_last(full + [plain(0, 1)]).is_cut_short
  expect of_last(full + [header(0, 1), header(0, 1), plain(0, 1)])
    == Found { headers: List.filled_by(max_headers, i => i + 2), is_cut_short: true }
}
