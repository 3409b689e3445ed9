// Carries headers down the columns of a table, or along its rows, to the cells that they head. The
// two directions work alike, so this module calls a column or a row a lane.
import ./layout { Extent }

// No listener could use more, and with no bound the report could grow as the square of the page.
pub const max_headers = 50

// `reach` is the lanes that a header heads. A blank one isn't announced, but does replace others.
pub data Heading { reach: Extent, is_group: Bool, is_guess: Bool, is_blank: Bool }

// A cell, which has a `heading` if it's a header that faces the way of the sweep.
pub data Stop { lanes: Extent, heading: Heading? }

// `headers` are indexes of stops, with the farthest first. `replaced` are those that the cell takes
// over from, if it's a header itself.
pub data Found { headers: List<Int>, is_cut_short: Bool, replaced: List<Int> = [] }

// `open` has the headers in force, with the nearest last.
type Lane { at: Int, open: List<Opened> = [], last_plain_stop: Int = -1 }
data Opened { stop: Int, heading: Heading }

spec fn lines_up(stops: [Stop], header: Int, cell: Int) -> Bool {
  0 <= header < cell < stops.size
    and stops[header].heading is some(heading)
    and not heading.is_blank
    and heading.reach.start < stops[cell].lanes.end
    and stops[cell].lanes.start < heading.reach.end
}

spec fn is_open_in(lanes: [Lane], extent: Extent, header: Int) -> Bool {
  any lane in lanes {
    extent.has(lane.at) and any opened in lane.open { opened.stop == header }
  }
}

// Each header that's open in the lane is one of the first `done` stops, and reaches the lane.
spec fn is_sound(lane: Lane, stops: [Stop], done: Int) -> Bool {
  every opened in lane.open {
    0 <= opened.stop < min(done, stops.size)
      and stops[opened.stop].heading == opened.heading
      and not opened.heading.is_blank
      and opened.heading.reach.has(lane.at)
  }
}

// The stops come in the order that the sweep meets them.
pub fn headers_of(stops: [Stop]) -> List<Found> {
  claim result.size == stops.size

  // **No wrong heading.** A cell only gets an earlier header that reaches one of its own lanes.
  claim every cell, found in result {
    every header in found.headers { lines_up(stops, header, cell) }
  }

  var lanes = edges(stops).map(at => Lane { at }), all_found = List<Found>()
  for index, stop in stops {
    invariant all_found.size == index
    invariant every lane in lanes { is_sound(lane, stops, index) }

    var replaced = List<Int>()
    found = gather(lanes, stop.lanes)
    extent = if stop.heading is some(heading) { heading.reach } else { stop.lanes }
    (first, end) = lanes_in(lanes, extent)
    for at in first..end {
      invariant every lane in lanes { is_sound(lane, stops, index + 1) }

      lanes[at].pass(index, stop.heading, edit replaced)
    }

    all_found.push(Found { ..found, replaced })
  }

  all_found
}

// A lane where nothing begins or ends is just like the one before it, so it's left out. That keeps
// an absurd span cheap.
fn edges(stops: [Stop]) -> List<Int> {
  var found = Set<Int>()
  for stop in stops {
    found.extend([stop.lanes.start, stop.lanes.end])
    if stop.heading is some(heading) { found.extend([heading.reach.start, heading.reach.end]) }
  }

  found.keys().sorted()
}

fn lanes_in(lanes: [Lane], extent: Extent) -> (Int, Int) {
  claim 0 <= result.0 <= result.1 <= lanes.size
  claim every at in result.0..result.1 { extent.has(lanes[at].at) }

  first = lanes.partition_point(lane => lane.at < extent.start)
  var end = first
  while end < lanes.size and extent.has(lanes[end].at) { end += 1 }
  (first, end)
}

fn gather(lanes: [Lane], extent: Extent) -> Found {
  claim every header in result.headers { is_open_in(lanes, extent, header) }

  var headers = List<Int>()
  (first, end) = lanes_in(lanes, extent)
  for at in first..end {
    for opened in reverse lanes[at].open {
      if headers.has(opened.stop) { continue }
      if headers.size == max_headers {
        return Found { headers: headers.sorted(), is_cut_short: true }
      }

      headers.push(opened.stop)
    }
  }

  Found { headers: headers.sorted(), is_cut_short: false }
}

// Adds the headers that this stop takes over from to `replaced`.
fn Lane.pass(edit self, stop: Int, heading: Heading?, edit replaced: List<Int>) {
  claim @at == old @at
  claim every opened in @open {
    (old @open).has(opened)
      or (opened.stop == stop and heading == opened.heading and not opened.heading.is_blank)
  }

  new = heading else {
    @last_plain_stop = stop
    return
  }

  // Headers that touch are announced together. Once another cell has come between them, a header
  // takes over from those of the same reach, as when a row of headers is repeated.
  ended = @open.filter(older => older.stop <= @last_plain_stop and new.replaces(older.heading))
  for older in ended { replaced.push_unique(older.stop) }
  @open.retain(older => not ended.has(older))
  if new.is_blank { return }

  // One more than the limit is kept, so that `gather` can tell that there were too many.
  if @open.size > max_headers { _ = @open.remove(0) }
  @open.push(Opened { stop, heading: new })
}

// A guess never takes over from a header whose scope the author gave.
fn Heading.replaces(self, older: Heading) -> Bool {
  @reach == older.reach and @is_group == older.is_group and (older.is_guess or not @is_guess)
}
