// Points out what's wrong with the headers attributes of one table.
import ../grid { Cell }
import ../headers { is_first_with_id }
import ../page { Element }
import ../problems { Kind, Problem, about, is_reported }
import ../scopes { Facing }
import ../tokenizer { Position }
import ../wording { quote }

// A reference is sound if the table's first cell with that id isn't the one that names it.
spec fn is_broken(cells: [Cell], index: Int, id: Str) -> Bool {
  not any target in 0..cells.size { target != index and is_first_with_id(cells, target, id) }
}

spec fn has_broken_reference(cells: [Cell], index: Int) -> Bool {
  0 <= index < cells.size and any id in cells[index].named_ids() { is_broken(cells, index, id) }
}

pub spec fn flags_every_broken_reference(cells: [Cell], found: [Problem]) -> Bool {
  every index, cell in cells {
    if has_broken_reference(cells, index) { is_reported(found, :broken_reference, cell.at) }
  }
}

// `page_ids` has the first element with each id in the whole page. It and `hidden_cells` only serve
// to explain a problem, and never supply a header.
pub fn check(
  cells: [Cell],
  facings: [Facing?],
  hidden_cells: [Element],
  page_ids: Map<Text, Position>,
) -> List<Problem> {
  // **No broken reference is missed.**
  claim flags_every_broken_reference(cells, result)

  ids = headers.index_ids(cells)
  hidden_ids = first_with_each_id(hidden_cells)
  var found = List<Problem>(), all_named = Set<Text>()
  for index, cell in cells {
    invariant every earlier in 0..index {
      if has_broken_reference(cells, earlier) {
        is_reported(found, :broken_reference, cells[earlier].at)
      }
    }

    names = cell.named_ids()
    if names.is_empty() and cell.tag.get("headers") is not none {
      fault = "has an empty headers attribute, so its position is used"
      found.push(about(cell, :empty_reference, fault))
    }

    distinct = Set.of(names).keys()
    for done, id in distinct {
      invariant every name in distinct[..done] {
        if is_broken(cells, index, name) { is_reported(found, :broken_reference, cell.at) }
      }

      if why_broken(index, ids.get(id), hidden_ids.get(id), page_ids.get(id)) is some(reason) {
        found.push(about(cell, :broken_reference, "names the header {quote(id)}, but {reason}"))
      } else {
        all_named.add(id)
      }
    }
  }

  // A fault in a header is reported once, however many cells name it.
  for index, cell in cells {
    id = cell.id() else continue
    if not all_named.has(id) { continue }
    first_in_page = page_ids.get(id) else panic("the page has the ids of its cells")
    (kind, fault) =
      header_fault(cell, facings[index], ids.get(id) == index, first_in_page) else continue
    found.push(about(cell, kind, "is named as the header {quote(id)}, but {fault}"))
  }

  found
}

fn first_with_each_id(elements: [Element]) -> Map<Text, Position> {
  var ids = Map<Text, Position>()
  for element in elements {
    if element.tag.get("id") is some(id) and not ids.has(id) { ids[id] = element.at }
  }

  ids
}

fn why_broken(index: Int, in_table: Int?, hidden: Position?, in_page: Position?) -> Text? {
  claim (result is none) == (in_table is some(target) and target != index)

  if in_table is some(target) {
    return if target == index { "that's its own id" } else { none }
  }

  if hidden is some(at) { return "the element with that id, at {at}, is hidden" }
  at = in_page else return "nothing has that id"
  "the element with that id, at {at}, isn't a cell of this table"
}

fn header_fault(
  cell: Cell,
  facing: Facing?,
  is_chosen: Bool,
  first_in_page: Position,
) -> (Kind, Text)? {
  if not is_chosen {
    return (:duplicate_id, "another cell of this table has that id, and is used")
  }

  if first_in_page != cell.at {
    return (:shadowed_id, "a browser finds the element with that id at {first_in_page} first")
  }

  if cell.is_blank() { return (:weak_reference, "it has nothing to announce") }
  if facing is none {
    what = if cell.is_aria() { "a data cell" } else { "a <td>" }
    return (:weak_reference, "it's {what}, which some screen readers skip")
  }

  none
}
