import ./checks/attributes
import ./samples { lay_out }

// Lists the headers, with a question mark after each guess.
fn scopes(html: Str) -> Text {
  var words = List<Text>()
  table = lay_out(html)
  for index, maybe_facing in assign(table) {
    facing = maybe_facing else continue
    words.push(
      "{table.cells[index].text}:{facing.scope.name}{if facing.is_guess { "?" } else { "" }}"
    )
  }

  (words + attributes.check(table.cells).map(problem => "[{problem.kind.name}]")).join(" ")
}

test "scope and ARIA roles are taken at their word" {
  expect scopes("<th scope=ROW>a<th scope=colgroup>b<td role=rowheader>c<tr><th scope=col>d<td>1")
    == "a:row b:colgroup c:row d:col"
  expect scopes("<td role=columnheader scope=colgroup>a<td role=rowheader scope=rowgroup>b")
    == "a:colgroup b:rowgroup"
}

test "a scope that can't be used is reported" {
  expect scopes("<th scope=column>a<tr><td scope=row>b")
    == "a:col? [invalid_scope] [data_cell_scope]"
}

test "a header beside data heads its row, and one in a row of headers heads its column" {
  expect scopes("<th>a<th>b<tr><th>c<td>1") == "a:col? b:col? c:row?"
  expect scopes("<th>a<td>1<th>b<td>2") == "a:row? b:row?"
  expect scopes("<thead><th>a<td>1") == "a:col?"
}

test "a corner or a spacer isn't data" {
  expect scopes("<td>x<th>a<td><tr><td>&nbsp;<th>b<tr><th>c<td>1") == "a:col? b:col? c:row?"
}

test "a row whose data is blank, merged or missing doesn't head the rows below" {
  expect scopes("<th>a<th>b<tr><th>c<td><tr><th>d<td rowspan=2>1<tr><th>e<tr><th>f<tr><th>g<td>2")
    == "a:col? b:col? c:row? d:row? e:row? f:row? g:row?"
}

test "headers with no data below them head their row" {
  expect scopes("<th>a<th>b<tr><td>1<td>2<tr><th>sum<th>3") == "a:col? b:col? sum:row? 3:row?"
}

test "a banner is a title if it's the only one and comes first, and otherwise heads a section" {
  expect scopes("<th colspan=2>a<tr><td>1<td>2") == "a:col?"
  expect scopes("<th colspan=2>a<tr><td>1<td>2<tr><th colspan=2>b<tr><td>3<td>4")
    == "a:rowgroup? b:rowgroup?"
}
