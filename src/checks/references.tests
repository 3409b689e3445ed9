import server/scenarios
import ../main { reported, run_on }
import ../samples

fn faults(html: Str) -> List<Text> {
  samples.problems_in(html, [
    :broken_reference,
    :shadowed_id,
    :duplicate_id,
    :weak_reference,
    :empty_reference,
  ])
}

test "sound references pass" {
  expect faults("<table><th id=a>A<td headers='a a'>x").is_empty()
}

test "each broken reference is reported once, with the reason" {
  expect faults("<p id=p><table><td id=me headers='gone p me gone'>x") == [
    `broken_reference: R1 C1 "x" names the header "gone", but nothing has that id`,
    `broken_reference: R1 C1 "x" names the header "p", but the element with that id, at 1:1, isn't a cell of this table`,
    `broken_reference: R1 C1 "x" names the header "me", but that's its own id`,
  ]
}

test "a reference into or out of a nested table is broken" {
  expect faults("<table><th id=out>O<td headers=in><table><th id=in>I<td headers=out>x")
      .map(fault => fault.ends_with("isn't a cell of this table"))
    == [true, true]
}

test "an id that's used twice is reported" {
  expect faults("<p id=a><table><th id=a>A<th id=a>B<td headers=a>x<td headers=a>y") == [
    `shadowed_id: R1 C1 "A" is named as the header "a", but a browser finds the element with that id at 1:1 first`,
    `duplicate_id: R1 C2 "B" is named as the header "a", but another cell of this table has that id, and is used`,
  ]
}

test "a named header that's blank or isn't a header is reported, as is an empty attribute" {
  expect faults("<table><th id=a><td id=b headers>B<td headers='a b'>x") == [
    `weak_reference: R1 C1 "" is named as the header "a", but it has nothing to announce`,
    `weak_reference: R1 C2 "B" is named as the header "b", but it's a <td>, which some screen readers skip`,
    `empty_reference: R1 C2 "B" has an empty headers attribute, so its position is used`,
  ]
}

test "a named header is announced even if its id is shadowed, or it's a <td>" with scenarios {
  html = """
    <p id=a>
    <table>
    <tr><th id=a>A
    <th id=a>B
    <th id=c>C
    <tr><td id=d headers="a c">1
    <td>2
    <td headers="c d">3
    </table>

    """
  expected = """
    Page -

    Table 1 at line 2: 2 rows, 3 columns
      R1 C1 "A" (column header)
      R1 C2 "B" (column header)
      R1 C3 "C" (column header)
      R2 C1 "1" | column: "A" (named) | other: "C" (named)
      R2 C2 "2" | column: "B" (guess)
      R2 C3 "3" | row: "1" (named) | column: "C" (named)

    Problems: 1 error, 2 warnings, 1 note
      -:3:5: error: table 1: R1 C1 "A" is named as the header "a", but a browser finds the element with that id at 1:1 first [shadowed-id]
      -:4:1: warning: table 1: R1 C2 "B" is named as the header "a", but another cell of this table has that id, and is used [duplicate-id]
      -:6:5: warning: table 1: R2 C1 "1" is named as the header "d", but it's a <td>, which some screen readers skip [weak-reference]
      -:7:1: note: table 1: R2 C2 "2" has no row header, though other cells do [no-row-header]
    """
  expect run_on(html) == reported(expected, exit_code: 1)
}

test "a hidden cell's id still counts in the page" {
  expect faults("<table><th id=a hidden>A<th id=a>B<td headers=a>x") == [
    `shadowed_id: R1 C1 "B" is named as the header "a", but a browser finds the element with that id at 1:8 first`,
  ]
  expect faults("<table><th id=a hidden></table><table><td headers=a>x") == [
    `broken_reference: R1 C1 "x" names the header "a", but the element with that id, at 1:8, isn't a cell of this table`,
  ]
  expect faults("<p id=a><table><tr hidden><th id=a><th id=a><tr><td headers=a>x") == [
    `broken_reference: R1 C1 "x" names the header "a", but the element with that id, at 1:27, is hidden`,
  ]
}
