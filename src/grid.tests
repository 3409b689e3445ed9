import server/scenarios
import ./checks/placement { flaws, messages }
import ./main { reported, run_on }
import ./samples { lay_out }
import ./wording

fn addresses(html: Str) -> Text {
  lay_out(html).cells.map(cell => "{cell.text} {wording.address_of(cell)}").join(", ")
}

test "the head is first and the foot is last, wherever they're written" {
  expect addresses("<tfoot><td>f<tbody><tbody><td>b<thead><td>h<thead><td>i")
    == "h R1 C1, b R2 C1, i R3 C1, f R4 C1"
}

test "a rowspan stays in its row group" {
  html = "<thead><td rowspan=3>a<td>b<tr><td>c<tbody><td rowspan=0>d<td>e<tr><tr><td>f"
  expect addresses(html) == "a R1-2 C1, b R1 C2, c R2 C2, d R3-5 C1, e R3 C2, f R5 C2"
  expect messages(html) == ["rowspan=\"3\" runs past the end of its row group, so it counts as 2"]
}

test "a rowspan of 0 stops before a foot that's written first" with scenarios {
  html = """
    <table>
    <tfoot><tr><th scope=row>Total<td>9
    <tbody><tr><th scope=row rowspan=0>York<td>4
    <tr><td>5
    <thead><tr><th>Town<th>Fare
    </table>

    """
  expected = """
    Page -

    Table 1 at line 1: 4 rows, 2 columns
      R1 C1 "Town" (column header)
      R1 C2 "Fare" (column header)
      R2-3 C1 "York" (row header) | column: "Town" (guess)
      R2 C2 "4" | row: "York" (scope) | column: "Fare" (guess)
      R3 C2 "5" | row: "York" (scope) | column: "Fare" (guess)
      R4 C1 "Total" (row header) | column: "Town" (guess)
      R4 C2 "9" | row: "Total" (scope) | column: "Fare" (guess)

    Problems: none
    """
  expect run_on(html) == reported(expected, exit_code: 0)
}

test "an absurd span earns a warning, and the other rows are untouched" {
  html = "<td colspan=99999999999999999999>a<td rowspan=70000>b<tr><td colspan=x>c<td>d"
  expect addresses(html) == "a R1 C1-1000, b R1-2 C1001, c R2 C1, d R2 C2"
  expect messages(html) == [
    "colspan=\"99999999999999999999\" is absurdly large, so it counts as 1000",
    "rowspan=\"70000\" is absurdly large, so it counts as 2",
    "colspan=\"x\" isn't a valid span, so it counts as 1",
  ]
}

test "column groups take their width from their columns, or else from their span" {
  laid_out = lay_out("<col><colgroup span=2><colgroup span=9><col span=2><col><tr><td>")
  expect laid_out.column_groups == [Extent { start: 1, end: 3 }, Extent { start: 3, end: 6 }]
  expect flaws("<colgroup span=5000>").map(problem => problem.kind) == [:absurd_span]
}
