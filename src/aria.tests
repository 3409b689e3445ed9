import random
import server/scenarios
import ./aria_table { grid, table_roles }
import ./drawn
import ./main { reported, run_on }
import ./samples { outline }

// These are ARIA's abstract roles, some that came after 1.2, and words that only look like roles.
const non_roles = "command composite input landmark range roletype section sectionhead select structure widget window comment image mark suggestion datagrid cells doc graphics x-doc-toc lin\u{212a}"

// These are WAI-ARIA 1.2's own categories, without the parts of a table.
const other_roles = """
  button checkbox link menuitem menuitemcheckbox menuitemradio option progressbar radio scrollbar
  searchbox separator slider spinbutton switch tab tabpanel textbox treeitem

  combobox listbox menu menubar radiogroup tablist tree

  application article blockquote caption code definition deletion directory document emphasis feed
  figure generic group heading img insertion list listitem math meter none note paragraph
  presentation strong subscript superscript term time toolbar tooltip

  banner complementary contentinfo form main navigation region search

  alert log marquee status timer

  alertdialog dialog
  """

test "an ARIA table and its parts are found after words that aren't roles" with scenarios {
  html = """
    <div role="datagrid grid">
    <div role="widget ROW"><div role="head columnheader">A</div><div role=columnheader>B</div></div>
    <div role=row><div role="button cell">x</div><div role="datacell cell">1</div><div role="cell rowheader">2</div></div>
    </div>

    """
  expected = """
    Page -

    Table 1 (ARIA grid) at line 1: 2 rows, 2 columns
      R1 C1 "A" (column header)
      R1 C2 "B" (column header)
      R2 C1 "1" | column: "A" (scope)
      R2 C2 "2" | column: "B" (scope)

    Problems: none
    """
  expect run_on(html) == reported(expected, exit_code: 0)
}

test "a <table>'s layout, header and control roles are found after words that aren't roles"
    with scenarios {
  html = """
    <table role="layout presentation"><tr><td>Menu</table>
    <table>
    <tr><th>Name<th>Paid
    <tr><td role="name rowheader">Ann<td><span role="toggle switch"></span>
    </table>

    """
  expected = """
    Page -

    Table 1 at line 1: marked as layout, so no headers are announced

    Table 2 at line 2: 2 rows, 2 columns
      R1 C1 "Name" (column header)
      R1 C2 "Paid" (column header)
      R2 C1 "Ann" (row header) | column: "Name" (guess)
      R2 C2 "[switch]" | row: "Ann" (scope) | column: "Paid" (guess)

    Problems: none
    """
  expect run_on(html) == reported(expected, exit_code: 0)
}

test "a role means the same after words that aren't roles, and before any others" (seed: u64) {
  var rng = random.new(seed)
  for table in drawn.both_kinds(seed, 3) {
    plain = "{table.html()}<table role=none><td><table><td><i role=switch></i></table></table>"
    var padded = ""
    for index, part in plain.split_text("role=").list() {
      if index == 0 {
        padded.add(part)
        continue
      }

      end = part.find_in(ascii_set(" >")) else panic("the tag is closed")
      before = rng.sample(non_roles.words().list(), rng.between(0, 3)).join(" ")
      after = rng.sample("{table_roles} {non_roles}".words().list(), rng.between(0, 2)).join(" ")
      padded.add("role='{before}\t{part[..end].upper_ascii()} {after}'{part[end..]}")
    }

    // With each tag on its own line, the padding moves none of them.
    expect samples.report_lines(padded.replace("<", "\n<"))
      == samples.report_lines(plain.replace("<", "\n<"))
  }
}

test "an element whose first real role is another is no table, and no part of one" {
  for role in "{other_roles} doc-toc DOC-x Graphics-symbol".words() {
    cells = "<i role='x {role} cell'>a</i><i role='{role} grid'></i><i role=cell>b</i>"
    expect (role, outline(grid("<div role=row>{cells}</div>"))) == (role, "tbody(b)")
  }
}
