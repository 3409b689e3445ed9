# Reviews

## 2027-01-06, at 7d7fbf6
There are three bugs, all on uncommon markup. Each input below was given to `tmp/main -`. What's said of browsers comes from the standards, since none was run.

### What I tried
- About 110 pages by hand: hidden content in cells, odd styles, SVG, misnested tags, ids with odd spaces, hidden columns and row groups, ARIA indexes, encodings, pages cut short, and text that looks like a mail header.
- 6,000 random pages with nothing hidden. The reports are the same as those of the build before the last ticket.
- 10,000 random pages with hidden parts, 15,000 of broken markup, and every named character reference. None panicked or was refused.
- 15 shapes of large page, each at two sizes, and time grew in line with size. An 8 MB table of 500,000 cells took 12 s, a 39 MB one 44 s, and a page with an 80 MB image 1 s.
- A folder, a missing file, a link, a name that isn't UTF-8, the same page twice, a full disk, and the report piped back in. All were handled well.

### Bugs, worst first
**1. A hidden `<tbody>` between rows that have no `<tbody>` moves the cells that are shown.**

    <table><tr><th>Town<th>Fare<tr><th rowspan=2>York<td>1</tr><tbody hidden><tr><td>x</tbody><tr><td>2</table>

- Right: `R3 C2 "2" | row: "York" (guess) | column: "Fare" (guess)`, as it is without that `<tbody>`. NOTES.md says that a table is laid out "as if its hidden parts weren't written", and so did the ticket that asked for it. See rule 8 too.
- Got: `R3 C1 "2" | column: "Town" (guess)`, a `long-span` warning, and exit code 0.
- A section's header is lost in the same way. Here "Pear" and "2" get "Fruit" only if the `<tbody>` is taken out:

      <table><tr><th>Item<th>Cost<tr><th colspan=2>Fruit<tr><td>Fig<td>1</tr><tbody hidden><tr><td>x</tbody><tr><td>Pear<td>2</table>

- A browser does end the row group there, so the owner may prefer to change the rule.

**2. `display:none` is missed after an unquoted `url()` that holds `/*`.**

    <table><tr><th>Name<th>Age<tr><td style="background:url(a/*/b.png);display:none">id<td>Ann<td>7</table>

- Right: "id" is hidden, "Ann" is under "Name", "7" is under "Age", and the exit code is 0, as with `url(a/b.png)`. The last `display` is `none`, and in CSS no comment begins inside a `url()`.
- Got: "id" under "Name", "Ann" under "Age", an `orphan` error for "7", and exit code 1. With that style on the span, `12<span>x</span>50` reads "12x50", against rule 12.

**3. A `<meta>` after `<body>` is ignored if its `content` has a line break.** Save this as Windows-1251:

    <body><meta http-equiv=Content-Type content="text/html;
    charset=windows-1251"><table><tr><th>Имя<tr><td>да</table>

- Right: `R2 C1 "да" | column: "Имя" (guess)`, as it is with a space for the break, or with no `<body>`. NOTES.md says that such a page goes by its `<meta>`.
- Got: `R2 C1 "äà" | column: "Èìÿ" (guess)`, and "Problems: none".

### For the owner to decide
These follow README.md or NOTES.md, but could mislead a tester. The likeliest to matter come first.

1. **Data that's only a hidden icon passes.** `<tr><th>Name<th>Done<tr><td>Ann<td><i aria-hidden=true>check</i>` gets "Problems: none". Others see a tick, and a listener hears nothing. Should it get a note?
2. **Such a cell can also turn a row header into a column header.** In `<tr><th>Paid<td><i aria-hidden=true>check</i><tr><th>Total<td>5`, "Paid" becomes the column header of "Total", with no problem. With "check" shown, it heads its row.
3. **A hidden `<col>` still takes up a column,** so a group header reaches too far. Here "n" is put under "2023", with only the `hidden-cells` note:

       <table><colgroup></colgroup><colgroup><col><col style="display:none"><col></colgroup><colgroup></colgroup><tr><td><th scope=colgroup colspan=2>2023<th scope=col rowspan=2>Notes<tr><td><th>Q1<th hidden>Q2<th>Q3<tr><th>r<td>1<td hidden>2<td>3<td>n</table>

4. **`aria-colindex` on a row is ignored,** though ARIA allows it there. Under headers A, B and C, the two cells of `<div role=row aria-colindex=2>` get A and B, not B and C. There's only an `unused-header` note, and README.md's limits don't mention it.
5. **`aria-rowindex` is ignored,** so a grid that writes its pinned columns as separate rows loses its row headers, with only an `unused-header` note.
6. **An `aria-hidden` corner shifts every column header.** In `<tr><td aria-hidden=true><th>Mon<th>Tue<tr><th>Ann<td>1<td>2`, "1" is under "Tue". The warning is about "2", and the exit code is 0.
7. **Some headers pass with nothing to hear.** Each of these, alone in a `<th>`, gets "Problems: none":
   - `<input type=hidden title="sort key">` is announced as "sort key". With no title, the header is blank.
   - `<span style="visibility:hidden">sort</span>` is announced as "sort".
   - `<table><tr><td></table>` is announced as "[table 2]".
8. **`display:none!important;display:table-cell` counts as shown.** A browser hides that cell, so the report puts its neighbors under the wrong headers.
9. **Misnested tags can reveal hidden text, or lose rows.** A header of `<p><a hidden href=x><div>sort</div></a></p>` passes as "sort", which a browser hides. In an ARIA grid that's inside a `<span>`, a stray `</span>` in a cell drops all later rows, with only `unclosed-table` and exit code 0.
10. **Some tables go unchecked with no problem:** one in an `<iframe srcdoc>`, and one after a `<!--` that a later comment closes. A JSON file also passes, with "It has no tables."
11. **The open question in NOTES.md can fail a page.** `<th abbr=Status><i aria-hidden=true>*</i>` leaves its column with `orphan` errors, though the ticket says that `abbr` still counts.
