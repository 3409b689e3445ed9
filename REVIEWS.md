# Reviews

## 2027-01-06, at 7d7fbf6
There are three bugs, all on uncommon markup. Each input below was given to `tmp/main -`. What's said of browsers comes from the standards, since none was run.

### What I tried
- About 110 pages by hand: hidden content in cells, odd styles, SVG, misnested tags, ids with odd spaces, hidden columns and row groups, ARIA indexes, encodings, pages cut short, and text that looks like a mail header.
- 6,000 random pages with nothing hidden. The reports are the same as those of the build before the last ticket.
- 10,000 random pages with hidden parts, 15,000 of broken markup, and every named character reference. None panicked or was refused.
- 15 shapes of large page, each at two sizes, and time grew in line with size. An 8 MB table of 500,000 cells took 12 s, a 39 MB one 44 s, and a page with an 80 MB image 1 s.
- A folder, a missing file, a link, a name that isn't UTF-8, the same page twice, a full disk, and the report piped back in. All were handled well.

### Bugs, worst first
**1. A hidden `<tbody>` between rows that have no `<tbody>` moves the cells that are shown.**

    <table><tr><th>Town<th>Fare<tr><th rowspan=2>York<td>1</tr><tbody hidden><tr><td>x</tbody><tr><td>2</table>

- Right: `R3 C2 "2" | row: "York" (guess) | column: "Fare" (guess)`, as it is without that `<tbody>`. NOTES.md says that a table is laid out "as if its hidden parts weren't written", and so did the ticket that asked for it. See rule 8 too.
- Got: `R3 C1 "2" | column: "Town" (guess)`, a `long-span` warning, and exit code 0.
- A section's header is lost in the same way. Here "Pear" and "2" get "Fruit" only if the `<tbody>` is taken out:

      <table><tr><th>Item<th>Cost<tr><th colspan=2>Fruit<tr><td>Fig<td>1</tr><tbody hidden><tr><td>x</tbody><tr><td>Pear<td>2</table>

- A browser does end the row group there, so the owner may prefer to change the rule.

**2. `display:none` is missed after an unquoted `url()` that holds `/*`.**

    <table><tr><th>Name<th>Age<tr><td style="background:url(a/*/b.png);display:none">id<td>Ann<td>7</table>

- Right: "id" is hidden, "Ann" is under "Name", "7" is under "Age", and the exit code is 0, as with `url(a/b.png)`. The last `display` is `none`, and in CSS no comment begins inside a `url()`.
- Got: "id" under "Name", "Ann" under "Age", an `orphan` error for "7", and exit code 1. With that style on the span, `12<span>x</span>50` reads "12x50", against rule 12.

**3. A `<meta>` after `<body>` is ignored if its `content` has a line break.** Save this as Windows-1251:

    <body><meta http-equiv=Content-Type content="text/html;
    charset=windows-1251"><table><tr><th>Имя<tr><td>да</table>

- Right: `R2 C1 "да" | column: "Имя" (guess)`, as it is with a space for the break, or with no `<body>`. NOTES.md says that such a page goes by its `<meta>`.
- Got: `R2 C1 "äà" | column: "Èìÿ" (guess)`, and "Problems: none".

### For the owner to decide
These follow README.md or NOTES.md, but could mislead a tester. The likeliest to matter come first.

1. **Data that's only a hidden icon passes.** `<tr><th>Name<th>Done<tr><td>Ann<td><i aria-hidden=true>check</i>` gets "Problems: none". Others see a tick, and a listener hears nothing. Should it get a note?
2. **Such a cell can also turn a row header into a column header.** In `<tr><th>Paid<td><i aria-hidden=true>check</i><tr><th>Total<td>5`, "Paid" becomes the column header of "Total", with no problem. With "check" shown, it heads its row.
3. **A hidden `<col>` still takes up a column,** so a group header reaches too far. Here "n" is put under "2023", with only the `hidden-cells` note:

       <table><colgroup></colgroup><colgroup><col><col style="display:none"><col></colgroup><colgroup></colgroup><tr><td><th scope=colgroup colspan=2>2023<th scope=col rowspan=2>Notes<tr><td><th>Q1<th hidden>Q2<th>Q3<tr><th>r<td>1<td hidden>2<td>3<td>n</table>

4. **`aria-colindex` on a row is ignored,** though ARIA allows it there. Under headers A, B and C, the two cells of `<div role=row aria-colindex=2>` get A and B, not B and C. There's only an `unused-header` note, and README.md's limits don't mention it.
5. **`aria-rowindex` is ignored,** so a grid that writes its pinned columns as separate rows loses its row headers, with only an `unused-header` note.
6. **An `aria-hidden` corner shifts every column header.** In `<tr><td aria-hidden=true><th>Mon<th>Tue<tr><th>Ann<td>1<td>2`, "1" is under "Tue". The warning is about "2", and the exit code is 0.
7. **Some headers pass with nothing to hear.** Each of these, alone in a `<th>`, gets "Problems: none":
   - `<input type=hidden title="sort key">` is announced as "sort key". With no title, the header is blank.
   - `<span style="visibility:hidden">sort</span>` is announced as "sort".
   - `<table><tr><td></table>` is announced as "[table 2]".
8. **`display:none!important;display:table-cell` counts as shown.** A browser hides that cell, so the report puts its neighbors under the wrong headers.
9. **Misnested tags can reveal hidden text, or lose rows.** A header of `<p><a hidden href=x><div>sort</div></a></p>` passes as "sort", which a browser hides. In an ARIA grid that's inside a `<span>`, a stray `</span>` in a cell drops all later rows, with only `unclosed-table` and exit code 0.
10. **Some tables go unchecked with no problem:** one in an `<iframe srcdoc>`, and one after a `<!--` that a later comment closes. A JSON file also passes, with "It has no tables."
11. **The open question in NOTES.md can fail a page.** `<th abbr=Status><i aria-hidden=true>*</i>` leaves its column with `orphan` errors, though the ticket says that `abbr` still counts.

## 2027-01-06, second review, at 1f92533
There are six more bugs. The first loses the reports of good pages, and the rest need uncommon markup. The code is the same as in the review above, so its bugs still stand. Inputs were given to `tmp/main -` unless a command is shown, and no browser was run.

### What I tried
- Runs of several pages in which Python is slow, stopped or killed. Also 800 pages in one run (memory stayed at 22 MB), 12 runs at once, `-` twice, a slow pipe, a link to the program, an empty environment, and stray Python modules in the working folder.
- About 80 pages by hand: the guesses on everyday tables, sections and subtotals, named headers, ids, fallback roles, references in attributes, a document inside a cell, and where a `<meta>` may be.
- 23 shapes of large page, each at two sizes, such as many tables with ids, 40,000 columns or groups, and huge styles, scripts and `headers` lists. Time grew in line with size.

### Bugs, worst first
**1. One page that Python can't finish takes the later pages with it.**

    python3 -c "print('<p>&#' + '1' * 12000000 + ';<table><tr><th>A<tr><td>1</table>', end='')" > slow.html
    echo '<table><tr><th>A<tr><td>1</table>' > ok.html
    tmp/main ok.html slow.html ok.html examples/trains.html

- Right: only slow.html is "not checked", and the others get their reports, in about two minutes in all. NOTES.md gives the two minutes to each page, and the pages after a missing file are checked.
- Got: the first ok.html is reported. Each of the other three gets "Python's HTML parser didn't finish", at 120, 240 and 360 seconds, though the last two take under a second alone.
- That page is hostile, and I found no ordinary one that's so slow.
- The later pages are lost too if Python dies, as it might when memory runs out. I sent it SIGKILL during the second of three pages. The program panicked with exit code 101, not 2, didn't name the page, and never checked the third.

**2. A role is missed if an unknown word comes before it.**

    <div role=table><div role=row><div role=columnheader>A</div><div role=columnheader>B</div></div><div role=row><div role="datacell cell">1</div><div role=cell>2</div></div></div>

- Right: "1" is under "A", and "2" is under "B". In ARIA, an element's role is the first word that's a real role, and no browser knows `datacell`. Neither README.md nor NOTES.md gives this as a limit.
- Got: "1" is left out, and "2" is under "A", with only an `unused-header` note and exit code 0.
- A whole table is lost in the same way. `<div role="datagrid grid"><div role=row><div role=cell>1</div></div></div>` gets "It has no tables." and exit code 0, where `no-headers` is due.

**3. A `<template>`'s own id doesn't count in the page.**

    <template id=name></template><table><tr><th id=name>Name<tr><td headers=name>Ann</table>

- Right: a `shadowed-id` error and exit code 1, as with `<script id=name></script>`. NOTES.md asks for that if "an earlier element of the page has that id too". It only skips what's *in* a template.
- Got: "Problems: none", and exit code 0. With no id on the `<th>`, the report says that "nothing has that id".

**4. A bare `&` in an attribute can garble a header.**

    <table><tr><th abbr="Country&region">C<th><img alt="Terms&notes"><tr><td>1<td>2</table>

- Right: "Country&region" and "Terms&notes". In an attribute, HTML doesn't decode a name that has no `;` if a letter follows it. README.md only makes an exception for `&copy=1`.
- Got: "Country®ion" and "Terms¬es". Also, `headers="name&amp;region"` doesn't find `id="name&region"`, which gives two false errors.

**5. The page's `<meta>` is passed over in two more cases.** They're akin to bug 3 above. Put `<table><tr><th>Имя<tr><td>да</table>` after each of these, and save it as Windows-1251:

    <head><meta http-equiv=Content-Type content="text/html;
    charset=windows-1251"></head><body><meta charset=utf-8>

    <script src="a.js"/><body><meta charset="windows-1251">

- Right: "Имя" and "да". The first gets that with a space for its line break, since the earlier `<meta>` wins. The second gets it with `></script>` for `/>`, and NOTES.md says that `<script/>` is closed.
- Got: "���" and "��" for the first, and "Èìÿ" and "äà" for the second, both with "Problems: none".

**6. A stray `</div>` splits a word in a `<td>`.**

    <table><tr><th>A<tr><td>12</div>50</table>

- Right: "1250". NOTES.md says, of both kinds of table, that such an end tag is ignored, apart from `</p>` and `</br>`. An ARIA cell does ignore a stray `</section>`.
- Got: "12 50".

### For the owner to decide
These follow README.md or NOTES.md, but could mislead a tester. The likeliest to matter come first.

1. **A subtotal row in bold `<th>` cells replaces the column headers.** In `<thead><tr><th>Item<th>Cost<tbody><tr><td>Fig<td>2<tr><th>Subtotal<th>2<tr><td>Pea<td>3`, "Pea" gets only "Subtotal", and "3" gets only "2", with "Problems: none". Should a guess that replaces a header with other words get a note?
2. **A blank `<td>` at the end of a second header row turns that row sideways.** In `<tr><th colspan=4>Hours<tr><th>Name<th>Mon<th>Tue<td><tr><th>Ann<td>1<td>2<td>Edit`, "Mon" and "Tue" become row headers of the blank cell. No data gets them, and it's "Problems: none".
3. **Swapped `headers` pass.** In `<tr><td><th id=m scope=col>Mon<th id=t scope=col>Tue<tr><th id=a scope=row>Ann<td headers="a t">1<td headers="a m">2`, each cell names the other's column. They're listed as `other`, with "Problems: none". Should naming the `scope=col` header of another column get a note?
4. **More headers pass with nothing useful to hear.** A `<th>` that holds only an icon font's character (`&#xf0dc;`), an unlabeled checkbox, or `<svg><desc>Created with Sketch.</desc></svg>` gets no problem. Nor does one that holds only a pasted document's `<title>`, if any `<svg>` comes earlier in the page. With no `<svg>`, its column gets `orphan`.
5. **One spare cell turns off `weak-context`.** `<tr><th colspan=2>Prices<tr><td>a<td>1<td>` gets "Problems: none", since the title no longer spans every column.
6. **Data can go unchecked with no warning.** If a grid's header row is in `<div>` elements and its other rows are in a layout `<table>`, there's no `empty-table`, only `unused-header`. An ARIA row whose text is in no cell is dropped with "Problems: none". So is a whole `<frameset>` page, which "has no tables".
7. **A guess can cut a stated scope short.** In one `<tbody>`, a `<th colspan=2>Citrus` in a row of its own ends the reach of `<th scope=rowgroup colspan=2>Fruit`, so the rows below lose "Fruit". NOTES.md has that rule, but also says that a guess doesn't replace a header that has a scope.
8. **Long headers can't be told apart.** Two that differ only after 80 characters, as in a census table, print the same, so the tester can't see which one a cell got.
9. **Some text isn't what a listener hears.** `<img alt=UK><noscript><img alt=UK></noscript>` reads "UK UK". A `<select>` reads all of its options, a closed `<dialog>` is read out, and `<input type=submit value=Buy>` is just "[input]".
