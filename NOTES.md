# Notes

## Rules that must always hold
They cover ARIA tables as well as `<table>` elements. What counts as hidden is under "Hiding".
1. A merged cell never shifts its neighbors under the wrong heading.
2. When the author has named a cell's headers, the cell gets those, and no guesses.
3. A nested table never borrows from the table around it, nor lends to it.
4. An absurd span earns a warning, and the rest of the page still gets checked.
5. Every cell that's left without context, and every broken reference, is pointed out, with the worst problems first.
6. Leaving out an optional end tag changes nothing in the report.
7. No report is made from a stream of tags that doesn't match the page.
8. Neither a hidden cell nor what's hidden inside a cell is ever announced as part of its table. A hidden cell never changes a shown cell's place, whether it's a header, or which way it faces.
9. No table that's lost to unclosed markup or a shadow root goes without a problem that says so.
10. An ARIA cell with a valid `aria-colindex` begins in that column, whatever spans or cells come before it.
11. An ARIA table that says the same as a `<table>` gets the same places and headers.
12. A page gets the same report whatever pages come before it in the run.
13. No data cell gets a guessed column header that replaced one with other words, unless its table has a `replaced-header` warning.

## Other rules
These are the rules that README.md doesn't give. They apply to both kinds of table, unless they say otherwise.

### Reading a page
- A page that's valid UTF-8 is read as that, unless it's in ISO-2022-JP and says so. Any other goes by its byte-order mark, then its `<meta>`, and otherwise is Windows-1252. Bytes that don't decode become U+FFFD. It's a known fault that some `<meta>` tags are passed over.
- In any attribute, a named reference with no `;` stays as written if an ASCII letter, a digit or `=` follows it, as in `Country&region` or `&copy=1`. Outside attributes it's decoded.
- What's in a `<template>` is skipped. It's a known fault that its own id is too.
- There are no tags inside a `<script>`, `<style>`, `<textarea>`, `<iframe>`, `<noembed>`, `<noframes>`, `<xmp>` or `<plaintext>`, or inside a `<title>` that comes before the page's first `<svg>`.
- `<script/>` is closed, as in XHTML, and so are `<iframe/>` and the others of that list, though a browser would skip all that follows, up to an end tag.
- A comment, a tag, a `<template>` or an element that holds no tags that's still open when the page ends hides the rest of it, as in a browser. The earliest gets an `unclosed-markup` error at its `<`, and the tables before it are reported. That includes a tag with an unclosed quote, a `<!` or `<?` with no `>`, and any `<plaintext>`, which has no end tag.
- Each table, of either kind, in a `<template>` that has `shadowrootmode`, with any value, gets a `shadow-table` warning, unless a plain `<template>` is around it too. It isn't numbered. It does count as found, so a NUL doesn't get its page refused.
- A page with that error or that warning, and no other tables, says "No tables were checked." in place of "It has no tables."

### Where an element ends
- An element ends at its end tag, when one around it ends, or where HTML lets its end tag be left out. A start tag ends an open `<p>`, `<li>`, `<dt>` or `<dd>` where it would in a browser, along with all that's open inside it.
- Void elements hold nothing. A `/>` only closes an element of SVG or MathML, or one that holds no tags.
- An end tag ends nothing if it matches nothing open, or would reach out of a `<table>`. A stray `</p>` or `</br>` still keeps words apart. It's a known fault that in a `<table>`, so does a stray `</div>`, or any other end tag that would part words if it matched.

### A cell's text
- A cell's text is its `aria-label`, or else its text with images' `alt`, or else the `aria-label` or `title` of something inside it. Form fields, media, images with no `alt` and nested tables appear in brackets. Failing all those, so does a data cell's first button, link or other control. A cell with none of these is blank.
- The words on the two sides of a block, a list or a `<select>` are kept apart.
- Quoted text is cut at 80 characters, and control characters are replaced.

### Finding tables
- Wherever a role counts, it's the first word of `role`, ignoring case, that's a role of WAI-ARIA 1.2 and isn't abstract, or that begins with `doc-` or `graphics-`. With no such word, there's no role.
- A `<table>` with `role="presentation"` or `role="none"` is listed, but its cells aren't. The tables inside it are checked.
- In a `<table>`, the only ARIA that counts is the header roles, the layout role, controls' roles, `aria-label` and `aria-hidden`. So a `<th role="cell">` is a header, and ARIA's spans and indexes mean nothing on a `<td>` or `<th>`.
- Either kind of table may hold either, 32 deep in all. Deeper ones get one warning, and aren't checked.
- `<table>` and its parts never make an ARIA table or a part of one.
- Both kinds are numbered together. An ARIA table's title gives its role and any `aria-label`.
- Roles belong to the innermost table, of either kind. A `<td>`, `<tr>` or other such tag belongs to the innermost `<table>`, and ends the ARIA tables that are open in that. With no `<table>` around it, it isn't even a wrapper.
- An ARIA table that lacks a required end tag of its own gets `unclosed-table`. Whether one is required goes by the element's name alone, so a `<p>` or an `<li>` never gets it.

### ARIA rows and cells
- The parts have the roles `rowgroup`, `row`, `cell`, `gridcell`, `columnheader` and `rowheader`. Any other element is only a wrapper. So is a part inside a cell, a row or group inside a row, and a group inside a group.
- A hidden cell that's in no row is counted as hidden, and doesn't get `misplaced-cell`.
- Groups stay in written order. Each run of rows outside any group makes one. Only a group that's shown ends a run, even if it's empty.
- Header roles count as scopes, and nothing is guessed. `scope` and `abbr` are ignored. `no-headers` advises roles, and no message calls an ARIA cell a `<td>`. `weak-reference` calls it "a data cell".

### ARIA spans and columns
- `aria-colspan` and `aria-rowspan` work as `colspan` and `rowspan` do, with the same limits and warnings, which name the attribute as written.
- On an ARIA cell, `colspan` and `rowspan` are ignored, and `headers` still wins. Each of the three gets an `html-only` warning, in that order.
- `aria-colindex` is read as a span's number is.
- For a cell with no index, the cell before it is the one written before it, and a column is free if no cell written earlier covers it.
- Cells are listed by row, then column, then written order. One that overlaps any listed before it gets one `overlap` error, which names a cell in the leftmost column where it does.
- Of two overlapping cells that begin in the same row or column, the one that's listed later counts as below or after the other, and so may be headed by it.

### Hiding
- An element is hidden if it has a `hidden` attribute, if its `aria-hidden` is `true`, ignoring case and surrounding spaces, or if the last `display` that's seen in its `style` is `none`, ignoring those, comments and `!important`. No comment begins inside a `url()`, quoted or not. It's a known fault that a `display` goes unseen after a quote in an unquoted url.
- That counts only for a cell, a row, a row group, a wrapper around an ARIA table's parts, and any element or table inside a cell or a caption. It doesn't count for a `<caption>` itself.
- A table that's hidden, or is inside something hidden, is numbered and checked, and its cells have their text, since tabs and dialogs get opened.
- A table is laid out and checked as if its hidden parts weren't written. A rowspan counts only the rows that are shown. A `<tr>` whose cells are all hidden is still a row, but hidden cells with no `<tr>` make none. The exception is that in a `<table>`, a hidden row group ends a run of rows that have no group, as in a browser.
- A hidden element and all that it holds add nothing to the text around them: no words, label, title, brackets or space. `aria-hidden="false"` inside it brings nothing back.
- A hidden element ends where any element does, and at the latest with its cell. If its start tag ends a `<p>` or an `<li>` that's shown, that one still keeps words apart, as its end tag would.
- A checked table with hidden cells gets one note, at its start tag, that counts them. A cell whose content is all hidden isn't one of those. It's blank, and keeps its place.
- The ids of hidden cells and content count in the page. Naming a hidden cell of the same table is a broken reference, which says that it's hidden. If a shown cell of that table has the id too, that cell is the header, with an error if the hidden one comes first.

### The grid
- The first `<thead>` is at the top and every `<tfoot>` is at the bottom, wherever they're written.
- The cells after an absurd colspan begin 1,000 columns on, as in a browser. They then have no column header, which is better than the wrong one.
- A colspan that's more than the number of columns in which cells begin is kept, with a warning.
- Cells that overlap both keep their size.
- Bare `<col>` tags make no column group, though a browser puts a `<colgroup>` around them. A group header over them gets a note.

### Guessing a `<th>` with no valid scope
The first rule that fits applies.
1. In a `<thead>`, it heads its column.
2. If it's wide and has a row to itself, it heads the section below, as a row group header. But if the only such header is in the first row, it's a title, and heads its columns.
3. If data shares its rows, it heads them. A `<td>` isn't data if it's blank and in the first row, or if it's blank or in the top left corner and a header follows it in its row.
4. In the first row, it heads its column.
5. If it's alone in its row of a wider table, or there's no data below it, it heads its row.
6. Otherwise it heads its column.

### Headers from position and scope
- A column header heads the cells below it, and a row header those after it. Headers get headers too. The outermost is listed first.
- A later header replaces an earlier one that reaches the same columns or rows, if another cell is between them. A guess doesn't replace a header that has a scope, and a group header and a plain one don't replace each other.
- A group header reaches the end of its `<colgroup>` or row group, or the next group header that's as far out.
- A group header heads the later cells of its group that are as far out as itself. So a row group header heads the cells below it in its own column, and a column group header those after it in its own row.
- `role="columnheader"` and `role="rowheader"` count as scopes, even on a `<td>`.
- A blank header isn't announced, but still replaces others. A `<th>` with `abbr` is announced by that, unless it's blank without it, as when it's empty or holds only something hidden.
- The limit of 50 is on these headers, and not on named ones. A table gets `too-many-headers` once.

### Named headers
- An id is looked up in the cell's own table, where the first cell in reading order counts. If an earlier element of the page, other than a `<template>`, has that id too, the header is still shown, with an error, since a browser would find the other.
- If every name in `headers` is broken, the cell gets no headers, and is reported as an orphan. A guess would hide the author's mistake.
- A named `<td>` is announced, with a warning. A named header doesn't bring its own headers with it.

### Problems
- A blank cell or a header is never an orphan. A table with no headers at all gets one error, and not one for each cell.
- A data cell with text and headers has weak context if each of its headers, named or not, either is announced as just `[image]`, or spans all of the table's columns while the cell doesn't. The table gets one warning, at the first such cell in the report's order.
- A table gets one `replaced-header` warning, at the first `<th>` in the report's order that's guessed to be a column header, replaces a header that's announced by different words, and is a guessed header of some data cell, blank or not. Words are compared whole and exactly. The older header doesn't count if it's blank, or if another had already replaced it.
- A blank column header in the first column is taken for a corner, and isn't reported.
