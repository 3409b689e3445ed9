# Notes

## Open questions about the spec
- **Does `headers=""` name a cell's headers?** It's taken to name none, so position and scope still apply. The HTML standard would leave such a cell with no headers.
- **What if every name in `headers` is broken?** The cell gets no headers, and is reported as an orphan. A guess would hide the author's mistake.
- **How wide is a cell with an absurd colspan?** It's 1,000 columns wide, as in a browser. Its neighbors then have no column header, which is better than the wrong one.

## Rules that must always hold
1. A merged cell never shifts its neighbors under the wrong heading.
2. When the author has named a cell's headers, the cell gets those, and no guesses.
3. A nested table never borrows from the table around it, nor lends to it.
4. An absurd span earns a warning, and the rest of the page still gets checked.
5. Every cell that's left without context, and every broken reference, is pointed out, with the worst problems first.
6. Leaving out an optional end tag changes nothing in the report.
7. No report is made from a stream of tags that doesn't match the page.
