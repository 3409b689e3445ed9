#!/bin/sh
# Runs the built program, $PROGRAM, on a large page and on hostile ones. Each ends with a small table,
# which still has to be checked.
set -eu

repeat() { yes "$2" | head -n "$1"; }

# Reads a page from standard input, and expects this exit code, and this text in its report.
check() {
  { cat; echo '<table><tr><th>Last<tr><td>checked</table>'; } > page.html
  code=0
  "$PROGRAM" page.html > out || code=$?
  [ "$code" = "$1" ] || { echo "exit code $code, when looking for: $2"; exit 1; }
  for text in "$2" 'R2 C1 "checked" | column: "Last" (guess)'; do
    grep -qF -- "$text" out || { echo "the report lacks: $text"; exit 1; }
  done
}

{ echo '<table><tr><td><th>A<th>B<th>C'; repeat 25000 '<tr><th>r<td>1<td>2<td>3'; echo '</table>'; } |
  check 0 'R25001 C4 "3" | row: "r" (guess) | column: "C" (guess)'

{ echo '<table><tr>'; repeat 10000 '<th colspan=99999999>h'; echo '<tr><td>x</table>'; } |
  check 0 '2 rows, 10,000,000 columns'

{ echo '<table>'; repeat 3000 '<tr><th>r<td rowspan=99999999>x'; echo '</table>'; } |
  check 0 'R3000 C3001 "x" | row: "r" (guess)'

{ repeat 30000 '<table><td>'; repeat 30000 '</table>'; } |
  check 1 '[too-deep]'

{ echo '<table><tr><th abbr="'; repeat 50000 word; echo '">h'; repeat 20000 '<tr><td>1'; echo '</table>'; } |
  check 0 'R20001 C1 "1" | column: "word word'

{ echo '<table><tr hidden>'; seq -f '<th id=h%g>h' 20000; seq -f '<tr><td headers=h%g>x' 20000; echo '</table>'; } |
  check 1 'the report leaves out 20,000 hidden cells'

{ echo '<table><td style="display:none;'; repeat 50000 'a:b;/**/'; repeat 50000 '(['; echo '"></table>'; } |
  check 0 'the report leaves out 1 hidden cell'

{ repeat 30000 '<template shadowrootmode=open><table>'; repeat 30000 '</template>'; } |
  check 0 '0 errors, 30,000 warnings'

{ echo '<div role=grid><p role=row><b role=columnheader aria-colindex=100000>Z</b>'
  repeat 25000 '<p role=row><i role=cell aria-colindex=100000>1</i><b role=rowheader aria-colindex=1>r</b>'
  echo '</div>'; } |
  check 0 'R25001 C100000 "1" | row: "r" (scope) | column: "Z" (scope)'

{ echo '<div role=grid><div role=row>'; seq -f '<br role=cell aria-colindex=%g aria-colspan=1000>' 20000 -1 1; echo '</div></div>'; } |
  check 1 '19,999 errors'

{ repeat 30000 '<div role=grid>'; repeat 30000 '</div>'; } |
  check 0 '[too-deep]'

# None of these tags may search all the elements that are open.
{ echo '<li><p><button>'; repeat 50000 '<span>'; repeat 50000 '</b><li></li><div></div>'; } |
  check 0 'Problems: none'

{ echo '<table><tr><th>A<tr><td>12<b hidden>'; repeat 30000 '<div hidden>x<p>'; repeat 30000 '</i></div>'
  echo '</b>50</table>'; } |
  check 0 'R2 C1 "1250" | column: "A" (guess)'

# Each of these is one long tag, which mustn't be read again from every "<" inside it.
{ repeat 100000 '</a b=">"'; echo '>'; } |
  check 0 'Problems: none'

{ echo '<table><tr><th>A<tr><td>1</table>'; repeat 100000 'x <y'; } > unclosed.html
code=0
"$PROGRAM" unclosed.html > out || code=$?
[ "$code" = 1 ]
grep -qF 'R2 C1 "1" | column: "A" (guess)' out
grep -qF 'unclosed.html:2:3: error: this is never closed' out
