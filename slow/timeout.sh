#!/bin/sh
# Gives the built program, $PROGRAM, a page that takes Python over its two minutes. The other pages
# have to be checked, with no more waiting. Run it as: PROGRAM=$PWD/tmp/main slow/timeout.sh
set -eu

folder=$(mktemp -d)
trap 'rm -r "$folder"' EXIT
cd "$folder"

echo '<table><tr><th>A<tr><td>1</table>' > ok.html
{ printf '<p>&#'; head -c 12000000 /dev/zero | tr '\0' 1; printf ';'; cat ok.html; } > slow.html
"$PROGRAM" ok.html ok.html > expected

start=$(date +%s)
code=0
"$PROGRAM" ok.html slow.html ok.html > out 2> err || code=$?
seconds=$(($(date +%s) - start))

[ "$code" = 2 ] || { echo "expected exit code 2, but got $code: $(cat err)"; exit 1; }
[ "$seconds" -ge 120 ] && [ "$seconds" -le 124 ] || { echo "it took $seconds seconds"; exit 1; }
diff expected out
[ "$(grep '^table-headers:' err)" = "table-headers: slow.html: Python's HTML parser didn't finish" ]
