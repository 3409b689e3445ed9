#!/bin/sh
# Kills Python in the middle of a page. The built program, $PROGRAM, has to check the other pages.
set -eu

command -v pgrep > /dev/null || { echo "it needs pgrep, to find Python" > "$SKIP_FILE"; exit 0; }

echo '<table><tr><th>A<tr><td>1</table>' > ok.html
{ printf '<p>&#'; head -c 12000000 /dev/zero | tr '\0' 1; echo ';'; } > slow.html
"$PROGRAM" ok.html ok.html > expected

"$PROGRAM" ok.html slow.html ok.html > out 2> err &
program=$!

# Python is the program's grandchild. Once it has computed for a second, it's on the slow page.
is_python_busy() {
  launcher=$(pgrep -P "$program") && python=$(pgrep -P "$launcher") &&
    ps -o time= -p "$python" | cut -d. -f1 | grep -q '[1-9]'
}

until is_python_busy; do
  kill -0 "$program"
  sleep 0.1
done
kill -9 "$python"

code=0
wait "$program" || code=$?
[ "$code" = 2 ] || { echo "expected exit code 2, but got $code: $(cat err)"; exit 1; }
diff expected out
[ "$(grep '^table-headers:' err)" = "table-headers: slow.html: Python's HTML parser didn't finish" ]
