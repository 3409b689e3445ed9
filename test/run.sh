#!/bin/sh
# Tests the output and exit codes of the built program, $PROGRAM. It runs in an empty folder.
set -eu

# Runs a command, saves what it prints in the files out and err, and checks its exit code.
expect_exit() {
  expected_code=$1
  shift
  code=0
  "$@" > out 2> err || code=$?
  if [ "$code" != "$expected_code" ]; then
    echo "$*: expected exit code $expected_code, but got $code: $(cat err)"
    exit 1
  fi
}

expect_text() {
  grep -qF -- "$2" "$1" || { echo "expected '$2' in $1, but got: $(cat "$1")"; exit 1; }
}

echo '<table><tr><th>Item<tr><td>Pen</table>' > sound.html
expect_exit 0 "$PROGRAM" sound.html
expect_text out 'R2 C1 "Pen" | column: "Item" (guess)'
expect_text out 'Actual screen readers vary'

# In Shift JIS, the bytes 225 and 134 (in octal) are one character.
printf '<meta charset=Shift_JIS><table><td headers=gone>\225\134</table>' > broken.html
expect_exit 1 "$PROGRAM" sound.html - < broken.html
expect_text out '-:1:32: error: table 1: R1 C1 "表" names the header "gone"'

expect_exit 2 "$PROGRAM" missing
expect_text err 'no such file or folder'

gzip -c sound.html > packed.html
expect_exit 2 "$PROGRAM" packed.html
expect_text err "it's empty, or isn't HTML text"

expect_exit 0 "$PROGRAM" --help
expect_text out usage
