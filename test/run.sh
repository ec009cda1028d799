#!/bin/sh
# Runs the built program, $PROGRAM, on the example and on a file that isn't there.
set -eu

"$PROGRAM" "$(dirname "$0")/../examples/chile.json" > out
grep -qxF '3 -> ambiguous: lagos, austral' out
grep -qxF 'new   4       12    6 of 8' out

code=0
"$PROGRAM" missing 2> err || code=$?
test "$code" = 2
grep -qF 'no such file or folder' err
