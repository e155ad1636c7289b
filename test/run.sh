#!/bin/sh
# Tries the built program, $PROGRAM, in an empty folder.
set -e

printf 'The red cat\n' > tale
"$PROGRAM" tale < /dev/null > out
grep -q 'The red cat' out
