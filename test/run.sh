#!/bin/sh
set -eu
# Tests the output and exit codes of the built program, $PROGRAM. It runs in an empty folder.

printf 'page,x0,top,x1,bottom,text\n1,0,0,24,10,Fire\n' > words.csv
test "$("$PROGRAM" words.csv)" = Fire

code=0
"$PROGRAM" missing.csv 2> err || code=$?
test "$code" = 2
grep -q 'no such file or folder' err
