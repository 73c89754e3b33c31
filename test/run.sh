#!/bin/sh
# Dictates to the built program, $PROGRAM, through a pipe. It runs in an empty folder.
set -eu

mkdir project
printf 'one\r\ntwo\r\nthree' > project/a.txt
chmod 750 project/a.txt

"$PROGRAM" listen project > replies <<'END'
partial open a dot txt then delete line one
final open a dot txt then move line one to the end
partial delete line two
END

printf 'two\r\nthree\r\none' | cmp - project/a.txt
[ "$(stat -c %a project/a.txt)" = 750 ]
grep -qx 'kept utterance 1' replies
