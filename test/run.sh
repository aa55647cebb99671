#!/bin/sh
# Tries the built program, $PROGRAM, on real files. It runs in an empty folder.
set -eu

printf 'AAbbCCdd' > show.raw
echo 'move 0 1 to end' | "$PROGRAM" show.raw - --rate 1 --channels 1 --bits 16 > report
grep -qx 'blocks written: 1 of 1' report
[ "$(cat show.raw)" = bbCCddAA ]
