#!/bin/sh
# Tries the built program, $PROGRAM, on real files. It runs in an empty folder.
set -eu

recut() { "$PROGRAM" --rate 1 --channels 1 --bits 16 "$@"; }

# Runs a command, saves what it prints in the files out and err, and checks its exit code.
expect_exit() {
  expected_code=$1
  shift
  code=0
  "$@" > out 2> err || code=$?
  if [ "$code" != "$expected_code" ]; then
    echo "$*: expected exit code $expected_code, but got $code: $(cat err)"
    exit 1
  fi
}

# The recording and the clips may be outside the current folder, and the edits may be piped.
mkdir shows clips work
printf 'AAbbCCdd' > shows/show.raw
printf '!!' > clips/ad.raw
cd work
printf 'move 0 1 to end\ninsert ad.raw at 2\n' | recut ../shows/show.raw - --clips ../clips > out
grep -qx 'blocks written: 1 of 1' out
[ "$(cat ../shows/show.raw)" = 'bb!!CCddAA' ]
[ "$(ls -A ../shows)" = show.raw ]

# A run that's given a link finds the spill file of the real recording.
echo 'cut 0 1' > edits
ln -s ../shows/show.raw link.raw
touch ../shows/show.raw.spill
expect_exit 3 recut link.raw edits
expect_exit 3 recut /dev/stdin edits --in-memory < link.raw
expect_exit 1 recut link.raw edits --resume
rm ../shows/show.raw.spill
expect_exit 0 recut link.raw edits
[ "$(cat ../shows/show.raw)" = '!!CCddAA' ]

# A recording with another hard link is refused, since its spill file could be anywhere.
ln ../shows/show.raw hard.raw
expect_exit 1 recut hard.raw edits
grep -q 'has other hard links' err
rm hard.raw

# So is one that another program has open for writing.
exec 3>> ../shows/show.raw
for option in --dry-run --in-memory --resume; do
  expect_exit 1 recut link.raw edits "$option"
  grep -q 'in use' err
done
exec 3>&-

# If the report can't be printed, nothing is changed.
if recut link.raw edits > /dev/full 2> err; then exit 1; fi
[ "$(cat ../shows/show.raw)" = '!!CCddAA' ]

# Only a regular file is a recording.
mkfifo pipe
for name in pipe missing ../shows /dev/null; do
  expect_exit 1 recut "$name" edits
  expect_exit 1 recut "$name" edits --dry-run
done

# Filling the holes of a sparse file counts as extra space.
truncate -s 4M sparse.raw
before=$(stat -c %b sparse.raw)
expect_exit 0 recut sparse.raw edits --in-memory
promised=$(sed -n 's/^extra disk space: \([0-9]*\) bytes$/\1/p' out)
[ $((($(stat -c %b sparse.raw) - before) * 512)) -le "$promised" ]
