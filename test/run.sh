#!/bin/sh
# Tests the output and exit codes of the built program, $PROGRAM. It runs in an empty folder.
set -eu
. "$(dirname "$0")/helpers.sh"

printf 'layers: ground\ntransect A: 3 points\n1 ground: Poa, Carex\n2 ground: Poa\n3 skipped\n' > in
cat > expected <<END
Transect A: 2 points surveyed (including 0 empty), 1 skipped
Layer   Species  Hits   Cover
ground  Poa         2  100.0%
ground  Carex       1   50.0%
ground  (total)     3  150.0%
END
expect_exit 0 "$PROGRAM" in
diff expected out

if [ -w /dev/full ]; then
  expect_exit 3 sh -c '"$PROGRAM" in > /dev/full'
  expect_text err 'the report is incomplete'
fi

echo '1 ground: poa' >> in
expect_exit 1 "$PROGRAM" < in
expect_text err 'line 6: duplicate: "poa" in layer "ground" at point 1 was already noted on line 3'
[ ! -s out ]

expect_exit 2 "$PROGRAM" missing
expect_text err 'no such file or folder'

expect_exit 0 "$PROGRAM" --help
expect_text out usage
