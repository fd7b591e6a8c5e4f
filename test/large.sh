#!/bin/sh
# Runs a tally far larger than any real survey: one transect of 200,000 points and 50,000 species.
set -eu

awk 'BEGIN {
  print "layers: ground, shrub"
  print "transect Long: 200000 points"
  for (point = 1; point <= 200000; point++) {
    if (point % 4 == 0) print point, "skipped"
    else if (point % 4 == 1) print point, "empty"
    else print point, "ground: Poa, Carex sp. " int(point / 4)
  }
}' > in

"$PROGRAM" in > out
grep -qxF 'Transect Long: 150,000 points surveyed (including 50,000 empty), 50,000 skipped' out
grep -qx 'ground  *Poa  *100,000  *66\.7%' out
grep -qx 'ground  *(total)  *200,000  *133\.3%' out
[ "$(grep -c 'Carex sp\. [0-9]*  *2  *0\.0%$' out)" -eq 50000 ]

# A duplicate is found however far it is from the first entry.
echo '2 ground: Poa' >> in
code=0
"$PROGRAM" in > out 2> err || code=$?
[ "$code" -eq 1 ]
[ ! -s out ]
grep -q 'line 200003: duplicate: .* on line 4$' err
