#!/bin/sh
# Runs a tally far larger than any real survey: one transect of 200,000 points and 50,000 species.
set -eu
. "$(dirname "$0")/helpers.sh"

awk 'BEGIN {
  print "layers: ground, shrub"
  print "transect Long: 200000 points"
  for (point = 1; point <= 200000; point++) {
    if (point % 4 == 0) print point, "skipped"
    else if (point % 4 == 1) print point, "empty"
    else print point, "ground: Poa, Carex sp. " int(point / 4)
  }
}' > in

expect_exit 0 "$PROGRAM" in
grep -qxF 'Transect Long: 150,000 points surveyed (including 50,000 empty), 50,000 skipped' out
grep -qx 'ground  *Poa  *100,000  *66\.7%' out
grep -qx 'ground  *(total)  *200,000  *133\.3%' out
[ "$(grep -c 'Carex sp\. [0-9]*  *2  *0\.0%$' out)" -eq 50000 ]
mv out report

# A list of all the species, half on one line and half on lines of their own, changes nothing.
awk '{ print }
NR == 1 {
  printf "species: Poa"
  for (n = 0; n < 25000; n++) printf ", Carex sp. %d", n
  print ""
  for (n = 25000; n < 50000; n++) print "species: Carex sp. " n
}' in > listed
expect_exit 0 "$PROGRAM" listed
cmp report out

# The last of them is refused if it's left off.
grep -vx 'species: Carex sp\. 49999' listed | expect_exit 1 "$PROGRAM"
[ ! -s out ]
printf 'tally: line %d: "Carex sp. 49999" isn'\''t one of the listed species\n' 225000 225001 | cmp - err

# Giving each species two codes, and typing them at most of the points, changes nothing.
awk 'NR % 3 == 0 { sub(/Poa/, "P"); sub(/Carex sp\. /, "C") }
NR % 3 == 1 { sub(/Poa/, "grass"); sub(/Carex sp\. /, "sedge ") }
{ print }
NR == 1 {
  print "species P, grass: Poa"
  for (n = 0; n < 50000; n++) print "species C" n ", sedge " n ": Carex sp. " n
}' in > coded
expect_exit 0 "$PROGRAM" coded
cmp report out

# A duplicate is found however far it is from the first entry.
echo '2 ground: Poa' >> in
expect_exit 1 "$PROGRAM" in
[ ! -s out ]
grep -q 'line 200003: duplicate: .* on line 4$' err
