#!/bin/sh
# Sums up a site far larger than any real one: 20,600 transects of 600 lengths, and 20,001 species.
set -eu
. "$(dirname "$0")/helpers.sh"

awk 'BEGIN {
  print "layers: ground, shrub"
  for (size = 1; size <= 600; size++) {
    print "transect Long " size ": " size " points"
    print "1 shrub: Poa"
    for (point = 1; point <= size; point++) print point, "ground: Poa"
  }
  for (n = 1; n <= 20000; n++) {
    print "transect Short " n ": 3 points"
    print "1 ground: Carex sp. " n
    print "2 empty"
    print "3 skipped"
  }
}' > in

cat > expected <<END
Site: 20,600 transects, 220,300 points surveyed (including 20,000 empty), 20,000 skipped
Layer        Species           Found   Mean    SE  Lowest  Highest
ground       Poa                 600   2.9%  0.1%    0.0%   100.0%
ground       (total)          20,600  51.5%  0.1%   50.0%   100.0%
ground       (any plant)      20,600  51.5%  0.1%   50.0%   100.0%
shrub        Poa                 600   0.0%  0.0%    0.0%   100.0%
shrub        (total)             600   0.0%  0.0%    0.0%   100.0%
shrub        (any plant)         600   0.0%  0.0%    0.0%   100.0%
(any layer)  Poa                 600   2.9%  0.1%    0.0%   100.0%
(any layer)  (total)          20,600  51.5%  0.1%   50.0%   100.0%
(any layer)  (any plant)      20,600  51.5%  0.1%   50.0%   100.0%
END

expect_exit 0 "$PROGRAM" --site in
grep -v Carex out | diff expected -
[ "$(grep -c 'Carex sp\. [0-9]*  *1  *0\.0%  *0\.0%  *0\.0%  *50\.0%$' out)" -eq 40000 ]

if [ -w /dev/full ]; then
  expect_exit 3 sh -c '"$PROGRAM" --site in > /dev/full'
fi
