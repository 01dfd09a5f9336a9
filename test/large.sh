#!/bin/sh
# Runs a large tile and a long list through the built program. slow/largest.sh has the very largest.
set -eu

echo 'wall stone 4096 4095 black white' > list
"$PROGRAM" list built > out
grep -qx 'checked 13 levels, and found no seams' out

# The picture is whole, and as large as the index says.
set -- $(grep '^atlas ' built/atlas.txt)
[ "$(head -n 2 built/atlas.ppm | tail -n 1)" = "$2 $3" ]
[ "$(tail -n +4 built/atlas.ppm | wc -c)" -eq $((3 * $2 * $3)) ]

seq 20000 | sed 's/.*/patch-& moss 16 3 black white seed=&/' > list
"$PROGRAM" list built > out
grep -qx 'checked 100,000 levels, and found no seams' out
[ "$(grep -c '^tile ' built/atlas.txt)" = 100000 ]
