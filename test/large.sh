#!/bin/sh
# Runs a large tile and a long list through the built program. slow/largest.sh has the very largest.
set -eu

echo 'wall stone 4096 4095 black white' > list
"$PROGRAM" list built > out
grep -qx 'checked 13 levels, and found no seams' out

# The picture is whole, and as large as the index says.
set -- $(grep '^atlas ' built/atlas.txt)
[ "$(head -n 2 built/atlas.ppm | tail -n 1)" = "$2 $3" ]
[ "$(tail -n +4 built/atlas.ppm | wc -c)" -eq $((3 * $2 * $3)) ]

seq 20000 | sed 's/.*/patch-& moss 16 3 black white seed=&/' > list
"$PROGRAM" list built > out
grep -qx 'checked 100,000 levels, and found no seams' out
[ "$(grep -c '^tile ' built/atlas.txt)" = 100000 ]

# A long list on thousands of pages, with far fewer files open at once. Thirty fit on each.
seq 100000 | sed 's/.*/dot-& clouds 4 1 black white/' > list
(ulimit -n 256; "$PROGRAM" list built --max-size 64 > out)
grep -qx 'saved 3,334 pages of at most 64 by 64 pixels' out
[ "$(grep -c '^tile ' built/atlas.txt)" = 300000 ]
[ "$(ls -A built | wc -l)" -eq 3335 ]

seq 40 | sed 's/.*/sky-& clouds 512 3 navy white seed=&/' > list
"$PROGRAM" list built --max-size 4096 > out
grep -qx 'saved 1 page of at most 4096 by 4096 pixels' out
[ "$(ls -A built | paste -sd " " -)" = 'atlas-0.ppm atlas.txt' ]

# Rounded up, that page is as large as the limit allows, and its file is whole.
"$PROGRAM" list built --max-size 5000 --power-of-two > out
grep -qx 'page 0 4096 4096' built/atlas.txt
[ "$(tail -n +4 built/atlas-0.ppm | wc -c)" -eq $((3 * 4096 * 4096)) ]
