#!/bin/sh
# Runs the largest tile, with the largest period, and the widest padding through $PROGRAM.
# It takes about two minutes, 8 GB of memory and 4 GB of disk.
set -eu

folder=$(mktemp -d)
trap 'rm -r "$folder"' EXIT

# Builds a list of one line, and checks that the picture is as large as the index says.
build() {
  echo "$1" > "$folder/list"
  "$PROGRAM" "$folder/list" "$folder" --padding "$2" ${3-}
  set -- $(grep '^atlas ' "$folder/atlas.txt")
  [ "$(tail -n +4 "$folder/atlas.ppm" | wc -c)" -eq $((3 * $2 * $3)) ]
}

build 'beach sand 16384 16384 black white' 2
build 'dot clouds 1 1 black white' 16384

# One pixel past a power of two, which is where rounding up adds the most.
build 'dot clouds 1 1 black white' 8192 --power-of-two
grep -qx 'atlas 32768 32768 8192' "$folder/atlas.txt"

# Two large tiles that can't share a page of the size that most graphics cards take.
printf 'a sand 8192 8 black white\nb sand 8192 8 black white\n' > "$folder/list"
"$PROGRAM" "$folder/list" "$folder" --max-size 16384
[ "$(grep -c '^page ' "$folder/atlas.txt")" = 2 ]
[ ! -e "$folder/atlas.ppm" ]
