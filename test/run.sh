#!/bin/sh
# Tests the output and exit codes of the built program, $PROGRAM. It runs in an empty folder.
set -eu

# Runs a command, saves what it prints in the files out and err, and checks its exit code.
expect_exit() {
  expected_code=$1
  shift
  code=0
  "$@" > out 2> err || code=$?
  if [ "$code" != "$expected_code" ]; then
    echo "$*: expected exit code $expected_code, but got $code: $(cat err)"
    exit 1
  fi
}

expect_text() {
  grep -qF -- "$2" "$1" || { echo "expected '$2' in $1, but got: $(cat "$1")"; exit 1; }
}

echo 'sky clouds 16 2 navy white' > list
expect_exit 0 "$PROGRAM" list art/built
expect_text art/built/atlas.ppm P6
expect_text art/built/atlas.txt 'tile sky 0 2 2 16'

# The same list gives the same files, even where sizes tie in the packing.
seq 50 | sed 's/.*/patch-& stone 32 3 black white seed=&/' > patches
expect_exit 0 "$PROGRAM" patches first
expect_exit 0 "$PROGRAM" patches second
cmp first/atlas.ppm second/atlas.ppm
cmp first/atlas.txt second/atlas.txt

# The list is safe even when it's reached by a link.
cp list first/atlas.txt
ln -s first/atlas.txt link
expect_exit 2 "$PROGRAM" link first
cmp list first/atlas.txt

# The folder may be a link. links.py tries the links in it, which are refused.
ln -s second linked
expect_exit 0 "$PROGRAM" patches linked

expect_exit 2 "$PROGRAM" missing art/built
expect_text err 'no such file or folder'

expect_exit 0 "$PROGRAM" --help
expect_text out usage
