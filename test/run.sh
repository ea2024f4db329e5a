#!/bin/sh
# Tests the output and exit codes of the built program, $PROGRAM. It runs in an empty folder.
set -eu

# Runs a command, saves what it prints in the files out and err, and checks its exit code.
expect_exit() {
  expected_code=$1
  shift
  code=0
  "$@" > out 2> err || code=$?
  if [ "$code" != "$expected_code" ]; then
    echo "$*: expected exit code $expected_code, but got $code: $(cat err)"
    exit 1
  fi
}

expect_text() {
  grep -qF -- "$2" "$1" || { echo "expected '$2' in $1, but got: $(cat "$1")"; exit 1; }
}

# Checks that the second file is the first, with the program's note.
expect_copy() {
  { printf 'P6\n# Made by roomblend\n'; tail -c +4 "$1"; } | cmp - "$2"
}

printf 'P6\n2 1\n255\nabcdef' > shot.ppm
cp shot.ppm kept.ppm
expect_exit 0 "$PROGRAM" shot.ppm shot.ppm -o blend.ppm -m map.ppm
expect_copy shot.ppm blend.ppm

# A link doesn't get an output past the check that it isn't a shot.
ln -s shot.ppm soft.ppm
ln shot.ppm hard.ppm
for link in soft.ppm hard.ppm; do
  expect_exit 2 "$PROGRAM" kept.ppm shot.ppm -o $link -m map.ppm
  expect_text err "a shot can't be an output too"
done
cmp shot.ppm kept.ppm

# Nor does a link to a picture that isn't there yet get the map past its check.
ln -s new.ppm ahead.ppm
expect_exit 2 "$PROGRAM" shot.ppm shot.ppm -o new.ppm -m ahead.ppm
expect_text err "the picture and its map need separate files"

# A link to a shot can be preferred, but a copy can't.
for link in soft.ppm hard.ppm "$PWD/shot.ppm"; do
  expect_exit 0 "$PROGRAM" shot.ppm shot.ppm -o blend.ppm --prefer "$link"
done
expect_exit 2 "$PROGRAM" shot.ppm shot.ppm -o blend.ppm --prefer kept.ppm
expect_text err "kept.ppm: --prefer needs one of this run's shots"

# The time mustn't grow with the square of the height.
{ printf 'P6\n1 300000\n255\n'; head -c 900000 /dev/zero; } > tall.ppm
expect_exit 0 timeout 10 "$PROGRAM" tall.ppm tall.ppm -o blend.ppm -m map.ppm
expect_copy tall.ppm blend.ppm

# A link to a device is written through.
ln -s /dev/null unwanted.png
expect_exit 0 "$PROGRAM" shot.ppm shot.ppm -o alone.ppm -m unwanted.png
expect_copy shot.ppm alone.ppm

# A JPEG that was written by the program is replaced, until anything else touches it.
expect_exit 0 "$PROGRAM" shot.ppm shot.ppm -o room.jpg
expect_exit 0 "$PROGRAM" shot.ppm shot.ppm -o room.jpg --quality 50
echo tagged >> room.jpg
cp room.jpg kept.jpg
ln -s room.jpg soft.png
for name in room.jpg soft.png; do
  expect_exit 2 "$PROGRAM" shot.ppm shot.ppm -o $name
  expect_text err "$name: it's already there"
done
cmp room.jpg kept.jpg

# Nor is any other file replaced, even through a link.
for name in shot.ppm soft.ppm hard.ppm; do
  expect_exit 2 "$PROGRAM" --out $name tall.ppm tall.ppm
  expect_text err "$name: it's already there"
done
cmp shot.ppm kept.ppm

# Looking at what an output holds doesn't wait for a pipe.
mkfifo pipe.jpg
expect_exit 3 timeout 10 "$PROGRAM" shot.ppm shot.ppm -o pipe.jpg

expect_exit 0 "$PROGRAM" --help
expect_text out usage
expect_text out "--prefer SHOT"
