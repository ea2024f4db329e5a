#!/bin/sh
# Times a program on the rooms that house.c made, as in `bench/house.sh tmp/main tmp`.
set -eu

for room in 0 1 2 3 4 5 6 7 8 9; do
  rm -f "$2/picture$room.png" "$2/map$room.png"
  /usr/bin/time -f "room $room: %e s, %U user, %S system, %M KB" \
    "$1" "$2/room$room"-*.jpg -o "$2/picture$room.png" -m "$2/map$room.png" > "$2/key$room.txt"
done 2>&1 | awk '{ print; all += $3; if ($9 > peak) peak = $9 }
  END { print "house: " all " s, " int(peak / 1000) " MB at most" }'
