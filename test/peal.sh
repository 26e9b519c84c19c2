#!/bin/sh
# Rings scores of full size through the built program, $PROGRAM. It runs in an empty folder.
set -eu

# A peal's length of plain hunting on 16 bells, which would take over four hours to ring.
awk 'BEGIN {
  printf "weights"
  for (i = 1; i <= 16; i++) { printf " %d", 200 + 8 * i * i; row[i] = i }
  print ""
  for (round = 0; round <= 5040; round++) {
    for (i = 1; i <= 16; i++) printf "%d ", row[i]
    print ""
    for (i = 1 + round % 2; i < 16; i += 2) { bell = row[i]; row[i] = row[i + 1]; row[i + 1] = bell }
  }
}' > peal

# The audio goes through a pipe, since it's over a gigabyte.
mkfifo audio
timeout 120 sh -c 'wc -c < audio' > audio_size &
"$PROGRAM" peal --audio audio --errors errors.csv > summary
wait
grep -q '^5,041 rounds on 16 bells, with 180 ms between blows$' summary

# Every blow is struck, and after eight rounds none is more than 2 ms out.
awk -F, 'NR > 1 && ($8 == "" || ($1 > 8 && ($9 > 2 || $9 < -2))) { print; bad = 1 }
  END { exit bad || NR != 1 + 5041 * 16 }' errors.csv

# The audio runs on past the last blow, but by no more than the 7 seconds that the tenor sounds for.
last_blow=$(tail -n 1 errors.csv | cut -d, -f8)
audio_ms=$(( ($(cat audio_size) - 44) / 96 ))
[ "$audio_ms" -gt "$last_blow" ]
[ "$audio_ms" -lt $((last_blow + 7000)) ]

# Audio that's too long for the format is refused, and leaves no file.
{ echo 'weights 1 2'; yes 12 | head -n 380; } > slow
code=0
"$PROGRAM" slow --gap 60000 --audio long.wav 2> err || code=$?
[ "$code" = 3 ]
grep -q 'too long for a WAV file' err
[ ! -e long.wav ]
