#!/bin/sh
# Rings scores of full size through the built program, $PROGRAM. It runs in an empty folder.
set -eu

# Prints a score for 16 bells, with $1 plain rounds and then $2 changes of plain hunting.
hunting() {
  awk -v plain="$1" -v changes="$2" 'BEGIN {
    printf "weights"
    for (i = 1; i <= 16; i++) { printf " %d", 200 + 8 * i * i; row[i] = i }
    print ""
    for (round = 1 - plain; round <= changes; round++) {
      for (i = 1; i <= 16; i++) printf "%d ", row[i]
      print ""
      if (round < 0) continue
      for (i = 1 + round % 2; i < 16; i += 2) { bell = row[i]; row[i] = row[i + 1]; row[i + 1] = bell }
    }
  }'
}

# Checks that errors.csv has $1 rounds, that every blow is struck, and that after eight rounds none
# is more than $2 ms out. The summary mustn't tell of a stray or a spoiled round.
expect_good_striking() {
  awk -F, -v rounds="$1" -v most="$2" '
    NR > 1 && ($8 == "" || ($1 > 8 && ($9 > most || $9 < -most))) { print; bad = 1 }
    END { exit bad || NR != 1 + rounds * 16 }' errors.csv
  if grep -e stray -e "didn't sound" summary; then exit 1; fi
}

# A peal's length, which would take over four hours to ring.
hunting 1 5040 > peal

# The audio goes through a pipe, since it's over a gigabyte.
mkfifo audio
timeout 120 sh -c 'wc -c < audio' > audio_size &
"$PROGRAM" peal --audio audio --errors errors.csv > summary
wait
grep -q '^5,041 rounds on 16 bells, with 180 ms between blows$' summary
expect_good_striking 5041 2

# The errors name the score's bells, in its order, and have them due 180 ms apart.
awk 'NR > 1 { for (i = 1; i <= NF; i++) print NR - 1 "," i "," $i }' peal > wanted
tail -n +2 errors.csv | cut -d, -f1-3 | cmp - wanted
awk -F, 'NR > 2 && ($7 != due + 180 || $9 != $8 - $7) { print; exit 1 } { due = $7 }' errors.csv

# The audio runs on past the last blow, but by no more than the 7 seconds that the tenor sounds for.
last_blow=$(tail -n 1 errors.csv | cut -d, -f8)
audio_ms=$(( ($(cat audio_size) - 44) / 96 ))
[ "$audio_ms" -gt "$last_blow" ]
[ "$audio_ms" -lt $((last_blow + 7000)) ]

# With a handstroke gap it's struck as well. Rounds 3, 5, 7 and so on open two gaps after the blow
# before, and the first two rounds are just as they were.
head -n 33 errors.csv > opening
sed '1a handstroke gap' peal | "$PROGRAM" --errors errors.csv > summary
expect_good_striking 5041 2
head -n 33 errors.csv | cmp - opening
tail -n +2 errors.csv | cut -d, -f1-3 | cmp - wanted
awk -F, '
  NR > 2 && ($7 != due + ($2 == 1 && $4 == "hand" ? 360 : 180) || $9 != $8 - $7) { print; exit 1 }
  { due = $7 }' errors.csv

# Changes that begin after most of an hour of plain rounds are as even.
hunting 1000 64 | "$PROGRAM" --errors errors.csv > summary
expect_good_striking 1064 2

# So is the slowest pace, at which each bell is held up for a quarter of an hour between blows.
hunting 4 8 | "$PROGRAM" --gap 60000 --errors errors.csv > summary
expect_good_striking 12 2

# At the quickest, the bells fall hours behind, but each blow still has just one strike.
"$PROGRAM" peal --gap 1 --errors errors.csv > summary
awk -F, '$8 == "" { print; bad = 1 } END { exit bad || NR != 1 + 5041 * 16 }' errors.csv
if grep stray summary; then exit 1; fi
