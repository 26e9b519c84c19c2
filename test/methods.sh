#!/bin/sh
# Gives the built program, $PROGRAM, methods of full size. It runs in an empty folder.
set -eu
. "$(dirname "$0")/helpers.sh"

weights='weights 1 2 3 4 5 6 7 8 9 10 11 12 13 14 15 16'

# Checks the three answers of --check for the file `score`, and for its rows.
expect_check() {
  printf 'changes: %s\ncomes round: %s\ntrue: %s\n' "$@" > wanted
  timeout 20 "$PROGRAM" score --check | cmp - wanted
  timeout 20 "$PROGRAM" score --rows > rows
  timeout 20 "$PROGRAM" rows --check | cmp - wanted
  timeout 20 "$PROGRAM" rows --rows | cmp - rows
}

# The most rounds on the most bells. A course of Plain Bob has 480 changes.
cat > score <<END
$weights
method plain 16 x1x1x1x1x1x1x1x1,2
1234567890ETABCD
ring plain p 3124
ring plain p
END
sed '$d' score > shorter
expect_exit 1 "$PROGRAM" score --check
expect_text err 'line 5: this would take the score past 100,000 rounds'
{ cat shorter; echo 'repeat 31'; } > score
expect_check 99968 no "no, 2143658709TEBADC is in rounds $(seq -s ' ' 2 480 99969)"
[ "$(wc -l < rows)" = 100001 ]

# A long lead isn't worked through again by each line that ends it early.
{
  echo "$weights"
  echo "method long 16 $(yes x | head -n 200000 | tr -d '\n') bob x"
  echo 1234567890ETABCD
  yes 'ring long' | head -n 25000
  yes 'ring long b' | head -n 24999
} > score
expect_check 99998 yes "no, 2143658709TEBADC is in rounds $(seq -s ' ' 2 2 99998)"

# A quarter peal rings exactly as its rows do.
cp "$(dirname "$0")/../examples/quarter-peal.txt" score
expect_check 1260 yes yes
for file in score rows; do
  "$PROGRAM" "$file" --errors "$file.csv" --audio /dev/stdout 2> "$file.summary" | cksum > "$file.sum"
done

grep -q '^1,270 rounds on 6 bells, with 209 ms between blows and a handstroke gap$' score.summary
for part in summary csv sum; do cmp "score.$part" "rows.$part"; done
