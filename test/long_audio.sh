#!/bin/sh
# Gives the built program, $PROGRAM, audio of about the most that a WAV file holds, which is
# 44,739,242 ms. It runs in an empty folder.
set -eu
. "$(dirname "$0")/helpers.sh"

expect_too_long() {
  expect_exit 3 timeout 60 "$PROGRAM" "$@" --audio a.wav --errors e.csv
  expect_text err 'too long for a WAV file'
  [ ! -s out ]
  [ ! -e a.wav ]
}

# Nobody waits for the ringing of audio that's far too long.
longest_score > longest
expect_too_long longest --gap 60000
[ ! -e e.csv ]

# The last blow of this score is due at 3,599 ms and 747 gaps, and sounds for 5,743 ms.
printf 'weights 1000 1000\n12\nrepeat 373\n' > score
size=$("$PROGRAM" score --gap 59879 --audio /dev/stdout 2> err | wc -c)
[ "$size" = $((44 + 96 * (3599 + 747 * 59879 + 5743))) ]

# It's refused at once if that blow is due too late, as it is with handstroke gaps.
expect_too_long score --gap 59888
sed '1a handstroke gap' score > gapped
expect_too_long gapped --gap 59879
[ ! -e e.csv ]

# If it only dies away too late, the errors have been written by then, and they're kept.
expect_too_long score --gap 59887
tail -n 1 e.csv | grep -q '^374,2,2,.*,44739188,'

# Without audio there's no limit.
"$PROGRAM" score --gap 59888 --errors e.csv > out
tail -n 1 e.csv | grep -q '^374,2,2,.*,44739935,'
