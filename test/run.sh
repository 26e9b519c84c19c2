#!/bin/sh
# Tests the output and exit codes of the built program, $PROGRAM. It runs in an empty folder.
set -eu
. "$(dirname "$0")/helpers.sh"

printf '# Three bells\nweights 4 6 9\n123\n213\n' > score
expect_exit 0 "$PROGRAM" score
expect_text out '2 rounds on 3 bells'

# The checks below compare with these files, and none of them changes one.
cp score original
cp out summary
expect_exit 0 "$PROGRAM" score --errors wanted.csv
expect_text wanted.csv 'round,place,bell'
expect_exit 0 "$PROGRAM" score --audio wanted.wav

# Each of these gives the program the file `score` in another way.
by_name() { "$PROGRAM" score "$@"; }
by_stream_name() { "$PROGRAM" /dev/stdin "$@" < score; }
by_descriptor() { "$PROGRAM" /dev/fd/3 "$@" 3< score; }
redirected() { "$PROGRAM" "$@" < score; }
partly_read() { { read -r _; "$PROGRAM" "$@"; } < score; }
open_for_writing() { "$PROGRAM" "$@" <> score; }

# An output can't replace the score under any name, however the score is given.
ln -s score link
ln score hard_link
for way in by_name by_stream_name by_descriptor redirected partly_read open_for_writing; do
  for option in --errors --audio; do
    for name in score link hard_link; do
      expect_exit 2 "$way" "$option" "$name"
      expect_text err 'need a file of their own'
      cmp score original
    done

    expect_exit 0 "$way" "$option" output
  done
done

# Nor can it go into the score's own pipe, where nobody would read it.
cat score | expect_exit 2 timeout 20 "$PROGRAM" --audio /dev/stdin

# Nor can it replace another score, or one that's piped in, or add to one by way of a stream.
cp score second_score
for option in --errors --audio; do
  expect_exit 2 "$PROGRAM" score "$option" second_score
  expect_text err 'holds a score'
  for name in score link hard_link; do
    cat score | expect_exit 2 "$PROGRAM" "$option" "$name"
    expect_text err 'holds a score'
  done

  expect_exit 2 sh -c '"$PROGRAM" score "$1" /dev/stdout >> second_score' sh "$option"
  expect_text err 'holds a score'
  cmp score original
  cmp second_score original
done

# It can replace any other file, and doesn't read far into one, even if that's all one line.
echo 'my weights' > not_a_score
truncate -s 1T huge
expect_exit 0 timeout 20 "$PROGRAM" --errors not_a_score --audio huge < score
cmp not_a_score wanted.csv
cmp huge wanted.wav

# Wherever an output goes, it's just what a file of its own would have, and the summary goes to the
# first standard stream that's free.
ln -s /dev/stdout to_stdout
for option in --errors --audio; do
  if [ "$option" = --errors ]; then wanted=wanted.csv; else wanted=wanted.wav; fi
  for name in /dev/stdout /dev/fd/1 to_stdout out; do
    expect_exit 0 "$PROGRAM" score "$option" "$name"
    cmp out "$wanted"
    cmp err summary
  done

  for name in /dev/stderr /dev/fd/2 err; do
    expect_exit 0 "$PROGRAM" score "$option" "$name"
    cmp out summary
    cmp err "$wanted"
  done

  "$PROGRAM" score "$option" /dev/stdout 2> err | cmp - "$wanted"
  cmp err summary

  # No stream is free here.
  "$PROGRAM" score "$option" /dev/stdout 2>&1 | cmp - "$wanted"
  "$PROGRAM" score "$option" /dev/stderr 2>&1 | cmp - "$wanted"

  # A device keeps nothing that the summary could spoil.
  "$PROGRAM" score "$option" /dev/null > /dev/null 2> err
  cmp err /dev/null
done

expect_exit 0 "$PROGRAM" score --audio /dev/stdout --errors /dev/stderr
cmp out wanted.wav
cmp err wanted.csv

# Another descriptor still works after it's been tried.
"$PROGRAM" score --errors /dev/fd/3 3> from_descriptor > /dev/null
cmp from_descriptor wanted.csv

# A bad place is refused before a ringing that would take hours, and nothing is left behind.
longest_score > longest
mkdir empty
for name in nofolder/x . empty score/x /proc/x; do
  expect_exit 3 timeout 20 "$PROGRAM" longest --gap 60000 --errors "$name"
  expect_text err "$name"
  expect_exit 3 timeout 20 "$PROGRAM" longest --gap 60000 --errors empty/e.csv --audio "$name"
  expect_text err "$name"
  [ -z "$(ls -A empty)" ]
done

# So are two names for one new file.
ln -s empty/x to_x
for name in empty/x ./empty/../empty/x "$PWD/empty/x" to_x; do
  expect_exit 2 timeout 20 "$PROGRAM" longest --gap 60000 --errors "$name" --audio empty/x
  expect_text err 'need a file of their own'
  [ -z "$(ls -A empty)" ]
done

{ cat score; echo 321; } > mistaken
expect_exit 1 "$PROGRAM" mistaken
expect_text err "line 5: bell 3 can't move"

expect_exit 2 "$PROGRAM" missing
expect_text err 'no such file or folder'

expect_exit 0 "$PROGRAM" --help
expect_text out usage
