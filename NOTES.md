# Notes

## Open questions about the spec
- **May an output replace a file that can be written but not read?** It's refused with exit 3, unless
  it's empty. Other files are meant to be replaced, but this one might hold a score (rule 11).
- **Is a read-only file refused at once, as a read-only folder is?** It is, with exit 3, since it's known
  then that it can't be written. So read-only audio means that no errors are written either.

## Rules that must always hold
1. A rope only pulls. It never pushes a bell up, and a slack one does nothing.
2. A bell sounds only when its clapper strikes.
3. Every round has every bell exactly once, however it's written.
4. No bell is asked to move more than one place from one round to the next, however they're written.
5. A ringer goes by its last four strokes and no others.
6. At the tower's own pace, heavy and light bells ring in the order asked for, and evenly once the
   ringers have learned them. They keep to a beat with a handstroke gap as closely as to a plain one.
7. The striking errors are those of the blows that are heard in the audio.
8. A score rings exactly as its `--rows` does, with the same summary, errors and audio.
9. `--check` calls a touch true exactly when it is.
10. Every blow is due one gap after the last, except that with `handstroke gap`, a handstroke round's
    first blow is due two gaps after it. A score without that line is untouched by it.
11. No output changes a file that holds a score.
12. A score means the same whichever endings its lines have.
13. A run that's refused before the ringing leaves every file as it was, and makes none.

## Other rules
- A round is any order of the bells, which ringers would call a row. The first may be any order.
- A ringer aims every swing to fit the shortest time that the score ever gives its bell. So a change
  near the end makes for harder pulls from the start. It never allows more than a plain round's time,
  with or without a handstroke gap.
- The tower's own gap is never under 180 ms, however light its bells are.
- A gap that's too short for the bells isn't refused. They fall behind, the summary counts the rounds
  that didn't sound in order, and the exit code is 0.
- A round sounds in order if none of its bells is silent, and each strikes after every blow that was
  due before it and before every blow that was due after it, in any round.
- The bells start mouth up, and the first round is at handstroke. Times count from then, so the audio
  opens with a silence of up to 6 seconds, and a blow's pause in the first round includes that wait.
- A clapper that only settles against its bell, at under about 40% of a normal strike's speed, makes
  no sound. A blow with no strike has empty `struck_ms` and `error_ms` cells.
- A blow is the first strike after its bell is pulled off. Any other is a stray, which is heard in
  the audio and counted in the summary, but has no line in the errors.
- The bells are tuned to a major scale in order of weight, whatever their numbers.
- An output can't be the score's file or the other output's. A file is written whole or not at all,
  and the errors come first, so they're kept if the audio then fails.
- Two new outputs are compared by their full paths, with links followed. If they're only one file because
  the disk ignores case, or a folder is mounted twice, that shows once the errors have been written. The
  audio is refused then, with exit 2, and the errors stay.
- Audio is too long at once if its last blow is due after 44,739,242 ms, even if it's for a pipe or a
  device. If it only overruns as the bells fall behind or die away, it fails after the errors are written.
- An output is looked at again just before it's written. If a score was saved there during the ringing,
  it's refused then, with exit 2. A standard stream that leads to a score's file counts as that file.
- An output is tried before the ringing, by beginning a save and giving it up. Like any save, that has a
  hidden partial file for a moment, and clears away one that a killed run left, which rule 13 doesn't
  count as the user's. A pipe or a device isn't tried.
- An old output is read only as far as its first word, but all the way through any comments before it.
- The summary never joins an output. If outputs take both standard output and standard error, it's
  left out. A terminal or another device is shared, though.
- A score that's redirected from a file is kept from being replaced, just as a named one is.
- A method's bob comes before its single, and either may have a comma. A dot needs a change on both
  sides of it, and so does a comma. STAGE, TIMES and N are plain digits, with no sign.
- Without a calling, a line's last lead is the first that, rung in full, would end on the round that
  the line continued from. That lead still ends early if it reaches the score's first round.
- The limit of 100,000 rounds counts what a line really adds, after any early end. Typed rounds count
  toward it, but are never refused for it, so the `--rows` of any score can be read back.
- `--rows` prints any `handstroke gap` just after the weights.
- `--rows` and `--check` refuse a score with a mistake, with exit 1. `--help` still wins over them.
- Of the rounds that tie for most frequent, `--check` gives the one that's first rung in the touch.
- `--check` leaves aside just the bells that have the same place in every round of the score. So a bell
  that only moves in the change that opens the touch counts as changing place.
- An order is possible even if a bell that never moves stands in its way. If only the 3 of 12345 stays
  put, the others have 24 orders, and not just the 4 that can be reached.
- A calling has only `p`, `b` and `s`, in lower case. Names and keywords have to match exactly, and so
  do both words of `handstroke gap`.
