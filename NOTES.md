# Notes

## Rules that must always hold
1. A rope only pulls. It never pushes a bell up, and a slack one does nothing.
2. A bell sounds only when its clapper strikes.
3. Every round has every bell exactly once, however it's written.
4. No bell is asked to move more than one place from one round to the next, however they're written.
5. A ringer goes by its last four strokes and no others.
6. At the tower's own pace, heavy and light bells ring in the order asked for, and evenly once the
   ringers have learned them. They keep to a beat with a handstroke gap as closely as to a plain one.
7. The striking errors are those of the blows that are heard in the audio.
8. A score rings exactly as its `--rows` does, with the same summary, errors and audio.
9. `--check` calls a touch true exactly when it is.
10. Every blow is due one gap after the last, except that with `handstroke gap`, a handstroke round's
    first blow is due two gaps after it.
11. No output changes a file that holds a score.
12. A score means the same whichever endings its lines have.
13. A run that's refused before the ringing leaves every file as it was, and makes none.

## Other rules

### The score
- **Spelling.** Names and keywords have to match exactly, including both words of `handstroke gap` and a
  calling's lower-case letters. STAGE, TIMES and N are plain digits, with no sign. A method's bob comes
  before its single, and either may have a comma. A dot or a comma needs a change on both sides of it.
- **Rounds.** The first may be any order. A `ring` without a calling ends with the first lead that, rung
  in full, would end on the round that the line continued from, though that lead may still end early.
- **The limit** of 100,000 rounds counts what a line really adds, after any early end. Typed rounds count
  toward it, but are never refused for it, so the `--rows` of any score can be read back.
- **`--rows`** prints any `handstroke gap` just after the weights. `--help` wins over it and `--check`.
- **`--check`** leaves aside just the bells that have the same place in every round of the score, so one
  that only moves in the change that opens the touch counts as moving. Every order of the others is
  possible, even if a still bell stands in its way: if only the 3 of 12345 stays put, there are 24 and
  not 4. Of the rounds that tie for most frequent, it gives the one that's first rung in the touch.

### The ringing
- **The start.** The bells start mouth up, and the first round is at handstroke. Times count from then,
  so the audio opens with a silence of up to 6 seconds, and a pause in the first round includes that wait.
- **The pace.** The tower's own gap is never under 180 ms. A gap that's too short for the bells isn't
  refused: they fall behind, the summary counts the rounds that didn't sound in order, and the exit code
  is 0. A round sounds in order if none of its bells is silent, and each strikes after every blow that
  was due before it and before every blow that was due after it, in any round.
- **The pull.** A ringer aims every swing to fit the shortest time that the score ever gives its bell,
  and never more than a plain round's time with no handstroke gap. So a change near the end makes for
  harder pulls from the start.
- **Blows.** A blow is the first strike after its bell is pulled off, and one with no strike has empty
  `struck_ms` and `error_ms` cells. Any other strike is a stray, which is heard in the audio and counted
  in the summary, but has no line in the errors. A clapper that only settles against its bell, at under
  about 40% of a normal strike's speed, makes no sound.
- **Tuning.** The bells make a major scale in order of weight, whatever their numbers.

### The outputs
- **Looking for a score.** An old file is read through any comments, but only as far as its first word.
  One that isn't empty and can't be read is refused at once with exit 3, since it might hold a score. A
  standard stream that leads to a file counts as that file, whether it brings the score or takes an output.
- **Trying a place.** Before the ringing, a save is begun and given up, except on a pipe or a device. So a
  read-only output is refused at once with exit 3. Like any save, the try has a hidden partial file for a
  moment, and clears away one that a killed run left, which rule 13 doesn't count as the user's.
- **Saving.** The errors are written first, and stay if the audio then fails. Each output is looked at
  again just before it's written, and is refused with exit 2 if a score has been saved there, or if the
  audio's file turns out to be the errors'. That can happen because two new files are compared by their
  full paths, with links followed, which misses a disk that ignores case or a folder that's mounted twice.
- **Length.** Audio is refused at once if its last blow is due after 44,739,242 ms, even if it's for a
  pipe or a device.
- **The summary** never joins an output. If outputs take both standard output and standard error, it's
  left out. A terminal or another device is shared, though.
