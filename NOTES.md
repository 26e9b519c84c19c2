# Notes

## Open questions about the spec
- **Is a "round" any order of the bells?** It's taken to be one, which ringers would call a row. The
  first may be any order, since no change leads up to it.
- **Does "an even rhythm" leave out the customary beat of silence before each handstroke round?**
  It's taken to: every blow is due one gap after the one before, from the first to the last.
- **How miniature is the tower?** The spec gives no sizes, and integer physics needs some. A ring
  has 2 to 16 bells, each of 10 g to 20 tonnes, which covers a desk model and any real tower.
- **How few are "a few past strokes"?** Four: two handstrokes and two backstrokes.
- **May an output replace a file that holds a score?** It may, unless it's the one being read. So
  `cat score | belltower --errors score` loses the score, since a pipe doesn't say where its bytes
  came from. The alternative is to refuse any output file that reads as a score.
- **May a ringer look ahead in the score?** It does, for one thing: it aims every swing to fit the
  shortest time that the score ever gives its bell. So a change near the end makes for harder pulls
  from the start. The alternative is to look only a few blows ahead.

## Rules that must always hold
1. A rope only pulls. It never pushes a bell up, and a slack one does nothing.
2. A bell sounds only when its clapper strikes.
3. Every round has every bell exactly once.
4. No bell is asked to move more than one place from one round to the next.
5. A ringer goes by its last four strokes and no others.
6. At the tower's own pace, heavy and light bells ring in the order asked for, and evenly once the
   ringers have learned them.
7. The striking errors are those of the blows that are heard in the audio.

## Other rules
- The tower's own gap is never under 180 ms, however light its bells are.
- A gap that's too short for the bells isn't refused. They fall behind, the summary counts the rounds
  that didn't sound in order, and the exit code is 0.
- A round sounds in order if none of its bells is silent, and each strikes after every blow that was
  due before it and before every blow that was due after it, in any round.
- The bells start mouth up, and the first round is at handstroke. Times count from then, so the audio
  opens with a silence of up to 6 seconds, and a blow's pause in the first round includes that wait.
- A clapper that only settles against its bell, at under about 40% of a normal strike's speed, makes
  no sound. A blow with no strike has empty `struck_ms` and `error_ms` cells.
- A blow is the first strike after its bell is pulled off. Any other is a stray, which is heard in
  the audio and counted in the summary, but has no line in the errors.
- The bells are tuned to a major scale in order of weight, whatever their numbers.
- An output can't be the score's file or the other output's. A file is written whole or not at all,
  and the errors come first, so they're kept if the audio then fails. That includes audio that's too
  long or that names the errors' new file, which is only refused once the score has been rung.
- The summary never joins an output. If outputs take both standard output and standard error, it's
  left out. A terminal or another device is shared, though.
- A score that's redirected from a file is kept from being replaced, just as a named one is.
