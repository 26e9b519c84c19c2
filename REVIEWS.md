# Reviews

## 2027-01-09, after the handstroke gap
No bug was found.

### What was tried, on the built program
- **Ringing.** 12,000 random scores at the tower's own pace, on 2 to 16 bells of 10 g to 20 tonnes, all
  rang in order, and within 5 ms of even after eight rounds. So did 3,000 at up to four times that gap.
  None of 4,000 at gaps from 1 ms to 6 s had a silent blow, a stray or a hang.
- **The handstroke gap.** 6,000 scores were rung with it and without. Every due time was right, and the
  worst error after eight rounds was 3 ms either way.
- **Methods and truth.** 10,000 mixtures of methods, callings and repeats matched a separate model in
  `--rows` and `--check`, or in the line that was refused.
- **Text.** A byte order mark, CR LF, bad UTF-8, odd and huge numbers, methods named like keywords, two
  scores in one, and `--rows` piped back in. The quarter peal and its rows gave the same audio and errors.
- **Files.** Links, named pipes, a full disk, closed streams, streams that append to a log, and two names
  for one output. A kill during the audio kept the old file, and left a hidden partial one beside it.
- **Audio.** On the lightest and heaviest towers, even at `--gap 1`, it began at the first blow, was
  loud enough at every blow and didn't clip.
- **Size.** 100,000 rounds on 16 bells rang in 2 minutes, and took under 0.1 s for `--check`.

### For the owner to decide
NOTES.md allows the first two, but they could hurt a user.
1. **A score that's piped in can be lost.** `cat score | belltower --errors score` replaces the score
   with the CSV, without a warning. Should an output refuse to replace a file that holds a score?
2. **An output that can't be written is only refused after the whole ringing.** The quarter peal with
   `--gap 60000 --audio q.wav` works for a minute before saying that it's too long for a WAV file, and
   100,000 rounds on 16 bells for two. A mistyped folder waits too: 14 s for 100,000 rounds on six.
   Should these be refused at once?
3. **Lines that end in a bare CR are read as one line.** A whole score like that is refused. But in an
   otherwise normal one, `123 # a<CR>213<CR>231` silently loses two rounds to the comment. Such files
   are rare, and nothing promises to read them.

## 2027-01-09, a second look, where the first didn't go
No bug was found. The three points above still stand, and there's no new one.

### What was tried, on the built program
- **The summary.** Every cell, and the count of rounds out of order, was worked out again from the CSV
  for 16,700 scores, and matched. 4,000 were at 0.3 to 1.1 times the tower's own gap, 600 at gaps of
  6 to 60 s, and 100 had 4,000 rounds. None had a silent blow or a stray.
- **Evenness, by search.** 80 searches of 900 steps each altered weights and changes to make the beat as
  uneven as they could. The worst after eight rounds was 5 ms, with the handstroke gap or without. That's
  just what README.md and the tests allow, and was reached on towers with bells near 20 tonnes.
- **Known methods.** Plain courses of Stedman, Cambridge, Bristol, Kent, Grandsire and Plain Bob, on 4 to
  16 bells, came round true at their usual lengths. So did the 120 of Plain Bob Doubles.
- **Audio.** Each bell's pitch was measured on seven towers, with unsorted, tied and extreme weights, and
  made a major scale. A WAV file of 4.29 GB had the right sizes in its header, and one more round was
  refused. One core wrote the same bytes as four.
- **Large text.** Two million typed rounds, 100,000 methods, 99,999 `repeat` lines, a lead of 200,000
  changes, a calling of five million letters and a line of 20 MB were each read or refused within 2 s.
- **Lookalikes.** Weights such as `4,5`, `1,000` and `10-2-14`, an `O` for a `0`, a no-break space, UTF-16
  and a WAV file as the score were all refused, and never misread.
- **Options.** Empty, repeated and missing values, `-`, folders, and names of 255 bytes or in bad UTF-8.
- **Streams and several runs.** A terminal, a socket and non-blocking pipes all worked. Four runs that
  wrote one WAV file at once always left a whole one. Replacing or moving the score during a run did no
  harm. Ctrl-C during the audio kept the old file, and the next run removed the hidden partial one.
