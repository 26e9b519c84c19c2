// What it means for a score to be read from its lines, and why `parse` keeps to that line by line.
part of notation

spec fn has_words(line: Str) -> Bool { words_in(line) returns _ and not words_in(line).is_empty() }

spec fn with_words(lines: [Str]) -> [Str] { lines.filter(line => has_words(line)) }

spec fn asks_for_gap(line: Str) -> Bool {
  has_words(line) and words_in(line) is ["handstroke", "gap"]
}

spec fn has_gap(parsed: Score?) -> Bool { parsed is some(so_far) and so_far.has_handstroke_gap }

spec fn is_typed(words: [Str]) -> Bool { words is [word, ..] and Keyword.from_name(word) is none }

spec fn are_typed(lines: [Str]) -> Bool {
  every i in 1..lines.size { has_words(lines[i]) and is_typed(words_in(lines[i])) }
}

spec fn is_built_by(weights: [Grams], rounds: [List<Int>], lines: [Str]) -> Bool {
  line = lines.last() else return false
  if not has_words(line) { return false }
  if lines.size == 1 {
    return rounds.is_empty()
      and parse_weights(words_in(line)) returns written
      and written == weights
  }

  any count in 0..=rounds.size {
    is_built_by(weights, rounds[..count], lines[..lines.size - 1])
      and line_gives(words_in(line), rounds[..count], rounds)
  }
}

// Whether a line may turn these rounds into those. It doesn't say which ones a `ring` adds.
spec fn line_gives(words: [Str], before: [List<Int>], after: [List<Int>]) -> Bool {
  word = words.first() else return false
  match Keyword.from_name(word) {
    none => parse_round(words) returns round and after == before + [round]
    some(:method | :handstroke) => after == before
    some(:ring) => touch.is_continued(before, after)
    some(:repeat) => words.size == 2
      and parse_count(words[1]) returns times
      and touch.is_repeated(before, times, after)
  }
}

// Whether a line with these words may turn what had been read into this.
spec fn is_step(words: [Str], before: Score?, after: Score?) -> Bool {
  now = after else return false
  so_far = before
    else return now.rounds.is_empty()
      and parse_weights(words) returns weights
      and weights == now.weights
  now.weights == so_far.weights and line_gives(words, so_far.rounds, now.rounds)
}

spec fn is_read_from(score: Score, lines: [Str]) -> Bool {
  lines.size == score.rounds.size + 1
    and are_typed(lines)
    and (every line in lines { has_words(line) })
    and (parse_weights(words_in(lines[0])) returns weights and weights == score.weights)
    and every i, round in score.rounds {
      parse_round(words_in(lines[i + 1])) returns written and written == round
    }
}

// Whether `parsed` is the start of `score`, and these words are what comes next.
spec fn is_next_line(score: Score, parsed: Score?, words: [Str]) -> Bool {
  so_far = parsed else return parse_weights(words) returns _
  count = so_far.rounds.size
  so_far.weights == score.weights
    and count < score.rounds.size
    and is_typed(words)
    and (if count > 0 { so_far.rounds[count - 1] == score.rounds[count - 1] })
    and (parse_round(words) returns round and round == score.rounds[count])
}

// What holds of `parsed` once the first `count` lines have been read.
spec fn has_read(parsed: Score?, lines: [Str], count: Size) -> Bool {
  require count <= lines.size

  done = with_words(lines[..count])
  so_far = parsed else return done.is_empty()
  is_built_by(so_far.weights, so_far.rounds, done)
    and if are_typed(with_words(lines)) { is_read_from(so_far, done) }
}

// If the lines spell out a good score, the next one is a line that `add_line` accepts.
proof fn good_line_comes_next(parsed: Score?, lines: [Str], index: Size) {
  require index < lines.size and has_words(lines[index]) and has_read(parsed, lines, index)
  claim every score: Score {
    if is_read_from(score, with_words(lines)) {
      is_next_line(score, parsed, words_in(lines[index]))
    }
  }

  line_is_kept(lines, index)
  prove every score: Score {
    if is_read_from(score, with_words(lines)) {
      is_next_line(score, parsed, words_in(lines[index]))
    }
  } by {
    next_line_follows(score, with_words(lines), parsed, with_words(lines[..index]), lines[index])
  }
}

proof fn next_line_follows(score: Score, lines: [Str], parsed: Score?, done: [Str], line: Str) {
  require is_read_from(score, lines)
  require done.size < lines.size and lines[..done.size] == done and lines[done.size] == line
  require if parsed is some(so_far) { is_read_from(so_far, done) } else { done.is_empty() }
  claim is_next_line(score, parsed, words_in(line))
}

// A line that `add_line` accepts keeps `has_read` true.
proof fn line_is_added(before: Score?, after: Score?, lines: [Str], index: Size) {
  require index < lines.size and has_words(lines[index]) and has_read(before, lines, index)
  require is_step(words_in(lines[index]), before, after)
  claim has_read(after, lines, index + 1)

  line_is_kept(lines, index)
  if before is some(so_far) and after is some(now) {
    prove now.rounds[..so_far.rounds.size] == so_far.rounds
  }
}

// Where a line with words comes among all those that have them.
proof fn line_is_kept(lines: [Str], index: Size) {
  require index < lines.size and has_words(lines[index])
  claim with_words(lines[..index + 1]) == with_words(lines[..index]) + [lines[index]]
  claim with_words(lines) == with_words(lines[..index + 1]) + with_words(lines[index + 1..])
}
