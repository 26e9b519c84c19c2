// Runs the real main, to test what the errors file and the audio hold, and that they agree.
import server/scenarios { CommandResult, read_file, read_file_bytes, run_command }
import ./helpers { decode_samples, score_of, strength, weights_line }
import ./main { three_bells_summary, with_tool }
import ./score { Grams }
import ./tower
import ./voice

// A line of the errors file.
data Row { round: Int, place: Int, bell: Int, due: Int, struck: Int, error: Int }

fn read_rows(name: Str) -> List<Row> {
  (read_file(name) else panic("there are no errors")).lines()[1..].map(line => {
    [round, place, bell, _, due, struck, error] =
      line.split(',').filter_map(cell => cell.to_int()) else panic("the bell was silent")
    Row { round, place, bell, due, struck, error }
  })
}

// Rings a score, and returns the rows of its errors and the samples of its audio.
fn ring_to_files(text: Str, options: Str = "") -> (List<Row>, List<Int>) {
  expect run_command("--audio a.wav --errors e.csv {options}", input: text).exit_code == 0
  audio = read_file_bytes("a.wav") else panic("there's no audio")
  (read_rows("e.csv"), decode_samples(audio[44..]))
}

// ---- The errors ----

test "the errors file has a heading and a line for each blow" with scenarios {
  with_tool(() => {
    expect run_command("score --errors e.csv") == CommandResult { stdout: three_bells_summary }
    lines = (read_file("e.csv") else "").lines()
    expect lines.size == 7 and lines[4].starts_with("2,1,2,back,8.8290,111,")
  })
}

test "a handstroke gap is one gap of the pace that's set, and errors are measured from it"
    with scenarios {
  with_tool(() => {
    score = "weights 4 6 9\nhandstroke gap  # as in most towers\n123\n123\n213\n231\n321\n"
    expect run_command("--gap 600 --errors e.csv", input: score).exit_code == 0
    expect read_file("e.csv") == """
      round,place,bell,stroke,pull_newtons,pause_ms,due_ms,struck_ms,error_ms
      1,1,1,hand,5.8860,1104,1641,1638,-3
      1,2,2,hand,8.8290,1666,2241,2238,-3
      1,3,3,hand,13.2435,2226,2841,2838,-3
      2,1,1,back,5.8860,1007,3441,3447,6
      2,2,2,back,8.8290,953,4041,4047,6
      2,3,3,back,13.2435,894,4641,4648,7
      3,1,2,hand,5.3517,912,5841,5841,0
      3,2,1,hand,3.6023,2171,6441,6442,1
      3,3,3,hand,7.9807,1449,7041,7042,1
      4,1,2,back,4.4145,778,7641,7646,5
      4,2,3,back,6.6217,107,8241,8247,6
      4,3,1,back,2.9430,1445,8841,8845,4
      5,1,3,hand,8.1541,806,10041,10041,0
      5,2,2,hand,5.4807,2072,10641,10641,0
      5,3,1,hand,3.6742,1532,11241,11241,0

      """
  })
}

// ---- The audio, against the errors ----

test "the audio is silent until the first blow's reported time" with scenarios {
  with_tool(() => {
    expect run_command("score --audio a.wav --errors e.csv")
      == CommandResult { stdout: three_bells_summary }
    audio = read_file_bytes("a.wav") else panic("there's no audio")
    expect audio.le32(40) == u32(audio.size - 44)

    // A voice's first sample is 0.
    expect audio[44..].find_where(byte => byte != 0) == 2 * (48 * read_rows("e.csv")[0].struck + 1)
  })
}

test "every sound in the audio begins with a blow in the errors file" with scenarios {
  with_tool(() => {
    // These bells die away between blows.
    (rows, samples) = ring_to_files("weights 0.01 0.012 0.02\n123\n213\n231\n", "--gap 800")
    var onsets = List<Int>(), last_sound = -48
    for i, sample in samples {
      if sample == 0 { continue }
      if i - last_sound > 480 { onsets.push(i / 48) }
      last_sound = i
    }

    expect rows.size == 9 and onsets == rows.map(row => row.struck)
  })
}

test "each blow in the errors file sounds at the pitch of the bell that it names" with scenarios {
  with_tool(() => {
    // The weights are out of order, and the pitches are worked by hand: 700 Hz for 500 kg is
    // 1,758 Hz for 5 kg, and the others are 2, 4 and 5 semitones higher.
    (rows, samples) = ring_to_files("weights 3 5 2 4\n1234\n2143\n2413\n4231\n4321\n")
    pitches = [2215.3, 1758.3, 2347.1, 1973.6]
    expect rows.size == 20
    for row in rows {
      opening = samples[48 * row.struck..][..48 * 50]
      expect pitches.find_max_by(hertz => strength(opening, hertz)) == row.bell - 1
    }
  })
}

// Adds up the voices of the bells that the rows name, each from its row's time. The errors don't
// say how hard a bell was struck, so that's fitted to its first 100 ms, when no other bell strikes.
fn audio_from(rows: [Row], voices: [voice.Voice], heard: [Int]) -> List<Int> {
  var totals = List<Int>()
  for row in rows {
    (sound, start) = (voices[row.bell - 1].samples[..], 48 * row.struck)
    totals.grow_to(start + sound.size, 0)
    var overlap = 0.0, power = 0.0
    for i, sample in sound[..4800] {
      overlap += F64(heard[start + i] * 32768 - totals[start + i]) * F64(sample)
      power += F64(sample) * F64(sample)
    }

    gain = (overlap / power).round().to_int() else panic("a voice isn't silent")
    expect gain > 3200
    for i, sample in sound { totals[start + i] += gain * sample }
  }

  totals.map(total => total >> 15)
}

// Heavier bells sound for longer, which is slow to test.
type LightBell = Grams where it <= 5000
type LightTower = List<LightBell> where 2 <= it.size <= 5

test "the errors follow the score, and the audio is their blows and nothing else" (
  weights: LightTower,
  changes: [u16; 3],
  has_handstroke_gap: Bool,
) with scenarios {
  set_time_limit(120s)
  score = score_of(weights.map(grams => grams), changes)
  text = "{weights_line(score.weights)}\n"
    + (if has_handstroke_gap { "handstroke gap\n" } else { "" })
    + score.rounds.map(round => round.map(bell => "{bell}").join(" ")).join("\n")
  with_tool(() => {
    (rows, samples) = ring_to_files(text)
    expect rows.map(row => row.bell) == score.rounds.flat_map(round => round)
    for i, row in rows {
      expect (row.round, row.place) == (i / weights.size + 1, i % weights.size + 1)
      silences = if has_handstroke_gap and row.round >= 3 { 1 } else { 0 }
      expect row.due == rows[0].due + (i + silences) * tower.natural_gap(score)
      expect row.error == row.struck - row.due
    }

    expected = audio_from(rows, voice.voices(score.weights), samples)
    expect samples.size == expected.size
    expect every i, sample in samples { sample == expected[i] }
  })
}
