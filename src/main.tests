// These tests run the real main on a simulated machine.
import math { tau }
import server/scenarios { CommandResult, read_file, read_file_bytes, run_command, start_command }
import ./helpers { score_of }
import ./score { Grams }
import ./voice

pub const three_bells = "weights 4 6 9\n123\n213\n"

pub const three_bells_summary = """
  2 rounds on 3 bells, with 479 ms between blows

                pull at  pull at    pause to  pause to  pause to    mean  worst
  bell  weight     hand     back  go earlier      stay  go later   error  error
     1    4 kg    5.9 N    5.9 N           -         -   1123 ms  4.5 ms   6 ms
     2    6 kg    8.8 N    8.8 N      111 ms         -         -  4.5 ms   6 ms
     3    9 kg   13.2 N   13.2 N           -    531 ms         -  5.0 ms   7 ms

  """

pub fn with_tool(scene: fn()) {
  scenarios.run(main, autostart: false, files: [("score", three_bells)], scene)
}

pub fn refused(exit_code: u8, message: Str) -> CommandResult {
  CommandResult { exit_code, stderr: "belltower: {message}\n" }
}

fn checked(changes: Int, comes_round: Str, is_true: Str) -> CommandResult {
  CommandResult { stdout: "changes: {changes}\ncomes round: {comes_round}\ntrue: {is_true}\n" }
}

test "the score comes from a file or from standard input" with scenarios {
  with_tool(() => {
    expect run_command("score") == CommandResult { stdout: three_bells_summary }
    expect run_command("", input: three_bells) == run_command("score")
    expect run_command("x") == refused(2, "\"x\": no such file or folder")
    expect run_command("--help").stdout.contains("usage")
  })
}

test "a score that breaks a rule is refused" with scenarios {
  with_tool(() => {
    expect run_command("", input: "{three_bells}321")
      == refused(1, "line 4: bell 3 can't move from place 3 to place 1 in one change")
    expect run_command("", input: "{three_bells}21")
      == refused(1, "line 4: bell 3 is missing from the round")
    expect run_command("", input: "{three_bells}212")
      == refused(1, "line 4: bell 2 is in the round more than once")
    expect run_command("", input: "") == refused(1, "there are no rounds to ring")
  })
}

test "the pace can be set, and one that's too quick for the bells is reported" with scenarios {
  with_tool(() => {
    expect run_command("score --gap 900").stdout.contains("with 900 ms between blows")
    expect not run_command("score --gap 900").stdout.contains("didn't sound")
    expect run_command("score --gap 100").stdout.contains("1 round didn't sound in the order")
    expect run_command("score --gap {each("0", "60001", "fast")}").exit_code == 2
  })
}

test "no round counts as in order while a bell is rounds behind the others" with scenarios {
  with_tool(() => {
    // This is heard as 12 112 112 112…, since the light bell keeps time and the heavy one can't.
    score = "weights 1 1000\n" + "12\n21\n".repeat(10)
    expect run_command("--gap 400", input: score).stdout.contains("19 rounds didn't sound")
  })
}

test "the errors file has a heading and a line for each blow" with scenarios {
  with_tool(() => {
    expect run_command("score --errors e.csv") == CommandResult { stdout: three_bells_summary }
    lines = (read_file("e.csv") else "").lines()
    expect lines.size == 7 and lines[4].starts_with("2,1,2,back,8.8290,111,")
  })
}

test "the audio is silent until the first blow's reported time" with scenarios {
  with_tool(() => {
    expect run_command("score --audio a.wav --errors e.csv")
      == CommandResult { stdout: three_bells_summary }
    first_blow = (read_file("e.csv") else "").lines()[1]
    struck = first_blow.split(',').get(7)?.to_int() else panic("the bell was silent")
    audio = read_file_bytes("a.wav") else panic("there's no audio")
    expect audio.le32(40) == u32(audio.size - 44)

    // A voice's first sample is 0.
    expect audio[44..].find_where(byte => byte != 0) == 2 * (48 * struck + 1)
  })
}

test "every sound in the audio begins with a blow in the errors file" with scenarios {
  with_tool(() => {
    // These bells die away between blows.
    score = "weights 0.01 0.012 0.02\n123\n213\n231\n"
    expect run_command("--audio a.wav --errors e.csv --gap 800", input: score).exit_code == 0
    blows =
      (read_file("e.csv") else "").lines()[1..].filter_map(line => line.split(',').get(7)?.to_int())
    audio = read_file_bytes("a.wav") else panic("there's no audio")

    var onsets = List<Int>(), last_sound = -48
    for i in 0..(audio.size - 44) / 2 {
      if audio.le16(44 + 2 * i) == 0 { continue }
      if i - last_sound > 480 { onsets.push(i / 48) }
      last_sound = i
    }

    expect blows.size == 9 and onsets == blows
  })
}

// A line of the errors file.
data Row { round: Int, place: Int, bell: Int, due: Int, struck: Int, error: Int }

// Rings a score, and returns the rows of its errors and the samples of its audio.
fn ring_to_files(text: Str) -> (List<Row>, List<Int>) {
  expect run_command("--audio a.wav --errors e.csv", input: text).exit_code == 0
  rows = (read_file("e.csv") else panic("there are no errors")).lines()[1..].map(line => {
    [round, place, bell, _, due, struck, error] =
      line.split(',').filter_map(cell => cell.to_int()) else panic("the bell was silent")
    Row { round, place, bell, due, struck, error }
  })

  audio = read_file_bytes("a.wav") else panic("there's no audio")
  (rows, List.filled_by((audio.size - 44) / 2, i => Int(i16.wrap(audio.load_le16(44 + 2 * i)))))
}

// How much of a pitch there is in these samples.
fn strength(samples: [Int], hertz: F64) -> F64 {
  var x = 0.0, y = 0.0
  for i, sample in samples {
    angle = tau * hertz * F64(i) / 48_000.0
    x += F64(sample) * angle.cos()
    y += F64(sample) * angle.sin()
  }

  x.hypot(y)
}

test "each blow in the errors file sounds at the pitch of the bell that it names" with scenarios {
  with_tool(() => {
    // The weights are out of order, and the pitches are worked by hand: 700 Hz for 500 kg is
    // 1,758 Hz for 5 kg, and the others are 2, 4 and 5 semitones higher.
    (rows, samples) = ring_to_files("weights 3 5 2 4\n1234\n2143\n2413\n4231\n4321\n")
    pitches = [2215.3, 1758.3, 2347.1, 1973.6]
    expect rows.size == 20
    for row in rows {
      opening = samples[48 * row.struck..][..48 * 50]
      expect pitches.find_max_by(hertz => strength(opening, hertz)) == row.bell - 1
    }
  })
}

// Adds up the voices of the bells that the rows name, each from its row's time. The errors don't
// say how hard a bell was struck, so that's fitted to its first 100 ms, when no other bell strikes.
fn audio_from(rows: [Row], voices: [voice.Voice], heard: [Int]) -> List<Int> {
  var totals = List<Int>()
  for row in rows {
    (sound, start) = (voices[row.bell - 1].samples[..], 48 * row.struck)
    totals.grow_to(start + sound.size, 0)
    var overlap = 0.0, power = 0.0
    for i, sample in sound[..4800] {
      overlap += F64(heard[start + i] * 32768 - totals[start + i]) * F64(sample)
      power += F64(sample) * F64(sample)
    }

    gain = (overlap / power).round().to_int() else panic("a voice isn't silent")
    expect gain > 3200
    for i, sample in sound { totals[start + i] += gain * sample }
  }

  totals.map(total => total >> 15)
}

// Heavier bells sound for longer, which is slow to test.
type LightBell = Grams where it <= 5000

type LightTower = List<LightBell> where 2 <= it.size <= 5

test "the errors follow the score, and the audio is their blows and nothing else" (
  weights: LightTower,
  changes: [u16; 3],
  has_handstroke_gap: Bool,
) with scenarios {
  set_time_limit(120s)
  score = score_of(weights.map(grams => grams), changes)
  text = "weights {weights.map(grams => "{grams / 1000}.{(grams % 1000).zero_pad(3)}").join(" ")}\n"
    + (if has_handstroke_gap { "handstroke gap\n" } else { "" })
    + score.rounds.map(round => round.map(bell => "{bell}").join(" ")).join("\n")
  with_tool(() => {
    (rows, samples) = ring_to_files(text)
    expect rows.map(row => row.bell) == score.rounds.flat_map(round => round)
    for i, row in rows {
      expect (row.round, row.place) == (i / weights.size + 1, i % weights.size + 1)
      silences = if has_handstroke_gap and row.round >= 3 { 1 } else { 0 }
      expect row.due == rows[0].due + (i + silences) * tower.natural_gap(score)
      expect row.error == row.struck - row.due
    }

    expected = audio_from(rows, voice.voices(score.weights), samples)
    expect samples.size == expected.size
    expect every i, sample in samples { sample == expected[i] }
  })
}

test "a reader that goes away ends the tool with 141" with scenarios {
  with_tool(() => {
    process = start_command("score")
    process.close_output()
    expect process.wait_for_exit(1m) == 141
  })
}

test "--rows and --check print their answers, and take no other option" with scenarios {
  with_tool(() => {
    expect run_command("score --rows") == CommandResult { stdout: three_bells }
    expect run_command("score --check") == checked(1, "no", "yes")
    (option, opposite) = each(("--rows", "--check"), ("--check", "--rows"))
    expect run_command(option, input: "{three_bells}21")
      == refused(1, "line 4: bell 3 is missing from the round")

    mixed =
      run_command("score {option} {each(opposite, "--gap 500", "--audio out", "--errors out")}")
    expect mixed.exit_code == 2 and mixed.stdout == "" and read_file_bytes("out") is none
    expect mixed.stderr.contains("can't be used with another option")
  })
}

test "--rows writes out methods and repeats" with scenarios {
  with_tool(() => {
    score = """
      weights 4.50 6 8.0 10 11.25
      method plain 4 X4-4,2 bob 4  # the fifth bell covers
      12345
      repeat 1
      ring plain pb
      3 1 2 4 5
      """
    rounds = "12345 12345 21435 24135 42315 43215 34125 31425 13245 13425 31245 32145 23415 24315 "
      + "42135 41235 14325 13425 31245"
    expect run_command("--rows", input: score)
      == CommandResult { stdout: "weights 4.5 6 8 10 11.25\n{rounds.replace(" ", "\n")}\n" }
  })
}

test "a mistake in a method is refused with its line and the reason" with scenarios {
  with_tool(() => {
    score = "weights 4 5 6 8 11 15\n123456\nmethod odd 6 x16x13,12\nring odd\n"
    expect run_command("", input: score)
      == refused(1, "line 3: the change \"13\" leaves a place unpaired")
  })
}

test "a score rings exactly as its rows do" with scenarios {
  with_tool(() => {
    score = "weights 0.020 0.01 0.3\nmethod m 3 3.1 bob 123\n{each("", "handstroke gap\n")}"
      + "2 1 3\nrepeat 1\nring m pb\nring m"
    rows = run_command("--rows", input: score).stdout
    short = run_command("--audio a.wav --errors a.csv", input: score)
    expect short.stdout.starts_with("12 rounds on 3 bells")
    expect run_command("--audio b.wav --errors b.csv", input: rows) == short
    expect read_file("a.csv") is some(errors) and read_file("b.csv") == errors
    expect read_file_bytes("a.wav") is some(audio) and read_file_bytes("b.wav") == audio
  })
}

pub const grandsire = """
  weights 4 5 6 8 11 15
  method grandsire 5 3,1.5.1.5.1 bob 3.1 single 3.123
  123456
  repeat 7

  """

test "--check says whether a touch is true, and a false one can still be rung" with scenarios {
  with_tool(() => {
    quarter_peal = "{grandsire}ring grandsire pbpbps 20\nring grandsire pb 3\nrepeat 2\n"
    expect run_command("--check", input: quarter_peal) == checked(1260, "yes", "yes")
    expect run_command("--check", input: "{grandsire}ring grandsire pbpp\nrepeat 3\n")
      == checked(39, "yes", "yes")

    false_touch = "{grandsire}ring grandsire pb 6\n"
    expect run_command("--check", input: false_touch)
      == checked(120, "yes", "no, 213546 is in rounds 9 69")
    expect run_command("", input: false_touch).stdout.starts_with("128 rounds on 6 bells")

    spliced = """
      weights 1 2 3 4 5 6 7 8
      method cambridge 8 -3-4-25-36-4-5-6-7,2 bob 4
      method little 8 x18x14,12
      12345678
      ring cambridge p 2
      ring little p
      """
    expect run_command("--check", input: spliced)
      == checked(72, "no", "no, 51738264 is in rounds 31 71")
  })
}

test "a handstroke gap is one gap of the pace that's set, and errors are measured from it"
    with scenarios {
  with_tool(() => {
    score = "weights 4 6 9\nhandstroke gap  # as in most towers\n123\n123\n213\n231\n321\n"
    expect run_command("--gap 600 --errors e.csv", input: score).exit_code == 0
    expect read_file("e.csv") == """
      round,place,bell,stroke,pull_newtons,pause_ms,due_ms,struck_ms,error_ms
      1,1,1,hand,5.8860,1104,1641,1638,-3
      1,2,2,hand,8.8290,1666,2241,2238,-3
      1,3,3,hand,13.2435,2226,2841,2838,-3
      2,1,1,back,5.8860,1007,3441,3447,6
      2,2,2,back,8.8290,953,4041,4047,6
      2,3,3,back,13.2435,894,4641,4648,7
      3,1,2,hand,5.3517,912,5841,5841,0
      3,2,1,hand,3.6023,2171,6441,6442,1
      3,3,3,hand,7.9807,1449,7041,7042,1
      4,1,2,back,4.4145,778,7641,7646,5
      4,2,3,back,6.6217,107,8241,8247,6
      4,3,1,back,2.9430,1445,8841,8845,4
      5,1,3,hand,8.1541,806,10041,10041,0
      5,2,2,hand,5.4807,2072,10641,10641,0
      5,3,1,hand,3.6742,1532,11241,11241,0

      """
  })
}

test "a handstroke gap makes no difference to --check" with scenarios {
  with_tool(() => {
    score = grandsire.replace("method", "handstroke gap\nmethod") + "ring grandsire pb 6\n"
    expect run_command("--check", input: score)
      == checked(120, "yes", "no, 213546 is in rounds 9 69")
  })
}

test "a mistake in a handstroke gap is refused with its line and the reason" with scenarios {
  with_tool(() => {
    expect run_command("", input: "weights 4 6 9\n123\nhandstroke gap\n213\n")
      == refused(1, "line 3: \"handstroke gap\" has to come before the first round")
    expect run_command("", input: "weights 4 6 9\nhandstroke gap\n\nhandstroke gap\n123\n")
      == refused(1, "line 4: there's already a handstroke gap")
    expect run_command("", input: "weights 4 6 9\nhandstroke gap 2\n123\n")
      == refused(1, "line 2: expected \"handstroke gap\"")
  })
}

fn summary_of(score: Str) -> Text {
  result = run_command("", input: score)
  expect result.exit_code == 0 and result.stderr == ""
  result.stdout
}

test "the summary tells of a handstroke gap, which is made by pausing for longer" with scenarios {
  with_tool(() => {
    weights = "weights 4 5 6 8 11 15\n"
    course = "method plain 6 x16x16x16,12\n123456\nrepeat 7\nring plain\nrepeat 2\n"
    expect summary_of(weights + course) == """
      70 rounds on 6 bells, with 209 ms between blows

                    pull at  pull at    pause to  pause to  pause to    mean  worst
      bell  weight     hand     back  go earlier      stay  go later   error  error
         1    4 kg    3.7 N    2.9 N      147 ms    330 ms    566 ms  0.4 ms   6 ms
         2    5 kg    4.6 N    3.7 N      111 ms    295 ms    531 ms  0.9 ms   7 ms
         3    6 kg    5.8 N    4.8 N       96 ms    280 ms    517 ms  0.7 ms   6 ms
         4    8 kg    9.1 N    7.8 N       99 ms    286 ms    519 ms  0.7 ms   6 ms
         5   11 kg   15.5 N   13.5 N      104 ms    291 ms    523 ms  0.6 ms   7 ms
         6   15 kg   26.5 N   22.4 N      111 ms    289 ms    530 ms  0.4 ms   7 ms

      """
    expect summary_of("{weights}handstroke gap\n{course}") == """
      70 rounds on 6 bells, with 209 ms between blows and a handstroke gap

                    pull at  pull at    pause to  pause to  pause to    mean  worst
      bell  weight     hand     back  go earlier      stay  go later   error  error
         1    4 kg    3.7 N    2.9 N      273 ms    374 ms    691 ms  0.4 ms   6 ms
         2    5 kg    4.6 N    3.7 N      237 ms    339 ms    657 ms  1.0 ms   7 ms
         3    6 kg    5.8 N    4.8 N      222 ms    323 ms    642 ms  0.5 ms   6 ms
         4    8 kg    9.1 N    7.8 N      225 ms    330 ms    645 ms  0.3 ms   6 ms
         5   11 kg   15.5 N   13.5 N      229 ms    335 ms    649 ms  0.5 ms   7 ms
         6   15 kg   26.5 N   22.4 N      237 ms    333 ms    656 ms  0.5 ms   7 ms

      """
  })
}

test "heavy bells leave a handstroke gap at the tower's own pace" with scenarios {
  with_tool(() => {
    score = """
      weights 250 270 300 350 450 520 700 1000
      method little 8 x18x14,12
      handstroke gap
      12345678
      repeat 7
      ring little
      """
    expect summary_of(score) == """
      64 rounds on 8 bells, with 300 ms between blows and a handstroke gap

                      pull at   pull at    pause to  pause to  pause to    mean  worst
      bell   weight      hand      back  go earlier      stay  go later   error  error
         1   250 kg   217.0 N   183.9 N      520 ms    592 ms   1120 ms  1.1 ms  13 ms
         2   270 kg   234.1 N   198.7 N      446 ms    620 ms   1047 ms  1.0 ms  12 ms
         3   300 kg   259.9 N   220.7 N      413 ms    586 ms   1015 ms  0.9 ms  13 ms
         4   350 kg   303.9 N   257.5 N      363 ms    538 ms    968 ms  0.9 ms  13 ms
         5   450 kg   451.3 N   375.8 N      358 ms    523 ms    962 ms  0.8 ms  13 ms
         6   520 kg   570.9 N   488.3 N      363 ms    533 ms    966 ms  0.8 ms  14 ms
         7   700 kg   937.4 N   822.9 N      372 ms    542 ms    974 ms  0.6 ms  14 ms
         8  1000 kg  1738.3 N  1469.6 N      386 ms    531 ms    988 ms  0.8 ms  15 ms

      """
  })
}

test "a bare carriage return ends a line and its comment, and counts as a line" with scenarios {
  with_tool(() => {
    score = each("weights 4 6 9\n123 # a\r213\r231\n", "weights 4 6 9\r123\r213\r231\r")
    expect run_command("--rows", input: score)
      == CommandResult { stdout: "weights 4 6 9\n123\n213\n231\n" }
    expect run_command("--check", input: "weights 4 6 9\r\n123\r213\r\n312\r")
      == refused(1, "line 4: bell 2 can't move from place 1 to place 3 in one change")
  })
}

test "the summary shows the heavy bells falling behind a pace that's too quick" with scenarios {
  with_tool(() => {
    score =
      "weights 4 5 6 8 11 15\nmethod plain 6 x16x16x16,12\n123456\nrepeat 7\nring plain\nrepeat 2\n"
    summary = """
      70 rounds on 6 bells, with 130 ms between blows

                    pull at  pull at    pause to  pause to  pause to       mean    worst
      bell  weight     hand     back  go earlier      stay  go later      error    error
         1    4 kg   10.3 N   10.3 N        1 ms    104 ms    266 ms     9.2 ms    39 ms
         2    5 kg   12.9 N   12.9 N        1 ms     68 ms    224 ms    33.0 ms   165 ms
         3    6 kg   15.5 N   15.5 N        1 ms     47 ms    181 ms    59.0 ms   271 ms
         4    8 kg   20.6 N   20.6 N        1 ms     14 ms    105 ms   129.6 ms   446 ms
         5   11 kg   28.3 N   28.3 N        1 ms      1 ms      1 ms   406.6 ms   793 ms
         6   15 kg   38.6 N   38.6 N        1 ms      1 ms      1 ms  1973.0 ms  3405 ms

      69 rounds didn't sound in the order asked for. This tower's own gap is 209 ms.

      """
    expect run_command("--gap 130", input: score) == CommandResult { stdout: summary }
  })
}

test "--rows has one spelling for weights and bells, and no byte order mark" with scenarios {
  with_tool(() => {
    score = """
      \u{feff}weights 0.010 2 3 4 5 6 7 8 9 10 11.50 20000
      1234567890et
      2 1 4 3 6 5 8 7 10 9 12 11
      2 4 1 6 3 8 5 0 7 T 9 e
      """
    rows = "weights 0.01 2 3 4 5 6 7 8 9 10 11.5 20000\n1234567890ET\n2143658709TE\n241638507T9E\n"
    expect run_command("--rows", input: score) == CommandResult { stdout: rows }
  })
}

test "--check finds a course of Stedman true, and a score with no changes too" with scenarios {
  with_tool(() => {
    stedman = """
      weights 4 5 6 7 8 10 12 15
      method stedman 7 3.1.7.3.1.3,1
      12345678
      repeat 1
      ring stedman
      """
    expect run_command("--check", input: stedman) == checked(84, "yes", "yes")
    expect run_command("--check", input: "weights 4 6 9\n321\nrepeat 5\n")
      == checked(0, "yes", "yes")
  })
}
