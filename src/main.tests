// Runs the real main on a simulated machine, to test what it reads and prints. The tests of the
// files that it writes are in outputs.tests and errors_and_audio.tests, which share these helpers.
import server/scenarios { CommandResult, read_file, read_file_bytes, run_command, start_command }

pub const three_bells = "weights 4 6 9\n123\n213\n"

pub const three_bells_summary = """
  2 rounds on 3 bells, with 479 ms between blows

                pull at  pull at    pause to  pause to  pause to    mean  worst
  bell  weight     hand     back  go earlier      stay  go later   error  error
     1    4 kg    5.9 N    5.9 N           -         -   1123 ms  4.5 ms   6 ms
     2    6 kg    8.8 N    8.8 N      111 ms         -         -  4.5 ms   6 ms
     3    9 kg   13.2 N   13.2 N           -    531 ms         -  5.0 ms   7 ms

  """

// These are parts of scores, and a handstroke gap can go between the weights and either of the
// others.
const six_bells = "weights 4 5 6 8 11 15\n"
const plain_course = "method plain 6 x16x16x16,12\n123456\nrepeat 7\nring plain\nrepeat 2\n"
const grandsire = "method grandsire 5 3,1.5.1.5.1 bob 3.1 single 3.123\n123456\nrepeat 7\n"

pub fn with_tool(scene: fn()) {
  scenarios.run(main, autostart: false, files: [("score", three_bells)], scene)
}

pub fn refused(exit_code: u8, message: Str) -> CommandResult {
  CommandResult { exit_code, stderr: "belltower: {message}\n" }
}

fn checked(changes: Int, comes_round: Str, is_true: Str) -> CommandResult {
  CommandResult { stdout: "changes: {changes}\ncomes round: {comes_round}\ntrue: {is_true}\n" }
}

fn summary_of(score: Str) -> Text {
  result = run_command("", input: score)
  expect result.exit_code == 0 and result.stderr == ""
  result.stdout
}

// ---- Reading a score ----

test "the score comes from a file or from standard input" with scenarios {
  with_tool(() => {
    expect run_command("score") == CommandResult { stdout: three_bells_summary }
    expect run_command("", input: three_bells) == run_command("score")
    expect run_command("x") == refused(2, "\"x\": no such file or folder")
    expect run_command("--help").stdout.contains("usage")
  })
}

test "a bare carriage return ends a line and its comment, and counts as a line" with scenarios {
  with_tool(() => {
    score = each("weights 4 6 9\n123 # a\r213\r231\n", "weights 4 6 9\r123\r213\r231\r")
    expect run_command("--rows", input: score)
      == CommandResult { stdout: "weights 4 6 9\n123\n213\n231\n" }
    expect run_command("--check", input: "weights 4 6 9\r\n123\r213\r\n312\r")
      == refused(1, "line 4: bell 2 can't move from place 1 to place 3 in one change")
  })
}

test "a score that breaks a rule is refused" with scenarios {
  with_tool(() => {
    expect run_command("", input: "{three_bells}321")
      == refused(1, "line 4: bell 3 can't move from place 3 to place 1 in one change")
    expect run_command("", input: "{three_bells}21")
      == refused(1, "line 4: bell 3 is missing from the round")
    expect run_command("", input: "{three_bells}212")
      == refused(1, "line 4: bell 2 is in the round more than once")
    expect run_command("", input: "") == refused(1, "there are no rounds to ring")
  })
}

test "a mistake in a method is refused with its line and the reason" with scenarios {
  with_tool(() => {
    score = "weights 4 5 6 8 11 15\n123456\nmethod odd 6 x16x13,12\nring odd\n"
    expect run_command("", input: score)
      == refused(1, "line 3: the change \"13\" leaves a place unpaired")
  })
}

test "a mistake in a handstroke gap is refused with its line and the reason" with scenarios {
  with_tool(() => {
    expect run_command("", input: "weights 4 6 9\n123\nhandstroke gap\n213\n")
      == refused(1, "line 3: \"handstroke gap\" has to come before the first round")
    expect run_command("", input: "weights 4 6 9\nhandstroke gap\n\nhandstroke gap\n123\n")
      == refused(1, "line 4: there's already a handstroke gap")
    expect run_command("", input: "weights 4 6 9\nhandstroke gap 2\n123\n")
      == refused(1, "line 2: expected \"handstroke gap\"")
  })
}

// ---- The summary ----

test "the pace can be set, and one that's too quick for the bells is reported" with scenarios {
  with_tool(() => {
    expect run_command("score --gap 900").stdout.contains("with 900 ms between blows")
    expect not run_command("score --gap 900").stdout.contains("didn't sound")
    expect run_command("score --gap 100").stdout.contains("1 round didn't sound in the order")
    expect run_command("score --gap {each("0", "60001", "fast")}").exit_code == 2
  })
}

test "the summary shows the heavy bells falling behind a pace that's too quick" with scenarios {
  with_tool(() => {
    summary = """
      70 rounds on 6 bells, with 130 ms between blows

                    pull at  pull at    pause to  pause to  pause to       mean    worst
      bell  weight     hand     back  go earlier      stay  go later      error    error
         1    4 kg   10.3 N   10.3 N        1 ms    104 ms    266 ms     9.2 ms    39 ms
         2    5 kg   12.9 N   12.9 N        1 ms     68 ms    224 ms    33.0 ms   165 ms
         3    6 kg   15.5 N   15.5 N        1 ms     47 ms    181 ms    59.0 ms   271 ms
         4    8 kg   20.6 N   20.6 N        1 ms     14 ms    105 ms   129.6 ms   446 ms
         5   11 kg   28.3 N   28.3 N        1 ms      1 ms      1 ms   406.6 ms   793 ms
         6   15 kg   38.6 N   38.6 N        1 ms      1 ms      1 ms  1973.0 ms  3405 ms

      69 rounds didn't sound in the order asked for. This tower's own gap is 209 ms.

      """
    expect run_command("--gap 130", input: "{six_bells}{plain_course}")
      == CommandResult { stdout: summary }
  })
}

test "no round counts as in order while a bell is rounds behind the others" with scenarios {
  with_tool(() => {
    // This is heard as 12 112 112 112…, since the light bell keeps time and the heavy one can't.
    score = "weights 1 1000\n" + "12\n21\n".repeat(10)
    expect run_command("--gap 400", input: score).stdout.contains("19 rounds didn't sound")
  })
}

test "the summary tells of a handstroke gap, which is made by pausing for longer" with scenarios {
  with_tool(() => {
    expect summary_of("{six_bells}{plain_course}") == """
      70 rounds on 6 bells, with 209 ms between blows

                    pull at  pull at    pause to  pause to  pause to    mean  worst
      bell  weight     hand     back  go earlier      stay  go later   error  error
         1    4 kg    3.7 N    2.9 N      147 ms    330 ms    566 ms  0.4 ms   6 ms
         2    5 kg    4.6 N    3.7 N      111 ms    295 ms    531 ms  0.9 ms   7 ms
         3    6 kg    5.8 N    4.8 N       96 ms    280 ms    517 ms  0.7 ms   6 ms
         4    8 kg    9.1 N    7.8 N       99 ms    286 ms    519 ms  0.7 ms   6 ms
         5   11 kg   15.5 N   13.5 N      104 ms    291 ms    523 ms  0.6 ms   7 ms
         6   15 kg   26.5 N   22.4 N      111 ms    289 ms    530 ms  0.4 ms   7 ms

      """
    expect summary_of("{six_bells}handstroke gap\n{plain_course}") == """
      70 rounds on 6 bells, with 209 ms between blows and a handstroke gap

                    pull at  pull at    pause to  pause to  pause to    mean  worst
      bell  weight     hand     back  go earlier      stay  go later   error  error
         1    4 kg    3.7 N    2.9 N      273 ms    374 ms    691 ms  0.4 ms   6 ms
         2    5 kg    4.6 N    3.7 N      237 ms    339 ms    657 ms  1.0 ms   7 ms
         3    6 kg    5.8 N    4.8 N      222 ms    323 ms    642 ms  0.5 ms   6 ms
         4    8 kg    9.1 N    7.8 N      225 ms    330 ms    645 ms  0.3 ms   6 ms
         5   11 kg   15.5 N   13.5 N      229 ms    335 ms    649 ms  0.5 ms   7 ms
         6   15 kg   26.5 N   22.4 N      237 ms    333 ms    656 ms  0.5 ms   7 ms

      """
  })
}

test "heavy bells leave a handstroke gap at the tower's own pace" with scenarios {
  with_tool(() => {
    score = """
      weights 250 270 300 350 450 520 700 1000
      method little 8 x18x14,12
      handstroke gap
      12345678
      repeat 7
      ring little
      """
    expect summary_of(score) == """
      64 rounds on 8 bells, with 300 ms between blows and a handstroke gap

                      pull at   pull at    pause to  pause to  pause to    mean  worst
      bell   weight      hand      back  go earlier      stay  go later   error  error
         1   250 kg   217.0 N   183.9 N      520 ms    592 ms   1120 ms  1.1 ms  13 ms
         2   270 kg   234.1 N   198.7 N      446 ms    620 ms   1047 ms  1.0 ms  12 ms
         3   300 kg   259.9 N   220.7 N      413 ms    586 ms   1015 ms  0.9 ms  13 ms
         4   350 kg   303.9 N   257.5 N      363 ms    538 ms    968 ms  0.9 ms  13 ms
         5   450 kg   451.3 N   375.8 N      358 ms    523 ms    962 ms  0.8 ms  13 ms
         6   520 kg   570.9 N   488.3 N      363 ms    533 ms    966 ms  0.8 ms  14 ms
         7   700 kg   937.4 N   822.9 N      372 ms    542 ms    974 ms  0.6 ms  14 ms
         8  1000 kg  1738.3 N  1469.6 N      386 ms    531 ms    988 ms  0.8 ms  15 ms

      """
  })
}

test "a reader that goes away ends the tool with 141" with scenarios {
  with_tool(() => {
    process = start_command("score")
    process.close_output()
    expect process.wait_for_exit(1m) == 141
  })
}

// ---- --rows and --check ----

test "--rows and --check print their answers, and take no other option" with scenarios {
  with_tool(() => {
    expect run_command("score --rows") == CommandResult { stdout: three_bells }
    expect run_command("score --check") == checked(1, "no", "yes")
    (option, opposite) = each(("--rows", "--check"), ("--check", "--rows"))
    expect run_command(option, input: "{three_bells}21")
      == refused(1, "line 4: bell 3 is missing from the round")

    mixed =
      run_command("score {option} {each(opposite, "--gap 500", "--audio out", "--errors out")}")
    expect mixed.exit_code == 2 and mixed.stdout == "" and read_file_bytes("out") is none
    expect mixed.stderr.contains("can't be used with another option")
  })
}

test "--rows writes out methods and repeats" with scenarios {
  with_tool(() => {
    score = """
      weights 4.50 6 8.0 10 11.25
      method plain 4 X4-4,2 bob 4  # the fifth bell covers
      12345
      repeat 1
      ring plain pb
      3 1 2 4 5
      """
    rounds = "12345 12345 21435 24135 42315 43215 34125 31425 13245 13425 31245 32145 23415 24315 "
      + "42135 41235 14325 13425 31245"
    expect run_command("--rows", input: score)
      == CommandResult { stdout: "weights 4.5 6 8 10 11.25\n{rounds.replace(" ", "\n")}\n" }
  })
}

test "--rows has one spelling for weights and bells, and no byte order mark" with scenarios {
  with_tool(() => {
    score = """
      \u{feff}weights 0.010 2 3 4 5 6 7 8 9 10 11.50 20000
      1234567890et
      2 1 4 3 6 5 8 7 10 9 12 11
      2 4 1 6 3 8 5 0 7 T 9 e
      """
    rows = "weights 0.01 2 3 4 5 6 7 8 9 10 11.5 20000\n1234567890ET\n2143658709TE\n241638507T9E\n"
    expect run_command("--rows", input: score) == CommandResult { stdout: rows }
  })
}

test "a score rings exactly as its rows do" with scenarios {
  with_tool(() => {
    score = "weights 0.020 0.01 0.3\nmethod m 3 3.1 bob 123\n{each("", "handstroke gap\n")}"
      + "2 1 3\nrepeat 1\nring m pb\nring m"
    rows = run_command("--rows", input: score).stdout
    short = run_command("--audio a.wav --errors a.csv", input: score)
    expect short.stdout.starts_with("12 rounds on 3 bells")
    expect run_command("--audio b.wav --errors b.csv", input: rows) == short
    expect read_file("a.csv") is some(errors) and read_file("b.csv") == errors
    expect read_file_bytes("a.wav") is some(audio) and read_file_bytes("b.wav") == audio
  })
}

test "--check says whether a touch is true, and a false one can still be rung" with scenarios {
  with_tool(() => {
    quarter_peal = "{six_bells}{grandsire}ring grandsire pbpbps 20\nring grandsire pb 3\nrepeat 2\n"
    expect run_command("--check", input: quarter_peal) == checked(1260, "yes", "yes")
    expect run_command("--check", input: "{six_bells}{grandsire}ring grandsire pbpp\nrepeat 3\n")
      == checked(39, "yes", "yes")

    false_touch = "{six_bells}{grandsire}ring grandsire pb 6\n"
    expect run_command("--check", input: false_touch)
      == checked(120, "yes", "no, 213546 is in rounds 9 69")
    expect run_command("", input: false_touch).stdout.starts_with("128 rounds on 6 bells")

    spliced = """
      weights 1 2 3 4 5 6 7 8
      method cambridge 8 -3-4-25-36-4-5-6-7,2 bob 4
      method little 8 x18x14,12
      12345678
      ring cambridge p 2
      ring little p
      """
    expect run_command("--check", input: spliced)
      == checked(72, "no", "no, 51738264 is in rounds 31 71")
  })
}

const false_example: Str = embed "../examples/false-touch.txt"

test "--check says of the example of a false touch what README.md shows" with scenarios {
  with_tool(() => {
    expect run_command("--check", input: false_example)
      == checked(120, "yes", "no, 213546 is in rounds 9 69")
  })
}

test "--check finds a course of Stedman true, and a score with no changes too" with scenarios {
  with_tool(() => {
    stedman = """
      weights 4 5 6 7 8 10 12 15
      method stedman 7 3.1.7.3.1.3,1
      12345678
      repeat 1
      ring stedman
      """
    expect run_command("--check", input: stedman) == checked(84, "yes", "yes")
    expect run_command("--check", input: "weights 4 6 9\n321\nrepeat 5\n")
      == checked(0, "yes", "yes")
  })
}

test "a handstroke gap makes no difference to --check" with scenarios {
  with_tool(() => {
    score = "{six_bells}handstroke gap\n{grandsire}ring grandsire pb 6\n"
    expect run_command("--check", input: score)
      == checked(120, "yes", "no, 213546 is in rounds 9 69")
  })
}
