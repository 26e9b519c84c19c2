// These tests run the real main on a simulated machine.
import server/scenarios { CommandResult, read_file, read_file_bytes, run_command, start_command }

const three_bells = "weights 4 6 9\n123\n213\n"

const three_bells_summary = """
  2 rounds on 3 bells, with 479 ms between blows

                pull at  pull at    pause to  pause to  pause to    mean  worst
  bell  weight     hand     back  go earlier      stay  go later   error  error
     1    4 kg    5.9 N    5.9 N           -         -   1123 ms  4.5 ms   6 ms
     2    6 kg    8.8 N    8.8 N      111 ms         -         -  4.5 ms   6 ms
     3    9 kg   13.2 N   13.2 N           -    531 ms         -  5.0 ms   7 ms

  """

fn with_tool(scene: fn()) {
  scenarios.run(main, autostart: false, files: [("score", three_bells)], scene)
}

fn refused(exit_code: u8, message: Str) -> CommandResult {
  CommandResult { exit_code, stderr: "belltower: {message}\n" }
}

test "the score comes from a file or from standard input" with scenarios {
  with_tool(() => {
    expect run_command("score") == CommandResult { stdout: three_bells_summary }
    expect run_command("", input: three_bells) == run_command("score")
    expect run_command("x") == refused(2, "\"x\": no such file or folder")
    expect run_command("--help").stdout.contains("usage")
  })
}

test "a score that breaks a rule is refused" with scenarios {
  with_tool(() => {
    expect run_command("", input: "{three_bells}321")
      == refused(1, "line 4: bell 3 can't move from place 3 to place 1 in one change")
    expect run_command("", input: "{three_bells}21")
      == refused(1, "line 4: bell 3 is missing from the round")
    expect run_command("", input: "{three_bells}212")
      == refused(1, "line 4: bell 2 is in the round more than once")
    expect run_command("", input: "") == refused(1, "there are no rounds to ring")
  })
}

test "the pace can be set, and one that's too quick for the bells is reported" with scenarios {
  with_tool(() => {
    expect run_command("score --gap 900").stdout.contains("with 900 ms between blows")
    expect not run_command("score --gap 900").stdout.contains("didn't sound")
    expect run_command("score --gap 100").stdout.contains("1 round didn't sound in the order")
    expect run_command("score --gap {each("0", "60001", "fast")}").exit_code == 2
  })
}

test "the errors are written to a file, but never over the score" with scenarios {
  with_tool(() => {
    expect run_command("score --errors e.csv") == CommandResult { stdout: three_bells_summary }
    lines = (read_file("e.csv") else "").lines()
    expect lines.size == 7 and lines[4].starts_with("2,1,2,back,8.8290,111,")

    expect run_command("score --errors ./score")
      == refused(2, "the score and each output need a file of their own")
    expect read_file("score") == three_bells
    expect run_command("score --errors nowhere/e.csv").exit_code == 3
  })
}

test "the audio is silent until the first blow's reported time" with scenarios {
  with_tool(() => {
    expect run_command("score --audio a.wav --errors e.csv")
      == CommandResult { stdout: three_bells_summary }
    first_blow = (read_file("e.csv") else "").lines()[1]
    struck = first_blow.split(',').get(7)?.to_int() else panic("the bell was silent")
    audio = read_file_bytes("a.wav") else panic("there's no audio")
    expect audio.le32(40) == u32(audio.size - 44)

    // A voice's first sample is 0.
    expect audio[44..].find_where(byte => byte != 0) == 2 * (48 * struck + 1)
  })
}

test "every sound in the audio begins with a blow in the errors file" with scenarios {
  with_tool(() => {
    // These bells die away between blows.
    score = "weights 0.01 0.012 0.02\n123\n213\n231\n"
    expect run_command("--audio a.wav --errors e.csv --gap 800", input: score).exit_code == 0
    blows =
      (read_file("e.csv") else "").lines()[1..].filter_map(line => line.split(',').get(7)?.to_int())
    audio = read_file_bytes("a.wav") else panic("there's no audio")

    var onsets = List<Int>(), last_sound = -48
    for i in 0..(audio.size - 44) / 2 {
      if audio.le16(44 + 2 * i) == 0 { continue }
      if i - last_sound > 480 { onsets.push(i / 48) }
      last_sound = i
    }

    expect blows.size == 9 and onsets == blows
  })
}

test "the audio never replaces the score or the errors" with scenarios {
  with_tool(() => {
    expect run_command("score --audio {each("score", "out --errors ./out")}")
      == refused(2, "the score and each output need a file of their own")
    expect read_file("score") == three_bells
  })
}

test "a refused score writes nothing" with scenarios {
  with_tool(() => {
    expect run_command("--audio a.wav --errors e.csv", input: "{three_bells}321").exit_code == 1
    expect read_file_bytes("a.wav") is none and read_file("e.csv") is none
  })
}

test "a reader that goes away ends the tool with 141" with scenarios {
  with_tool(() => {
    process = start_command("score")
    process.close_output()
    expect process.wait_for_exit(1m) == 141
  })
}
