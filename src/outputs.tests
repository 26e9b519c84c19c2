// Runs the real main, to test where its outputs may go and what happens when they can't.
import file_details
import system
import server/scenarios { CommandResult, read_file, read_file_bytes, run_command, start_command }
import ./helpers { quarter_peal }
import ./main { refused, three_bells, three_bells_summary, with_tool }

const small_score = "weights 0.01 0.01\n12\n"

// Ringing this takes minutes, so a test only ends in time if it's refused before that.
const longest_score = """
  weights 4 5 6 7 8 9 10 11 12 13 14 15 16 17 18 19
  1234567890ETABCD
  repeat 99999
  """

// At the slowest pace this takes as long, and it's much quicker to read.
const slow_score: Text = longest_score.replace("99999", "999")

const same_file = "the score and each output need a file of their own"

const too_long = "the ringing is too long for a WAV file, which holds 12.4 hours"

fn holds_a_score(name: Str) -> CommandResult {
  refused(2, "\"{name}\" holds a score, so an output can't replace it")
}

fn make_link(name: Str, target: Str) {
  scenarios.main_host().run_function(() => {
    file_details.make_symlink(system.any_path(target), system.any_path(name))
  })
}

fn all_files() -> Map<Text, List<u8>> { scenarios.main_host().edit_disk(disk => copy disk.files) }

// ---- A file of its own ----

test "an output never replaces the score that's being rung" with scenarios {
  with_tool(() => {
    expect run_command("score {each("--errors", "--audio")} {each("score", "./score")}")
      == refused(2, same_file)
    expect read_file("score") == three_bells
  })
}

test "one new file for both outputs is refused, and isn't made" with scenarios {
  with_tool(() => {
    expect run_command("score --audio x --errors {each("x", "./x")}") == refused(2, same_file)
    expect run_command("x --rows") == refused(2, "\"x\": no such file or folder")
    expect read_file("score") == three_bells
  })
}

// Names for two new files, which are called x in different folders.
table NewName        | path: Str        | is_in_folder: Bool {
  plain              | "x"              | false
  dotted             | "./x"            | false
  absolute           | "/here/x"        | false
  down_and_up        | "folder/../x"    | false
  linked             | "to_x"           | false
  linked_twice       | "to_to_x"        | false
  linked_from_folder | "folder/up_to_x" | false
  in_folder          | "folder/x"       | true
  in_linked_folder   | "to_folder/x"    | true
  linked_to_folder   | "to_folder_x"    | true
}

test "two new outputs are refused at once exactly when they'd be one file" with scenarios {
  set_time_limit(120s)
  with_tool(() => {
    (audio, errors) = (each(NewName.all), each(NewName.all))
    scenarios.write_file("folder/earlier", "an earlier run's output")
    make_link("to_x", "x")
    make_link("to_to_x", "to_x")
    make_link("folder/up_to_x", "../x")
    make_link("to_folder", "folder")
    make_link("to_folder_x", "/here/to_folder/x")
    before = all_files()

    command = "--audio {audio.path} --errors {errors.path}"
    result = run_command(command, input: small_score)
    if audio.is_in_folder == errors.is_in_folder {
      expect result == refused(2, same_file) and all_files() == before
      expect run_command("{command} --gap 60000", input: slow_score) == result
    } else {
      expect result.exit_code == 0
      expect read_file_bytes(if audio.is_in_folder { "folder/x" } else { "x" }) is some(sound)
        and sound.starts_with("RIFF")
      expect read_file(if errors.is_in_folder { "folder/x" } else { "x" }) is some(lines)
        and lines.starts_with("round,")
    }
  })
}

test "on a disk that ignores case, the audio still doesn't replace new errors" with scenarios {
  with_tool(() => {
    scenarios.main_host().edit_disk(disk => { disk.ignores_case = true })
    expect run_command("score --audio X --errors x") == refused(2, same_file)
    expect read_file("x") is some(errors) and errors.starts_with("round,")
  })
}

// ---- Never over a score ----

test "an output doesn't replace a score that's piped in, or another score" with scenarios {
  with_tool(() => {
    touch = "# My own touch\n\nweights 4 6 9\n123\n213\n231\n"
    scenarios.write_file("touch.txt", touch)
    expect run_command("{each("", "score")} {each("--errors", "--audio")} touch.txt", input: touch)
      == holds_a_score("touch.txt")
    expect run_command("touch.txt --rows")
      == CommandResult { stdout: "weights 4 6 9\n123\n213\n231\n" }
  })
}

test "an old CSV is replaced, even if its first column is called weights" with scenarios {
  with_tool(() => {
    scenarios.write_file("old.csv", "weights,bell\n4,1\n")
    expect run_command("--errors old.csv", input: three_bells)
      == CommandResult { stdout: three_bells_summary }
    expect read_file("old.csv") is some(errors) and errors.starts_with("round,place,bell,")
  })
}

// What a file may have before its first word, which may be far more than is read at once.
type Filler =
  | blanks(u16)
  | blank_lines(u16)
  | comment(u16)
  | comment_about_weights
  | ended_by_return

table Opening    | text: Str                    | is_score: Bool {
  good_score     | "weights 1 2\n12\n"          | true
  with_mistakes  | "weights\t0 kg\n1\n"         | true
  one_word       | "weights"                    | true
  then_a_comment | "weights# to come"           | true
  nothing        | ""                           | false
  cut_short      | "weight"                     | false
  longer_word    | "weights,bell\n4,1\n"        | false
  capitals       | "Weights 1 2\n12\n"          | false
  later_word     | "my weights\nweights 1 2\n"  | false
  errors         | "round,place,bell\n1,1,1\n"  | false
  audio          | "RIFF\u{0}\u{0}#\nweights 1" | false
}

data OldFile { has_mark: Bool, fillers: [Filler; 3], opening: Opening }

fn OldFile.text(self) -> Text {
  fillers = @fillers.map(filler => match filler {
    :blanks(count) => " \t".repeat(count)
    :blank_lines(count) => "\n\r\n".repeat(count)
    :comment(size) => "#{"é".repeat(size)}\n"
    :comment_about_weights => "# weights 1 2\r\n"
    :ended_by_return => "# a\r"
  })

  "{if @has_mark { "\u{feff}" } else { "" }}{fillers.join("")}{@opening.text}"
}

test "an output replaces a file exactly when its first word isn't weights" (
  old_file: OldFile,
  is_audio: Bool,
  is_linked: Bool,
) with scenarios {
  set_time_limit(120s)
  with_tool(() => {
    scenarios.write_file("old", old_file.text())
    make_link("link", "old")
    name = if is_linked { "link" } else { "old" }
    (audio, errors) = if is_audio { (name, "new") } else { ("new", name) }
    result = run_command("--audio {audio} --errors {errors}", input: small_score)
    if old_file.opening.is_score {
      expect result == holds_a_score(name)
      expect read_file("old") == old_file.text() and read_file_bytes("new") is none
    } else {
      expect result == run_command("--audio a.wav --errors e.csv", input: small_score)
      expect read_file_bytes("old") is some(written)
        and read_file_bytes(if is_audio { "a.wav" } else { "e.csv" }) == written
    }
  })
}

test "a file that can't be read isn't replaced, since it might hold a score" with scenarios {
  with_tool(() => {
    scenarios.main_host().run_function(() => file_details.chmod("score", 0o200))
    expect run_command("{each("--errors", "--audio")} score", input: small_score)
      == refused(3, "\"score\": access is denied")
    expect read_file("score") == three_bells
  })
}

test "a score that's saved while the tool is running isn't replaced" with scenarios {
  with_tool(() => {
    // The audio's turn comes once the errors have been synced.
    scenarios.set_disk_fault(:slow(10s))
    process = start_command("score --errors e.csv --audio late")
    scenarios.wait(1s)
    scenarios.write_file("late", small_score)
    expect process.wait_for_exit(10m) == 2 and process.stderr() == holds_a_score("late").stderr
    expect read_file("late") == small_score and read_file("e.csv") is not none
  })
}

// ---- Refused before the ringing ----

test "a refused score writes nothing" with scenarios {
  with_tool(() => {
    expect run_command("--audio a.wav --errors e.csv", input: "{three_bells}321").exit_code == 1
    expect read_file_bytes("a.wav") is none and read_file("e.csv") is none
  })
}

test "a mistake in the score is reported before a bad output" with scenarios {
  with_tool(() => {
    expect run_command("--errors nofolder/e.csv", input: "{three_bells}212\n")
      == refused(1, "line 4: bell 2 is in the round more than once")
  })
}

test "a mistyped folder is refused at once" with scenarios {
  with_tool(() => {
    option = each("--errors", "--audio")
    expect run_command("{option} nofolder/e.csv", input: longest_score)
      == refused(3, "\"nofolder/e.csv\": no such file or folder")
    expect run_command("score {option} nofolder/e.csv").exit_code == 3
    expect run_command("{option} .", input: longest_score) == refused(3, "\".\": it's a folder")
  })
}

test "audio that's too long is refused at once, and no errors are written" with scenarios {
  with_tool(() => {
    expect run_command(
      "--gap 60000 --audio q.wav{each("", " --errors e.csv")}",
      input: quarter_peal,
    ) == refused(3, too_long)
    expect read_file_bytes("q.wav") is none and read_file("e.csv") is none
  })
}

// What an output may name on the disk that `lay_out_places` makes, and the exit code for it alone.
table Place         | path: Str        | exit_code: Int {
  new               | "x"              | 0
  new_in_folder     | "folder/x"       | 0
  earlier_output    | "earlier"        | 0
  device            | "/dev/null"      | 0
  score             | "score"          | 2
  folder            | "folder"         | 3
  this_folder       | "."              | 3
  linked_folder     | "to_locked"      | 3
  missing_folder    | "nowhere/"       | 3
  in_missing_folder | "nowhere/x"      | 3
  linked_to_nowhere | "to_nowhere"     | 3
  in_a_file         | "earlier/x"      | 3
  new_in_locked     | "locked/x"       | 3
  earlier_in_locked | "locked/earlier" | 3
  read_only         | "read_only"      | 3
}

fn lay_out_places() {
  for name in ["earlier", "folder/earlier", "locked/earlier", "read_only"] {
    scenarios.write_file(name, "an earlier run's output")
  }

  make_link("to_locked", "locked")
  make_link("to_nowhere", "nowhere/y")
  scenarios.main_host().run_function(() => {
    file_details.chmod("locked", 0o555)
    file_details.chmod("read_only", 0o444)
  })
}

test "a bad output is refused before the ringing, and no file is changed or made" with scenarios {
  set_time_limit(120s)
  with_tool(() => {
    (audio, errors) = (each(Place.all), each(Place.all))
    if audio == errors { return }
    lay_out_places()
    before = all_files()
    command = "--audio {audio.path} --errors {errors.path}"
    expect run_command(command, input: "{small_score}1").exit_code == 1 and all_files() == before

    result = run_command(command, input: small_score)
    bad = [audio, errors].filter(place => place.exit_code != 0)
    expect result.exit_code == (bad.map(place => place.exit_code).min() else 0)
    if bad.is_empty() { return }

    expect bad.any(place => result.stderr.contains("belltower: \"{place.path}"))
    expect result.stdout == "" and all_files() == before
    expect run_command("{command} --gap 60000", input: slow_score) == result
  })
}

// Both outputs of each command are bad, or one is bad in two ways.
test "where several refusals of an output apply, the same one always wins" with scenarios {
  set_time_limit(120s)
  with_tool(() => {
    lay_out_places()
    scenarios.write_file("draft", "# To finish\nweights 4 six\n")
    scenarios.write_file("slow", slow_score)
    for name in ["loop", "other_loop"] { make_link(name, name) }
    before = all_files()

    shared_file = refused(2, same_file)
    looping = refused(3, "\"loop\": the path or the operation is invalid")
    missing = refused(3, "\"nowhere/x\": no such file or folder")
    (command, winner) = each(
      ("score --audio loop --errors other_loop", looping),
      ("--audio other_loop --errors loop", looping),
      ("score --audio score --errors loop", shared_file),
      ("score --audio loop --errors score", looping),
      ("score --audio draft --errors loop", looping),
      ("score --audio draft --errors score", shared_file),
      ("--audio draft --errors draft", shared_file),
      ("--audio folder --errors folder", shared_file),
      ("--audio draft --errors score", holds_a_score("draft")),
      ("--audio draft --errors nofolder/e.csv", holds_a_score("draft")),
      ("--audio nowhere/x --errors draft", holds_a_score("draft")),
      ("--audio read_only --errors nowhere/x", missing),
      ("--audio ./nowhere/x --errors nowhere/x", missing),
      ("slow --gap 60000 --audio nowhere/x", missing),
      ("slow --gap 60000 --audio x --errors x", shared_file),
    )
    expect run_command(command, input: three_bells) == winner and all_files() == before
  })
}

// ---- A disk that fails ----

test "a disk that fails as an output is tried doesn't stop the ringing" with scenarios {
  with_tool(() => {
    scenarios.main_host().edit_disk(disk => { disk.failing_changes = [0] })
    expect run_command("score --errors e.csv") == CommandResult { stdout: three_bells_summary }
    expect scenarios.main_host().edit_disk(disk => disk.failing_changes.is_empty())
  })
}

test "an output is written whole or not at all, whatever fails" with scenarios {
  set_time_limit(120s)
  with_tool(() => {
    scenarios.write_file("small", "weights 0.01 0.01\n12\n")
    scenarios.write_file("out", "an earlier run's output")
    scenarios.check_all_or_nothing("small {each("--errors", "--audio")} out")
  })
}

test "the errors are kept if the audio can't be written" with scenarios {
  with_tool(() => {
    expect run_command("score --errors alone.csv").exit_code == 0
    scenarios.main_host().edit_disk(disk => { disk.free_bytes = 10_000 })
    result = run_command("score --audio a.wav --errors e.csv")
    expect result == refused(3, "\"a.wav\": the disk is full") and read_file_bytes("a.wav") is none
    expect read_file("e.csv") is some(kept) and read_file("alone.csv") == kept
  })
}
