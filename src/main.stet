// belltower [SCORE] [--audio FILE] [--errors FILE] [--gap MS]
// belltower [SCORE] --rows
// belltower [SCORE] --check
import cli
import file_details
import io
import system
import ./mixer { Mixer }
import ./notation
import ./report
import ./score { Score }
import ./tower { Gap, Ringing }
import ./truth
import ./voice
import ./wav

// Rings a score on a simulated tower, and prints how each bell was handled.
data Options {
  score: cli.File?,  // the bells' weights and the rounds, or standard input if it's left out
  audio: cli.File?,  // write the sound here, as WAV
  errors: cli.File?,  // write every blow's striking error here, as CSV
  gap: Gap?,  // milliseconds between blows, in place of the pace that suits the heaviest bell
  rows: Bool,  // print the score with every round written out, and ring nothing
  check: Bool,  // say whether the touch comes round and is true, and ring nothing
}
  where not (rows or check) or (rows != check and audio is none and errors is none and gap is none),
    "--rows and --check can't be used with another option"

Options is cli.Cli {
  score as "SCORE", audio as "--audio FILE", errors as "--errors FILE", gap as "--gap MS"
}

type Failure =
  | bad_score(Text)
  | read_failed(Text)
  | same_file
  | holds_score(Text)
  | too_long
  | write_failed(Text)

type Stream = stdout | stderr

// No file is written unless the latest look at it found no score there.
claim before io.save_or_print(out, _) {
  out is some(path) and last holds_score(path) returned false
}

claim never uses files except [files.read, io.save_or_print]

// A WAV file's 4 GB hold this many milliseconds, at 96 bytes each.
spec fn is_due_too_late(score: Score, gap: Int) -> Bool { tower.last_beat(score, gap) > 44_739_242 }

fn run(options: Options) fails Failure {
  // Nobody waits for the ringing of audio whose last blow a WAV file can't hold.
  claim before tower.ring(rung, pace) { options.audio is none or not is_due_too_late(rung, pace) }

  (input, redirected) = read_score(options.score) catch e { fail :read_failed("{e}") }
  score = notation.parse(input.utf8_lossy()) catch e { fail :bad_score("{e}") }
  if options.rows { return print(:stdout, notation.write(score)) }
  if options.check { return print(:stdout, truth.check(score).report()) }

  check_distinct(options.audio, options.score)
  check_distinct(options.errors, options.score)
  check_distinct(options.errors, options.audio)
  check_not_redirected(options.audio, redirected)
  check_not_redirected(options.errors, redirected)
  check_not_score(options.audio)
  check_not_score(options.errors)
  check_writable(options.errors)
  check_writable(options.audio)
  check_distinct_if_new(options.errors, options.audio)

  gap = options.gap else tower.natural_gap(score)
  if options.audio is not none { check_length(score, gap) }

  // Saving an output may replace a stream's file, so this has to be asked first.
  free_stream = first_free_stream(options) catch e { fail :write_failed("{e}") }

  ringing = tower.ring(score, gap)

  // A ringing can take minutes, in which someone may save a score under an output's name.
  check_not_score(options.errors)
  if options.errors is some(file) { save_errors(file, score, ringing) }

  // Some names for one new file only show once it exists, as on a disk that ignores case.
  check_distinct(options.errors, options.audio)
  check_not_score(options.audio)
  if options.audio is some(file) { save_audio(file, score, ringing) }

  if free_stream is some(stream) { print(stream, report.summary(score, ringing)) }
}

// Returns the score's text. If it came through standard input, it also returns what that leads to.
fn read_score(named: cli.File?) -> (List<u8>, io.Stat?) {
  if named is some(file) { return (io.reader(file.path()).read_all(), none) }
  if io.open_stdin() is some(file) { return (file.read_all(), file.stat()) }

  // A terminal or a socket goes both ways, so an output may share it.
  source = io.stat("/dev/stdin")
  (io.read_stdin(), if source?.kind is some(:file | :pipe) { source } else { none })
}

// Keeps an output from replacing a score that came through standard input, and so has no name.
fn check_not_redirected(output: cli.File?, redirected: io.Stat?) fails Failure {
  (some(file), some(input)) = (output, redirected) else return
  existing = io.stat(file.path()) catch e { fail :write_failed("{e}") }
  if existing is some(stat) and stat.is_same_file(input) { fail :same_file }
}

// Keeps an output from replacing another of the run's files.
fn check_distinct(first: cli.File?, second: cli.File?) fails Failure {
  (some(a), some(b)) = (first, second) else return
  is_same = io.is_same_file(a.path(), b.path()) catch e { fail :write_failed("{e}") }
  if is_same { fail :same_file }
}

// A file that isn't there yet has no identity, so this goes by the paths that would be saved to.
fn check_distinct_if_new(first: cli.File?, second: cli.File?) fails Failure {
  (some(a), some(b)) = (first, second) else return
  is_same = is_same_new_file(a.path(), b.path()) catch e { fail :write_failed("{e}") }
  if is_same { fail :same_file }
}

fn is_same_new_file(first: Path, second: Path) -> Bool {
  if io.stat(first) is not none or io.stat(second) is not none { return false }

  // `is_within` follows the links to a folder, but not one to a file that's missing.
  (a, b) = (file_details.resolve_link(first), file_details.resolve_link(second))
  io.is_within(a, b) and io.is_within(b, a)
}

// Keeps an output from replacing any score, whether or not it's the one that's being rung.
fn check_not_score(output: cli.File?) fails Failure {
  file = output else return
  is_score = holds_score(file.path()) catch e { fail :write_failed("{e}") }
  if is_score { fail :holds_score(file.text()) }
}

// Reading a pipe or a device would take its bytes or wait for them, so only a file is opened.
fn holds_score(path: Path) -> Bool {
  stat = io.stat(path) else return false
  if stat.kind is not :file or stat.size == 0 { return false }
  var reader = io.reader(path)
  notation.begins_with_weights(() => reader.next())
}

type Abandoned {}

// Refuses an output that's a folder, or that's somewhere it can't be saved.
fn check_writable(output: cli.File?) fails Failure {
  file = output else return
  try_saving(file.path()) catch e {
    // Other trouble, such as a full disk, is left for the real save to meet.
    if e.reason is :missing | :not_folder | :is_folder | :denied | :read_only | :invalid {
      fail :write_failed("{e}")
    }
  }
}

// Begins a save and then gives it up, which leaves the file as it was.
fn try_saving(path: Path) fails io.Error {
  match io.stat(path)?.kind {
    some(:folder) => fail io.error(path, :is_folder)
    some(:file) | none => io.save_or_print(path, _ => { fail Abandoned {} }) catch Abandoned(_) {}

    // Opening and closing a pipe would tell its reader that the output had ended.
    else => {}
  }
}

// The audio runs on past the time that the last blow is due, but only the ringing shows how far.
fn check_length(score: Score, gap: Gap) fails Failure {
  require not score.rounds.is_empty()
  claim fails == is_due_too_late(score, gap)

  if tower.last_due(score, gap) > wav.max_ms { fail :too_long }
}

// Finds a place for the summary where it won't become part of an output.
fn first_free_stream(options: Options) -> Stream? {
  outputs = [options.errors, options.audio]
  if not outputs.any(output => is_sent_to(output, "/dev/stdout")) { return :stdout }
  if not outputs.any(output => is_sent_to(output, "/dev/stderr")) { return :stderr }
  none
}

// A device, such as a terminal, keeps nothing, so it can be shared.
fn is_sent_to(output: cli.File?, stream: Path) -> Bool {
  file = output else return false
  stat = io.stat(file.path()) else return false
  stat.kind is not :char_device and io.is_same_file(file.path(), stream)
}

fn print(stream: Stream, text: Str) fails Failure {
  match stream {
    :stdout => io.with_stdout(add => add(text)) catch e { fail :write_failed("{e}") }
    :stderr => io.print_error(text.trim_suffix("\n"))
  }
}

fn save_errors(file: cli.File, score: Score, ringing: Ringing) fails Failure {
  io.save_or_print(file.path(), add => report.write_errors(score, ringing, add)) catch e {
    fail :write_failed("{e}")
  }
}

fn save_audio(file: cli.File, score: Score, ringing: Ringing) fails Failure {
  // allow(slow-guard): it's one pass over the strikes, once in a run
  mixer = Mixer.new(voice.voices(score.weights), ringing.strikes)
  io.save_or_print(file.path(), add => wav.write(mixer, add)) catch e {
    match e {
      wav.TooLong(_) => fail :too_long
      io.Error(reason) => fail :write_failed("{reason}")
    }
  }
}

fn report_error(exit_code: u8, message: Str) -> u8 {
  io.report(exit_code, "belltower: {system.unquoted_line(message)}")
}

fn main() -> u8 {
  options = cli.read<Options>("belltower") catch e { return cli.report(e) }
  run(options) catch failure {
    return match failure {
      :bad_score(message) => report_error(1, message)
      :read_failed(message) => report_error(2, message)
      :same_file => report_error(2, "the score and each output need a file of their own")
      :holds_score(name) =>
        report_error(2, "\"{name}\" holds a score, so an output can't replace it")
      :too_long => report_error(3, "the ringing is too long for a WAV file, which holds 12.4 hours")
      :write_failed(message) => report_error(3, message)
    }
  }

  0
}
