// belltower [SCORE] [--audio FILE] [--errors FILE] [--gap MS]
// belltower [SCORE] --rows
// belltower [SCORE] --check
import cli
import io
import system
import ./notation
import ./outputs { Outputs, RunFile, Stream, is_due_too_late }
import ./report
import ./rows
import ./tower { Gap }
import ./truth
import ./wav

// Rings a score on a simulated tower, and prints how each bell was handled.
data Options {
  score: cli.File?,  // the bells' weights and the rounds, or standard input if it's left out
  audio: cli.File?,  // write the sound here, as WAV
  errors: cli.File?,  // write every blow's striking error here, as CSV
  gap: Gap?,  // milliseconds between blows, in place of the pace that suits the heaviest bell
  rows: Bool,  // print the score with every round written out, and ring nothing
  check: Bool,  // say whether the touch comes round and is true, and ring nothing
}
  where not (rows or check) or (rows != check and audio is none and errors is none and gap is none),
    "--rows and --check can't be used with another option"

Options is cli.Cli {
  score as "SCORE", audio as "--audio FILE", errors as "--errors FILE", gap as "--gap MS"
}

// Any other `io.Error` is about an output.
type UnreadableScore { cause: io.Error }

// No file is written unless the latest look at it found no score there.
claim before io.save_or_print(out, _) {
  out is some(path) and last outputs.holds_score(path) returned false
}

claim never uses files except [files.read, io.save_or_print]

fn run(options: Options) {
  // Nobody waits for the ringing of audio whose last blow a WAV file can't hold.
  claim before tower.ring(rung, pace) { options.audio is none or not is_due_too_late(rung, pace) }

  (input, source) = read_score(options.score) catch cause { fail UnreadableScore { cause } }
  score = notation.parse(input.utf8_lossy())
  if options.rows { return print(:stdout, rows.write(score)) }
  if options.check { return print(:stdout, truth.check(score).report()) }

  gap = options.gap else tower.natural_gap(score)
  wanted = Outputs { errors: options.errors, audio: options.audio }
  wanted.check(source, score, gap)

  // Saving an output may replace a stream's file, so this has to be asked first.
  free_stream = wanted.first_free_stream()

  ringing = tower.ring(score, gap)
  wanted.save(score, ringing)
  if free_stream is some(stream) { print(stream, report.summary(score, ringing)) }
}

// Returns the score's text, and the file that it came from if no output may share that.
fn read_score(named: cli.File?) -> (List<u8>, RunFile?) {
  if named is some(file) {
    return (io.reader(file.path()).read_all(), :named(file.path()))
  }

  if io.open_stdin() is some(file) { return (file.read_all(), :unnamed(file.stat())) }

  // A terminal or a socket goes both ways, so an output may share it.
  source = io.stat("/dev/stdin")
  (
    io.read_stdin(),
    if source is some(stat) and stat.kind is :file | :pipe { :unnamed(stat) } else { none },
  )
}

fn print(stream: Stream, text: Str) {
  match stream {
    :stdout => io.with_stdout(add => add(text))
    :stderr => io.print_error(text.trim_suffix("\n"))
  }
}

fn report_error(exit_code: u8, message: Str) -> u8 {
  io.report(exit_code, "belltower: {system.unquoted_line(message)}")
}

fn main() -> u8 {
  options = cli.read<Options>("belltower") catch e { return cli.report(e) }
  run(options) catch failure {
    return match failure {
      notation.BadScore(mistake) => report_error(1, "{mistake}")
      UnreadableScore(score) => report_error(2, "{score.cause}")
      outputs.Clash(clash) => report_error(2, "{clash}")
      wav.TooLong(too_long) => report_error(3, "{too_long}")
      io.Error(cause) => report_error(3, "{cause}")
    }
  }

  0
}
