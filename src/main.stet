// belltower [SCORE] [--gap MS]
import cli
import io
import system
import ./notation
import ./report
import ./tower { Gap }

// Rings a score on a simulated tower.
data Options {
  score: cli.File?,  // the bells' weights and the rounds, or standard input if it's left out
  gap: Gap?,  // milliseconds between blows, in place of the pace that suits the heaviest bell
}

Options is cli.Cli { score as "SCORE", gap as "--gap MS" }

type Failure = bad_score(Text) | read_failed(Text) | write_failed(Text)

fn run(options: Options) fails Failure {
  input = io.reader_or_stdin(options.score?.path()).read_all() catch e { fail :read_failed("{e}") }
  score = notation.parse(input.utf8_lossy()) catch e { fail :bad_score("{e}") }
  ringing = tower.ring(score, options.gap else tower.natural_gap(score))
  io.with_stdout(add => add(report.summary(score, ringing))) catch e { fail :write_failed("{e}") }
}

fn report_error(exit_code: u8, message: Str) -> u8 {
  io.report(exit_code, "belltower: {system.unquoted_line(message)}")
}

fn main() -> u8 {
  options = cli.read<Options>("belltower") catch e { return cli.report(e) }
  run(options) catch failure {
    return match failure {
      :bad_score(message) => report_error(1, message)
      :read_failed(message) => report_error(2, message)
      :write_failed(message) => report_error(3, message)
    }
  }

  0
}
