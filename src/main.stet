// belltower [SCORE]
import cli
import io
import system
import ./notation

// Rings a score on a simulated tower.
data Options {
  score: cli.File?,  // the bells' weights and the rounds, or standard input if it's left out
}

Options is cli.Cli { score as "SCORE" }

type Failure = bad_score(Text) | read_failed(Text) | write_failed(Text)

fn run(options: Options) fails Failure {
  input = io.reader_or_stdin(options.score?.path()).read_all() catch e { fail :read_failed("{e}") }
  score = notation.parse(input.utf8_lossy()) catch e { fail :bad_score("{e}") }
  summary = "{score.rounds.size.with_noun("round")} on {score.weights.size} bells\n"
  io.with_stdout(add => add(summary)) catch e { fail :write_failed("{e}") }
}

fn report_error(exit_code: u8, message: Str) -> u8 {
  io.report(exit_code, "belltower: {system.unquoted_line(message)}")
}

fn main() -> u8 {
  options = cli.read<Options>("belltower") catch e { return cli.report(e) }
  run(options) catch failure {
    return match failure {
      :bad_score(message) => report_error(1, message)
      :read_failed(message) => report_error(2, message)
      :write_failed(message) => report_error(3, message)
    }
  }

  0
}
