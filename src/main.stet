import cli
import io
import ./comparison { Comparison }
import ./report
import ./room

// Compares arrangements of door sensors by their odds of a missed opening and a needless trip.
data Options {
  file: cli.FileOrDash,  // the sensors, shared faults and limit, or - for standard input
  ties: Bool,            // give each of several designs with the same odds its own line
  all: Bool,             // list every design, even those that are beaten
  exact: Bool,           // print every digit of the odds
}

Options is cli.Cli { file as "FILE" }

table Outcome     | exit_code: u8 {
  recommended     | 0
  all_above_limit | 1
  bad_input       | 2
  output_lost     | 3
}

fn read_room(file: cli.FileOrDash) -> room.Room {
  bytes = io.reader_or_stdin(file.path()).read_all()
  text = bytes.utf8() else fail room.Mistake { line: none, problem: :not_utf8 }
  room.parse(text)
}

fn main() -> u8 {
  options = cli.read<Options>("switches") catch e { return cli.report(e) }
  listed = read_room(options.file) catch e {
    message: LogLine = match e {
      room.Mistake(mistake) => "{options.file}: {mistake}"
      io.Error(error) => "{options.file}: {error.reason}"
    }

    return io.report(Outcome.bad_input.exit_code, "switches: {message}")
  }

  comparison = Comparison.of(listed)
  detail = report.Detail {
    lists_ties: options.ties or options.all,
    lists_beaten: options.all,
    is_exact: options.exact,
  }

  io.with_stdout(add => add(report.write(comparison, detail))) catch e {
    return io.report(Outcome.output_lost.exit_code, "switches: the output is incomplete: {e}")
  }

  outcome: Outcome = if comparison.advice is none { :all_above_limit } else { :recommended }
  outcome.exit_code
}
