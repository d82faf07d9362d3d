import cli
import io
import ./advice { is_within }
import ./comparison { Comparison }
import ./reader
import ./reader/mistakes { Mistake }
import ./report { Notation }
import ./room { Room }
import ./tables { Detail }

// Compares arrangements of door sensors by their odds of a missed opening and a needless trip.
data Options {
  file: cli.FileOrDash,  // the sensors, shared faults and limit, or - for standard input
  ties: Bool,            // give each of several designs with the same odds its own line
  all: Bool,             // list every design, even those that are beaten
  steps: Bool,           // show what each sum of money buys, even if nothing is installed
  exact: Bool,           // print every digit of the odds
  one_in: Bool,          // write the odds as "1 in N"
} where not (one_in and exact), "--one-in and --exact can't be given together"

Options is cli.Cli { file as "FILE" }

fn Options.notation(self) -> Notation {
  if @one_in { :one_in } else if @exact { :exact } else { :rounded }
}

table Outcome     | exit_code: u8 {
  recommended     | 0
  help_printed    | 0
  all_above_limit | 1
  bad_input       | 2
  output_lost     | 3
  room_needs_work | 4
}

fn outcome_of(comparison: Comparison) -> Outcome {
  if comparison.advice is none { return :all_above_limit }
  at = comparison.installed_at else return :recommended
  if comparison.limit.has_within(comparison.ranked[at]) { :recommended } else { :room_needs_work }
}

spec fn is_installed_above_limit(comparison: Comparison) -> Bool {
  comparison.installed_at is some(at) and not is_within(comparison.ranked[at], comparison.limit)
}

fn read_room(file: cli.FileOrDash) -> Room {
  bytes = io.reader_or_stdin(file.path()).read_all()
  text = bytes.utf8() else fail Mistake { line: none, problem: :not_utf8 }
  reader.parse(text)
}

// Prints `text`, and returns the exit code. Any other way to print would end the program with a
// code of its own at a closed pipe.
fn finish(text: Str, outcome: Outcome) -> u8 {
  io.write_stdout(text) catch e {
    return io.report(Outcome.output_lost.exit_code, "switches: the output is incomplete: {e}")
  }

  outcome.exit_code
}

fn main() -> u8 {
  // Unless it asks for --help, a script can trust codes 0, 1 and 4: the whole report on the room
  // that was read has been printed. The code is 1 just if it recommends nothing, and otherwise it's
  // 4 just if today's wiring is above the limit.
  claim if (result is 0 | 1 | 4) and not cli.read<Options> failed cli.Error { reason: :help, .. } {
    any report.write(compared, _, _) returned text {
      io.printed() == text.bytes
        and (result == 1) == (compared.advice is none)
        and (result == 4) == (compared.advice is not none and is_installed_above_limit(compared))
        and any read_room(_) returned was_read { compared.room == was_read }
    }
  }

  // A list that was read is never called bad input.
  claim if read_room returned _ { result != 2 }

  // The code is 3 just if output was lost.
  claim (result == 3) == (io.write_stdout failed _)

  options = cli.read<Options>("switches", prints_help: false) catch e {
    if e.reason is not :help { return cli.report(e) }
    return finish(e.help.map(line => "{line}\n").join(""), :help_printed)
  }

  listed = read_room(options.file) catch e {
    message: LogLine = match e {
      Mistake(mistake) => "{options.file}: {mistake}"
      io.Error(error) => "{options.file}: {error.reason}"
    }

    return io.report(Outcome.bad_input.exit_code, "switches: {message}")
  }

  comparison = Comparison.of(listed)
  detail = Detail {
    lists_ties: options.ties or options.all,
    lists_beaten: options.all,
    lists_steps: options.steps or listed.installed is not none,
  }

  finish(report.write(comparison, detail, options.notation()), outcome_of(comparison))
}
