// digcheck TICKETS TRENCH [--at TIME] [--until TIME] [--places N]
import cli
import io
import system
import time
import ./coverage/coverage
import ./files
import ./report
import ./rounding { Places }

// Lists the stretches of a trench that no valid locate ticket covers. Exits with 0 if there are
// none, and with 1 if there are some.
data Options {
  tickets: cli.File,       // a JSON list of tickets
  trench: cli.File,        // a JSON list of [x, y] points
  at: time.Timestamp?,     // when the digging is, as in 2027-01-06T08:00:00-05:00 (default: now)
  until: time.Timestamp?,  // check every moment from --at until just before this time
  places: Places = 9,      // round distances outward to N decimal places
}

Options is cli.Cli {
  tickets as "TICKETS",
  trench as "TRENCH",
  at as "--at TIME",
  until as "--until TIME",
  places as "--places N"
}

table Outcome | exit_code: u8 {
  covered     | 0
  not_covered | 1
  bad_input   | 2
  lost_output | 3
}

data Failure { outcome: Outcome, message: Text }

fn bad_input(take message: Text) -> Failure { Failure { outcome: :bad_input, message } }

fn read(file: cli.File) -> List<u8> {
  claim if succeeds {
    last io.Reader.read_all(input) returned contents
      and input.name == file.path().display()
      and input.position() == 0
      and result == contents
  }

  io.reader(file.path()).read_all() catch e { fail bad_input(e.unquoted()) }
}

spec fn was_read(file: cli.File, source: [u8]) -> Bool {
  any read(named) returned contents { identical(named, file) and contents == source }
}

spec fn are_from_named_files(
  options: Options,
  index: coverage.Index,
  trench: coverage.Trench,
) -> Bool {
  last files.parse_tickets(tickets_source) returned parsed_index
    and last files.parse_trench(trench_source) returned parsed_trench
    and identical(index, parsed_index)
    and identical(trench, parsed_trench)
    and was_read(options.tickets, tickets_source)
    and was_read(options.trench, trench_source)
}

spec fn is_time_asked_for(options: Options, at: Moment) -> Bool {
  if options.at is some(asked) {
    at == asked.moment()
  } else {
    last Clock.now returned now and at == now
  }
}

fn run(options: Options) -> Outcome {
  // Scripts go by the exit code, so it has to be the library's verdict.
  claim if succeeds and options.until is none {
    last coverage.Index.uncovered returned stretches
      and result.exit_code == if stretches.is_empty() { 0 } else { 1 }
  }

  claim if succeeds and options.until is not none {
    last coverage.Index.outlook returned outlook
      and result.exit_code == if outlook.lapses.is_empty() { 0 } else { 1 }
  }

  // A person goes by the first words, which agree with the exit code whatever the places.
  claim if succeeds {
    io.printed() is some(output) and report.gives_verdict(output, result.exit_code == 0)
  }

  claim before rounding.Rounded.text(distance) { distance.places == options.places }

  // The library is asked about the files that were named, at the time asked for, or else now.
  claim before coverage.Index.uncovered(index, trench, at) {
    are_from_named_files(options, index, trench) and is_time_asked_for(options, at)
  }

  claim before coverage.Index.outlook(index, trench, window) {
    are_from_named_files(options, index, trench)
      and is_time_asked_for(options, window.from)
      and options.until is some(asked)
      and window.until == asked.moment()
  }

  (tickets_json, trench_json) = (read(options.tickets), read(options.trench))
  index = files.parse_tickets(tickets_json) catch e { fail bad_input("{options.tickets}: {e}") }
  trench = files.parse_trench(trench_json) catch e { fail bad_input("{options.trench}: {e}") }
  at = options.at?.moment() else Clock.now()
  places = options.places

  (is_covered, answer) = if options.until is some(until) {
    window = coverage.Period { from: at, until: until.moment() }
    outlook = index.outlook(trench, window) catch e { fail bad_input("--until: {e}") }
    (outlook.lapses.is_empty(), report.window_text(outlook, trench.length(), window, places))
  } else {
    stretches = index.uncovered(trench, at)
    (stretches.is_empty(), report.moment_text(stretches, trench.length(), at, places))
  }

  io.with_stdout(print => print(answer)) catch e {
    fail Failure { outcome: :lost_output, message: "the output is incomplete: {e}" }
  }

  if is_covered { :covered } else { :not_covered }
}

fn main() -> u8 {
  claim every run returned verdict { result == verdict.exit_code }

  // No failure can pass for a covered trench. The only other 0 is cli's, after --help.
  claim if result == 0 { run returned :covered or cli.report returned 0 }

  claim before run(options) {
    last cli.read<Options> returned given and identical(options, given)
  }

  options = cli.read<Options>("digcheck", reject_repeats: true) catch e { return cli.report(e) }
  outcome = run(options) catch e {
    return io.report(e.outcome.exit_code, "digcheck: {system.unquoted_line(e.message)}")
  }

  outcome.exit_code
}
