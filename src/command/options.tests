// The command line, and how the command ends. The values that --until and --places take are tested
// with their reports.
import time { Timestamp }
import server/scenarios { CommandResult, run_command, start_command }
import ../written { Written, demo_tickets, demo_trench, lot, morning, road, tickets_json }
import ./harness { at_usual_time, digcheck, reported, with_files }

with scenarios

// Leaving out --at

test "the time is now unless it's given" {
  expect digcheck(demo_tickets, demo_trench, "").stdout
    .starts_with("NOT COVERED at {time.date(Clock.now())}T")
}

test "without --at, a ticket that starts in half an hour covers nothing yet" {
  before = Clock.now()
  starts = Timestamp.of(before + 30m)
  ticket = Written {
    starts: "{starts}",
    expires: "{before + 24h}",
    responses: [("gas", "{before - 24h}")],
  }

  answer = digcheck(tickets_json([ticket]), road(30), "")
  at = answer.stdout.words().get(3) else ""
  expect time.parse(at) is some(printed) and before <= printed <= Clock.now()
  expect answer == reported(1, """
    NOT COVERED at {at} (trench length 30)
    0 to 30: ticket B-1 (doesn't start until {starts})
    """)
}

test "without --at, a window starts now" {
  before = Clock.now()
  answer = digcheck(demo_tickets, demo_trench, "--until {before + 24h}")
  from = answer.stdout.words().get(3) else ""
  expect time.parse(from) is some(printed) and before <= printed <= Clock.now()
  expect digcheck(demo_tickets, demo_trench, "--until {before}").exit_code == 2
}

// Repeating an option

fn expect_repeat_refused(option: Str, answer: CommandResult) {
  expect answer.exit_code == 2 and answer.stdout == ""
  expect answer.stderr.contains("{option} was given twice")
}

test "an option that's given twice gets no verdict" {
  tickets = tickets_json([Written { id: "A-101", polygon: lot(0, 90) }])
  for (option, options) in [
    ("--at", "--at 2027-03-01T00:00:00Z {at_usual_time}"),
    ("--until", "{at_usual_time} --until=2027-03-01T00:00:00Z --until 2027-01-20T00:00:00Z"),
    ("--places", "--places 2 {at_usual_time} --places 2"),
    ("--places", "{at_usual_time} --places 10 --places 2"),
  ] {
    expect_repeat_refused(option, digcheck(tickets, road(90), options))
  }
}

test "each option is refused if it's repeated, in either spelling, even with an equal value" {
  options: List<(Text, Text)> = [
    ("--at", morning("01-06")),
    ("--until", morning("01-07")),
    ("--places", "9"),
  ]
  (first, second) = (each(" ", "="), each(" ", "="))
  once = options.map(((option, value)) => "{option}{first}{value}").join(" ")
  tickets = tickets_json([Written {}])
  expect digcheck(tickets, road(30), once).exit_code == 0
  for (option, value) in options {
    expect_repeat_refused(option, digcheck(tickets, road(30), "{once} {option}{second}{value}"))
  }
}

// Ending with no report

test "the help shows --until and --places" {
  with_files(demo_tickets, demo_trench, () => {
    help = run_command("--help").stdout
    expect help.contains("--until TIME")
    expect help.contains("--places N")
  })
}

test "a reader that goes away ends the tool with 141" {
  with_files(demo_tickets, demo_trench, () => {
    process = start_command("tickets trench")
    process.close_output()
    expect process.wait_for_exit(1m) == 141
  })
}
