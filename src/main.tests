// These tests run the real main on a simulated machine.
import time { Timestamp }
import server/scenarios { CommandResult, run_command, start_command, write_file }
import ./written { Written, answers, demo_tickets, demo_trench, morning, road, tickets_json }

fn with_demo(scene: fn()) {
  scenarios.run(main, autostart: false, () => {
    write_file("tickets", demo_tickets)
    write_file("trench", demo_trench)
    scene()
  })
}

fn write_files(tickets: [Written], trench: Str = "[[0, 5], [30, 5]]") {
  write_file("tickets", tickets_json(tickets))
  write_file("trench", trench)
}

fn wholly_uncovered(reason: Str, at: Str = "2027-01-06T08:00:00Z") -> CommandResult {
  stdout = "NOT COVERED at {at} (trench length 30)\n0 to 30: {reason}\n"
  CommandResult { exit_code: 1, stdout }
}

test "the time is now unless it's given" with scenarios {
  with_demo(() => {
    expect run_command("tickets trench").stdout
      .starts_with("NOT COVERED at {time.date(Clock.now())}T")
  })
}

test "without --at, a ticket that starts in half an hour covers nothing yet" with scenarios {
  with_demo(() => {
    before = Clock.now()
    starts = Timestamp.of(before + 30m)
    write_files([
      Written {
        starts: "{starts}",
        expires: "{before + 24h}",
        responses: [("gas", "{before - 24h}")],
      },
    ])

    answer = run_command("tickets trench")
    at = answer.stdout.words().get(3) else ""
    expect answer == wholly_uncovered("ticket B-1 (doesn't start until {starts})", at)
    expect time.parse(at) is some(printed) and before <= printed <= Clock.now()
  })
}

test "a reader that goes away ends the tool with 141" with scenarios {
  with_demo(() => {
    process = start_command("tickets trench")
    process.close_output()
    expect process.wait_for_exit(1m) == 141
  })
}

// Returns a ticket across a road that runs east, for these days.
fn block(id: Str, west: Int, east: Int, starts: Str, expires: Str) -> Written {
  polygon = "[[{west}, 0], [{east}, 0], [{east}, 20], [{west}, 20]]"
  Written { id, polygon, starts: morning(starts), expires: morning(expires) }
}

test "without --at, a window starts now" with scenarios {
  with_demo(() => {
    before = Clock.now()
    answer = run_command("tickets trench --until {before + 24h}")
    from = answer.stdout.words().get(3) else ""
    expect time.parse(from) is some(printed) and before <= printed <= Clock.now()
    expect run_command("tickets trench --until {before}").exit_code == 2
  })
}

test "the help shows --until" with scenarios {
  with_demo(() => { expect run_command("--help").stdout.contains("--until TIME") })
}

test "the help shows --places" with scenarios {
  with_demo(() => { expect run_command("--help").stdout.contains("--places N") })
}

fn expect_repeat_refused(option: Str, options: Str) {
  answer = run_command("tickets trench {options}")
  expect answer.exit_code == 2 and answer.stdout == ""
  expect answer.stderr.contains("{option} was given twice")
}

test "an option that's given twice gets no verdict" with scenarios {
  at = "--at 2027-01-06T08:00:00Z"
  with_demo(() => {
    write_files([block("A-101", 0, 90, "01-04", "01-25")], road(90))
    expect_repeat_refused("--at", "--at 2027-03-01T00:00:00Z {at}")
    expect_repeat_refused(
      "--until",
      "{at} --until=2027-03-01T00:00:00Z --until 2027-01-20T00:00:00Z",
    )
    expect_repeat_refused("--places", "--places 2 {at} --places 2")
    expect_repeat_refused("--places", "{at} --places 10 --places 2")
  })
}

test "that holds for each option, in either spelling, even with equal values" with scenarios {
  options: List<(Text, Text)> = [
    ("--at", morning("01-06")),
    ("--until", morning("01-07")),
    ("--places", "9"),
  ]
  (first, second) = (each(" ", "="), each(" ", "="))
  once = options.map(((option, value)) => "{option}{first}{value}").join(" ")
  with_demo(() => {
    write_files([Written {}])
    expect run_command("tickets trench {once}").exit_code == 0
    for (option, value) in options {
      expect_repeat_refused(option, "{once} {option}{second}{value}")
    }
  })
}
