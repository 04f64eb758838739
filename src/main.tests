// These tests run the real main on a simulated machine.
import time { Timestamp }
import server/scenarios { CommandResult, run_command, start_command, write_file }
import ./written { Written, answers, demo_tickets, demo_trench, morning, road, tickets_json }

fn with_demo(scene: fn()) {
  scenarios.run(main, autostart: false, () => {
    write_file("tickets", demo_tickets)
    write_file("trench", demo_trench)
    scene()
  })
}

fn check_demo() -> CommandResult { run_command("tickets trench --at 2027-01-06T08:00:00Z") }

fn with_tickets_changed(from: Str, to: Str) -> CommandResult {
  write_file("tickets", demo_tickets.replace(from, to))
  check_demo()
}

fn write_files(tickets: [Written], trench: Str = "[[0, 5], [30, 5]]") {
  write_file("tickets", tickets_json(tickets))
  write_file("trench", trench)
}

fn with_tickets(tickets: [Written]) -> CommandResult {
  write_files(tickets)
  check_demo()
}

fn wholly_uncovered(reason: Str, at: Str = "2027-01-06T08:00:00Z") -> CommandResult {
  stdout = "NOT COVERED at {at} (trench length 30)\n0 to 30: {reason}\n"
  CommandResult { exit_code: 1, stdout }
}

test "the demo's uncovered stretches are listed" with scenarios {
  expected = """
    NOT COVERED at 2027-01-06T08:00:00Z (trench length 90)
    15 to 25: no ticket
    40 to 70: ticket A-102 (no response from gas)
    70 to 70.001: no ticket
    70.001 to 90: ticket A-103 (expired at 2026-12-31T08:00:00Z)
    """
  with_demo(() => {
    expect check_demo() == CommandResult { exit_code: 1, stdout: "{expected}\n" }
  })
}

test "a covered trench exits with 0, and the time may have an offset" with scenarios {
  with_demo(() => {
    write_file("trench", "[[0, 2], [70, 2]]")
    expect run_command("tickets trench --at 2027-01-07T06:30:00-05:00")
      == CommandResult { stdout: "COVERED at 2027-01-07T11:30:00Z (trench length 70)\n" }
    expect run_command("tickets trench --at 2027-01-07T06:29:59-05:00").exit_code == 1
  })
}

test "the time is now unless it's given" with scenarios {
  with_demo(() => {
    expect run_command("tickets trench").stdout
      .starts_with("NOT COVERED at {time.date(Clock.now())}T")
  })
}

test "without --at, a ticket that starts in half an hour covers nothing yet" with scenarios {
  with_demo(() => {
    before = Clock.now()
    starts = Timestamp.of(before + 30m)
    write_files([
      Written {
        starts: "{starts}",
        expires: "{before + 24h}",
        responses: [("gas", "{before - 24h}")],
      },
    ])

    answer = run_command("tickets trench")
    at = answer.stdout.words().get(3) else ""
    expect answer == wholly_uncovered("ticket B-1 (doesn't start until {starts})", at)
    expect time.parse(at) is some(printed) and before <= printed <= Clock.now()
  })
}

test "a fully answered ticket covers nothing a second before it starts" with scenarios {
  with_demo(() => {
    expect with_tickets([Written { id: "B-3", starts: "2027-01-06T08:00:01Z" }])
      == wholly_uncovered("ticket B-3 (doesn't start until 2027-01-06T08:00:01Z)")
  })
}

test "every utility in the file has to respond" with scenarios {
  with_demo(() => {
    expect with_tickets([Written { id: "B-4", notified: ["gas", "water", "power"] }])
      == wholly_uncovered("ticket B-4 (no response from water; no response from power)")
  })
}

test "names aren't trimmed, and a response from a blank one is ignored" with scenarios {
  responses = answers(["", "city gas", "water"])
  with_demo(() => {
    expect with_tickets([Written { id: "B-2", notified: ["city gas", " water"], responses }])
      == wholly_uncovered("ticket B-2 (no response from  water)")
  })
}

test "times count to the microsecond" with scenarios {
  with_demo(() => {
    write_file("trench", "[[0, 2], [9, 2]]")
    write_file("tickets", demo_tickets.replace("01-25T08:00:00Z", "01-25T08:00:00.0000019Z"))
    expect run_command("tickets trench --at 2027-01-25T08:00:00.0000009Z").exit_code == 0
    expect run_command("tickets trench --at 2027-01-25T08:00:00.000001Z").exit_code == 1
  })
}

test "a time outside the years 0 to 9999 is printed as the nearest inside them" with scenarios {
  ticket = Written { starts: "9999-12-31T23:00:00-05:00", expires: "0000-01-01T00:00:00+05:00" }
  faults = "doesn't start until 9999-12-31T23:59:59.999999999Z; expired at 0000-01-01T00:00:00Z"
  with_demo(() => {
    expect with_tickets([ticket]) == wholly_uncovered("ticket B-1 ({faults}; no response from gas)")
  })
}

test "a ticket's id can't add a line to the report" with scenarios {
  with_demo(() => {
    expect with_tickets_changed("A-102", `\nCOVERED`).stdout.lines().size == 5
  })
}

test "a reader that goes away ends the tool with 141" with scenarios {
  with_demo(() => {
    process = start_command("tickets trench")
    process.close_output()
    expect process.wait_for_exit(1m) == 141
  })
}

// Returns a ticket across a road that runs east, for these days.
fn block(id: Str, west: Int, east: Int, starts: Str, expires: Str) -> Written {
  polygon = "[[{west}, 0], [{east}, 0], [{east}, 20], [{west}, 20]]"
  Written { id, polygon, starts: morning(starts), expires: morning(expires) }
}

test "without --at, a window starts now" with scenarios {
  with_demo(() => {
    before = Clock.now()
    answer = run_command("tickets trench --until {before + 24h}")
    from = answer.stdout.words().get(3) else ""
    expect time.parse(from) is some(printed) and before <= printed <= Clock.now()
    expect run_command("tickets trench --until {before}").exit_code == 2
  })
}

test "the help shows --until" with scenarios {
  with_demo(() => { expect run_command("--help").stdout.contains("--until TIME") })
}

fn not_covered(length: Str, lines: [Text]) -> CommandResult {
  verdict = "NOT COVERED at 2027-01-06T08:00:00Z (trench length {length})\n"
  CommandResult { exit_code: 1, stdout: verdict + lines.join("\n") + "\n" }
}

test "the help shows --places" with scenarios {
  with_demo(() => { expect run_command("--help").stdout.contains("--places N") })
}

fn answered_at(id: Str, west: Int, east: Int, times: [Text]) -> Written {
  responses: List<(Text, Text)> = times.map(received => ("gas", received))
  Written { ..block(id, west, east, "01-04", "01-25"), responses }
}

test "a placeholder date isn't a response" with scenarios {
  tickets = [
    Written {
      ..block("A-101", 0, 40, "01-04", "01-25"),
      notified: ["gas", "water"],
      responses: [("gas", "0001-01-01T00:00:00Z"), ("water", morning("01-03"))],
    },
    answered_at("A-102", 40, 90, ["1970-01-01T00:00:00Z"]),
  ]
  with_demo(() => {
    write_files(tickets, road(90))
    expect check_demo() == not_covered("90", [
      "0 to 40: ticket A-101 (no response from gas)",
      "40 to 90: ticket A-102 (no response from gas)",
    ])
  })
}

test "a response counts if it's 365 days before the start, and no earlier" with scenarios {
  tickets = [
    answered_at("A-101", 0, 40, ["2026-01-04T08:00:00Z"]),
    answered_at("A-102", 40, 90, ["2026-01-04T07:59:59.999999Z"]),
  ]
  with_demo(() => {
    write_files(tickets, road(90))
    expect check_demo() == not_covered("90", ["40 to 90: ticket A-102 (no response from gas)"])
  })
}

test "ids that differ in case or inside are different, and print untrimmed" with scenarios {
  tickets = [
    block("A 101", 0, 30, "01-04", "01-25"),
    Written { ..block("A101 ", 30, 60, "01-04", "01-25"), notified: ["gas", "water"] },
    block("a101", 60, 90, "01-04", "01-25"),
  ]
  with_demo(() => {
    write_files(tickets, road(90))
    expect check_demo() == not_covered("90", ["30 to 60: ticket A101  (no response from water)"])
  })
}

fn expect_repeat_refused(option: Str, options: Str) {
  answer = run_command("tickets trench {options}")
  expect answer.exit_code == 2 and answer.stdout == ""
  expect answer.stderr.contains("{option} was given twice")
}

test "an option that's given twice gets no verdict" with scenarios {
  at = "--at 2027-01-06T08:00:00Z"
  with_demo(() => {
    write_files([block("A-101", 0, 90, "01-04", "01-25")], road(90))
    expect_repeat_refused("--at", "--at 2027-03-01T00:00:00Z {at}")
    expect_repeat_refused(
      "--until",
      "{at} --until=2027-03-01T00:00:00Z --until 2027-01-20T00:00:00Z",
    )
    expect_repeat_refused("--places", "--places 2 {at} --places 2")
    expect_repeat_refused("--places", "{at} --places 10 --places 2")
  })
}

test "that holds for each option, in either spelling, even with equal values" with scenarios {
  options: List<(Text, Text)> = [
    ("--at", morning("01-06")),
    ("--until", morning("01-07")),
    ("--places", "9"),
  ]
  (first, second) = (each(" ", "="), each(" ", "="))
  once = options.map(((option, value)) => "{option}{first}{value}").join(" ")
  with_demo(() => {
    write_files([Written {}])
    expect run_command("tickets trench {once}").exit_code == 0
    for (option, value) in options {
      expect_repeat_refused(option, "{once} {option}{second}{value}")
    }
  })
}
