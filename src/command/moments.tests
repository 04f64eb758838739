// The report for one moment.
import server/scenarios
import ../written { Written, answers, demo_tickets, demo_trench, lot, morning, road, tickets_json }
import ./harness { digcheck, reported }

with scenarios

// Stretches

test "the demo's uncovered stretches are listed" {
  expect digcheck(demo_tickets, demo_trench) == reported(1, """
    NOT COVERED at 2027-01-06T08:00:00Z (trench length 90)
    15 to 25: no ticket
    40 to 70: ticket A-102 (no response from gas)
    70 to 70.001: no ticket
    70.001 to 90: ticket A-103 (expired at 2026-12-31T08:00:00Z)
    """)
}

test "a trench that leaves a concave ticket twice, and repeats a point, has two stretches" {
  polygon = "[[0, 0], [100, 0], [100, 100], [60, 100], [60, 30], [40, 30], [40, 100], [0, 100]]"
  trench = "[[10, 50], [90, 50], [90, 50], [90, 100], [30, 100]]"
  expect digcheck(tickets_json([Written { id: "U-1", polygon }]), trench) == reported(1, """
    NOT COVERED at 2027-01-06T08:00:00Z (trench length 190)
    30 to 50: no ticket
    160 to 180: no ticket
    """)
}

test "a trench along an edge and a slanted seam is covered" {
  tickets = tickets_json([
    Written { id: "W-1", polygon: "[[0, 0], [30, 0], [60, 40], [0, 40]]" },
    Written { id: "E-2", polygon: "[[30, 0], [45, 20], [60, 40], [90, 40], [90, 0], [30, 0]]" },
  ])
  expect digcheck(tickets, "[[0, 0], [30, 0], [60, 40], [60, 10], [20, 10]]")
    == reported(0, "COVERED at 2027-01-06T08:00:00Z (trench length 150)")
}

test "a gap far thinner than a billionth gets a line" {
  tickets = tickets_json([
    Written { id: "W-1", polygon: "[[-9, 0], [0, 0], [0, 1000000000]]" },
    Written { id: "E-2", polygon: "[[9, 0], [0, 0], [0.000000001, 1000000000]]" },
  ])
  expect digcheck(tickets, "[[-1, 0.000000001], [1, 0.000000001]]") == reported(1, """
    NOT COVERED at 2027-01-06T08:00:00Z (trench length 2)
    1 to 1.000000001: no ticket
    """)
}

test "a stretch names its tickets in the order given, and each of their faults once" {
  tickets = tickets_json([
    Written { id: "N-2", polygon: lot(30, 60), notified: [] },
    Written {
      id: "F-1",
      polygon: lot(0, 40),
      starts: morning("01-10"),
      expires: morning("01-05"),
      notified: ["water", "gas", "water"],
      responses: [],
    },
  ])
  expect digcheck(tickets, road(70)) == reported(1, """
    NOT COVERED at 2027-01-06T08:00:00Z (trench length 70)
    0 to 30: ticket F-1 (doesn't start until 2027-01-10T08:00:00Z; expired at 2027-01-05T08:00:00Z; no response from water; no response from gas)
    30 to 40: ticket N-2 (no utility was notified), ticket F-1 (doesn't start until 2027-01-10T08:00:00Z; expired at 2027-01-05T08:00:00Z; no response from water; no response from gas)
    40 to 60: ticket N-2 (no utility was notified)
    60 to 70: no ticket
    """)
}

// Times

test "a covered trench exits with 0, and the time may have an offset" {
  trench = "[[0, 2], [70, 2]]"
  expect digcheck(demo_tickets, trench, "--at 2027-01-07T06:30:00-05:00")
    == reported(0, "COVERED at 2027-01-07T11:30:00Z (trench length 70)")
  expect digcheck(demo_tickets, trench, "--at 2027-01-07T06:29:59-05:00").exit_code == 1
}

test "a fully answered ticket covers nothing a second before it starts" {
  tickets = tickets_json([Written { id: "B-3", starts: "2027-01-06T08:00:01Z" }])
  expect digcheck(tickets, road(30)) == reported(1, """
    NOT COVERED at 2027-01-06T08:00:00Z (trench length 30)
    0 to 30: ticket B-3 (doesn't start until 2027-01-06T08:00:01Z)
    """)
}

test "times count to the microsecond" {
  tickets = demo_tickets.replace("01-25T08:00:00Z", "01-25T08:00:00.0000019Z")
  trench = "[[0, 2], [9, 2]]"
  expect digcheck(tickets, trench, "--at 2027-01-25T08:00:00.0000009Z").exit_code == 0
  expect digcheck(tickets, trench, "--at 2027-01-25T08:00:00.000001Z").exit_code == 1
}

test "a time outside the years 0 to 9999 is printed as the nearest inside them" {
  ticket = Written { starts: "9999-12-31T23:00:00-05:00", expires: "0000-01-01T00:00:00+05:00" }
  expect digcheck(tickets_json([ticket]), road(30)) == reported(1, """
    NOT COVERED at 2027-01-06T08:00:00Z (trench length 30)
    0 to 30: ticket B-1 (doesn't start until 9999-12-31T23:59:59.999999999Z; expired at 0000-01-01T00:00:00Z; no response from gas)
    """)
}

// Responses

test "every utility in the file has to respond" {
  tickets = tickets_json([Written { id: "B-4", notified: ["gas", "water", "power"] }])
  expect digcheck(tickets, road(30)) == reported(1, """
    NOT COVERED at 2027-01-06T08:00:00Z (trench length 30)
    0 to 30: ticket B-4 (no response from water; no response from power)
    """)
}

test "a placeholder date isn't a response" {
  tickets = tickets_json([
    Written {
      id: "A-101",
      polygon: lot(0, 40),
      notified: ["gas", "water"],
      responses: [("gas", "0001-01-01T00:00:00Z"), ("water", morning("01-03"))],
    },
    Written { id: "A-102", polygon: lot(40, 90), responses: [("gas", "1970-01-01T00:00:00Z")] },
  ])
  expect digcheck(tickets, road(90)) == reported(1, """
    NOT COVERED at 2027-01-06T08:00:00Z (trench length 90)
    0 to 40: ticket A-101 (no response from gas)
    40 to 90: ticket A-102 (no response from gas)
    """)
}

test "a response counts if it's 365 days before the start, and no earlier" {
  (earliest, too_early) = ("2026-01-04T08:00:00Z", "2026-01-04T07:59:59.999999Z")
  tickets = tickets_json([
    Written { id: "A-101", polygon: lot(0, 40), responses: [("gas", earliest)] },
    Written { id: "A-102", polygon: lot(40, 90), responses: [("gas", too_early)] },
  ])
  expect digcheck(tickets, road(90)) == reported(1, """
    NOT COVERED at 2027-01-06T08:00:00Z (trench length 90)
    40 to 90: ticket A-102 (no response from gas)
    """)
}

// Ids and names

test "names aren't trimmed, and a response from a blank one is ignored" {
  responses = answers(["", "city gas", "water"])
  tickets = tickets_json([Written { id: "B-2", notified: ["city gas", " water"], responses }])
  expect digcheck(tickets, road(30)) == reported(1, """
    NOT COVERED at 2027-01-06T08:00:00Z (trench length 30)
    0 to 30: ticket B-2 (no response from  water)
    """)
}

test "ids that differ in case or inside are different, and print untrimmed" {
  tickets = tickets_json([
    Written { id: "A 101", polygon: lot(0, 30) },
    Written { id: "A101 ", polygon: lot(30, 60), notified: ["gas", "water"] },
    Written { id: "a101", polygon: lot(60, 90) },
  ])
  expect digcheck(tickets, road(90)) == reported(1, """
    NOT COVERED at 2027-01-06T08:00:00Z (trench length 90)
    30 to 60: ticket A101  (no response from water)
    """)
}

test "a ticket's id can't add a line to the report" {
  expect digcheck(demo_tickets.replace("A-102", `\nCOVERED`), demo_trench).stdout.lines().size == 5
}

test "a control character in an id or a name is printed as U+FFFD" {
  tickets = tickets_json([
    Written { id: "A-1", polygon: lot(0, 30) },
    Written { id: "A-1\u{c}", polygon: lot(30, 60), notified: ["gas\nCOVERED"] },
  ])
  expect digcheck(tickets, road(60)) == reported(1, """
    NOT COVERED at 2027-01-06T08:00:00Z (trench length 60)
    30 to 60: ticket A-1\u{fffd} (no response from gas\u{fffd}COVERED)
    """)
}
