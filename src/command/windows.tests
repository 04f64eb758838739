// The report for a window of time, which --until asks for.
import server/scenarios
import ../written { Written, lot, morning, road, tickets_json }
import ./harness { digcheck, refused, reported }

with scenarios

const work_week = "--at 2027-01-11T08:00:00Z --until 2027-01-15T17:00:00Z"

// The second is answered late, and the first expires early.
fn neighbors() -> Text {
  tickets_json([
    Written { id: "A-101", polygon: lot(0, 40), expires: morning("01-13") },
    Written {
      id: "A-102",
      polygon: lot(40, 70),
      starts: morning("01-05"),
      expires: morning("01-26"),
      responses: [("gas", "2027-01-11T11:00:00Z")],
    },
  ])
}

// Lapses

test "a window's lapses are listed, and the period between them" {
  expect digcheck(neighbors(), road(70), work_week) == reported(1, """
    NOT COVERED from 2027-01-11T08:00:00Z until 2027-01-15T17:00:00Z (trench length 70)
    40 to 70 from 2027-01-11T08:00:00Z until 2027-01-11T11:00:00Z: ticket A-102 (no response from gas)
    0 to 40 from 2027-01-13T08:00:00Z until 2027-01-15T17:00:00Z: ticket A-101 (expired at 2027-01-13T08:00:00Z)
    all covered from 2027-01-11T11:00:00Z until 2027-01-13T08:00:00Z
    """)
}

test "a lapse ends when its own reason changes, and only then" {
  tickets = tickets_json([
    Written { id: "A-1", polygon: lot(0, 20), expires: morning("01-12") },
    Written {
      id: "B-2",
      polygon: lot(20.001, 70, north: 50),
      starts: morning("01-12"),
      expires: morning("01-15"),
      notified: ["gas", "water"],
      responses: [
        ("water", morning("01-13")),
        ("power", "2027-01-12T20:00:00Z"),
        ("water", morning("01-14")),
      ],
    },
  ])
  window = "--at 2027-01-11T08:00:00Z --until 2027-01-16T08:00:00Z"
  expect digcheck(tickets, "[[0, 10], [60, 10], [60, 40]]", window) == reported(1, """
    NOT COVERED from 2027-01-11T08:00:00Z until 2027-01-16T08:00:00Z (trench length 90)
    20 to 20.001 from 2027-01-11T08:00:00Z until 2027-01-16T08:00:00Z: no ticket
    20.001 to 90 from 2027-01-11T08:00:00Z until 2027-01-12T08:00:00Z: ticket B-2 (doesn't start until 2027-01-12T08:00:00Z; no response from gas; no response from water)
    0 to 20 from 2027-01-12T08:00:00Z until 2027-01-16T08:00:00Z: ticket A-1 (expired at 2027-01-12T08:00:00Z)
    20.001 to 90 from 2027-01-12T08:00:00Z until 2027-01-13T08:00:00Z: ticket B-2 (no response from gas; no response from water)
    20.001 to 90 from 2027-01-13T08:00:00Z until 2027-01-15T08:00:00Z: ticket B-2 (no response from gas)
    20.001 to 90 from 2027-01-15T08:00:00Z until 2027-01-16T08:00:00Z: ticket B-2 (expired at 2027-01-15T08:00:00Z; no response from gas)
    """)
}

test "a real response after a placeholder counts from when it was received" {
  responses: List<(Text, Text)> = [("gas", "1970-01-01T00:00:00Z"), ("gas", "2027-01-07T11:30:00Z")]
  tickets = tickets_json([Written { id: "A-101", polygon: lot(0, 90), responses }])
  window = "--at 2027-01-06T08:00:00Z --until 2027-01-15T17:00:00Z"
  expect digcheck(tickets, road(90), window) == reported(1, """
    NOT COVERED from 2027-01-06T08:00:00Z until 2027-01-15T17:00:00Z (trench length 90)
    0 to 90 from 2027-01-06T08:00:00Z until 2027-01-07T11:30:00Z: ticket A-101 (no response from gas)
    all covered from 2027-01-07T11:30:00Z until 2027-01-15T17:00:00Z
    renew by 2027-01-25T08:00:00Z: ticket A-101
    """)
}

test "a ticket's id can't add a line to a lapse or a renewal" {
  ticket = Written { id: "A\nCOVERED", starts: morning("01-12"), expires: morning("01-30") }
  expect digcheck(tickets_json([ticket]), road(40), work_week) == reported(1, """
    NOT COVERED from 2027-01-11T08:00:00Z until 2027-01-15T17:00:00Z (trench length 40)
    0 to 40 from 2027-01-11T08:00:00Z until 2027-01-12T08:00:00Z: ticket A\u{fffd}COVERED (doesn't start until 2027-01-12T08:00:00Z)
    all covered from 2027-01-12T08:00:00Z until 2027-01-15T17:00:00Z
    renew by 2027-01-30T08:00:00Z: ticket A\u{fffd}COVERED
    """)
}

// Handovers and renewals

test "tickets take over from one another, within the window and after it" {
  tickets = tickets_json([
    Written { id: "R-1", expires: morning("01-13") },
    Written { id: "R-2", starts: morning("01-13"), expires: morning("01-20") },
    Written {
      id: "R-3",
      starts: morning("01-18"),
      expires: morning("02-08"),
      responses: [("gas", morning("01-20"))],
    },
    Written { id: "R-4", starts: morning("02-09"), expires: morning("02-28") },
  ])
  expect digcheck(tickets, road(40), work_week) == reported(0, """
    COVERED from 2027-01-11T08:00:00Z until 2027-01-15T17:00:00Z (trench length 40)
    renew by 2027-02-08T08:00:00Z: ticket R-3
    """)
}

test "a response that's a microsecond late leaves a lapse" {
  tickets = tickets_json([
    Written { id: "R-1", expires: morning("01-13") },
    Written {
      id: "R-2",
      starts: morning("01-12"),
      expires: morning("01-30"),
      responses: [("gas", "2027-01-13T08:00:00.000001Z")],
    },
  ])
  expect digcheck(tickets, road(40), work_week) == reported(1, """
    NOT COVERED from 2027-01-11T08:00:00Z until 2027-01-15T17:00:00Z (trench length 40)
    0 to 40 from 2027-01-13T08:00:00Z until 2027-01-13T08:00:00.000001Z: ticket R-1 (expired at 2027-01-13T08:00:00Z), ticket R-2 (no response from gas)
    all covered from 2027-01-11T08:00:00Z until 2027-01-13T08:00:00Z
    all covered from 2027-01-13T08:00:00.000001Z until 2027-01-15T17:00:00Z
    renew by 2027-01-30T08:00:00Z: ticket R-2
    """)
}

test "a handover covers just where both tickets lie, and times may have offsets" {
  tickets = tickets_json([
    Written { id: "W-1", polygon: lot(0, 40), expires: morning("01-13") },
    Written {
      id: "E-2",
      polygon: lot(30, 70),
      starts: morning("01-13"),
      expires: morning("01-30"),
    },
  ])
  window = "--at 2027-01-11T08:00:00-05:00 --until 2027-01-15T17:00:00-05:00"
  expect digcheck(tickets, road(70), window) == reported(1, """
    NOT COVERED from 2027-01-11T13:00:00Z until 2027-01-15T22:00:00Z (trench length 70)
    40 to 70 from 2027-01-11T13:00:00Z until 2027-01-13T08:00:00Z: ticket E-2 (doesn't start until 2027-01-13T08:00:00Z)
    0 to 30 from 2027-01-13T08:00:00Z until 2027-01-15T22:00:00Z: ticket W-1 (expired at 2027-01-13T08:00:00Z)
    """)
}

test "a renewal names just the tickets whose expiry uncovers the trench" {
  expires = morning("01-15")
  tickets = tickets_json([
    Written { id: "Z-9", polygon: lot(30, 60), expires },
    Written { id: "M-5", polygon: lot(60, 90), expires },
    Written { id: "A-1", polygon: lot(0, 40), expires },
    Written { id: "L-7", polygon: lot(60, 90), expires: morning("01-29") },
    Written { id: "N-3", polygon: lot(0, 20), expires, notified: ["gas", "water"] },
    Written { id: "E-2", polygon: lot(10, 50), expires: morning("01-12") },
    Written { id: "F-8", polygon: "[[0, 50], [90, 50], [90, 70], [0, 70]]", expires },
  ])
  window = "--at 2027-01-11T08:00:00Z --until {expires}"
  expect digcheck(tickets, road(90), window) == reported(0, """
    COVERED from 2027-01-11T08:00:00Z until 2027-01-15T08:00:00Z (trench length 90)
    renew by 2027-01-15T08:00:00Z: ticket Z-9, ticket A-1
    """)
}

// A window's ends

test "a window includes its start and leaves out its end" {
  tickets = tickets_json([
    Written { id: "R-1", expires: morning("01-11") },
    Written { id: "R-2", starts: morning("01-15"), expires: morning("01-30") },
  ])
  window = "--at 2027-01-11T08:00:00Z --until 2027-01-15T08:00:00Z"
  expect digcheck(tickets, road(40), window) == reported(1, """
    NOT COVERED from 2027-01-11T08:00:00Z until 2027-01-15T08:00:00Z (trench length 40)
    0 to 40 from 2027-01-11T08:00:00Z until 2027-01-15T08:00:00Z: ticket R-1 (expired at 2027-01-11T08:00:00Z), ticket R-2 (doesn't start until 2027-01-15T08:00:00Z)
    """)
}

test "a window whose end isn't later than its start is refused" {
  start = morning("01-11")
  rule = "--until: a window's end must be later than its start"
  for until in ["2027-01-11T09:00:00+01:00", "2027-01-11T08:00:00.0000009Z"] {
    expect digcheck(neighbors(), road(70), "--at {start} --until {until}")
      == refused("{rule}, but this one is from {start} until {start}")
  }

  earlier = morning("01-10")
  expect digcheck(neighbors(), road(70), "--at {start} --until {earlier}")
    == refused("{rule}, but this one is from {start} until {earlier}")
}
