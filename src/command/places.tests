// How --places rounds the report's distances.
import server/scenarios
import ../written { Written, demo_tickets, demo_trench, lot, morning, road, tickets_json }
import ./harness { at_usual_time, digcheck, reported }

with scenarios

const diagonal = "[[0, 0], [40, 40]]"

test "distances have the places asked for, or else nine" {
  tickets = tickets_json([
    Written { id: "A-101", polygon: lot(0, 10, north: 100) },
    Written { id: "A-102", polygon: lot(25, 60, north: 100) },
  ])
  expect digcheck(tickets, diagonal, "{at_usual_time} --places 2") == reported(1, """
    NOT COVERED at 2027-01-06T08:00:00Z (trench length 56.57)
    14.14 to 35.36: no ticket
    """)
  expect digcheck(tickets, diagonal, at_usual_time + each(" --places 9", "")) == reported(1, """
    NOT COVERED at 2027-01-06T08:00:00Z (trench length 56.568542495)
    14.142135623 to 35.35533906: no ticket
    """)
}

test "with no places, a distance has no point" {
  tickets = tickets_json([
    Written { id: "A-101", polygon: lot(0, 10, north: 100) },
    Written { id: "A-102", polygon: lot(10, 28, north: 100), responses: [] },
    Written { id: "A-103", polygon: lot(28, 60, north: 100) },
  ])
  expect digcheck(tickets, diagonal, "{at_usual_time} --places 0") == reported(1, """
    NOT COVERED at 2027-01-06T08:00:00Z (trench length 57)
    14 to 40: ticket A-102 (no response from gas)
    """)
}

test "places aren't filled out with zeros" {
  tickets = tickets_json([
    Written { id: "A-101", polygon: lot(0, 40) },
    Written { id: "A-102", polygon: lot(40, 70.5), expires: morning("01-05") },
    Written { id: "A-103", polygon: lot(70.5, 100) },
  ])
  expect digcheck(tickets, road(90), "{at_usual_time} --places 3") == reported(1, """
    NOT COVERED at 2027-01-06T08:00:00Z (trench length 90)
    40 to 70.5: ticket A-102 (expired at 2027-01-05T08:00:00Z)
    """)
}

test "a covered trench's length is rounded up too" {
  tickets = tickets_json([Written { polygon: lot(0, 200) }])
  expect digcheck(tickets, road(each(99.97, 99.91)), "{at_usual_time} --places 1")
    == reported(0, "COVERED at 2027-01-06T08:00:00Z (trench length 100)")
}

test "a lapse's distances are rounded, and not its times or ids" {
  tickets = tickets_json([
    Written { id: "A-101", polygon: lot(0, 10, north: 100) },
    Written {
      id: "27.00614",
      polygon: lot(10, 60, north: 100),
      expires: morning("01-26"),
      responses: [("gas", "2027-01-07T08:00:00.123456Z")],
    },
  ])
  options = "{at_usual_time} --places 1 --until 2027-01-11T08:00:00Z"
  expect digcheck(tickets, diagonal, options) == reported(1, """
    NOT COVERED from 2027-01-06T08:00:00Z until 2027-01-11T08:00:00Z (trench length 56.6)
    14.1 to 56.6 from 2027-01-06T08:00:00Z until 2027-01-07T08:00:00.123456Z: ticket 27.00614 (no response from gas)
    all covered from 2027-01-07T08:00:00.123456Z until 2027-01-11T08:00:00Z
    renew by 2027-01-25T08:00:00Z: ticket A-101
    """)
}

test "thin gaps are rounded outward and keep their own lines, in a window too" {
  // The last gap is from 30.1 to the trench's end, at 30.2.
  tickets = tickets_json([
    Written { id: "A", polygon: lot(0, 10.1) },
    Written { id: "B", polygon: lot(10.100000001, 10.8) },
    Written { id: "C", polygon: lot(10.9, 30.1) },
  ])
  options = "{at_usual_time} --places 0"
  expect digcheck(tickets, road(30.2), options) == reported(1, """
    NOT COVERED at 2027-01-06T08:00:00Z (trench length 31)
    10 to 11: no ticket
    10 to 11: no ticket
    30 to 31: no ticket
    """)
  expect digcheck(tickets, road(30.2), "{options} --until 2027-01-11T08:00:00Z") == reported(1, """
    NOT COVERED from 2027-01-06T08:00:00Z until 2027-01-11T08:00:00Z (trench length 31)
    10 to 11 from 2027-01-06T08:00:00Z until 2027-01-11T08:00:00Z: no ticket
    10 to 11 from 2027-01-06T08:00:00Z until 2027-01-11T08:00:00Z: no ticket
    30 to 31 from 2027-01-06T08:00:00Z until 2027-01-11T08:00:00Z: no ticket
    """)
}

test "two gaps that round to the same distances are two lines" {
  tickets = tickets_json([
    Written { id: "A-1", polygon: lot(0, 20.2) },
    Written { id: "B-2", polygon: lot(20.201, 20.7) },
    Written { id: "C-3", polygon: lot(20.8, 60) },
  ])
  expect digcheck(tickets, road(50.1), "{at_usual_time} --places 0") == reported(1, """
    NOT COVERED at 2027-01-06T08:00:00Z (trench length 51)
    20 to 21: no ticket
    20 to 21: no ticket
    """)
}

test "the longest trench still gets its verdict with no places" {
  shuttle = "[0, 0], [1000000000, 0], ".repeat(5)
  trench = "[{shuttle}[1000000000, 223372036.854775807]]"
  expect digcheck("[]", trench, "{at_usual_time} --places 0") == reported(1, """
    NOT COVERED at 2027-01-06T08:00:00Z (trench length 9223372037)
    0 to 9223372037: no ticket
    """)
}

test "places that aren't a whole number from 0 to 9 are refused" {
  places = each("10", "-1", "1.5", "two", "99999999999999999999", "")
  answer = digcheck(demo_tickets, demo_trench, "{at_usual_time} --places {places}")
  expect answer.exit_code == 2 and answer.stdout == "" and answer.stderr.contains("--places")
}
