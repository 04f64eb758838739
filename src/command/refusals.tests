// The files that get no verdict, and what's said about them.
import server/scenarios { run_command }
import ../written { Written, answers, demo_tickets, demo_trench, lot, road, tickets_json }
import ./harness { at_usual_time, digcheck, refused, with_files }

with scenarios

// Files and their JSON

test "a missing file is refused" {
  with_files(demo_tickets, demo_trench, () => {
    expect run_command("tickets missing") == refused("missing: no such file or folder")
  })
}

test "a ticket with a missing field or an unknown one is refused" {
  expect digcheck(demo_tickets.replace(`"notified": ["power"],`, ""), demo_trench)
    == refused(`tickets: "[2].notified": is needed`)

  utility = `"utility": "power",`
  expect digcheck(demo_tickets.replace(utility, utility + ` "status": "delayed",`), demo_trench)
    == refused(`tickets: "[2].responses[0]": line 30: the name at column 40 isn't allowed here`)
}

test "input that could be read two ways is refused" {
  expect digcheck(demo_tickets, "[[0, 2, 9], [9, 2, 0]]")
    == refused(`trench: "[0][2]": has the wrong number of items`)
  expect digcheck(demo_tickets, "[[0, 2], [9, 2]] [[9, 2], [99, 2]]")
    == refused("trench: must be JSON, but has a syntax error at byte 17")

  expiry = `"expires": "2026-12-31T08:00:00Z"`
  two_expiries = expiry + `, "expires": "2027-12-31T08:00:00Z"`
  expect digcheck(demo_tickets.replace(expiry, two_expiries), demo_trench)
    == refused(`tickets: "[2].expires": appears twice`)
  expect digcheck(demo_tickets.replace(expiry, `"expires": "2026-12-31T08:00:00"`), demo_trench)
    == refused(`tickets: "[2].expires": must be a date and time, such as 2026-01-02T03:04:05Z`)
}

// Coordinates and shapes

test "a coordinate is refused, and never rounded, if it breaks a limit" {
  expect digcheck(demo_tickets, "[[0, 0], [0.1234567891, 1]]")
    == refused(`trench: "[1][0]": must have at most 9 digits after the point`)
  expect digcheck(demo_tickets, "[[0, 0], [1000000001, 1]]")
    == refused(`trench: "[1][0]": must be -1000000000 to 1000000000`)
}

test "a tiny or a huge coordinate is told of both limits, in either file" {
  number = each("6.123233995736766e-16", "1e-10", "1.5e-9", "1e-400", "1e10", "1e400")
  both_limits = "must be -1000000000 to 1000000000, and have at most 9 digits after the point"
  expect digcheck(tickets_json([Written {}]), "[[{number}, 5], [30, 5]]")
    == refused(`trench: "[0][0]": ` + both_limits)

  polygon = "[[0, 0], [40, {number}], [40, 20], [0, 20]]"
  expect digcheck(tickets_json([Written { polygon }]), road(30))
    == refused(`tickets: "[0].polygon[1][1]": ` + both_limits)
}

test "a trench with no length is refused" {
  expect digcheck(demo_tickets, "[[1, 1]]")
    == refused("trench: a trench needs two different points")
}

test "a polygon whose corners are all on one line is refused" {
  expect digcheck(demo_tickets.replace(", [70, 50], [50, 50]", ""), demo_trench)
    == refused("tickets: ticket A-103 needs three corners that aren't on one line")
}

test "a flat polygon is refused even far from a covered trench" {
  tickets = tickets_json([
    Written { id: "A-1", polygon: lot(0, 60) },
    Written { id: "L-2", polygon: "[[500, 500], [510, 510], [530, 530]]" },
  ])
  expect digcheck(tickets, road(50))
    == refused("tickets: ticket L-2 needs three corners that aren't on one line")
}

// Ids and names

test "two tickets with one id get no verdict" {
  expect digcheck(demo_tickets.replace("A-102", "A-101"), demo_trench)
    == refused("tickets: two tickets have the id A-101")
}

test "a stale copy of a ticket gets no verdict, though its id is padded" {
  stale = Written { id: "A-101", polygon: lot(0, 90) }
  corrected = Written { ..stale, id: "A-101 ", notified: ["gas", "water"] }
  when = each(at_usual_time, "--at 2027-01-11T08:00:00Z --until 2027-01-15T17:00:00Z")
  expect digcheck(tickets_json([stale, corrected]), road(90), when)
    == refused("tickets: two tickets have the id A-101 ")
}

test "a ticket that notified only a blank name gets no verdict" {
  tickets = tickets_json([Written { id: "B-7", notified: [""], responses: answers([""]) }])
  expect digcheck(tickets, road(30))
    == refused("tickets: ticket B-7 notified a utility with a blank name")
}

test "a blank name is refused even in an expired ticket far from the trench" {
  far = Written {
    id: "B-8",
    polygon: "[[500, 500], [540, 500], [500, 540]]",
    expires: "2027-01-05T08:00:00Z",
    notified: ["gas", " \t"],
  }

  expect digcheck(tickets_json([Written {}, far]), road(30))
    == refused("tickets: ticket B-8 notified a utility with a blank name")
}
