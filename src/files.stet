// Reads the command's two JSON files.
import json { Json }
import ./coverage/coverage { Coordinate, Index, Point, Polygon, Response, Ticket, Trench }

type Pairs = List<(Coordinate, Coordinate)>

data TicketEntry is Json {
  id: Text,
  polygon: Pairs,
  starts: Moment,
  expires: Moment,
  notified: List<Text>,
  responses: List<ResponseEntry>,
}

data ResponseEntry { utility: Text, received: Moment }

pub data FlatPolygon { id: Text }

pub FlatPolygon is Shown {
  fn text(self) -> Text { "ticket {@id} needs three corners that aren't on one line" }
}

spec fn are_same_points(pairs: Pairs, path: [Point]) -> Bool {
  path.size == pairs.size and every i, point in path { (point.x, point.y) == pairs[i] }
}

spec fn is_same_ticket(entry: TicketEntry, ticket: Ticket) -> Bool {
  ticket.id == entry.id
    and are_same_points(entry.polygon, ticket.area.corners)
    and ticket.starts == entry.starts
    and ticket.expires == entry.expires
    and ticket.notified == entry.notified
    and ticket.responses.size == entry.responses.size
    and every i, response in ticket.responses {
      response.utility == entry.responses[i].utility
        and response.received == entry.responses[i].received
    }
}

pub fn parse_tickets(source: [u8]) -> Index {
  // The index is of just the file's tickets, in order, with no field changed.
  claim if succeeds {
    last json.decode_strict<List<TicketEntry>>(source) returned entries
      and last Index.of(all) returned index
      and identical(result, index)
      and all.size == entries.size
      and every i, ticket in all { is_same_ticket(entries[i], ticket) }
  }

  Index.of(decode<List<TicketEntry>>(source).map(entry => entry.ticket()))
}

pub fn parse_trench(source: [u8]) -> Trench {
  claim if succeeds {
    last json.decode_strict<Pairs>(source) returned pairs
      and last Trench.through(path) returned trench
      and identical(result, trench)
      and are_same_points(pairs, path)
  }

  Trench.through(points(decode<Pairs>(source)))
}

// An unknown field is refused, since one such as "holes" or "canceled" may mean that there's less
// cover than the rest of the ticket says.
fn decode<T: Json + Owned>(source: [u8]) -> T {
  json.decode_strict<T>(source) catch e {
    // json says this both of a huge number and of a tiny one, such as 1e-10. The only numbers in
    // these files are coordinates.
    if e.reason != "is out of range" { fail e }

    fail json.Error {
      ..e,
      reason: "must be -1000000000 to 1000000000, and have at most 9 digits after the point",
    }
  }
}

fn TicketEntry.ticket(self) -> Ticket {
  Ticket {
    id: @id,
    area: Polygon.of(points(@polygon)) else fail FlatPolygon { id: @id },
    starts: @starts,
    expires: @expires,
    notified: @notified,
    responses: @responses.map(entry => Response {
      utility: entry.utility,
      received: entry.received,
    }),
  }
}

fn points(pairs: Pairs) -> List<Point> { pairs.map(((x, y)) => Point { x, y }) }
