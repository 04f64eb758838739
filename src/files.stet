// Reads the command's two JSON files.
import json { Json }
import ./coverage/coverage { Coordinate, Index, Point, Polygon, Response, Ticket, Trench }

type Pairs = List<(Coordinate, Coordinate)>

data TicketEntry is Json {
  id: Text,
  polygon: Pairs,
  starts: Moment,
  expires: Moment,
  notified: List<Text>,
  responses: List<ResponseEntry>,
}

data ResponseEntry { utility: Text, received: Moment }

pub data FlatPolygon { id: Text }

pub FlatPolygon is Shown {
  fn text(self) -> Text { "ticket {@id} needs three corners that aren't on one line" }
}

// An unknown field is refused, since one such as "holes" or "canceled" may mean that there's less
// cover than the rest of the ticket says.
pub fn parse_tickets(source: [u8]) -> Index {
  Index.of(json.decode_strict<List<TicketEntry>>(source).map(entry => entry.ticket()))
}

pub fn parse_trench(source: [u8]) -> Trench {
  Trench.through(points(json.decode_strict<Pairs>(source)))
}

fn TicketEntry.ticket(self) -> Ticket {
  Ticket {
    id: @id,
    area: Polygon.of(points(@polygon)) else fail FlatPolygon { id: @id },
    starts: @starts,
    expires: @expires,
    notified: @notified,
    responses: @responses.map(entry => Response {
      utility: entry.utility,
      received: entry.received,
    }),
  }
}

fn points(pairs: Pairs) -> List<Point> { pairs.map(((x, y)) => Point { x, y }) }
