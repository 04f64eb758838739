// Writes tickets and trenches as the command's files have them. It calls nothing in files.stet, so
// that a slip there can't change both sides of a test.
import json
import ./coverage/coverage { Coordinate, Point }

pub const demo_tickets: [u8] = embed "../demo/tickets.json"
pub const demo_trench: [u8] = embed "../demo/trench.json"

// With the defaults, a ticket covers `road(40)` from 4 January 2027 until the 25th.
pub data Written {
  id: Text = "B-1",
  polygon: Text = lot(0, 40),
  starts: Text = morning("01-04"),
  expires: Text = morning("01-25"),
  notified: List<Text> = ["gas"],
  responses: List<(Text, Text)> = answers(["gas"]),  // Each is a utility and a time.
}

// Returns a rectangle whose south side is on the x axis.
pub fn lot(west: Coordinate, east: Coordinate, north: Coordinate = 20) -> Text {
  "[[{west}, 0], [{east}, 0], [{east}, {north}], [{west}, {north}]]"
}

// Returns a trench that runs east through the lots, so that a distance along it is an x.
pub fn road(length: Coordinate) -> Text { "[[0, 10], [{length}, 10]]" }

// Returns 8 o'clock on a day of 2027, which is given as in "01-31".
pub fn morning(day: Str) -> Text { "2027-{day}T08:00:00Z" }

// Returns a response from each of these, received before the default start.
pub fn answers(utilities: [Text]) -> List<(Text, Text)> {
  utilities.map(utility => (utility, "2027-01-02T10:00:00Z"))
}

pub fn tickets_json(tickets: [Written]) -> Text { json_list(tickets, ticket => ticket.to_json()) }

fn Written.to_json(self) -> Text {
  responses = json_list(@responses, ((utility, received)) => {
    json.object().put("utility", utility).put("received", received).finish()
  })

  """
    \{"id": {json.quote(@id)}, "polygon": {@polygon},
    "starts": "{@starts}", "expires": "{@expires}",
    "notified": {json.encode(@notified)}, "responses": {responses}}
    """
}

pub fn path_json(path: [Point]) -> Text { json_list(path, point => "[{point.x}, {point.y}]") }

fn json_list<T>(items: [T], write: fn(T) -> Text) -> Text {
  "[" + items.map(item => write(item)).join(", ") + "]"
}
