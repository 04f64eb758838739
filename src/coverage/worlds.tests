// Turns the model's worlds into real tickets and trenches, and its answers into real reasons.
import ./coverage {
  Coordinate, Distance, Fault, Index, InvalidTicket, Point, Polygon, Reason, Response, Ticket,
  Trench,
}
import ./model { PlainTicket, PlainPoint, World }
import ./samples { now }

// `unit` is the size of the grid's squares on the map.
pub fn on_grid(seed: Int, unit: Distance) -> World { World.random(seed).scaled(unit.units) }

// Drops the world's flat rings, and returns none if its trench has no length.
pub fn make_real(edit world: World) -> (Index, Trench)? {
  world.tickets.retain(plain => Polygon.of(real_points(plain.ring)) is not none)
  if world.path.all(point => point == world.path[0]) { return none }

  numbers = List.filled_by(world.tickets.size, number => number)
  index = Index.of(numbers.map(number => real_ticket(number, world.tickets[number])))
  (index, Trench.through(real_points(world.path)))
}

// The model's unit is a billionth of the map's.
fn real_points(points: [PlainPoint]) -> List<Point> {
  points.map(((x, y)) => Point { x: Coordinate.units(x), y: Coordinate.units(y) })
}

fn real_ticket(number: Int, plain: PlainTicket) -> Ticket {
  Ticket {
    id: "{number}",
    area: Polygon.of(real_points(plain.ring)) else panic("flat rings were dropped"),
    starts: now + 1h * plain.starts,
    expires: now + 1h * plain.expires,
    notified: plain.notified.map(utility => "{utility}"),
    responses: plain.responses.map(((utility, hour)) => {
      Response { utility: "{utility}", received: now + 1h * hour }
    }),
  }
}

pub fn real_reason(world: World, numbers: [Int]) -> Reason {
  if numbers.is_empty() { return :no_ticket }

  :invalid_tickets(numbers.map(number => {
    plain = world.tickets[number]
    faults = plain.faults().map(fault => match fault {
      :too_early => Fault.not_started(now + 1h * plain.starts)
      :too_late => Fault.expired(now + 1h * plain.expires)
      :told_nobody => Fault.nobody_notified
      :awaits(utility) => Fault.no_response("{utility}")
    })

    InvalidTicket { id: "{number}", faults }
  }))
}
