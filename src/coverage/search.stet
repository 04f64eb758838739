// How an index finds the uncovered stretches of a trench.
part of coverage

fn Index.uncovered_runs(self, trench: Trench, at: Moment) -> List<Run> {
  claim @leaves(result, trench, at)

  var found = List<Run>()
  for number, leg in trench.legs {
    invariant runs.are_in_order(found) and @are_labeled(found, trench)
    invariant found.size == 0 or found[found.size - 1].to.leg < number
    invariant every place: Place {
      any_run_holds(found, place)
        == (place.leg < number
          and trench.has(place)
          and not @covers_length(trench.legs[place.leg].segment, place.position, at))
    }

    spec before = found
    uncovered = @uncovered_pieces(leg.segment, at)
    for done, piece in uncovered {
      invariant runs.are_in_order(found) and @are_labeled(found, trench)
      invariant if done == 0 {
        found == before
      } else {
        found.size > 0
          and found[found.size - 1].to
            == Place { leg: number, position: uncovered[done - 1].span.to }
      }

      invariant every place: Place {
        any_run_holds(found, place)
          == (any_run_holds(before, place)
            or (place.leg == number and any_piece_holds(uncovered[..done], place.position)))
      }

      runs.append(edit found, number, piece)
    }
  }

  found
}

fn Index.uncovered_pieces(self, segment: Segment, at: Moment) -> List<Piece> {
  claim every position: Fraction {
    if precedes(position, spans.end) {
      any_piece_holds(result, position) == not @covers_length(segment, position, at)
    }
  }

  claim pieces.are_in_order(result)
  claim every piece in result {
    every position: Fraction {
      if holds(piece.span, position) { @are_over(piece.numbers, segment, position) }
    }
  }

  candidates = @candidates(segment)
  var covered = List<Span>(), invalid = List<Int>()
  for done, number in candidates {
    invariant every position: Fraction {
      if precedes(position, spans.end) {
        any_holds(covered, position) == any earlier in candidates[..done] {
          tickets.is_valid(@tickets[earlier], at)
            and lies_over(@tickets[earlier].area.corners, segment, position)
        }
      }
    }

    invariant every earlier in candidates[..done] {
      tickets.is_valid(@tickets[earlier], at) or invalid.has(earlier)
    }

    if @tickets[number].faults(at).is_empty() {
      covered += @clip(number, segment)
    } else {
      invalid.push(number)
    }
  }

  gaps = spans.gaps_between(covered)
  if gaps.is_empty() { return [] }

  pieces.cut(gaps, @overlays(invalid, segment))
}

// Returns the numbers of the tickets that a segment has to be checked against.
fn Index.candidates(self, segment: Segment) -> List<Int> {
  claim every number in result { 0 <= number < @tickets.size }

  // No ticket that matters is left out.
  claim every number, ticket in @tickets {
    every position: Fraction {
      if lies_over(ticket.area.corners, segment, position) { result.has(number) }
    }
  }

  prove every entry: Entry {
    every position: Fraction {
      if @tree.has(entry)
          and surrounds(entry.bounds, @tickets[entry.number].area.corners)
          and lies_over(@tickets[entry.number].area.corners, segment, position) {
        entry.bounds.touches(segment)
      }
    }
  } by {
    bounds.touches_around_ring(entry.bounds, @tickets[entry.number].area.corners, segment, position)
  }

  @tree.touching(segment).map(entry => entry.number)
}

// Returns the parts of a segment that are in the ticket with this number.
fn Index.clip(self, number: Int, segment: Segment) -> List<Span> {
  proved require 0 <= number < @tickets.size
  claim every position: Fraction {
    if precedes(position, spans.end) {
      any_holds(result, position) == lies_over(@tickets[number].area.corners, segment, position)
    }
  }

  claim every span in result { precedes(span.from, span.to) }

  polygons.clip(@outlines[number].simplify(@tickets[number].area.corners, segment), segment)
}

fn Index.overlays(self, numbers: [Int], segment: Segment) -> List<Overlay> {
  proved require every number in numbers { 0 <= number < @tickets.size }
  claim every position: Fraction {
    every number: Int {
      if precedes(position, spans.end) {
        is_overlaid(result, number, position)
          == (numbers.has(number) and lies_over(@tickets[number].area.corners, segment, position))
      }
    }
  }

  var overlays = List<Overlay>()
  for done, number in numbers {
    invariant every position: Fraction {
      every earlier: Int {
        if precedes(position, spans.end) {
          is_overlaid(overlays, earlier, position)
            == (numbers[..done].has(earlier)
              and lies_over(@tickets[earlier].area.corners, segment, position))
        }
      }
    }

    overlays += @clip(number, segment).map(span => Overlay { span, number })
  }

  overlays
}

fn Index.stretch(self, run: Run, trench: Trench, at: Moment) -> Stretch {
  proved require run.has_length(), @are_labeled([run], trench)
  claim @describes(result, run, trench, at), result.from < result.to
  claim every place: Place {
    if run.holds(place) { trench.encloses(result.from, result.to, place) }
  }

  prove run.holds(Place {
    leg: run.to.leg,
    position: if run.from.leg == run.to.leg { run.from.position } else { spans.start },
  })

  (from, to) = trench.distances_around(run.from, run.to)
  Stretch { from, to, reason: @reason(run.numbers, at) }
}

fn Index.reason(self, numbers: [Int], at: Moment) -> Reason {
  proved require every number in numbers { 0 <= number < @tickets.size }
  claim @names(result, numbers, at)

  if numbers.is_empty() { return :no_ticket }

  :invalid_tickets(numbers.map(number => {
    InvalidTicket { id: @tickets[number].id, faults: @tickets[number].faults(at) }
  }))
}
