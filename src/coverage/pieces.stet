// Cuts the gaps in a segment wherever the tickets that lie over them change.
import ./spans { Fraction, Span, any_holds, holds, precedes }

// A span that lies in the ticket with this number.
pub data Overlay { span: Span, number: Int }

// A part of a gap, with the numbers of the tickets that lie over all of it, in rising order.
pub data Piece { span: Span, numbers: List<Int> }

pub spec fn any_piece_holds(pieces: [Piece], at: Fraction) -> Bool {
  any piece in pieces { holds(piece.span, at) }
}

// The gaps have to be in order, and the pieces then are too.
pub fn cut(gaps: [Span], take overlays: List<Overlay>) -> List<Piece> {
  // The pieces make up all of the gaps, and nothing else.
  claim every at: Fraction { any_piece_holds(result, at) == any_holds(gaps, at) }

  // The next overlay to begin is the last in the list.
  overlays.sort_with((a, b) => b.span.from.is_before(a.span.from))

  var pieces = List<Piece>(), active = List<Overlay>()
  for done, gap in gaps {
    var from = gap.from
    while from.is_before(gap.to) {
      invariant not precedes(from, gap.from)
      invariant from == gap.from or not precedes(gap.to, from)
      invariant every at: Fraction {
        any_piece_holds(pieces, at)
          == (any_holds(gaps[..done], at) or holds(Span { from: gap.from, to: from }, at))
      }

      while overlays.last() is some(next) and not from.is_before(next.span.from) {
        active.push(overlays.remove(overlays.size - 1))
      }

      active.retain(overlay => from.is_before(overlay.span.to))

      var to = gap.to
      if overlays.last() is some(next) { to = spans.earlier(to, next.span.from) }
      for overlay in active {
        invariant precedes(from, to) and not precedes(gap.to, to)

        to = spans.earlier(to, overlay.span.to)
      }

      pieces.push(Piece { span: Span { from, to }, numbers: numbers_of(active) })
      from = to
    }
  }

  pieces
}

fn numbers_of(overlays: [Overlay]) -> List<Int> {
  var numbers = overlays.map(overlay => overlay.number)
  numbers.sort()
  numbers.dedup()
  numbers
}
