// Cuts the gaps in a segment wherever the tickets that lie over them change.
import ./spans { Span }

// A span that lies in the ticket with this number.
pub data Overlay { span: Span, number: Int }

// A part of a gap, with the numbers of the tickets that lie over all of it, in rising order.
pub data Piece { span: Span, numbers: List<Int> }

// The gaps have to be in order, and the pieces then are too.
pub fn cut(gaps: [Span], take overlays: List<Overlay>) -> List<Piece> {
  // The next overlay to begin is the last in the list.
  overlays.sort_with((a, b) => b.span.from.is_before(a.span.from))

  var pieces = List<Piece>(), active = List<Overlay>()
  for gap in gaps {
    var from = gap.from
    while from.is_before(gap.to) {
      while overlays.last() is some(next) and not from.is_before(next.span.from) {
        active.push(overlays.remove(overlays.size - 1))
      }

      active.retain(overlay => from.is_before(overlay.span.to))

      var to = gap.to
      if overlays.last() is some(next) { to = spans.earlier(to, next.span.from) }
      for overlay in active { to = spans.earlier(to, overlay.span.to) }

      pieces.push(Piece { span: Span { from, to }, numbers: numbers_of(active) })
      from = to
    }
  }

  pieces
}

fn numbers_of(overlays: [Overlay]) -> List<Int> {
  var numbers = overlays.map(overlay => overlay.number)
  numbers.sort()
  numbers.dedup()
  numbers
}
