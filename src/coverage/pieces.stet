// Cuts the gaps in a segment wherever the tickets that lie over them change.
import ./spans { Fraction, Span, any_holds, holds, precedes }

// A span that lies in the ticket with this number.
pub data Overlay { span: Span, number: Int }

// A part of a gap, with the numbers of the tickets that lie over all of it, in rising order.
pub data Piece { span: Span, numbers: List<Int> }

pub spec fn any_piece_holds(pieces: [Piece], at: Fraction) -> Bool {
  any piece in pieces { holds(piece.span, at) }
}

pub spec fn are_in_order(pieces: [Piece]) -> Bool {
  (every piece in pieces { precedes(piece.span.from, piece.span.to) })
    and every i in 1..pieces.size { not precedes(pieces[i].span.from, pieces[i - 1].span.to) }
}

pub spec fn is_rising(numbers: [Int]) -> Bool { numbers.strictly_sorted((a, b) => a < b) }

pub spec fn is_overlaid(overlays: [Overlay], number: Int, at: Fraction) -> Bool {
  any overlay in overlays { overlay.number == number and holds(overlay.span, at) }
}

// At every position in the piece, its numbers are just those of the overlays there.
pub spec fn Piece.matches(self, overlays: [Overlay]) -> Bool {
  is_rising(@numbers) and every at: Fraction {
    if holds(@span, at) {
      every number: Int { @numbers.has(number) == is_overlaid(overlays, number, at) }
    }
  }
}

pub fn cut(gaps: [Span], take overlays: List<Overlay>) -> List<Piece> {
  proved require spans.are_in_order(gaps)

  // The pieces make up all of the gaps, and nothing else.
  claim every at: Fraction { any_piece_holds(result, at) == any_holds(gaps, at) }
  claim are_in_order(result)
  claim every piece in result { piece.matches(old overlays) }

  // The next overlay to begin is the last in the list.
  overlays.sort_with((a, b) => b.span.from.is_before(a.span.from))

  spec all = overlays
  var pieces = List<Piece>(), active = List<Overlay>()
  for done, gap in gaps {
    var from = gap.from
    while from.is_before(gap.to) {
      invariant not precedes(from, gap.from)
      invariant not precedes(gap.to, from)
      invariant has_swept_to(from, all, overlays, active)  // This is what the sweep maintains.
      invariant are_in_order(pieces)
      invariant pieces.size == 0 or not precedes(from, pieces[pieces.size - 1].span.to)
      invariant every piece in pieces { piece.matches(all) }
      invariant every at: Fraction {
        any_piece_holds(pieces, at)
          == (any_holds(gaps[..done], at) or holds(Span { from: gap.from, to: from }, at))
      }

      while overlays.last() is some(next) and not from.is_before(next.span.from) {
        invariant has_swept_to(from, all, overlays, active)

        active.push(overlays.remove(overlays.size - 1))
      }

      active.retain(overlay => from.is_before(overlay.span.to))

      var to = gap.to
      if overlays.last() is some(next) { to = spans.earlier(to, next.span.from) }
      for overlay in active {
        invariant precedes(from, to) and not precedes(gap.to, to)
        invariant every waiting in overlays { not precedes(waiting.span.from, to) }

        to = spans.earlier(to, overlay.span.to)
      }

      prove has_swept_to(from, all, overlays, active)
      prove every at: Fraction {
        if holds(Span { from, to }, at) {
          (every overlay in active { holds(overlay.span, at) and all.has(overlay) })
            and every overlay in all {
              if holds(overlay.span, at) { active.has(overlay) }
            }
        }
      }

      pieces.push(Piece { span: Span { from, to }, numbers: numbers_of(active) })
      from = to
    }
  }

  pieces
}

// Each overlay is still waiting, or has begun and is active, or has ended.
spec fn has_swept_to(at: Fraction, all: [Overlay], waiting: [Overlay], active: [Overlay]) -> Bool {
  waiting.is_prefix_of(all)
    and (every overlay in active { all.has(overlay) and not precedes(at, overlay.span.from) })
    and every i in waiting.size..all.size { active.has(all[i]) or not precedes(at, all[i].span.to) }
}

fn numbers_of(overlays: [Overlay]) -> List<Int> {
  claim is_rising(result)
  claim every number: Int {
    result.has(number) == any overlay in overlays { overlay.number == number }
  }

  var numbers = overlays.map(overlay => overlay.number)
  numbers.sort()
  numbers.dedup()
  numbers
}
