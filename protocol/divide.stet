// Turns the answer to a split into parts that the receiver already has, and smaller open pieces.

import ./anchors { locate }
import ./answers { Division }
import ./check { Check }
import ./draft { Draft }
import ./piece { Piece }
import ./span { Span }

// The parts from `first` up to `end`, and the stale text that seems to correspond to them.
data Stretch { first: Size, end: Size, stale: Span }

// Adds the parts that match to the draft, and returns the pieces that are left, in order.
pub fn divide(piece: Piece, division: Division, stale: [u8], edit draft: Draft) -> List<Piece> {
  require piece.stale.end <= stale.size, division.checks.size == division.anchors.size + 1

  // A check is surer than an anchor, so the parts at the piece's ends are tried first.
  whole = Stretch { first: 0, end: division.checks.size, stale: piece.stale }
  middle = trim(whole, piece.span, division.checks, stale, edit draft) else return []

  var open = List<Piece>()
  for stretch in between_anchors(middle, piece, division.anchors, stale) {
    rest = trim(stretch, piece.span, division.checks, stale, edit draft) else continue
    open.push(piece_of(rest, piece.span, division.checks))
  }

  // This has all of the edits of a piece that couldn't be repaired, so it can't be repaired either.
  if open.size == 1 and piece.part_count == 1 and open[0].growth() == piece.growth() {
    open[0].check = none
  }

  if open.sum(it => it.span.size()) == piece.span.size() {
    for edit each in open { each.is_crowded = true }
  }

  open
}

fn between_anchors(middle: Stretch, piece: Piece, anchors: [Int], stale: [u8]) -> List<Stretch> {
  if middle.end - middle.first == 1 { return [middle] }

  places = locate(piece.stale.of(stale), piece.span.size(), anchors)
  var stretches = List<Stretch>(), rest = middle
  for cut in middle.first + 1..middle.end {
    at = piece.stale.start + (places[cut - 1] else continue)
    if at < rest.stale.start or at > rest.stale.end { continue }
    stretches.push(Stretch { ..rest, end: cut, stale: Span { ..rest.stale, end: at } })
    rest = Stretch { ..rest, first: cut, stale: Span { ..rest.stale, start: at } }
  }

  stretches.push(rest)
  stretches
}

// Takes matching parts off both ends of the stretch, and returns what's left of it. A part
// that matches shows where the next one starts, so this makes up for most anchors that an edit hit.
fn trim(
  stretch: Stretch,
  whole: Span,
  checks: [Check],
  stale: [u8],
  edit draft: Draft,
) -> Stretch? {
  var first = stretch.first, end = stretch.end, rest = stretch.stale
  while first < end {
    part = whole.part(first, checks.size)
    if part.size() > rest.size() { break }
    front = Span { start: rest.start, end: rest.start + part.size() }
    if not checks[first].matches(front.of(stale)) { break }
    draft.keep(part.start, front)
    rest.start = front.end
    first += 1
  }

  while first < end {
    part = whole.part(end - 1, checks.size)
    if part.size() > rest.size() { break }
    back = Span { start: rest.end - part.size(), end: rest.end }
    if not checks[end - 1].matches(back.of(stale)) { break }
    draft.keep(part.start, back)
    rest.end = back.start
    end -= 1
  }

  if first == end { none } else { Stretch { first, end, stale: rest } }
}

fn piece_of(stretch: Stretch, whole: Span, checks: [Check]) -> Piece {
  Stretch { first, end, stale } = stretch
  Piece {
    span: Span { start: whole.cut(first, checks.size), end: whole.cut(end, checks.size) },
    stale,
    check: if end - first == 1 { checks[first] } else { none },
    part_count: end - first,
  }
}
