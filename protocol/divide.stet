// Turns the answer to a split into parts that the receiver already has, and smaller open pieces.

import ./anchors { locate }
import ./answers { Division }
import ./check { Check }
import ./draft { Draft }
import ./piece { Piece }
import ./span { Span }

// The parts from `first` up to `end`, which lie between two anchors that were found.
data Stretch { first: Size, end: Size, stale: Span }

// Adds the parts that match to the draft, and returns the pieces that are left, in order.
pub fn divide(piece: Piece, division: Division, stale: [u8], edit draft: Draft) -> List<Piece> {
  places = locate(piece.stale.of(stale), piece.span.size(), division.anchors)
  var open = List<Piece>()
  for stretch in stretches(piece.stale, places) {
    if trim(stretch, piece.span, division.checks, stale, edit draft) is some(rest) {
      open.push(rest)
    }
  }

  // This has all of the edits of a piece that couldn't be repaired, so it can't be repaired either.
  if open.size == 1 and piece.part_count == 1 and open[0].growth() == piece.growth() {
    open[0].check = none
  }

  open
}

fn stretches(stale: Span, places: [Size?]) -> List<Stretch> {
  var found = List<Stretch>(), first = 0, start = stale.start
  for index, place in places {
    end = stale.start + (place else continue)
    found.push(Stretch { first, end: index + 1, stale: Span { start, end } })
    (first, start) = (index + 1, end)
  }

  found.push(Stretch { first, end: places.size + 1, stale: Span { start, end: stale.end } })
  found
}

// Takes matching parts off both ends of the stretch, and returns what's left as one piece. A part
// that matches shows where the next one starts, so this makes up for most anchors that an edit hit.
fn trim(stretch: Stretch, whole: Span, checks: [Check], stale: [u8], edit draft: Draft) -> Piece? {
  var first = stretch.first, end = stretch.end, rest = stretch.stale
  while first < end {
    part = whole.part(first, checks.size)
    if part.size() > rest.size() { break }
    front = Span { start: rest.start, end: rest.start + part.size() }
    if not checks[first].matches(front.of(stale)) { break }
    draft.keep(part.start, front)
    rest.start = front.end
    first += 1
  }

  while first < end {
    part = whole.part(end - 1, checks.size)
    if part.size() > rest.size() { break }
    back = Span { start: rest.end - part.size(), end: rest.end }
    if not checks[end - 1].matches(back.of(stale)) { break }
    draft.keep(part.start, back)
    rest.end = back.start
    end -= 1
  }

  if first == end { return none }
  Piece {
    span: Span { start: whole.cut(first, checks.size), end: whole.cut(end, checks.size) },
    stale: rest,
    check: if end - first == 1 { checks[first] } else { none },
    part_count: end - first,
  }
}
