// Turns the answer to a split into parts that the receiver already has, and smaller open pieces.

import ./answers { Division }
import ./check { Check }
import ./draft { Draft }
import ./piece { Hints, Piece, has_whole_text, open_size, open_spans, stale_spans }
import ./places { Place, locate }
import ./questions { min_part_size }
import ./span {
  Span, all_end_by, are_inside, are_runs, cuts_rise, run_is_made_of_parts, total_before, total_size,
}
import ./wire { max_text_size }

// The parts from `first` up to `end`, and the stale text that seems to correspond to them.
// `is_familiar` is as in a piece's Hints.
data Stretch { first: Size, end: Size, stale: Span, is_familiar: Bool = false } where first < end

// How many bytes of the parts from `first` up to `end` come before this position.
spec fn size_before(at: Int, whole: Span, count: Size, first: Size, end: Size) -> Int {
  require count > 0, first <= count, end <= count

  min(at, whole.cut(end, count)) - min(at, whole.cut(first, count))
}

// Whether the draft gained just the bytes of `whole` that aren't open, and took no stale byte
// twice.
pub spec fn accounts_for(piece: Piece, open: [Piece], before: Draft, after: Draft) -> Bool {
  (every at: Int {
    after.size_before(at) + total_before(open_spans(open), at)
      == before.size_before(at) + piece.span.size_before(at)
  }) and after.size() + total_size(stale_spans(open)) <= before.size() + piece.stale.size()
}

// Adds the parts that match to the draft, and returns the pieces that are left, in order.
pub fn divide(piece: Piece, division: Division, stale: [u8], edit draft: Draft) -> List<Piece> {
  require piece.stale.end <= stale.size, 1 < division.checks.size == division.anchors.size + 1
  proved require piece.span.size() / division.checks.size >= min_part_size
  proved require draft.keeps_within(stale.size)
  claim accounts_for(piece, result, old draft, draft)
  claim are_runs(open_spans(result), piece.span, piece.span.parts(division.checks.size))
  claim all_end_by(stale_spans(result), stale.size) and draft.keeps_within(stale.size)
  claim not has_whole_text(result)

  var open = unmatched(piece, division, stale, edit draft)
  advise(edit open, piece)
  open
}

fn unmatched(piece: Piece, division: Division, stale: [u8], edit draft: Draft) -> List<Piece> {
  proved require 1 < division.checks.size == division.anchors.size + 1
  proved require piece.span.size() / division.checks.size >= min_part_size
  proved require piece.stale.end <= stale.size and draft.keeps_within(stale.size)
  claim accounts_for(piece, result, old draft, draft)
  claim are_runs(open_spans(result), piece.span, piece.span.parts(division.checks.size))
  claim all_end_by(stale_spans(result), stale.size) and draft.keeps_within(stale.size)
  claim not has_whole_text(result)

  // A check is surer than an anchor, so the parts at the piece's ends are tried first.
  whole = Stretch { first: 0, end: division.checks.size, stale: piece.stale }
  middle = trim(whole, piece.span, division.checks, stale, edit draft) else return []

  var open = List<Piece>()
  stretches = between_anchors(middle, piece, division.anchors, stale)
  spec trimmed = draft
  spec count = division.checks.size
  for i, stretch in stretches {
    spec done = if i == 0 { middle.first } else { stretches[i - 1].end }

    invariant every at: Int {
      draft.size_before(at) + total_before(open_spans(open), at)
        == trimmed.size_before(at) + size_before(at, piece.span, count, middle.first, done)
    }

    invariant draft.size() + total_size(stale_spans(open))
      <= trimmed.size() + stretches[..i].sum(it => it.stale.size())
    invariant are_runs(open_spans(open), piece.span, piece.span.parts(count))
    invariant all_end_by(open_spans(open), piece.span.cut(done, count))
    invariant all_end_by(stale_spans(open), stale.size) and draft.keeps_within(stale.size)

    proof cuts_rise(piece.span, stretch.first, stretch.end, count)
    rest = trim(stretch, piece.span, division.checks, stale, edit draft) else continue
    proof cuts_rise(piece.span, stretch.first, rest.first, count)
    proof cuts_rise(piece.span, rest.end, stretch.end, count)
    open.push(piece_of(rest, piece.span, division.checks))
  }

  open
}

// Notes what dividing the piece has shown about the pieces that are left, for the next plan.
fn advise(edit open: List<Piece>, piece: Piece) {
  proved require are_inside(open_spans(open), piece.span.end)
  claim open_spans(open) == open_spans(old open) and stale_spans(open) == stale_spans(old open)
  claim has_whole_text(old open) or not has_whole_text(open)

  is_crowded = open_size(open) == piece.span.size()

  // This has all of the piece's edits, so a repair that failed on the piece would fail on it too.
  if open.size == 1 and piece.hints.part_count == 1 and open[0].growth() == piece.growth() {
    open[0].ruled_out = piece.ruled_out
    open[0].hints.spread = :narrowed
  }

  if is_crowded {
    for edit each in open { each.hints.spread = :crowded }
  }
}

// Whether the stretches start where `middle` does, follow one another, and stay inside it.
spec fn follow_on(stretches: [Stretch], middle: Stretch) -> Bool {
  every i, stretch in stretches {
    stretch.first == (if i == 0 { middle.first } else { stretches[i - 1].end })
      and stretch.end <= middle.end
      and stretch.stale.end <= middle.stale.end
  }
}

fn between_anchors(middle: Stretch, piece: Piece, anchors: [Int], stale: [u8]) -> List<Stretch> {
  proved require middle.end <= anchors.size + 1
    and piece.span.size() / (anchors.size + 1) >= min_part_size
  proved require piece.stale.end <= stale.size
  claim result.size > 0 and result[result.size - 1].end == middle.end
  claim follow_on(result, middle)
  claim result.sum(it => it.stale.size()) == middle.stale.size()

  if middle.end - middle.first == 1 { return [middle] }

  places = locate(piece.stale.of(stale), piece.span.size(), anchors)
  var stretches = List<Stretch>(), rest = middle
  for cut in middle.first + 1..middle.end {
    invariant stretches.sum(it => it.stale.size()) + rest.stale.size() == middle.stale.size()

    :at(offset) = places[cut - 1] else continue
    at = piece.stale.start + offset
    if at < rest.stale.start or at > rest.stale.end { continue }
    is_familiar = are_mostly_common(places[rest.first..cut - 1])
    stretches.push(Stretch { ..rest, end: cut, stale: Span { ..rest.stale, end: at }, is_familiar })
    rest = Stretch { ..rest, first: cut, stale: Span { ..rest.stale, start: at } }
  }

  is_familiar = are_mostly_common(places[rest.first..rest.end - 1])
  stretches.push(Stretch { ..rest, is_familiar })
  stretches
}

fn are_mostly_common(places: [Place]) -> Bool {
  places.count(it => it is :common) > places.size / 2
}

// Takes matching parts off both ends of the stretch, and returns what's left of it. A part
// that matches shows where the next one starts, so this makes up for most anchors that an edit hit.
fn trim(
  stretch: Stretch,
  whole: Span,
  checks: [Check],
  stale: [u8],
  edit draft: Draft,
) -> Stretch? {
  proved require stretch.end <= checks.size and whole.size() / checks.size > 0
  proved require stretch.stale.end <= stale.size and draft.keeps_within(stale.size)
  claim if result is some(rest) {
    stretch.first <= rest.first and rest.end <= stretch.end and rest.stale.end <= stale.size
  }

  claim every at: Int {
    draft.size_before(at)
        + (if result is some(rest) {
          size_before(at, whole, checks.size, rest.first, rest.end)
        } else {
          0
        })
      == (old draft).size_before(at)
        + size_before(at, whole, checks.size, stretch.first, stretch.end)
  }

  claim draft.size() + (if result is some(rest) { rest.stale.size() } else { 0 })
    <= (old draft).size() + stretch.stale.size()
  claim draft.keeps_within(stale.size)

  var first = stretch.first, end = stretch.end, rest = stretch.stale
  while first < end {
    // Each part that leaves the stretch goes into the draft, with as many stale bytes.
    invariant every at: Int {
      draft.size_before(at) + size_before(at, whole, checks.size, first, end)
        == (old draft).size_before(at)
          + size_before(at, whole, checks.size, stretch.first, stretch.end)
    }

    // No stale byte is taken twice.
    invariant draft.size() + rest.size() == (old draft).size() + stretch.stale.size()

    part = whole.part(first, checks.size)
    if part.size() > rest.size() { break }
    front = Span { start: rest.start, end: rest.start + part.size() }
    if not checks[first].matches(front.of(stale)) { break }
    draft.keep(part.start, front)
    rest.start = front.end
    first += 1
  }

  while first < end {
    invariant every at: Int {
      draft.size_before(at) + size_before(at, whole, checks.size, first, end)
        == (old draft).size_before(at)
          + size_before(at, whole, checks.size, stretch.first, stretch.end)
    }

    invariant draft.size() + rest.size() == (old draft).size() + stretch.stale.size()

    part = whole.part(end - 1, checks.size)
    if part.size() > rest.size() { break }
    back = Span { start: rest.end - part.size(), end: rest.end }
    if not checks[end - 1].matches(back.of(stale)) { break }
    draft.keep(part.start, back)
    rest.end = back.start
    end -= 1
  }

  if first == end { none } else { Stretch { ..stretch, first, end, stale: rest } }
}

fn piece_of(stretch: Stretch, whole: Span, checks: [Check]) -> Piece {
  proved require stretch.end <= checks.size
    and whole.size() / checks.size > 0
    and whole.end <= max_text_size
  claim result.span.start == whole.cut(stretch.first, checks.size)
  claim result.span.end == whole.cut(stretch.end, checks.size) and result.stale == stretch.stale
  claim result.span.size() > 0 and result.span.is_made_of(whole.parts(checks.size))

  Stretch { first, end, stale, is_familiar } = stretch
  span = Span { start: whole.cut(first, checks.size), end: whole.cut(end, checks.size) }
  proof run_is_made_of_parts(span, whole, first, end, checks.size)
  Piece {
    span,
    stale,
    check: if end - first == 1 { checks[first] } else { none },
    hints: Hints { part_count: end - first, is_familiar },
  }
}
