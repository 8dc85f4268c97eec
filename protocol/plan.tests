import ./check { Check }
import ./piece { Hints }
import ./span { Span }

const easy = Terms { version: 1, attempt: 0, round_trip_bits: 0, spare_bits: 1 << 40 }

const crowded = Hints { spread: :crowded }

fn piece_of(size: Size, stale_size: Size, hints: Hints = Hints {}) -> Piece {
  Piece { span: Span.whole(size), stale: Span.whole(stale_size), check: Check.of("", 0, 16), hints }
}

fn asks(pieces: [Piece], terms: Terms) -> List<Ask> { plan(pieces, terms).map(it => it.ask) }

test "each piece gets the question that suits it, in one batch" {
  pieces = [piece_of(500, 499), piece_of(500, 501), piece_of(500, 500), piece_of(500, 490)]
  expect asks(pieces, easy) == [:one_byte, :one_byte, :split(4), :split(4)]
}

test "a piece that's crowded with edits is split more finely" {
  expect asks([piece_of(500, 490, crowded)], easy) == [:split(8)]
}

test "a piece is sent outright if it's tiny, or if the receiver has almost none of it" {
  pieces = [piece_of(0, 1), piece_of(2, 1), piece_of(12, 12), piece_of(9000, 0), piece_of(9000, 9)]
  expect asks(pieces, easy).all(ask => ask is :outright)
}

test "pieces are sent outright when another round trip would cost more" {
  costly = Terms { ..easy, round_trip_bits: 8 * 100 }
  expect asks([piece_of(100, 100)], easy) == [:split(4)]
  expect asks([piece_of(100, 100)], costly) == [:outright]
  expect asks([piece_of(100, 100), piece_of(100, 100)], costly) == [:split(5), :split(5)]
  expect asks([piece_of(100, 99)], costly) == [:one_byte]
  expect asks([piece_of(50, 49)], costly) == [:outright]
}

test "splits have to pay for a round trip by themselves, and repairs for half of one" {
  costly = Terms { ..easy, round_trip_bits: 8 * 100 }
  expect asks([piece_of(5000, 4999), piece_of(100, 100)], costly) == [:one_byte, :outright]
  expect asks([piece_of(5000, 4999), piece_of(200, 200)], costly) == [:one_byte, :split(7)]
  expect asks([piece_of(20, 19), piece_of(200, 200)], costly) == [:one_byte, :split(7)]
  expect asks([piece_of(60, 59), piece_of(40, 40)], costly) == [:one_byte, :outright]
  expect asks([piece_of(50, 49), piece_of(100, 100)], costly) == [:outright, :outright]
}

fn unplaced(part_count: Size, is_familiar: Bool = false) -> Piece {
  Piece { ..piece_of(10_000, 10_000, Hints { part_count, is_familiar }), check: none }
}

test "lost anchors are replaced by closer ones, until the text seems to be new" {
  expect asks([unplaced(4)], easy) == [:split(11)]
  expect asks([unplaced(100)], easy) == [:outright]
  expect asks([unplaced(100, is_familiar: true)], easy) == [:split(299)]
  expect asks([unplaced(299, is_familiar: true)], easy) == [:outright]
}

test "nothing is asked on the last attempt, or when there are no bits to spare" {
  expect asks([piece_of(500, 499)], Terms { ..easy, attempt: last_attempt }) == [:outright]
  expect asks([piece_of(500, 499)], Terms { ..easy, spare_bits: 10 }) == [:outright]
}

test "near the limit on exchanges, pieces are sent outright though questions would be cheaper" {
  terms = Terms { ..easy, version: each(1, 2), room: each(:two_more, :one_more) }
  expect asks([piece_of(500, 499), piece_of(500, 490)], terms) == [:outright, :outright]
  expect asks([piece_of(500, 499)], terms) == [:outright]
  expect asks([Piece { ..piece_of(500, 490), is_whole_text: true }], terms) == [:outright]
}

test "two more exchanges are enough to try a repair of the whole text, and one isn't" {
  whole = Piece { ..piece_of(500, 499), is_whole_text: true }
  expect asks([whole], Terms { ..easy, room: :two_more }) == [:one_byte]
  expect asks([whole], Terms { ..easy, version: 2, room: :two_more }) == [:thorough]
  expect asks([whole], Terms { ..easy, version: each(1, 2), room: :one_more }) == [:outright]
}

test "version 2 asks about a slip wherever the sizes allow one, and thoroughly for the whole text" {
  terms = Terms { ..easy, version: 2 }
  pieces = [496, 499, 500, 504, 505].map(stale_size => piece_of(500, stale_size))
  expect asks(pieces, terms) == [:slip, :slip, :slip, :slip, :split(4)]
  expect asks([Piece { ..piece_of(500, 500), is_whole_text: true }], terms) == [:thorough]
  expect asks([piece_of(500, 500, crowded)], terms) == [:split(8)]
  expect asks([Piece { ..piece_of(500, 500), ruled_out: :one_slip }], terms) == [:split(4)]
}

test "where bytes are expected, version 2 asks about a slip only once a piece is narrowed down" {
  terms = Terms { ..easy, version: 2, outlook: :bytes }
  pieces = [
    piece_of(500, 499),
    Piece { ..piece_of(500, 499), ruled_out: :one_byte },
    piece_of(500, 500),
  ]
  expect asks(pieces, terms) == [:one_byte, :split(4), :split(4)]
  narrowed = pieces.map(it => Piece { ..it, hints: Hints { spread: :narrowed } })
  expect asks(narrowed, terms) == [:one_byte, :slip, :slip]
}

test "version 2 tries a one-byte repair on a crowded piece only if many pieces may hold bytes" {
  (outlook, ask) = each<(Outlook, Ask)>(
    (:bytes, :one_byte),
    (:unsure, :one_byte),
    (:letters, :split(8)),
    (:too_few, :split(8)),
  )
  pieces = [499, 498].map(stale_size => piece_of(500, stale_size, crowded))
  expect asks(pieces, Terms { ..easy, version: 2, outlook }) == [ask, :split(8)]
}
