import ./span { Span }

const text: [u8; 8] = [200, 1, 1, 7, 100, 'a', 'b', 'c']

fn repair_then_outright() -> Round {
  Round {
    version: 1,
    attempt: 0,
    questions: [
      Question { span: Span { start: 0, end: 5 }, ask: :one_byte },
      Question { span: Span { start: 6, end: 8 }, ask: :outright },
    ],
  }
}

test "answers, worked by hand" {
  message = repair_then_outright().answer(text)
  expect message == ['b', 'c', 53, 4]
  answers = repair_then_outright().read_answers(message)
  expect answers == [:one_byte(Syndrome { sum: 53, weight: 4 }), :outright("bc")]
}

test "answers of the wrong size, or with an impossible weight or padding, are refused" {
  round = repair_then_outright()
  message = round.answer(text)
  for size in 0..message.size { expect round.read_answers(message[..size]) fails :malformed }
  expect round.read_answers(message + [0]) fails :malformed
  expect round.read_answers(['b', 'c', 53, 5]) fails :malformed
  expect round.read_answers(['b', 'c', 53, 0b1100]) fails :malformed
}

test "residues read back" (piece: List<u8>) {
  if piece.size < min_part_size { return }
  questions = [Ask.slip, :thorough].map(ask => Question { span: Span.whole(piece.size), ask })
  round = Round { version: 2, attempt: 0, questions }
  message = round.answer(piece)
  expect round.read_answers(message) == [
    :slip(Residue.of(piece, slip_width(piece.size))),
    :thorough(vt.syndrome_of(piece), Residue.of(piece, 88)),
  ]
}

test "a residue that isn't below its modulus is refused" {
  question = Question { span: Span.whole(1000), ask: :slip }
  round = Round { version: 2, attempt: 0, questions: [question] }
  expect round.read_answers([0xfe, 0x83, 0xcb, 0xc5, 0xf5, 0xe7]) succeeds
  expect round.read_answers([0xff, 0x83, 0xcb, 0xc5, 0xf5, 0xe7]) fails :malformed
}

test "a division reads back" (piece: List<u8>, version: Version, attempt: Attempt) {
  if piece.size < 24 { return }
  span = Span.whole(piece.size)
  round = Round { version, attempt, questions: [Question { span, ask: :split(3) }] }
  message = round.answer(piece)
  width = round.widths().least
  checks = List.filled_by(3, i => Check.of(span.part(i, 3).of(piece), attempt, width))
  expect round.read_answers(message) == [:split(Division { anchors: anchors_of(piece, 3), checks })]
}

test "the sizes that a plan goes by are those of the answers" {
  size = each(40, 64, 65, 1000)
  ask = each(Ask.outright, Ask.one_byte, Ask.slip, Ask.thorough, Ask.split(2), Ask.split(5))

  // Eight answers of any size in bits come to that many bytes.
  question = Question { span: Span.whole(size), ask }
  round = Round { version: each(1, 2), attempt: each(0, 1), questions: List.filled(8, question) }
  expect round.answer(List.filled(size, u8(1))).size == answer_bits(size, ask, round.widths())
}

test "only in version 2 do a split's checks widen with its parts" {
  counts = [2, 8, 9, 16, 17, 500, 1 << 48]
  expect counts.all(count => Widths.of(1, 0, 1).for_split(count) == 12)
  expect counts.map(count => Widths.of(2, 0, 1).for_split(count)) == [12, 12, 13, 13, 14, 18, 47]
  expect counts.all(count => Widths.of(2, 1, 1).for_split(count) == 48)
}
