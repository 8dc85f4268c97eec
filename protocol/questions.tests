const whole = Span.whole(400)

fn quarters() -> List<Span> { parts_after([Question { span: whole, ask: :split(4) }]) }

test "a reply, worked by hand" {
  reply = Reply.more([
    Question { span: Span { start: 100, end: 300 }, ask: :split(4) },
    Question { span: Span { start: 300, end: 400 }, ask: :one_byte },
  ])

  // From the right: more, settled, split, 3 in gamma code, joined and repair.
  expect reply.encode(quarters()) == [0b0_1_10_10_1_1, 0b1000_1000]
  expect Reply.more([Question { span: whole, ask: :slip }]).encode([whole]) == [0b100000_1]
  expect Reply.more([Question { span: whole, ask: :thorough }]).encode([whole]) == [0b1000000_1]
  expect Reply.done.encode(quarters()) == [0b100]
  expect Reply.restart(Question { span: whole, ask: :outright }).encode([]) == [0b100_10]
}

type Step = skip | join | ask(Ask)

test "a reply reads back" (first: Ask, steps: List<Step>) {
  part_size = 1 << 48
  if steps.size > 100 { return }
  parts =
    List.filled_by(steps.size + 1, i => Span { start: i * part_size, end: (i + 1) * part_size })
  var questions = List<Question>()
  for i, step in [Step.ask(first)] + steps {
    match step {
      :skip => {}
      :ask(ask) => questions.push(Question { span: parts[i], ask })
      :join => {
        edit last = questions[questions.size - 1]
        if last.span.end == parts[i].start { last.span.end = parts[i].end }
      }
    }
  }

  message = Reply.more(questions).encode(parts)
  if questions.any(question => question.ask is :split(count) and count > question.span.size() / 8) {
    expect Reply.decode(message, parts, 0) fails :malformed
  } else {
    expect Reply.decode(message, parts, 0) == :more(questions)
  }
}

test "a reply that's accepted is the only way to say what it says" {
  for number in 0..1 << 16 {
    message = u16(number).le_bytes()
    reply = Reply.decode(message, quarters(), whole.end) catch _ { continue }
    expect reply.encode(quarters()) == message
  }
}

test "a reply that makes no sense is refused" {
  halves = [Span { start: 0, end: 15 }, Span { start: 20, end: 40 }]
  expect Reply.decode([], halves, 40) fails :malformed
  expect Reply.decode([0b100, 0], halves, 40) fails :malformed
  expect Reply.decode([0b1_1_1], halves, 40) fails :malformed  // It asks nothing.
  expect Reply.decode([0b1_10000_1], halves, 40) fails :malformed  // It joins to nothing.
  expect Reply.decode([0b0000_100_1, 0b1], halves, 40) fails :malformed  // It joins across a gap.
  expect Reply.decode([0b1_1_10_1], halves, 40) fails :malformed  // The parts are too small.
  expect Reply.decode([0b1000_10], [], 0) fails :malformed  // It repairs an empty text.
  expect Reply.decode([0b100000_10], [], 7) fails :malformed  // The text is too short for a slip.
}

test "the sizes that a plan goes by are those of the codes" (ask: Ask) {
  // Eight codes of any size in bits come to that many bytes.
  var out = Writer.new([])
  for _ in 0..8 { put_ask(edit out, ask) }
  expect ask.bits() == out.finish().size
  expect max_mark_bits == [Mark.settled, :outright, :joined].map(mark => Int(mark) + 1).max()
}
