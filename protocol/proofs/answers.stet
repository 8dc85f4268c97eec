// Where each answer is in a message.

part of answers

spec fn syndrome_code(piece: [u8]) -> [Int] {
  field(piece.sum() % 256, 8) + field(weight_of(piece), weight_width(min(piece.size, 1 << 56)))
}

spec fn residue_code(piece: [u8], width: ResidueWidth) -> [Int] {
  field(residue_of(piece, width) % (1 << 32), 32)
    + field(residue_of(piece, width) / (1 << 32), width - 32)
}

spec fn checksum_code(ask: Ask, piece: [u8]) -> [Int] {
  match ask {
    :one_byte => syndrome_code(piece)
    :slip => residue_code(piece, slip_width(min(piece.size, 1 << 56)))
    :thorough => syndrome_code(piece) + residue_code(piece, max_width)
    :outright | :split(_) => []
  }
}

// The offset of the bytes for question `i`, if it asks for them outright.
spec fn Round.start_of_piece(self, i: Int) -> Int {
  require 0 <= i <= @questions.size
  claim result >= 0

  @questions[..i].sum(outright_size_of)
}

// The position of the bits for question `i`, if it doesn't.
spec fn Round.start_of_field(self, i: Int) -> Int {
  require 0 <= i <= @questions.size
  claim result >= 8 * @start_of_piece(@questions.size)

  if i == 0 { return 8 * @start_of_piece(@questions.size) }
  last = @questions[i - 1]
  @start_of_field(i - 1)
    + if last.ask is :outright { 0 } else { answer_bits(last.span.size(), last.ask, @widths()) }
}

spec fn Round.has_pieces(self, message: [u8], text: [u8], count: Int) -> Bool {
  require 0 <= count <= @questions.size

  every i in 0..count {
    @questions[i].ask is not :outright
      or has_piece(message, @start_of_piece(i), asked_bytes(@questions[i], text))
  }
}

spec fn has_piece(message: [u8], at: Int, piece: [u8]) -> Bool {
  0 <= at <= message.size - piece.size and message[at..at + piece.size] == piece
}

spec fn Round.has_checksums(self, bits: [Int], text: [u8], count: Int) -> Bool {
  require 0 <= count <= @questions.size

  every i in 0..count {
    not @questions[i].ask.is_repair()
      or holds(
        bits,
        @start_of_field(i),
        checksum_code(@questions[i].ask, asked_bytes(@questions[i], text)),
      )
  }
}

proof fn pieces_grow(round: Round, before: [u8], text: [u8], count: Int) {
  require 0 <= count < round.questions.size, round.has_pieces(before, text, count)
  claim round.has_pieces(before + asked_bytes(round.questions[count], text), text, count)
}

proof fn fields_follow_pieces(round: Round, count: Int) {
  require 0 <= count <= round.questions.size
  claim round.start_of_field(count)
    == round.bits_until(count)
      + 8 * (round.start_of_piece(round.questions.size) - round.start_of_piece(count))
  decreases count

  if count > 0 { fields_follow_pieces(round, count - 1) }
}

proof fn starts_rise(round: Round, early: Int, late: Int) {
  require 0 <= early <= late <= round.questions.size
  claim round.start_of_piece(early) <= round.start_of_piece(late)
  claim round.start_of_field(early) <= round.start_of_field(late)
  decreases late - early

  if early < late { starts_rise(round, early, late - 1) }
}

proof fn pieces_fit(round: Round) {
  require can_answer_all(round.questions, max_text_size)
  claim round.questions.sum(outright_size_of) <= max_text_size

  sizes_add_up(spans_of(round.questions), max_text_size)
}

// However it's asked about, a piece's answer is at most twice as long as the piece.
pub proof fn answers_are_short(round: Round, text_size: Int) {
  require can_answer_all(round.questions, text_size)
  claim round.answer_size() <= 2 * text_size

  sizes_add_up(spans_of(round.questions), text_size)
  prove every it in round.questions {
    answer_bits(it.span.size(), it.ask, round.widths()) <= 16 * it.span.size()
  }
}
