// The sender's answers to a batch of questions.
//
// The questions fix the size of every field, so there's no framing. The pieces that were asked for
// outright come first, as they are. The other answers follow in order, as a string of bits that's
// padded to a whole byte:
//
//   one_byte  the syndrome's sum in 8 bits, and its weight in as many as the piece's last offset
//   slip      a residue, in 38 bits more than such a weight, and at most 88
//   thorough  a syndrome as for one_byte, and then a residue in 88 bits
//   split     an anchor for each cut, and then a check for each part

part proofs/answers

import ./anchors { anchor_width, anchors_of }
import ./bits { FieldWidth, Reader, Writer, bits_of, field, holds, is_padding }
import ./check { Attempt, Check, Width }
import ./questions { Ask, PartCount, Question, Reply, can_answer_all, min_part_size, spans_of }
import ./slips { Residue, ResidueWidth, max_width, modulus_of, residue_of }
import ./span { Span, sizes_add_up }
import ./vt { Syndrome, has_syndrome, weight_of }
import ./wire { Problem, Version, max_text_size }

// One batch of questions, and what else both ends need to agree on its answers' layout.
pub data Round { version: Version, attempt: Attempt, questions: List<Question> }

pub data Division { anchors: List<Int>, checks: List<Check> }

pub type Answer =
  | outright([u8])
  | one_byte(Syndrome)
  | slip(Residue)
  | thorough(Syndrome, Residue)
  | split(Division)

// Checks widen with the number of questions, so that a false match anywhere in a round stays
// unlikely while each split has few parts.
pub fn check_width(attempt: Attempt, question_count: Size) -> Width {
  if attempt == 0 { min(11 + u64(question_count).bit_width(), 48) } else { 48 }
}

// How wide a round's checks are. None is narrower than `least`.
pub data Widths { version: Version, least: Width }

pub fn Widths.of(version: Version, attempt: Attempt, question_count: Size) -> Widths {
  Widths { version, least: check_width(attempt, question_count) }
}

// Each part is another chance of a false match, so in version 2 a split's checks gain a bit
// whenever its parts double beyond eight. They stop short of a restart's.
pub fn Widths.for_split(self, count: PartCount) -> Width {
  claim result >= @least and result <= max(@least, 47)

  if @version == 1 { return @least }
  max(@least, min(@least + u64((count - 1) / 8).bit_width(), 47))
}

pub fn Round.widths(self) -> Widths { Widths.of(@version, @attempt, @questions.size) }

// A restart's checks are wider than those of the first attempt, short of 2^36 questions in a round.
pub proof fn restarts_check_harder(first: Round, later: Round) {
  require first.attempt == 0, later.attempt > 0, first.questions.size < 1 << 36
  claim every count: PartCount { later.widths().least > first.widths().for_split(count) }
}

// Returns the size of the answer about a piece of `size` bytes.
pub fn answer_bits(size: Size, ask: Ask, widths: Widths) -> Int {
  claim result >= 0

  match ask {
    :outright => 8 * size
    :one_byte => 8 + weight_width(size)
    :slip => slip_width(size)
    :thorough => 8 + weight_width(size) + max_width
    :split(count) => (count - 1) * anchor_width(size) + count * widths.for_split(count)
  }
}

// The size of the answers to the first `count` questions, without any padding.
pub spec fn Round.bits_until(self, count: Int) -> Int {
  require 0 <= count <= @questions.size

  @questions[..count].sum(it => answer_bits(it.span.size(), it.ask, @widths()))
}

pub spec fn Round.answer_size(self) -> Int { (@bits_until(@questions.size) + 7) / 8 }

// Whether the message answers these questions about this text. The values of a split's anchors and
// checks are left open, since wrong ones only cost traffic.
pub spec fn Round.is_answered_by(self, message: [u8], text: [u8]) -> Bool {
  opaque
  can_answer_all(@questions, text.size)
    and message.size == @answer_size()
    and @has_pieces(message, text, @questions.size)
    and @has_checksums(bits_of(message), text, @questions.size)
    and @start_of_field(@questions.size) <= 8 * message.size
    and is_padding(bits_of(message)[@start_of_field(@questions.size)..])
}

// Whether the reply asks these questions of a sender that has these parts, and was in this attempt.
pub spec fn Round.is_asked_by(
  self,
  reply: [u8],
  parts: [Span],
  attempt: Int,
  text_size: Int,
) -> Bool {
  if @attempt == attempt {
    return Reply.more(@questions).is_said_by(reply, parts, text_size)
  }

  @attempt == attempt + 1
    and @questions.size == 1
    and Reply.restart(@questions[0]).is_said_by(reply, parts, text_size)
}

// Whether this is the kind of answer that the question asks for, and of the right size.
pub spec fn Answer.suits(self, question: Question) -> Bool {
  match self {
    :outright(bytes) => question.ask is :outright and bytes.size == question.span.size()
    :one_byte(_) => question.ask is :one_byte
    :slip(_) => question.ask is :slip
    :thorough(_, _) => question.ask is :thorough
    :split(division) => question.ask is :split(count)
      and division.checks.size == count
      and division.anchors.size == count - 1
  }
}

pub spec fn Answer.is_true_of(self, piece: [u8]) -> Bool {
  match self {
    :outright(bytes) => bytes == piece
    :one_byte(syndrome) => has_syndrome(piece, syndrome)
    :thorough(syndrome, residue) =>
      has_syndrome(piece, syndrome) and residue.width == max_width and residue.is_of(piece)
    :slip(residue) => residue.is_of(piece)
    :split(_) => true
  }
}

// The bytes of the text that the question is about.
pub spec fn asked_bytes(question: Question, text: [u8]) -> [u8] {
  text[min(question.span.start, text.size)..min(question.span.end, text.size)]
}

// allow(slow-guard): it goes through the questions anyway
pub fn Round.answer(self, text: [u8]) -> List<u8> {
  // This one also runs, since the thorough tests pass in damaged texts.
  require @questions.all(question => question.span.end <= text.size)
  proved require can_answer_all(@questions, text.size)
  claim @is_answered_by(result, text)

  var message = List<u8>()
  for i, question in @questions {
    invariant message.size == @start_of_piece(i) and @has_pieces(message, text, i)

    proof pieces_grow(self, message, text, i)
    if question.ask is :outright { message.extend(question.span.of(text)) }
  }

  var out = Writer.new(message)
  for i, question in @questions {
    invariant out.bits().size == @start_of_field(i) and @has_checksums(out.bits(), text, i)

    piece = question.span.of(text)
    match question.ask {
      :outright => {}
      :one_byte => put_syndrome(edit out, piece)
      :slip => put_residue(edit out, piece, slip_width(piece.size))
      :thorough => {
        put_syndrome(edit out, piece)
        put_residue(edit out, piece, max_width)
      }
      :split(count) => @put_division(edit out, piece, count)
    }
  }

  answers = out.finish()
  proof fields_follow_pieces(self, @questions.size)
  answers
}

fn put_syndrome(edit out: Writer, piece: [u8]) {
  require piece.size > 0
  claim out.bits() == (old out).bits() + syndrome_code(piece)
  claim (old out).bytes().is_prefix_of(out.bytes())

  syndrome = vt.syndrome_of(piece)
  out.put(syndrome.sum, 8)
  out.put(syndrome.weight, weight_width(piece.size))
}

// A residue can be too wide for one field, so it's written as two.
fn put_residue(edit out: Writer, piece: [u8], width: ResidueWidth) {
  claim out.bits() == (old out).bits() + residue_code(piece, width)
  claim (old out).bytes().is_prefix_of(out.bytes())

  value = Residue.of(piece, width).value
  out.put(Int(value % (1 << 32)), 32)
  out.put(Int(value / (1 << 32)), width - 32)
}

fn Round.put_division(self, edit out: Writer, piece: [u8], count: PartCount) {
  require piece.size / count >= min_part_size
  claim out.bits().size == (old out).bits().size + answer_bits(piece.size, :split(count), @widths())
  claim (old out).bits().is_prefix_of(out.bits()) and (old out).bytes().is_prefix_of(out.bytes())

  for i, anchor in anchors_of(piece, count) {
    invariant out.bits().size == (old out).bits().size + i * anchor_width(piece.size)

    out.put(anchor, anchor_width(piece.size))
  }

  spec anchored = out.bits().size
  width = @widths().for_split(count)
  for index in 0..count {
    invariant out.bits().size == anchored + index * width

    part = Span.whole(piece.size).part(index, count)
    check = Check.of(part.of(piece), @attempt, width)
    out.put(check.value, check.width)
  }
}

// Returns an answer for each question.
pub fn Round.read_answers(self, message: [u8]) -> List<Answer> fails Problem {
  proved require can_answer_all(@questions, max_text_size)
  claim if succeeds {
    message.size == @answer_size()
      and result.size == @questions.size
      and every i, answer in result { answer.suits(@questions[i]) }
  } else {
    fails :malformed
  }

  // The sender's answers are accepted, and each piece and checksum arrives as it was.
  claim every text: List<u8> {
    if @is_answered_by(message, text) {
      succeeds and every i, answer in result { answer.is_true_of(asked_bytes(@questions[i], text)) }
    }
  }

  proof fields_follow_pieces(self, @questions.size)
  proof pieces_fit(self)
  outright_size = @questions.sum(outright_size_of)
  if outright_size > message.size { fail :malformed }
  var input = Reader.new(message, outright_size), answers = List<Answer>(), at = 0
  for i, question in @questions {
    invariant input.message == message and input.position == @start_of_field(i)
    invariant at == @start_of_piece(i) and answers.size == i
    invariant every k, answer in answers { answer.suits(@questions[k]) }
    invariant every text: List<u8> {
      if @is_answered_by(message, text) {
        every k, answer in answers { answer.is_true_of(asked_bytes(@questions[k], text)) }
      }
    }

    proof starts_rise(self, i + 1, @questions.size)
    size = question.span.size()
    match question.ask {
      :outright => {
        answers.push(:outright(message[at..at + size]))
        at += size
      }
      :one_byte => answers.push(:one_byte(read_syndrome(edit input, size)))
      :slip => answers.push(:slip(read_residue(edit input, slip_width(size))))
      :thorough => {
        syndrome = read_syndrome(edit input, size)
        answers.push(:thorough(syndrome, read_residue(edit input, max_width)))
      }
      :split(count) => answers.push(:split(@read_division(edit input, size, count)))
    }
  }

  input.finish()
  answers
}

fn outright_size_of(question: Question) -> Size {
  if question.ask is :outright { question.span.size() } else { 0 }
}

fn read_syndrome(edit input: Reader, size: Size) -> Syndrome {
  claim input.message == old input.message and (succeeds or fails Problem.malformed)
  claim if succeeds {
    input.position == old input.position + 8 + weight_width(size)
  }

  claim every piece: List<u8> {
    if piece.size == size > 0
        and holds(bits_of(input.message), old input.position, syndrome_code(piece)) {
      succeeds and has_syndrome(piece, result)
    }
  }

  sum = input.read(8)
  weight = input.read(weight_width(size))
  if weight >= size { fail Problem.malformed }
  Syndrome { sum: u8(sum), weight }
}

fn read_residue(edit input: Reader, width: ResidueWidth) -> Residue {
  claim input.message == old input.message and (succeeds or fails Problem.malformed)
  claim if succeeds {
    input.position == old input.position + width and result.width == width
  }

  claim every piece: List<u8> {
    if holds(bits_of(input.message), old input.position, residue_code(piece, width)) {
      succeeds and result.is_of(piece)
    }
  }

  low = input.read(32)
  value = low + i128(input.read(width - 32)) * (1 << 32)
  if value >= modulus_of(width) { fail Problem.malformed }
  Residue { width, value }
}

fn Round.read_division(self, edit input: Reader, size: Size, count: PartCount) -> Division {
  spec end = old input.position + answer_bits(size, :split(count), @widths())
  claim input.message == old input.message
  claim if end > 8 * input.message.size {
    fails Problem.malformed
  } else {
    succeeds
      and input.position == end
      and result.anchors.size == count - 1
      and result.checks.size == count
  }

  var division = Division { anchors: [], checks: [] }
  for i in 0..count - 1 {
    invariant input.position == old input.position + i * anchor_width(size)

    division.anchors.push(input.read(anchor_width(size)))
  }

  width = @widths().for_split(count)
  for i in 0..count {
    invariant input.position == end - (count - i) * width

    division.checks.push(Check { attempt: @attempt, width, value: input.read(width) })
  }

  division
}

// Returns how many bits a piece's last offset has. An empty piece is never repaired.
fn weight_width(size: Size) -> FieldWidth {
  claim size <= 1 << result and result <= size

  if size == 0 { 0 } else { u64(size - 1).bit_width() }
}

// Beyond a run's 32 bits and a place's own, six more leave about one chance in a hundred that a
// wrong place fits first. The piece's check then catches it, and the piece is divided.
fn slip_width(size: Size) -> ResidueWidth { min(32 + weight_width(size) + 6, max_width) }
