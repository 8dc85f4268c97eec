// The sender's answers to a batch of questions.
//
// The questions fix the size of every field, so there's no framing. The pieces that were asked for
// outright come first, as they are. The other answers follow in order, as a string of bits that's
// padded to a whole byte:
//
//   repair   the syndrome's sum in 8 bits, and its weight in as many as the piece's last offset has
//   split    an anchor for each cut, and then a check for each part

import ./anchors { anchor_width, anchors_of }
import ./bits { Reader, Writer }
import ./check { Attempt, Check, Width }
import ./questions { Ask, PartCount, Question }
import ./vt { Syndrome }
import ./wire { Problem }

// One batch of questions, and what else both ends need to agree on its answers' layout.
pub data Round { attempt: Attempt, questions: List<Question> }

pub data Division { anchors: List<Int>, checks: List<Check> }

pub type Answer = outright([u8]) | repair(Syndrome) | split(Division)

// Checks widen as a round grows, so that a false match anywhere in it stays unlikely.
pub fn check_width(attempt: Attempt, question_count: Size) -> Width {
  if attempt == 0 { min(11 + u64(question_count).bit_width(), 48) } else { 48 }
}

// A restart's checks are wider than those of any round before it, short of 2^36 questions.
pub proof fn restarts_check_harder(attempt: Attempt, first_count: Size, later_count: Size) {
  require attempt > 0, first_count < 1 << 36
  claim check_width(attempt, later_count) > check_width(0, first_count)
}

fn Round.check_width(self) -> Width { check_width(@attempt, @questions.size) }

// Returns the size of the answer about a piece of `size` bytes.
pub fn answer_bits(size: Size, ask: Ask, check_bits: Width) -> Int {
  match ask {
    :outright => 8 * size
    :repair => 8 + weight_width(size)
    :split(count) => (count - 1) * anchor_width(size) + count * check_bits
  }
}

pub fn Round.answer(self, text: [u8]) -> List<u8> {
  require @questions.all(question => question.span.end <= text.size)

  var message = List<u8>()
  for question in @questions {
    if question.ask is :outright { message.extend(question.span.of(text)) }
  }

  var out = Writer.new(message)
  for question in @questions {
    piece = question.span.of(text)
    match question.ask {
      :outright => {}
      :repair => {
        syndrome = vt.syndrome_of(piece)
        out.put(syndrome.sum, 8)
        out.put(syndrome.weight, weight_width(piece.size))
      }
      :split(count) => {
        for anchor in anchors_of(piece, count) { out.put(anchor, anchor_width(piece.size)) }

        for index in 0..count {
          check = Check.of(question.span.part(index, count).of(text), @attempt, @check_width())
          out.put(check.value, check.width)
        }
      }
    }
  }

  out.finish()
}

// Returns an answer for each question.
pub fn Round.read_answers(self, message: [u8]) -> List<Answer> fails Problem {
  outright_size = @questions.sum(it => if it.ask is :outright { it.span.size() } else { 0 })
  if outright_size > message.size { fail :malformed }
  var input = Reader.new(message, outright_size), answers = List<Answer>(), at = 0
  for question in @questions {
    size = question.span.size()
    match question.ask {
      :outright => {
        answers.push(:outright(message[at..at + size]))
        at += size
      }
      :repair => answers.push(:repair(read_syndrome(edit input, size)))
      :split(count) => answers.push(:split(@read_division(edit input, size, count)))
    }
  }

  input.finish()
  answers
}

fn read_syndrome(edit input: Reader, size: Size) -> Syndrome {
  sum = input.read(8)
  weight = input.read(weight_width(size))
  if weight >= size { fail Problem.malformed }
  Syndrome { sum: u8(sum), weight }
}

fn Round.read_division(self, edit input: Reader, size: Size, count: PartCount) -> Division {
  var division = Division { anchors: [], checks: [] }
  for _ in 1..count { division.anchors.push(input.read(anchor_width(size))) }

  width = @check_width()
  for _ in 0..count {
    division.checks.push(Check { attempt: @attempt, width, value: input.read(width) })
  }

  division
}

fn weight_width(size: Size) -> Int { u64(size - 1).bit_width() }
