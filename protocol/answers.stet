// The sender's answers to a batch of questions.
//
// The questions fix the size of every field, so there's no framing. The pieces that were asked for
// outright come first, as they are. The other answers follow in order, as a string of bits that's
// padded to a whole byte:
//
//   repair   the syndrome's sum in 8 bits, and its weight in as many as the piece's last offset has

import cursor
import cursor/low_bits { Reader, Writer }
import ./check { Attempt }
import ./questions { Question }
import ./vt { Syndrome }
import ./wire { Problem, put_bits }

// One batch of questions, and what else both ends need to agree on its answers' layout.
pub data Round { attempt: Attempt, questions: List<Question> }

pub type Answer = outright([u8]) | repair(Syndrome)

pub fn Round.answer(self, text: [u8]) -> List<u8> {
  var message = List<u8>()
  for question in @questions {
    if question.ask is :outright { message.extend(question.span.of(text)) }
  }

  var out = Writer.append_to(message)
  for question in @questions {
    piece = question.span.of(text)
    match question.ask {
      :outright => {}
      :repair => {
        syndrome = vt.syndrome_of(piece)
        put_bits(edit out, syndrome.sum, 8)
        put_bits(edit out, syndrome.weight, weight_width(piece.size))
      }
      :split(_) => fail Problem.malformed
    }
  }

  out.finish()
}

// Returns an answer for each question.
pub fn Round.read_answers(self, message: [u8]) -> List<Answer> fails Problem {
  outright_size = @questions.sum(it => if it.ask is :outright { it.span.size() } else { 0 })
  var input = low_bits.reader(message.slice(outright_size, message.size) else fail :malformed)
  var answers = List<Answer>(), at = 0
  {
    for question in @questions {
      size = question.span.size()
      match question.ask {
        :outright => {
          answers.push(:outright(message[at..at + size]))
          at += size
        }
        :repair => answers.push(:repair(read_syndrome(edit input, size)))
        :split(_) => fail Problem.malformed
      }
    }
  } catch cursor.Error(_) {
    fail Problem.malformed
  }

  if input.align() != 0 or input.remaining() > 0 { fail :malformed }
  answers
}

fn read_syndrome(edit input: Reader, size: Size) -> Syndrome {
  sum = input.unsigned(8)
  weight = input.unsigned(weight_width(size))
  if weight >= size { fail Problem.malformed }
  Syndrome { sum: u8(sum), weight }
}

fn weight_width(size: Size) -> Int { u64(size - 1).bit_width() }
