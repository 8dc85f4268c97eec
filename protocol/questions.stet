// The receiver's replies, each of which is a batch of questions about pieces of the sender's text.
//
// Both ends know the *parts* that the last answers were about, so a reply never gives a position.
// It's a string of bits, lowest first, and padded with zeros to a whole byte. It begins with the
// code of a Kind, and unless that's `done`, the code of a Mark follows for each part. A case's code
// is as many zeros as its position in its type, and then a one. The mark `split` is followed by one
// less than the number of parts to split into, in Elias's gamma code. Only version 2 has the marks
// `slip` and `thorough`.

part proofs/questions

import ./bits { Reader, Writer, field, spells, unary }
import ./span { Span, are_in_order, are_inside, division_is_in_order }
import ./wire { Problem, Version }

// An anchor is at least one 64-bit word, and has to lie within its part.
pub const min_part_size = 8

pub type PartCount = Int where 2 <= it <= 1 << 48

// Three of these are *repairs*, which ask for a checksum that may mend the piece at once.
// `one_byte` undoes one dropped or extra byte, and `slip` nearly always undoes one slip. `thorough`
// does both, and is much harder to fool.
pub type Ask = outright | one_byte | slip | thorough | split(PartCount)

// A question covers one part, or several that are next to each other.
pub data Question { span: Span, ask: Ask }

// After a restart there's just one part, which is the whole text.
pub type Reply = more(List<Question>) | restart(Question) | done

type Kind = more | restart | done

// `joined` adds a part to the question about the part before it.
type Mark = settled | split | outright | one_byte | joined | slip | thorough

// A mark, with a split's count.
type Marking = settled | ask(Ask) | joined

// The longest code of a mark that asks nothing, or asks for a piece outright. Any other question
// pays for its own code.
pub const max_mark_bits = 5

// Returns the size of the code for a question about one part.
pub fn Ask.bits(self) -> Int {
  claim result == ask_code(self).size and 0 < result < 100

  match self {
    :outright => Int(Mark.outright) + 1
    :one_byte => Int(Mark.one_byte) + 1
    :slip => Int(Mark.slip) + 1
    :thorough => Int(Mark.thorough) + 1
    :split(count) => Int(Mark.split) + 2 * u64(count - 1).bit_width()
  }
}

// Returns how many parts the answer leaves for the next reply to mark.
pub fn Ask.parts_left(self) -> Size {
  match self {
    :outright => 0
    :one_byte | :slip | :thorough => 1
    :split(count) => count
  }
}

pub fn Ask.is_repair(self) -> Bool { self is :one_byte | :slip | :thorough }

pub fn Ask.is_in(self, version: Version) -> Bool { version > 1 or self is not :slip | :thorough }

// The parts that the reply after the answers to these questions has to mark.
pub spec fn parts_of(questions: [Question]) -> [Span] {
  questions.flat_map(question => question.span.parts(question.ask.parts_left()))
}

pub fn parts_after(questions: [Question]) -> List<Span> {
  claim result == parts_of(questions)

  var parts = List<Span>()
  for i, question in questions {
    invariant parts == parts_of(questions[..i])

    count = question.ask.parts_left()
    for index in 0..count {
      invariant parts == parts_of(questions[..i]) + question.span.parts(count)[..index]

      parts.push(question.span.part(index, count))
    }
  }

  parts
}

pub spec fn spans_of(questions: [Question]) -> [Span] { questions.map(question => question.span) }

// Whether a reply can ask these questions by marking these parts.
pub spec fn can_mark(questions: [Question], parts: [Span]) -> Bool {
  are_in_order(spans_of(questions))
    and are_in_order(parts)
    and every question in questions { question.span.is_made_of(parts) }
}

// Whether a sender whose text has this size can answer these questions.
pub spec fn can_answer_all(questions: [Question], text_size: Int) -> Bool {
  questions.size > 0
    and are_in_order(spans_of(questions))
    and every question in questions { question.span.end <= text_size and can_answer(question) }
}

pub spec fn are_in_version(questions: [Question], version: Version) -> Bool {
  every question in questions { question.ask.is_in(version) }
}

// Whether the message says this reply, to a sender that has these parts of a text of this size.
pub spec fn Reply.is_said_by(self, message: [u8], parts: [Span], text_size: Int) -> Bool {
  spells(message, @code(parts)) and @suits(parts, text_size)
}

pub spec fn Reply.suits(self, parts: [Span], text_size: Int) -> Bool {
  match self {
    :more(questions) => can_mark(questions, parts) and can_answer_all(questions, text_size)
    :restart(question) =>
      question.span.start == 0 and question.span.end == text_size and can_answer(question)
    :done => true
  }
}

pub spec fn Reply.is_answerable(self, parts: [Span], text_size: Int) -> Bool {
  match self {
    :more(questions) => not are_inside(parts, text_size) or can_answer_all(questions, text_size)
    :restart(question) => question.span.end == text_size and can_answer(question)
    :done => true
  }
}

pub spec fn Reply.code(self, parts: [Span]) -> [Int] {
  match self {
    :more(questions) => unary(Int(Kind.more)) + marks_from(questions, parts, 0)
    :restart(question) => unary(Int(Kind.restart)) + ask_code(question.ask)
    :done => unary(Int(Kind.done))
  }
}

pub fn Reply.encode(self, parts: [Span]) -> List<u8> {
  proved require if self is :more(questions) { can_mark(questions, parts) }
  claim spells(result, @code(parts)) and result.size > 0

  // Its kind and its padding take at most 9 bits.
  claim 8 * result.size
    <= 9 + match self {
      :more(questions) => max_mark_bits * parts.size + questions.sum(code_bits_of)
      :restart(question) => max_mark_bits + code_bits_of(question)
      :done => 1
    }

  var out = Writer.new([])
  match self {
    :more(questions) => {
      out.put_unary(Int(Kind.more))
      put_marks(edit out, questions, parts)
      proof marks_are_short(questions, parts, 0)
    }
    :restart(question) => {
      out.put_unary(Int(Kind.restart))
      put_ask(edit out, question.ask)
    }
    :done => out.put_unary(Int(Kind.done))
  }

  out.finish()
}

fn put_marks(edit out: Writer, questions: [Question], parts: [Span]) {
  proved require can_mark(questions, parts)
  claim out.bits() == (old out).bits() + marks_from(questions, parts, 0)

  var next = 0, asked_until = 0
  for i, part in parts {
    invariant next == begun(questions, parts, i)
    invariant asked_until == if next == 0 { 0 } else { questions[next - 1].span.end }
    invariant out.bits() + marks_from(questions, parts, i)
      == (old out).bits() + marks_from(questions, parts, 0)

    if questions.get(next) is some(question) and question.span.start == part.start {
      put_ask(edit out, question.ask)
      asked_until = question.span.end
      next += 1
    } else {
      put_mark(edit out, if part.start < asked_until { :joined } else { :settled })
    }
  }

  proof marking_keeps_up(questions, parts, parts.size)
  if next < questions.size { panic("a question doesn't start where a part does") }
}

fn put_mark(edit out: Writer, mark: Mark) {
  claim out.bits() == (old out).bits() + unary(Int(mark))

  out.put_unary(Int(mark))
}

fn put_ask(edit out: Writer, ask: Ask) {
  claim out.bits() == (old out).bits() + ask_code(ask)

  match ask {
    :outright => put_mark(edit out, :outright)
    :one_byte => put_mark(edit out, :one_byte)
    :slip => put_mark(edit out, :slip)
    :thorough => put_mark(edit out, :thorough)
    :split(count) => {
      put_mark(edit out, :split)
      width = u64(count - 1).bit_width() - 1
      out.put_unary(width)
      out.put(count - 1 - (1 << width), width)
    }
  }
}

// Accepts only questions that can be answered about a text of `text_size` bytes with these parts.
pub fn Reply.decode(message: [u8], parts: [Span], text_size: Size) -> Reply fails Problem {
  claim every reply: Reply {
    if reply.is_said_by(message, parts, text_size) { succeeds and result == reply }
  }

  claim if succeeds { result.is_answerable(parts, text_size) } else { fails :malformed }

  var input = Reader.new(message, 0)
  reply = read_reply(edit input, parts, text_size)
  input.finish()
  reply
}

fn read_reply(edit input: Reader, parts: [Span], text_size: Size) -> Reply {
  claim every reply: Reply {
    if reply.suits(parts, text_size) and reply.code(parts).is_prefix_of((old input).rest()) {
      succeeds and result == reply and (old input).rest() == reply.code(parts) + input.rest()
    }
  }

  claim if succeeds { result.is_answerable(parts, text_size) } else { fails Problem.malformed }

  match Kind.all[input.read_unary(Kind.all.size)] {
    :more => :more(read_questions(edit input, parts))
    :restart => :restart(read_question(edit input, Span.whole(text_size)))
    :done => :done
  }
}

fn read_question(edit input: Reader, span: Span) -> Question {
  claim every ask: Ask {
    if ask_code(ask).is_prefix_of((old input).rest()) and can_answer(Question { span, ask }) {
      succeeds and result.ask == ask and (old input).rest() == ask_code(ask) + input.rest()
    }
  }

  claim if succeeds { result.span == span and can_answer(result) } else { fails Problem.malformed }

  :ask(ask) = read_marking(edit input) else fail Problem.malformed
  question = Question { span, ask }
  if not can_answer(question) { fail Problem.malformed }
  question
}

// Returns at least one question.
fn read_questions(edit input: Reader, parts: [Span]) -> List<Question> {
  claim every sent: List<Question> {
    if comes_next(sent, parts, (old input).rest()) and sent.size > 0 and sent.all(can_answer) {
      succeeds
        and result == sent
        and (old input).rest() == marks_from(sent, parts, 0) + input.rest()
    }
  }

  claim if succeeds { result.size > 0 and result.all(can_answer) } else { fails Problem.malformed }
  claim if succeeds and are_in_order(parts) {
    parts.size > 0 and are_inside(spans_of(result), parts[parts.size - 1].end)
  }

  var questions = List<Question>()
  for i in 0..parts.size {
    invariant if are_in_order(parts) { are_within(questions, parts, i) }
    invariant every sent: List<Question> {
      if comes_next(sent, parts, (old input).rest()) {
        is_gathered(questions, sent, parts, i)
          and marks_from(sent, parts, i).is_prefix_of(input.rest())
          and input.rest()[marks_from(sent, parts, i).size..]
            == (old input).rest()[marks_from(sent, parts, 0).size..]
      }
    }

    gather(edit questions, read_marking(edit input), parts, i)
  }

  prove every sent: List<Question> {
    if can_mark(sent, parts) and is_gathered(questions, sent, parts, parts.size) {
      questions == sent
    }
  } by {
    marking_keeps_up(sent, parts, parts.size)
  }

  if questions.is_empty() or not questions.all(can_answer) { fail Problem.malformed }
  questions
}

// Adds what the marking of part `i` says to the questions about the parts before it.
fn gather(edit questions: List<Question>, marking: Marking, parts: [Span], i: Size) {
  require i < parts.size
  claim if succeeds {
    not are_in_order(parts)
      or not are_within(old questions, parts, i)
      or are_within(questions, parts, i + 1)
  } else {
    fails Problem.malformed
  }

  claim every sent: List<Question> {
    if can_mark(sent, parts)
        and is_gathered(old questions, sent, parts, i)
        and marking == marking_of(sent, parts, i) {
      succeeds and is_gathered(questions, sent, parts, i + 1)
    }
  } by {
    marking_follows(sent, parts, i)
  }

  span = parts[i]
  match marking {
    :settled => {}
    :ask(ask) => questions.push(Question { span, ask })
    :joined => {
      last = questions.pop() else fail Problem.malformed
      if last.span.end != span.start { fail Problem.malformed }
      questions.push(Question { ..last, span: Span { start: last.span.start, end: span.end } })
    }
  }
}

fn read_marking(edit input: Reader) -> Marking {
  claim every marking: Marking {
    if marking_code(marking).is_prefix_of((old input).rest()) {
      succeeds and result == marking and (old input).rest() == marking_code(marking) + input.rest()
    }
  }

  claim succeeds or fails Problem.malformed

  match Mark.all[input.read_unary(Mark.all.size)] {
    :settled => :settled
    :split => :ask(:split(read_count(edit input)))
    :outright => :ask(:outright)
    :one_byte => :ask(:one_byte)
    :slip => :ask(:slip)
    :thorough => :ask(:thorough)
    :joined => :joined
  }
}

fn read_count(edit input: Reader) -> PartCount {
  claim every count: PartCount {
    if count_code(count).is_prefix_of((old input).rest()) {
      succeeds and result == count and (old input).rest() == count_code(count) + input.rest()
    }
  }

  claim succeeds or fails Problem.malformed

  width = input.read_unary(48)
  (1 << width) + input.read(width) + 1
}

pub fn can_answer(question: Question) -> Bool {
  match question.ask {
    :outright => true
    :one_byte => question.span.size() > 0
    :slip | :thorough => question.span.size() >= min_part_size
    :split(count) => question.span.size() / count >= min_part_size
  }
}
