// The receiver's replies, each of which is a batch of questions about pieces of the sender's text.
//
// Both ends know the *parts* that the last answers were about, so a reply never gives a position.
// It's a string of bits, lowest first, and padded with zeros to a whole byte. It begins with the
// code of a Kind, and unless that's `done`, the code of a Mark follows for each part. A case's code
// is as many zeros as its position in its type, and then a one. The mark `split` is followed by one
// less than the number of parts to split into, in Elias's gamma code.

import ./bits { Reader, Writer }
import ./span { Span }
import ./wire { Problem }

// An anchor is at least one 64-bit word, and has to lie within its part.
pub const min_part_size = 8

pub type PartCount = Int where 2 <= it <= 1 << 48

pub type Ask = outright | repair | split(PartCount)

// A question covers one part, or several that are next to each other.
pub data Question { span: Span, ask: Ask }

// After a restart there's just one part, which is the whole text.
pub type Reply = more(List<Question>) | restart(Question) | done

type Kind = more | restart | done

// `joined` adds a part to the question about the part before it.
type Mark = settled | split | outright | repair | joined

// The longest code of a mark, leaving out a split's count.
pub const max_mark_bits = 5

// Returns the size of the code for a question about one part.
pub fn Ask.bits(self) -> Int {
  match self {
    :outright => Int(Mark.outright) + 1
    :repair => Int(Mark.repair) + 1
    :split(count) => Int(Mark.split) + 2 * u64(count - 1).bit_width()
  }
}

// Returns how many parts the answer leaves for the next reply to mark.
pub fn Ask.parts_left(self) -> Size {
  match self {
    :outright => 0
    :repair => 1
    :split(count) => count
  }
}

// Returns the parts that the reply after the answers to these questions has to mark.
pub fn parts_after(questions: [Question]) -> List<Span> {
  var parts = List<Span>()
  for question in questions {
    count = question.ask.parts_left()
    for index in 0..count { parts.push(question.span.part(index, count)) }
  }

  parts
}

// The questions have to be in order, and to start and end where parts do.
pub fn Reply.encode(self, parts: [Span]) -> List<u8> {
  var out = Writer.new([])
  match self {
    :more(questions) => {
      out.put_unary(Int(Kind.more))
      put_marks(edit out, questions, parts)
    }
    :restart(question) => {
      out.put_unary(Int(Kind.restart))
      put_ask(edit out, question.ask)
    }
    :done => out.put_unary(Int(Kind.done))
  }

  out.finish()
}

fn put_marks(edit out: Writer, questions: [Question], parts: [Span]) {
  var next = 0, asked_until = 0
  for part in parts {
    if questions.get(next) is some(question) and question.span.start == part.start {
      put_ask(edit out, question.ask)
      asked_until = question.span.end
      next += 1
    } else {
      put_mark(edit out, if part.start < asked_until { :joined } else { :settled })
    }
  }

  if next < questions.size { panic("a question doesn't start where a part does") }
}

fn put_mark(edit out: Writer, mark: Mark) { out.put_unary(Int(mark)) }

fn put_ask(edit out: Writer, ask: Ask) {
  match ask {
    :outright => put_mark(edit out, :outright)
    :repair => put_mark(edit out, :repair)
    :split(count) => {
      put_mark(edit out, :split)
      width = u64(count - 1).bit_width() - 1
      out.put_unary(width)
      out.put(count - 1 - (1 << width), width)
    }
  }
}

// Accepts only questions that can be answered about a text of `text_size` bytes with these parts.
pub fn Reply.decode(message: [u8], parts: [Span], text_size: Size) -> Reply fails Problem {
  var input = Reader.new(message, 0)
  reply = read_reply(edit input, parts, text_size)
  input.finish()
  reply
}

fn read_reply(edit input: Reader, parts: [Span], text_size: Size) -> Reply {
  match Kind.all[input.read_unary(Kind.all.size)] {
    :more => :more(read_questions(edit input, parts))
    :restart => :restart(read_questions(edit input, [Span.whole(text_size)])[0])
    :done => :done
  }
}

// Returns at least one question.
fn read_questions(edit input: Reader, parts: [Span]) -> List<Question> {
  var questions = List<Question>()
  for span in parts {
    mark = Mark.all[input.read_unary(Mark.all.size)]
    match mark {
      :settled => {}
      :split => questions.push(Question { span, ask: :split(read_count(edit input)) })
      :outright => questions.push(Question { span, ask: :outright })
      :repair => questions.push(Question { span, ask: :repair })
      :joined => {
        last = questions.pop() else fail Problem.malformed
        if last.span.end != span.start { fail Problem.malformed }
        questions.push(Question { ..last, span: Span { start: last.span.start, end: span.end } })
      }
    }
  }

  if questions.is_empty() or not questions.all(can_answer) { fail Problem.malformed }
  questions
}

fn read_count(edit input: Reader) -> PartCount {
  width = input.read_unary(48)
  (1 << width) + input.read(width) + 1
}

fn can_answer(question: Question) -> Bool {
  match question.ask {
    :outright => true
    :repair => question.span.size() > 0
    :split(count) => question.span.size() / count >= min_part_size
  }
}
