// The bits of a reply, and why the sender reads them as the questions that the receiver meant.

part of questions

spec fn count_code(count: PartCount) -> [Int] {
  width = u64(count - 1).bit_width() - 1
  unary(width) + field(count - 1 - (1 << width), width)
}

spec fn ask_code(ask: Ask) -> [Int] {
  match ask {
    :outright => unary(Int(Mark.outright))
    :one_byte => unary(Int(Mark.one_byte))
    :slip => unary(Int(Mark.slip))
    :thorough => unary(Int(Mark.thorough))
    :split(count) => unary(Int(Mark.split)) + count_code(count)
  }
}

spec fn marking_code(marking: Marking) -> [Int] {
  match marking {
    :settled => unary(Int(Mark.settled))
    :ask(ask) => ask_code(ask)
    :joined => unary(Int(Mark.joined))
  }
}

// How many of the questions begin in the first `count` parts.
spec fn begun(questions: [Question], parts: [Span], count: Int) -> Int {
  require 0 <= count <= parts.size
  claim 0 <= result <= questions.size

  if count == 0 { return 0 }
  next = begun(questions, parts, count - 1)
  next + Int(next < questions.size and questions[next].span.start == parts[count - 1].start)
}

spec fn marking_of(questions: [Question], parts: [Span], i: Int) -> Marking {
  require 0 <= i < parts.size

  next = begun(questions, parts, i)
  if begun(questions, parts, i + 1) > next { return :ask(questions[next].ask) }
  if next > 0 and parts[i].start < questions[next - 1].span.end { :joined } else { :settled }
}

spec fn marks_from(questions: [Question], parts: [Span], i: Int) -> [Int] {
  require 0 <= i <= parts.size
  decreases parts.size - i

  if i == parts.size { return [] }
  marking_code(marking_of(questions, parts, i)) + marks_from(questions, parts, i + 1)
}

spec fn comes_next(questions: [Question], parts: [Span], bits: [Int]) -> Bool {
  can_mark(questions, parts) and marks_from(questions, parts, 0).is_prefix_of(bits)
}

// Whether the questions are in order, and inside the first `count` parts.
spec fn are_within(questions: [Question], parts: [Span], count: Int) -> Bool {
  require 0 <= count <= parts.size

  are_in_order(spans_of(questions)) and every question in questions {
    count > 0
      and question.span.end <= parts[count - 1].end
      and (question.span.size() > 0 or count == parts.size)
  }
}

// Whether `found` is as much of `sent` as lies in the first `count` parts.
spec fn is_gathered(found: [Question], sent: [Question], parts: [Span], count: Int) -> Bool {
  require 0 <= count <= parts.size

  found.size == begun(sent, parts, count) and every i, question in found {
    count > 0
      and question.ask == sent[i].ask
      and question.span.start == sent[i].span.start
      and question.span.end
        == if i < found.size - 1 {
          sent[i].span.end
        } else {
          min(sent[i].span.end, parts[count - 1].end)
        }
  }
}

// No question is passed over, and none is begun early.
proof fn marking_keeps_up(questions: [Question], parts: [Span], count: Int) {
  require 0 <= count <= parts.size

  spec next = begun(questions, parts, count)
  claim if can_mark(questions, parts) and next < questions.size {
    count < parts.size and questions[next].span.start >= parts[count].start
  }

  claim if can_mark(questions, parts) and next > 0 {
    count > 0 and questions[next - 1].span.start <= parts[count - 1].start
  }

  decreases count

  if count > 0 { marking_keeps_up(questions, parts, count - 1) }
}

// A question that's under way either goes on through this part, or ended before it.
proof fn marking_follows(questions: [Question], parts: [Span], i: Int) {
  require 0 <= i < parts.size

  spec next = begun(questions, parts, i)
  claim if can_mark(questions, parts) and next > 0 {
    i > 0
      and parts[i - 1].end <= parts[i].start
      and if marking_of(questions, parts, i) is :joined {
        parts[i - 1].end == parts[i].start and parts[i].end <= questions[next - 1].span.end
      } else {
        questions[next - 1].span.end <= parts[i - 1].end
      }
  }

  claim if can_mark(questions, parts) and marking_of(questions, parts, i) is :ask(_) {
    parts[i].end <= questions[next].span.end
  }
}

pub proof fn parts_are_in_order(questions: [Question], text_size: Int) {
  require are_in_order(spans_of(questions))
  require every question in questions { question.span.end <= text_size and can_answer(question) }
  claim are_in_order(parts_of(questions))
  claim every part in parts_of(questions) { part.start < part.end <= text_size }
  claim parts_of(questions).size == questions.sum(question => question.ask.parts_left())
  decreases questions.size

  if questions.last() is some(last) {
    spec earlier = questions[..questions.size - 1]
    spec count = last.ask.parts_left()

    parts_are_in_order(earlier, last.span.start)
    if count > 0 { division_is_in_order(last.span, count) }
  }
}

// What a question's code costs beyond the mark that its first part would have anyway.
pub spec fn code_bits_of(question: Question) -> Int {
  if question.ask is :outright { 0 } else { question.ask.bits() }
}

proof fn marks_are_short(questions: [Question], parts: [Span], i: Int) {
  require 0 <= i <= parts.size
  claim marks_from(questions, parts, i).size
    <= max_mark_bits * (parts.size - i) + questions[begun(questions, parts, i)..].sum(code_bits_of)
  decreases parts.size - i

  if i < parts.size { marks_are_short(questions, parts, i + 1) }
}
