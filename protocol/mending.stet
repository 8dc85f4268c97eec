// The receiver's work between the greeting and a finished draft.

import ./answers { Round }
import ./check { Attempt, last_attempt }
import ./divide { divide }
import ./draft { Draft }
import ./piece { Piece }
import ./questions { Ask, Question, Reply, parts_after }
import ./span { Span }
import ./vt { Syndrome }
import ./wire { Greeting, Problem }

pub type Mending {
  // The questions that are waiting for answers, and the piece that each is about.
  round: Round,
  pieces: List<Piece>,

  draft: Draft,

  // A draft that failed the checksum is still nearly right, so the next attempt starts from it.
  failed_draft: List<u8>?,
}

pub type Progress = ask(List<u8>) | drafted(List<u8>)

// Returns the mending, and the reply to the greeting.
pub fn Mending.begin(greeting: Greeting, stale_size: Size) -> (Mending, List<u8>) {
  whole = Span.whole(greeting.size)
  piece = Piece { span: whole, stale: Span.whole(stale_size), check: greeting.check }
  mending = Mending.of_whole(piece, 0, none)
  reply = Reply.more(mending.round.questions).encode([whole])
  (mending, reply)
}

// Begins another attempt and returns the reply that says so, or none if that was the last.
pub fn Mending.restart(edit self, take failed_draft: List<u8>) -> List<u8>? {
  if @round.attempt == last_attempt { return none }
  whole = Span.whole(failed_draft.size)
  piece = Piece { span: whole, stale: whole, check: none }
  self = Mending.of_whole(piece, @round.attempt + 1, failed_draft)
  Reply.restart(@round.questions[0]).encode([])
}

fn Mending.of_whole(piece: Piece, attempt: Attempt, take failed_draft: List<u8>?) -> Mending {
  round = Round { attempt, questions: [question_about(piece, attempt)] }
  Mending { round, pieces: [piece], draft: Draft.new(), failed_draft }
}

// Takes in the sender's answers. A message that's refused changes nothing.
pub fn Mending.advance(edit self, text: [u8], message: [u8]) -> Progress fails Problem {
  answers = @round.read_answers(message)
  stale = if @failed_draft is some(failed) { failed[..] } else { text }
  var open = List<Piece>()
  for i, answer in answers {
    piece = @pieces[i]
    match answer {
      :outright(bytes) => @draft.put(piece.span.start, bytes)
      :repair(syndrome) => {
        if repaired(piece, stale, syndrome) is some(bytes) {
          @draft.put(piece.span.start, bytes)
        } else {
          open.push(Piece { ..piece, check: none })
        }
      }
      :split(division) => open.append(divide(piece, division, stale, edit @draft))
    }
  }

  if open.is_empty() { return :drafted(@draft.finish(stale)) }
  parts = parts_after(@round.questions)
  @round.questions = open.map(piece => question_about(piece, @round.attempt))
  @pieces = open
  :ask(Reply.more(@round.questions).encode(parts))
}

// A piece with several edits usually has a repair too, but a wrong one, which its check catches.
fn repaired(piece: Piece, stale: [u8], syndrome: Syndrome) -> List<u8>? {
  require piece.seems_one_edit()

  damaged = piece.stale.of(stale)
  bytes = try if piece.growth() > 0 {
    vt.restore_dropped(damaged, syndrome)
  } else {
    vt.remove_extra(damaged, syndrome)
  }

  check = try piece.check
  if check.matches(bytes) { bytes } else { none }
}

fn question_about(piece: Piece, attempt: Attempt) -> Question {
  ask: Ask = if piece.seems_one_edit() and piece.span.size() > 0 {
    :repair
  } else if attempt < last_attempt and piece.span.size() >= 32 and piece.part_count < 4 {
    :split(4)
  } else {
    :outright
  }

  Question { span: piece.span, ask }
}
