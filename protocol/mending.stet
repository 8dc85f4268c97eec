// The receiver's work between the greeting and a finished draft.

import ./answers { Answer, Round }
import ./check { Attempt, last_attempt }
import ./divide { divide }
import ./draft { Draft }
import ./piece { Piece }
import ./plan { Terms, plan }
import ./questions { Reply, max_mark_bits, parts_after }
import ./span { Span }
import ./vt { Syndrome }
import ./wire { Greeting, Problem }

pub type Mending {
  round_trip_cost: u32,

  // The size of the sender's text.
  size: Size,

  // The questions that are waiting for answers, and the piece that each is about.
  round: Round,
  pieces: List<Piece> = [],

  // The bytes that this attempt may still use, in both directions.
  budget: Int,
  draft: Draft,

  // A draft that failed the checksum is still nearly right, so the next attempt starts from it.
  failed_draft: List<u8>? = none,
}

pub type Progress = ask(List<u8>) | drafted(List<u8>)

// Returns the mending, and the reply to the greeting.
pub fn Mending.begin(
  greeting: Greeting,
  stale_size: Size,
  round_trip_cost: u32,
) -> (Mending, List<u8>) {
  whole = Span.whole(greeting.size)
  var mending = Mending.new(0, whole.size(), round_trip_cost)
  mending.ask_about(
    [Piece { span: whole, stale: Span.whole(stale_size), check: greeting.check }],
    1,
  )
  reply = mending.send(:more(mending.round.questions), [whole])
  (mending, reply)
}

// Begins another attempt and returns the reply that says so, or none if that was the last.
pub fn Mending.restart(edit self, take failed_draft: List<u8>) -> List<u8>? {
  if @round.attempt == last_attempt { return none }
  whole = Span.whole(failed_draft.size)
  self = Mending.new(@round.attempt + 1, whole.size(), @round_trip_cost)
  @failed_draft = failed_draft
  @ask_about([Piece { span: whole, stale: whole, check: none }], 1)
  @send(:restart(@round.questions[0]), [whole])
}

// However the texts differ, questions may add only a quarter to the cost of sending one outright.
// The 64 bytes let a short text have a few too.
fn Mending.new(attempt: Attempt, size: Size, round_trip_cost: u32) -> Mending {
  round = Round { attempt, questions: [] }
  Mending { round_trip_cost, size, round, budget: size + size / 4 + 64, draft: Draft.new() }
}

// Takes in the sender's answers. A message that's refused changes nothing.
pub fn Mending.advance(edit self, text: [u8], message: [u8]) -> Progress fails Problem {
  answers = @round.read_answers(message)
  @budget -= message.size
  stale = if @failed_draft is some(failed) { failed[..] } else { text }
  open = apply(answers, @pieces, stale, edit @draft)
  if open.is_empty() { return :drafted(@draft.finish(stale, @size)) }

  parts = parts_after(@round.questions)
  @ask_about(open, parts.size)
  :ask(@send(:more(@round.questions), parts))
}

fn Mending.ask_about(edit self, take pieces: List<Piece>, parts_to_mark: Size) {
  // Enough of the budget is always kept back to send every open piece outright.
  kept_back = 8 * pieces.sum(piece => piece.span.size()) + max_mark_bits * parts_to_mark
  terms = Terms {
    attempt: @round.attempt,
    round_trip_bits: 8 * Int(@round_trip_cost),
    spare_bits: 8 * @budget - kept_back,
  }

  @round.questions = plan(pieces, terms)
  @pieces = pieces
}

fn Mending.send(edit self, reply: Reply, parts: [Span]) -> List<u8> {
  message = reply.encode(parts)
  @budget -= message.size
  message
}

// Adds what the answers settle to the draft, and returns the pieces that are still open.
fn apply(answers: [Answer], pieces: [Piece], stale: [u8], edit draft: Draft) -> List<Piece> {
  var open = List<Piece>()
  for i, answer in answers {
    piece = pieces[i]
    match answer {
      :outright(bytes) => draft.put(piece.span.start, bytes)
      :repair(syndrome) => {
        if repaired(piece, stale, syndrome) is some(bytes) {
          draft.put(piece.span.start, bytes)
        } else {
          open.push(Piece { ..piece, check: none })
        }
      }
      :split(division) => open.append(divide(piece, division, stale, edit draft))
    }
  }

  open
}

// A piece with several edits usually has a repair too, but a wrong one, which its check catches.
fn repaired(piece: Piece, stale: [u8], syndrome: Syndrome) -> List<u8>? {
  require piece.seems_one_edit()

  damaged = piece.stale.of(stale)
  bytes = try if piece.growth() > 0 {
    vt.restore_dropped(damaged, syndrome)
  } else {
    vt.remove_extra(damaged, syndrome)
  }

  check = try piece.check
  if check.matches(bytes) { bytes } else { none }
}
