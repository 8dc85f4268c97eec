// Chooses what to ask about each open piece, by what the answers would cost. Costs are in bits.

import ./answers { Widths, answer_bits }
import ./check { Attempt, last_attempt }
import ./limit { Room }
import ./piece { Piece, Spread, open_spans }
import ./questions { Ask, Question, are_in_version, can_answer, max_mark_bits, min_part_size }
import ./span { are_inside, sizes_add_up, total_size }
import ./tally { Outlook }
import ./wire { Version, max_text_size }

// About what each part of a split adds to its answer.
const typical_part_bits = 32

// Fewer parts than this save almost no bytes, and take more round trips.
const usual_part_count = 4

// Among many edits, so few parts would all be damaged again.
const crowded_part_count = 8

// How many parts of a run the receiver is expected to have, if its anchors were just too common. A
// longer run may have no rare bytes at all, and then no split would help.
const familiar_part_count = 64

// The most that a one-byte repair is expected to cost, with its marks and the byte it may restore.
pub const max_one_byte_bits = 73

// The same for a thorough repair, with the four bytes that it may restore.
pub const max_thorough_bits = 188

// Whether a whole text of this size is sure to get a repair that costs at most this many bits. Its
// own bits have to cover those and half a round trip, and halving an odd cost in bytes leaves 4
// bits over. So beyond that half, a one-byte repair needs (73 + 4) / 8 bytes, which rounds up to
// 10, and a thorough one needs (188 + 4) / 8, which is 24.
pub spec fn is_worth_repairing(size: Int, repair_bits: Int, round_trip_cost: Int) -> Bool {
  8 * (size - round_trip_cost / 2) >= repair_bits + 4
}

pub data Terms {
  version: Version,
  attempt: Attempt,
  round_trip_bits: Size,

  // The most that this round may cost beyond the pieces' own bytes.
  spare_bits: Int,

  // What kind of edits the open pieces are taken to hold. Version 2 chooses its repairs by this.
  outlook: Outlook = :too_few,
  room: Room = :ample,
}

fn Terms.widths_for(self, question_count: Size) -> Widths {
  Widths.of(@version, @attempt, question_count)
}

// Whether each question is about its piece, and can be answered and acted on.
pub spec fn are_about(questions: [Question], pieces: [Piece]) -> Bool {
  questions.size == pieces.size and every i, question in questions {
    question.span == pieces[i].span and can_answer(question) and can_act_on(question.ask, pieces[i])
  }
}

spec fn can_act_on(ask: Ask, piece: Piece) -> Bool {
  match ask {
    :one_byte => piece.may_be_one_byte()
    :slip | :thorough => piece.may_be_one_slip()
    :outright | :split(_) => true
  }
}

pub spec fn are_all_outright(questions: [Question]) -> Bool {
  every question in questions { question.ask is :outright }
}

// What a question costs beyond its piece's own bytes, if those are all sent in the end.
pub spec fn overhead_of(question: Question, widths: Widths) -> Int {
  if question.ask is :outright { return 0 }
  question.ask.bits()
    + answer_bits(question.span.size(), question.ask, widths)
    + max_mark_bits * question.ask.parts_left()
}

spec fn is_worth_asking(piece: Piece, ask: Ask, widths: Widths) -> Bool {
  expected_bits(piece, ask, widths) <= 8 * piece.span.size()
    and answer_bits(piece.span.size(), ask, widths) < 8 * piece.span.size()
}

// Whether the pieces that are split, if any, would cost at least as much outright as their
// questions, their answers and the round trip that has to follow.
pub spec fn splits_pay(questions: [Question], widths: Widths, round_trip_bits: Int) -> Bool {
  (every question in questions { question.ask is not :split(_) })
    or questions.sum(it => most_saved_by_split(it, widths)) >= round_trip_bits
}

spec fn most_saved_by_split(question: Question, widths: Widths) -> Int {
  if question.ask is :split(_) {
    8 * question.span.size() - overhead_of(question, widths)
  } else {
    0
  }
}

// What a question leaves open takes an exchange to send, and the draft may then need the last one.
// But if a repair of the whole text fails in any way, the whole text is what's sent next.
fn has_room_to_repair(pieces: [Piece], room: Room) -> Bool {
  room is :ample or (room is :two_more and pieces is [piece] and piece.is_whole_text)
}

// Returns a question for each piece.
pub fn plan(pieces: [Piece], terms: Terms) -> List<Question> {
  require pieces.size > 0
  proved require are_inside(open_spans(pieces), max_text_size)
  claim are_about(result, pieces) and are_in_version(result, terms.version)

  // Everything is asked for outright in the last attempt, or if questions wouldn't fit the budget.
  claim are_all_outright(result)
    or (terms.attempt < last_attempt
      and result.sum(it => overhead_of(it, terms.widths_for(pieces.size))) <= terms.spare_bits)

  // Near the limit on exchanges, the only question that's still asked is a repair of the whole
  // text.
  claim terms.room is :ample
    or are_all_outright(result)
    or (terms.room is :two_more
      and pieces is [piece]
      and piece.is_whole_text
      and result[0].ask.is_repair())

  // Each question is expected to cost no more than its piece would, and has a shorter answer.
  claim every i, question in result {
    question.ask is :outright
      or is_worth_asking(pieces[i], question.ask, terms.widths_for(pieces.size))
  }

  // No round trip is spent on pieces that are cheaper to send, whatever else the round asks.
  claim splits_pay(result, terms.widths_for(pieces.size), terms.round_trip_bits)

  // A lone piece that's one byte off is repaired, unless it's too short to be worth a round trip.
  // In version 2 that's only sure of the whole text, since a part may be asked about a slip.
  claim if pieces is [piece]
      and piece.may_be_one_byte()
      and (terms.version == 1 or piece.is_whole_text)
      and terms.attempt < last_attempt
      and has_room_to_repair(pieces, terms.room) {
    result[0].ask is :one_byte | :thorough
      or 8 * piece.span.size() < terms.round_trip_bits / 2 + max_one_byte_bits
      or terms.spare_bits < if terms.version == 1 { max_one_byte_bits } else { max_thorough_bits }
  }

  // In version 2, so is a whole text that may be one slip off.
  claim if pieces is [piece]
      and piece.may_be_one_slip()
      and piece.is_whole_text
      and terms.version == 2
      and terms.attempt < last_attempt
      and terms.room is :ample | :two_more {
    result[0].ask is :thorough
      or 8 * piece.span.size() < terms.round_trip_bits / 2 + max_thorough_bits
      or terms.spare_bits < max_thorough_bits
  }

  widths = terms.widths_for(pieces.size)

  // While few pieces are open, a round trip costs more than its questions, so it pays to ask more.
  widest = terms.round_trip_bits / (typical_part_bits * pieces.size)
  questions =
    pieces.map(piece => Question { span: piece.span, ask: choose(piece, terms, widest, widths) })

  var split_saving = 0, repair_saving = 0, overhead = 0
  proof sizes_add_up(open_spans(pieces), max_text_size)
  for i, question in questions {
    spec size_so_far = total_size(open_spans(pieces)[..i])

    invariant 0 <= overhead <= 8 * size_so_far
    invariant 0 <= split_saving <= 8 * size_so_far and 0 <= repair_saving <= 8 * size_so_far
    invariant if i == 1 and questions[0].ask.is_repair() {
      repair_saving == outright_bits(pieces[0]) - expected_bits(pieces[0], questions[0].ask, widths)
    }

    invariant overhead == questions[..i].sum(it => overhead_of(it, widths))
    invariant split_saving <= questions[..i].sum(it => most_saved_by_split(it, widths))

    prove total_size(open_spans(pieces)[..i + 1]) <= total_size(open_spans(pieces))
    if question.ask is :outright { continue }
    saving = outright_bits(pieces[i]) - expected_bits(pieces[i], question.ask, widths)
    if question.ask.is_repair() { repair_saving += saving } else { split_saving += saving }
    overhead += overhead_bits(pieces[i], question.ask, widths)
  }

  // A split is sure to need another round trip, so the splits have to pay for it by themselves.
  may_ask = terms.attempt < last_attempt and overhead <= terms.spare_bits
  if may_ask and terms.room is :ample and split_saving >= terms.round_trip_bits { return questions }

  // Repairs are about as likely to finish as not.
  keeps_repairs = may_ask
    and has_room_to_repair(pieces, terms.room)
    and repair_saving >= terms.round_trip_bits / 2
  questions.map(it => {
    if keeps_repairs and it.ask.is_repair() { it } else { Question { ..it, ask: :outright } }
  })
}

fn choose(piece: Piece, terms: Terms, widest: Size, widths: Widths) -> Ask {
  // A question is asked exactly when it's expected to cost no more than the piece's own bytes.
  claim (result is :outright)
    == (best_question(piece, terms, widest) is not some(best)
      or 8 * piece.span.size() < expected_bits(piece, best, widths))

  // A question is never asked if its answer alone would be as long as the piece.
  claim result is :outright
    or answer_bits(piece.span.size(), result, widths) < 8 * piece.span.size()

  claim can_answer(Question { span: piece.span, ask: result })
  claim can_act_on(result, piece) and result.is_in(terms.version)
  claim result is :outright or expected_bits(piece, result, widths) <= 8 * piece.span.size()

  ask = best_question(piece, terms, widest) else return :outright
  if outright_bits(piece) < expected_bits(piece, ask, widths) { :outright } else { ask }
}

// Returns the question that's most likely to help, or none if the piece is too small for any.
fn best_question(piece: Piece, terms: Terms, widest: Size) -> Ask? {
  if best_repair(piece, terms) is some(ask) { return ask }

  // With one edit, the parts' overhead and the part that's left cost least when they're equal.
  size = piece.span.size()
  balanced = (8 * size / typical_part_bits).isqrt()
  is_crowded = piece.hints.spread is :crowded
  most = max(widest, if is_crowded { crowded_part_count } else { usual_part_count })

  // Where anchors were lost, new ones have to be closer together, and in other places.
  count = max(min(balanced, most), 3 * piece.hints.part_count - 1)
  if count >= 2 and size / count >= min_part_size { :split(count) } else { none }
}

// Returns the repair that's likeliest to mend the piece, or none if it's better divided.
fn best_repair(piece: Piece, terms: Terms) -> Ask? {
  if not can_ask_about_slip(piece, terms.version) { return one_byte_repair(piece) }
  if piece.is_whole_text { return repair_for_whole_text(piece, terms.round_trip_bits) }
  repair_for_part(piece.hints.spread, terms.outlook, piece.may_be_one_byte())
}

fn can_ask_about_slip(piece: Piece, version: Version) -> Bool {
  version > 1 and piece.span.size() >= min_part_size and piece.may_be_one_slip()
}

// This is the only repair that version 1 has.
fn one_byte_repair(piece: Piece) -> Ask? {
  if piece.span.size() > 0 and piece.may_be_one_byte() { :one_byte } else { none }
}

// A text that's too short for a thorough repair to pay may be long enough for a one-byte repair.
fn repair_for_whole_text(piece: Piece, round_trip_bits: Size) -> Ask? {
  is_long_enough = outright_bits(piece) >= round_trip_bits / 2 + max_thorough_bits
  if is_long_enough { :thorough } else { one_byte_repair(piece) }
}

// Version 2's choice for a part that may be one slip off. The first row that matches wins.
table repair_for_part(spread: Spread, outlook: Outlook, may_be_one_byte: Bool) -> Ask? {
  // Slips can cancel out, so a crowded part's size says little about how many it has. But evenly
  // spread bytes leave one in each part, and trying for it costs a tenth as much as a split.
  :crowded  | :bytes or :unsure               | true  => :one_byte
  :crowded  | _                               | _     => none

  // A one-byte repair is the cheapest. But edits that are close together may be one wrong letter.
  _         | :bytes                          | true  => :one_byte
  :narrowed | :bytes                          | false => :slip
  :unknown  | :bytes                          | false => none

  _         | :letters or :unsure or :too_few | _     => :slip
}

fn outright_bits(piece: Piece) -> Int { 8 * piece.span.size() }

// The cost of the question, and of then sending what it's likely to leave open.
fn expected_bits(piece: Piece, ask: Ask, widths: Widths) -> Int {
  claim result >= overhead_bits(piece, ask, widths)

  size = piece.span.size()
  var left_open = max(piece.growth(), 0)
  if ask is :split(count) {
    // A run of parts that lost all its anchors is probably new text, apart from its two ends.
    old_parts = if piece.hints.is_familiar { familiar_part_count } else { 2 }
    left_open = max(left_open, max(size / count, size - old_parts * size / piece.hints.part_count))
  }

  overhead_bits(piece, ask, widths) + 8 * left_open
}

// The cost of the question, of its answer, and of marking its parts in the next reply.
fn overhead_bits(piece: Piece, ask: Ask, widths: Widths) -> Int {
  claim 0 <= result < 1 << 60

  ask.bits() + answer_bits(piece.span.size(), ask, widths) + max_mark_bits * ask.parts_left()
}
