// What kind of slips the repairs so far have found, which suggests what the open pieces hold.

import ./piece { Piece }

// Expecting a dropped or extra byte saves about a quarter of what it costs when that's wrong.
const other_slip_weight = 4

// One or two bytes may be chance, among slips of every kind.
const enough_lead = 3

// The lead stops here, so that later repairs can still change the verdict.
const max_lead = 100

// With fewer pieces open than this, a right guess at their edits saves too little to risk a round.
const enough_to_guess = 32

// About how many bytes less a one-byte repair takes than a question about a slip.
const one_byte_saving = 4

// The receiver's guess at what kind of edits the open pieces hold.
pub type Outlook =
  | bytes    // Nearly all are one dropped or extra byte.
  | letters  // Repairs have found other slips, such as wrong letters.
  | unsure   // Many pieces are open, and they may hold either.
  | too_few  // Too few pieces are open for a guess to be worth its risk.

// `lead` is how far the repairs of one dropped or extra byte outweigh the others.
pub type Tally { lead: Int } where -max_lead <= lead <= max_lead

pub fn Tally.new() -> Tally { Tally { lead: 0 } }

pub fn Tally.add(edit self, is_one_byte: Bool) {
  @lead = (@lead + if is_one_byte { 1 } else { -other_slip_weight }).clamp(-max_lead, max_lead)
}

fn Tally.suggests_bytes(self) -> Bool { @lead >= enough_lead }

// Evenly spread edits all come up for repair in one round, before the tally has learned anything.
// So until it has, this guesses from the pieces' sizes. A wrong guess costs a round trip.
pub fn Tally.outlook(self, open: [Piece], round_trip_cost: u32) -> Outlook {
  if @suggests_bytes() { return :bytes }
  if @lead < 0 { return :letters }
  if open.size < enough_to_guess { return :too_few }

  one_off = open.count(piece => piece.may_be_one_byte())
  are_most = 4 * one_off >= 3 * open.size
  if are_most and one_byte_saving * one_off >= round_trip_cost { :bytes } else { :unsure }
}

pub fn differ_by_one_byte(stale: [u8], mended: [u8]) -> Bool {
  lacks_one_byte(stale, mended) or lacks_one_byte(mended, stale)
}

fn lacks_one_byte(short: [u8], long: [u8]) -> Bool {
  if long.size != short.size + 1 { return false }
  for at, byte in short {
    if byte != long[at] { return short[at..] == long[at + 1..] }
  }

  true
}
