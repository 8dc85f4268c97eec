// What kind of slips the repairs so far have found, which suggests what the open pieces hold.

// Expecting a dropped or extra byte saves about a quarter of what it costs when that's wrong.
const other_slip_weight = 4

// One or two bytes may be chance, among slips of every kind.
const enough_lead = 3

// The lead stops here, so that later repairs can still change the verdict.
const max_lead = 100

// `lead` is how far the repairs of one dropped or extra byte outweigh the others.
pub type Tally { lead: Int } where -max_lead <= lead <= max_lead

pub fn Tally.new() -> Tally { Tally { lead: 0 } }

pub fn Tally.add(edit self, is_one_byte: Bool) {
  @lead = (@lead + if is_one_byte { 1 } else { -other_slip_weight }).clamp(-max_lead, max_lead)
}

pub fn Tally.suggests_bytes(self) -> Bool { @lead >= enough_lead }

pub fn differ_by_one_byte(stale: [u8], mended: [u8]) -> Bool {
  lacks_one_byte(stale, mended) or lacks_one_byte(mended, stale)
}

fn lacks_one_byte(short: [u8], long: [u8]) -> Bool {
  if long.size != short.size + 1 { return false }
  for at, byte in short {
    if byte != long[at] { return short[at..] == long[at + 1..] }
  }

  true
}
