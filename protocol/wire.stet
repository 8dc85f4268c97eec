// What all messages share, and the first of them. questions.stet and answers.stet have the rest.
//
// The sender begins with a greeting:
//
//   1 byte    the version that the whole sync is in, which is 1 or 2
//   16 bytes  the whole-text checksum
//   2 bytes   the check of the whole text as one piece, low byte first, for trying a repair
//   the rest  the text's size, in LEB128

import leb128
import sha256
import ./check { Check }

pub type Version = Int where 1 <= it <= 2

const checksum_size = 16
const check_width = 16
const check_offset = 1 + checksum_size
const size_offset = check_offset + check_width / 8
pub const max_greeting_size = size_offset + leb128.max_size

// No list can be longer.
pub const max_text_size = 1 << 48

pub type Problem = malformed | unknown_version(u8) | checksum_mismatch | already_over

pub Problem is Shown {
  fn text(self) -> Text {
    match self {
      :malformed => "the message is damaged or out of turn"
      :unknown_version(theirs) => "the sender speaks version {theirs}, and this end 1 and 2"
      :checksum_mismatch => "the text didn't match its checksum even when it was sent outright"
      :already_over => "a message came after the sync was over"
    }
  }
}

// The first half of a text's SHA-256.
pub type Checksum = [u8; checksum_size]

pub fn checksum_of(text: [u8]) -> Checksum {
  claim result[..] == sha256.sha256(text)[..16]

  checksum_at(sha256.sha256(text), 0)
}

fn checksum_at(bytes: [u8], at: Size) -> Checksum {
  require at + checksum_size <= bytes.size

  var checksum = [u8(0); checksum_size]
  checksum[..].copy_from(bytes[at..at + checksum_size])
  checksum
}

pub data Greeting { version: Version, checksum: Checksum, check: Check, size: Size }
  where check.width == check_width

pub fn Greeting.of(text: [u8], version: Version = 1) -> Greeting {
  check = Check.of(text, 0, check_width)
  Greeting { version, checksum: checksum_of(text), check, size: text.size }
}

// Whether the message is a well-formed greeting for a text with this checksum and size.
pub spec fn announces(message: [u8], checksum: Checksum, size: Int) -> Bool {
  message.size > size_offset
    and message[0] is 1 | 2
    and message[1..check_offset] == checksum[..]
    and leb128.end(message[size_offset..], 0) == message.size - size_offset
    and leb128.first(message[size_offset..]) == size
    and size <= max_text_size
}

// Whether the message is this text's own greeting, in either version.
pub spec fn greets_with(message: [u8], text: [u8]) -> Bool {
  announces(message, checksum_of(text), text.size)
    and message.le16(check_offset) == u16(Greeting.of(text).check.value)
}

pub fn Greeting.encode(self) -> List<u8> {
  claim result.le16(check_offset) == u16(@check.value) and result[0] == @version
  claim if @size <= max_text_size { announces(result, @checksum, @size) }

  var message: List<u8> = [u8(@version)]
  message.extend(@checksum)
  message.put_le16(u16(@check.value))
  leb128.put(edit message, u64(@size))
  message
}

pub fn Greeting.decode(message: [u8]) -> Greeting fails Problem {
  claim if succeeds {
    announces(message, result.checksum, result.size)
      and message.size <= max_greeting_size
      and result.version == message[0]
  }

  claim (fails :unknown_version(_)) == (message.size > 0 and message[0] is not 1 | 2)

  claim every checksum: Checksum, size: Int {
    if announces(message, checksum, size) {
      succeeds and result.checksum == checksum and result.size == size
    }
  }

  claim every text: List<u8> {
    if greets_with(message, text) { succeeds and result.check.matches(text) }
  }

  theirs = message.first() else fail :malformed
  version = Version.of(theirs) else fail :unknown_version(theirs)

  value = message.le16(check_offset) else fail :malformed
  check = Check { attempt: 0, width: check_width, value }
  var at = size_offset
  size = leb128.read(message, edit at) else fail :malformed
  if at != message.size or size > max_text_size { fail :malformed }
  Greeting { version, checksum: checksum_at(message, 1), check, size: Int(size) }
}
