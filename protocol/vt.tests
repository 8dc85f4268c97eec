import random

// The definition, a byte at a time.
fn plain_syndrome(text: [u8]) -> Syndrome {
  var sum = 0, weight = 0
  for at, byte in text {
    sum += byte
    if at > 0 and byte >= text[at - 1] { weight += at }
  }

  Syndrome { sum: u8(sum % 256), weight: weight % text.size }
}

fn without(text: [u8], at: Int) -> List<u8> { concat([text[..at], text[at + 1..]]) }

fn with_extra(text: [u8], at: Int, byte: u8) -> List<u8> {
  var longer = copy text
  longer.insert(at, byte)
  longer
}

fn expect_mends_at(text: [u8], at: Int, extra: u8) {
  syndrome = syndrome_of(text)
  if at < text.size {
    expect restore_dropped(without(text, at), syndrome) == copy text
  }

  expect remove_extra(with_extra(text, at, extra), syndrome) == copy text
}

test "a syndrome, worked by hand" {
  // The rises are at 2, 3 and 4, and 9 is 4 modulo 5.
  expect syndrome_of([200, 1, 1, 7, 100]) == Syndrome { sum: 53, weight: 4 }
}

test "the syndrome matches its definition" (seed: u32, size: u16, alphabet: u8) {
  var rng = random.new(seed)
  text = List.filled_by(Int(size) % 2000 + 1, _ => u8(rng.between(0, alphabet)))
  expect syndrome_of(text) == plain_syndrome(text)
}

test "every edit of every short text over three bytes is undone" {
  letters: [u8; 3] = [0, 1, 255]
  for size in 1..=6 {
    for number in 0..3.pow(size) {
      text = List.filled_by(size, i => letters[number / 3.pow(i) % 3])
      for at in 0..=size {
        for extra in letters { expect_mends_at(text, at, extra) }
      }
    }
  }
}

// Texts that always or never rise put an edit's shift at the very ends of its range.
test "an edit is undone at every position of a text of several blocks" {
  var rng = random.new(1)
  size = each(255, 256, 257, 512, 600)
  texts = [
    rng.bytes(size),
    List.filled(size, u8(7)),
    List.filled_by(size, i => u8(i * 255 / size)),
    List.filled_by(size, i => u8(255 - i % 256)),
    List.filled_by(size, _ => u8(rng.below(2))),
  ]

  for text in texts {
    for at in 0..=size {
      for extra in [0, 255, text[min(at, size - 1)]] { expect_mends_at(text, at, u8(extra)) }
    }
  }
}

// This also covers texts that are many edits apart, where there may be no answer.
test "mending finds just what trying every position finds" (text: List<u8>, sum: u8, weight: u8) {
  grown = Syndrome { sum, weight: Int(weight) % (text.size + 1) }
  dropped = sum -% u8(text.sum(byte => Int(byte)) % 256)
  longer = List.filled_by(text.size + 1, at => with_extra(text, at, dropped))
  expect restore_dropped(text, grown) == longer.filter(it => plain_syndrome(it) == grown).first()

  if text.size < 2 { return }
  shorter = List.filled_by(text.size, at => without(text, at))
  shrunk = Syndrome {
    sum: plain_syndrome(shorter[Int(sum) % text.size]).sum,
    weight: Int(weight) % (text.size - 1),
  }

  expect remove_extra(text, shrunk) == shorter.filter(it => plain_syndrome(it) == shrunk).first()
}
