// Made-up transcripts and slips, for the tests and the benchmark. The words are random syllables in
// the Iñupiaq alphabet, and not the language.

import random { Rng }

const consonants: List<Text> = [
  "ch", "g", "ġ", "k", "l", "ḷ", "ł", "ł̣", "m", "n", "ñ", "ŋ", "p", "q", "r", "s", "t", "v", "y",
]

const vowels: List<Text> = ["a", "i", "u", "aa", "ii", "uu", "ai", "ia", "ua"]

// A few words are very common, and one sentence in twenty is a refrain.
pub fn transcript(seed: Int, size: Size) -> List<u8> {
  var rng = random.new(seed)
  words = List.filled_by(min(size, 5000) + 1, _ => word(edit rng))
  refrain = sentence(words, edit rng)
  var text = List<u8>()
  while text.size < size {
    if rng.below(20) == 0 { text.extend(refrain) } else { text.extend(sentence(words, edit rng)) }
  }

  text.truncate(size)
  text
}

fn word(edit rng: Rng) -> Text {
  var text = ""
  for _ in 0..rng.between(2, 6) {
    text.add(consonants[rng.below(consonants.size)])
    text.add(vowels[rng.below(vowels.size)])
  }

  text
}

fn sentence(words: [Text], edit rng: Rng) -> Text {
  var text = ""
  for left in reverse 0..rng.between(3, 9) {
    text.add(words[Int(F64(words.size).pow(rng.float()).to_int_clamped(1, words.size)) - 1])
    text.add(if left > 0 { " " } else { ".\n" })
  }

  text
}

// Returns a line for each number from 1 to `count`. They all have the same four words.
pub fn numbered_lines(count: Size) -> Text {
  List.filled_by(count, i => "{i + 1}. aġviq aŋun iqaluk siḷa\n").join("")
}

// Returns the lines with this spelling for aġviq in each one whose number is a multiple of `step`.
pub fn respelled(lines: Str, step: Size, spelling: Str) -> Text {
  require step > 0

  var text = ""
  for i, line in lines.lines() {
    if (i + 1) % step == 0 { text.add(line.replace("aġviq", spelling)) } else { text.add(line) }
    text.add("\n")
  }

  text
}

// `bytes` drops or adds one byte. `letters` writes one byte for two, as g for ġ does, or the other
// way round. `mixed` is any change of up to three bytes.
pub type Slips = bytes | letters | mixed

// Returns the text with up to `count` slips, at random places.
pub fn misspelled(text: [u8], seed: Int, count: Size, slips: Slips) -> List<u8> {
  var rng = random.stream(seed, 1)
  places = List.filled_by(count, _ => rng.below(text.size + 1)).sorted()
  var stale = List<u8>(), from = 0
  for at in places {
    if at < from { continue }
    coin = rng.below(2)
    (dropped, added) = match slips {
      :bytes => (coin, 1 - coin)
      :letters => (1 + coin, 2 - coin)
      :mixed => (rng.below(4), rng.below(4))
    }

    stale.extend(text[from..at])
    for _ in 0..added { stale.push(u8(rng.between('a', 'z'))) }
    from = min(at + dropped, text.size)
  }

  stale.extend(text[from..])
  stale
}

// The commonest wrong letters: a plain letter for a special one, k for q or q for k, a special
// letter that's dropped, and two neighboring bytes that are swapped.
pub type Mistake = plain | k_or_q | dropped | swapped

const specials: List<(Text, Text)> = [
  ("ġ", "g"),
  ("ḷ", "l"),
  ("ł̣", "l"),
  ("ł", "l"),
  ("ñ", "n"),
  ("ŋ", "n"),
]

// Returns the text with up to `count` mistakes, each at the first chance after a random place.
pub fn mistaken(text: [u8], seed: Int, count: Size, mistake: Mistake) -> List<u8> {
  var rng = random.stream(seed, 2)
  places = List.filled_by(count, _ => rng.below(text.size + 1)).sorted()
  flawed(text, places, :wrong_letter(mistake))
}

// A wrong letter comes at the first chance after its place.
pub type Flaw = dropped_byte | extra_byte | wrong_letter(Mistake)

// Returns the text with a flaw at each of these places, which are in order.
pub fn flawed(text: [u8], places: [Int], flaw: Flaw) -> List<u8> {
  var stale = List<u8>(), from = 0
  for place in places {
    for at in max(place, from)..text.size {
      (right_size, wrong) = flaw_at(text[at..], flaw) else continue
      stale.extend(text[from..at])
      stale.extend(wrong)
      from = at + right_size
      break
    }
  }

  stale.extend(text[from..])
  stale
}

fn flaw_at(rest: [u8], flaw: Flaw) -> (Size, List<u8>)? {
  match flaw {
    :dropped_byte => (1, [])
    :extra_byte => (0, ['a'])
    :wrong_letter(mistake) => mistake_at(rest, mistake)
  }
}

// Returns how many of the first bytes the mistake takes, and what it writes for them.
fn mistake_at(rest: [u8], mistake: Mistake) -> (Size, List<u8>)? {
  match mistake {
    :plain | :dropped => {
      (special, plain) = try specials.first_where(it => rest.starts_with(it.0))
      (special.size, if mistake is :plain { copy plain.bytes } else { List<u8>() })
    }
    :k_or_q => match rest {
      ['k', ..] => (1, ['q'])
      ['q', ..] => (1, ['k'])
      else => none
    }
    :swapped => if rest is [first, second, ..] and first != second {
      (2, [second, first])
    } else {
      none
    }
  }
}

pub type Markup = plain | elan | timed_elan | tagged | json | subtitles

// Returns the text with markup around each line, and without the lines with some numbers, from 1.
pub fn marked_up(text: [u8], markup: Markup, is_deleted: fn(Int) -> Bool) -> List<u8> {
  var marked = List<u8>()
  for i, line in text.split('\n').list() {
    if is_deleted(i + 1) { continue }
    (before, after) = around_line(i + 1, markup)
    marked += concat([before, line, after])
  }

  marked
}

fn around_line(number: Int, markup: Markup) -> (Text, Text) {
  match markup {
    :plain => ("", "\n")
    :elan => annotation("ANNOTATION_ID=\"a{number}\"")
    :timed_elan => {
      slots = "TIME_SLOT_REF1=\"ts{2 * number - 1}\" TIME_SLOT_REF2=\"ts{2 * number}\""
      annotation("ANNOTATION_ID=\"a{number}\" {slots}")
    }
    :tagged => ("<line speaker=\"elder\" lang=\"ik\">", "</line>\n")
    :json => ("  \{\"id\": {number}, \"speaker\": \"elder\", \"text\": \"", "\"},\n")
    :subtitles => ("{number}\n{3 * number},000 --> {3 * number + 2},500\n", "\n\n")
  }
}

fn annotation(attributes: Str) -> (Text, Text) {
  before = "        <ANNOTATION>\n"
    + "            <ALIGNABLE_ANNOTATION {attributes}>\n"
    + "                <ANNOTATION_VALUE>"
  (before, "</ANNOTATION_VALUE>\n            </ALIGNABLE_ANNOTATION>\n        </ANNOTATION>\n")
}
