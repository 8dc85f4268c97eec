// Made-up transcripts and slips, for the tests and the benchmark. The words are random syllables in
// the Iñupiaq alphabet, and not the language.

import random { Rng }

const consonants: List<Text> = [
  "ch", "g", "ġ", "k", "l", "ḷ", "ł", "ł̣", "m", "n", "ñ", "ŋ", "p", "q", "r", "s", "t", "v", "y",
]

const vowels: List<Text> = ["a", "i", "u", "aa", "ii", "uu", "ai", "ia", "ua"]

// A few words are very common, and one sentence in twenty is a refrain.
pub fn transcript(seed: Int, size: Size) -> List<u8> {
  var rng = random.new(seed)
  words = List.filled_by(min(size, 5000) + 1, _ => word(edit rng))
  refrain = sentence(words, edit rng)
  var text = List<u8>()
  while text.size < size {
    if rng.below(20) == 0 { text.extend(refrain) } else { text.extend(sentence(words, edit rng)) }
  }

  text.truncate(size)
  text
}

fn word(edit rng: Rng) -> Text {
  var text = ""
  for _ in 0..rng.between(2, 6) {
    text.add(consonants[rng.below(consonants.size)])
    text.add(vowels[rng.below(vowels.size)])
  }

  text
}

fn sentence(words: [Text], edit rng: Rng) -> Text {
  var text = ""
  for left in reverse 0..rng.between(3, 9) {
    text.add(words[Int(F64(words.size).pow(rng.float()).to_int_clamped(1, words.size)) - 1])
    text.add(if left > 0 { " " } else { ".\n" })
  }

  text
}

// Returns a line for each number from 1 to `count`. They all have the same four words.
pub fn numbered_lines(count: Size) -> Text {
  List.filled_by(count, i => "{i + 1}. aġviq aŋun iqaluk siḷa\n").join("")
}

// Returns the lines with this spelling for aġviq in each one whose number is a multiple of `step`.
pub fn respelled(lines: Str, step: Size, spelling: Str) -> Text {
  require step > 0

  var text = ""
  for i, line in lines.lines() {
    if (i + 1) % step == 0 { text.add(line.replace("aġviq", spelling)) } else { text.add(line) }
    text.add("\n")
  }

  text
}

// A way to spoil a text at one place.
pub type Flaw =
  // These draw what they drop and add at random.
  | random_byte         // One byte is dropped or added.
  | random_one_for_two  // One byte stands for two, or two for one.
  | random_run          // Up to three bytes stand for up to three.

  // These always do the same.
  | dropped_byte
  | extra_byte

  // These are the commonest wrong letters. Each comes at the first chance after its place.
  | plain_for_special
  | k_or_q  // Either stands for the other.
  | dropped_special_letter
  | swapped_bytes

pub const random_flaws: List<Flaw> = [:random_byte, :random_one_for_two, :random_run]

pub const wrong_letters: List<Flaw> = [
  :plain_for_special,
  :k_or_q,
  :dropped_special_letter,
  :swapped_bytes,
]

pub type RandomFlaw = Flaw where random_flaws.has(it)

const specials: List<(Text, Text)> = [
  ("ġ", "g"),
  ("ḷ", "l"),
  ("ł̣", "l"),
  ("ł", "l"),
  ("ñ", "n"),
  ("ŋ", "n"),
]

// Returns the text with up to `count` flaws, at random places.
pub fn spoiled(text: [u8], seed: Int, count: Size, flaw: Flaw) -> List<u8> {
  // The figures in the tests and in README.md depend on which stream each flaw has.
  var rng = random.stream(seed, if random_flaws.has(flaw) { 1 } else { 2 })
  places = List.filled_by(count, _ => rng.below(text.size + 1)).sorted()
  with_flaws(text, places, flaw, edit rng)
}

// Returns the text with a flaw at each of these places, which are in order.
pub fn spoiled_at(text: [u8], places: [Int], flaw: Flaw) -> List<u8> {
  var rng = random.new(0)
  with_flaws(text, places, flaw, edit rng)
}

// If a place falls within the last flaw, a random flaw is left out, and any other comes after it.
fn with_flaws(text: [u8], places: [Int], flaw: Flaw, edit rng: Rng) -> List<u8> {
  var stale = List<u8>(), from = 0
  for place in places {
    if place < from and random_flaws.has(flaw) { continue }
    for at in max(place, from)..=text.size {
      (right_size, wrong) = flaw_at(text[at..], flaw, edit rng) else continue
      stale.extend(text[from..at])
      stale.extend(wrong)
      from = min(at + right_size, text.size)
      break
    }
  }

  stale.extend(text[from..])
  stale
}

// Returns how many of the first bytes the flaw takes and what it writes for them, or none if it
// can't come here.
fn flaw_at(rest: [u8], flaw: Flaw, edit rng: Rng) -> (Size, List<u8>)? {
  match (flaw, rest) {
    (:random_byte, _) => {
      dropped = rng.below(2)
      (dropped, random_letters(1 - dropped, edit rng))
    }
    (:random_one_for_two, _) => {
      dropped = 1 + rng.below(2)
      (dropped, random_letters(3 - dropped, edit rng))
    }
    (:random_run, _) => {
      _ = rng.below(2)  // Without this draw, each seed would give another text.
      (dropped, added) = (rng.below(4), rng.below(4))
      (dropped, random_letters(added, edit rng))
    }
    (:dropped_byte, [_, ..]) => (1, [])
    (:extra_byte, [_, ..]) => (0, ['a'])
    (:plain_for_special | :dropped_special_letter, _) => {
      (special, plain) = try specials.first_where(it => rest.starts_with(it.0))
      (special.size, if flaw is :plain_for_special { copy plain.bytes } else { List<u8>() })
    }
    (:k_or_q, ['k', ..]) => (1, ['q'])
    (:k_or_q, ['q', ..]) => (1, ['k'])
    (:swapped_bytes, [first, second, ..]) if first != second => (2, [second, first])
    (:dropped_byte | :extra_byte | :k_or_q | :swapped_bytes, _) => none
  }
}

fn random_letters(count: Size, edit rng: Rng) -> List<u8> {
  List.filled_by(count, _ => u8(rng.between('a', 'z')))
}

pub type Markup = plain | elan | timed_elan | tagged | json | subtitles

// Returns the text with markup around each line, and without the lines with some numbers, from 1.
pub fn marked_up(text: [u8], markup: Markup, is_deleted: fn(Int) -> Bool) -> List<u8> {
  var marked = List<u8>()
  for i, line in text.split('\n').list() {
    if is_deleted(i + 1) { continue }
    (before, after) = around_line(i + 1, markup)
    marked += concat([before, line, after])
  }

  marked
}

fn around_line(number: Int, markup: Markup) -> (Text, Text) {
  match markup {
    :plain => ("", "\n")
    :elan => annotation("ANNOTATION_ID=\"a{number}\"")
    :timed_elan => {
      slots = "TIME_SLOT_REF1=\"ts{2 * number - 1}\" TIME_SLOT_REF2=\"ts{2 * number}\""
      annotation("ANNOTATION_ID=\"a{number}\" {slots}")
    }
    :tagged => ("<line speaker=\"elder\" lang=\"ik\">", "</line>\n")
    :json => ("  \{\"id\": {number}, \"speaker\": \"elder\", \"text\": \"", "\"},\n")
    :subtitles => ("{number}\n{3 * number},000 --> {3 * number + 2},500\n", "\n\n")
  }
}

fn annotation(attributes: Str) -> (Text, Text) {
  before = "        <ANNOTATION>\n"
    + "            <ALIGNABLE_ANNOTATION {attributes}>\n"
    + "                <ANNOTATION_VALUE>"
  (before, "</ANNOTATION_VALUE>\n            </ALIGNABLE_ANNOTATION>\n        </ANNOTATION>\n")
}
