// What it costs to delete lines from a transcript that has markup around each of them.

import random
import tinysync { Version }
import ../bench/costs { traffic_of }
import ../bench/samples { Markup, transcript }

// Returns the bytes of a sync whose sender lacks the lines with some numbers.
fn bytes_to_delete(
  text: [u8],
  markup: Markup,
  version: Version,
  is_deleted: fn(Int) -> Bool,
) -> Int {
  corrected = samples.marked_up(text, markup, is_deleted)
  traffic_of(corrected, samples.marked_up(text, markup, _ => false), version).total()
}

test "deleting a tenth of the annotations costs little" {
  text = transcript(74, 100_000)
  expect samples.marked_up(text, :elan, n => n % 50 < 5).size == 314_802
  expect bytes_to_delete(text, :elan, each(1, 2), n => n % 50 < 5) <= 6000
}

test "deleting a tenth of the annotations costs little in nearly every transcript" {
  version = each(1, 2)
  costs = List.filled_by(100, seed => {
    bytes_to_delete(transcript(seed, 100_000), :elan, version, n => n % 50 < 5)
  })

  expect costs.count(bytes => bytes <= 6000) >= 95
}

test "whichever lines are deleted, markup makes that at most a few times dearer" {
  set_time_limit(120s)
  markup = each(Markup.all.filter(it => it is not :plain))
  version = each(1, 2)
  var dearer = 0
  for seed in 0..60 {
    var rng = random.new(seed)
    var text = transcript(seed, 5000 << rng.below(5))

    // With a word on each line, nearly all of the text is markup.
    if rng.below(3) == 0 { text = text.replace(" ", "\n") }

    // Runs of lines are deleted at random places, and make up a half to a hundredth of the text.
    (run, odds) = (1 << rng.below(5), [2, 10, 10, 100][rng.below(4)])
    deleted = List.filled_by(text.count(it => it == '\n') + 2, _ => rng.below(odds) == 0)
    plain = bytes_to_delete(text, :plain, version, n => deleted[n / run])
    if bytes_to_delete(text, markup, version, n => deleted[n / run]) > 4 * plain { dearer += 1 }
  }

  // About one sync in a hundred restarts, whatever its text.
  expect dearer <= 2
}
