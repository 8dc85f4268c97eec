// What it costs to delete lines from a transcript that has markup around each of them.

import tinysync { Version, sync }
import ../bench/samples { Markup, transcript }

// Returns the bytes of a sync whose sender lacks the lines with some numbers.
fn bytes_for(text: [u8], markup: Markup, version: Version, is_deleted: fn(Int) -> Bool) -> Int {
  corrected = samples.marked_up(text, markup, is_deleted)
  outcome = sync(corrected, samples.marked_up(text, markup, _ => false), version: version)
  expect outcome.text == corrected
  outcome.traffic.total()
}

test "deleting a tenth of the annotations costs little" {
  text = transcript(74, 100_000)
  expect samples.marked_up(text, :elan, n => n % 50 < 5).size == 314_802
  expect bytes_for(text, :elan, each(1, 2), n => n % 50 < 5) <= 6000
}

test "it does for nearly every transcript" {
  version = each(1, 2)
  costs = List.filled_by(100, seed => {
    bytes_for(transcript(seed, 100_000), :elan, version, n => n % 50 < 5)
  })

  expect costs.count(bytes => bytes <= 6000) >= 95
}
