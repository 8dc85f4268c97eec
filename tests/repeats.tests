// What it costs to sync a text that has the same story in it more than once.

import tinysync { Version, sync }
import ../bench/samples { transcript }

fn bytes_for(corrected: [u8], stale: [u8], version: Version) -> Int {
  outcome = sync(corrected, stale, version: version)
  expect outcome.text == corrected
  outcome.traffic.total()
}

test "a title and a closing note around a story that's there twice cost little" {
  stale = transcript(0, 50_000) + transcript(0, 50_000)
  corrected = transcript(2, 100) + stale + transcript(3, 100)
  expect bytes_for(corrected, stale, each(1, 2)) <= 1000
}

// In an outline, A is the story, t a title and n a note.
fn text_of(outline: Str, story: [u8], seed: Int) -> List<u8> {
  outline.bytes.flat_map(letter => match letter {
    't' => transcript(seed + 200, 500)
    'n' => transcript(seed + 300, 500)
    else => copy story
  })
}

test "they nearly always do, whether they're added or deleted" {
  (stale, corrected) = each(("AA", "tAAn"), ("AA", "tAn"), ("tAAn", "AA"), ("AAA", "tAAAn"))
  version = each(1, 2)
  costs = List.filled_by(100, seed => {
    story = transcript(seed, 50_000)
    bytes_for(text_of(corrected, story, seed), text_of(stale, story, seed), version)
  })

  expect costs.count(bytes => bytes <= 3000) >= 95
}
