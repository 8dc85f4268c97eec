// What it costs to sync a text that has the same story in it more than once.

import random { Rng }
import tinysync { Version }
import ../bench/costs { traffic_of }
import ../bench/samples { transcript }

test "a title and a closing note around a story that's there twice cost little" {
  stale = transcript(0, 50_000) + transcript(0, 50_000)
  corrected = transcript(2, 100) + stale + transcript(3, 100)
  expect traffic_of(corrected, stale, each(1, 2)).total() <= 1000
}

// In an outline, A is the story, t a title and n a note.
fn text_of(outline: Str, story: [u8], seed: Int) -> List<u8> {
  outline.bytes.flat_map(letter => match letter {
    't' => transcript(seed + 200, 500)
    'n' => transcript(seed + 300, 500)
    else => copy story
  })
}

test "adding or deleting a title and a note around a repeated story nearly always costs little" {
  (stale, corrected) = each(("AA", "tAAn"), ("AA", "tAn"), ("tAAn", "AA"), ("AAA", "tAAAn"))
  version = each(1, 2)
  costs = List.filled_by(100, seed => {
    story = transcript(seed, 50_000)
    traffic_of(text_of(corrected, story, seed), text_of(stale, story, seed), version).total()
  })

  expect costs.count(bytes => bytes <= 3000) >= 95
}

// Returns the stories with some slips, and perhaps a remark before or after any of them.
fn edition(stories: [List<u8>], edit rng: Rng) -> List<u8> {
  var text = remark(edit rng)
  for story in stories {
    slip_count = rng.below(2) * rng.below(story.size / 500)
    text += samples.spoiled(story, rng.below(1000), slip_count, :random_run) + remark(edit rng)
  }

  text
}

fn remark(edit rng: Rng) -> List<u8> {
  if rng.below(3) == 0 { [] } else { transcript(rng.below(1 << 30), rng.below(1000)) }
}

// The seed chooses the stories' size, how many each end has, and what else each end has changed.
fn bytes_for_stories(story_seeds: [Int], seed: Int, version: Version) -> Int {
  var rng = random.new(seed)
  size = 1000 << rng.below(8)
  stories = story_seeds.map(it => transcript(it, size))
  corrected = edition(stories[..1 + rng.below(3)], edit rng)
  stale = edition(stories[..2 + rng.below(2)], edit rng)
  traffic_of(corrected, stale, version).total()
}

test "whatever has changed, a story two or three times costs about what different stories do" {
  version = each(1, 2)
  var dearer = 0
  for seed in 0..200 {
    repeated = bytes_for_stories([seed, seed, seed], seed, version)
    different = bytes_for_stories([seed, seed + 1000, seed + 2000], seed, version)
    if repeated > different + different / 4 + 200 { dearer += 1 }
  }

  // About one sync in a hundred restarts, whatever its text.
  expect dearer <= 4
}
