// Prints the traffic and time of syncs of made-up transcripts, in each version.

import tinysync { Options }
import ./samples

fn main() {
  Console.print("{"case".pad_end(44)}version       bytes  of text  exchanges  restarts       ms")
  for (size, count) in [(10_000, 10), (100_000, 1), (100_000, 100), (100_000, 2000)] {
    corrected = samples.transcript(1, size)
    for flaw in samples.random_flaws { measure_flaws("{size / 1000} KB", corrected, count, flaw) }
  }

  text = samples.transcript(1, 100_000)
  other = samples.transcript(2, 100_000)
  for flaw in samples.wrong_letters { measure_flaws("100 KB", text, 100, flaw) }

  short = samples.transcript(1, 30_000)
  for count in [1, 300] { measure_flaws("30 KB", short, count, :plain_for_special) }

  measure("100 KB, identical", text, text)
  measure("100 KB, unrelated", text, other)
  measure("100 KB, 5 KB of it new", text, concat([text[..40_000], text[45_000..]]))
  measure("100 KB, 5 KB removed", text, concat([text[..40_000], other[..5000], text[40_000..]]))
  measure("100 KB, first 20 KB moved to the end", text, concat([text[80_000..], text[..80_000]]))

  measure_regular_texts()

  numbered = samples.numbered_lines(1000)
  measure_limits("32 KB, 20 letters plain", numbered, samples.respelled(numbered, 50, "agviq"))
  measure_limits(
    "100 KB, 100 letters plain",
    text,
    samples.spoiled(text, 1, 100, :plain_for_special),
  )

  large = samples.transcript(1, 100_000_000)
  measure("100 MB, identical", large, large)
  measure("100 MB, unrelated", large, samples.transcript(2, large.size))
  for count in [1, 100_000] {
    measure_flaws("100 MB", large, count, :random_byte)
    measure_flaws("100 MB", large, count, :plain_for_special)
  }
}

fn measure_flaws(name: Str, text: [u8], count: Size, flaw: samples.Flaw) {
  measure("{name}, {count} of {flaw}", text, samples.spoiled(text, 1, count, flaw))
}

fn measure_regular_texts() {
  text = samples.transcript(1, 128_000)
  places = List.filled_by(128, i => 1000 * i + 500)
  measure("128 KB, 128 bytes dropped evenly", text, samples.spoiled_at(text, places, :dropped_byte))
  plain = samples.spoiled_at(text, places, :plain_for_special)
  measure("128 KB, 128 letters plain, evenly", text, plain)

  for count in [2, 20] {
    stories = concat(List.filled(count, samples.transcript(0, 100_000 / count)))
    framed = samples.transcript(2, 500) + stories + samples.transcript(3, 500)
    measure("100 KB, a story {count} times, title and note", framed, stories)
  }

  lines = samples.transcript(74, 100_000)
  for markup in [samples.Markup.plain, :elan] {
    fewer = samples.marked_up(lines, markup, n => n % 50 < 5)
    measure("a tenth of the lines deleted, {markup}", fewer, with_markup(lines, markup))
  }

  renumbered = with_markup(concat(["aġviq\n", lines]), :elan)
  measure("a line added and the rest renumbered, elan", renumbered, with_markup(lines, :elan))
}

fn with_markup(text: [u8], markup: samples.Markup) -> List<u8> {
  samples.marked_up(text, markup, _ => false)
}

fn measure_limits(name: Str, corrected: [u8], stale: [u8]) {
  measure("{name}, no limit", corrected, stale)
  for round_trip_cost in [u32(64), 1000] {
    for max_exchanges in reverse 3..=8 {
      options = Options { round_trip_cost, max_exchanges }
      measure("  limit {max_exchanges}, cost {round_trip_cost}", corrected, stale, options)
    }
  }
}

fn measure(name: Str, corrected: [u8], stale: [u8], options: Options = Options {}) {
  for version in 1..=2 { measure_in(version, name, corrected, stale, options) }
}

fn measure_in(
  version: tinysync.Version,
  name: Str,
  corrected: [u8],
  stale: [u8],
  options: Options,
) {
  start = Clock.monotonic()
  outcome = tinysync.sync(corrected, stale, options, version)
  elapsed = Clock.monotonic() - start
  if outcome.text != corrected { panic("the texts differ after a sync") }

  traffic = outcome.traffic
  percent = 100.0 * F64(traffic.total()) / F64(corrected.size)
  columns = [
    name.pad_end(44),
    "{version}".pad_start(7),
    traffic.total().with_commas().pad_start(12),
    "{percent.to_fixed(2)}%".pad_start(9),
    "{traffic.exchanges}".pad_start(11),
    "{traffic.restarts}".pad_start(10),
    (1000.0 * elapsed.float_seconds()).to_fixed(2).pad_start(9),
  ]

  Console.print(columns.join(""))
}
