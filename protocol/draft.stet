// The sender's text as the receiver pieces it together, in any order.
//
// It takes room only for what has arrived, and not for the size that the sender announced.

import ./span { Span }

type Source = stale | fresh

data Patch { at: Size, source: Source, span: Span } where span.size() > 0

pub type Draft { patches: List<Patch>, fresh: List<u8> }
  claim every patch in @patches { patch.source is :stale or patch.span.end <= @fresh.size }

pub spec fn Draft.size(self) -> Int { @patches.sum(patch => patch.span.size()) }

// How many of the draft's bytes come before this position.
pub spec fn Draft.size_before(self, at: Int) -> Int { patched_before(@patches, at) }

spec fn patched_before(patches: [Patch], at: Int) -> Int {
  patches.sum(patch => min(at, patch.at + patch.span.size()) - min(at, patch.at))
}

// Whether all that's kept comes from a stale text of this size.
pub spec fn Draft.keeps_within(self, stale_size: Int) -> Bool {
  every patch in @patches { patch.source is :fresh or patch.span.end <= stale_size }
}

pub spec fn Draft.is_empty(self) -> Bool { @patches.size == 0 and @fresh.size == 0 }

// Whether the draft has these bytes, as they arrived, and nothing else.
pub spec fn Draft.is_just(self, bytes: [u8]) -> Bool {
  @fresh == bytes
    and @patches.size == min(bytes.size, 1)
    and every patch in @patches { patch.source is :fresh and patch.span.size() == bytes.size }
}

pub fn Draft.new() -> Draft { Draft { patches: [], fresh: [] } }

// Records that the sender's text has this span of the stale text at `at`.
pub fn Draft.keep(edit self, at: Size, span: Span) {
  require span.size() > 0
  claim @size() == (old self).size() + span.size()
  claim every x: Int {
    @size_before(x) == (old self).size_before(x) + min(x, at + span.size()) - min(x, at)
  }

  claim every size: Size {
    @keeps_within(size) == ((old self).keeps_within(size) and span.end <= size)
  }

  @patches.push(Patch { at, source: :stale, span })
}

pub fn Draft.put(edit self, at: Size, bytes: [u8]) {
  claim @size() == (old self).size() + bytes.size
  claim every x: Int {
    @size_before(x) == (old self).size_before(x) + min(x, at + bytes.size) - min(x, at)
  }

  claim every size: Size { @keeps_within(size) == (old self).keeps_within(size) }
  claim if (old self).is_empty() { @is_just(bytes) }

  if bytes.is_empty() { return }
  span = Span { start: @fresh.size, end: @fresh.size + bytes.size }
  @fresh.extend(bytes)
  @patches.push(Patch { at, source: :fresh, span })
}

// Returns the text, and leaves the draft empty. The patches have to cover its `size` bytes exactly
// once.
// allow(slow-guard): it goes through the patches anyway
pub fn Draft.finish(edit self, stale: [u8], size: Size) -> List<u8> {
  // This one also runs, since the thorough tests pass in damaged texts.
  require @patches.all(patch => patch.source is :fresh or patch.span.end <= stale.size)
  proved require every at: Int { @size_before(at) == min(at, size) - min(at, 0) }
  claim result.size == size and size == (old self).size()
  claim every bytes: List<u8> {
    if (old self).is_just(bytes) { result == bytes }
  }

  prove @size_before(1 << 58) == @size()
  @patches.sort_by_int(patch => patch.at)
  prove every at: Int { patched_before(@patches, at) == (old self).size_before(at) }
  var text = List<u8>()
  text.reserve(size)
  for i, patch in @patches {
    invariant every at: Int {
      patched_before(@patches[..i], at) == min(at, text.size) - min(at, 0)
    }

    invariant every bytes: List<u8> {
      if (old self).is_just(bytes) and i > 0 { text == bytes }
    }

    proof comes_next(@patches, i, text.size, size)
    if patch.at != text.size { panic("a draft's patches overlap or leave a gap") }
    match patch.source {
      :stale => text.extend(patch.span.of(stale))
      :fresh => text.extend(patch.span.of(@fresh))
    }
  }

  prove patched_before(@patches, 1 << 58) == text.size
  self = Draft.new()
  text
}

// Once they're sorted, patches that cover a text exactly once each start where the last one ended.
proof fn comes_next(patches: [Patch], i: Int, done: Size, size: Size) {
  require 0 <= i < patches.size, every later in patches[i..] { later.at >= patches[i].at }
  require every at: Int { patched_before(patches, at) == min(at, size) - min(at, 0) }
  require every at: Int {
    patched_before(patches[..i], at) == min(at, done) - min(at, 0)
  }

  claim patches[i].at == done

  spec start = patches[i].at

  // No later patch can fill a gap before this one, and this one takes the byte at its start.
  prove patched_before(patches[i..], start) == 0 and patched_before(patches[i..], start + 1) > 0
}
