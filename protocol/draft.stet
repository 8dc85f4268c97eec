// The sender's text as the receiver pieces it together, in any order.
//
// It takes room only for what has arrived, and not for the size that the sender announced.

import ./span { Span }

type Source = stale | fresh

data Patch { at: Size, source: Source, span: Span }

pub type Draft { patches: List<Patch>, fresh: List<u8> }

pub fn Draft.new() -> Draft { Draft { patches: [], fresh: [] } }

// Records that the sender's text has this span of the stale text at `at`.
pub fn Draft.keep(edit self, at: Size, span: Span) {
  @patches.push(Patch { at, source: :stale, span })
}

pub fn Draft.put(edit self, at: Size, bytes: [u8]) {
  span = Span { start: @fresh.size, end: @fresh.size + bytes.size }
  @fresh.extend(bytes)
  @patches.push(Patch { at, source: :fresh, span })
}

// Returns the text, and leaves the draft empty.
pub fn Draft.finish(edit self, stale: [u8]) -> List<u8> {
  require @patches.all(patch => patch.source is :fresh or patch.span.end <= stale.size)

  @patches.sort_by_int(patch => patch.at)
  var text = List<u8>()
  text.reserve(@patches.sum(patch => patch.span.size()))
  for patch in @patches {
    if patch.at != text.size { panic("a draft's patches overlap or leave a gap") }
    match patch.source {
      :stale => text.extend(patch.span.of(stale))
      :fresh => text.extend(patch.span.of(@fresh))
    }
  }

  self = Draft.new()
  text
}
