// A run of a text's bytes, from `start` up to but not including `end`.
pub data Span { start: Size, end: Size } where start <= end

pub fn Span.whole(size: Size) -> Span { Span { start: 0, end: size } }

pub fn Span.size(self) -> Size { @end - @start }

pub fn Span.of(self, text: [u8]) -> [u8] {
  require @end <= text.size

  text[@start..@end]
}

// Returns where part `index` starts when the span is divided into `count` nearly equal parts. Part
// `count` starts at the span's end.
pub fn Span.cut(self, index: Int, count: Int) -> Size {
  require count > 0, 0 <= index <= count
  claim @start <= result <= @end
  claim (index > 0 or result == @start) and (index < count or result == @end)

  @start + index * (@size() / count) + min(index, @size() % count)
}

pub fn Span.part(self, index: Int, count: Int) -> Span {
  require 0 <= index < count
  claim result.start == @cut(index, count) and result.end == @cut(index + 1, count)
  claim @start <= result.start and result.end <= @end and result.size() >= @size() / count

  Span { start: @cut(index, count), end: @cut(index + 1, count) }
}

pub spec fn Span.parts(self, count: Size) -> [Span] {
  claim result.size == count

  range_list(0, count).map(index => @part(index, count))
}

pub proof fn cuts_rise(span: Span, early: Int, late: Int, count: Int) {
  require 0 < count <= 1 << 56, 0 <= early <= late <= count
  claim span.cut(late, count) - span.cut(early, count) >= (late - early) * (span.size() / count)
}

// How many of the span's bytes come before this position. Spans cover a text exactly once if these
// add up to the text's own, at every position.
pub spec fn Span.size_before(self, at: Int) -> Int { min(at, @end) - min(at, @start) }

pub spec fn total_before(spans: [Span], at: Int) -> Int { spans.sum(span => span.size_before(at)) }

pub spec fn total_size(spans: [Span]) -> Int { spans.sum(span => span.size()) }

// Whether each span comes before the next, with no overlap. Only the last may be empty.
pub spec fn are_in_order(spans: [Span]) -> Bool {
  every j in 0..spans.size {
    every i in 0..j { spans[i].start < spans[i].end <= spans[j].start }
  }
}

pub spec fn are_inside(spans: [Span], text_size: Int) -> Bool {
  are_in_order(spans) and all_end_by(spans, text_size)
}

// Whether the span is one of the parts, or several that are next to each other.
pub spec fn Span.is_made_of(self, parts: [Span]) -> Bool {
  (any part in parts { part.start == @start and part.end <= @end })
    and (any part in parts { part.end == @end })
    and every at in @start..@end { is_in_a_part(at, parts) }
}

// Whether the spans are in order inside `whole`, and each is made of some of these parts.
pub spec fn are_runs(spans: [Span], whole: Span, parts: [Span]) -> Bool {
  are_in_order(spans) and every span in spans {
    whole.start <= span.start < span.end <= whole.end and span.is_made_of(parts)
  }
}

pub spec fn all_end_by(spans: [Span], end: Int) -> Bool {
  every span in spans { span.end <= end }
}

pub spec fn is_in_a_part(at: Int, parts: [Span]) -> Bool {
  any part in parts { part.start <= at < part.end }
}

// Spans that don't overlap add up to no more than the text that they're in.
pub proof fn sizes_add_up(spans: [Span], text_size: Int) {
  require are_inside(spans, text_size), text_size >= 0
  claim total_size(spans) <= text_size
  decreases spans.size

  if spans.size > 1 {
    sizes_add_up(spans[..spans.size - 1], spans[spans.size - 1].start)
  }
}

pub proof fn division_is_in_order(span: Span, count: Size) {
  require count > 0, span.size() / count > 0
  claim are_in_order(span.parts(count))
  claim every part in span.parts(count) { span.start <= part.start < part.end <= span.end }
}

proof fn run_covers(whole: Span, first: Int, end: Int, count: Size) {
  require 0 <= first <= end <= count, count > 0
  claim every at in whole.cut(first, count)..whole.cut(end, count) {
    is_in_a_part(at, whole.parts(count))
  }

  decreases end - first

  if first < end {
    run_covers(whole, first, end - 1, count)
    prove whole.parts(count)[end - 1] == whole.part(end - 1, count)
  }
}

// The span from one cut to a later one is made of the parts between them.
pub proof fn run_is_made_of_parts(run: Span, whole: Span, first: Int, end: Int, count: Size) {
  require 0 <= first < end <= count
  require run.start == whole.cut(first, count), run.end == whole.cut(end, count)
  claim run.is_made_of(whole.parts(count))

  run_covers(whole, first, end, count)
  prove whole.parts(count)[first].start == run.start and whole.parts(count)[first].end <= run.end
  prove whole.parts(count)[end - 1].end == run.end
}
