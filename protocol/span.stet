// A run of a text's bytes, from `start` up to but not including `end`.
pub data Span { start: Size, end: Size } where start <= end

pub fn Span.whole(size: Size) -> Span { Span { start: 0, end: size } }

pub fn Span.size(self) -> Size { @end - @start }

pub fn Span.of(self, text: [u8]) -> [u8] {
  require @end <= text.size

  text[@start..@end]
}

// Returns where part `index` starts when the span is divided into `count` nearly equal parts. Part
// `count` starts at the span's end.
pub fn Span.cut(self, index: Int, count: Int) -> Size {
  require count > 0, 0 <= index <= count

  @start + index * (@size() / count) + min(index, @size() % count)
}

pub fn Span.part(self, index: Int, count: Int) -> Span {
  Span { start: @cut(index, count), end: @cut(index + 1, count) }
}
