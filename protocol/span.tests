test "parts cover their span, and differ in size by at most one" (
  start: u32,
  size: u32,
  count: u8,
) {
  if count == 0 { return }
  span = Span { start, end: Int(start) + size }
  expect span.cut(0, count) == span.start and span.cut(count, count) == span.end
  for index in 0..count {
    expect 0 <= span.part(index, count).size() - size / count <= 1
  }
}
