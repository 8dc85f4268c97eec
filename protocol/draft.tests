test "patches are put in order" {
  var draft = Draft.new()
  draft.keep(3, Span { start: 2, end: 5 })
  draft.put(1, "ġ")
  draft.keep(0, Span { start: 0, end: 1 })
  expect draft.finish("agviq", 6) == "aġviq".bytes
}
