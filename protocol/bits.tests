test "bits, worked by hand" {
  var out = Writer.new([9])
  out.put_unary(2)
  out.put(0x1_0000_0003, 33)
  message = out.finish()
  expect message == [9, 0b11_100, 0, 0, 0, 0b1000]

  var input = Reader.new(message, 1)
  expect input.read_unary(3) == 2
  expect input.read(33) == 0x1_0000_0003
  expect input.finish() succeeds
}

test "a field that's cut short, too many zeros, and anything left but padding are refused" {
  var short = Reader.new([0b1000], 0)
  expect short.read(9) fails :malformed
  expect short.read_unary(3) fails :malformed
  expect short.finish() fails :malformed
  expect Reader.new([0], 0).finish() fails :malformed
}
