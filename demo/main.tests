import system { FakeStdout }

test "the sample is mended with a small fraction of its bytes" {
  var stdout = FakeStdout.new()
  with Console = edit stdout { show_sample() }
  expect stdout.out.utf8_lossy().ends_with("matched 8692 bytes with 193, in 6 exchanges\n")
}
