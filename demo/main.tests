import system { FakeDisk, FakeEnv, FakeStdout }

test "the sample is mended with a small fraction of its bytes" {
  var stdout = FakeStdout.new()
  with Console = edit stdout { show_sample() }
  expect stdout.out.utf8_lossy().ends_with("matched 8692 bytes with 193, in 6 exchanges\n")
}

test "of two files, the first is the corrected one, and neither is changed" {
  var disk = FakeDisk.new(), stdout = FakeStdout.new()
  disk.files["corrected"] = copy "aġviq".bytes
  disk.files["stale"] = copy "agviq".bytes
  before = copy disk.files
  with Env = FakeEnv { arguments: ["corrected", "stale"] },
      Console = edit stdout,
      Fs, Disk = edit disk {
    expect main() == 0
  }

  expect stdout.out.utf8_lossy().ends_with("matched 6 bytes with 28, in 2 exchanges\n")
  expect disk.files == before
}
