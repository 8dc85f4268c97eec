import codec

test "a greeting, worked by hand" {
  // The SHA-256 of "abc" is from FIPS 180, and its XXH64 is 0x44bc2cf5ad770999.
  expect codec.hex(Greeting.of("abc").encode()) == "01ba7816bf8f01cfea414140de5dae2223bc4403"
}

test "a greeting reads back" (text: List<u8>, version: Version) {
  expect Greeting.decode(Greeting.of(text, version).encode()) == Greeting.of(text, version)
}

test "a greeting is refused if it's cut short, too long, too large or of another version" {
  message = Greeting.of("Iñupiaq".repeat(100), each(1, 2)).encode()
  for size in 0..message.size { expect Greeting.decode(message[..size]) fails :malformed }
  expect Greeting.decode(message + [0]) fails :malformed
  for theirs in [u8(0), 3, 255] {
    expect Greeting.decode(concat([[theirs], message[1..]])) fails :unknown_version(theirs)
  }

  huge = Greeting { ..Greeting.of(""), size: max_text_size + 1 }
  expect Greeting.decode(huge.encode()) fails :malformed
}
