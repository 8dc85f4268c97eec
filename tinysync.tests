const story = "Aġviq tikitchuq Utqiaġviŋmun. Siḷa alappaaq. Aŋun sikł̣aqaqtuq. Akłaq niġiruq.\n"

test "any text becomes any other" (corrected: List<u8>, stale: List<u8>) {
  expect sync(corrected, stale).text == corrected
}

test "identical texts finish in one exchange" {
  text = each("", story, story.repeat(1000))
  outcome = sync(text, text)
  expect outcome.text == text.bytes
  expect outcome.traffic.exchanges == 1 and outcome.traffic.total() <= 24
}

test "the traffic is what crossed the link, and the text changes only at the end" {
  corrected = story.repeat(20)
  stale = corrected.replace("ḷ", "l")
  var near = Sender.new(copy corrected.bytes), far = Receiver.new(copy stale.bytes)
  var message = near.first_message(), seen = Traffic {}
  loop {
    expect far.text == stale.bytes and not far.is_done()
    reply = far.receive(message)
    seen.from_sender += message.size
    seen.from_receiver += reply.size
    seen.exchanges += 1
    message = near.receive(reply) else break
  }

  expect far.text == corrected.bytes and far.is_done()
  expect far.traffic == seen and sync(corrected, stale).traffic == seen
  expect far.receive(message) fails :already_over
  expect near.receive([0]) fails :already_over
}

test "a text that never matches its checksum is never adopted" {
  stale = story.replace("ġ", "g")
  var near = Sender.new(copy story.bytes), far = Receiver.new(copy stale.bytes)
  var message = near.first_message()
  message[1] ^= 1
  expect run_from(message, edit near, edit far) fails :checksum_mismatch
  expect far.text == stale.bytes and not far.is_done()
  expect far.receive(message) fails :already_over
}

fn run_from(first: [u8], edit near: Sender, edit far: Receiver) {
  var message = copy first
  loop { message = near.receive(far.receive(message)) else break }
}
