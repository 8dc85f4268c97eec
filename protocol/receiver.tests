import ../tests/carrier { carry }

test "refused bytes stop at the ceiling, and accepted ones are still counted" {
  ceiling = 1 << 55
  var sender = Sender.new(copy "aġviq".bytes), receiver = Receiver.new([])
  receiver.traffic = Traffic { from_sender: ceiling - 10, refused: ceiling - 10 }
  _ = carry(sender.first_message(), edit sender, message => {
    expect receiver.receive([1; 1000]) fails :malformed
    expect receiver.traffic.refused == ceiling
    receiver.receive(message)
  })

  expect receiver.text == "aġviq".bytes
  expect receiver.traffic
    == Traffic { from_sender: ceiling + 20 + 6, refused: ceiling, from_receiver: 2, exchanges: 2 }
}
