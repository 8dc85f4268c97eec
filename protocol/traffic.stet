// What has crossed the link, counting only the bytes of the messages themselves.
pub data Traffic {
  from_sender: Size = 0,
  from_receiver: Size = 0,

  // An exchange is a message from the sender and the receiver's reply, so one round trip.
  exchanges: Size = 0,

  // How many drafts failed the whole-text checksum, and were mended again.
  restarts: Size = 0,
}

pub fn Traffic.total(self) -> Int { @from_sender + @from_receiver }
