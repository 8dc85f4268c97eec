// Refused bytes stop being counted here, at 32 PiB. That's half of what a Size holds, so however
// many arrive, `from_sender` still has room for all the bytes that are accepted.
pub const max_refused = 1 << 55

// What has crossed the link, counting only the bytes of the messages themselves.
pub data Traffic {
  from_sender: Size = 0,

  // How many of the bytes in `from_sender` were in messages that the receiver failed on.
  refused: Size = 0,
  from_receiver: Size = 0,

  // An exchange is a message from the sender and the receiver's reply, so one round trip.
  exchanges: Size = 0,

  // How many drafts failed the whole-text checksum, and were mended again.
  restarts: Size = 0,
}

pub fn Traffic.total(self) -> Int { @from_sender + @from_receiver }

// The bytes from the sender that weren't refused.
internal spec fn Traffic.accepted(self) -> Int { @from_sender - @refused }
