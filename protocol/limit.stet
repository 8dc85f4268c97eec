// The receiver's limit on exchanges. The sender knows nothing of it.
//
// Any draft that rests on a short check may fail the whole-text checksum, and only the whole text
// is sure to pass. So the last exchange is kept for that, and the draft is due in the one before.

// The least is one exchange for the greeting, one for a draft, and one for the whole text.
pub type ExchangeLimit = Int where it >= 3

// No sync could reach this. It's a number, and not none, because `ExchangeLimit.of` returns none
// for a limit that's too low.
pub const no_limit: ExchangeLimit = Int.max_value()

// How many exchanges may still follow a reply. Three or more are as good as no limit.
pub type Room = ample | two_more | one_more | no_more

// The room that there was one exchange earlier.
pub spec fn Room.earlier(self) -> Room {
  match self {
    :ample | :two_more => :ample
    :one_more => :two_more
    :no_more => :one_more
  }
}

pub fn room_after(exchanges: Int, max_exchanges: ExchangeLimit) -> Room {
  require exchanges >= 0

  match max_exchanges - exchanges {
    ..=0 => :no_more
    1 => :one_more
    2 => :two_more
    else => :ample
  }
}
