// Why a sync goes on exactly as it would have, after a refused message or well short of a limit.

part of receiver

// Whether two receivers differ only in how many bytes they've refused.
spec fn Receiver.is_like(self, other: Receiver) -> Bool {
  identical(self, Receiver { ..other, traffic: @traffic })
    and @traffic.accepted() == other.traffic.accepted()
    and @traffic
      == Traffic { ..other.traffic, from_sender: @traffic.from_sender, refused: @traffic.refused }
}

type Response = reply(List<u8>) | failure(Problem)

fn Receiver.respond(edit self, message: [u8]) -> Response {
  reply = @receive(message) catch problem { return :failure(problem) }
  :reply(reply)
}

// Two such receivers give any message the same reply or the same failure, and are still alike
// afterward. Nothing calls this. It's a function because a claim can't make a call that edits.
pub fn reply_alike(edit one: Receiver, edit other: Receiver, message: [u8]) -> Bool {
  proved require one.is_like(other)
  claim result and one.is_like(other)

  one.respond(message) == other.respond(message)
}

// Whether two receivers differ only in that this one has a limit on exchanges.
spec fn Receiver.is_limited_copy_of(self, free: Receiver) -> Bool {
  free.options == Options { ..@options, max_exchanges: no_limit }
    and @text == free.text
    and @traffic == free.traffic
    and @version == free.version
    and identical(@stage, free.stage)
}

// Two such receivers also respond alike, and stay alike, while more than two exchanges are left, or
// if the sync ends with two left.
pub fn reply_alike_short_of_limit(
  edit limited: Receiver,
  edit free: Receiver,
  message: [u8],
) -> Bool {
  proved require limited.is_limited_copy_of(free)
  claim if limited.options.max_exchanges - free.traffic.exchanges
      >= (if free.stage is :done(_) | :failed { 2 } else { 3 }) {
    result and limited.is_limited_copy_of(free)
  }

  limited.respond(message) == free.respond(message)
}
