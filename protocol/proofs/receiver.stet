// Why a sync goes on after a refused message exactly as it would have.

part of receiver

// Whether two receivers differ only in how many bytes they've refused.
spec fn Receiver.is_like(self, other: Receiver) -> Bool {
  identical(self, Receiver { ..other, traffic: @traffic })
    and @traffic.accepted() == other.traffic.accepted()
    and @traffic
      == Traffic { ..other.traffic, from_sender: @traffic.from_sender, refused: @traffic.refused }
}

type Response = reply(List<u8>) | failure(Problem)

fn Receiver.respond(edit self, message: [u8]) -> Response {
  reply = @receive(message) catch problem { return :failure(problem) }
  :reply(reply)
}

// Two such receivers give any message the same reply or the same failure, and are still alike
// afterward. Nothing calls this. It's a function because a claim can't make a call that edits.
pub fn reply_alike(edit one: Receiver, edit other: Receiver, message: [u8]) -> Bool {
  proved require one.is_like(other)
  claim result and one.is_like(other)

  one.respond(message) == other.respond(message)
}
