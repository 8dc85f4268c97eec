// The end whose text is out of date. This is the only module that can replace that text.

part proofs/receiver

import ./check { last_attempt }
import ./limit { ExchangeLimit, Room, no_limit, room_after }
import ./mending { Mending, is_mended_at_once, max_overdraft }
import ./questions { Reply }
import ./sender { Sender }
import ./traffic { Traffic, max_refused }
import ./wire { Checksum, Greeting, Problem, Version, announces, checksum_of, max_greeting_size }

type Stage = waiting | mending(Checksum, Mending) | done(Checksum) | failed

pub data Options {
  // What one round trip is worth, in bytes. A higher cost gives fewer exchanges and more traffic.
  // The default is about the size of two packets' headers.
  round_trip_cost: u32 = 64,

  // The most exchanges that a sync may take. As it comes near, the pieces that are still open are
  // sent outright, whatever that costs.
  max_exchanges: ExchangeLimit = no_limit,
}

pub type Receiver {
  // The text that the receiver began with, until it's done, and then the sender's.
  pub readonly text: List<u8>,
  pub readonly traffic: Traffic = Traffic {},

  // The version of the first message that was accepted, or none if there hasn't been one.
  pub readonly version: Version? = none,
  options: Options,
  stage: Stage = :waiting,
}
  claim if @stage is :done(wanted) { checksum_of(@text) == wanted }

  // Each round's questions are weighed against the cost of a round trip that the caller chose.
  claim if @stage is :mending(_, mending) { mending.round_trip_cost == @options.round_trip_cost }

  // Whatever messages arrive, there are no more exchanges than the caller allows, and the questions
  // that are waiting leave time to finish.
  claim @traffic.exchanges <= @options.max_exchanges
  claim if @stage is :mending(_, mending) {
    mending.can_end_within(room_after(@traffic.exchanges, @options.max_exchanges))
  }

  claim (@version is none) == (@stage is :waiting)
  claim if @stage is :mending(_, mending) { @version == mending.round.version }

  claim @traffic.refused <= min(@traffic.from_sender, max_refused)

  // Whatever messages arrive, the traffic that isn't refused stays within its limit for the size
  // that was announced.
  claim @traffic.restarts <= last_attempt and @traffic.exchanges <= @traffic.from_receiver
  claim match @stage {
    :waiting => @traffic == Traffic { from_sender: @traffic.refused, refused: @traffic.refused }
    :mending(_, mending) => mending.is_sound(@text.size)
      and mending.held() <= @text.size + @traffic.accepted()
      and mending.round.attempt == @traffic.restarts
      and @traffic.total() - @traffic.refused + mending.budget + max_overdraft
        < traffic_limit(mending.size, @traffic.restarts)
    :done(_) => @traffic.total() - @traffic.refused <= traffic_limit(@text.size, @traffic.restarts)
    :failed => true
  }

// Each attempt may cost a quarter more than the text, and 100 bytes.
pub spec fn traffic_limit(size: Int, restarts: Int) -> Int {
  attempt_limit = size + size / 4 + 100
  attempt_limit
    + (if restarts > 0 { attempt_limit } else { 0 })
    + (if restarts > 1 { attempt_limit } else { 0 })
}

// The checksum from the sender's greeting, unless there's been none or the sync has failed.
pub spec fn Receiver.wanted(self) -> Checksum? {
  match @stage {
    :mending(wanted, _) | :done(wanted) => wanted
    :waiting | :failed => none
  }
}

// Whether the two ends are in step, and this message is on its way from the sender.
pub spec fn Receiver.awaits(self, message: [u8], sender: Sender) -> Bool {
  match @stage {
    :waiting => sender.has_greeted(message)
    :mending(_, mending) =>
      @is_after(sender.corrected()) and sender.has_answered(mending.round, message)
    :done(_) | :failed => false
  }
}

// Whether they're in step, and this reply is on its way back.
pub spec fn Receiver.has_replied(self, reply: [u8], sender: Sender) -> Bool {
  @is_after(sender.corrected())
    and if @stage is :mending(_, mending) {
      sender.is_asked(mending.round, reply)
    } else {
      sender.is_told_done(reply)
    }
}

// Whether one repair will bring the text up to date, with nothing but the greeting before it.
pub spec fn Receiver.needs_one_repair(self, sender: Sender) -> Bool {
  corrected = sender.corrected()
  bytes = @traffic.total() - @traffic.refused
  match @stage {
    :waiting => is_mended_at_once(@text, corrected, sender.version, @options.round_trip_cost)
      and (@text.size != corrected.size or checksum_of(@text) != checksum_of(corrected))
    :mending(_, mending) => @traffic.exchanges == 1
      and bytes <= max_greeting_size + 2
      and mending.is_one_repair_from(@text, corrected)
    :done(_) =>
      @traffic.exchanges == 2 and @text == corrected and (bytes <= 48 or corrected.size > 1 << 32)
    :failed => false
  }
}

// Whether the greeting gave this text's checksum and size.
spec fn Receiver.is_after(self, corrected: [u8]) -> Bool {
  @wanted() == checksum_of(corrected)
    and corrected.size == if @stage is :mending(_, mending) { mending.size } else { @text.size }
}

pub fn Receiver.new(take text: List<u8>, options: Options = Options {}) -> Receiver {
  claim result.options == options

  Receiver { text, options }
}

// Whether the text is known to match the sender's.
pub fn Receiver.is_done(self) -> Bool { @stage is :done(_) }

// Returns the reply to send back, which has to be sent even when the receiver is done. After
// :checksum_mismatch the sync is over. After :malformed or :unknown_version it can go on, and only
// the traffic has changed.
pub fn Receiver.receive(edit self, message: [u8]) -> List<u8> fails Problem {
  claim terminates
  claim @options == old @options

  // The text is only ever replaced by one with the checksum that the greeting gave.
  claim @text == old @text
    or (succeeds and @is_done() and checksum_of(@text) == (old self).wanted())
  claim if old @stage is :waiting and succeeds {
    @wanted() is some(wanted) and wanted[..] == message[1..17]
  }

  claim old @stage is :waiting or @stage is :failed or @wanted() == (old self).wanted()
  claim (@stage is :waiting) == (old @stage is :waiting and fails)

  // The first message that's accepted sets the version, and nothing changes it afterward.
  claim if old @version is none and succeeds {
    @version is some(version) and version == message[0]
  } else {
    @version == old @version
  }

  claim (fails :unknown_version(_))
    == (old @version is none and message.size > 0 and message[0] is not 1 | 2)

  // Apart from the traffic, a refused message changes nothing, and a mismatch only ends the sync.
  claim if fails :checksum_mismatch {
    identical(self, Receiver { ..old self, traffic: @traffic, stage: :failed })
  } else if fails {
    @is_like(old self)
  }

  // Once the sync is over, every call fails, and so by the claim above it stays over.
  spec was_over = old @stage is :done(_) | :failed
  claim (fails :already_over) == was_over

  // A greeting for the text that's already here finishes the sync.
  claim if old @stage is :waiting and announces(message, checksum_of(old @text), old @text.size) {
    succeeds and @is_done() and @text == old @text
  }

  // Until the sync is over, every byte that arrives is counted, however the call ends. The ceiling
  // is the one that README.md gives.
  spec ceiling = 1 << 55
  claim if was_over {
    @traffic == old @traffic
  } else if succeeds or old @traffic.refused + message.size <= ceiling {
    @traffic.from_sender == old @traffic.from_sender + message.size
  }

  // A message is either part of an exchange or refused.
  claim if succeeds {
    @traffic.refused == old @traffic.refused
      and @traffic.from_receiver == old @traffic.from_receiver + result.size
      and @traffic.exchanges == old @traffic.exchanges + 1
  } else if not was_over {
    @traffic.refused == min(old @traffic.refused + message.size, ceiling)
      and @traffic.accepted() == (old @traffic).accepted()
      and @traffic.from_receiver == old @traffic.from_receiver
      and @traffic.exchanges == old @traffic.exchanges
      and @traffic.restarts == old @traffic.restarts
  }

  // Over a sound link, it accepts each of the sender's messages, and the two stay in step.
  claim every sender: Sender {
    if (old self).awaits(message, sender) { succeeds and @has_replied(result, sender) }
  }

  claim every sender: Sender {
    if (old self).awaits(message, sender) and (old self).needs_one_repair(sender) {
      @needs_one_repair(sender)
    }
  }

  claim if succeeds { result.size > 0 }

  // The text grows by no more than the bytes that were accepted, whatever size was announced.
  claim @text.size <= old @text.size + @traffic.accepted()

  (if @stage is :waiting { @greet(message) } else { @mend(message) }) catch problem {
    if problem is not :already_over { count_refused(edit @traffic, message) }
    fail problem
  }
}

fn Receiver.greet(edit self, message: [u8]) -> List<u8> fails Problem {
  require @stage is :waiting

  room = @room()
  greeting = Greeting.decode(message)
  @version = greeting.version
  if @text.size == greeting.size and checksum_of(@text) == greeting.checksum {
    @stage = :done(greeting.checksum)
    return counted(edit @traffic, message, Reply.done.encode([]))
  }

  (mending, reply) = Mending.begin(greeting, @text.size, @options.round_trip_cost, room)
  @stage = :mending(greeting.checksum, mending)
  counted(edit @traffic, message, reply)
}

fn Receiver.mend(edit self, message: [u8]) -> List<u8> fails Problem {
  room = @room()
  if edit @stage is :mending(wanted, mending) {
    draft = match mending.advance(@text, message, room) {
      :ask(reply) => return counted(edit @traffic, message, reply)
      :drafted(draft) => draft
    }

    if checksum_of(draft) == wanted {
      @text = draft
      @stage = :done(wanted)
      return counted(edit @traffic, message, Reply.done.encode([]))
    }

    if mending.restart(draft, room) is some(reply) {
      @traffic.restarts += 1
      return counted(edit @traffic, message, reply)
    }

    @stage = :failed
    fail :checksum_mismatch
  }

  fail :already_over
}

// The room that the next reply leaves.
fn Receiver.room(self) -> Room { room_after(@traffic.exchanges + 1, @options.max_exchanges) }

// Adds an exchange to the traffic, and returns its reply.
inline fn counted(edit traffic: Traffic, message: [u8], take reply: List<u8>) -> List<u8> {
  traffic.from_sender += message.size
  traffic.from_receiver += reply.size
  traffic.exchanges += 1
  reply
}

// Adds a message that got no reply to the traffic. At the ceiling both counts stop together, so
// that their difference is still the bytes that were accepted.
inline fn count_refused(edit traffic: Traffic, message: [u8]) {
  size = min(message.size, max_refused - traffic.refused)
  traffic.from_sender += size
  traffic.refused += size
}
