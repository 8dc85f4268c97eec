// Brings a distant copy of a text up to date, with little traffic and no shared history.
//
// A Sender and a Receiver take turns to make messages, which the caller carries between them.

pub module

// This covers all of protocol/, and the libraries that it calls.
must not panic

import ./protocol/limit
import ./protocol/receiver
import ./protocol/sender
import ./protocol/slips
import ./protocol/traffic
import ./protocol/vt
import ./protocol/wire

pub type Sender = sender.Sender
pub type Receiver = receiver.Receiver
pub type Options = receiver.Options
pub type ExchangeLimit = limit.ExchangeLimit
pub type Traffic = traffic.Traffic
pub type Problem = wire.Problem
pub type Version = wire.Version

// The default for `max_exchanges`.
pub const no_limit: ExchangeLimit = limit.no_limit

pub data Outcome { text: List<u8>, traffic: Traffic }

// Runs both ends in one process, and returns the receiver's new text and the traffic it took.
pub fn sync(
  corrected: [u8],
  stale: [u8],
  options: Options = Options {},
  version: Version = 1,
) -> Outcome fails Problem {
  // Any two texts finish. Nothing is lost between the ends here, so it never fails.
  claim terminates
  claim succeeds
    and wire.checksum_of(result.text) == wire.checksum_of(corrected)
    and result.text.size == corrected.size
    and result.traffic.refused == 0
  claim if corrected == stale {
    succeeds and result.text == stale and result.traffic.exchanges == 1
  }

  // It takes no more exchanges than the caller allows.
  claim succeeds and result.traffic.exchanges <= options.max_exchanges

  // One dropped or extra byte is mended in two exchanges, unless the text is very short. In version
  // 2, so is any one slip, if it fools neither the 88-bit residue nor the checksum.
  spec is_one_byte = vt.is_one_byte_off(stale, corrected)
  spec is_one_slip = slips.is_singled_out(stale, corrected, 88)
    and wire.checksum_of(stale) != wire.checksum_of(corrected)
  spec is_quick = (is_one_byte and corrected.size >= shortest_for_byte(options))
    or (version == 2 and is_one_slip and corrected.size >= shortest_for_slip(options))
  claim if is_quick {
    succeeds
      and result.text == corrected
      and result.traffic.exchanges == 2
      and (result.traffic.total() <= 48 or corrected.size > 1 << 32)
  }

  claim if options == Options {}
      and version == 2
      and is_one_slip
      and 56 <= corrected.size <= 1 << 32 {
    succeeds
      and result.text == corrected
      and result.traffic.exchanges == 2
      and result.traffic.total() <= 48
  }

  // Each of up to three attempts costs at most a quarter more than the text, and 100 bytes.
  claim succeeds and result.traffic.restarts <= 2
  claim succeeds
    and result.traffic.total()
      <= (result.traffic.restarts + 1) * (corrected.size + corrected.size / 4 + 100)

  var near = Sender.new(copy corrected, version), far = Receiver.new(copy stale, options)
  var message = near.first_message()
  loop {
    invariant near.corrected() == corrected
      and near.version == version
      and far.awaits(message, near)
    invariant far.traffic.refused == 0
    invariant if is_quick { far.needs_one_repair(near) }
    invariant if corrected == stale {
      far.wanted() is none and far.text == stale and far.traffic.exchanges == 0
    }

    decreases receiver.traffic_limit(corrected.size, 2) - far.traffic.total()

    message = near.receive(far.receive(message)) else break
  }

  Outcome { text: far.text, traffic: far.traffic }
}

// The shortest texts that one repair is sure to mend. `is_worth_repairing`, in protocol/plan.stet,
// derives the 10 and the 24. They're written out here so that tuning a plan can't move the promise.
spec fn shortest_for_byte(options: Options) -> Int { options.round_trip_cost / 2 + 10 }

spec fn shortest_for_slip(options: Options) -> Int { options.round_trip_cost / 2 + 24 }

claim shortest_for_byte(Options {}) == 42 and shortest_for_slip(Options {}) == 56
