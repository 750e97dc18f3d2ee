// The present, and times that callers give.
import error
import server/saved_state { Tx }

// After the clock is set back by up to this much, `tx.now` stands still until it has caught up.
const longest_standstill = 1m

// What the clock reads during a change. A clearance goes by the clock, so a write has to decide by
// this and not by `tx.now`, or a small step back would have rules of its own.
pub fn present(tx: Tx) -> Moment {
  claim may_be_present(result, tx)

  // Any other reading means that the clock has moved on, or been set, since the change began.
  clock = in_whole_ms(Clock.now())
  if may_be_present(clock, tx) { clock } else { tx.now }
}

// Whether the clock may have read `moment` as the change began.
pub fn may_be_present(moment: Moment, tx: Tx) -> Bool {
  0s <= tx.now - moment <= longest_standstill
}

// Returns `given`, or `now` if it's none. A change's own time is in whole milliseconds, so this
// drops anything finer, which could put a caller's "now" ahead of the server's.
pub fn past_time(given: Moment?, now: Moment) -> Moment {
  time = in_whole_ms(given else now)
  if time > now {
    fail error.bad_request("{time} is in the future", code: "in_future")
  }

  time
}

fn in_whole_ms(moment: Moment) -> Moment { Moment.from_ms(moment.ms()) }
