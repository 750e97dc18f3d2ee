// Times that callers give.
import error

// Returns `given`, or `now` if it's none. A change's own time is in whole milliseconds, so this
// drops anything finer, which could put a caller's "now" ahead of the server's.
pub fn past_time(given: Moment?, now: Moment) -> Moment {
  time = Moment.from_ms((given else now).ms())
  if time > now {
    fail error.bad_request("{time} is in the future", code: "in_future")
  }

  time
}
