// Saving what closes a ride when the store is nearly full.
import error
import server/http { Response }
import ./state { Remark }

const most_bytes_when_full = 200

// `allow_when_full` only lets a small change through. If `save` is refused for lack of room, this
// tries it again with just the start of `text`, since closing the ride matters more than the rest.
pub fn save_shorter_if_needed(
  text: Remark,
  save: fn(Remark) -> Response fails error.Error,
) -> Response {
  save(text) catch e {
    if e.status != 507 or not e.had_no_effect() or text.size <= most_bytes_when_full { fail e }
    save("{text.first_bytes(most_bytes_when_full)}…")
  }
}
