// Saving what closes a ride when the store is nearly full. `allow_when_full` only lets a small
// change through, and closing the ride matters more than all that would be saved along with it.
import error
import server/http { Response }
import server/saved_state { Tx }
import ./state { Remark }

const most_bytes_when_full = 200

// How much a write saves. The store keeps a reply to answer a repeat of its request, and without
// one it answers 409 already_done.
pub type Extent = whole | text_cut | text_cut_and_no_reply

pub fn Extent.text(self, text: Remark) -> Remark {
  if self is :whole or text.size <= most_bytes_when_full { return text }
  "{text.first_bytes(most_bytes_when_full)}…"
}

pub fn Extent.allow_when_full(self, edit tx: Tx) {
  tx.allow_when_full()
  if self is :text_cut_and_no_reply { tx.mark_response_secret() }
}

// Calls `save` with a smaller extent each time that it's refused for lack of room.
pub fn save_less_if_needed(save: fn(Extent) -> Response fails error.Error) -> Response {
  for extent in [Extent.whole, Extent.text_cut] {
    return save(extent) catch e {
      if e.status != 507 or not e.had_no_effect() { fail e }
      continue
    }
  }

  save(:text_cut_and_no_reply)
}
