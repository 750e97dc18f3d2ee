// The stored data. Each change is synced to disk before its response is sent.
part rules

import error
import server/saved_state { Tx }
import server/store
import ./access

// The park's own name for a ride, a vehicle or a component. It has no capitals, so that one serial
// number can't be registered a second time in another spelling.
pub type Tag = Text
  where is_tag(it), "must be 1 to 64 lower-case letters, digits, hyphens or underscores"

fn is_tag(text: Str) -> Bool {
  1 <= text.size <= 64 and text.bytes.all(byte => byte is 'a'..='z' | '0'..='9' | '-' | '_')
}

pub type Name = Text
  where not it.is_blank() and it.char_count() <= 200, "must be 1 to 200 characters"

pub type Remark = Text
  where not it.is_blank() and it.char_count() <= 2_000, "must be 1 to 2,000 characters"

pub data Ride { name: Name }

// A lockout keeps its ride closed until it has a `removed_at`.
pub data Lockout { mechanic: Text, reason: Remark, placed_at: Moment, removed_at: Moment? = none }

pub type State {
  pub rides: store.Table<Text, Ride> = store.Table(),
  pub lockouts: store.Table<(Text, Text), Lockout> = store.Table(),  // by ride and id
}

pub State is store.Tables

pub const database = saved_state.Database<State>.new()

pub fn State.ride(self, id: Str) -> Ride {
  @rides.get(id) else fail error.not_found("there's no such ride")
}
