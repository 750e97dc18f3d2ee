// The stored data. Each change is synced to disk before its response is sent.
import server/saved_state { Tx }
import server/store
import ./rules

// The park's own name for a ride, a vehicle or a component. It has no capitals, so that one serial
// number can't be registered a second time in another spelling.
pub type Tag = Text
  where is_tag(it), "must be 1 to 64 lower-case letters, digits, hyphens or underscores"

fn is_tag(text: Str) -> Bool {
  1 <= text.size <= 64 and text.bytes.all(byte => byte is 'a'..='z' | '0'..='9' | '-' | '_')
}

pub type Name = Text
  where not it.is_blank() and it.char_count() <= 200, "must be 1 to 200 characters"

pub data Ride { name: Name }

pub type State { pub rides: store.Table<Text, Ride> = store.Table() }
pub State is store.Tables

pub State is saved_state.Stored {
  fn rules(before: State, after: State, edit tx: Tx) { rules.enforce(before, after, edit tx) }
}

pub const database = saved_state.Database<State>.new()
