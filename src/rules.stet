// The rules that every change has to pass, whichever route made it. A change that breaks one saves
// nothing.
import server/saved_state { Tx }
import ./state { State }

pub inline fn enforce(before: State, after: State, edit tx: Tx) {
  State { rides } = after  // A new table won't compile until it's listed here.

  nothing_removed = rides.all_changes(before.rides, (_, _, ride) => ride is not none)
  kept_equipment = tx.keeps_rule("equipment is never removed from the records", nothing_removed)
  proved require kept_equipment
}
