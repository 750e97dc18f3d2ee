// The rules that every change has to pass, whichever route made it. A change that breaks one saves
// nothing.
part of state

pub State is saved_state.Stored {
  fn rules(before: State, after: State, edit tx: Tx) {
    // A new table won't compile until it's listed here.
    State { rides, vehicles, components, moves, lockouts } = after

    nothing_removed = rides.all_changes(before.rides, (_, _, ride) => ride is not none)
      and vehicles.all_changes(before.vehicles, (_, _, vehicle) => vehicle is not none)
      and components.all_changes(before.components, (_, _, component) => component is not none)
    kept_equipment = tx.keeps_rule("equipment is never removed from the records", nothing_removed)
    proved require kept_equipment

    moves_stay = moves.all_changes(before.moves, (_, was, now) => match (was, now) {
      (_, none) => false
      (none, some(made)) => made.by == tx.user_id and access.may(tx, :move)
      (some(open), some(ended)) =>
        open == Move { ..ended, until: open.until } and access.may(tx, :move)
    })

    kept_moves = tx.keeps_rule("only mechanics record moves, which stay on record", moves_stay)
    proved require kept_moves

    only_own_lockouts = lockouts.all_changes(before.lockouts, (_, was, now) => match (was, now) {
      (_, none) => false
      (none, some(placed)) => placed.mechanic == tx.user_id and access.may(tx, :lock_out)
      (some(held), some(removed)) => held.mechanic == tx.user_id
        and held == Lockout { ..removed, removed_at: none }
    })

    kept_lockouts =
      tx.keeps_rule("a lockout is placed and removed only by its own mechanic", only_own_lockouts)
    proved require kept_lockouts
  }
}
