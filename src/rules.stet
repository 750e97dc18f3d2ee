// The rules that every change has to pass, whichever route made it. A change that breaks one saves
// nothing. `rules` lists them by subject, and their functions follow in the same order.
part of state

pub State is saved_state.Stored {
  // A `proved require` has to be here, and not in a helper, to be proved of the routes.
  fn rules(before: State, after: State, edit tx: Tx) {
    // A new table won't compile until it's listed here, as a reminder to give it a rule.
    State {
      rides: _,
      requirements: _,
      vehicles: _,
      components: _,
      retirements: _,
      moves: _,
      inspections: _,
      trips: _,
      lockouts: _,
    } = after

    // Rides, vehicles and components
    kept_equipment =
      tx.keeps_rule("equipment is never removed from the records", equipment_stays(before, after))
    proved require kept_equipment

    kept_placing = tx.keeps_rule(
      "only supervisors register rides and vehicles, and only mechanics move a vehicle",
      placed_by_role(before, after, tx),
    )
    proved require kept_placing

    kept_vehicles = tx.keeps_rule(
      "no vehicle leaves a ride that someone else has locked out",
      locked_out_vehicles_stay(before, after, tx),
    )
    proved require kept_vehicles

    kept_intervals = tx.keeps_rule(
      "only supervisors register a component or change its intervals, and nobody its kind",
      components_by_role(before, after, tx),
    )
    proved require kept_intervals

    // Lockouts
    kept_lockouts = tx.keeps_rule(
      "a lockout is placed and removed only by its own mechanic",
      only_own_lockouts(before, after, tx),
    )
    proved require kept_lockouts

    // Requirements
    kept_requirements = tx.keeps_rule(
      "only supervisors record requirements, which stay on record",
      requirements_stay(before, after, tx),
    )
    proved require kept_requirements

    kept_in_force = tx.keeps_rule(
      "the requirements in force are the last ones recorded",
      last_requirements_in_force(before, after),
    )
    proved require kept_in_force

    // Retirements
    kept_retirements = tx.keeps_rule(
      "only supervisors retire a component, which stays on record",
      retirements_stay(before, after, tx),
    )
    proved require kept_retirements

    kept_scrap_off =
      tx.keeps_rule("a retired component is never fitted", retired_never_fitted(before, after))
    proved require kept_scrap_off

    kept_uninspected = tx.keeps_rule(
      "a retired component gets no new inspection",
      retired_never_inspected(before, after),
    )
    proved require kept_uninspected

    // Moves
    kept_moves = tx.keeps_rule(
      "only mechanics record moves, which stay on record",
      moves_stay(before, after, tx),
    )
    proved require kept_moves

    kept_ends = tx.keeps_rule(
      "a move ends just when a later one takes over",
      moves_end_by_move(before, after),
    )
    proved require kept_ends

    // A proof doesn't know what an index on disk holds, so this one is only checked.
    tx.guard_rule(
      "no move reaches back into trips that have been counted",
      moves_spare_trips(before, after),
    )

    // Inspections
    kept_inspections = tx.keeps_rule(
      "only mechanics record inspections, which stay on record",
      inspections_stay(before, after, tx),
    )
    proved require kept_inspections

    kept_effect = tx.keeps_rule(
      "an inspection counts at once, and a voided one doesn't",
      inspections_take_effect(before, after),
    )
    proved require kept_effect

    kept_standing = tx.keeps_rule(
      "only a new inspection clears a failure or renews a component",
      renewed_only_by_inspection(before, after),
    )
    proved require kept_standing

    // Entries of trips
    kept_trips =
      tx.keeps_rule("only operators log trips, which stay on record", trips_stay(before, after, tx))
    proved require kept_trips

    kept_makers = tx.keeps_rule(
      "trips are logged only if the moves say who made them",
      trips_have_known_makers(before, after),
    )
    proved require kept_makers

    kept_reach = tx.keeps_rule(
      "a new entry's trips reach at least one component",
      trips_reach_a_component(before, after),
    )
    proved require kept_reach

    // Counts of cycles
    kept_counts = tx.keeps_rule(
      "only trips change a component's counts",
      counts_change_only_by_trips(before, after),
    )
    proved require kept_counts

    kept_one_entry =
      tx.keeps_rule("a change logs or voids one entry at most", changes_one_entry(before, after))
    proved require kept_one_entry

    kept_counting = tx.keeps_rule(
      "an entry's trips count once, for just the components that made them",
      counts_follow_trips(before, after),
    )
    proved require kept_counting
  }
}

// Rides, vehicles and components

fn equipment_stays(before: State, after: State) -> Bool {
  after.rides.all_changes(before.rides, (_, _, ride) => ride is not none)
    and after.vehicles.all_changes(before.vehicles, (_, _, vehicle) => vehicle is not none)
    and after.components.all_changes(before.components, (_, _, component) => component is not none)
}

fn placed_by_role(before: State, after: State, tx: Tx) -> Bool {
  rides_by_role = after.rides.all_changes(before.rides, (_, _, _) => access.may(tx, :register))
  vehicles_by_role = after.vehicles.all_changes(before.vehicles, (_, was, _) => {
    access.may(tx, if was is none { :register } else { :move })
  })

  rides_by_role and vehicles_by_role
}

fn locked_out_vehicles_stay(before: State, after: State, tx: Tx) -> Bool {
  after.vehicles.all_changes(before.vehicles, (_, was, now) => {
    ride_id = was?.ride else return true
    now?.ride == ride_id or not before.is_locked_out_by_another(ride_id, tx.user_id)
  })
}

fn components_by_role(before: State, after: State, tx: Tx) -> Bool {
  after.components.all_changes(before.components, (_, was, now) => {
    later = now else return true
    earlier = was else return access.may(tx, :register)
    earlier.kind == later.kind
      and (earlier.intervals == later.intervals or access.may(tx, :set_intervals))
  })
}

// Lockouts

fn only_own_lockouts(before: State, after: State, tx: Tx) -> Bool {
  after.lockouts.all_changes(before.lockouts, (_, was, now) => match (was, now) {
    (_, none) => false
    (none, some(placed)) =>
      placed.mechanic == tx.user_id and placed.removed_at is none and access.may(tx, :lock_out)
    (some(held), some(removed)) => held.mechanic == tx.user_id
      and held == Lockout { ..removed, removed_at: none }
  })
}

// Requirements

fn requirements_stay(before: State, after: State, tx: Tx) -> Bool {
  after.requirements.all_changes(before.requirements, (_, was, now) => {
    (none, some(made)) = (was, now) else return false
    made.by == tx.user_id and made.at == tx.now and access.may(tx, :set_requirements)
  })
}

fn last_requirements_in_force(before: State, after: State) -> Bool {
  in_force_at_once = after.requirements.all_changes(before.requirements, ((ride_id, id), _, _) => {
    after.rides.get(ride_id)?.requirements == id
  })

  only_by_recording = after.rides.all_changes(before.rides, (ride_id, was, now) => {
    if was?.requirements == now?.requirements { return true }
    id = now?.requirements else return false
    after.requirements.has((ride_id, id)) and not before.requirements.has((ride_id, id))
  })

  in_force_at_once and only_by_recording
}

// Retirements

fn retirements_stay(before: State, after: State, tx: Tx) -> Bool {
  after.retirements.all_changes(before.retirements, (id, was, now) => {
    (none, some(made)) = (was, now) else return false
    after.components.has(id)
      and made.by == tx.user_id
      and made.at == tx.now
      and access.may(tx, :retire)
  })
}

fn retired_never_fitted(before: State, after: State) -> Bool {
  taken_off_first =
    after.retirements.all_changes(before.retirements, (id, _, _) => after.vehicle_of(id) is none)
  never_refitted = after.moves.all_changes(before.moves, (key, was, now) => {
    (none, some(made)) = (was, now) else return true
    made.vehicle is none or not after.retirements.has(key.0)
  })

  taken_off_first and never_refitted
}

fn retired_never_inspected(before: State, after: State) -> Bool {
  after.inspections.all_changes(before.inspections, (key, was, _) => {
    was is not none or not after.retirements.has(key.0)
  })
}

// Moves

fn moves_stay(before: State, after: State, tx: Tx) -> Bool {
  after.moves.all_changes(before.moves, (_, was, now) => match (was, now) {
    (_, none) => false
    (none, some(made)) => made.by == tx.user_id
      and made.recorded_at == tx.now
      and made.at <= tx.now
      and made.until is none
      and access.may(tx, :move)
    (some(open), some(ended)) =>
      open == Move { ..ended, until: open.until } and access.may(tx, :move)
  })
}

// A component has one new move at most, since `current_of` is a unique index.
fn moves_end_by_move(before: State, after: State) -> Bool {
  after.moves.all_changes(before.moves, (key, was, now) => {
    if was is not none {
      return after.moves.count_under(key.0) > before.moves.count_under(key.0)
    }

    made = now else return true
    before.moves.all().under(key.0).keys().all(other => {
      after.moves.get(other) == before.listed_move(other).overridden_from(made.at)
    })
  })
}

// A move as it has to stand once a later one says where its component has been since `moment`.
pub fn Move.overridden_from(self, moment: Moment) -> Move {
  end = max(@at, moment)
  Move { ..self, until: min(@until else end, end) }
}

// This keeps the components that an entry was counted for the same as those that the moves show.
fn moves_spare_trips(before: State, after: State) -> Bool {
  after.moves.all_changes(before.moves, (_, was, now) => {
    move = now else return true
    vehicle_id = move.vehicle else return true
    changed_from = if was is none { move.at } else { move.until else move.at }
    not after.has_trips_since(vehicle_id, changed_from)
  })
}

// Inspections

fn inspections_stay(before: State, after: State, tx: Tx) -> Bool {
  after.inspections.all_changes(before.inspections, (_, was, now) => match (was, now) {
    (_, none) => false
    (none, some(made)) => made.by == tx.user_id
      and may_be_present(made.at, tx)
      and made.void is none
      and access.may(tx, :inspect)
    (some(made), some(voided)) => made == Inspection { ..voided, void: none }
      and is_made_in(voided.void, tx)
      and access.may(tx, :inspect)
  })
}

fn is_made_in(mark: Void?, tx: Tx) -> Bool {
  mark is some(void) and void.by == tx.user_id and void.at == tx.now
}

fn inspections_take_effect(before: State, after: State) -> Bool {
  after.inspections.all_changes(before.inspections, ((component_id, id), _, now) => {
    inspection = now else return true
    is_last = after.components.get(component_id)?.last_inspection?.id == id
    is_last == (inspection.void is none)
  })
}

fn renewed_only_by_inspection(before: State, after: State) -> Bool {
  after.components.all_changes(before.components, (id, was, now) => {
    last = now?.last_inspection else {
      dropped = was?.last_inspection else return true
      return after.inspections.get((id, dropped.id))?.void is not none
    }

    if was?.last_inspection is some(earlier) and earlier.is_same_as(last) { return true }
    not before.inspections.has((id, last.id))
      and after.inspections.get((id, last.id)) is some(made)
      and last == LastInspection { id: last.id, outcome: made.outcome, at: made.at }
  })
}

// Entries of trips

fn trips_stay(before: State, after: State, tx: Tx) -> Bool {
  after.trips.all_changes(before.trips, (_, was, now) => match (was, now) {
    (_, none) => false
    (none, some(logged)) => logged.by == tx.user_id
      and may_be_present(logged.logged_at, tx)
      and logged.span.to <= logged.logged_at
      and logged.void is none
      and access.may(tx, :log_cycles)
    (some(logged), some(voided)) => logged == Trips { ..voided, void: none }
      and is_made_in(voided.void, tx)
      and access.may(tx, :void_cycles)
  })
}

fn trips_have_known_makers(before: State, after: State) -> Bool {
  after.trips.all_changes(before.trips, (_, was, now) => {
    (none, some(logged)) = (was, now) else return true
    counting.move_during(after, logged.vehicle, logged.span) is none
      and future_moves.move_after(after, logged.vehicle, logged.logged_at) is none
  })
}

// By `counts_follow_trips`, the components that were fitted gain the trips. An entry from before
// this rule may have none, and can still be voided.
fn trips_reach_a_component(before: State, after: State) -> Bool {
  after.trips.all_changes(before.trips, (_, was, now) => {
    (none, some(logged)) = (was, now) else return true
    not counting.fitted_throughout(after, logged).is_empty()
  })
}

// Counts of cycles

fn counts_change_only_by_trips(before: State, after: State) -> Bool {
  counts_stay = after.components.all_changes(before.components, (id, was, now) => {
    (some(earlier), some(later)) = (was, now) else return true
    if earlier.cycles != later.cycles { return false }
    last = later.last_inspection else return true
    earlier.last_inspection == last
      or (last.cycles_since == 0 and not before.inspections.has((id, last.id)))
  })

  counts_stay or not has_same_trips(before, after)
}

// `all_changes` tests only the rows that changed, so a test that every row fails is passed just if
// none did. Comparing the two tables would read them whole.
fn has_same_trips(before: State, after: State) -> Bool {
  after.trips.all_changes(before.trips, (_, _, _) => false)
}

// Of two entries that are alike, `counts_follow_trips` couldn't tell that both were counted.
fn changes_one_entry(before: State, after: State) -> Bool {
  after.trips.all_changes(before.trips, (id, _, _) => {
    after.trips.all_changes(before.trips, (other_id, _, _) => other_id == id)
  })
}

fn counts_follow_trips(before: State, after: State) -> Bool {
  after.trips.all_changes(before.trips, (id, _, now) => {
    entry = now else return true
    is_counted(before, after, id, entry)
  })
}

// Whether the components changed by just this entry, which has been logged or voided.
fn is_counted(before: State, after: State, entry_id: Str, entry: Trips) -> Bool {
  fitted = counting.fitted_throughout(after, entry)
  after.components.all_changes(before.components, (id, _, _) => fitted.has(id))
    and fitted.all(id => {
      (some(earlier), some(later)) =
        (before.components.get(id), after.components.get(id)) else return false
      if entry.void is none {
        counting.has_gained(earlier, later, entry)
      } else {
        counting.has_given_back(earlier, later, entry_id, entry)
      }
    })
}
