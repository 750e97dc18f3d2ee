// The rules that every change has to pass, whichever route made it. A change that breaks one saves
// nothing.
part of state

pub State is saved_state.Stored {
  fn rules(before: State, after: State, edit tx: Tx) {
    // A new table won't compile until it's listed here.
    State {
      rides,
      requirements,
      vehicles,
      components,
      retirements,
      moves,
      inspections,
      trips,
      lockouts,
    } = after

    nothing_removed = rides.all_changes(before.rides, (_, _, ride) => ride is not none)
      and vehicles.all_changes(before.vehicles, (_, _, vehicle) => vehicle is not none)
      and components.all_changes(before.components, (_, _, component) => component is not none)
    kept_equipment = tx.keeps_rule("equipment is never removed from the records", nothing_removed)
    proved require kept_equipment

    rides_by_role = rides.all_changes(before.rides, (_, _, _) => access.may(tx, :register))
    vehicles_by_role = vehicles.all_changes(before.vehicles, (_, was, _) => {
      access.may(tx, if was is none { :register } else { :move })
    })

    kept_placing = tx.keeps_rule(
      "only supervisors register rides and vehicles, and only mechanics move a vehicle",
      rides_by_role and vehicles_by_role,
    )
    proved require kept_placing

    requirements_stay = requirements.all_changes(before.requirements, (_, was, now) => {
      (none, some(made)) = (was, now) else return false
      made.by == tx.user_id and made.at == tx.now and access.may(tx, :set_requirements)
    })

    kept_requirements =
      tx.keeps_rule("only supervisors record requirements, which stay on record", requirements_stay)
    proved require kept_requirements

    in_force_at_once = requirements.all_changes(before.requirements, ((ride_id, id), _, _) => {
      rides.get(ride_id)?.requirements == id
    })

    only_by_recording = rides.all_changes(before.rides, (ride_id, was, now) => {
      if was?.requirements == now?.requirements { return true }
      id = now?.requirements else return false
      requirements.has((ride_id, id)) and not before.requirements.has((ride_id, id))
    })

    kept_in_force = tx.keeps_rule(
      "the requirements in force are the last ones recorded",
      in_force_at_once and only_by_recording,
    )
    proved require kept_in_force

    components_by_role = components.all_changes(before.components, (_, was, now) => {
      later = now else return true
      earlier = was else return access.may(tx, :register)
      earlier.kind == later.kind
        and (earlier.intervals == later.intervals or access.may(tx, :set_intervals))
    })

    kept_intervals = tx.keeps_rule(
      "only supervisors register a component or change its intervals, and nobody its kind",
      components_by_role,
    )
    proved require kept_intervals

    retirements_stay = retirements.all_changes(before.retirements, (id, was, now) => {
      (none, some(made)) = (was, now) else return false
      components.has(id) and made.by == tx.user_id and made.at == tx.now and access.may(tx, :retire)
    })

    kept_retirements =
      tx.keeps_rule("only supervisors retire a component, which stays on record", retirements_stay)
    proved require kept_retirements

    taken_off_first =
      retirements.all_changes(before.retirements, (id, _, _) => after.vehicle_of(id) is none)
    never_refitted = moves.all_changes(before.moves, (key, was, now) => {
      (none, some(made)) = (was, now) else return true
      made.vehicle is none or not retirements.has(key.0)
    })

    kept_scrap_off =
      tx.keeps_rule("a retired component is never fitted", taken_off_first and never_refitted)
    proved require kept_scrap_off

    never_inspected = inspections.all_changes(before.inspections, (key, was, _) => {
      was is not none or not retirements.has(key.0)
    })

    kept_uninspected = tx.keeps_rule("a retired component gets no new inspection", never_inspected)
    proved require kept_uninspected

    moves_stay = moves.all_changes(before.moves, (_, was, now) => match (was, now) {
      (_, none) => false
      (none, some(made)) => made.by == tx.user_id
        and made.recorded_at == tx.now
        and made.at <= tx.now
        and made.until is none
        and access.may(tx, :move)
      (some(open), some(ended)) =>
        open == Move { ..ended, until: open.until } and access.may(tx, :move)
    })

    kept_moves = tx.keeps_rule("only mechanics record moves, which stay on record", moves_stay)
    proved require kept_moves

    // A component has one new move at most, since `current_of` is a unique index.
    ends_by_move = moves.all_changes(before.moves, (key, was, now) => {
      if was is not none {
        return moves.count_under(key.0) > before.moves.count_under(key.0)
      }

      made = now else return true
      before.moves.all().under(key.0).keys().all(other => {
        moves.get(other) == before.listed_move(other).overridden_from(made.at)
      })
    })

    kept_ends = tx.keeps_rule("a move ends just when a later one takes over", ends_by_move)
    proved require kept_ends

    // So the components that an entry was counted for are those that the moves still show.
    spares_trips = moves.all_changes(before.moves, (_, was, now) => {
      move = now else return true
      vehicle_id = move.vehicle else return true
      changed_from = if was is none { move.at } else { move.until else move.at }
      not after.has_trips_since(vehicle_id, changed_from)
    })

    // A proof doesn't know what an index on disk holds, so this one is only checked.
    tx.guard_rule("no move reaches back into trips that have been counted", spares_trips)

    inspections_stay = inspections.all_changes(
      before.inspections,
      (_, was, now) => match (was, now) {
        (_, none) => false
        (none, some(made)) => made.by == tx.user_id
          and may_be_present(made.at, tx)
          and made.void is none
          and access.may(tx, :inspect)
        (some(made), some(voided)) => made == Inspection { ..voided, void: none }
          and is_made_in(voided.void, tx)
          and access.may(tx, :inspect)
      },
    )
    kept_inspections =
      tx.keeps_rule("only mechanics record inspections, which stay on record", inspections_stay)
    proved require kept_inspections

    takes_effect = inspections.all_changes(before.inspections, ((component_id, id), _, now) => {
      inspection = now else return true
      is_last = components.get(component_id)?.last_inspection?.id == id
      is_last == (inspection.void is none)
    })

    kept_effect =
      tx.keeps_rule("an inspection counts at once, and a voided one doesn't", takes_effect)
    proved require kept_effect

    only_by_inspection = components.all_changes(before.components, (id, was, now) => {
      last = now?.last_inspection else {
        dropped = was?.last_inspection else return true
        return inspections.get((id, dropped.id))?.void is not none
      }

      if was?.last_inspection is some(earlier) and earlier.is_same_as(last) { return true }
      not before.inspections.has((id, last.id))
        and inspections.get((id, last.id)) is some(made)
        and last == LastInspection { id: last.id, outcome: made.outcome, at: made.at }
    })

    kept_standing = tx.keeps_rule(
      "only a new inspection clears a failure or renews a component",
      only_by_inspection,
    )
    proved require kept_standing

    trips_stay = trips.all_changes(before.trips, (_, was, now) => match (was, now) {
      (_, none) => false
      (none, some(logged)) => logged.by == tx.user_id
        and may_be_present(logged.logged_at, tx)
        and logged.span.to <= logged.logged_at
        and logged.void is none
        and access.may(tx, :log_cycles)
      (some(logged), some(voided)) => logged == Trips { ..voided, void: none }
        and is_made_in(voided.void, tx)
        and access.may(tx, :void_cycles)
    })

    kept_trips = tx.keeps_rule("only operators log trips, which stay on record", trips_stay)
    proved require kept_trips

    has_same_trips = trips.all_changes(before.trips, (_, _, _) => false)
    counts_stay = components.all_changes(before.components, (id, was, now) => {
      (some(earlier), some(later)) = (was, now) else return true
      if earlier.cycles != later.cycles { return false }
      last = later.last_inspection else return true
      earlier.last_inspection == last
        or (last.cycles_since == 0 and not before.inspections.has((id, last.id)))
    })

    kept_counts =
      tx.keeps_rule("only trips change a component's counts", counts_stay or not has_same_trips)
    proved require kept_counts

    has_known_makers = trips.all_changes(before.trips, (_, was, now) => {
      (none, some(logged)) = (was, now) else return true
      counting.move_during(after, logged.vehicle, logged.span) is none
        and counting.move_after(after, logged.vehicle, logged.logged_at) is none
    })

    kept_makers =
      tx.keeps_rule("trips are logged only if the moves say who made them", has_known_makers)
    proved require kept_makers

    // Of two entries that are alike, the next rule couldn't tell that both were counted.
    one_entry = trips.all_changes(before.trips, (id, _, _) => {
      trips.all_changes(before.trips, (other_id, _, _) => other_id == id)
    })

    kept_one_entry = tx.keeps_rule("a change logs or voids one entry at most", one_entry)
    proved require kept_one_entry

    counts_follow = trips.all_changes(before.trips, (id, _, now) => {
      entry = now else return true
      is_counted(before, after, id, entry)
    })

    kept_counting = tx.keeps_rule(
      "an entry's trips count once, for just the components that made them",
      counts_follow,
    )
    proved require kept_counting

    // By the rule above, whichever these are gain the trips. An entry from before this rule may
    // have none, and can still be voided.
    reaches_some = trips.all_changes(before.trips, (_, was, now) => {
      (none, some(logged)) = (was, now) else return true
      not counting.fitted_throughout(after, logged).is_empty()
    })

    kept_reach = tx.keeps_rule("a new entry's trips reach at least one component", reaches_some)
    proved require kept_reach

    only_own_lockouts = lockouts.all_changes(before.lockouts, (_, was, now) => match (was, now) {
      (_, none) => false
      (none, some(placed)) =>
        placed.mechanic == tx.user_id and placed.removed_at is none and access.may(tx, :lock_out)
      (some(held), some(removed)) => held.mechanic == tx.user_id
        and held == Lockout { ..removed, removed_at: none }
    })

    kept_lockouts =
      tx.keeps_rule("a lockout is placed and removed only by its own mechanic", only_own_lockouts)
    proved require kept_lockouts

    vehicles_stay = vehicles.all_changes(before.vehicles, (_, was, now) => {
      ride_id = was?.ride else return true
      now?.ride == ride_id or not before.is_locked_out_by_another(ride_id, tx.user_id)
    })

    kept_vehicles =
      tx.keeps_rule("no vehicle leaves a ride that someone else has locked out", vehicles_stay)
    proved require kept_vehicles
  }
}

fn is_made_in(mark: Void?, tx: Tx) -> Bool {
  mark is some(void) and void.by == tx.user_id and void.at == tx.now
}

// Whether the components changed by just this entry, which has been logged or voided.
inline fn is_counted(before: State, after: State, entry_id: Str, entry: Trips) -> Bool {
  fitted = counting.fitted_throughout(after, entry)
  after.components.all_changes(before.components, (id, _, _) => fitted.has(id))
    and fitted.all(id => {
      (some(earlier), some(later)) =
        (before.components.get(id), after.components.get(id)) else return false
      if entry.void is none {
        counting.has_gained(earlier, later, entry)
      } else {
        counting.has_given_back(earlier, later, entry_id, entry)
      }
    })
}

// A move as it has to stand once a later one says where its component has been since `moment`.
pub fn Move.overridden_from(self, moment: Moment) -> Move {
  end = max(@at, moment)
  Move { ..self, until: min(@until else end, end) }
}
