// Which components gain the cycles of logged trips. That goes by when the trips were made, and not
// by when they were logged, so an entry that comes in after a swap still reaches the right ones.
import ./faults { Fault, has_fault, is_fit_to_run }
import ./state { Component, LastInspection, Move, Span, State, Trips }

// Returns the time of a move onto or off the vehicle in the middle of `span`. Nothing then says how
// many of the trips that component made.
pub fn move_during(state: State, vehicle_id: Str, span: Span) -> Moment? {
  claim (result is none) == every key: (Text, Text) {
    if state.moves.row(key) is some(move) and move.vehicle == vehicle_id { not divides(move, span) }
  }

  for key in state.moves_not_ended_by(vehicle_id, span.from) {
    move = state.listed_move(key)
    if not move.lasts_past(span.from) { continue }  // It was overridden altogether.
    if span.from < move.at < span.to { return move.at }
    if move.until is some(until) and until < span.to { return until }
  }

  none
}

pub fn add_cycles(edit state: State, trips: Trips) {
  claim every id: Text {
    if (old state).components.row(id) is some(before) {
      state.components.row(id) is some(after)
        and if was_fitted(old state, id, trips) {
          has_gained(before, after, trips)
        } else {
          after == before
        }
    } else {
      state.components.row(id) is none and not was_fitted(old state, id, trips)
    }
  }

  for id in fitted_throughout(state, trips) {
    var component = state.listed_component(id)
    component.cycles += trips.count
    if edit component.last_inspection is some(last) and may_follow(trips, last) {
      last.cycles_since += trips.count
    }

    state.components.put(id, component)
  }
}

// Undoes `add_cycles`. It finds the same components, since no move can be backdated into trips that
// have been counted.
pub fn take_back_cycles(edit state: State, entry_id: Str, trips: Trips) {
  claim every id: Text {
    if (old state).components.row(id) is some(before) {
      state.components.row(id) is some(after)
        and if was_fitted(old state, id, trips) {
          has_given_back(before, after, entry_id, trips)
        } else {
          after == before
        }
    } else {
      state.components.row(id) is none and not was_fitted(old state, id, trips)
    }
  }

  for id in fitted_throughout(state, trips) {
    var component = state.listed_component(id)
    component.cycles -= trips.count

    // Ids sort in the order that they were made. An inspection that came after the entry started
    // from zero, and taking the trips off that would make the component look fresher than it is.
    if edit component.last_inspection is some(last)
        and entry_id > last.id
        and may_follow(trips, last) {
      last.cycles_since -= trips.count
    }

    state.components.put(id, component)
  }
}

// Whether any of the trips may have come after an inspection that was recorded before they were.
// If the clock has been set back since, their times can't rule that out.
fn may_follow(trips: Trips, inspection: LastInspection) -> Bool {
  trips.span.to > inspection.at or trips.logged_at < inspection.at
}

pub fn fitted_throughout(state: State, trips: Trips) -> Set<Text> {
  claim every id: Text { result.has(id) == was_fitted(state, id, trips) }

  moves = state.moves_not_ended_by(trips.vehicle, trips.span.from)
  Set.of(moves.filter(key => covers(state.listed_move(key), trips)).map(key => key.0))
}

fn covers(move: Move, trips: Trips) -> Bool {
  move.vehicle == trips.vehicle
    and move.at <= trips.span.from
    and (move.until else trips.span.to) >= trips.span.to
}

// The terms of the claims above, and of the store's rule on counts. They share no helper with the
// code that counts.

pub fn has_gained(before: Component, after: Component, trips: Trips) -> Bool {
  is_toward_next = before.last_inspection is some(last) and not surely_preceded(trips, last)
  differs_by(before, after, trips.count, if is_toward_next { trips.count } else { 0 })
}

pub fn has_given_back(before: Component, after: Component, entry_id: Str, trips: Trips) -> Bool {
  was_toward_next =
    before.last_inspection is some(last) and last.id < entry_id and not surely_preceded(trips, last)
  differs_by(after, before, trips.count, if was_toward_next { trips.count } else { 0 })
}

// The trips had ended by the inspection, on a clock that wasn't behind it when they were logged.
fn surely_preceded(trips: Trips, inspection: LastInspection) -> Bool {
  trips.span.to <= inspection.at <= trips.logged_at
}

// `more` is `fewer` with that many more cycles, and no other difference.
fn differs_by(fewer: Component, more: Component, in_life: Size, since_inspection: Size) -> Bool {
  more.cycles == fewer.cycles + in_life
    and more == Component { ..fewer, cycles: more.cycles, last_inspection: more.last_inspection }
    and match (fewer.last_inspection, more.last_inspection) {
      (none, none) => true
      (some(low), some(high)) => high.cycles_since == low.cycles_since + since_inspection
        and high == LastInspection { ..low, cycles_since: high.cycles_since }
      else => false
    }
}

// Whether the move has its component in place for a part of `span`, but not for all of it.
spec fn divides(move: Move, span: Span) -> Bool {
  (first, last) = (max(move.at, span.from), min(move.until else span.to, span.to))
  first < last and (span.from < first or last < span.to)
}

// Whether the component was on the trips' vehicle from their start to their end.
pub spec fn was_fitted(state: State, component_id: Str, trips: Trips) -> Bool {
  any move_id: Text {
    state.moves.row((component_id, move_id)) is some(move)
      and move.vehicle == trips.vehicle
      and move.at <= trips.span.from
      and if move.until is some(until) { trips.span.to <= until }
  }
}

// The harms that counting must never do.

pub proof fn trips_never_clear_a_component(
  before: Component,
  after: Component,
  trips: Trips,
  now: Moment,
) {
  require has_gained(before, after, trips)
  claim if is_fit_to_run(after, now) { is_fit_to_run(before, now) }
}

pub proof fn voiding_trips_clears_no_other_fault(
  before: Component,
  after: Component,
  entry_id: Str,
  trips: Trips,
  now: Moment,
  fault: Fault,
) {
  require has_given_back(before, after, entry_id, trips), fault is not :overdue_by_cycles
  claim has_fault(after, now, fault) == has_fault(before, now, fault)
}

// So logging trips and then voiding them can't make a component look fresher.
pub proof fn voiding_undoes_logging(
  before: Component,
  logged: Component,
  voided: Component,
  entry_id: Str,
  trips: Trips,
) {
  require has_gained(before, logged, trips), has_given_back(logged, voided, entry_id, trips)
  require if before.last_inspection is some(last) { last.id < entry_id }
  claim voided == before
}
