// Whether a ride may open, and if not, every reason why.
import json { Json }
import server/http { Request, Response, SignedIn }
import server/verbs { Verbs }
import ./completeness {
  WrongPart, WrongVehicleCount, has_right_vehicle_count, is_complete, is_vehicle_count_of,
  is_wrong_part, parts_for, wrong_parts_of, wrong_vehicle_count_of,
}
import ./counting { was_fitted }
import ./faults { Fault, faults_of, has_fault, is_fit_to_run }
import ./future_moves { FutureMove, future_moves_on, is_dated_after, is_recorded }
import ./state { is_on_vehicle, is_vehicle_of, read_now, State, Trips }

pub fn add_routes(edit router: http.Router<Text>) {
  router.read("GET /rides/:ride_id/clearance", show)
}

// The JSON is written inside the read, where a long refusal isn't stopped by the limit on CPU time.
fn show(_: SignedIn<Text>, request: Request, ride_id: Str) -> Response {
  read_now(request, (state, now) => {
    _ = state.ride(ride_id)
    http.json_of(200, decide(state, ride_id, now))
  })
}

data Clearance {
  ride: Text,
  may_open: Bool,
  checked_at: Moment,
  components_checked: Int,
  requirements: Text?,
  lockouts: List<StandingLockout>,
  faulty_components: List<FaultyComponent>,
  future_moves: List<FutureMove>,
  wrong_vehicle_count: WrongVehicleCount?,
  wrong_parts: List<WrongPart>,
}

Clearance is Json { writes_null = true }

data StandingLockout { id: Text, mechanic: Text, reason: Text, placed_at: Moment }
data FaultyComponent { id: Text, kind: Text, vehicle: Text, faults: List<Fault> }
data Fitted { component: Text, vehicle: Text }

fn decide(state: State, ride_id: Str, now: Moment) -> Clearance {
  // Nobody is put at risk.
  claim if result.may_open {
    every id: Text { not is_standing(state, ride_id, id) }
  }

  claim if result.may_open {
    every id: Text {
      if is_on_ride(state, id, ride_id) {
        state.components.row(id) is some(component) and is_fit_to_run(component, now)
      }
    }
  }

  claim if result.may_open { has_no_move_after(state, ride_id, now) }
  claim if result.may_open { has_right_vehicle_count(state, ride_id) }
  claim if result.may_open {
    every id: Text {
      if is_vehicle_of(state, id, ride_id) { is_complete(state, id, parts_for(state, ride_id)) }
    }
  }

  // The trips that a cleared ride goes on to make count for just the components that were checked.
  claim if result.may_open {
    every id: Text, trips: Trips {
      if is_vehicle_of(state, trips.vehicle, ride_id) and now <= trips.span.from {
        was_fitted(state, id, trips) == is_on_vehicle(state, id, trips.vehicle)
      }
    }
  }

  // A refusal has a cause, names every cause, and names nothing else.
  claim result.may_open
    == (result.lockouts.is_empty()
      and result.faulty_components.is_empty()
      and result.future_moves.is_empty()
      and result.wrong_vehicle_count is none
      and result.wrong_parts.is_empty())
  claim every id: Text {
    result.lockouts.any(named => named.id == id) == is_standing(state, ride_id, id)
  }

  claim every id: Text, fault: Fault {
    result.faulty_components.any(named => named.id == id and named.faults.has(fault))
      == (is_on_ride(state, id, ride_id)
        and state.components.row(id) is some(component)
        and has_fault(component, now, fault))
  }

  claim every named in result.faulty_components { not named.faults.is_empty() }
  claim every named: FutureMove {
    result.future_moves.has(named) == is_future_move_of(state, named, ride_id, now)
  }

  claim is_in_order(result.future_moves)
  claim (result.wrong_vehicle_count is none) == has_right_vehicle_count(state, ride_id)
  claim if result.wrong_vehicle_count is some(named) { is_vehicle_count_of(state, named, ride_id) }
  claim every named: WrongPart {
    result.wrong_parts.has(named)
      == (is_vehicle_of(state, named.vehicle, ride_id)
        and is_wrong_part(state, named, parts_for(state, ride_id)))
  }

  lockouts = standing_lockouts(state, ride_id)
  fitted = fitted_to_ride(state, ride_id)
  faulty_components = fitted.filter_map(each => as_faulty(state, each, now))
  future_moves = future_moves_of_ride(state, ride_id, now)
  wrong_vehicle_count = wrong_vehicle_count_of(state, ride_id)
  wrong_parts = wrong_parts_of(state, state.vehicles_on(ride_id), ride_id)
  Clearance {
    ride: ride_id,
    may_open: lockouts.is_empty()
      and faulty_components.is_empty()
      and future_moves.is_empty()
      and wrong_vehicle_count is none
      and wrong_parts.is_empty(),
    checked_at: now,
    components_checked: fitted.size,
    requirements: state.rides.get(ride_id)?.requirements,
    lockouts,
    faulty_components,
    future_moves,
    wrong_vehicle_count,
    wrong_parts,
  }
}

fn standing_lockouts(state: State, ride_id: Str) -> List<StandingLockout> {
  claim every id: Text {
    result.any(named => named.id == id) == is_standing(state, ride_id, id)
  }

  state.lockouts.all_with_key(it => it.standing_on, ride_id).to_list().map((((_, id), held)) => {
    StandingLockout { id, mechanic: held.mechanic, reason: held.reason, placed_at: held.placed_at }
  })
}

fn fitted_to_ride(state: State, ride_id: Str) -> List<Fitted> {
  claim every id: Text {
    result.any(each => each.component == id) == is_on_ride(state, id, ride_id)
  }

  var fitted = List<Fitted>()
  vehicles = state.vehicles_on(ride_id)
  for done, vehicle in vehicles {
    invariant every id: Text {
      fitted.any(each => each.component == id)
        == vehicles[..done].any(earlier => is_on_vehicle(state, id, earlier))
    }

    fitted.append(fitted_to_vehicle(state, vehicle))
  }

  fitted
}

fn fitted_to_vehicle(state: State, vehicle: Str) -> List<Fitted> {
  claim every id: Text {
    result.any(each => each.component == id) == is_on_vehicle(state, id, vehicle)
  }

  state.components_on(vehicle).map(component => Fitted { component, vehicle })
}

fn as_faulty(state: State, fitted: Fitted, now: Moment) -> FaultyComponent? {
  component = state.listed_component(fitted.component)
  faults = faults_of(component, now)
  if faults.is_empty() { return none }
  FaultyComponent { id: fitted.component, kind: component.kind, vehicle: fitted.vehicle, faults }
}

// While there's one of these, its vehicle's trips are refused, so the counts stand still.
fn future_moves_of_ride(state: State, ride_id: Str, now: Moment) -> List<FutureMove> {
  claim every named: FutureMove {
    result.has(named) == is_future_move_of(state, named, ride_id, now)
  }

  claim is_in_order(result)
  claim if result.is_empty() { has_no_move_after(state, ride_id, now) }

  // A move that's dated after `now` is named for its end, or for its start if it has no end.
  prove every key: (Text, Text) {
    if state.moves.row(key) is some(move)
        and move.vehicle is some(vehicle)
        and is_dated_after(move, now) {
      is_recorded(state, FutureMove { component: key.0, vehicle, at: move.until else move.at })
    }
  }

  in_order(state.vehicles_on(ride_id).flat_map(vehicle => future_moves_on(state, vehicle, now)))
}

fn in_order(take moves: List<FutureMove>) -> List<FutureMove> {
  claim every named: FutureMove { result.has(named) == (old moves).has(named) }
  claim is_in_order(result)

  moves.sort_by(move => (move.vehicle[..], move.component[..], move.at))
  moves.dedup()
  moves
}

// The terms of the claims above. They read the rows themselves, and no index.

spec fn is_standing(state: State, ride_id: Str, lockout_id: Str) -> Bool {
  state.lockouts.row((ride_id, lockout_id)) is some(lockout) and lockout.removed_at is none
}

spec fn is_future_move_of(state: State, named: FutureMove, ride_id: Str, now: Moment) -> Bool {
  is_vehicle_of(state, named.vehicle, ride_id) and now < named.at and is_recorded(state, named)
}

spec fn has_no_move_after(state: State, ride_id: Str, now: Moment) -> Bool {
  every key: (Text, Text) {
    if state.moves.row(key) is some(move)
        and move.vehicle is some(vehicle_id)
        and is_vehicle_of(state, vehicle_id, ride_id) {
      not is_dated_after(move, now)
    }
  }
}

// By vehicle, then component, then time, with no repeats.
spec fn is_in_order(moves: [FutureMove]) -> Bool {
  every i in 1..moves.size {
    (moves[i - 1].vehicle, moves[i - 1].component, moves[i - 1].at)
      < (moves[i].vehicle, moves[i].component, moves[i].at)
  }
}

spec fn is_on_ride(state: State, component_id: Str, ride_id: Str) -> Bool {
  any vehicle_id: Text {
    is_vehicle_of(state, vehicle_id, ride_id) and is_on_vehicle(state, component_id, vehicle_id)
  }
}
