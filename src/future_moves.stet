// Moves that are dated after the present, because the clock has been set back. Each closes its
// vehicle's ride, and holds up that vehicle's trips.
import ./state { Move, State }

// A component goes onto a vehicle, or comes off it, at a time that hasn't come yet.
pub data FutureMove { component: Text, vehicle: Text, at: Moment }

// These are in no order. One comes twice if a component left the vehicle and went straight back.
pub fn future_moves_on(state: State, vehicle_id: Str, now: Moment) -> List<FutureMove> {
  claim every named: FutureMove {
    result.has(named)
      == (named.vehicle == vehicle_id and now < named.at and is_recorded(state, named))
  }

  state.moves_not_ended_by(vehicle_id, now).flat_map(key => {
    times = times_after(state.listed_move(key), now)
    times.map(at => FutureMove { component: key.0, vehicle: vehicle_id, at })
  })
}

// The move's start and its end, if they're after `now`.
fn times_after(move: Move, now: Moment) -> List<Moment> {
  if not move.lasts_past(now) { return [] }
  var times = List<Moment>()
  if now < move.at { times.push(move.at) }
  if move.until is some(until) { times.push(until) }
  times
}

// Returns the time of a move onto or off the vehicle that's dated after `now`. Nothing then says
// when it really took place.
pub fn move_after(state: State, vehicle_id: Str, now: Moment) -> Moment? {
  claim (result is none) == every key: (Text, Text) {
    if state.moves.row(key) is some(move) and move.vehicle == vehicle_id {
      not is_dated_after(move, now)
    }
  }

  future_moves_on(state, vehicle_id, now).first()?.at
}

// The terms of the claims above, and of a clearance's.

// Whether the move puts its component in place after `now`, or has it leave after then. One that
// was overridden altogether does neither.
pub spec fn is_dated_after(move: Move, now: Moment) -> Bool {
  if move.until is some(until) { move.at < until and now < until } else { now < move.at }
}

// Whether the records have the component going onto the vehicle at that time, or coming off it.
pub spec fn is_recorded(state: State, named: FutureMove) -> Bool {
  any move_id: Text {
    state.moves.row((named.component, move_id)) is some(move)
      and move.vehicle == named.vehicle
      and (move.at == named.at or move.until == named.at)
      and if move.until is some(until) { move.at < until }
  }
}
