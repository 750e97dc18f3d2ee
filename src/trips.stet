// Logging a vehicle's completed trips, and voiding a mistaken entry.
import error
import json { Json }
import server/http { Created, Reply, Request, Response, SignedIn }
import server/verbs { Verbs }
import ./access
import ./counting
import ./future_moves
import ./paging { Listing, PageQuery, listing }
import ./state { database, Span, TripCount, Trips, Void }
import ./times { past_time, present }
import ./voiding { VoidRequest, mark_void }

pub fn add_routes(edit router: http.Router<Text>) {
  router.write("POST /vehicles/:vehicle_id/cycles", log)
  router.write("POST /vehicles/:vehicle_id/cycles/:entry_id/void", void_entry)
  router.read("GET /vehicles/:vehicle_id/cycles", list)
}

// `from` has no default, since a guess could give a day's trips to a wheel that was fitted at dusk.
data NewTrips is Json { count: TripCount, from: Moment, to: Moment? = none }

data TripsView {
  id: Text,
  count: Int,
  from: Moment,
  to: Moment,
  by: Text,
  logged_at: Moment,
  void: Void?,
}

TripsView is Json { writes_null = true }

fn view(id: Str, trips: Trips) -> TripsView {
  Trips { vehicle: _, count, span, by, logged_at, void } = trips
  TripsView { id, count, from: span.from, to: span.to, by, logged_at, void }
}

// Trips that were made are counted even if the ride should have been closed.
fn log(caller: SignedIn<Text>, request: Request, vehicle_id: Str, new: NewTrips) -> Response {
  database.write(request, caller, (state, tx) => {
    access.permit(tx, :log_cycles)
    _ = state.vehicle(vehicle_id)
    now = present(tx)
    span = span_of(new, now)
    if counting.move_during(state, vehicle_id, span) is some(at) {
      fail error.conflict(
        "a component was moved at {at}, so log the trips before and after that separately",
        code: "spans_move",
      )
    }

    if future_moves.move_after(state, vehicle_id, now) is some(at) {
      fail error.conflict(
        "a move is dated {at}, which is in the future, so a mechanic has to correct its time first",
        code: "move_in_future",
      )
    }

    trips = Trips { vehicle: vehicle_id, count: new.count, span, by: tx.user_id, logged_at: now }
    if counting.fitted_throughout(state, trips).is_empty() {
      fail error.conflict(
        "nothing was fitted to that vehicle from {span.from} to {span.to}, so check the date, or have a mechanic record the moves first",
        code: "nothing_fitted",
      )
    }

    id = tx.new_id()
    state.trips.insert(id, trips)
    counting.add_cycles(edit state, trips)
    Created(view(id, trips)).respond()
  })
}

fn span_of(new: NewTrips, now: Moment) -> Span {
  (from, to) = (past_time(new.from, now), past_time(new.to, now))
  if from >= to {
    fail error.bad_request("`from` has to be before `to`", code: "bad_span")
  }

  Span { from, to }
}

fn void_entry(
  caller: SignedIn<Text>,
  request: Request,
  vehicle_id: Str,
  entry_id: Str,
  why: VoidRequest,
) -> Response {
  database.write(request, caller, (state, tx) => {
    access.permit(tx, :void_cycles)
    var trips = error.found(state.trips.get(entry_id))
    if trips.vehicle != vehicle_id { fail error.not_found() }

    mark_void(edit trips.void, why, tx)
    state.trips.put(entry_id, trips)
    counting.take_back_cycles(edit state, entry_id, trips)
    http.json_of(200, view(entry_id, trips))
  })
}

fn list(
  _: SignedIn<Text>,
  request: Request,
  vehicle_id: Str,
  query: PageQuery,
) -> Listing<TripsView> {
  database.read(request, state => {
    _ = state.vehicle(vehicle_id)
    newest_first = state.trips.all_with_key(it => it.vehicle, vehicle_id).reversed()
    listing(newest_first.page(query.cursor, query.limit, (id, trips) => view(id, trips)))
  })
}
