// Moving components between vehicles. A component's moves are the only record of where it is, and
// of where it was at any earlier time.
import error
import json { Json }
import server/http { Created, Reply, Request, Response, SignedIn }
import server/verbs { Verbs }
import ./access
import ./counting { was_fitted }
import ./paging { Listing, PageQuery, listing }
import ./state { database, Move, State, Tag, Trips }
import ./times { past_time, present }

pub fn add_routes(edit router: http.Router<Text>) {
  router.write("POST /components/:component_id/moves", record)
  router.read("GET /components/:component_id/moves", list)
}

// Taking a component off can clear its ride, so that takes a null and not a missing field. `at` is
// for a move that's recorded late, or with `is_correction`, for one that overrides mistaken ones.
data NewMove is Json { vehicle: Tag??, at: Moment? = none, is_correction: Bool = false }

data MoveView {
  id: Text,
  vehicle: Text?,
  at: Moment,
  until: Moment?,
  by: Text,
  recorded_at: Moment,
}

MoveView is Json { writes_null = true }

fn view(id: Str, move: Move) -> MoveView {
  Move { vehicle, at, until, by, recorded_at } = move
  MoveView { id, vehicle, at, until, by, recorded_at }
}

fn record(caller: SignedIn<Text>, request: Request, component_id: Str, new: NewMove) -> Response {
  database.write(request, caller, (state, tx) => {
    access.permit(tx, :move)
    vehicle = error.check_field("vehicle", new.vehicle, "is needed, and is null for no vehicle")
    _ = state.component(component_id)
    if vehicle is some(vehicle_id) { _ = state.vehicle(vehicle_id) }

    at = past_time(new.at, present(tx))

    // Even a move that's dated before the retirement would leave the component fitted now.
    if vehicle is not none { state.check_not_retired(component_id) }
    if new.at is none and state.vehicle_of(component_id) == vehicle {
      fail error.conflict("the component is already there", code: "already_there")
    }

    id = tx.new_id()
    move = Move { vehicle, at, by: tx.user_id, recorded_at: tx.now }
    check_and_add(edit state, component_id, id, move, new)
    Created(view(id, move)).respond()
  })
}

// Adds the move, unless it clashes with the moves and trips that are on record.
fn check_and_add(edit state: State, component_id: Str, id: Str, move: Move, new: NewMove) {
  require move.until is none
  claim if succeeds and new.is_correction {
    any key: (Text, Text) {
      key.0 == component_id and is_wiped_out(old state, state, key)
    }
  }

  // A move that's dated later may well be right, so only a correction touches it.
  claim if not new.is_correction {
    every key: (Text, Text) {
      if (old state).moves.row(key) is some(other) and other.at > move.at {
        state.moves.row(key) == other
      }
    }
  }

  if new.is_correction {
    check_has_move_to_correct(state, component_id, move.at)
  } else if new.at is none {
    check_no_future_move(state, component_id, move.at)
  } else {
    check_no_move_since(state, component_id, move.at)
  }

  for vehicle_id in vehicles_affected(state, component_id, move) {
    check_no_trips_since(state, vehicle_id, move.at)
  }

  add_move(edit state, component_id, id, move)
}

// The vehicle that the move names, and those that the component was thought to be on since.
fn vehicles_affected(state: State, component_id: Str, move: Move) -> List<Text> {
  claim every id: Text { result.has(id) == is_affected(state, component_id, move, id) }

  earlier = moves_overridden(state, component_id, move.at).map(key => state.listed_move(key))
  (earlier + [move]).filter_map(each => each.vehicle)
}

// The keys of the component's moves that hadn't ended by `at`.
fn moves_overridden(state: State, component_id: Str, at: Moment) -> List<(Text, Text)> {
  claim every key: (Text, Text) {
    result.has(key)
      == (key.0 == component_id and state.moves.row(key) is some(move) and move.lasts_past(at))
  }

  state.moves.all().under(component_id).keys().filter(key => state.listed_move(key).lasts_past(at))
}

// A new move says where the component has been ever since `at`, whatever was recorded before.
fn add_move(edit state: State, component_id: Str, id: Str, move: Move) {
  require move.until is none
  claim every component: Text, vehicle: Text, moment: Moment {
    was_on(state, component, vehicle, moment)
      == if component == component_id and moment >= move.at {
        move.vehicle == vehicle
      } else {
        was_on(old state, component, vehicle, moment)
      }
  }

  // No trips change hands, unless they're ones that `check_and_add` looks for.
  claim every component: Text, trips: Trips {
    if trips.span.to <= move.at or not is_affected(old state, component_id, move, trips.vehicle) {
      was_fitted(state, component, trips) == was_fitted(old state, component, trips)
    }
  }

  // What the store's rules need to know.
  claim state.moves.row((component_id, id)) == move
    and (old state).moves.row((component_id, id)) is none
  claim state.moves.count_in(:under(component_id))
    > (old state).moves.count_in(:under(component_id))
  claim every key: (Text, Text) {
    if key != (component_id, id) { is_ended_at(old state, state, key, component_id, move.at) }
  }

  end_earlier_moves(edit state, component_id, move.at)
  state.moves.insert((component_id, id), move)
}

fn end_earlier_moves(edit state: State, component_id: Str, at: Moment) {
  claim every key: (Text, Text) { is_ended_at(old state, state, key, component_id, at) }
  claim state.moves.count_in(:under(component_id))
    == (old state).moves.count_in(:under(component_id))

  for key in moves_overridden(state, component_id, at) {
    var earlier = state.listed_move(key)
    earlier.until = max(earlier.at, at)
    state.moves.put(key, earlier)
  }
}

// A move that's only late mustn't override a later one, which may well be right. Of a removal and a
// fitting at the same time, the fitting is the later.
fn check_no_move_since(state: State, component_id: Str, at: Moment) {
  claim if succeeds { has_no_later_move(state, component_id, at) }

  for key in moves_overridden(state, component_id, at) {
    other = state.listed_move(key)
    if other.at > at or (other.at == at and other.vehicle is not none) {
      fail error.conflict(
        "this would override the component's move at {other.at}, which takes `is_correction`",
        code: "moved_since",
      )
    }
  }
}

// The clock may be slow, and that move right. One from this same millisecond has simply come first.
fn check_no_future_move(state: State, component_id: Str, now: Moment) {
  claim succeeds == has_no_later_move(state, component_id, now)

  for key in moves_overridden(state, component_id, now) {
    other = state.listed_move(key)
    if other.at > now {
      fail error.conflict(
        "the component has a move at {other.at}, which is in the future, so check the server's clock. Overriding that move takes `is_correction`",
        code: "moved_since",
      )
    }
  }
}

// A correction changes nothing before its own time, so it would leave a mistaken move standing.
fn check_has_move_to_correct(state: State, component_id: Str, at: Moment) {
  if not moves_overridden(state, component_id, at).any(key => state.listed_move(key).at >= at) {
    fail error.conflict(
      "no move that still stands is dated {at} or later. To make a move later, correct the component back to its old place at the mistaken time, then record the move at the true one",
      code: "nothing_to_correct",
    )
  }
}

// Such trips were counted for the components that were thought to be fitted at the time.
fn check_no_trips_since(state: State, vehicle_id: Str, at: Moment) {
  if state.has_trips_since(vehicle_id, at) {
    fail error.conflict(
      "a vehicle that this affects has trips logged after {at}, which have to be voided first",
      code: "trips_logged_since",
    )
  }
}

fn list(
  _: SignedIn<Text>,
  request: Request,
  component_id: Str,
  query: PageQuery,
) -> Listing<MoveView> {
  database.read(request, state => {
    _ = state.component(component_id)
    newest_first = state.moves.all().under(component_id).reversed()
    listing(newest_first.page(query.cursor, query.limit, ((_, id), move) => view(id, move)))
  })
}

// The terms of the claims above.

spec fn was_on(state: State, component_id: Str, vehicle_id: Str, moment: Moment) -> Bool {
  any move_id: Text {
    state.moves.row((component_id, move_id)) is some(move)
      and move.vehicle == vehicle_id
      and move.at <= moment
      and if move.until is some(until) { moment < until }
  }
}

spec fn is_affected(state: State, component_id: Str, new: Move, vehicle_id: Str) -> Bool {
  new.vehicle == vehicle_id or any move_id: Text {
    state.moves.row((component_id, move_id)) is some(move)
      and move.vehicle == vehicle_id
      and if move.until is some(until) { move.at < until and new.at < until }
  }
}

// Any of the component's moves that's dated after `at` has been wholly overridden.
spec fn has_no_later_move(state: State, component_id: Str, at: Moment) -> Bool {
  every key: (Text, Text) {
    if key.0 == component_id and state.moves.row(key) is some(move) and move.at > at {
      move.until is some(until) and until <= move.at
    }
  }
}

// The move under `key` had its component in place for some time, and now has it there for none.
spec fn is_wiped_out(before: State, after: State, key: (Text, Text)) -> Bool {
  before.moves.row(key) is some(move)
    and after.moves.row(key)?.until == move.at
    and if move.until is some(until) { move.at < until }
}

// The move under `key` is overridden from `at` if it's the component's, and is otherwise as it was.
spec fn is_ended_at(
  before: State,
  after: State,
  key: (Text, Text),
  component_id: Str,
  at: Moment,
) -> Bool {
  if key.0 == component_id and before.moves.row(key) is some(move) {
    after.moves.row(key) == move.overridden_from(at)
  } else {
    after.moves.row(key) == before.moves.row(key)
  }
}
