// Moving components between vehicles. A component's moves are the only record of where it is, and
// of where it was at any earlier time.
import error
import json { Json }
import server/http { Created, Reply, Request, Response, SignedIn }
import server/verbs { Verbs }
import ./access
import ./counting { was_fitted }
import ./paging { Listing, PageQuery, listing }
import ./state { database, Move, State, Tag, Trips }
import ./times { past_time, present }

pub fn add_routes(edit router: http.Router<Text>) {
  router.write("POST /components/:component_id/moves", record)
  router.read("GET /components/:component_id/moves", list)
}

// Taking a component off can clear its ride, so that takes a null and not a missing field.
data NewMove is Json { vehicle: Tag??, at: Moment? = none, is_correction: Bool = false }

type Sort =
  | plain                     // It's made now.
  | late                      // It was made at the `at` that it gives.
  | correction(has_at: Bool)  // It overrides mistaken moves, from its `at` or else from now.

fn NewMove.sort(self) -> Sort {
  claim (result is :correction(_)) == @is_correction
  claim (result is :plain) == (@at is none and not @is_correction)

  has_at = @at is not none
  if @is_correction { :correction(has_at) } else if has_at { :late } else { :plain }
}

data MoveView {
  id: Text,
  vehicle: Text?,
  at: Moment,
  until: Moment?,
  by: Text,
  recorded_at: Moment,
}

MoveView is Json { writes_null = true }

fn view(id: Str, move: Move) -> MoveView {
  Move { vehicle, at, until, by, recorded_at } = move
  MoveView { id, vehicle, at, until, by, recorded_at }
}

fn record(caller: SignedIn<Text>, request: Request, component_id: Str, new: NewMove) -> Response {
  database.write(request, caller, (state, tx) => {
    access.permit(tx, :move)
    vehicle = error.check_field("vehicle", new.vehicle, "is needed, and is null for no vehicle")
    _ = state.component(component_id)
    if vehicle is some(vehicle_id) { _ = state.vehicle(vehicle_id) }

    at = past_time(new.at, present(tx))
    id = tx.new_id()
    move = Move { vehicle, at, by: tx.user_id, recorded_at: tx.now }
    check_and_add(edit state, component_id, id, move, new.sort())
    Created(view(id, move)).respond()
  })
}

// Adds the move, unless it clashes with what's on record. Each of those refusals is here, in order.
fn check_and_add(edit state: State, component_id: Str, id: Str, move: Move, sort: Sort) {
  require move.until is none
  claim if succeeds and sort is :correction(_) {
    any key: (Text, Text) {
      key.0 == component_id and is_wiped_out(old state, state, key)
    }
  }

  // A move that's dated later may well be right, so only a correction touches it.
  claim if sort is not :correction(_) {
    every key: (Text, Text) {
      if (old state).moves.row(key) is some(other) and other.at > move.at {
        state.moves.row(key) == other
      }
    }
  }

  // Even a move that's dated before the retirement would leave the component fitted now.
  if move.vehicle is not none { state.check_not_retired(component_id) }

  if sort is :plain | :correction(has_at: false) {
    check_not_already_there(state, component_id, move)
  }

  match sort {
    :plain | :late => check_no_later_move(state, component_id, move.at, sort)
    :correction(_) => check_has_move_to_correct(state, component_id, move.at)
  }

  for vehicle_id in vehicles_affected(state, component_id, move) {
    check_no_trips_since(state, vehicle_id, move.at)
  }

  add_move(edit state, component_id, id, move)
}

fn check_not_already_there(state: State, component_id: Str, move: Move) {
  if state.vehicle_of(component_id) == move.vehicle {
    fail error.conflict("the component is already there", code: "already_there")
  }
}

// A later move may well be right. For a plain move, it's the clock that may be slow.
fn check_no_later_move(state: State, component_id: Str, at: Moment, sort: Sort) {
  claim if succeeds { has_no_later_move(state, component_id, at) }
  claim if sort is :plain { succeeds == has_no_later_move(state, component_id, at) }

  for key in moves_to_override(state, component_id, at) {
    other = state.listed_move(key)

    // A move from the same millisecond as a plain one has simply come first. A late one yields to a
    // fitting at its own time, since of a removal and a fitting, the fitting is the later.
    wins_tie = sort is :late and other.vehicle is not none
    if other.at > at or (other.at == at and wins_tie) { fail moved_since(other.at, sort) }
  }
}

fn moved_since(other_at: Moment, sort: Sort) -> error.Error {
  if sort is :plain {
    return error.conflict(
      "the component has a move at {other_at}, which is in the future, so check the server's clock. Overriding that move takes `is_correction`",
      code: "moved_since",
    )
  }

  error.conflict(
    "this would override the component's move at {other_at}, which takes `is_correction`",
    code: "moved_since",
  )
}

// A correction changes nothing before its own time, so it would leave a mistaken move standing.
fn check_has_move_to_correct(state: State, component_id: Str, at: Moment) {
  if not moves_to_override(state, component_id, at).any(key => state.listed_move(key).at >= at) {
    fail error.conflict(
      "no move that still stands is dated {at} or later. To make a move later, correct the component back to its old place at the mistaken time, then record the move at the true one",
      code: "nothing_to_correct",
    )
  }
}

// Such trips were counted for the components that were thought to be fitted at the time.
fn check_no_trips_since(state: State, vehicle_id: Str, at: Moment) {
  if state.has_trips_since(vehicle_id, at) {
    fail error.conflict(
      "a vehicle that this affects has trips logged after {at}, which have to be voided first",
      code: "trips_logged_since",
    )
  }
}

// The vehicle that the move names, and those that the component was thought to be on since.
fn vehicles_affected(state: State, component_id: Str, move: Move) -> List<Text> {
  claim every id: Text { result.has(id) == is_affected(state, component_id, move, id) }

  earlier = moves_to_override(state, component_id, move.at).map(key => state.listed_move(key))
  (earlier + [move]).filter_map(each => each.vehicle)
}

// The keys of the component's moves that a new one at `at` would cut short, or override altogether.
fn moves_to_override(state: State, component_id: Str, at: Moment) -> List<(Text, Text)> {
  claim every key: (Text, Text) {
    result.has(key)
      == (key.0 == component_id and state.moves.row(key) is some(move) and move.lasts_past(at))
  }

  state.moves.all().under(component_id).keys().filter(key => state.listed_move(key).lasts_past(at))
}

// A new move says where the component has been ever since `at`, whatever was recorded before.
fn add_move(edit state: State, component_id: Str, id: Str, move: Move) {
  require move.until is none
  claim every component: Text, vehicle: Text, moment: Moment {
    was_on(state, component, vehicle, moment)
      == if component == component_id and moment >= move.at {
        move.vehicle == vehicle
      } else {
        was_on(old state, component, vehicle, moment)
      }
  }

  // No trips change hands, unless they're ones that `check_and_add` looks for.
  claim every component: Text, trips: Trips {
    if trips.span.to <= move.at or not is_affected(old state, component_id, move, trips.vehicle) {
      was_fitted(state, component, trips) == was_fitted(old state, component, trips)
    }
  }

  // What the store's rules need to know.
  claim state.moves.row((component_id, id)) == move
    and (old state).moves.row((component_id, id)) is none
  claim state.moves.count_in(:under(component_id))
    > (old state).moves.count_in(:under(component_id))
  claim every key: (Text, Text) {
    if key != (component_id, id) { is_ended_at(old state, state, key, component_id, move.at) }
  }

  end_earlier_moves(edit state, component_id, move.at)
  state.moves.insert((component_id, id), move)
}

fn end_earlier_moves(edit state: State, component_id: Str, at: Moment) {
  claim every key: (Text, Text) { is_ended_at(old state, state, key, component_id, at) }
  claim state.moves.count_in(:under(component_id))
    == (old state).moves.count_in(:under(component_id))

  for key in moves_to_override(state, component_id, at) {
    var earlier = state.listed_move(key)
    earlier.until = max(earlier.at, at)
    state.moves.put(key, earlier)
  }
}

fn list(
  _: SignedIn<Text>,
  request: Request,
  component_id: Str,
  query: PageQuery,
) -> Listing<MoveView> {
  database.read(request, state => {
    _ = state.component(component_id)
    newest_first = state.moves.all().under(component_id).reversed()
    listing(newest_first.page(query.cursor, query.limit, ((_, id), move) => view(id, move)))
  })
}

// The terms of the claims above.

spec fn was_on(state: State, component_id: Str, vehicle_id: Str, moment: Moment) -> Bool {
  any move_id: Text {
    state.moves.row((component_id, move_id)) is some(move)
      and move.vehicle == vehicle_id
      and move.at <= moment
      and if move.until is some(until) { moment < until }
  }
}

spec fn is_affected(state: State, component_id: Str, new: Move, vehicle_id: Str) -> Bool {
  new.vehicle == vehicle_id or any move_id: Text {
    state.moves.row((component_id, move_id)) is some(move)
      and move.vehicle == vehicle_id
      and if move.until is some(until) { move.at < until and new.at < until }
  }
}

// Any of the component's moves that's dated after `at` has been wholly overridden.
spec fn has_no_later_move(state: State, component_id: Str, at: Moment) -> Bool {
  every key: (Text, Text) {
    if key.0 == component_id and state.moves.row(key) is some(move) and move.at > at {
      move.until is some(until) and until <= move.at
    }
  }
}

// The move under `key` had its component in place for some time, and now has it there for none.
spec fn is_wiped_out(before: State, after: State, key: (Text, Text)) -> Bool {
  before.moves.row(key) is some(move)
    and after.moves.row(key)?.until == move.at
    and if move.until is some(until) { move.at < until }
}

// The move under `key` is overridden from `at` if it's the component's, and is otherwise as it was.
spec fn is_ended_at(
  before: State,
  after: State,
  key: (Text, Text),
  component_id: Str,
  at: Moment,
) -> Bool {
  if key.0 == component_id and before.moves.row(key) is some(move) {
    after.moves.row(key) == move.overridden_from(at)
  } else {
    after.moves.row(key) == before.moves.row(key)
  }
}
