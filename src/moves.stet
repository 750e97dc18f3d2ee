// Moving components between vehicles. A component's moves are the only record of where it is, and
// of where it was at any earlier time.
import error
import json { Json }
import server/http { Created, Reply, Request, Response, SignedIn }
import server/verbs { Verbs }
import ./access
import ./paging { Listing, PageQuery, listing }
import ./state { database, Move, State, Tag }
import ./times { past_time }

pub fn add_routes(edit router: http.Router<Text>) {
  router.write("POST /components/:component_id/moves", record)
  router.read("GET /components/:component_id/moves", list)
}

// Taking a component off can clear its ride, so that takes a null and not a missing field. `at` is
// for a move that's recorded late, or that corrects a mistaken one.
data NewMove is Json { vehicle: Tag??, at: Moment? = none }

data MoveView {
  id: Text,
  vehicle: Text?,
  at: Moment,
  until: Moment?,
  by: Text,
  recorded_at: Moment,
}

MoveView is Json { writes_null = true }

fn view(id: Str, move: Move) -> MoveView {
  Move { vehicle, at, until, by, recorded_at } = move
  MoveView { id, vehicle, at, until, by, recorded_at }
}

fn record(caller: SignedIn<Text>, request: Request, component_id: Str, new: NewMove) -> Response {
  database.write(request, caller, (state, tx) => {
    access.permit(tx, :move)
    vehicle = error.check_field("vehicle", new.vehicle, "is needed, and is null for no vehicle")
    _ = state.component(component_id)
    if vehicle is some(vehicle_id) { _ = state.vehicle(vehicle_id) }

    at = past_time(new.at, tx.now)
    if new.at is none and state.vehicle_of(component_id) == vehicle {
      fail error.conflict("the component is already there", code: "already_there")
    }

    id = tx.new_id()
    move = Move { vehicle, at, by: tx.user_id, recorded_at: tx.now }
    check_no_trips_since(state, vehicle, at)
    end_earlier_moves(edit state, component_id, at)
    state.moves.insert((component_id, id), move)
    Created(view(id, move)).respond()
  })
}

// A new move says where the component has been ever since `at`, whatever was recorded before.
fn end_earlier_moves(edit state: State, component_id: Str, at: Moment) {
  for key in state.moves.all().under(component_id).keys() {
    var earlier = state.listed_move(key)
    if not earlier.lasts_past(at) { continue }

    check_no_trips_since(state, earlier.vehicle, at)
    earlier.until = max(earlier.at, at)
    state.moves.put(key, earlier)
  }
}

// Such trips were counted for the components that were thought to be fitted at the time.
fn check_no_trips_since(state: State, vehicle: Text?, at: Moment) {
  vehicle_id = vehicle else return
  since = state.trips.all_by(it => it.ended).under(vehicle_id).after((vehicle_id, at))
  if since.limit(1).count() > 0 {
    fail error.conflict(
      "a vehicle that this affects has trips logged after {at}, which have to be voided first",
      code: "trips_logged_since",
    )
  }
}

fn list(
  _: SignedIn<Text>,
  request: Request,
  component_id: Str,
  query: PageQuery,
) -> Listing<MoveView> {
  database.read(request, state => {
    _ = state.component(component_id)
    newest_first = state.moves.all().under(component_id).reversed()
    listing(newest_first.page(query.cursor, query.limit, ((_, id), move) => view(id, move)))
  })
}
