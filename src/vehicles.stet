// Registering vehicles, and putting them on rides.
import error
import json { Json }
import server/http { Created, Reply, Request, Response, SignedIn }
import server/verbs { Verbs }
import ./access
import ./completeness { WrongPart, wrong_parts_of }
import ./components { ComponentView }
import ./paging { Listing, PageQuery, listing }
import ./state { database, read_now, Tag, Vehicle }

pub fn add_routes(edit router: http.Router<Text>) {
  router.write("POST /vehicles", register)
  router.write("PUT /vehicles/:vehicle_id/ride", move)
  router.read("GET /vehicles", list)
  router.read("GET /vehicles/:vehicle_id", show)
}

data NewVehicle is Json { id: Tag, ride: Tag }

data VehicleView { id: Text, ride: Text? }
VehicleView is Json { writes_null = true }

fn register(caller: SignedIn<Text>, request: Request, new: NewVehicle) -> Response {
  database.write(request, caller, (state, tx) => {
    access.permit(tx, :register)
    _ = state.ride(new.ride)
    if state.vehicles.has(new.id) {
      fail error.conflict("that vehicle is registered", code: "id_taken")
    }

    state.vehicles.insert(new.id, Vehicle { ride: new.ride })
    Created(VehicleView { id: new.id, ride: new.ride }).respond()
  })
}

// Taking a vehicle off its ride can clear the ride, so that takes a null and not a missing field.
data Destination is Json { ride: Tag?? }

fn move(caller: SignedIn<Text>, request: Request, vehicle_id: Str, to: Destination) -> Response {
  database.write(request, caller, (state, tx) => {
    access.permit(tx, :move)
    ride = error.check_field("ride", to.ride, "is needed, and is null for no ride")
    was_on = state.vehicle(vehicle_id).ride
    if ride is some(id) { _ = state.ride(id) }

    // A lockout stays with its ride, so it would no longer protect whoever is under the vehicle.
    if was_on is some(id) and ride != id and state.is_locked_out_by_another(id, tx.user_id) {
      fail error.conflict("someone else has locked out that vehicle's ride", code: "locked_out")
    }

    state.vehicles.put(vehicle_id, Vehicle { ride })
    http.json_of(200, VehicleView { id: vehicle_id, ride })
  })
}

fn list(_: SignedIn<Text>, request: Request, query: PageQuery) -> Listing<VehicleView> {
  database.read(request, state => {
    vehicles = state.vehicles.all()
    listing(vehicles.page(query.cursor, query.limit, (id, row) => VehicleView {
      id,
      ride: row.ride,
    }))
  })
}

// The ride to judge a vehicle by, in place of its own. An empty one is unknown and not left out,
// or a vehicle in the workshop would pass a check that was never made.
data TrialRide { ride: Text? }
TrialRide is http.Query { null_is_none = false }

data VehicleDetails {
  id: Text,
  ride: Text?,
  wrong_parts: List<WrongPart>,
  components: List<ComponentView>,
}

VehicleDetails is Json { writes_null = true }

// As for a clearance, the JSON may be long, and so is written inside the read.
fn show(_: SignedIn<Text>, request: Request, vehicle_id: Str, trial: TrialRide) -> Response {
  read_now(request, (state, now) => {
    ride = state.vehicle(vehicle_id).ride
    if trial.ride is some(id) { _ = state.ride(id) }

    judged_by = trial.ride else ride
    fitted = state.components_on(vehicle_id)
    http.json_of(200, VehicleDetails {
      id: vehicle_id,
      ride,
      wrong_parts: if judged_by is some(id) { wrong_parts_of(state, [vehicle_id], id) } else { [] },
      components: fitted.map(id => components.view(state, id, state.listed_component(id), now)),
    })
  })
}
