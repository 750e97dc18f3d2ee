// Registering vehicles, and putting them on rides.
import error
import json { Json }
import server/http { Created, Reply, Request, Response, SignedIn }
import server/verbs { Verbs }
import ./access
import ./paging { Listing, PageQuery, listing }
import ./state { database, Tag, Vehicle }

pub fn add_routes(edit router: http.Router<Text>) {
  router.write("POST /vehicles", register)
  router.write("PUT /vehicles/:vehicle_id/ride", move)
  router.read("GET /vehicles", list)
}

data NewVehicle is Json { id: Tag, ride: Tag }

data VehicleView { id: Text, ride: Text? }
VehicleView is Json { writes_null = true }

fn register(caller: SignedIn<Text>, request: Request, new: NewVehicle) -> Response {
  database.write(request, caller, (state, tx) => {
    access.permit(tx, :register)
    _ = state.ride(new.ride)
    if state.vehicles.has(new.id) {
      fail error.conflict("that vehicle is registered", code: "id_taken")
    }

    state.vehicles.insert(new.id, Vehicle { ride: new.ride })
    Created(VehicleView { id: new.id, ride: new.ride }).respond()
  })
}

// Taking a vehicle off its ride can clear the ride, so that takes a null and not a missing field.
data Destination is Json { ride: Tag?? }

fn move(caller: SignedIn<Text>, request: Request, vehicle_id: Str, to: Destination) -> Response {
  database.write(request, caller, (state, tx) => {
    access.permit(tx, :move)
    ride = error.check_field("ride", to.ride, "is needed, and is null for no ride")
    _ = state.vehicle(vehicle_id)
    if ride is some(id) { _ = state.ride(id) }

    state.vehicles.put(vehicle_id, Vehicle { ride })
    http.json_of(200, VehicleView { id: vehicle_id, ride })
  })
}

fn list(_: SignedIn<Text>, request: Request, query: PageQuery) -> Listing<VehicleView> {
  database.read(request, state => {
    vehicles = state.vehicles.all()
    listing(vehicles.page(query.cursor, query.limit, (id, row) => VehicleView {
      id,
      ride: row.ride,
    }))
  })
}
