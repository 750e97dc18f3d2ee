// Registering and listing rides.
import error
import json { Json }
import server/http { Created, Reply, Request, Response, SignedIn }
import server/verbs { Verbs }
import ./access
import ./paging { Listing, PageQuery, listing }
import ./state { database, Name, Ride, Tag }

pub fn add_routes(edit router: http.Router<Text>) {
  router.write("POST /rides", register)
  router.read("GET /rides", list)
}

data NewRide is Json { id: Tag, name: Name }
data RideView is Json { id: Text, name: Text }

fn register(caller: SignedIn<Text>, request: Request, new: NewRide) -> Response {
  database.write(request, caller, (state, tx) => {
    access.permit(tx, :register)
    if state.rides.has(new.id) {
      fail error.conflict("that ride is registered", code: "id_taken")
    }

    state.rides.insert(new.id, Ride { name: new.name })
    Created(RideView { id: new.id, name: new.name }).respond()
  })
}

fn list(_: SignedIn<Text>, request: Request, query: PageQuery) -> Listing<RideView> {
  database.read(request, state => {
    rides = state.rides.all()
    listing(rides.page(query.cursor, query.limit, (id, ride) => RideView { id, name: ride.name }))
  })
}
