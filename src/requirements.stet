// Recording what a ride requires, and listing all that it has ever required.
import json { Json }
import server/http { Created, Reply, Request, Response, SignedIn }
import server/verbs { Verbs }
import ./access
import ./paging { Listing, PageQuery, listing }
import ./state { database, Part, Parts, Quantity, Remark, Requirements }

// The longest valid body is about 146 KB, from a client that escapes each of its characters.
const max_body = 262_144

pub fn add_routes(edit router: http.Router<Text>) {
  router.with(http.Options { max_body }, group => {
    group.write("POST /rides/:ride_id/requirements", record)
  })

  router.read("GET /rides/:ride_id/requirements", list)
}

data NewRequirements is Json {
  min_vehicles: Quantity,
  max_vehicles: Quantity,
  parts: Parts,
  reason: Remark,
} where min_vehicles <= max_vehicles, "min_vehicles can't be above max_vehicles"

data RequirementsView is Json {
  id: Text,
  min_vehicles: Int,
  max_vehicles: Int,
  parts: List<Part>,
  reason: Text,
  by: Text,
  at: Moment,
}

fn view(id: Str, requirements: Requirements) -> RequirementsView {
  Requirements { min_vehicles, max_vehicles, parts, reason, by, at } = requirements
  RequirementsView { id, min_vehicles, max_vehicles, parts, reason, by, at }
}

fn record(
  caller: SignedIn<Text>,
  request: Request,
  ride_id: Str,
  new: NewRequirements,
) -> Response {
  database.write(request, caller, (state, tx) => {
    access.permit(tx, :set_requirements)
    var ride = state.ride(ride_id)

    id = tx.new_id()
    NewRequirements { min_vehicles, max_vehicles, parts, reason } = new
    requirements = Requirements {
      min_vehicles,
      max_vehicles,
      parts,
      reason,
      by: tx.user_id,
      at: tx.now,
    }

    state.requirements.insert((ride_id, id), requirements)
    ride.requirements = id
    state.rides.put(ride_id, ride)
    Created(view(id, requirements)).respond()
  })
}

fn list(
  _: SignedIn<Text>,
  request: Request,
  ride_id: Str,
  query: PageQuery,
) -> Listing<RequirementsView> {
  database.read(request, state => {
    _ = state.ride(ride_id)
    newest_first = state.requirements.all().under(ride_id).reversed()
    listing(newest_first.page(query.cursor, query.limit, ((_, id), row) => view(id, row)))
  })
}
