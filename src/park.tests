// What the scenes share: the real server on a simulated machine, and the park's staff.
import json
import time
import server/scenarios { Reply, TestClient, as_user, checkpoint, move_clock }
import ./main

pub const staff_file = """
  olive 1 [REDACTED]olive
  mia 2 [REDACTED]mia
  max 2 [REDACTED]max
  sue 3 [REDACTED]sue

  """

pub fn with_server(scene: fn()) {
  scenarios.run(main.main, files: [("staff.txt", staff_file)], scene)
}

pub fn person(name: Str) -> TestClient {
  as_user(name).with_header("authorization", "Bearer [REDACTED]{name}")
}

pub fn operator() -> TestClient { person("olive") }
pub fn mechanic() -> TestClient { person("mia") }
pub fn other_mechanic() -> TestClient { person("max") }
pub fn supervisor() -> TestClient { person("sue") }

// The server's time.
pub fn now() -> Moment { Moment.from_ms(checkpoint().at) }

// A time in the month that every scene starts in, as in `march(1, "09:00:00")`.
pub fn march(day: Int, time_of_day: Str) -> Moment {
  time.parse("2027-03-{day.zero_pad(2)}T{time_of_day}Z") else panic("that isn't a time")
}

pub fn set_clock(to: Moment) { move_clock(to - now()) }

pub fn time_in(reply: Reply, path: Str) -> Moment { json.decode<Moment>(reply.json_at(path)) }

fn is_error(reply: Reply, status: Int, code: Str) -> Bool {
  reply.status() == status and reply.text_at("error") == code
}

pub fn is_bad_request(reply: Reply, code: Str) -> Bool { is_error(reply, 400, code) }
pub fn is_forbidden(reply: Reply, code: Str) -> Bool { is_error(reply, 403, code) }
pub fn is_conflict(reply: Reply, code: Str) -> Bool { is_error(reply, 409, code) }

pub fn add_ride(id: Str) {
  body = json.object().put("id", id).put("name", "The {id}").finish()
  expect supervisor().post("/rides", body).status() == 201
}

// Each part is a kind and its count.
pub fn requirements_body(min_vehicles: Int, max_vehicles: Int, parts: [(Text, Int)]) -> Text {
  json.object()
    .put("min_vehicles", min_vehicles)
    .put("max_vehicles", max_vehicles)
    .put("parts", parts.map(((kind, count)) => PartRequest { kind, count }))
    .put("reason", "maker's manual")
    .finish()
}

data PartRequest is json.Json { kind: Text, count: Int }

pub const makers_manual = requirements_body(2, 3, [("wheel", 2), ("lap bar", 1)])

// Returns their id.
pub fn set_requirements(ride: Str, body: Str) -> Text {
  supervisor().post("/rides/{ride}/requirements", body).text_at("id")
}

pub fn add_vehicle(id: Str, ride: Str) {
  body = json.object().put("id", id).put("ride", ride).finish()
  expect supervisor().post("/vehicles", body).status() == 201
}

pub fn move_vehicle_as(by: TestClient, id: Str, ride: Text?) -> Reply {
  by.put("/vehicles/{id}/ride", json.object().put("ride", ride).finish())
}

pub fn move_vehicle(id: Str, ride: Text?) {
  expect move_vehicle_as(mechanic(), id, ride).status() == 200
}

// It's due for inspection every 7 days or 100 cycles.
pub fn add_component(id: Str, kind: Str = "wheel") {
  intervals = json.object().put("days", 7).put("cycles", 100)
  body = json.object().put("id", id).put("kind", kind).object("intervals", intervals).finish()
  expect supervisor().post("/components", body).status() == 201
}

pub fn retire(component: Str, reason: Str = "cracked hub") -> Reply {
  supervisor().post("/components/{component}/retire", json.object().put("reason", reason).finish())
}

pub fn move(component: Str, vehicle: Text?, at: Moment? = none) -> Reply {
  body = json.object().put("vehicle", vehicle).put("at", at).finish()
  mechanic().post("/components/{component}/moves", body)
}

pub fn correct_move(component: Str, vehicle: Text?, at: Moment?) -> Reply {
  body = json.object().put("vehicle", vehicle).put("at", at).put("is_correction", true).finish()
  mechanic().post("/components/{component}/moves", body)
}

// So that the vehicle's trips are still accepted once its wheel has left.
pub fn fit_lap_bar(vehicle: Str) {
  add_component("bar", "lap bar")
  expect move("bar", vehicle).status() == 201
}

pub fn try_to_inspect(component: Str, outcome: Str) -> Reply {
  body = json.object().put("outcome", outcome).finish()
  mechanic().post("/components/{component}/inspections", body)
}

// Returns the inspection's path.
pub fn inspect(component: Str, outcome: Str) -> Text {
  "/components/{component}/inspections/{try_to_inspect(component, outcome).text_at("id")}"
}

pub fn faults(component: Str) -> Text {
  operator().get("/components/{component}").json_at("faults")
}

data TripsRequest is json.Json { count: Int, from: Moment, to: Moment? }

pub fn log_trips(vehicle: Str, count: Int, from: Moment, to: Moment? = none) -> Reply {
  operator().post("/vehicles/{vehicle}/cycles", json.encode(TripsRequest { count, from, to }))
}

// Lets an hour pass, logs the trips that were made in it, and returns the entry's path.
pub fn run_for_an_hour(vehicle: Str, count: Int) -> Text {
  from = now()
  move_clock(1h)
  "/vehicles/{vehicle}/cycles/{log_trips(vehicle, count, from).text_at("id")}"
}

pub fn void_as(by: TestClient, entry: Str) -> Reply {
  by.post("{entry}/void", `{"reason":"a mistake"}`)
}

pub fn cycles(component: Str) -> Int { operator().get("/components/{component}").int_at("cycles") }

pub fn cycles_since(component: Str) -> Int {
  operator().get("/components/{component}").int_at("last_inspection.cycles_since")
}

// Returns the lockout's path.
pub fn lock_out(by: TestClient, ride: Str) -> Text {
  id = by.post("/rides/{ride}/lockouts", `{"reason":"brakes"}`).text_at("id")
  "/rides/{ride}/lockouts/{id}"
}

pub fn clearance(ride: Str) -> Reply { operator().get("/rides/{ride}/clearance") }
pub fn may_open(ride: Str) -> Bool { clearance(ride).json_at("may_open") == "true" }

// Expects these to be the ride's only causes, in this order, so that it may open just if there are
// none.
pub fn expect_causes(
  ride: Str,
  lockouts: [Str] = [],                     // each one's mechanic
  faults: [(Str, Str)] = [],                // a component and its only fault
  future_moves: [(Str, Str, Moment)] = [],  // a component, a vehicle and a time
  wrong_vehicle_count: Str = "null",        // as JSON
  wrong_parts: [(Str, Str, Int, Int)] = [],
) {
  answer = clearance(ride)
  expect answer.int_at("lockouts.size") == lockouts.size
  for i, name in lockouts { expect answer.text_at("lockouts.{i}.mechanic") == name }

  expect answer.int_at("faulty_components.size") == faults.size
  for i, (component, fault) in faults {
    expect answer.text_at("faulty_components.{i}.id") == component
    expect answer.json_at("faulty_components.{i}.faults") == "[{json.quote(fault)}]"
  }

  expect answer.json_at("future_moves") == future_moves_json(future_moves)
  expect answer.json_at("wrong_vehicle_count") == wrong_vehicle_count
  expect answer.json_at("wrong_parts") == wrong_parts_json(wrong_parts)

  has_no_cause = lockouts.is_empty()
    and faults.is_empty()
    and future_moves.is_empty()
    and wrong_vehicle_count == "null"
    and wrong_parts.is_empty()
  expect answer.json_at("may_open") == "{has_no_cause}"
}

pub fn expect_cleared(ride: Str) { expect_causes(ride) }

fn future_moves_json(moves: [(Str, Str, Moment)]) -> Text {
  objects = moves.map(((component, vehicle, at)) => {
    json.object().put("component", component).put("vehicle", vehicle).put("at", at).finish()
  })

  "[{objects.join(",")}]"
}

// Each item is a vehicle, a kind, the count that's required and the count that's fitted.
pub fn wrong_parts_json(items: [(Str, Str, Int, Int)]) -> Text {
  objects = items.map(((vehicle, kind, required, fitted)) => {
    json.object()
      .put("vehicle", vehicle)
      .put("kind", kind)
      .put("required", required)
      .put("fitted", fitted)
      .finish()
  })

  "[{objects.join(",")}]"
}

// Registers a component, fits it to the vehicle, and has it pass inspection.
fn add_sound_component(id: Str, kind: Str, vehicle: Str) {
  add_component(id, kind)
  expect move(id, vehicle).status() == 201
  _ = inspect(id, "passed")
}

// Each car has the wheel of its own number, which has just passed inspection.
fn add_ride_with_cars(ride: Str, car_numbers: [Int]) {
  add_ride(ride)
  for n in car_numbers {
    add_vehicle("car-{n}", ride)
    add_sound_component("wheel-{n}", "wheel", "car-{n}")
  }
}

// The ride "comet" has wheel-1 on car-1 and wheel-2 on car-2, which have just passed inspection.
pub fn with_comet(scene: fn()) {
  with_server(() => {
    add_ride_with_cars("comet", [1, 2])
    scene()
  })
}

// "comet" has car-1 and car-2, and "meteor" has car-3. Each has the wheel of its own number, which
// was fitted and passed inspection at 08:00 on 1 March. It's now 18:00 on the 2nd.
pub fn with_two_rides(scene: fn()) {
  with_server(() => {
    set_clock(march(1, "08:00:00"))
    add_ride_with_cars("comet", [1, 2])
    add_ride_with_cars("meteor", [3])
    set_clock(march(2, "18:00:00"))
    scene()
  })
}

// "comet" has car-1 and car-2, "meteor" has car-3 and "rocket" has car-4. Each has the wheel of its
// own number, which was fitted and passed inspection at 08:00 on 1 March.
pub fn with_three_rides(scene: fn()) {
  with_server(() => {
    set_clock(march(1, "08:00:00"))
    add_ride_with_cars("comet", [1, 2])
    add_ride_with_cars("meteor", [3])
    add_ride_with_cars("rocket", [4])
    scene()
  })
}

// "comet" has car-1, with wheel-1, wheel-2 and bar-1, and car-2, with wheel-3, wheel-4 and bar-2.
// All were fitted and passed inspection a day ago. It requires `makers_manual`, whose id the scene
// is given. "meteor" has no vehicles and no requirements.
pub fn with_complete_comet(scene: fn(Str)) {
  with_server(() => {
    for ride in ["comet", "meteor"] { add_ride(ride) }
    for n in 1..=2 {
      car = "car-{n}"
      add_vehicle(car, "comet")
      for wheel in [2 * n - 1, 2 * n] { add_sound_component("wheel-{wheel}", "wheel", car) }
      add_sound_component("bar-{n}", "lap bar", car)
    }

    move_clock(24h)
    scene(set_requirements("comet", makers_manual))
  })
}
