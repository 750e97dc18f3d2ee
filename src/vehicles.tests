import server/scenarios
import ./park {
  add_ride, add_vehicle, inspect, is_conflict, mechanic, move_vehicle, move_vehicle_as, operator,
  requirements_body, set_requirements, supervisor, with_complete_comet, with_server,
  wrong_parts_json,
}

with scenarios

test "a supervisor registers a vehicle once, on a ride that exists" {
  with_server(() => {
    car = `{"id":"car-1","ride":"comet"}`
    expect supervisor().post("/vehicles", car).status() == 404
    add_ride("comet")
    expect mechanic().post("/vehicles", car).status() == 403
    expect supervisor().post("/vehicles", car).status() == 201
    expect is_conflict(supervisor().post("/vehicles", car), "id_taken")
    expect operator().get("/vehicles").json_at("items") == "[{car}]"
  })
}

test "a mechanic moves a vehicle to another ride, or to none" {
  with_server(() => {
    for ride in ["comet", "meteor"] { add_ride(ride) }
    add_vehicle("car-1", "comet")
    expect move_vehicle_as(supervisor(), "car-1", none).status() == 403
    expect mechanic().put("/vehicles/car-1/ride", `{}`).status() == 400
    expect move_vehicle_as(mechanic(), "car-1", "moon").status() == 404
    expect move_vehicle_as(mechanic(), "car-2", "meteor").status() == 404

    move_vehicle("car-1", "meteor")
    expect operator().get("/vehicles").json_at("items.0.ride") == `"meteor"`
    move_vehicle("car-1", none)
    expect operator().get("/vehicles").json_at("items.0.ride") == "null"
  })
}

// Expects all that's shown of car-1, which has these components.
fn expect_car(query: Str, ride: Text?, wrong_parts: [(Str, Str, Int, Int)], fitted: [Str]) {
  shown = fitted.map(id => operator().get("/components/{id}").body)
  for by in [operator(), mechanic(), supervisor()] {
    car = by.get("/vehicles/car-1{query}")
    expect car.text_at("id") == "car-1" and car.json_at("ride") == json.encode(ride)
    expect car.json_at("wrong_parts") == wrong_parts_json(wrong_parts)
    expect car.json_at("components") == "[{shown.join(",")}]"
  }
}

test "any staff see a vehicle's components, and its wrong parts on its own ride or another" {
  with_complete_comet(_ => {
    fitted: [Str] = ["bar-1", "wheel-1", "wheel-2"]
    _ = set_requirements("meteor", requirements_body(1, 1, [("WHEEL", 4)]))
    expect_car("", "comet", [], fitted)
    expect_car("?ride=meteor", "comet", [("car-1", "WHEEL", 4, 2)], fitted)

    move_vehicle("car-1", "meteor")
    expect_car("", "meteor", [("car-1", "WHEEL", 4, 2)], fitted)
    expect_car("?ride=comet", "meteor", [], fitted)

    move_vehicle("car-1", none)
    expect_car("", none, [], fitted)
    expect_car("?ride=meteor", none, [("car-1", "WHEEL", 4, 2)], fitted)
  })
}

test "a vehicle shows just what's fitted now, and lacks nothing for a ride with no requirements" {
  with_complete_comet(_ => {
    expect park.move("wheel-1", none).status() == 201
    _ = inspect("wheel-2", "failed")
    expect_car("", "comet", [("car-1", "wheel", 2, 1)], ["bar-1", "wheel-2"])
    expect_car("?ride=meteor", "comet", [], ["bar-1", "wheel-2"])
  })
}

test "an unknown vehicle isn't shown, and nor is one for an unknown ride" {
  with_complete_comet(_ => {
    for rest in ["nope", "nope?ride=comet", "car-1?ride=nope", "car-1?ride=Comet", "car-1?ride="] {
      expect operator().get("/vehicles/{rest}").status() == 404
    }
  })
}
