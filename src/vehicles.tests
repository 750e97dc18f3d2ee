import server/scenarios
import ./park { add_ride, add_vehicle, mechanic, operator, supervisor, with_server }

with scenarios

test "a supervisor registers a vehicle once, on a ride that exists" {
  with_server(() => {
    car = `{"id":"car-1","ride":"comet"}`
    expect supervisor().post("/vehicles", car).status() == 404
    add_ride("comet")
    expect mechanic().post("/vehicles", car).status() == 403
    expect supervisor().post("/vehicles", car).status() == 201
    expect supervisor().post("/vehicles", car).text_at("error") == "id_taken"
    expect operator().get("/vehicles").json_at("items") == "[{car}]"
  })
}

test "a mechanic moves a vehicle to another ride, or to none" {
  with_server(() => {
    for ride in ["comet", "meteor"] { add_ride(ride) }
    add_vehicle("car-1", "comet")
    path = "/vehicles/car-1/ride"
    expect supervisor().put(path, `{"ride":null}`).status() == 403
    expect mechanic().put(path, `{}`).status() == 400
    expect mechanic().put(path, `{"ride":"moon"}`).status() == 404
    expect mechanic().put("/vehicles/car-2/ride", `{"ride":"meteor"}`).status() == 404

    for ride in [`"meteor"`, "null"] {
      expect mechanic().put(path, "\{\"ride\":{ride}}").status() == 200
      expect operator().get("/vehicles").json_at("items.0.ride") == ride
    }
  })
}
