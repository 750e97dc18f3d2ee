import tasks
import server/scenarios { reload_config }
import ./park {
  add_ride, clearance, expect_causes, expect_cleared, is_conflict, is_forbidden, lock_out, may_open,
  mechanic, move_vehicle_as, operator, other_mechanic, staff_file, supervisor, with_server,
  with_three_rides, with_two_rides,
}

with scenarios

test "only a mechanic places a lockout, and only on a ride that exists" {
  with_server(() => {
    add_ride("comet")
    body = `{"reason":"brakes"}`
    expect operator().post("/rides/comet/lockouts", body).status() == 403
    expect supervisor().post("/rides/comet/lockouts", body).status() == 403
    expect mechanic().post("/rides/comit/lockouts", body).status() == 404
    expect mechanic().post("/rides/comet/lockouts", body).text_at("mechanic") == "mia"
  })
}

test "only the mechanic who placed a lockout removes it, and its record stays" {
  with_server(() => {
    add_ride("comet")
    lockout = lock_out(mechanic(), "comet")
    for other in [other_mechanic(), supervisor(), operator()] {
      expect is_forbidden(other.delete(lockout), "not_your_lockout")
    }

    expect operator().get("/rides/comet/lockouts").json_at("items.0.removed_at") == "null"
    expect mechanic().delete(lockout).status() == 204
    expect is_conflict(mechanic().delete(lockout), "already_removed")
    expect operator().get("/rides/comet/lockouts").is_time_near("items.0.removed_at", 0s)
  })
}

test "a mechanic who is promoted can still remove their own lockout" {
  with_server(() => {
    add_ride("comet")
    lockout = lock_out(mechanic(), "comet")
    reload_config([("staff.txt", staff_file.replace("mia 2", "mia 3"))])
    expect mechanic().post("/rides/comet/lockouts", `{"reason":"brakes"}`).status() == 403
    expect mechanic().delete(lockout).status() == 204
  })
}

test "a used key gets its first reply even for a removed lockout, so locking again takes a new one" {
  with_two_rides(() => {
    (path, body) = ("/rides/comet/lockouts", `{"reason":"brakes"}`)
    retrying = mechanic().with_header("idempotency-key", "first")
    first = retrying.post(path, body)
    expect mechanic().delete("{path}/{first.text_at("id")}").status() == 204

    again = retrying.post(path, body)
    expect again.status() == 201 and again.body == first.body
    expect_cleared("comet")

    expect mechanic().with_header("idempotency-key", "second").post(path, body).status() == 201
    expect_causes("comet", lockouts: ["mia"])
  })
}

fn ride_of_car_2() -> Text { operator().get("/vehicles/car-2").text_at("ride") }

test "no vehicle leaves a ride that someone else has locked out, though one may join it" {
  with_three_rides(() => {
    lockout = lock_out(mechanic(), "comet")
    expect is_conflict(move_vehicle_as(other_mechanic(), "car-2", "meteor"), "locked_out")
    expect is_conflict(move_vehicle_as(other_mechanic(), "car-2", none), "locked_out")
    expect move_vehicle_as(other_mechanic(), "car-2", "moon").status() == 404
    expect ride_of_car_2() == "comet"

    for car in ["car-2", "car-3"] {
      expect move_vehicle_as(other_mechanic(), car, "comet").status() == 200
    }

    expect other_mechanic().post("/components/wheel-2/moves", `{"vehicle":null}`).status() == 201
    expect mechanic().delete(lockout).status() == 204
    expect move_vehicle_as(other_mechanic(), "car-2", "meteor").status() == 200
  })
}

test "a mechanic's own lockout doesn't stop them moving a vehicle, and stays with its ride" {
  with_three_rides(() => {
    _ = lock_out(mechanic(), "comet")
    maxs = lock_out(other_mechanic(), "comet")
    for by in [mechanic(), other_mechanic()] {
      expect is_conflict(move_vehicle_as(by, "car-2", "meteor"), "locked_out")
    }

    expect is_forbidden(move_vehicle_as(operator(), "car-2", "meteor"), "wrong_role")

    expect other_mechanic().delete(maxs).status() == 204
    expect move_vehicle_as(mechanic(), "car-2", "meteor").status() == 200
    expect not may_open("comet") and clearance("comet").text_at("lockouts.0.mechanic") == "mia"
    expect may_open("meteor")
  })
}

test "the lockout of a mechanic who is promoted holds its vehicles until they remove it" {
  with_two_rides(() => {
    lockout = lock_out(mechanic(), "comet")
    reload_config([("staff.txt", staff_file.replace("mia 2", "mia 3"))])
    expect is_conflict(move_vehicle_as(other_mechanic(), "car-2", "meteor"), "locked_out")
    expect is_forbidden(move_vehicle_as(mechanic(), "car-2", "meteor"), "wrong_role")

    expect mechanic().delete(lockout).status() == 204
    expect move_vehicle_as(other_mechanic(), "car-2", "meteor").status() == 200
  })
}

test "a vehicle that's seen on a ride once it's locked out stays there, whatever was under way" {
  with_three_rides(() => {
    (seen_on, reply) = simulate(
      only: [],
      () => tasks.all(
        () => {
          _ = lock_out(mechanic(), "comet")
          ride_of_car_2()
        },
        () => move_vehicle_as(other_mechanic(), "car-2", "meteor"),
      ),
    )

    expect ride_of_car_2() == seen_on
    expect reply.status() == if seen_on == "comet" { 409 } else { 200 }
  })
}
