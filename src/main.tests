// Scenes about the server as a whole.
import codec
import json
import sha256
import tasks
import server/access_test { Customer }
import server/request_search
import server/scenarios { Reply, anonymous, move_clock, power_loss, reload_config, start }
import ./park {
  add_component, add_ride, add_vehicle, clearance, correct_move, cycles, inspect, is_forbidden,
  lock_out, log_trips, makers_manual, may_open, mechanic, move, now, operator, other_mechanic,
  person, retire, run_for_an_hour, set_requirements, staff_file, supervisor, void_as, with_comet,
  with_server, with_two_rides,
}

with scenarios

test "only those in the staff file can sign in" {
  with_server(() => {
    expect anonymous().get("/healthz").status() == 200
    expect anonymous().get("/rides").status() == 401
    expect person("nobody").get("/rides").status() == 401
    expect operator().get("/rides").status() == 200
  })
}

test "a change to the staff file takes effect without a restart" {
  with_server(() => {
    reload_config([("staff.txt", staff_file.replace("olive", "oscar"))])
    expect operator().get("/rides").status() == 401
    expect person("oscar").get("/rides").status() == 200
  })
}

test "a role with any other number may only read" {
  with_two_rides(() => {
    reload_config([("staff.txt", staff_file + "rita 9 token-that-belongs-to-rita\n")])
    expect person("rita").get("/rides/comet/clearance").status() == 200
    for (path, body) in [
      ("/rides/comet/lockouts", `{"reason":"brakes"}`),
      ("/components/wheel-1/inspections", `{"outcome":"passed"}`),
      ("/vehicles/car-1/cycles", `{"count":5,"from":"2027-03-02T10:00:00Z"}`),
      ("/rides", `{"id":"rocket","name":"The Rocket"}`),
    ] {
      expect is_forbidden(person("rita").post(path, body), "wrong_role")
    }
  })
}

test "the staff file may have a token's hash in its place, and the hash signs nobody in" {
  with_two_rides(() => {
    token = "token-that-belongs-to-mia"
    hash = codec.hex(sha256.sha256(token))
    reload_config([("staff.txt", staff_file.replace(token, "sha256:{hash}"))])
    expect mechanic().get("/rides").status() == 200
    for copied in [hash, "sha256:{hash}"] {
      reader = anonymous().with_header("authorization", "Bearer {copied}")
      expect reader.get("/rides").status() == 401
    }
  })
}

test "a lockout that's placed as another is removed still closes the ride" {
  with_comet(() => {
    mias = lock_out(mechanic(), "comet")
    simulate(only: [], () => {
      _ = tasks.all(
        () => { expect mechanic().delete(mias).status() == 204 },
        () => { expect supervisor().delete(mias).status() == 403 },
        () => {
          _ = lock_out(other_mechanic(), "comet")
          expect not may_open("comet")
        },
      )
    })

    expect clearance("comet").int_at("lockouts.size") == 1
  })
}

test "counts add up when logging, moving and voiding happen at once" {
  with_comet(() => {
    opening = now()
    typo = run_for_an_hour("car-1", 1_000)
    closing = now()
    simulate(only: [], () => {
      statuses = tasks.map_index(5, i => match i {
        0 | 1 => void_as(supervisor(), typo).status()
        2 => move("wheel-1", "car-2").status()
        3 => log_trips("car-1", 10, opening, closing).status()
        else => log_trips("car-2", 3, opening, closing).status()
      })

      expect statuses.sorted() == [200, 201, 201, 201, 409]
    })

    expect cycles("wheel-1") == 10 and cycles("wheel-2") == 3
  })
}

// Sends one of three writes, with a key that makes it safe to send again.
fn write_once(which: Int, opening: Moment) -> Reply {
  (by, path, body) = match which {
    0 => (mechanic(), "/rides/comet/lockouts", copy `{"reason":"brakes"}`)
    1 => (mechanic(), "/components/wheel-2/inspections", copy `{"outcome":"failed"}`)
    else => (
      operator(),
      "/vehicles/car-1/cycles",
      json.object().put("count", 10).put("from", "{opening}").finish(),
    )
  }

  by.with_header("idempotency-key", "key-{which}").post(path, body)
}

test "whatever fails, an acknowledged entry is kept and a retry doesn't count twice" {
  set_time_limit(5m)
  with_comet(() => {
    opening = now()
    move_clock(1h)
    replies = simulate(() => tasks.map_index(3, i => write_once(i, opening)))

    answer = clearance("comet")
    if replies[0].end is :status(201) { expect answer.int_at("lockouts.size") == 1 }
    if replies[1].end is :status(201) { expect answer.contains("failed_inspection") }
    if replies[2].end is :status(201) { expect cycles("wheel-1") == 10 }

    for i in 0..3 { expect write_once(i, opening).status() == 201 }
    power_loss()
    start([])
    expect clearance("comet").int_at("lockouts.size") == 1 and cycles("wheel-1") == 10
    expect operator().get("/components/wheel-2/inspections").int_at("items.size") == 2
  })
}

// The next two tests find each route by themselves, and copy requests from this set-up. The staff
// share everything, so they're about roles and not about keeping customers apart.
fn set_up_ride(name: Str) -> Customer {
  (car, wheel) = ("{name}-car", "{name}-wheel")
  add_ride(name)
  _ = set_requirements(name, makers_manual)
  add_vehicle(car, name)
  add_component(wheel)
  expect move(wheel, car).status() == 201
  removal = `{"vehicle":null,"is_correction":false}`
  expect mechanic().post("/components/{wheel}/moves", removal).status() == 201
  expect correct_move(wheel, car, now() - 1h).status() == 201
  expect void_as(mechanic(), inspect(wheel, "failed")).status() == 200
  expect void_as(supervisor(), run_for_an_hour(car, 5)).status() == 200
  expect mechanic().delete(lock_out(mechanic(), name)).status() == 204
  _ = inspect(wheel, "passed")
  _ = run_for_an_hour(car, 5)
  _ = lock_out(mechanic(), name)
  for id in ["{name}-scrap", "{name}-spare"] { add_component(id) }
  expect retire("{name}-scrap").status() == 200
  Customer {
    people: [supervisor(), mechanic(), other_mechanic(), operator()],
    refused: [
      (operator(), "POST PUT DELETE /* except /vehicles/:vehicle_id/cycles"),
      (supervisor(), "POST DELETE /rides/:ride_id/lockouts/*"),
      (supervisor(), "POST /components/:component_id/* except /components/:component_id/retire"),
      (mechanic(), "POST /components/:component_id/retire"),
      (mechanic(), "POST /vehicles/*"),
      (mechanic(), "POST /rides/:ride_id/requirements"),
    ],
  }
}

test "no route lets in a stranger or the wrong role" {
  set_time_limit(5m)
  access_test.run(with_server, set_up_ride, [:shared("/*")])
}

test "no sequence of requests breaks a rule" (seed: request_search.Seed) {
  set_time_limit(5m)
  request_search.run(with_server, seed, set_up_ride)
}
