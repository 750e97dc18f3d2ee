import server/scenarios { day, kill, move_clock, start }
import ./park {
  add_component, add_vehicle, clearance, correct_move, cycles, expect_causes, expect_cleared,
  inspect, lock_out, may_open, mechanic, move, move_vehicle, now, operator, requirements_body,
  run_for_an_hour, set_requirements, time_in, with_complete_comet,
}

with scenarios

test "a failed wheel closes its ride until it's replaced by one that has passed" {
  with_complete_comet(id => {
    expect_cleared("comet")
    expect_cleared("meteor")
    expect clearance("comet").text_at("requirements") == id
    expect clearance("meteor").json_at("requirements") == "null"

    _ = inspect("wheel-1", "failed")
    expect_causes("comet", faults: [("wheel-1", "failed_inspection")])

    expect move("wheel-1", none).status() == 201
    expect_causes("comet", wrong_parts: [("car-1", "wheel", 2, 1)])

    add_component("wheel-5", " Wheel")
    expect move("wheel-5", "car-1").status() == 201
    expect_causes("comet", faults: [("wheel-5", "not_inspected")])

    _ = inspect("wheel-5", "passed")
    expect_cleared("comet")
  })
}

test "a wheel too many closes its ride, but refuses no move and no trips" {
  with_complete_comet(_ => {
    add_component("wheel-5")
    _ = inspect("wheel-5", "passed")
    expect move("wheel-5", "car-1").status() == 201
    expect_causes("comet", wrong_parts: [("car-1", "wheel", 2, 3)])

    _ = run_for_an_hour("car-1", 10)
    for id in ["wheel-1", "wheel-2", "wheel-5", "bar-1"] { expect cycles(id) == 10 }

    expect move("wheel-1", none).status() == 201
    expect_cleared("comet")
  })
}

test "wrong parts are named in order beside other causes, and follow a correction" {
  with_complete_comet(_ => {
    at = time_in(move("bar-1", "car-2"), "at")
    expect move("wheel-1", none).status() == 201
    _ = inspect("wheel-3", "failed")
    _ = lock_out(mechanic(), "comet")
    if each(false, true) {
      kill()
      start([])
    }

    failed = [("wheel-3", "failed_inspection")]
    wrong = [("car-1", "wheel", 2, 1), ("car-1", "lap bar", 1, 0), ("car-2", "lap bar", 1, 2)]
    expect_causes("comet", lockouts: ["mia"], faults: failed, wrong_parts: wrong)
    expect clearance("comet").json_at("faulty_components")
      == `[{"id":"wheel-3","kind":"wheel","vehicle":"car-2","faults":["failed_inspection"]}]`

    expect correct_move("bar-1", "car-1", at).status() == 201
    expect_causes("comet", lockouts: ["mia"], faults: failed, wrong_parts: wrong[..1])
  })
}

test "too few or too many vehicles close a ride, and an incomplete one still counts" {
  with_complete_comet(_ => {
    move_vehicle("car-2", none)
    expect move("wheel-3", none).status() == 201
    expect_causes("comet", wrong_vehicle_count: `{"min":2,"max":3,"actual":1}`)

    move_vehicle("car-2", "comet")
    expect move("wheel-3", "car-2").status() == 201
    add_vehicle("car-3", "comet")
    missing = [
      ("car-3", "wheel", 2, 0),
      ("car-3", "lap bar", 1, 0),
      ("car-4", "wheel", 2, 0),
      ("car-4", "lap bar", 1, 0),
    ]
    expect_causes("comet", wrong_parts: missing[..2])

    add_vehicle("car-4", "comet")
    expect_causes(
      "comet",
      wrong_vehicle_count: `{"min":2,"max":3,"actual":4}`,
      wrong_parts: missing,
    )
  })
}

test "a vehicle is judged by the ride that it's now on" {
  with_complete_comet(_ => {
    _ = set_requirements("meteor", requirements_body(1, 1, [("WHEEL", 4)]))
    expect_causes("meteor", wrong_vehicle_count: `{"min":1,"max":1,"actual":0}`)

    move_vehicle("car-1", "meteor")
    expect_causes("meteor", wrong_parts: [("car-1", "WHEEL", 4, 2)])
  })
}

test "the last requirements recorded replace the others whole, whatever the clock read" {
  with_complete_comet(first => {
    move_clock(day * 3)
    second = set_requirements("comet", requirements_body(2, 3, [("wheel", 3)]))
    move_clock(day * -3)
    expect_causes("comet", wrong_parts: [("car-1", "wheel", 3, 2), ("car-2", "wheel", 3, 2)])

    third = set_requirements("comet", requirements_body(2, 3, [("lap bar", 1)]))
    expect may_open("comet") and clearance("comet").text_at("requirements") == third

    move_clock(day * 4)
    kill()
    start([])
    expect may_open("comet") and clearance("comet").text_at("requirements") == third

    listed = operator().get("/rides/comet/requirements")
    expect listed.int_at("items.size") == 3
    for i, (id, days_ago) in [(third, 4), (second, 1), (first, 4)] {
      expect listed.text_at("items.{i}.id") == id and listed.text_at("items.{i}.by") == "sue"
      expect listed.text_at("items.{i}.reason") == "maker's manual"
      age = now() - time_in(listed, "items.{i}.at")
      expect day * days_ago <= age < day * days_ago + 1m
    }
  })
}

test "a kind that isn't listed may be fitted in any number, and has to be fit to run" {
  with_complete_comet(_ => {
    for id in ["horn-1", "horn-2"] {
      add_component(id, "horn")
      expect move(id, "car-1").status() == 201
      expect_causes("comet", faults: [(id, "not_inspected")])

      _ = inspect(id, "passed")
      expect_cleared("comet")
    }
  })
}
