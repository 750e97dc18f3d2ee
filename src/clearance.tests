import server/scenarios { day, kill, move_clock, start }
import ./park {
  add_component, add_ride, clearance, inspect, lock_out, may_open, mechanic, move, move_vehicle,
  operator, other_mechanic, with_comet,
}

with scenarios

test "a ride with nothing against it may open, and an unknown ride gets no answer" {
  with_comet(() => {
    expect may_open("comet") and clearance("comet").int_at("components_checked") == 2
    expect operator().get("/rides/comit/clearance").status() == 404
  })
}

test "a ride stays closed until the last of its lockouts is removed" {
  with_comet(() => {
    add_ride("meteor")
    (mias, maxs) = (lock_out(mechanic(), "comet"), lock_out(other_mechanic(), "comet"))
    expect not may_open("comet") and may_open("meteor")

    expect mechanic().delete(mias).status() == 204
    expect not may_open("comet") and clearance("comet").text_at("lockouts.0.mechanic") == "max"

    expect other_mechanic().delete(maxs).status() == 204
    expect may_open("comet")
  })
}

test "a refusal names every cause" {
  with_comet(() => {
    for by in [mechanic(), other_mechanic()] { _ = lock_out(by, "comet") }
    _ = inspect("wheel-1", "failed")
    add_component("wheel-3")
    expect move("wheel-3", "car-2").status() == 201
    move_clock(day * 7)

    refusal = clearance("comet")
    expect refusal.json_at("may_open") == "false" and refusal.int_at("lockouts.size") == 2
    expect refusal.json_at("faulty_components")
      == "["
        + [
          `{"id":"wheel-1","kind":"wheel","vehicle":"car-1","faults":["failed_inspection","overdue_by_days"]}`,
          `{"id":"wheel-2","kind":"wheel","vehicle":"car-2","faults":["overdue_by_days"]}`,
          `{"id":"wheel-3","kind":"wheel","vehicle":"car-2","faults":["not_inspected"]}`,
        ].join(",")
        + "]"
  })
}

test "a failed component closes whichever ride it's on" {
  with_comet(() => {
    add_ride("meteor")
    _ = inspect("wheel-1", "failed")
    move_vehicle("car-1", "meteor")
    expect may_open("comet") and not may_open("meteor")

    expect move("wheel-1", "car-2").status() == 201
    expect not may_open("comet") and may_open("meteor")

    expect move("wheel-1", none).status() == 201
    expect may_open("comet") and may_open("meteor")
  })
}
