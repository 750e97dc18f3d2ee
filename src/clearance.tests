import server/scenarios { day, kill, move_clock, start }
import ./park {
  add_component, add_ride, clearance, correct_move, expect_causes, expect_cleared, inspect,
  is_conflict, lock_out, log_trips, march, may_open, mechanic, move, move_vehicle, now, operator,
  other_mechanic, set_clock, time_in, with_comet, with_three_rides,
}

with scenarios

test "a ride with nothing against it may open, and an unknown ride gets no answer" {
  with_comet(() => {
    expect may_open("comet") and clearance("comet").int_at("components_checked") == 2
    expect operator().get("/rides/comit/clearance").status() == 404
  })
}

test "a ride stays closed until the last of its lockouts is removed" {
  with_comet(() => {
    add_ride("meteor")
    (mias, maxs) = (lock_out(mechanic(), "comet"), lock_out(other_mechanic(), "comet"))
    expect not may_open("comet") and may_open("meteor")

    expect mechanic().delete(mias).status() == 204
    expect not may_open("comet") and clearance("comet").text_at("lockouts.0.mechanic") == "max"

    expect other_mechanic().delete(maxs).status() == 204
    expect may_open("comet")
  })
}

test "a refusal names every cause" {
  with_comet(() => {
    for by in [mechanic(), other_mechanic()] { _ = lock_out(by, "comet") }
    _ = inspect("wheel-1", "failed")
    add_component("wheel-3")
    expect move("wheel-3", "car-2").status() == 201
    move_clock(day * 7)

    refusal = clearance("comet")
    expect refusal.json_at("may_open") == "false" and refusal.int_at("lockouts.size") == 2
    expect refusal.json_at("faulty_components")
      == "["
        + [
          `{"id":"wheel-1","kind":"wheel","vehicle":"car-1","faults":["failed_inspection","overdue_by_days"]}`,
          `{"id":"wheel-2","kind":"wheel","vehicle":"car-2","faults":["overdue_by_days"]}`,
          `{"id":"wheel-3","kind":"wheel","vehicle":"car-2","faults":["not_inspected"]}`,
        ].join(",")
        + "]"
  })
}

test "a failed component closes whichever ride it's on" {
  with_comet(() => {
    add_ride("meteor")
    _ = inspect("wheel-1", "failed")
    move_vehicle("car-1", "meteor")
    expect may_open("comet") and not may_open("meteor")

    expect move("wheel-1", "car-2").status() == 201
    expect not may_open("comet") and may_open("meteor")

    expect move("wheel-1", none).status() == 201
    expect may_open("comet") and may_open("meteor")
  })
}

test "a ride isn't cleared while a move in the future keeps its trips from being counted" {
  with_comet(() => {
    swap = now()
    move_clock(day * 3)
    expect move("wheel-1", "car-2").status() == 201
    move_clock(1h - day * 3)

    expect is_conflict(log_trips("car-2", 99, swap), "move_in_future")
    expect not may_open("comet")
  })
}

// Moves a component while the clock reads `reading`, puts the clock right at 10:00 on 1 March, and
// returns the move's time.
fn move_under_clock(reading: Moment, component: Str, vehicle: Text?) -> Moment {
  set_clock(reading)
  at = time_in(move(component, vehicle), "at")
  set_clock(march(1, "10:00:00"))
  at
}

// Gives the scene the time of wheel-1's move to car-3, which was made under a clock 3 days fast.
fn with_future_move(scene: fn(Moment)) {
  with_three_rides(() => scene(move_under_clock(march(4, "09:00:00"), "wheel-1", "car-3")))
}

test "a move in the future closes the rides at both of its ends, even after a restart" {
  with_future_move(at => {
    if each(false, true) {
      kill()
      start([])
    }

    expect_causes("comet", future_moves: [("wheel-1", "car-1", at)])
    expect_causes("meteor", future_moves: [("wheel-1", "car-3", at)])
    expect_cleared("rocket")
  })
}

test "correcting a move in the future clears its rides, and lets their trips be counted" {
  with_future_move(_ => {
    expect correct_move("wheel-1", "car-3", march(1, "09:00:00")).status() == 201
    for ride in ["comet", "meteor", "rocket"] { expect_cleared(ride) }

    expect log_trips("car-3", 100, march(1, "09:00:00"), march(1, "10:00:00")).status() == 201
    overdue = [("wheel-1", "overdue_by_cycles"), ("wheel-3", "overdue_by_cycles")]
    expect_causes("meteor", faults: overdue)
  })
}

test "a move in the future is named beside other causes, and outlasts an inspection" {
  with_future_move(at => {
    _ = inspect("wheel-1", "passed")
    _ = inspect("wheel-2", "failed")
    _ = lock_out(mechanic(), "comet")

    expect_causes(
      "comet",
      lockouts: ["mia"],
      faults: [("wheel-2", "failed_inspection")],
      future_moves: [("wheel-1", "car-1", at)],
    )
    expect clearance("comet").json_at("faulty_components")
      == `[{"id":"wheel-2","kind":"wheel","vehicle":"car-2","faults":["failed_inspection"]}]`

    set_clock(at - 50ms)  // A request takes a few milliseconds to arrive.
    expect_causes("meteor", future_moves: [("wheel-1", "car-3", at)])
    set_clock(at)
    expect_cleared("meteor")
  })
}

test "a move in the future goes with its vehicle, and closes nothing on no ride" {
  with_future_move(at => {
    move_vehicle("car-1", none)
    expect_cleared("comet")
    expect_causes("meteor", future_moves: [("wheel-1", "car-3", at)])

    move_vehicle("car-1", "rocket")
    expect_causes("rocket", future_moves: [("wheel-1", "car-1", at)])
  })
}

test "a component that goes onto a vehicle and comes off it in the future is named for both" {
  with_three_rides(() => {
    on = move_under_clock(march(4, "09:00:00"), "wheel-1", "car-2")
    off = move_under_clock(march(4, "10:00:00"), "wheel-1", none)
    expect_causes("comet", future_moves: [
      ("wheel-1", "car-1", on),
      ("wheel-1", "car-2", on),
      ("wheel-1", "car-2", off),
    ])
  })
}

test "future moves are named once each, by vehicle, then component, then time" {
  with_three_rides(() => {
    first = move_under_clock(march(4, "09:00:00"), "wheel-2", "car-1")
    second = move_under_clock(march(4, "10:00:00"), "wheel-1", "car-2")

    // Undoing that leaves wheel-1 coming off car-1 and going onto it at the same time.
    set_clock(march(4, "11:00:00"))
    expect correct_move("wheel-1", "car-1", second).status() == 201
    set_clock(march(1, "10:00:00"))
    expect_causes("comet", future_moves: [
      ("wheel-1", "car-1", second),
      ("wheel-2", "car-1", first),
      ("wheel-2", "car-2", first),
    ])
  })
}
