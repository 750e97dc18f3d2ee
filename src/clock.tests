// What changes when the server's clock is fast, slow or set back. A test that something is the same
// whatever the clock reads is with its own subject.
import server/scenarios { Reply, day, kill, move_clock, start }
import ./park {
  add_component, clearance, correct_move, cycles, cycles_since, expect_causes, expect_cleared,
  faults, fit_lap_bar, inspect, is_bad_request, is_conflict, lock_out, log_trips, march, may_open,
  mechanic, move, move_vehicle, now, operator, retire, run_for_an_hour, set_clock, supervisor,
  time_in, void_as, with_comet, with_server, with_three_rides,
}

with scenarios

test "a time that's finer than the server's clock isn't taken for the future" {
  with_comet(() => {
    opening = now()
    move_clock(1h)
    expect log_trips("car-1", 5, opening, now() + 999us).status() == 201
    expect move("wheel-1", none, now() + 999us).status() == 201
  })
}

// Inspections that are dated in the future.

test "an inspection under a clock that ran fast doesn't last any longer" {
  with_server(() => {
    add_component("wheel-1")
    move_clock(day * 365)
    _ = inspect("wheel-1", "passed")
    move_clock(day * -365)
    expect faults("wheel-1") == `["inspected_in_future"]`

    _ = inspect("wheel-1", "passed")
    expect faults("wheel-1") == "[]"
  })
}

test "trips under a clock that was set back count toward the next inspection" {
  with_comet(() => {
    move_clock(5h)
    _ = inspect("wheel-1", "passed")
    move_clock(-3h)
    entry = run_for_an_hour("car-1", 100)
    move_clock(3h)
    expect faults("wheel-1") == `["overdue_by_cycles"]`

    expect void_as(supervisor(), entry).status() == 200
    expect faults("wheel-1") == "[]" and cycles_since("wheel-1") == 0
  })
}

// Moves that are dated in the future, once a fast clock is put right.

test "a move under a clock that ran fast doesn't let a component miss its trips" {
  with_comet(() => {
    fit_lap_bar("car-1")
    swap = now()
    fast_by = day * 365 * each(1, 72)
    move_clock(fast_by)
    expect move("wheel-1", "car-2").status() == 201
    move_clock(1h - fast_by)

    // Going by the recorded times, the wheel wouldn't gain car-2's trips until then.
    for car in ["car-1", "car-2"] {
      expect is_conflict(log_trips(car, 100, swap), "move_in_future")
    }

    expect correct_move("wheel-1", "car-2", swap).status() == 201
    expect log_trips("car-1", 7, swap).status() == 201
    expect log_trips("car-2", 100, swap).status() == 201
    expect cycles("wheel-1") == 100 and faults("wheel-1") == `["overdue_by_cycles"]`
  })
}

test "a ride isn't cleared while a move in the future keeps its trips from being counted" {
  with_comet(() => {
    swap = now()
    move_clock(day * 3)
    expect move("wheel-1", "car-2").status() == 201
    move_clock(1h - day * 3)

    expect is_conflict(log_trips("car-2", 99, swap), "move_in_future")
    expect not may_open("comet")
  })
}

// Moves a component while the clock reads `reading`, puts the clock right at 10:00 on 1 March, and
// returns the move's time.
fn move_under_clock(reading: Moment, component: Str, vehicle: Text?) -> Moment {
  set_clock(reading)
  at = time_in(move(component, vehicle), "at")
  set_clock(march(1, "10:00:00"))
  at
}

// Gives the scene the time of wheel-1's move to car-3, which was made under a clock 3 days fast.
fn with_future_move(scene: fn(Moment)) {
  with_three_rides(() => scene(move_under_clock(march(4, "09:00:00"), "wheel-1", "car-3")))
}

test "a move in the future closes the rides at both of its ends, even after a restart" {
  with_future_move(at => {
    if each(false, true) {
      kill()
      start([])
    }

    expect_causes("comet", future_moves: [("wheel-1", "car-1", at)])
    expect_causes("meteor", future_moves: [("wheel-1", "car-3", at)])
    expect_cleared("rocket")
  })
}

test "correcting a move in the future clears its rides, and lets their trips be counted" {
  with_future_move(_ => {
    expect correct_move("wheel-1", "car-3", march(1, "09:00:00")).status() == 201
    for ride in ["comet", "meteor", "rocket"] { expect_cleared(ride) }

    expect log_trips("car-3", 100, march(1, "09:00:00"), march(1, "10:00:00")).status() == 201
    overdue = [("wheel-1", "overdue_by_cycles"), ("wheel-3", "overdue_by_cycles")]
    expect_causes("meteor", faults: overdue)
  })
}

test "a move in the future is named beside other causes, and outlasts an inspection" {
  with_future_move(at => {
    _ = inspect("wheel-1", "passed")
    _ = inspect("wheel-2", "failed")
    _ = lock_out(mechanic(), "comet")

    expect_causes(
      "comet",
      lockouts: ["mia"],
      faults: [("wheel-2", "failed_inspection")],
      future_moves: [("wheel-1", "car-1", at)],
    )
    expect clearance("comet").json_at("faulty_components")
      == `[{"id":"wheel-2","kind":"wheel","vehicle":"car-2","faults":["failed_inspection"]}]`

    set_clock(at - 50ms)  // A request takes a few milliseconds to arrive.
    expect_causes("meteor", future_moves: [("wheel-1", "car-3", at)])
    set_clock(at)
    expect_cleared("meteor")
  })
}

test "a move in the future goes with its vehicle, and closes nothing on no ride" {
  with_future_move(at => {
    move_vehicle("car-1", none)
    expect_cleared("comet")
    expect_causes("meteor", future_moves: [("wheel-1", "car-3", at)])

    move_vehicle("car-1", "rocket")
    expect_causes("rocket", future_moves: [("wheel-1", "car-1", at)])
  })
}

test "a component that goes onto a vehicle and comes off it in the future is named for both" {
  with_three_rides(() => {
    on = move_under_clock(march(4, "09:00:00"), "wheel-1", "car-2")
    off = move_under_clock(march(4, "10:00:00"), "wheel-1", none)
    expect_causes("comet", future_moves: [
      ("wheel-1", "car-1", on),
      ("wheel-1", "car-2", on),
      ("wheel-1", "car-2", off),
    ])
  })
}

test "future moves are named once each, by vehicle, then component, then time" {
  with_three_rides(() => {
    first = move_under_clock(march(4, "09:00:00"), "wheel-2", "car-1")
    second = move_under_clock(march(4, "10:00:00"), "wheel-1", "car-2")

    // Undoing that leaves wheel-1 coming off car-1 and going onto it at the same time.
    set_clock(march(4, "11:00:00"))
    expect correct_move("wheel-1", "car-1", second).status() == 201
    set_clock(march(1, "10:00:00"))
    expect_causes("comet", future_moves: [
      ("wheel-1", "car-1", second),
      ("wheel-2", "car-1", first),
      ("wheel-2", "car-2", first),
    ])
  })
}

test "a retired component's removal in the future closes its ride until it's corrected" {
  with_comet(() => {
    move_clock(72h)
    expect move("wheel-1", none).status() == 201
    move_clock(-71h)
    expect retire("wheel-1").status() == 200
    expect clearance("comet").text_at("future_moves.0.component") == "wheel-1"
    expect correct_move("wheel-1", none, now()).status() == 201 and may_open("comet")
  })
}

// Moves under a slow clock.

// Wheel-1 went onto car-2 at 10:00 on 2 March, and the clock now reads 09:00.
fn with_slow_clock(scene: fn(Moment)) {
  with_three_rides(() => {
    set_clock(march(2, "10:00:00"))
    fitted_at = time_in(move("wheel-1", "car-2"), "at")
    set_clock(march(2, "09:00:00"))
    scene(fitted_at)
  })
}

test "under a slow clock, a move with no time doesn't wipe out one that's dated later" {
  with_slow_clock(fitted_at => {
    expect is_conflict(move("wheel-1", "car-3"), "moved_since")
    expect is_conflict(move("wheel-1", "car-2"), "already_there")

    set_clock(march(2, "13:00:00"))
    expect move("wheel-1", "car-3", march(2, "12:00:00")).status() == 201
    expect log_trips("car-2", 100, fitted_at, march(2, "12:00:00")).status() == 201
    expect cycles("wheel-1") == 100
    expect_causes("meteor", faults: [("wheel-1", "overdue_by_cycles")])
  })
}

test "a correction with no time overrides a move that's dated later" {
  with_slow_clock(_ => {
    expect correct_move("wheel-1", "car-3", none).status() == 201
    expect may_open("comet") and may_open("meteor")
    expect move("wheel-1", "car-1").status() == 201
  })
}

// Small steps back, which the store's own time stands still through.

fn from_nine_o_clock(scene: fn()) {
  with_three_rides(() => {
    set_clock(march(2, "09:00:00"))
    scene()
  })
}

fn log_one_trip(vehicle: Str) -> Reply {
  log_trips(vehicle, 1, march(2, "08:59:10"), march(2, "08:59:50"))
}

test "a trip that's logged while the clock is just behind an inspection counts toward the next" {
  from_nine_o_clock(() => {
    _ = inspect("wheel-1", "passed")
    move_clock(-50s)
    set_clock(march(2, "08:59:50"))
    entry = log_one_trip("car-1")
    expect entry.status() == 201

    set_clock(march(2, "18:00:00"))
    expect log_trips("car-1", 99, march(2, "10:00:00"), march(2, "17:00:00")).status() == 201
    expect cycles("wheel-1") == 100 and cycles_since("wheel-1") == 100
    expect_causes("comet", faults: [("wheel-1", "overdue_by_cycles")])

    expect void_as(supervisor(), "/vehicles/car-1/cycles/{entry.text_at("id")}").status() == 200
    expect cycles("wheel-1") == 99 and cycles_since("wheel-1") == 99 and may_open("comet")
  })
}

test "a trip is refused while the clock is just behind a move on its vehicle" {
  from_nine_o_clock(() => {
    at = time_in(move("wheel-1", "car-2"), "at")
    move_clock(-50s)
    set_clock(march(2, "08:59:50"))
    expect_causes("comet", future_moves: [("wheel-1", "car-1", at), ("wheel-1", "car-2", at)])
    for car in ["car-1", "car-2"] { expect is_conflict(log_one_trip(car), "move_in_future") }
    expect log_one_trip("car-3").status() == 201
  })
}

test "a move that the clock is just behind isn't wiped out, and can be corrected at once" {
  from_nine_o_clock(() => {
    expect move("wheel-1", "car-2").status() == 201
    move_clock(-50s)
    expect is_conflict(move("wheel-1", "car-3"), "moved_since")
    expect correct_move("wheel-1", "car-3", none).status() == 201
    expect may_open("comet") and may_open("meteor")
  })
}

test "a new inspection replaces one that the clock is just behind, and counts the trips since" {
  from_nine_o_clock(() => {
    _ = inspect("wheel-1", "passed")
    move_clock(-50s)
    shown = supervisor().put("/components/wheel-1/intervals", `{"days":7,"cycles":100}`)
    expect shown.json_at("faults") == `["inspected_in_future"]`
    _ = inspect("wheel-1", "passed")
    expect faults("wheel-1") == "[]"

    set_clock(march(2, "10:00:00"))
    expect log_one_trip("car-1").status() == 201 and cycles_since("wheel-1") == 1
  })
}

// Each request is sent with the clock that far behind the record that it runs into. It takes up to
// 2 ms to arrive, so a scene can't try a smaller step than 3.
fn expect_the_same_rules(step: Duration) {
  from_nine_o_clock(() => {
    opening = march(1, "09:00:00")
    _ = inspect("wheel-3", "passed")
    inspected_at = time_in(operator().get("/components/wheel-3"), "last_inspection.at")
    set_clock(inspected_at - step)
    expect is_bad_request(log_trips("car-3", 1, opening, inspected_at), "in_future")
    set_clock(inspected_at - step)
    expect time_in(log_trips("car-3", 1, opening), "to") < inspected_at
    expect cycles_since("wheel-3") == 1

    set_clock(march(2, "10:00:00"))
    moved_at = time_in(move("wheel-1", "car-2"), "at")
    for car in ["car-1", "car-2"] {
      set_clock(moved_at - step)
      expect is_conflict(log_trips(car, 1, opening), "move_in_future")
    }
  })
}

type StepInMs = Int where 3 <= it <= 120_000

test "trips are counted or refused by the same rules, however small the step back" (ms: StepInMs) {
  expect_the_same_rules(1ms * ms)
}

test "that holds on both sides of a minute, where the store starts to follow the clock" {
  expect_the_same_rules(1m + 1ms * each(-3..=5))
}

test "small steps back that add up to over a minute are followed too" {
  from_nine_o_clock(() => {
    for _ in 0..4 {
      move_clock(-50s)
      _ = inspect("wheel-1", "passed")
      expect faults("wheel-1") == "[]"
    }
  })
}
