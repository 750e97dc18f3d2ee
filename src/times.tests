// What a write takes for the present, after the clock is set back by a little.
import server/scenarios { Reply, move_clock }
import ./park {
  correct_move, cycles, cycles_since, expect_causes, faults, inspect, is_bad_request, is_conflict,
  log_trips, march, may_open, move, operator, set_clock, supervisor, time_in, void_as,
  with_three_rides,
}

with scenarios

fn from_nine_o_clock(scene: fn()) {
  with_three_rides(() => {
    set_clock(march(2, "09:00:00"))
    scene()
  })
}

fn log_one_trip(vehicle: Str) -> Reply {
  log_trips(vehicle, 1, march(2, "08:59:10"), march(2, "08:59:50"))
}

test "a trip that's logged while the clock is just behind an inspection counts toward the next" {
  from_nine_o_clock(() => {
    _ = inspect("wheel-1", "passed")
    move_clock(-50s)
    set_clock(march(2, "08:59:50"))
    entry = log_one_trip("car-1")
    expect entry.status() == 201

    set_clock(march(2, "18:00:00"))
    expect log_trips("car-1", 99, march(2, "10:00:00"), march(2, "17:00:00")).status() == 201
    expect cycles("wheel-1") == 100 and cycles_since("wheel-1") == 100
    expect_causes("comet", faults: [("wheel-1", "overdue_by_cycles")])

    expect void_as(supervisor(), "/vehicles/car-1/cycles/{entry.text_at("id")}").status() == 200
    expect cycles("wheel-1") == 99 and cycles_since("wheel-1") == 99 and may_open("comet")
  })
}

test "a trip is refused while the clock is just behind a move on its vehicle" {
  from_nine_o_clock(() => {
    at = time_in(move("wheel-1", "car-2"), "at")
    move_clock(-50s)
    set_clock(march(2, "08:59:50"))
    expect_causes("comet", future_moves: [("wheel-1", "car-1", at), ("wheel-1", "car-2", at)])
    for car in ["car-1", "car-2"] { expect is_conflict(log_one_trip(car), "move_in_future") }
    expect log_one_trip("car-3").status() == 201
  })
}

test "a move that the clock is just behind isn't wiped out, and can be corrected at once" {
  from_nine_o_clock(() => {
    expect move("wheel-1", "car-2").status() == 201
    move_clock(-50s)
    expect is_conflict(move("wheel-1", "car-3"), "moved_since")
    expect correct_move("wheel-1", "car-3", none).status() == 201
    expect may_open("comet") and may_open("meteor")
  })
}

test "a new inspection replaces one that the clock is just behind, and counts the trips since" {
  from_nine_o_clock(() => {
    _ = inspect("wheel-1", "passed")
    move_clock(-50s)
    shown = supervisor().put("/components/wheel-1/intervals", `{"days":7,"cycles":100}`)
    expect shown.json_at("faults") == `["inspected_in_future"]`
    _ = inspect("wheel-1", "passed")
    expect faults("wheel-1") == "[]"

    set_clock(march(2, "10:00:00"))
    expect log_one_trip("car-1").status() == 201 and cycles_since("wheel-1") == 1
  })
}

// Each request is sent with the clock that far behind the record that it runs into. It takes up to
// 2 ms to arrive, so a scene can't try a smaller step than 3.
fn expect_the_same_rules(step: Duration) {
  from_nine_o_clock(() => {
    opening = march(1, "09:00:00")
    _ = inspect("wheel-3", "passed")
    inspected_at = time_in(operator().get("/components/wheel-3"), "last_inspection.at")
    set_clock(inspected_at - step)
    expect is_bad_request(log_trips("car-3", 1, opening, inspected_at), "in_future")
    set_clock(inspected_at - step)
    expect time_in(log_trips("car-3", 1, opening), "to") < inspected_at
    expect cycles_since("wheel-3") == 1

    set_clock(march(2, "10:00:00"))
    moved_at = time_in(move("wheel-1", "car-2"), "at")
    for car in ["car-1", "car-2"] {
      set_clock(moved_at - step)
      expect is_conflict(log_trips(car, 1, opening), "move_in_future")
    }
  })
}

type StepInMs = Int where 3 <= it <= 120_000

test "trips are counted or refused by the same rules, however small the step back" (ms: StepInMs) {
  expect_the_same_rules(1ms * ms)
}

test "that holds on both sides of a minute, where the store starts to follow the clock" {
  expect_the_same_rules(1m + 1ms * each(-3..=5))
}

test "small steps back that add up to over a minute are followed too" {
  from_nine_o_clock(() => {
    for _ in 0..4 {
      move_clock(-50s)
      _ = inspect("wheel-1", "passed")
      expect faults("wheel-1") == "[]"
    }
  })
}
