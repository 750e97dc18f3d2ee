// What a write takes for the present, after the clock is set back by a little.
import server/scenarios { Reply, move_clock }
import ./park {
  clearance, correct_move, cycles, cycles_since, faults, inspect, is_conflict, is_refused_for,
  log_trips, march, may_open, move, set_clock, supervisor, void_as, with_three_rides,
}

with scenarios

fn from_nine_o_clock(scene: fn()) {
  with_three_rides(() => {
    set_clock(march(2, "09:00:00"))
    scene()
  })
}

fn log_one_trip(vehicle: Str) -> Reply {
  log_trips(vehicle, 1, march(2, "08:59:10"), march(2, "08:59:50"))
}

test "a trip that's logged while the clock is just behind an inspection counts toward the next" {
  from_nine_o_clock(() => {
    _ = inspect("wheel-1", "passed")
    move_clock(-50s)
    set_clock(march(2, "08:59:50"))
    entry = log_one_trip("car-1")
    expect entry.status() == 201

    set_clock(march(2, "18:00:00"))
    expect log_trips("car-1", 99, march(2, "10:00:00"), march(2, "17:00:00")).status() == 201
    expect cycles("wheel-1") == 100 and cycles_since("wheel-1") == 100
    expect is_refused_for("comet", "wheel-1", "overdue_by_cycles")

    expect void_as(supervisor(), "/vehicles/car-1/cycles/{entry.text_at("id")}").status() == 200
    expect cycles("wheel-1") == 99 and cycles_since("wheel-1") == 99 and may_open("comet")
  })
}

test "a trip is refused while the clock is just behind a move on its vehicle" {
  from_nine_o_clock(() => {
    expect move("wheel-1", "car-2").status() == 201
    move_clock(-50s)
    set_clock(march(2, "08:59:50"))
    refusal = clearance("comet")
    expect refusal.int_at("future_moves.size") == 2
    for i, car in ["car-1", "car-2"] {
      expect refusal.text_at("future_moves.{i}.component") == "wheel-1"
      expect refusal.text_at("future_moves.{i}.vehicle") == car
      expect is_conflict(log_one_trip(car), "move_in_future")
    }

    expect log_one_trip("car-3").status() == 201
  })
}

test "a move that the clock is just behind isn't wiped out, and can be corrected at once" {
  from_nine_o_clock(() => {
    expect move("wheel-1", "car-2").status() == 201
    move_clock(-50s)
    expect is_conflict(move("wheel-1", "car-3"), "moved_since")
    expect correct_move("wheel-1", "car-3", none).status() == 201
    expect may_open("comet") and may_open("meteor")
  })
}

test "a new inspection replaces one that the clock is just behind, and counts the trips since" {
  from_nine_o_clock(() => {
    _ = inspect("wheel-1", "passed")
    move_clock(-50s)
    shown = supervisor().put("/components/wheel-1/intervals", `{"days":7,"cycles":100}`)
    expect shown.json_at("faults") == `["inspected_in_future"]`
    _ = inspect("wheel-1", "passed")
    expect faults("wheel-1") == "[]"

    set_clock(march(2, "10:00:00"))
    expect log_one_trip("car-1").status() == 201 and cycles_since("wheel-1") == 1
  })
}
