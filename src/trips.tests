import server/scenarios { day, move_clock }
import ./park {
  correct_move, cycles, cycles_since, expect_cleared, faults, fit_lap_bar, inspect, is_bad_request,
  is_conflict, lock_out, log_trips, march, may_open, mechanic, move, now, operator, run_for_an_hour,
  set_clock, supervisor, with_comet, with_three_rides, with_two_rides,
}

with scenarios

test "only an operator logs cycles, for a time that has passed" {
  with_comet(() => {
    start = now()
    move_clock(1h)
    body = json.object().put("count", 5).put("from", "{start}").finish()
    expect mechanic().post("/vehicles/car-1/cycles", body).status() == 403
    expect supervisor().post("/vehicles/car-1/cycles", body).status() == 403
    expect operator().post("/vehicles/car-1/cycles", `{"count":5}`).status() == 400
    expect log_trips("car-3", 5, start).status() == 404
    for count in [0, -5, 1_000_001] { expect log_trips("car-1", count, start).status() == 400 }
    expect is_bad_request(log_trips("car-1", 5, start, start), "bad_span")
    expect is_bad_request(log_trips("car-1", 5, start, start + 2h), "in_future")
    expect cycles("wheel-1") == 0

    _ = lock_out(mechanic(), "comet")
    expect operator().post("/vehicles/car-1/cycles", body).status() == 201
    expect cycles("wheel-1") == 5 and cycles("wheel-2") == 0
    expect operator().get("/vehicles/car-1/cycles").int_at("items.0.count") == 5
  })
}

test "a count follows its component, so a swap doesn't make it look fresh" {
  with_comet(() => {
    _ = run_for_an_hour("car-1", 60)
    _ = run_for_an_hour("car-2", 7)
    expect move("wheel-1", none).status() == 201
    fit_lap_bar("car-1")
    _ = run_for_an_hour("car-1", 500)
    expect move("bar", none).status() == 201
    expect move("wheel-1", "car-2").status() == 201
    _ = run_for_an_hour("car-2", 39)
    expect cycles("wheel-1") == 99 and may_open("comet")

    _ = run_for_an_hour("car-2", 1)
    expect move("wheel-1", "car-1").status() == 201
    expect faults("wheel-1") == `["overdue_by_cycles"]` and not may_open("comet")

    _ = inspect("wheel-1", "passed")
    expect cycles("wheel-1") == 100 and may_open("comet")
  })
}

test "trips that are logged after a swap go to the components that made them" {
  with_comet(() => {
    opening = now()
    move_clock(4h)
    swap = opening + 3h
    expect move("wheel-1", "car-2", swap).status() == 201
    expect move("wheel-2", "car-1", swap).status() == 201

    expect is_conflict(log_trips("car-1", 50, opening), "spans_move")
    expect log_trips("car-1", 30, opening, swap).status() == 201
    expect log_trips("car-1", 20, swap).status() == 201
    expect cycles("wheel-1") == 30 and cycles("wheel-2") == 20
  })
}

test "a move that's been undone still splits an entry, on the vehicle that it went back to" {
  with_two_rides(() => {
    (from, noon, to) = (march(2, "10:00:00"), march(2, "12:00:00"), march(2, "14:00:00"))
    expect move("wheel-1", "car-2", noon).status() == 201
    expect correct_move("wheel-1", "car-1", noon).status() == 201

    expect is_conflict(log_trips("car-1", 10, from, to), "spans_move")
    expect log_trips("car-2", 10, from, to).status() == 201
    expect log_trips("car-1", 10, from, noon).status() == 201
    expect log_trips("car-1", 10, noon, to).status() == 201
    expect cycles("wheel-1") == 20 and cycles("wheel-2") == 10
  })
}

test "trips for a time when nothing was fitted are refused, after any other refusal" {
  with_three_rides(() => {
    set_clock(march(2, "18:00:00"))
    (from, to) = (march(2, "10:00:00") - day * 365, march(2, "13:00:00") - day * 365)
    expect is_conflict(log_trips("car-1", 100, from, to), "nothing_fitted")
    expect operator().get("/vehicles/car-1/cycles").json_at("items") == "[]"

    off = march(2, "09:00:00")
    expect move("wheel-1", none, off).status() == 201
    expect is_conflict(log_trips("car-1", 10, off, off + 1h), "nothing_fitted")
    expect is_conflict(log_trips("car-1", 10, off - 1h, off + 1h), "spans_move")
    expect log_trips("car-1", 10, off - 1h, off).status() == 201
    expect cycles("wheel-1") == 10

    set_clock(off - 1h)
    expect is_conflict(log_trips("car-1", 100, from, to), "move_in_future")
  })
}

test "late trips count toward the next inspection unless they all came before the last" {
  with_comet(() => {
    opening = now()
    move_clock(2h)
    _ = inspect("wheel-1", "passed")
    move_clock(1h)
    expect log_trips("car-1", 500, opening, opening + 1h).status() == 201
    expect log_trips("car-1", 40, opening + 1h).status() == 201

    wheel = operator().get("/components/wheel-1")
    expect wheel.int_at("cycles") == 540 and wheel.int_at("last_inspection.cycles_since") == 40
  })
}

test "starting cycles add to a component's lifetime count, and not toward its next inspection" {
  with_two_rides(() => {
    used = `{"id":"wheel-9","kind":"wheel","intervals":{"days":7,"cycles":100},"cycles":9000}`
    expect supervisor().post("/components", used).status() == 201
    expect move("wheel-9", "car-3", march(2, "09:00:00")).status() == 201
    _ = inspect("wheel-9", "passed")

    set_clock(march(2, "19:00:00"))
    expect log_trips("car-3", 99, march(2, "18:30:00"), march(2, "19:00:00")).status() == 201
    expect cycles("wheel-9") == 9_099 and cycles_since("wheel-9") == 99
    expect_cleared("meteor")
  })
}
