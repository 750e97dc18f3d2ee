import server/scenarios { move_clock }
import ./park {
  cycles, cycles_since, faults, inspect, is_conflict, log_trips, may_open, mechanic, move, now,
  operator, run_for_an_hour, supervisor, void_as, with_comet,
}

with scenarios

test "a supervisor voids mistaken trips once, wherever their components have gone" {
  with_comet(() => {
    _ = run_for_an_hour("car-1", 10)
    typo = run_for_an_hour("car-1", 1_000)
    expect move("wheel-1", "car-2").status() == 201
    expect move("wheel-2", "car-1").status() == 201
    expect not may_open("comet")

    for other in [operator(), mechanic()] { expect void_as(other, typo).status() == 403 }
    expect void_as(supervisor(), typo.replace("car-1", "car-2")).status() == 404
    expect void_as(supervisor(), typo).status() == 200
    expect is_conflict(void_as(supervisor(), typo), "already_void")
    expect cycles("wheel-1") == 10 and cycles("wheel-2") == 0 and may_open("comet")
    expect operator().get("/vehicles/car-1/cycles").text_at("items.0.void.by") == "sue"
  })
}

test "voiding trips from before an inspection doesn't hide the trips since" {
  with_comet(() => {
    typo = run_for_an_hour("car-1", 1_000)
    _ = inspect("wheel-1", "passed")
    _ = run_for_an_hour("car-1", 100)
    expect void_as(supervisor(), typo).status() == 200
    expect cycles("wheel-1") == 100 and faults("wheel-1") == `["overdue_by_cycles"]`
  })
}

test "voiding takes off the count since an inspection only what the entry had added to it" {
  with_comet(() => {
    opening = now()
    move_clock(3h)
    under_a_fast_clock = run_for_an_hour("car-1", 1)
    move_clock(-2h)
    _ = inspect("wheel-1", "passed")
    move_clock(1h)
    _ = run_for_an_hour("car-1", 50)
    late = log_trips("car-1", 2, opening, opening + 1h).text_at("id")
    spanning = log_trips("car-1", 4, opening).text_at("id")
    expect cycles_since("wheel-1") == 54

    for (entry, left) in [
      (under_a_fast_clock, 54),
      ("/vehicles/car-1/cycles/{late}", 54),
      ("/vehicles/car-1/cycles/{spanning}", 50),
    ] {
      expect void_as(supervisor(), entry).status() == 200 and cycles_since("wheel-1") == left
    }

    expect cycles("wheel-1") == 50
  })
}

test "voiding an inspection never clears a component" {
  with_comet(() => {
    failure = inspect("wheel-1", "failed")
    expect void_as(supervisor(), failure).status() == 403
    expect void_as(mechanic(), failure).status() == 200
    expect is_conflict(void_as(mechanic(), failure), "already_void")
    expect faults("wheel-1") == `["not_inspected"]`

    (earlier, last) = (inspect("wheel-1", "passed"), inspect("wheel-1", "passed"))
    expect void_as(mechanic(), earlier).status() == 200 and may_open("comet")
    expect void_as(mechanic(), last).status() == 200 and not may_open("comet")
  })
}

test "a swap that nobody recorded is put right by voiding, moving and logging again" {
  with_comet(() => {
    swap = now()
    entry = run_for_an_hour("car-1", 30)
    expect void_as(supervisor(), entry).status() == 200
    expect move("wheel-1", "car-2", swap).status() == 201
    expect move("wheel-2", "car-1", swap).status() == 201
    expect log_trips("car-1", 30, swap).status() == 201
    expect cycles("wheel-1") == 0 and cycles("wheel-2") == 30
  })
}
