import server/scenarios { day, move_clock }
import ./park { add_component, faults, inspect, mechanic, operator, supervisor, with_server }

with scenarios

test "only a mechanic records an inspection, and has to give its outcome" {
  with_server(() => {
    add_component("wheel-1")
    path = "/components/wheel-1/inspections"
    expect operator().post(path, `{"outcome":"passed"}`).status() == 403
    expect supervisor().post(path, `{"outcome":"passed"}`).status() == 403
    expect mechanic().post(path, `{"note":"looks fine"}`).status() == 400
    expect mechanic().post(path.replace("-1", "-2"), `{"outcome":"passed"}`).status() == 404
    expect faults("wheel-1") == `["not_inspected"]`
  })
}

test "the last inspection decides, until its days run out" {
  with_server(() => {
    add_component("wheel-1")
    _ = inspect("wheel-1", "passed")
    _ = inspect("wheel-1", "failed")
    expect faults("wheel-1") == `["failed_inspection"]`

    _ = inspect("wheel-1", "passed")
    move_clock(day * 7 - 1m)
    expect faults("wheel-1") == "[]"
    move_clock(1m)
    expect faults("wheel-1") == `["overdue_by_days"]`

    history = operator().get("/components/wheel-1/inspections")
    expect history.int_at("items.size") == 3 and history.text_at("items.1.outcome") == "failed"
  })
}
