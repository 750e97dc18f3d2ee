import server/scenarios
import ./park { add_component, mechanic, operator, supervisor, with_server }

with scenarios

test "registering a component again doesn't reset its count" {
  with_server(() => {
    used = `{"id":"wheel-1","kind":"wheel","intervals":{"days":7,"cycles":100},"cycles":9000}`
    expect mechanic().post("/components", used).status() == 403
    expect supervisor().post("/components", used).status() == 201
    expect supervisor().post("/components", used.replace("9000", "0")).status() == 409
    expect operator().get("/components/wheel-1").int_at("cycles") == 9000
    expect operator().get("/components").int_at("items.size") == 1
    expect operator().get("/components/wheel-2").status() == 404
  })
}

test "a supervisor sets both intervals, each to at least 1" {
  with_server(() => {
    add_component("wheel-1")
    path = "/components/wheel-1/intervals"
    for bad in [`{"days":0,"cycles":5}`, `{"days":5,"cycles":0}`, `{"days":5}`, `{"cycles":5}`] {
      expect supervisor().put(path, bad).status() == 400
    }

    intervals = `{"days":1,"cycles":50}`
    expect mechanic().put(path, intervals).status() == 403
    since = scenarios.checkpoint()
    expect supervisor().put(path, intervals).status() == 200
    expect since.was_logged("from 7 days or 100 cycles")
    expect operator().get("/components/wheel-1").json_at("intervals") == intervals
  })
}
