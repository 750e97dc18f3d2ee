import server/scenarios { kill, start }
import ./park { add_ride, is_conflict, mechanic, operator, supervisor, with_server }

with scenarios

test "a supervisor registers a ride once, and it outlasts a crash" {
  with_server(() => {
    comet = `{"id":"comet","name":"The Comet"}`
    expect operator().post("/rides", comet).status() == 403
    expect mechanic().post("/rides", comet).status() == 403
    expect supervisor().post("/rides", comet).status() == 201
    expect is_conflict(supervisor().post("/rides", comet), "id_taken")

    kill()
    start([])
    expect operator().get("/rides").json_at("items") == "[{comet}]"
  })
}

test "an id has one spelling" {
  with_server(() => {
    for id in ["", "Comet", "the comet", "a/b", "..", "a".repeat(65)] {
      body = json.object().put("id", id).put("name", "The Comet").finish()
      expect supervisor().post("/rides", body).status() == 400
    }
  })
}

test "a list comes in pages" {
  with_server(() => {
    for id in ["a", "b", "c"] { add_ride(id) }
    first = operator().get("/rides?limit=2")
    expect first.int_at("items.size") == 2

    last = operator().get("/rides?limit=2&cursor={first.text_at("next")}")
    expect last.text_at("items.0.id") == "c" and last.json_at("next") == "null"
  })
}
