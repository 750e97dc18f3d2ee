import server/scenarios { kill, start }
import ./park { is_conflict, mechanic, operator, supervisor, with_server }

with scenarios

test "a supervisor registers a ride once, and it outlasts a crash" {
  with_server(() => {
    comet = `{"id":"comet","name":"The Comet"}`
    expect operator().post("/rides", comet).status() == 403
    expect mechanic().post("/rides", comet).status() == 403
    expect supervisor().post("/rides", comet).status() == 201
    expect is_conflict(supervisor().post("/rides", comet), "id_taken")

    kill()
    start([])
    expect operator().get("/rides").json_at("items") == "[{comet}]"
  })
}

test "an id has one spelling" {
  with_server(() => {
    for id in ["", "Comet", "the comet", "a/b", "..", "a".repeat(65)] {
      body = json.object().put("id", id).put("name", "The Comet").finish()
      expect supervisor().post("/rides", body).status() == 400
    }
  })
}
