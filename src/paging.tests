import server/scenarios
import ./park { add_ride, operator, with_server }

with scenarios

test "a list comes in pages" {
  with_server(() => {
    for id in ["a", "b", "c"] { add_ride(id) }
    first = operator().get("/rides?limit=2")
    expect first.int_at("items.size") == 2

    last = operator().get("/rides?limit=2&cursor={first.text_at("next")}")
    expect last.text_at("items.0.id") == "c" and last.json_at("next") == "null"
  })
}
