import server/scenarios
import ./park { add_ride, operator, with_server, with_two_rides }

with scenarios

test "a list comes in pages" {
  with_server(() => {
    for id in ["a", "b", "c"] { add_ride(id) }
    first = operator().get("/rides?limit=2")
    expect first.int_at("items.size") == 2

    last = operator().get("/rides?limit=2&cursor={first.text_at("next")}")
    expect last.text_at("items.0.id") == "c" and last.json_at("next") == "null"
  })
}

test "a page has 100 items, unless it's asked for 1 to 500" {
  with_two_rides(() => {
    for n in 1..=99 { add_ride("ride-{n}") }
    usual = operator().get("/rides")
    expect usual.int_at("items.size") == 100 and usual.json_at("next") != "null"

    largest = operator().get("/rides?limit=500")
    expect largest.int_at("items.size") == 101 and largest.json_at("next") == "null"
    for limit in [0, 501] {
      expect operator().get("/rides?limit={limit}").status() == 400
    }
  })
}
