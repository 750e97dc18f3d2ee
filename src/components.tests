import tasks
import server/scenarios { kill, move_clock, power_loss, set_disk_fault, start }
import ./park {
  add_component, add_ride, add_vehicle, clearance, correct_move, cycles, inspect, is_conflict,
  is_forbidden, log_trips, may_open, mechanic, move, move_vehicle, now, operator, requirements_body,
  run_for_an_hour, set_requirements, supervisor, try_to_inspect, void_as, with_comet, with_server,
}

with scenarios

test "registering a component again doesn't reset its count" {
  with_server(() => {
    used = `{"id":"wheel-1","kind":"wheel","intervals":{"days":7,"cycles":100},"cycles":9000}`
    expect mechanic().post("/components", used).status() == 403
    expect supervisor().post("/components", used).status() == 201
    expect supervisor().post("/components", used.replace("9000", "0")).status() == 409
    expect operator().get("/components/wheel-1").int_at("cycles") == 9000
    expect operator().get("/components").int_at("items.size") == 1
    expect operator().get("/components/wheel-2").status() == 404
  })
}

test "a supervisor sets both intervals, each to at least 1" {
  with_server(() => {
    add_component("wheel-1")
    path = "/components/wheel-1/intervals"
    for bad in [`{"days":0,"cycles":5}`, `{"days":5,"cycles":0}`, `{"days":5}`, `{"cycles":5}`] {
      expect supervisor().put(path, bad).status() == 400
    }

    intervals = `{"days":1,"cycles":50}`
    expect mechanic().put(path, intervals).status() == 403
    since = scenarios.checkpoint()
    expect supervisor().put(path, intervals).status() == 200
    expect since.was_logged("from 7 days or 100 cycles")
    expect operator().get("/components/wheel-1").json_at("intervals") == intervals
  })
}

// "comet" requires one vehicle with one wheel, and has car-1. Yesterday wheel-1 made 40 trips on
// it, failed an inspection and was replaced by wheel-2, which passed. Wheel-3 and wheel-4 are
// unused.
fn with_worn_wheel(scene: fn()) {
  with_server(() => {
    add_ride("comet")
    _ = set_requirements("comet", requirements_body(1, 1, [("wheel", 1)]))
    add_vehicle("car-1", "comet")
    for n in 1..=4 { add_component("wheel-{n}") }
    expect move("wheel-1", "car-1").status() == 201
    _ = run_for_an_hour("car-1", 40)
    _ = inspect("wheel-1", "failed")
    expect move("wheel-1", none).status() == 201
    expect move("wheel-2", "car-1").status() == 201
    _ = inspect("wheel-2", "passed")
    move_clock(24h)
    scene()
  })
}

fn shown(id: Str) -> scenarios.Reply { operator().get("/components/{id}") }

data Listed is Json { id: Text }

// Each page of the list, as its ids with spaces between them.
fn pages(query: Str) -> List<Text> {
  var found = List<Text>(), cursor = ""
  loop {
    page = json.decode<Listing<Listed>>(operator().get("/components?cursor={cursor}&{query}").body)
    found.push(page.items.map(item => item.id).join(" "))
    cursor = page.next else return found
  }
}

test "a retired component shows who retired it, when and why, and keeps its record" {
  with_worn_wheel(() => {
    before = shown("wheel-1")
    expect before.json_at("retired") == "null"
    expect before.json_at("faults") == `["failed_inspection"]` and may_open("comet")

    sent_at = now()
    reply = park.retire("wheel-1")
    expect reply.status() == 200
    Retirement { reason, by, at } = json.decode_strict<Retirement>(reply.json_at("retired"))
    expect reason == "cracked hub" and by == "sue" and sent_at <= at <= now()
    expect reply.json_at("faults") == "[]" and reply.json_at("vehicle") == "null"
    expect reply.int_at("cycles") == 40 and reply.text_at("last_inspection.outcome") == "failed"
    expect reply.json_at("last_inspection") == before.json_at("last_inspection")
    expect shown("wheel-1").body == reply.body and may_open("comet")

    kill()
    start([])
    expect shown("wheel-1").body == reply.body and may_open("comet")
  })
}

test "a retired component has no faults, whatever the clock reads" {
  with_worn_wheel(() => {
    for id in ["wheel-3", "wheel-4"] { _ = inspect(id, "passed") }
    retired = park.retire("wheel-3")
    move_clock(24h * 8)
    expect park.faults("wheel-3") == "[]" and park.faults("wheel-4") == `["overdue_by_days"]`
    move_clock(-24h * 9)
    expect shown("wheel-3").body == retired.body
  })
}

test "a component is retired once, and a retry gets the first reply" {
  with_worn_wheel(() => {
    (path, body) = ("/components/wheel-1/retire", `{"reason":"cracked hub"}`)
    retrying = supervisor().with_header("idempotency-key", "scrap")
    set_disk_fault(:full)
    expect retrying.post(path, body).status() == 507
    set_disk_fault(:ok)
    expect shown("wheel-1").json_at("retired") == "null"

    first = retrying.post(path, body)
    move_clock(1h)
    retry = retrying.post(path, body)
    expect retry.status() == 200 and retry.body == first.body

    expect is_conflict(park.retire("wheel-1", "worn"), "already_retired")
    expect shown("wheel-1").body == first.body
  })
}

test "retiring takes a supervisor, a known component and a reason" {
  with_worn_wheel(() => {
    path = "/components/wheel-1/retire"
    before = shown("wheel-1")
    for other in [mechanic(), operator()] {
      expect is_forbidden(other.post(path, `{"reason":"cracked hub"}`), "wrong_role")
    }

    expect supervisor().post(path, `{}`).status() == 400
    for bad in ["", "  ", "x".repeat(2_001)] { expect park.retire("wheel-1", bad).status() == 400 }
    expect park.retire("wheel-9").status() == 404
    expect shown("wheel-1").body == before.body and pages("retired=true") == [""]
  })
}

test "a fitted component can't be retired, so retiring never clears a ride" {
  with_comet(() => {
    _ = inspect("wheel-1", "failed")
    move_vehicle("car-2", none)
    for id in ["wheel-1", "wheel-2"] {
      before = shown(id)
      expect is_conflict(park.retire(id), "still_fitted")
      expect shown(id).body == before.body
    }

    expect clearance("comet").json_at("faulty_components.0.faults") == `["failed_inspection"]`
    expect operator().get("/vehicles/car-1").json_at("components.0.retired") == "null"
    expect move("wheel-1", none).status() == 201
    expect park.retire("wheel-1").status() == 200
  })
}

test "a retired component keeps its history and its id, and gets no new inspection" {
  with_worn_wheel(() => {
    (moves, inspections) = ("/components/wheel-1/moves", "/components/wheel-1/inspections")
    history = [moves, inspections].map(path => operator().get(path).body)
    retired = park.retire("wheel-1")
    for outcome in ["passed", "failed"] {
      expect is_conflict(try_to_inspect("wheel-1", outcome), "retired")
    }

    another = `{"id":"wheel-1","kind":"wheel","intervals":{"days":7,"cycles":100}}`
    expect is_conflict(supervisor().post("/components", another), "id_taken")
    expect [moves, inspections].map(path => operator().get(path).body) == history
    expect operator().get(moves).int_at("items.size") == 2 and shown("wheel-1").body == retired.body
  })
}

test "no move puts a retired component back on a vehicle, however it's dated" {
  with_worn_wheel(() => {
    _ = inspect("wheel-3", "passed")
    for id in ["wheel-1", "wheel-3"] {
      retired = park.retire(id)
      earlier = now() - 1h
      for refusal in [
        move(id, "car-1"),
        move(id, "car-1", earlier),
        correct_move(id, "car-1", earlier),
      ] {
        expect is_conflict(refusal, "retired")
      }

      expect shown(id).body == retired.body
    }
  })
}

test "a retired component's trips, inspections and intervals can still be put right" {
  with_comet(() => {
    (inspection, opening) = (inspect("wheel-1", "passed"), now())
    typo = run_for_an_hour("car-1", 1_000)
    expect move("wheel-1", none).status() == 201
    retired = park.retire("wheel-1").json_at("retired")

    expect void_as(supervisor(), typo).status() == 200 and cycles("wheel-1") == 0
    expect log_trips("car-1", 100, opening, opening + 1h).status() == 201
    expect void_as(mechanic(), inspection).status() == 200
    expect supervisor().put("/components/wheel-1/intervals", `{"days":1,"cycles":1}`).status()
      == 200
    expect cycles("wheel-1") == 100 and park.faults("wheel-1") == "[]"
    expect shown("wheel-1").json_at("retired") == retired
  })
}

test "retired components are listed apart from the rest, in full pages" {
  with_worn_wheel(() => {
    for id in ["wheel-3", "wheel-1"] { expect park.retire(id).status() == 200 }
    for query in ["", "retired=false"] { expect pages(query) == ["wheel-2 wheel-4"] }
    expect pages("retired=true") == ["wheel-1 wheel-3"]
    expect pages("limit=1") == ["wheel-2", "wheel-4"]
    expect pages("limit=1&retired=true") == ["wheel-1", "wheel-3"]
    for bad in ["", "maybe"] {
      expect operator().get("/components?retired={bad}").status() == 400
    }
  })
}

test "whichever are retired, each component is in just one list, and only a last page is short" {
  with_server(() => {
    var retired = List<Text>(), rest = List<Text>()
    for id in ["a", "b", "c", "d"] {
      add_component(id)
      if each(false, true) { retired.push(id) } else { rest.push(id) }
    }

    for id in retired { expect park.retire(id).status() == 200 }
    for limit in 1..=4 {
      for (is_retired, ids) in [(true, retired), (false, rest)] {
        expected: List<Text> = if ids.is_empty() {
          [""]
        } else {
          ids.chunks(limit).map(page => page.join(" "))
        }

        expect pages("retired={is_retired}&limit={limit}") == expected
      }
    }
  })
}

test "of a fitting and two retirements at once, just one is accepted" {
  with_worn_wheel(() => {
    statuses = simulate(only: [], () => tasks.map_index(3, i => {
      if i == 2 { return move("wheel-3", "car-1").status() }
      park.retire("wheel-3", "reason {i}").status()
    }))

    wheel = shown("wheel-3")
    if statuses.find(200) is some(first) {
      expect statuses.sorted() == [200, 409, 409] and wheel.json_at("vehicle") == "null"
      expect wheel.text_at("retired.reason") == "reason {first}"
    } else {
      expect statuses == [409, 409, 201] and wheel.json_at("retired") == "null"
    }
  })
}

test "whatever fails, an acknowledged retirement is kept, and a retry gets its reply" {
  set_time_limit(5m)
  with_server(() => {
    add_component("wheel-1")
    (path, body) = ("/components/wheel-1/retire", `{"reason":"cracked hub"}`)
    retrying = supervisor().with_header("idempotency-key", "scrap")
    reply = simulate(() => retrying.post(path, body))
    if reply.end is :status(200) { expect shown("wheel-1").body == reply.body }

    retry = retrying.post(path, body)
    power_loss()
    start([])
    expect retry.status() == 200 and shown("wheel-1").body == retry.body
    expect pages("retired=true") == ["wheel-1"] and pages("retired=false") == [""]
  })
}
