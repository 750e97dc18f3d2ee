import tasks
import server/scenarios { day, kill, move_clock, power_loss, set_disk_fault, start }
import ./park {
  add_ride, clearance, is_forbidden, makers_manual, mechanic, now, operator, requirements_body,
  set_requirements, supervisor, with_comet,
}

with scenarios

const path = "/rides/comet/requirements"

fn listed_ids(query: Str = "") -> List<Text> {
  json.decode<Listing<RequirementsView>>(operator().get(path + query).body).items
    .map(item => item.id)
}

test "a supervisor records requirements, which are kept as they were written" {
  with_comet(() => {
    before = now()
    reply = supervisor().post(path, requirements_body(1, 1_000, [(" Wheel", 1_000), ("bar", 1)]))
    expect reply.status() == 201

    saved = json.decode_strict<RequirementsView>(reply.body)
    expect saved.min_vehicles == 1 and saved.max_vehicles == 1_000
    expect saved.parts == [Part { kind: " Wheel", count: 1_000 }, Part { kind: "bar", count: 1 }]
    expect saved.reason == "maker's manual" and saved.by == "sue" and before <= saved.at <= now()

    kill()
    start([])
    expect mechanic().get(path).json_at("items") == "[{reply.body}]"
  })
}

test "a ride's own requirements are listed in pages, last recorded first, whatever the clock read" {
  with_comet(() => {
    add_ride("comet-2")
    _ = set_requirements("comet-2", makers_manual)
    expect listed_ids() == [] and operator().get("/rides/nope/requirements").status() == 404

    first = set_requirements("comet", makers_manual)
    move_clock(day * 3)
    second = set_requirements("comet", makers_manual)
    move_clock(day * -3)
    if each(false, true) {
      kill()
      start([])
    }

    third = set_requirements("comet", makers_manual)
    expect listed_ids("?limit=2") == [third, second]
    expect listed_ids("?cursor={operator().get("{path}?limit=2").text_at("next")}") == [first]
  })
}

test "the wrong role, an unknown ride and an invalid body record nothing" {
  with_comet(() => {
    id = set_requirements("comet", makers_manual)
    for by in [mechanic(), operator()] {
      expect is_forbidden(by.post(path, makers_manual), "wrong_role")
    }

    expect supervisor().post("/rides/nope/requirements", makers_manual).status() == 404

    for body in [
      requirements_body(0, 3, [("wheel", 2)]),
      requirements_body(4, 3, [("wheel", 2)]),
      requirements_body(2, 1_001, [("wheel", 2)]),
      requirements_body(2, 3, []),
      requirements_body(2, 3, List.filled_by(51, n => ("kind {n}", 1))),
      requirements_body(2, 3, [("wheel", 0)]),
      requirements_body(2, 3, [("wheel", 1_001)]),
      requirements_body(2, 3, [("wheel", 2), ("lap bar", 1), ("Wheel ", 2)]),
      requirements_body(2, 3, [(" ", 2)]),
      requirements_body(2, 3, [("w".repeat(201), 2)]),
      makers_manual.replace("maker's manual", " "),
      makers_manual.replace("maker's manual", "m".repeat(2_001)),
      makers_manual.replace(`,"reason":"maker's manual"`, ""),
      makers_manual.replace(`"min_vehicles":2,`, ""),
      makers_manual.replace(`"max_vehicles":3,`, ""),
      makers_manual.replace(`,"count":1`, ""),
      makers_manual.replace(`"reason"`, `"by":"max","reason"`),
      `{"min_vehicles":2,"max_vehicles":3,"reason":"no parts"}`,
    ] {
      expect supervisor().post(path, body).status() == 400
    }

    expect listed_ids() == [id]
  })
}

test "the largest requirements are accepted, even with their characters escaped" {
  with_comet(() => {
    parts = List.filled_by(50, n => ("🎢".repeat(198) + n.zero_pad(2), 1_000))
    body = requirements_body(1_000, 1_000, parts).replace("maker's manual", "🎢".repeat(2_000))
    reply = supervisor().post(path, body.replace("🎢", `\ud83c\udfa2`))
    expect reply.status() == 201 and reply.text_at("parts.49.kind") == parts[49].0
  })
}

test "a full disk refuses requirements, and a retry doesn't record them again" {
  with_comet(() => {
    retrying = supervisor().with_header("idempotency-key", "manual")
    set_disk_fault(:full)
    expect retrying.post(path, makers_manual).status() == 507
    set_disk_fault(:ok)

    first = retrying.post(path, makers_manual)
    later = set_requirements("comet", makers_manual)
    retry = retrying.post(path, makers_manual)
    expect retry.status() == 201 and retry.body == first.body
    expect listed_ids() == [later, first.text_at("id")]
  })
}

test "while requirements are recorded at once, each clearance goes by the ones that it names" {
  with_comet(() => {
    simulate(only: [], () => {
      seen = tasks.map_index(3, i => {
        id = set_requirements("comet", requirements_body(3 + i, 9, [("wheel", 3 + i)]))
        (id, clearance("comet"))
      })

      last_first = listed_ids()
      expect last_first.size == 3 and clearance("comet").text_at("requirements") == last_first[0]
      for (own, answer) in seen {
        named = answer.text_at("requirements")
        expect last_first.first_where(id => id == own or id == named) == named
        sent_by = seen.find_where(((id, _)) => id == named) else panic("nobody sent those")
        expect answer.int_at("wrong_vehicle_count.min") == 3 + sent_by
        expect answer.int_at("wrong_parts.0.required") == 3 + sent_by
      }
    })
  })
}

test "whatever fails, acknowledged requirements are in force, and a retry records them once" {
  set_time_limit(5m)
  with_comet(() => {
    retrying = supervisor().with_header("idempotency-key", "manual")
    reply = simulate(() => retrying.post(path, makers_manual))
    if reply.end is :status(201) {
      expect clearance("comet").text_at("requirements") == reply.text_at("id")
    }

    id = retrying.post(path, makers_manual).text_at("id")
    power_loss()
    start([])
    expect listed_ids() == [id] and clearance("comet").text_at("requirements") == id
  })
}
