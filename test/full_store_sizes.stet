// Whatever closes a ride has to be accepted on a nearly full store, however much room it asks for.
// This tries each kind of write with every mix of what adds to its size, in the row or in the reply
// that's kept for a repeat.
import exec
import json { Json }
import web
import ./comet {
  add_comet, add_component, add_vehicle, clearance, longest_reason, move, pass_inspection,
}
import ./running { Saved, client, start_in_64_mb, start_nearly_full }

data Inspections is Json { items: List<Saved> }

// `pass` is the id of the wheel's inspection.
data Case { mechanic: Text, text: Text, wheel: Text, pass: Text }

// JSON takes six bytes for this character.
const control = "\u{1}"

fn add_cases() -> List<Case> {
  texts: List<Text> = ["brakes", control.repeat(200), control.repeat(2_000), longest_reason]
  var cases = List<Case>()
  for mechanic in ["mia", "lou"] {
    for text in texts {
      for length in [1, 1_000, 1_500, 2_000] {
        (wheel, note) = ("wheel-{cases.size}-".pad_end(64, 'x'), "n".repeat(length))
        add_component(wheel)
        move(wheel, "car")
        pass = pass_inspection(wheel, mechanic, note)
        cases.push(Case { mechanic, text, wheel, pass })
      }
    }
  }

  cases
}

// Sends a write twice with one key. The first has to succeed, and the second to say that it did.
fn send(mechanic: Str, path: Url, key: Str, take body: json.Writer) {
  (long_key, text) = (key.pad_end(255, 'x'), body.finish())
  request = web.Request {
    method: "POST",
    headers: [("idempotency-key", long_key)],
    body: :json(text),
  }

  first = client(mechanic).request(path, request)
  :response(repeat) = client(mechanic).send(path, request) else panic("a repeat got no reply")
  if repeat.body != first.body and not repeat.already_done { panic("a repeat wasn't recognized") }
}

fn main() {
  var server = start_in_64_mb()
  add_comet()
  add_vehicle("car")
  cases = add_cases()
  _ = exec.stop(server, :term, 10s)

  server = start_nearly_full()
  for n, Case { mechanic, text, wheel, pass } in cases {
    why = json.object().put("reason", text)
    send(mechanic, "/components/{wheel}/inspections/{pass}/void", "void-{n}-", why)
    send(mechanic, "/rides/comet/lockouts", "lock-{n}-", json.object().put("reason", text))
  }

  if clearance().count_with("not_inspected") != cases.size { panic("a void didn't take effect") }

  for n, Case { mechanic, text, wheel, .. } in cases {
    failure = json.object().put("outcome", "failed").put("note", text)
    send(mechanic, "/components/{wheel}/inspections", "fail-{n}-", failure)
  }

  _ = exec.stop(server, :kill, 0s)
  server = start_nearly_full()
  refusal = clearance()
  if refusal.lockouts.size != cases.size or refusal.count_with("failed_inspection") != cases.size {
    panic("the refusal after a crash doesn't name every cause once")
  }

  for case in cases {
    history = client("olive").get_json<Inspections>("/components/{case.wheel}/inspections")
    if history.items.size != 2 { panic("a failed inspection wasn't saved just once") }
  }

  _ = exec.stop(server, :term, 10s)
}
