// Runs the built server with a store that's nearly full, where whatever closes a ride still has to
// be accepted. A scene can't show that, since its full disk takes no writes at all.
import exec
import json { Json }
import web
import ./comet {
  add_comet, add_component, add_vehicle, clearance, longest_reason, move, pass_inspection, retire,
}
import ./running { client, is_refused_for_room, start_in_64_mb, start_nearly_full }

data Reason is Json { reason: Text }

// The ids of the passed inspections that are voided once the store is full.
data Passes { b: List<Text>, wordy: Text, scrap: Text }

// Fits a component that has passed its inspection, and returns that inspection's id.
fn add_wheel(id: Str, note: Str = "fine") -> Text {
  add_component(id)
  move(id, "car")
  pass_inspection(id, note: note)
}

// The wheels a0 and a1 are there to be failed, and b0, b1 and c to have their passes voided. Two
// more have been taken off, of which "scrap" is retired and "spare" isn't.
fn set_up() -> Passes {
  add_comet()
  add_vehicle("car")
  for id in ["a0", "a1", "spare"] { _ = add_wheel(id) }
  passes = Passes {
    b: ["b0", "b1"].map(id => add_wheel(id)),
    wordy: add_wheel("c", "Checked the bearing. ".repeat(60)),
    scrap: add_wheel("scrap"),
  }

  for id in ["scrap", "spare"] { move(id, none) }
  retire("scrap", longest_reason)
  passes
}

// Sends a mechanic's write twice with one idempotency key, which takes room too.
fn send(path: Url, key: Str, take body: json.Writer) -> web.Response {
  text = body.finish()
  request = web.Request { method: "POST", headers: [("idempotency-key", key)], body: :json(text) }
  _ = client("mia").request(path, request)
  client("mia").request(path, request)
}

fn check_other_writes_are_refused() {
  pass = `{"outcome":"passed"}`
  requirements = `{"min_vehicles":2,"max_vehicles":2,"parts":[{"kind":"a","count":1}],"reason":"a"}`
  if not is_refused_for_room("mia", "/components/a0/inspections", pass) {
    panic("a passed inspection used up the reserve")
  }

  if not is_refused_for_room("sue", "/rides/comet/requirements", requirements) {
    panic("requirements used up the reserve")
  }

  if not is_refused_for_room("sue", "/components/spare/retire", `{"reason":"worn"}`) {
    panic("a retirement used up the reserve")
  }
}

// A retirement's long reason doesn't count against a later change to its component.
fn check_void_for_retired_wheel(pass: Str) {
  why = json.object().put("reason", "wrong wheel")
  _ = send("/components/scrap/inspections/{pass}/void", "void-scrap", why)
}

// A short text is kept whole, and the longest is cut short.
fn check_closing_writes_are_accepted(passes: [Text]) {
  for n, (text, kept) in [("brakes", "brakes"), (longest_reason, "🔧".repeat(50) + "…")] {
    lockout = send("/rides/comet/lockouts", "lock-{n}", json.object().put("reason", text))
    if lockout.parse_json<Reason>().reason != kept { panic("a lockout has the wrong reason") }

    failure = json.object().put("outcome", "failed").put("note", text)
    _ = send("/components/a{n}/inspections", "fail-{n}", failure)
    why = json.object().put("reason", text)
    _ = send("/components/b{n}/inspections/{passes[n]}/void", "void-{n}", why)
  }
}

// The reply to a void has the inspection's note, and a key has the store keep that reply.
fn check_void_with_long_reply(pass: Str) {
  _ = client("mia").request("/components/c/inspections/{pass}/void", web.Request {
    method: "POST",
    headers: [("idempotency-key", "wordy")],
    body: :json(`{"reason":"wrong wheel"}`),
  })
}

fn check_every_cause_is_named() {
  refusal = clearance()
  faults = refusal.faulty_components.flat_map(wheel => wheel.faults)
  if refusal.lockouts.size != 2
      or faults != [
        "failed_inspection", "failed_inspection", "not_inspected", "not_inspected", "not_inspected",
      ] {
    panic("the refusal after a crash doesn't name every cause once")
  }
}

fn main() {
  var server = start_in_64_mb()
  passes = set_up()
  _ = exec.stop(server, :term, 10s)

  server = start_nearly_full()
  check_other_writes_are_refused()
  check_void_for_retired_wheel(passes.scrap)
  check_closing_writes_are_accepted(passes.b)
  check_void_with_long_reply(passes.wordy)
  _ = exec.stop(server, :kill, 0s)

  server = start_nearly_full()
  check_every_cause_is_named()
  _ = exec.stop(server, :term, 10s)
}
