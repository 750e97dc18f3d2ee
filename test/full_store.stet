// Runs the built server with a store that's nearly full, where whatever closes a ride still has to
// be accepted. A scene can't show that, since its full disk takes no writes at all.
import exec
import json { Json }
import web
import ./comet {
  add_comet, add_component, add_vehicle, clearance, longest_reason, move, pass_inspection, retire,
}
import ./running { Saved, client, post, start_nearly_full, start_in_64_mb }

data Reason is Json { reason: Text }

// Fits a component that has passed its inspection, and returns that inspection's id.
fn add_wheel(id: Str, note: Str = "fine") -> Text {
  add_component(id)
  move(id, "car")
  pass_inspection(id, note: note)
}

// Sends a mechanic's write twice with one idempotency key, which takes room too.
fn send(path: Url, key: Str, take body: json.Writer) -> web.Response {
  text = body.finish()
  request = web.Request { method: "POST", headers: [("idempotency-key", key)], body: :json(text) }
  _ = client("mia").request(path, request)
  client("mia").request(path, request)
}

fn main() {
  var server = start_in_64_mb()
  add_comet()
  add_vehicle("car")
  passes = ["a0", "a1", "b0", "b1"].map(id => add_wheel(id))
  wordy_pass = add_wheel("c", "Checked the bearing. ".repeat(60))
  scrap_pass = add_wheel("scrap")
  _ = add_wheel("spare")
  for id in ["scrap", "spare"] { move(id, none) }
  retire("scrap", longest_reason)
  _ = exec.stop(server, :term, 10s)

  server = start_nearly_full()
  pass = web.Request { method: "POST", body: :json(`{"outcome":"passed"}`) }
  if client("mia").send("/components/a0/inspections", pass).status() != 507 {
    panic("a passed inspection used up the reserve")
  }

  requirements = web.Request {
    method: "POST",
    body: :json(
      `{"min_vehicles":2,"max_vehicles":2,"parts":[{"kind":"a","count":1}],"reason":"a"}`
    ),
  }

  if client("sue").send("/rides/comet/requirements", requirements).status() != 507 {
    panic("requirements used up the reserve")
  }

  retirement = web.Request { method: "POST", body: :json(`{"reason":"worn"}`) }
  if client("sue").send("/components/spare/retire", retirement).status() != 507 {
    panic("a retirement used up the reserve")
  }

  // A retirement's long reason doesn't count against a later change to its component.
  mistake = json.object().put("reason", "wrong wheel")
  _ = send("/components/scrap/inspections/{scrap_pass}/void", "void-scrap", mistake)

  // A short text is kept whole, and the longest is cut short.
  for n, (text, kept) in [("brakes", "brakes"), (longest_reason, "🔧".repeat(50) + "…")] {
    lockout = send("/rides/comet/lockouts", "lock-{n}", json.object().put("reason", text))
    if lockout.parse_json<Reason>().reason != kept { panic("a lockout has the wrong reason") }

    failure = json.object().put("outcome", "failed").put("note", text)
    _ = send("/components/a{n}/inspections", "fail-{n}", failure)
    why = json.object().put("reason", text)
    _ = send("/components/b{n}/inspections/{passes[2 + n]}/void", "void-{n}", why)
  }

  // The reply to a void has the inspection's note, and a key has the store keep that reply.
  _ = client("mia").request("/components/c/inspections/{wordy_pass}/void", web.Request {
    method: "POST",
    headers: [("idempotency-key", "wordy")],
    body: :json(`{"reason":"wrong wheel"}`),
  })

  _ = exec.stop(server, :kill, 0s)
  server = start_nearly_full()
  refusal = clearance()
  faults = refusal.faulty_components.flat_map(wheel => wheel.faults)
  if refusal.lockouts.size != 2
      or faults != [
        "failed_inspection", "failed_inspection", "not_inspected", "not_inspected", "not_inspected",
      ] {
    panic("the refusal after a crash doesn't name every cause once")
  }

  _ = exec.stop(server, :term, 10s)
}
