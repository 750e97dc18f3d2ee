// The ride that the scripts build, "comet", and the requests that they share.
import json { Json }
import web
import ./running { Saved, client, post }

pub const longest_kind = "🎢".repeat(200)
pub const longest_reason = "🔧".repeat(2_000)

pub fn add_comet() {
  post(client("sue"), "/rides", json.object().put("id", "comet").put("name", "The Comet"))
}

pub fn add_vehicle(id: Str) {
  post(client("sue"), "/vehicles", json.object().put("id", id).put("ride", "comet"))
}

pub fn add_component(id: Str, kind: Str = longest_kind, days: Int = 7, cycles: Int = 100) {
  intervals = json.object().put("days", days).put("cycles", cycles)
  component = json.object().put("id", id).put("kind", kind).object("intervals", intervals)
  post(client("sue"), "/components", component)
}

pub fn move(component: Str, vehicle: Text?, at: Moment? = none) {
  body = json.object().put("vehicle", vehicle).put("at", at)
  post(client("mia"), "/components/{component}/moves", body)
}

// Returns the inspection's id.
pub fn pass_inspection(component: Str, mechanic: Str = "mia", note: Text? = none) -> Text {
  body = json.object().put("outcome", "passed").put("note", note).finish()
  client(mechanic).post_json<Saved>("/components/{component}/inspections", body).id
}

pub fn retire(component: Str, reason: Str) {
  post(client("sue"), "/components/{component}/retire", json.object().put("reason", reason))
}

pub fn lock_out(reason: Str) {
  post(client("mia"), "/rides/comet/lockouts", json.object().put("reason", reason))
}

pub data Faulty { faults: List<Text> }
pub data WrongCount { actual: Int }
pub data WrongPart is Json { vehicle: Text, kind: Text, required: Int, fitted: Int }

pub data Clearance is Json {
  may_open: Bool,
  components_checked: Int,
  lockouts: List<Saved>,
  faulty_components: List<Faulty>,
  wrong_vehicle_count: WrongCount?,
  wrong_parts: List<WrongPart>,
}

// How many components have just that fault.
pub fn Clearance.count_with(self, fault: Str) -> Int {
  @faulty_components.count(component => component.faults == [fault])
}

pub fn clearance() -> Clearance {
  request = web.Request { max_body: 64 << 20 }
  client("olive").request("/rides/comet/clearance", request).parse_json<Clearance>()
}
