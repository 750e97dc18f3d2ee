// Runs the built server on real sockets and files, with a ride far larger than a real one and the
// longest texts that are allowed. It starts in an empty folder, with the program's path in PROGRAM
// and its address in URL.
import exec
import io
import json { Json }
import settings
import tasks
import web

const vehicles = 40
const wheels_per_vehicle = 50
const wheels = vehicles * wheels_per_vehicle
const most_trips = 1_000_000

const staff_file = """
  olive 1 token-that-belongs-to-olive
  mia 2 token-that-belongs-to-mia
  sue 3 token-that-belongs-to-sue

  """

data Saved is Json { id: Text }
data Faulty { faults: List<Text> }

data Clearance is Json {
  may_open: Bool,
  components_checked: Int,
  lockouts: List<Saved>,
  faulty_components: List<Faulty>,
}

// Starts the server, and waits until it says that it's ready.
fn start() -> exec.Child {
  program = settings.program("PROGRAM") else panic("PROGRAM isn't set")
  options = exec.Start { output: :pipe, overrides: exec.any_environment() }
  :started(server) = exec.start(program, options) else panic("the server didn't start")
  if Exec.stream(server, :output)?.next() is none { panic("the server didn't start") }
  server
}

fn client(name: Str) -> web.Client {
  url = settings.url("URL") else panic("URL isn't set")
  web.Client {
    site: web.site(url),
    auth: web.bearer_from_secret("token-that-belongs-to-{name}", url),
  }
}

fn post(by: web.Client, path: Url, take body: json.Writer) {
  _ = by.post_json<Saved>(path, body.finish())
}

fn add_vehicle(number: Int, fitted_at: Moment) {
  (supervisor, mechanic) = (client("sue"), client("mia"))
  car = "car-{number}"
  post(supervisor, "/vehicles", json.object().put("id", car).put("ride", "comet"))
  for position in 0..wheels_per_vehicle {
    wheel = "wheel-{number}-{position}-".pad_end(64, 'x')
    intervals = json.object().put("days", 36_500).put("cycles", most_trips)
    post(
      supervisor,
      "/components",
      json.object().put("id", wheel).put("kind", "🎢".repeat(200)).object("intervals", intervals),
    )
    post(
      mechanic,
      "/components/{wheel}/moves",
      json.object().put("vehicle", car).put("at", "{fitted_at}"),
    )
    post(mechanic, "/components/{wheel}/inspections", json.object().put("outcome", "passed"))
  }
}

fn clearance() -> Clearance {
  client("olive").get_json<Clearance>("/rides/comet/clearance")
}

fn main() {
  io.save("staff.txt", staff_file)
  var server = start()
  opening = Clock.now() - 1h
  post(client("sue"), "/rides", json.object().put("id", "comet").put("name", "The Comet"))
  _ = tasks.map_index(vehicles, number => add_vehicle(number, opening))

  cleared = clearance()
  if not cleared.may_open or cleared.components_checked != wheels {
    panic("a sound ride wasn't cleared")
  }

  post(client("mia"), "/rides/comet/lockouts", json.object().put("reason", "🔧".repeat(2_000)))
  for number in 0..vehicles {
    trips = json.object().put("count", most_trips).put("from", "{opening}")
    post(client("olive"), "/vehicles/car-{number}/cycles", trips)
  }

  _ = exec.stop(server, :kill, 0s)
  server = start()
  refusal = clearance()
  overdue = refusal.faulty_components.count(wheel => wheel.faults == ["overdue_by_cycles"])
  if refusal.may_open or refusal.lockouts.size != 1 or overdue != wheels {
    panic("the refusal after a crash doesn't name every cause")
  }

  if exec.stop(server, :term, 10s) is not :exited(0) { panic("the server didn't stop cleanly") }
}
