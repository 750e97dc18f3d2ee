// Runs the built server on real sockets and files, with a ride far larger than a real one and the
// longest texts that are allowed.
import exec
import json { Json }
import tasks
import ./running { Saved, client, post, start }

const vehicles = 40
const wheels_per_vehicle = 50
const wheels = vehicles * wheels_per_vehicle
const most_trips = 1_000_000

data Faulty { faults: List<Text> }

data Clearance is Json {
  may_open: Bool,
  components_checked: Int,
  lockouts: List<Saved>,
  faulty_components: List<Faulty>,
}

fn add_vehicle(number: Int, fitted_at: Moment) {
  (supervisor, mechanic) = (client("sue"), client("mia"))
  car = "car-{number}"
  post(supervisor, "/vehicles", json.object().put("id", car).put("ride", "comet"))
  for position in 0..wheels_per_vehicle {
    wheel = "wheel-{number}-{position}-".pad_end(64, 'x')
    intervals = json.object().put("days", 36_500).put("cycles", most_trips)
    post(
      supervisor,
      "/components",
      json.object().put("id", wheel).put("kind", "🎢".repeat(200)).object("intervals", intervals),
    )
    post(
      mechanic,
      "/components/{wheel}/moves",
      json.object().put("vehicle", car).put("at", "{fitted_at}"),
    )
    post(mechanic, "/components/{wheel}/inspections", json.object().put("outcome", "passed"))
  }
}

fn clearance() -> Clearance {
  client("olive").get_json<Clearance>("/rides/comet/clearance")
}

fn main() {
  var server = start()
  opening = Clock.now() - 1h
  post(client("sue"), "/rides", json.object().put("id", "comet").put("name", "The Comet"))
  _ = tasks.map_index(vehicles, number => add_vehicle(number, opening))

  cleared = clearance()
  if not cleared.may_open or cleared.components_checked != wheels {
    panic("a sound ride wasn't cleared")
  }

  post(client("mia"), "/rides/comet/lockouts", json.object().put("reason", "🔧".repeat(2_000)))
  for number in 0..vehicles {
    trips = json.object().put("count", most_trips).put("from", "{opening}")
    post(client("olive"), "/vehicles/car-{number}/cycles", trips)
  }

  _ = exec.stop(server, :kill, 0s)
  server = start()
  refusal = clearance()
  overdue = refusal.faulty_components.count(wheel => wheel.faults == ["overdue_by_cycles"])
  if refusal.may_open or refusal.lockouts.size != 1 or overdue != wheels {
    panic("the refusal after a crash doesn't name every cause")
  }

  if exec.stop(server, :term, 10s) is not :exited(0) { panic("the server didn't stop cleanly") }
}
