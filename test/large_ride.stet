// Runs the built server on real sockets and files, with a ride far larger than a real one and the
// longest texts that are allowed.
import exec
import json { Json }
import tasks
import ./comet {
  add_comet, add_component, add_vehicle, clearance, lock_out, longest_reason, move, pass_inspection,
}
import ./running { client, post, start }

const vehicles = 40
const wheels_per_vehicle = 50
const wheels = vehicles * wheels_per_vehicle
const most_trips = 1_000_000

fn add_car_with_wheels(number: Int, fitted_at: Moment) {
  car = "car-{number}"
  add_vehicle(car)
  for position in 0..wheels_per_vehicle {
    wheel = "wheel-{number}-{position}-".pad_end(64, 'x')
    add_component(wheel, days: 36_500, cycles: most_trips)
    move(wheel, car, fitted_at)
    _ = pass_inspection(wheel)
  }
}

fn main() {
  var server = start()
  opening = Clock.now() - 1h
  add_comet()
  _ = tasks.map_index(vehicles, number => add_car_with_wheels(number, opening))

  cleared = clearance()
  if not cleared.may_open or cleared.components_checked != wheels {
    panic("a sound ride wasn't cleared")
  }

  lock_out(longest_reason)
  for number in 0..vehicles {
    trips = json.object().put("count", most_trips).put("from", "{opening}")
    post(client("olive"), "/vehicles/car-{number}/cycles", trips)
  }

  _ = exec.stop(server, :kill, 0s)
  server = start()
  refusal = clearance()
  overdue = refusal.count_with("overdue_by_cycles")
  if refusal.may_open or refusal.lockouts.size != 1 or overdue != wheels {
    panic("the refusal after a crash doesn't name every cause")
  }

  if exec.stop(server, :term, 10s) is not :exited(0) { panic("the server didn't stop cleanly") }
}
