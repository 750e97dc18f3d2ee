// Runs the built server with most of its memory taken by one mechanic's lockouts on one ride, each
// with the longest reason. Taking a vehicle off that ride has to look at every one.
import exec
import tasks
import web
import ./comet { add_comet, add_vehicle, lock_out, longest_reason }
import ./running { client, start_in_64_mb }

const lockouts = 4_000
const workers = 8

fn take_car_off(mechanic: Str) -> web.SendResult {
  client(mechanic)
    .send("/vehicles/car/ride", web.Request { method: "PUT", body: :json(`{"ride":null}`) })
}

fn main() {
  var server = start_in_64_mb()
  add_comet()
  add_vehicle("car")
  _ = tasks.map_index(lockouts, workers, _ => lock_out(longest_reason))

  if take_car_off("lou").status() != 409 { panic("another mechanic wasn't refused") }
  if take_car_off("mia").status() != 200 { panic("a mechanic was held up by her own lockouts") }
  if exec.stop(server, :term, 10s) is not :exited(0) { panic("the server didn't stop cleanly") }
}
