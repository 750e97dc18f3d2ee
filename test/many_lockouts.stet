// Runs the built server with most of its memory taken by one mechanic's lockouts on one ride, each
// with the longest reason. Taking a vehicle off that ride has to look at every one.
import exec
import json
import tasks
import web
import ./running { client, post, start_with_room }

const lockouts = 4_000
const workers = 8

fn take_car_off(mechanic: Str) -> web.SendResult {
  client(mechanic)
    .send("/vehicles/car/ride", web.Request { method: "PUT", body: :json(`{"ride":null}`) })
}

fn main() {
  var server = start_with_room()
  post(client("sue"), "/rides", json.object().put("id", "comet").put("name", "The Comet"))
  post(client("sue"), "/vehicles", json.object().put("id", "car").put("ride", "comet"))
  _ = tasks.map_index(lockouts, workers, _ => {
    post(client("mia"), "/rides/comet/lockouts", json.object().put("reason", "🔧".repeat(2_000)))
  })

  if take_car_off("lou").status() != 409 { panic("another mechanic wasn't refused") }
  if take_car_off("mia").status() != 200 { panic("a mechanic was held up by her own lockouts") }
  if exec.stop(server, :term, 10s) is not :exited(0) { panic("the server didn't stop cleanly") }
}
