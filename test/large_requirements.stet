// Runs the built server with the largest requirements that are allowed, on a ride that has as many
// vehicles as they can ask for. The first has the most that they can ask for of one kind.
import exec
import json { Json }
import tasks
import ./comet { WrongPart, add_comet, add_component, add_vehicle, clearance, move }
import ./running { Saved, client, post, start }

const most = 1_000
const kinds = 50
const workers = 20

data Part is Json { kind: Text, count: Int }
data Vehicle is Json { wrong_parts: List<WrongPart>, components: List<Saved> }

fn kind(number: Int) -> Text { "🎢".repeat(198) + number.zero_pad(2) }
fn id(number: Int) -> Text { number.zero_pad(64) }

fn main() {
  var server = start()
  add_comet()
  requirements = json.object()
    .put("min_vehicles", most)
    .put("max_vehicles", most)
    .put("parts", List.filled_by(kinds, n => Part { kind: kind(n), count: most }))
    .put("reason", "📖".repeat(2_000))
  post(client("sue"), "/rides/comet/requirements", requirements)
  _ = tasks.map_index(workers, first => {
    for n in first..most by workers { add_vehicle(id(n)) }
  })

  _ = tasks.map_index(workers, first => {
    for n in first..most by workers {
      add_component(id(n), kind(0))
      move(id(n), id(0))
    }
  })

  _ = exec.stop(server, :kill, 0s)
  server = start()
  if_all_empty = List.filled_by(most * kinds, n => {
    WrongPart { vehicle: id(n / kinds), kind: kind(n % kinds), required: most, fitted: 0 }
  })

  refusal = clearance()
  if refusal.may_open
      or refusal.wrong_vehicle_count is not none
      or refusal.wrong_parts != if_all_empty[1..] {
    panic("the refusal after a crash doesn't name just the missing parts, in order")
  }

  vehicle = client("olive").get_json<Vehicle>("/vehicles/{id(0)}")
  if vehicle.wrong_parts != if_all_empty[1..kinds]
      or vehicle.components != List.filled_by(most, n => Saved { id: id(n) }) {
    panic("the vehicle doesn't show its components and its missing parts, in order")
  }

  if exec.stop(server, :term, 10s) is not :exited(0) { panic("the server didn't stop cleanly") }
}
