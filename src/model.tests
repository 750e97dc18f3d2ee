// Compares the server with a plain model, which keeps only lists of what happened and works every
// answer out from the start. Its time is in whole hours.
import json { Json }
import server/scenarios { kill, move_clock, start }
import ./park {
  add_ride, clearance, cycles, inspect, lock_out, log_trips, mechanic, move, now, person,
  supervisor, void_as, with_comet,
}

type Number = Int where 1 <= it <= 2  // of a wheel or a car
type Hours = Int where 0 <= it <= 3
type Pick = Int where 0 <= it <= 3
type Count = Int where 1 <= it <= 3  // in fifties
type RideName = comet | meteor
type Staff = mia | max | sue

type Step =
  | wait_hours(Hours)
  | wait_half_a_week
  | move_wheel(wheel: Number, car: Number?, ago: Hours)
  | move_car(car: Number, ride: RideName?)
  | log(car: Number, count: Count, ended_ago: Hours, extra_length: Hours)
  | void_trips(Pick)
  | inspect_wheel(wheel: Number, has_passed: Bool)
  | void_inspection(Pick)
  | lock(by_mia: Bool, ride: RideName)
  | unlock(Staff, Pick)
  | crash

type Steps = List<Step> where it.size <= 30

data Moved { wheel: Int, car: Number?, hour: Int }
data Logged { path: Text, car: Int, count: Int, from: Int, to: Int }
data Inspected { path: Text, wheel: Int, has_passed: Bool, hour: Int, is_void: Bool = false }
data Locked { path: Text, by: Staff, ride: RideName }

type Model {
  hour: Int = 0,
  ride_of_car: Map<Int, RideName?> = Map(),
  moves: List<Moved> = [],
  trips: List<Logged> = [],
  inspections: List<Inspected> = [],
  lockouts: List<Locked> = [],
}

fn Model.car_of(self, wheel: Int, hour: Int) -> Number? {
  (try @moves.last_where(moved => moved.wheel == wheel and moved.hour <= hour)).car
}

fn Model.cycles_after(self, wheel: Int, hour: Int) -> Int {
  var total = 0
  for entry in @trips {
    was_fitted = @car_of(wheel, entry.from) == entry.car
    for later in entry.from..entry.to { expect (@car_of(wheel, later) == entry.car) == was_fitted }
    if was_fitted and entry.to > hour { total += entry.count }
  }

  total
}

fn Model.faults(self, wheel: Int) -> List<Text> {
  last = @inspections.last_where(each => each.wheel == wheel) else panic("both start inspected")
  if last.is_void { return ["not_inspected"] }

  var faults = List<Text>()
  if not last.has_passed { faults.push("failed_inspection") }
  if @hour - last.hour >= 7 * 24 { faults.push("overdue_by_days") }
  if @cycles_after(wheel, last.hour) >= 100 { faults.push("overdue_by_cycles") }
  faults
}

fn Model.pass_hours(edit self, hours: Int) {
  move_clock(1h * hours)
  @hour += hours
}

// Takes the step on the server, whose hour 0 is `zero`, and in the model.
fn Model.take_step(edit self, step: Step, zero: Moment) {
  match step {
    :wait_hours(hours) => @pass_hours(hours)
    :wait_half_a_week => @pass_hours(84)
    :move_wheel(wheel, car, ago) => {
      hour = @hour - ago
      reply = move("wheel-{wheel}", car.map(n => "car-{n}"), zero + 1h * hour)
      if reply.status() == 201 {
        @moves.push(Moved { wheel, car, hour })
      } else {
        expect reply.text_at("error") == "trips_logged_since" and @trips.any(each => each.to > hour)
      }
    }
    :move_car(car, ride) => {
      name = ride.map(each => json.quote(each.name)) else "null"
      expect mechanic().put("/vehicles/car-{car}/ride", "\{\"ride\":{name}}").status() == 200
      @ride_of_car[car] = ride
    }
    :log(car, fifties, ended_ago, extra_length) => {
      @pass_hours(1)
      (count, to) = (fifties * 50, @hour - ended_ago)
      from = to - 1 - extra_length
      reply = log_trips("car-{car}", count, zero + 1h * from, zero + 1h * to)
      if reply.status() == 201 {
        path = "/vehicles/car-{car}/cycles/{reply.text_at("id")}"
        @trips.push(Logged { path, car, count, from, to })
      } else {
        expect reply.text_at("error") == "spans_move" and @moves.any(each => from < each.hour < to)
      }
    }
    :void_trips(pick) => if pick < @trips.size {
      expect void_as(supervisor(), @trips[pick].path).status() == 200
      _ = @trips.remove(pick)
    }
    :inspect_wheel(wheel, has_passed) => {
      path = inspect("wheel-{wheel}", if has_passed { "passed" } else { "failed" })
      @inspections.push(Inspected { path, wheel, has_passed, hour: @hour })
    }
    :void_inspection(pick) => if pick < @inspections.size {
      edit inspection = @inspections[pick]
      expect void_as(mechanic(), inspection.path).status()
        == if inspection.is_void { 409 } else { 200 }
      inspection.is_void = true
    }
    :lock(by_mia, ride) => {
      by = if by_mia { Staff.mia } else { Staff.max }
      @lockouts.push(Locked { path: lock_out(person(by.name), ride.name), by, ride })
    }
    :unlock(by, pick) => if pick < @lockouts.size {
      is_own = @lockouts[pick].by == by
      expect person(by.name).delete(@lockouts[pick].path).status() == if is_own { 204 } else { 403 }
      if is_own { _ = @lockouts.remove(pick) }
    }
    :crash => {
      kill()
      start([])
    }
  }
}

data Answer is Json {
  may_open: Bool,
  lockouts: List<NamedLockout>,
  faulty_components: List<NamedWheel>,
}

data NamedLockout { mechanic: Text }
data NamedWheel { id: Text, faults: List<Text> }

fn Model.answer(self, ride: RideName) -> Answer {
  lockouts =
    @lockouts.filter(each => each.ride == ride).map(each => NamedLockout { mechanic: each.by.name })
  var faulty_components = List<NamedWheel>()
  for car in 1..=2 {
    for wheel in 1..=2 {
      is_on_ride = @car_of(wheel, @hour) == car and @ride_of_car[car] == ride
      faults = @faults(wheel)
      if is_on_ride and not faults.is_empty() {
        faulty_components.push(NamedWheel { id: "wheel-{wheel}", faults })
      }
    }
  }

  Answer {
    may_open: lockouts.is_empty() and faulty_components.is_empty(),
    lockouts,
    faulty_components,
  }
}

test "the server agrees with a plain model" (steps: Steps) with scenarios {
  set_time_limit(5m)
  with_comet(() => {
    add_ride("meteor")
    zero = now()
    var model = Model {}
    for n in 1..=2 {
      model.take_step(:move_car(n, :comet), zero)
      model.take_step(:move_wheel(n, n, 3), zero)
      model.take_step(:inspect_wheel(n, true), zero)
    }

    for step in steps {
      model.take_step(step, zero)
      for wheel in 1..=2 {
        expect cycles("wheel-{wheel}") == model.cycles_after(wheel, Int.min_value())
      }

      for ride in RideName.all {
        expect json.decode<Answer>(clearance(ride.name).body) == model.answer(ride)
      }
    }
  })
}
