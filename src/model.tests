// Compares the server with a plain model, which keeps only lists of what happened and works every
// answer out from the start. The clock is moved, and times are given, in whole ticks.
import json { Json }
import server/scenarios { kill, move_clock, start }
import ./park {
  add_ride, clearance, correct_move, inspect, is_conflict, lock_out, log_trips, mechanic, move,
  move_vehicle_as, now, operator, person, requirements_body, retire, set_requirements, supervisor,
  time_in, try_to_inspect, void_as, with_comet,
}

type Number = Int where 1 <= it <= 2  // of a wheel or a car
type Ticks = Int where 0 <= it <= 3
type Pick = Int where 0 <= it <= 3
type Count = Int where 1 <= it <= 3  // Cycles are in fifties.
type RideName = comet | meteor
type Staff = mia | max | sue
type Mechanic = Staff where it is not :sue

// What a ride may list beside its wheels, or in their place. No car ever has a bar.
type PartsList = wheels | shouted_wheels | wheels_then_bar | bar_then_wheels | bar

fn PartsList.parts(self, wheels: Int) -> List<(Text, Int)> {
  match self {
    :wheels => [("wheel", wheels)]
    :shouted_wheels => [(" WHEEL ", wheels)]
    :wheels_then_bar => [("wheel", wheels), ("bar", 1)]
    :bar_then_wheels => [("bar", 1), ("wheel", wheels)]
    :bar => [("bar", 1)]
  }
}

type Step =
  | wait(Ticks)
  | wait_half_a_week
  | set_clock_back(Ticks)
  | set_intervals(wheel: Number, is_weekly: Bool, cycles: Count)
  | set_needs(ride: RideName, cars: (Count, Count), parts: PartsList, wheels: Number)
  | move_wheel(wheel: Number, car: Number?, ago: Ticks?, is_correction: Bool)
  | move_car(by: Mechanic, car: Number, ride: RideName?)
  | log(car: Number, count: Count, ended_ago: Ticks, extra_length: Ticks)
  | void_trips(Pick)
  | inspect_wheel(wheel: Number, has_passed: Bool)
  | void_inspection(Pick)
  | retire_wheel(Number)
  | lock(by: Mechanic, ride: RideName)
  | unlock(Staff, Pick)
  | crash

type Steps = List<Step> where it.size <= 30

data Moved { wheel: Int, car: Number?, at: Moment }

data Logged {
  path: Text,
  car: Int,
  count: Int,
  from: Moment,
  to: Moment,
  at: Moment,
  inspections_before: Int,
}

data Limits { days: Int = 7, cycles: Int = 100 }
Limits is Json

data Inspected { path: Text, wheel: Int, has_passed: Bool, at: Moment, is_void: Bool = false }
data Locked { path: Text, by: Mechanic, ride: RideName }
data Needed { id: Text, ride: RideName, min: Int, max: Int, parts: List<(Text, Int)> }

type Model {
  tick: Duration,
  last_tick: Moment,  // The clock is a little past this, by the time that requests have taken.
  ride_of_car: Map<Int, RideName?> = Map.of_pairs([(1, :comet), (2, :comet)]),
  limits_of_wheel: Map<Int, Limits> = Map.of_pairs([(1, Limits {}), (2, Limits {})]),
  moves: List<Moved> = [],
  trips: List<Logged> = [],
  inspections: List<Inspected> = [],
  lockouts: List<Locked> = [],
  needs: List<Needed> = [],
  retired_wheels: List<Int> = [],
}

fn Model.car_of(self, wheel: Int, at: Moment) -> Number? {
  (try @moves.last_where(moved => moved.wheel == wheel and moved.at <= at)).car
}

fn Model.place_of(self, wheel: Int) -> Number? {
  (try @moves.last_where(moved => moved.wheel == wheel)).car
}

fn Model.was_on_since(self, wheel: Int, car: Int, at: Moment) -> Bool {
  @car_of(wheel, at) == car
    or @moves.any(moved => moved.at > at and @car_of(wheel, moved.at) == car)
}

// The moves that no later one has overridden.
fn Model.standing_moves(self) -> List<Moved> {
  var standing = List<Moved>()
  for i, moved in @moves {
    if not @moves[i + 1..].any(later => later.wheel == moved.wheel and later.at <= moved.at) {
      standing.push(moved)
    }
  }

  standing
}

// The moves that put a wheel on the car or took one off it. Each wheel's are in order of time.
fn Model.moves_of_car(self, car: Int) -> List<Moved> {
  @standing_moves().filter(moved => moved.car == car or @car_of(moved.wheel, moved.at - 1ms) == car)
}

fn Model.has_moved_since(self, wheel: Int, at: Moment) -> Bool {
  @standing_moves().any(moved => {
    moved.wheel == wheel and if moved.car is none { moved.at > at } else { moved.at >= at }
  })
}

// The entries whose trips the wheel made, going by the moves as they stand now.
fn Model.trips_of(self, wheel: Int) -> List<Logged> {
  var made = List<Logged>()
  for entry in @trips {
    was_fitted = @car_of(wheel, entry.from) == entry.car
    for moved in @moves.filter(each => entry.from < each.at < entry.to) {
      expect (@car_of(wheel, moved.at) == entry.car) == was_fitted
    }

    if was_fitted { made.push(entry) }
  }

  made
}

// Its position in `inspections`.
fn Model.last_inspection(self, wheel: Int) -> Int {
  @inspections.find_last_where(each => each.wheel == wheel) else panic("both start inspected")
}

fn Model.cycles_since(self, wheel: Int) -> Int {
  last = @last_inspection(wheel)
  inspected_at = @inspections[last].at
  logged_since = @trips_of(wheel).filter(entry => entry.inspections_before > last)
  logged_since
    .filter(entry => entry.to > inspected_at or entry.at < inspected_at)
    .sum(entry => entry.count)
}

fn Model.faults(self, wheel: Int) -> List<Text> {
  if @retired_wheels.has(wheel) { return [] }
  (last, limits) = (@inspections[@last_inspection(wheel)], @limits_of_wheel[wheel])
  if last.is_void { return ["not_inspected"] }

  var faults = List<Text>()
  if not last.has_passed { faults.push("failed_inspection") }
  if now() - last.at >= 24h * limits.days { faults.push("overdue_by_days") }
  if @cycles_since(wheel) >= limits.cycles { faults.push("overdue_by_cycles") }
  if last.at > now() { faults.push("inspected_in_future") }
  faults
}

fn Model.needs_of(self, ride: RideName?) -> Needed? { @needs.last_where(each => each.ride == ride) }

fn Model.wrong_vehicle_count(self, ride: RideName) -> NamedCount? {
  needed = try @needs_of(ride)
  actual = [1, 2].count(car => @ride_of_car[car] == ride)
  if actual < needed.min or actual > needed.max {
    return NamedCount { min: needed.min, max: needed.max, actual }
  }

  none
}

fn Model.wrong_parts(self, car: Int, ride: RideName?) -> List<NamedPart> {
  needed = @needs_of(ride) else return []
  var wrong = List<NamedPart>()
  for (kind, required) in needed.parts {
    fitted = if kind == "bar" { 0 } else { [1, 2].count(wheel => @place_of(wheel) == car) }
    if fitted != required {
      wrong.push(NamedPart { vehicle: "car-{car}", kind, required, fitted })
    }
  }

  wrong
}

// Takes the step on the server, and in the model. So does each of the methods that it calls.
fn Model.take_step(edit self, step: Step) {
  match step {
    :wait(ticks) => @pass(@tick * ticks)
    :wait_half_a_week => @pass(84h)
    :set_clock_back(ticks) => @pass(@tick * -ticks)
    :set_intervals(wheel, is_weekly, fifties) => @set_intervals(wheel, is_weekly, fifties * 50)
    :set_needs(ride, cars, list, wheels) => @set_needs(ride, cars, list.parts(wheels))
    :move_wheel(wheel, car, ago, is_correction) =>
      @move_wheel(wheel, car, ago.map(ticks => @last_tick - @tick * ticks), is_correction)
    :move_car(by, car, ride) => @move_car(by, car, ride)
    :log(car, fifties, ended_ago, extra_length) => @log(car, fifties * 50, ended_ago, extra_length)
    :void_trips(pick) => @void_trips(pick)
    :inspect_wheel(wheel, has_passed) => @inspect_wheel(wheel, has_passed)
    :void_inspection(pick) => @void_inspection(pick)
    :retire_wheel(wheel) => @retire_wheel(wheel)
    :lock(by, ride) => @lock(by, ride)
    :unlock(by, pick) => @unlock(by, pick)
    :crash => {
      kill()
      start([])
    }
  }
}

fn Model.pass(edit self, time: Duration) {
  move_clock(time)
  @last_tick += time
}

fn Model.set_intervals(edit self, wheel: Int, is_weekly: Bool, cycles: Int) {
  limits = Limits { days: if is_weekly { 7 } else { 3 }, cycles }
  reply = supervisor().put("/components/wheel-{wheel}/intervals", json.encode(limits))
  expect reply.status() == 200
  @limits_of_wheel[wheel] = limits
}

// `cars` has the two ends of the range, in either order.
fn Model.set_needs(edit self, ride: RideName, cars: (Count, Count), parts: [(Text, Int)]) {
  (fewest, most) = (min(cars.0, cars.1), max(cars.0, cars.1))
  id = set_requirements(ride.name, requirements_body(fewest, most, parts))
  @needs.push(Needed { id, ride, min: fewest, max: most, parts })
}

fn Model.move_wheel(edit self, wheel: Int, car: Number?, given: Moment?, is_correction: Bool) {
  (id, vehicle, at) = ("wheel-{wheel}", car.map(n => "car-{n}"), given else now())
  reply = if is_correction { correct_move(id, vehicle, given) } else { move(id, vehicle, given) }
  standing = @standing_moves().filter(moved => moved.wheel == wheel)
  is_too_late = @trips.any(entry => {
    entry.to > at and (entry.car == car or @was_on_since(wheel, entry.car, at))
  })

  if car is not none and @retired_wheels.has(wheel) {
    expect is_conflict(reply, "retired")
  } else if given is none and @place_of(wheel) == car {
    expect is_conflict(reply, "already_there")
  } else if given is not none and not is_correction and @has_moved_since(wheel, at) {
    expect is_conflict(reply, "moved_since")
  } else if given is none and not is_correction and standing.any(moved => moved.at > at) {
    expect is_conflict(reply, "moved_since")
  } else if is_correction and not standing.any(moved => moved.at >= at) {
    expect is_conflict(reply, "nothing_to_correct")
  } else if is_too_late {
    expect is_conflict(reply, "trips_logged_since")
  } else {
    expect reply.status() == 201
    dated = time_in(reply, "at")
    expect at <= dated <= (given else now())
    @moves.push(Moved { wheel, car, at: dated })
  }
}

fn Model.move_car(edit self, by: Mechanic, car: Int, ride: RideName?) {
  reply = move_vehicle_as(person(by.name), "car-{car}", ride.map(each => copy each.name))
  was_on = @ride_of_car[car]
  if ride != was_on and @lockouts.any(held => held.ride == was_on and held.by != by) {
    expect is_conflict(reply, "locked_out")
  } else {
    expect reply.status() == 200
    @ride_of_car[car] = ride
  }
}

fn Model.log(edit self, car: Int, count: Int, ended_ago: Ticks, extra_length: Ticks) {
  @pass(@tick)
  to = @last_tick - @tick * ended_ago
  from = to - @tick * (1 + extra_length)
  reply = log_trips("car-{car}", count, from, to)
  move_times = @moves_of_car(car).map(moved => moved.at)
  if move_times.any(at => from < at < to) {
    expect is_conflict(reply, "spans_move")
  } else if move_times.any(at => at > now()) {
    expect is_conflict(reply, "move_in_future")
  } else if not [1, 2].any(wheel => @car_of(wheel, from) == car) {
    expect is_conflict(reply, "nothing_fitted")
  } else {
    expect reply.status() == 201
    path = "/vehicles/car-{car}/cycles/{reply.text_at("id")}"
    inspections_before = @inspections.size
    @trips.push(Logged { path, car, count, from, to, at: now(), inspections_before })
  }
}

fn Model.void_trips(edit self, pick: Pick) {
  if pick >= @trips.size { return }
  expect void_as(supervisor(), @trips[pick].path).status() == 200
  _ = @trips.remove(pick)
}

fn Model.inspect_wheel(edit self, wheel: Int, has_passed: Bool) {
  (id, outcome) = ("wheel-{wheel}", if has_passed { "passed" } else { "failed" })
  if @retired_wheels.has(wheel) {
    expect is_conflict(try_to_inspect(id, outcome), "retired")
  } else {
    path = inspect(id, outcome)
    @inspections.push(Inspected { path, wheel, has_passed, at: now() })
  }
}

fn Model.void_inspection(edit self, pick: Pick) {
  edit inspection = @inspections.get(pick) else return
  reply = void_as(mechanic(), inspection.path)
  expect reply.status() == if inspection.is_void { 409 } else { 200 }
  inspection.is_void = true
}

fn Model.retire_wheel(edit self, wheel: Int) {
  reply = retire("wheel-{wheel}")
  if @retired_wheels.has(wheel) {
    expect is_conflict(reply, "already_retired")
  } else if @place_of(wheel) is not none {
    expect is_conflict(reply, "still_fitted")
  } else {
    expect reply.status() == 200
    @retired_wheels.push(wheel)
  }
}

fn Model.lock(edit self, by: Mechanic, ride: RideName) {
  @lockouts.push(Locked { path: lock_out(person(by.name), ride.name), by, ride })
}

fn Model.unlock(edit self, by: Staff, pick: Pick) {
  held = @lockouts.get(pick) else return
  is_own = held.by == by
  expect person(by.name).delete(held.path).status() == if is_own { 204 } else { 403 }
  if is_own { _ = @lockouts.remove(pick) }
}

data Wheel is Json { vehicle: Text?, cycles: Int, last_inspection: Since?, faults: List<Text> }
data Since { cycles_since: Int }

fn Model.wheel(self, wheel: Int) -> Wheel {
  is_void = @inspections[@last_inspection(wheel)].is_void
  Wheel {
    vehicle: @place_of(wheel).map(n => "car-{n}"),
    cycles: @trips_of(wheel).sum(entry => entry.count),
    last_inspection: if is_void { none } else { Since { cycles_since: @cycles_since(wheel) } },
    faults: @faults(wheel),
  }
}

data Car is Json { ride: Text?, wrong_parts: List<NamedPart>, components: List<Wheel> }

fn Model.car(self, car: Int, judged_by: RideName?) -> Car {
  Car {
    ride: @ride_of_car[car].map(ride => copy ride.name),
    wrong_parts: @wrong_parts(car, judged_by),
    components: [1, 2].filter(wheel => @place_of(wheel) == car).map(wheel => @wheel(wheel)),
  }
}

data Answer is Json {
  may_open: Bool,
  requirements: Text?,
  lockouts: List<NamedLockout>,
  faulty_components: List<NamedWheel>,
  future_moves: List<NamedMove>,
  wrong_vehicle_count: NamedCount?,
  wrong_parts: List<NamedPart>,
}

data NamedLockout { mechanic: Text }
data NamedWheel { id: Text, faults: List<Text> }
data NamedMove { component: Text, vehicle: Text, at: Moment }
data NamedCount { min: Int, max: Int, actual: Int }
data NamedPart { vehicle: Text, kind: Text, required: Int, fitted: Int }

fn Model.answer(self, ride: RideName) -> Answer {
  lockouts =
    @lockouts.filter(each => each.ride == ride).map(each => NamedLockout { mechanic: each.by.name })
  var faulty_components = List<NamedWheel>(), future_moves = List<NamedMove>()
  var wrong_parts = List<NamedPart>()
  for car in 1..=2 {
    if @ride_of_car[car] == ride { wrong_parts += @wrong_parts(car, ride) }
    for wheel in 1..=2 {
      is_on_ride = @place_of(wheel) == car and @ride_of_car[car] == ride
      faults = @faults(wheel)
      if is_on_ride and not faults.is_empty() {
        faulty_components.push(NamedWheel { id: "wheel-{wheel}", faults })
      }

      for moved in @moves_of_car(car) {
        if @ride_of_car[car] == ride and moved.wheel == wheel and moved.at > now() {
          at = moved.at
          future_moves.push(NamedMove { component: "wheel-{wheel}", vehicle: "car-{car}", at })
        }
      }
    }
  }

  wrong_vehicle_count = @wrong_vehicle_count(ride)
  Answer {
    may_open: lockouts.is_empty()
      and faulty_components.is_empty()
      and future_moves.is_empty()
      and wrong_vehicle_count is none
      and wrong_parts.is_empty(),
    requirements: @needs_of(ride)?.id,
    lockouts,
    faulty_components,
    future_moves,
    wrong_vehicle_count,
    wrong_parts,
  }
}

fn compare_with_model(tick: Duration, steps: [Step]) {
  with_comet(() => {
    add_ride("meteor")
    var model = Model { tick, last_tick: now() }
    for n in 1..=2 {
      at = model.last_tick - tick * 3
      expect correct_move("wheel-{n}", "car-{n}", at).status() == 201
      model.moves.push(Moved { wheel: n, car: n, at })
      model.inspect_wheel(n, has_passed: true)
    }

    for step in steps {
      model.take_step(step)
      expect now() - model.last_tick < tick  // or the model couldn't tell which came first
      for wheel in 1..=2 {
        expect json.decode<Wheel>(operator().get("/components/wheel-{wheel}").body)
          == model.wheel(wheel)
      }

      for ride in RideName.all {
        expect json.decode<Answer>(clearance(ride.name).body) == model.answer(ride)
      }

      for car in 1..=2 {
        for (query, ride) in [
          ("", model.ride_of_car[car]),
          ("?ride=meteor", some(RideName.meteor)),
        ] {
          expect json.decode<Car>(operator().get("/vehicles/car-{car}{query}").body)
            == model.car(car, ride)
        }
      }
    }
  })
}

test "the server agrees with a plain model" (steps: Steps) with scenarios {
  set_time_limit(5m)
  compare_with_model(1h, steps)
}

// The store's own time stands still through a step back of up to a minute. The requests of
// the longest run take about 15 seconds.
const short_tick = 20s

test "it agrees when the clock moves by seconds" (steps: Steps) with scenarios {
  set_time_limit(5m)
  compare_with_model(short_tick, steps)
}

const timed_steps: List<Step> = [
  :move_wheel(1, 2, none, false),
  :move_wheel(1, none, none, false),
  :move_wheel(1, 2, 0, false),
  :move_wheel(1, 1, none, true),
  :move_wheel(1, none, 1, true),
  :log(1, 1, 0, 0),
  :log(2, 1, 0, 1),
  :inspect_wheel(1, true),
]

// Steps that are drawn seldom leave a record in the future and then run into it.
test "it agrees on every two steps that the clock is set back between" with scenarios {
  set_time_limit(5m)
  compare_with_model(each(1h, short_tick), [
    :wait(3),
    each(timed_steps),
    :set_clock_back(each(1, 3)),
    each(timed_steps),
    :log(1, 1, 0, 0),  // This may come before the clock catches up, and the next comes after.
    :wait(2),
    :log(1, 2, 3, 0),
    :void_trips(0),
  ])
}
