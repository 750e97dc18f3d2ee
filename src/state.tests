// These break each rule on purpose, in the order of rules.stet. The routes never do, so nothing
// else would notice if a rule were weakened.

type Person { name: Text, role: Int }

const olive = Person { name: "olive", role: 1 }
const mia = Person { name: "mia", role: 2 }
const max_the_mechanic = Person { name: "max", role: 2 }
const sue = Person { name: "sue", role: 3 }

const morning = Moment.from_seconds(1_800_000_000)
const present = morning + 1h  // when a change is made, unless its test gives another time

const mias_lockout = Lockout { mechanic: "mia", reason: "brakes", placed_at: morning }
const wheel_fitted = Move { vehicle: "car-1", at: morning, by: "mia", recorded_at: morning }
const wheel_refitted = Move { vehicle: "car-2", at: present, by: "mia", recorded_at: present }
const wheel_failed = Inspection { outcome: :failed, note: none, by: "mia", at: morning }

const five_trips = Trips {
  vehicle: "car-1",
  count: 5,
  span: Span { from: morning, to: present },
  by: "olive",
  logged_at: present,
}

const one_wheel_each = Requirements {
  min_vehicles: 1,
  max_vehicles: 2,
  parts: [Part { kind: "wheel", count: 1 }],
  reason: "maker's manual",
  by: "sue",
  at: present,
}

const scrapped = Retirement { reason: "cracked hub", by: "sue", at: present }

fn small_park() -> State {
  var state = State {}
  state.rides.insert("comet", Ride { name: "The Comet" })
  for id in ["1", "2"] { add_requirements(edit state, id, one_wheel_each) }
  state.vehicles.insert("car-1", Vehicle { ride: "comet" })
  intervals = Intervals { days: 7, cycles: 100 }
  state.components.insert("wheel-1", Component { kind: "wheel", intervals, cycles: 50 })
  state.components.insert("spare", Component { kind: "wheel", intervals, cycles: 50 })
  state.components.insert("scrap", Component { kind: "wheel", intervals, cycles: 50 })
  state.retirements.insert("scrap", scrapped)
  state.moves.insert(("wheel-1", "1"), Move {
    ..wheel_fitted,
    vehicle: "car-2",
    at: morning - 1h,
    until: morning,
  })

  state.moves.insert(("wheel-1", "2"), wheel_fitted)
  add_inspection(edit state, "1", wheel_failed)
  add_trips(edit state, "2", five_trips)
  state.lockouts.insert(("comet", "1"), mias_lockout)
  state
}

fn is_allowed(person: Person, now: Moment = present, make_edit: fn(edit State)) -> Bool {
  is_allowed_from(small_park(), person, now, make_edit)
}

fn is_allowed_from(before: State, person: Person, now: Moment, make_edit: fn(edit State)) -> Bool {
  var after = copy before, tx = saved_state.fake_tx(person.name, now, person.role)
  make_edit(edit after)
  saved_state.run_rules(before, after, edit tx)
  tx.broken_rule is none
}

// Logs an entry that the spare gains, having been on its vehicle all day. `make_edit` does the
// rest.
fn is_allowed_with_spare(entry: Trips, make_edit: fn(edit State)) -> Bool {
  var before = small_park()
  fitted = Move { ..wheel_fitted, vehicle: entry.vehicle, at: morning - 24h }
  before.moves.insert(("spare", "1"), fitted)
  is_allowed_from(before, olive, entry.logged_at, state => {
    state.trips.put("3", entry)
    expect state.components.update("spare", spare => { spare.cycles += entry.count })
    make_edit(edit state)
  })
}

// Edits that the tests make.

fn put_in_force(edit state: State, id: Text?) {
  expect state.rides.update("comet", ride => { ride.requirements = id })
}

fn add_requirements(edit state: State, id: Str, requirements: Requirements) {
  state.requirements.put(("comet", id), requirements)
  put_in_force(edit state, id)
}

// Ends the wheel's time on car-1 at `until`, and records `next` if there is one.
fn move_wheel(edit state: State, until: Moment?, next: Move?) {
  state.moves.put(("wheel-1", "2"), Move { ..wheel_fitted, until })
  if next is some(move) { state.moves.put(("wheel-1", "3"), move) }
}

fn edit_wheel(edit state: State, change: fn(edit Component)) {
  expect state.components.update("wheel-1", wheel => change(edit wheel))
}

fn set_last_inspection(edit state: State, id: Str, outcome: Outcome, at: Moment) {
  last = LastInspection { id, outcome, at }
  edit_wheel(edit state, wheel => { wheel.last_inspection = last })
}

fn add_inspection(edit state: State, id: Str, inspection: Inspection) {
  state.inspections.put(("wheel-1", id), inspection)
  set_last_inspection(edit state, id, inspection.outcome, inspection.at)
}

fn recount(edit state: State, in_life: Int, since_inspection: Int) {
  edit_wheel(edit state, wheel => {
    wheel.cycles += in_life
    if edit wheel.last_inspection is some(last) { last.cycles_since += since_inspection }
  })
}

fn add_trips(edit state: State, id: Str, entry: Trips) {
  state.trips.put(id, entry)
  recount(edit state, entry.count, entry.count)
}

fn void_by(person: Person) -> Void { Void { reason: "a mistake", by: person.name, at: present } }

fn void_inspection(edit state: State, void: Void) {
  state.inspections.put(("wheel-1", "1"), Inspection { ..wheel_failed, void })
  edit_wheel(edit state, wheel => { wheel.last_inspection = none })
}

fn void_trips(edit state: State, void: Void) {
  state.trips.put("2", Trips { ..five_trips, void })
  recount(edit state, -5, -5)
}

// Rides, vehicles and components

test "equipment is never removed from the records" {
  expect not is_allowed(sue, state => state.rides.remove("comet"))
  expect not is_allowed(sue, state => state.vehicles.remove("car-1"))
  expect not is_allowed(sue, state => state.components.remove("wheel-1"))
}

test "only supervisors register equipment, and only mechanics move a vehicle" {
  wheel = Component { kind: "wheel", intervals: Intervals { days: 7, cycles: 100 }, cycles: 0 }
  for person in [olive, mia, sue] {
    expect (person == sue)
      == is_allowed(person, state => state.rides.put("meteor", Ride { name: "The Meteor" }))
    expect (person == sue)
      == is_allowed(person, state => state.vehicles.put("car-9", Vehicle { ride: "comet" }))
    expect (person == sue) == is_allowed(person, state => state.components.put("wheel-9", wheel))
    expect (person == mia)
      == is_allowed(person, state => state.vehicles.put("car-1", Vehicle { ride: none }))
  }
}

test "no vehicle leaves a ride that someone else has locked out" {
  elsewhere = Vehicle { ride: each<Text?>(none, "meteor") }
  expect is_allowed(mia, state => state.vehicles.put("car-1", elsewhere))
  expect not is_allowed(max_the_mechanic, state => state.vehicles.put("car-1", elsewhere))
}

test "only supervisors change a component's intervals, and nobody its kind" {
  for person in [olive, mia, sue] {
    expect (person == sue) == is_allowed(person, state => {
      edit_wheel(edit state, wheel => { wheel.intervals.days = 8 })
    })

    expect (person == sue) == is_allowed(person, state => {
      edit_wheel(edit state, wheel => { wheel.intervals.cycles = 101 })
    })

    expect not is_allowed(person, state => edit_wheel(edit state, wheel => { wheel.kind = "bar" }))
  }
}

// Lockouts

test "a lockout is placed and removed only by its own mechanic" {
  removed = Lockout { ..mias_lockout, removed_at: present }
  expect is_allowed(mia, state => state.lockouts.put(("comet", "1"), removed))
  expect is_allowed(mia, state => state.lockouts.put(("comet", "2"), mias_lockout))
  expect not is_allowed(mia, state => state.lockouts.put(("comet", "2"), removed))
  expect not is_allowed(mia, state => state.lockouts.remove(("comet", "1")))

  for other in [max_the_mechanic, sue] {
    taken_over = Lockout { ..mias_lockout, mechanic: other.name }
    expect not is_allowed(other, state => state.lockouts.put(("comet", "1"), removed))
    expect not is_allowed(other, state => state.lockouts.put(("comet", "1"), taken_over))
    expect not is_allowed(other, state => state.lockouts.put(("comet", "2"), mias_lockout))
    expect not is_allowed(other, state => state.lockouts.remove(("comet", "1")))
  }
}

// Requirements

test "only supervisors record requirements, which stay on record" {
  for person in [olive, mia, sue] {
    own = Requirements { ..one_wheel_each, by: person.name }
    expect (person == sue) == is_allowed(person, state => add_requirements(edit state, "3", own))
  }

  for forged in [
    Requirements { ..one_wheel_each, by: "mia" },
    Requirements { ..one_wheel_each, at: morning },
  ] {
    expect not is_allowed(sue, state => add_requirements(edit state, "3", forged))
  }

  looser = Requirements { ..one_wheel_each, max_vehicles: 3 }
  for id in ["1", "2"] {
    expect not is_allowed(sue, state => state.requirements.put(("comet", id), looser))
    expect not is_allowed(sue, state => state.requirements.remove(("comet", id)))
  }
}

test "the requirements in force are the last ones recorded" {
  expect not is_allowed(sue, state => state.requirements.put(("comet", "3"), one_wheel_each))
  expect not is_allowed(sue, state => state.requirements.put(("nope", "3"), one_wheel_each))
  expect not is_allowed(sue, state => put_in_force(edit state, "1"))
  expect not is_allowed(sue, state => put_in_force(edit state, "3"))
  expect not is_allowed(sue, state => put_in_force(edit state, none))
}

// Retirements

test "only supervisors retire a component, which stays on record" {
  for person in [olive, mia, sue] {
    own = Retirement { ..scrapped, by: person.name }
    expect (person == sue) == is_allowed(person, state => state.retirements.put("spare", own))
  }

  for forged in [Retirement { ..scrapped, by: "mia" }, Retirement { ..scrapped, at: morning }] {
    expect not is_allowed(sue, state => state.retirements.put("spare", forged))
  }

  reworded = Retirement { ..scrapped, reason: "worn" }
  expect not is_allowed(sue, state => state.retirements.put("scrap", reworded))
  expect not is_allowed(sue, state => state.retirements.remove("scrap"))
  expect not is_allowed(sue, state => state.retirements.put("wheel-9", scrapped))
}

test "a retired component is never fitted" {
  expect not is_allowed(sue, state => state.retirements.put("wheel-1", scrapped))
  expect not is_allowed(mia, state => state.moves.put(("scrap", "1"), wheel_refitted))
  expect is_allowed(mia, state => state.moves.put(("spare", "1"), wheel_refitted))

  removal = Move { ..wheel_refitted, vehicle: none }
  expect is_allowed(mia, state => state.moves.put(("scrap", "1"), removal))
}

test "a retired component gets no new inspection" {
  made = Inspection { ..wheel_failed, at: present }
  last = LastInspection { id: "1", outcome: made.outcome, at: made.at }
  for id in ["spare", "scrap"] {
    expect (id == "spare") == is_allowed(mia, state => {
      state.inspections.put((id, "1"), made)
      expect state.components.update(id, component => { component.last_inspection = last })
    })
  }
}

// Moves

test "only mechanics record moves, which stay on record" {
  at = wheel_refitted.at
  expect is_allowed(mia, state => move_wheel(edit state, at, wheel_refitted))
  expect not is_allowed(max_the_mechanic, state => move_wheel(edit state, at, wheel_refitted))
  expect not is_allowed(sue, state => move_wheel(edit state, at, Move {
    ..wheel_refitted,
    by: "sue",
  }))

  for dishonest in [
    Move { ..wheel_refitted, recorded_at: morning },
    Move { ..wheel_refitted, at: present + 1h },
    Move { ..wheel_refitted, until: present + 1h },
  ] {
    expect not is_allowed(mia, state => move_wheel(edit state, dishonest.at, dishonest))
  }

  expect not is_allowed(mia, state => {
    move_wheel(edit state, at, wheel_refitted)
    expect state.moves.update(("wheel-1", "2"), move => { move.vehicle = none })
  })

  expect not is_allowed(mia, state => state.moves.remove(("wheel-1", "2")))
}

test "a move ends just when a later one takes over" {
  expect not is_allowed(mia, state => move_wheel(edit state, present, none))
  expect not is_allowed(mia, state => move_wheel(edit state, none, wheel_refitted))
  expect not is_allowed(mia, state => move_wheel(edit state, present + 1h, wheel_refitted))

  // Nor can one that had ended be given another end.
  expect not is_allowed(mia, state => {
    move_wheel(edit state, wheel_refitted.at, wheel_refitted)
    until = each(none, some(morning - 30m), some(present))
    expect state.moves.update(("wheel-1", "1"), move => { move.until = until })
  })
}

test "no move reaches back into trips that have been counted" {
  at = each(morning + 30m, present - 1ms, present)
  is_after_the_trips = at == five_trips.span.to
  expect is_after_the_trips
    == is_allowed(mia, state => move_wheel(edit state, at, Move { ..wheel_refitted, at }))
  expect is_after_the_trips == is_allowed(mia, state => {
    state.moves.put(("spare", "1"), Move { ..wheel_refitted, vehicle: "car-1", at })
  })
}

// Inspections

test "only mechanics record inspections, which stay on record" {
  passed = Inspection { ..wheel_failed, outcome: :passed, at: present }
  expect is_allowed(mia, state => add_inspection(edit state, "2", passed))
  expect not is_allowed(sue, state => add_inspection(edit state, "2", Inspection {
    ..passed,
    by: "sue",
  }))

  born_void = Inspection { ..passed, void: void_by(mia) }
  expect not is_allowed(mia, state => state.inspections.put(("wheel-1", "2"), born_void))
  expect not is_allowed(mia, state => state.inspections.put(("wheel-1", "1"), passed))
  expect not is_allowed(mia, state => state.inspections.remove(("wheel-1", "1")))
}

test "an inspection counts at once, and a voided one doesn't" {
  again = Inspection { ..wheel_failed, at: present }
  voided = Inspection { ..wheel_failed, void: void_by(mia) }
  expect not is_allowed(mia, state => state.inspections.put(("wheel-1", "2"), again))
  expect not is_allowed(mia, state => state.inspections.put(("wheel-1", "1"), voided))
}

test "only a new inspection clears a failure or renews a component" {
  expect not is_allowed(mia, state => set_last_inspection(edit state, "1", :passed, morning))
  expect not is_allowed(mia, state => set_last_inspection(edit state, "1", :failed, present))
  expect not is_allowed(mia, state => set_last_inspection(edit state, "2", :passed, present))
  expect not is_allowed(mia, state => {
    edit_wheel(edit state, wheel => { wheel.last_inspection = none })
  })
}

// Both inspections and entries of trips

test "an inspection or an entry is dated by the clock, which is at most a minute behind the store" {
  lag = each(-1ms, 0s, 1m, 1m + 1ms)
  (is_honest, now) = (0s <= lag <= 1m, present + lag)
  expect is_honest == is_allowed(olive, now, state => add_trips(edit state, "3", five_trips))
  expect is_honest == is_allowed(mia, now, state => {
    add_inspection(edit state, "2", Inspection { ..wheel_failed, at: present })
  })
}

test "an entry is voided only by the role that may" {
  for person in [olive, mia, sue] {
    void = void_by(person)
    expect (person == sue) == is_allowed(person, state => void_trips(edit state, void))
    expect (person == mia) == is_allowed(person, state => void_inspection(edit state, void))
  }
}

test "a void says who really made it, and when" {
  for forged in [void_by(olive), Void { ..void_by(sue), at: morning }] {
    expect not is_allowed(sue, state => void_trips(edit state, forged))
  }

  expect not is_allowed(mia, state => void_inspection(edit state, void_by(max_the_mechanic)))
}

// Entries of trips

test "only operators log trips, which stay on record" {
  expect is_allowed(olive, state => add_trips(edit state, "3", five_trips))
  expect not is_allowed(sue, state => add_trips(edit state, "3", Trips { ..five_trips, by: "sue" }))
  expect not is_allowed(olive, state => add_trips(edit state, "2", Trips {
    ..five_trips,
    count: 4,
  }))

  expect not is_allowed(sue, state => state.trips.remove("2"))

  for dishonest in [
    Trips { ..five_trips, logged_at: present + 1h },
    Trips { ..five_trips, span: Span { from: morning, to: present + 1h } },
  ] {
    expect not is_allowed(olive, state => add_trips(edit state, "3", dishonest))
  }

  expect not is_allowed(olive, state => {
    state.trips.put("3", Trips { ..five_trips, void: void_by(olive) })
    recount(edit state, -5, -5)
  })
}

test "an entry's end, and its vehicle's moves, are judged by the time that it's logged at" {
  unfinished = Trips { ..five_trips, logged_at: five_trips.span.to - 1ms }
  expect not is_allowed(olive, state => add_trips(edit state, "3", unfinished))

  // The wheel was on car-2 until `morning`.
  for logged_at in [morning - 1ms, morning] {
    span = Span { from: morning - 1h, to: morning - 1m }
    entry = Trips { ..five_trips, vehicle: "car-2", span, logged_at }
    expect (logged_at == morning) == is_allowed(olive, now: morning, state => {
      state.trips.put("3", entry)
      recount(edit state, 5, if logged_at < wheel_failed.at { 5 } else { 0 })
    })
  }
}

test "trips are logged only if the moves say who made them" {
  spanning = Trips { ..five_trips, span: Span { from: morning - 30m, to: present } }
  expect not is_allowed_with_spare(spanning, _ => {})

  // At this time, the wheel's move onto car-1 is in the future.
  early = morning - 1h
  entry = Trips { ..five_trips, span: Span { from: early - 1h, to: early }, logged_at: early }
  expect not is_allowed_with_spare(entry, _ => {})
  expect is_allowed_with_spare(Trips { ..entry, vehicle: "car-3" }, _ => {})
}

test "a new entry's trips reach at least one component, and an older one is voided even if not" {
  unmade = Trips { ..five_trips, vehicle: "car-2" }
  expect not is_allowed(olive, state => state.trips.put("3", unmade))

  var before = small_park()
  before.trips.insert("3", unmade)
  expect is_allowed_from(before, sue, present, state => {
    state.trips.put("3", Trips { ..unmade, void: void_by(sue) })
    counting.take_back_cycles(edit state, "3", unmade)
  })
}

// Counts of cycles

test "only trips change a component's counts" {
  for person in [olive, mia, sue] {
    expect not is_allowed(person, state => recount(edit state, -5, 0))
    expect not is_allowed(person, state => recount(edit state, 0, -5))
  }
}

test "two entries can't share one count, and a void can't bring longer intervals" {
  expect not is_allowed(olive, state => {
    add_trips(edit state, "3", five_trips)
    state.trips.put("4", five_trips)
  })

  expect not is_allowed(sue, state => {
    void_trips(edit state, void_by(sue))
    edit_wheel(edit state, wheel => { wheel.intervals.cycles = 101 })
  })
}

test "logging adds an entry's trips once to each count, and voiding takes them off once" {
  (in_life, since_inspection) = (each(0, 4, 5, 10), each(0, 4, 5))
  is_exact = in_life == 5 and since_inspection == 5
  expect is_exact == is_allowed(olive, state => {
    state.trips.put("3", five_trips)
    recount(edit state, in_life, since_inspection)
  })

  expect is_exact == is_allowed(sue, state => {
    state.trips.put("2", Trips { ..five_trips, void: void_by(sue) })
    recount(edit state, -in_life, -since_inspection)
  })
}

test "an entry's trips go to no component that didn't make them" {
  expect not is_allowed(olive, state => {
    add_trips(edit state, "3", five_trips)
    expect state.components.update("spare", spare => { spare.cycles += 5 })
  })

  elsewhere = Trips { ..five_trips, vehicle: "car-2" }
  expect is_allowed_with_spare(elsewhere, _ => {})
  expect not is_allowed_with_spare(elsewhere, state => recount(edit state, 5, 5))
}

// This one is about `kind_key`, and not a rule.

test "kinds match if they differ only in the case of A to Z, or in spaces at either end" {
  for same in ["LAP BAR", "  Lap bar", "lap bar "] { expect kind_key(same) == kind_key("lap bar") }
  for other in ["lap  bar", "lapbar", "lap bars", "lap bar\t", "\u{a0}lap bar"] {
    expect kind_key(other) != kind_key("lap bar")
  }

  expect kind_key("Étrier") != kind_key("étrier")
}
