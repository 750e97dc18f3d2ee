// The stored data. Each change is synced to disk before its response is sent.
part rules

import error
import json { Json }
import server/http
import server/saved_state { Tx }
import server/store
import ./access
import ./counting
import ./future_moves
import ./times { may_be_present }

// The park's own name for a ride, a vehicle or a component. It has no capitals, so that one serial
// number can't be registered a second time in another spelling.
pub type Tag = Text
  where is_tag(it), "must be 1 to 64 lower-case letters, digits, hyphens or underscores"

fn is_tag(text: Str) -> Bool {
  1 <= text.size <= 64 and text.bytes.all(byte => byte is 'a'..='z' | '0'..='9' | '-' | '_')
}

pub type Name = Text
  where not it.is_blank() and it.char_count() <= 200, "must be 1 to 200 characters"

pub type Remark = Text
  where not it.is_blank() and it.char_count() <= 2_000, "must be 1 to 2,000 characters"

// `requirements` is the id of those in force.
pub data Ride { name: Name, requirements: Text? = none }

// Two kinds match if they have the same key.
pub fn kind_key(kind: Str) -> Text { kind.trim_chars(" ").lower_ascii() }

pub type Quantity = Int where 1 <= it <= 1_000
pub data Part is Json { kind: Name, count: Quantity }

pub type Parts = List<Part>
  where is_parts_list(it), "must have 1 to 50 kinds, no two of which match"

fn is_parts_list(parts: [Part]) -> Bool {
  1 <= parts.size <= 50 and Set.of(parts.map(part => kind_key(part.kind))).size == parts.size
}

// How many vehicles a ride needs, and the parts that each of them needs.
pub data Requirements {
  min_vehicles: Quantity,
  max_vehicles: Quantity,
  parts: Parts,
  reason: Remark,
  by: Text,
  at: Moment,
} where min_vehicles <= max_vehicles

// A vehicle that's in the workshop has no ride.
pub data Vehicle { ride: Text? }

pub data VehicleIndexes { ride: store.Index<Text> }

pub VehicleIndexes is store.Indexes<Text, Vehicle> {
  fn add_keys(edit self, _id: Text, vehicle: Vehicle) {
    if vehicle.ride is some(ride_id) { @ride.add(ride_id) }
  }
}

pub type IntervalDays = Int where 1 <= it <= 36_500
pub type IntervalCycles = Int where 1 <= it <= 1_000_000_000_000

// How long an inspection lasts. It runs out at whichever comes first.
pub data Intervals is Json { days: IntervalDays, cycles: IntervalCycles }

// The mark on a mistaken entry, which stays on record but no longer counts.
pub data Void is Json { reason: Remark, by: Text, at: Moment }

pub type Outcome = passed | failed
pub Outcome is Json

pub data Inspection { outcome: Outcome, note: Remark?, by: Text, at: Moment, void: Void? = none }

// What a clearance needs of a component's last inspection, so that it reads no history.
pub data LastInspection is Json { id: Text, outcome: Outcome, at: Moment, cycles_since: Size = 0 }

fn LastInspection.is_same_as(self, other: LastInspection) -> Bool {
  @id == other.id and @outcome == other.outcome and @at == other.at
}

pub data Component {
  kind: Name,
  intervals: Intervals,
  cycles: Size,  // over its whole life
  last_inspection: LastInspection? = none,
}

// The record that a component was scrapped. It's kept out of the component's row, which has to stay
// small enough to be saved when the store is nearly full.
pub data Retirement is Json { reason: Remark, by: Text, at: Moment }

// The component was on `vehicle`, or on none, from `at` until a later move took effect. A move that
// was overridden altogether ends as it begins.
pub data Move { vehicle: Text?, at: Moment, until: Moment? = none, by: Text, recorded_at: Moment }

pub fn Move.lasts_past(self, moment: Moment) -> Bool {
  if @until is some(until) { until > max(@at, moment) } else { true }
}

pub data MoveIndexes {
  current_of: store.Index<Text>,          // by component
  current_on: store.Index<Text>,          // by vehicle
  ended_on: store.Index<(Text, Moment)>,  // by vehicle and `until`
}

pub MoveIndexes is store.Indexes<(Text, Text), Move> {
  fn add_keys(edit self, key: (Text, Text), move: Move) {
    if move.until is none { @current_of.add_unique(key.0) }  // A component is in one place.
    vehicle_id = move.vehicle else return
    if move.until is some(until) {
      @ended_on.add((vehicle_id, until))
    } else {
      @current_on.add(vehicle_id)
    }
  }
}

pub type TripCount = Int where 1 <= it <= 1_000_000
pub data Span { from: Moment, to: Moment } where from < to

// One entry in the log: the vehicle completed `count` trips within `span`.
pub data Trips {
  vehicle: Text,
  count: TripCount,
  span: Span,
  by: Text,
  logged_at: Moment,
  void: Void? = none,
}

pub data TripsIndexes { vehicle: store.Index<Text>, ended: store.Index<(Text, Moment)> }

pub TripsIndexes is store.Indexes<Text, Trips> {
  fn add_keys(edit self, _id: Text, trips: Trips) {
    @vehicle.add(trips.vehicle)
    if trips.void is none { @ended.add((trips.vehicle, trips.span.to)) }
  }
}

// A lockout keeps its ride closed until it has a `removed_at`.
pub data Lockout { mechanic: Text, reason: Remark, placed_at: Moment, removed_at: Moment? = none }

pub data LockoutIndexes { standing_on: store.Index<Text> }  // by ride

pub LockoutIndexes is store.Indexes<(Text, Text), Lockout> {
  fn add_keys(edit self, key: (Text, Text), lockout: Lockout) {
    if lockout.removed_at is none { @standing_on.add(key.0) }
  }
}

pub type State {
  pub rides: store.Table<Text, Ride> = store.Table(),
  // by ride and id
  pub requirements: store.Table<(Text, Text), Requirements> = store.Table(),
  pub vehicles: store.Table<Text, Vehicle, store.InMemory, VehicleIndexes> = store.Table(),
  pub components: store.Table<Text, Component> = store.Table(),
  // by component
  pub retirements: store.Table<Text, Retirement> = store.Table(),
  // by component and id
  pub moves: store.Table<(Text, Text), Move, store.InMemory, MoveIndexes> = store.Table(),
  // by component and id
  pub inspections: store.Table<(Text, Text), Inspection, store.OnDisk> = store.Table(),
  pub trips: store.Table<Text, Trips, store.OnDisk, TripsIndexes> = store.Table(),
  // by ride and id
  pub lockouts: store.Table<(Text, Text), Lockout, store.InMemory, LockoutIndexes> = store.Table(),
}

pub State is store.Tables

pub const database = saved_state.Database<State>.new()

// Like `database.read`, with the time. That's read second, so that nothing in the state is newer.
pub fn read_now<T: Copy + Owned>(
  request: http.Request,
  f: pure fn(State, Moment) -> T fails error.Error,
) -> T {
  snapshot = database.state()
  now = Clock.now()
  saved_state.read(request, snapshot, state => f(state, now))
}

pub fn State.ride(self, id: Str) -> Ride {
  @rides.get(id) else fail error.not_found("there's no such ride")
}

pub fn State.vehicle(self, id: Str) -> Vehicle {
  @vehicles.get(id) else fail error.not_found("there's no such vehicle")
}

pub fn State.component(self, id: Str) -> Component {
  @components.get(id) else fail error.not_found("there's no such component")
}

pub fn State.check_not_retired(self, component_id: Str) {
  if @retirements.has(component_id) {
    fail error.conflict("that component has been retired", code: "retired")
  }
}

pub fn State.listed_component(self, id: Str) -> Component {
  @components.get(id) else panic("components are never removed")
}

pub fn State.listed_move(self, key: (Text, Text)) -> Move {
  @moves.get(key) else panic("the key came from this table")
}

pub fn State.requirements_of(self, ride_id: Str) -> Requirements? {
  claim result == in_force(self, ride_id)

  id = try @rides.get(ride_id)?.requirements
  @requirements.get((ride_id, id)) else panic("requirements are never removed")
}

// Their ids, in order.
pub fn State.vehicles_on(self, ride_id: Str) -> List<Text> {
  claim every id: Text { result.has(id) == is_vehicle_of(self, id, ride_id) }

  @vehicles.all_with_key(it => it.ride, ride_id).keys()
}

// Their ids, in order.
pub fn State.components_on(self, vehicle_id: Str) -> List<Text> {
  claim every id: Text { result.has(id) == is_on_vehicle(self, id, vehicle_id) }

  @moves
    .all_with_key(it => it.current_on, vehicle_id)
    .keys()
    .map(((component_id, _)) => component_id)
}

// The keys of the moves onto a vehicle that have no end, or one after `moment`. That includes any
// that were overridden altogether, since leaving those out would take a second read of each row.
pub fn State.moves_not_ended_by(self, vehicle_id: Str, moment: Moment) -> List<(Text, Text)> {
  claim every key: (Text, Text) {
    if @moves.row(key) is some(move) and move.vehicle == vehicle_id {
      result.has(key) or (move.until is some(until) and until <= moment)
    }
  }

  claim every key in result { @moves.row(key)?.vehicle == vehicle_id }

  current = @moves.all_with_key(it => it.current_on, vehicle_id).keys()
  current + @moves_ended_after(vehicle_id, moment)
}

fn State.moves_ended_after(self, vehicle_id: Str, moment: Moment) -> List<(Text, Text)> {
  claim every key: (Text, Text) {
    if @moves.row(key) is some(move)
        and move.vehicle == vehicle_id
        and move.until is some(until)
        and until > moment {
      result.has(key)
    }
  }

  claim every key in result { @moves.row(key)?.vehicle == vehicle_id }

  @moves.all_by(it => it.ended_on).under(vehicle_id).after((vehicle_id, moment)).keys()
}

pub fn State.vehicle_of(self, component_id: Str) -> Text? {
  (_, move) = try @moves.find(it => it.current_of, component_id)
  move.vehicle
}

pub fn State.is_locked_out_by_another(self, ride_id: Str, person: Str) -> Bool {
  claim result == any id: Text {
    @lockouts.row((ride_id, id)) is some(held)
      and held.removed_at is none
      and held.mechanic != person
  }

  // These are read one at a time, since there may be no room for a copy of them all.
  for row in @lockouts.all_with_key(it => it.standing_on, ride_id) {
    if row.value().mechanic != person { return true }
  }

  false
}

// Whether any of the vehicle's entries that still count ended after `moment`.
pub fn State.has_trips_since(self, vehicle_id: Str, moment: Moment) -> Bool {
  @trips.all_by(it => it.ended).under(vehicle_id).after((vehicle_id, moment)).limit(1).count() > 0
}

// Terms for claims. They read the rows themselves, and no index.

pub spec fn in_force(state: State, ride_id: Str) -> Requirements? {
  id = try state.rides.row(ride_id)?.requirements
  state.requirements.row((ride_id, id))
}

pub spec fn is_vehicle_of(state: State, vehicle_id: Str, ride_id: Str) -> Bool {
  state.vehicles.row(vehicle_id) is some(vehicle) and vehicle.ride == ride_id
}

pub spec fn is_on_vehicle(state: State, component_id: Str, vehicle_id: Str) -> Bool {
  any move_id: Text {
    state.moves.row((component_id, move_id)) is some(move)
      and move.until is none
      and move.vehicle == vehicle_id
  }
}
