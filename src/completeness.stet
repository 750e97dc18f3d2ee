// How a ride or a vehicle differs from what's required of it.
import json { Json }
import ./state { in_force, is_on_vehicle, kind_key, Part, State }

pub data WrongVehicleCount is Json { min: Int, max: Int, actual: Int }
pub data WrongPart is Json { vehicle: Text, kind: Text, required: Int, fitted: Int }

pub fn wrong_vehicle_count_of(state: State, ride_id: Str) -> WrongVehicleCount? {
  claim (result is none) == has_right_vehicle_count(state, ride_id)
  claim if result is some(named) { is_vehicle_count_of(state, named, ride_id) }

  required = try state.requirements_of(ride_id)
  vehicles = state.vehicles_on(ride_id)
  proof ids_count_rows(vehicles, state.vehicles.entries(), ((_, row)) => row.ride == ride_id)
  actual = vehicles.size
  if required.min_vehicles <= actual <= required.max_vehicles { return none }
  WrongVehicleCount { min: required.min_vehicles, max: required.max_vehicles, actual }
}

// Judges the vehicles by the ride's requirements, whether or not they're on it.
pub fn wrong_parts_of(state: State, vehicles: [Text], ride_id: Str) -> List<WrongPart> {
  claim every named: WrongPart {
    result.has(named)
      == (vehicles.has(named.vehicle) and is_wrong_part(state, named, parts_for(state, ride_id)))
  }

  claim if result.is_empty() {
    every vehicle in vehicles { is_complete(state, vehicle, parts_for(state, ride_id)) }
  }

  required = state.requirements_of(ride_id) else return []
  vehicles.flat_map(vehicle => wrong_parts_on(state, vehicle, required.parts))
}

fn wrong_parts_on(state: State, vehicle: Str, parts: [Part]) -> List<WrongPart> {
  claim every named: WrongPart {
    result.has(named) == (named.vehicle == vehicle and is_wrong_part(state, named, parts))
  }

  claim if result.is_empty() { is_complete(state, vehicle, parts) }

  keys = kind_keys_on(state, vehicle)
  parts.filter_map(part => {
    wanted = kind_key(part.kind)
    fitted = keys.count(key => key == wanted)
    if fitted == part.count { return none }
    WrongPart { vehicle, kind: part.kind, required: part.count, fitted }
  })
}

// One for each of the vehicle's components.
fn kind_keys_on(state: State, vehicle: Str) -> List<Text> {
  claim every kind: Text {
    result.count(key => key == kind_key(kind)) == fitted_count(state, vehicle, kind)
  }

  // The unique index `current_of` already rules out repeats, but a proof can't use that.
  ids = Set.of(state.components_on(vehicle)).keys()
  prove every id: Text { ids.has(id) == is_on_vehicle(state, id, vehicle) }
  keys = ids.map(id => kind_key(state.listed_component(id).kind))

  prove every kind: Text {
    keys.count(key => key == kind_key(kind)) == fitted_count(state, vehicle, kind)
  } by {
    keys_count_components(state, vehicle, ids, keys, kind)
  }

  keys
}

// The terms of the claims above, and of a clearance's. They count the rows themselves, and use no
// index.

pub spec fn has_right_vehicle_count(state: State, ride_id: Str) -> Bool {
  required = in_force(state, ride_id) else return true
  required.min_vehicles <= vehicle_count(state, ride_id) <= required.max_vehicles
}

pub spec fn is_vehicle_count_of(state: State, named: WrongVehicleCount, ride_id: Str) -> Bool {
  in_force(state, ride_id) is some(required)
    and named.min == required.min_vehicles
    and named.max == required.max_vehicles
    and named.actual == vehicle_count(state, ride_id)
}

spec fn vehicle_count(state: State, ride_id: Str) -> Int {
  state.vehicles.entries().count(((_, row)) => row.ride == ride_id)
}

pub spec fn parts_for(state: State, ride_id: Str) -> [Part] {
  if in_force(state, ride_id) is some(required) { required.parts } else { [] }
}

pub spec fn is_complete(state: State, vehicle: Str, parts: [Part]) -> Bool {
  every part in parts { fitted_count(state, vehicle, part.kind) == part.count }
}

pub spec fn is_wrong_part(state: State, named: WrongPart, parts: [Part]) -> Bool {
  parts.any(part => part.kind == named.kind and part.count == named.required)
    and named.fitted == fitted_count(state, named.vehicle, named.kind)
    and named.fitted != named.required
}

spec fn fitted_count(state: State, vehicle: Str, kind: Str) -> Int {
  opaque
  state.components.entries().count(((id, row)) => {
    is_on_vehicle(state, id, vehicle) and kind_key(row.kind) == kind_key(kind)
  })
}

// A list that has the id of each counted row once, and no others, is as long as their count.
proof fn ids_count_rows<V: Exact>(
  ids: [Text],
  rows: [(Text, V)],
  is_counted: fn((Text, V)) -> Bool,
) {
  require ids.all_distinct(id => id), rows.all_distinct(row => row.0)
  require every id in ids { rows.any(row => row.0 == id and is_counted(row)) }
  require every row in rows {
    if is_counted(row) { ids.has(row.0) }
  }

  claim ids.size == rows.count(is_counted)

  counted = rows.filter(is_counted)
  pigeonhole(counted, row => row.0, ids)
  pigeonhole(ids, id => id, counted.map(row => row.0))
}

proof fn keys_count_components(state: State, vehicle: Str, ids: [Text], keys: [Text], kind: Str) {
  require ids.all_distinct(id => id)
  require every id: Text { ids.has(id) == is_on_vehicle(state, id, vehicle) }
  require keys.size == ids.size
  require every i, id in ids {
    state.components.row(id) is some(row) and keys[i] == kind_key(row.kind)
  }

  claim keys.count(key => key == kind_key(kind)) == fitted_count(state, vehicle, kind)

  matching =
    ids.filter(id => state.components.row(id) is some(row) and kind_key(row.kind) == kind_key(kind))
  ids_count_rows(matching, state.components.entries(), ((id, row)) => {
    is_on_vehicle(state, id, vehicle) and kind_key(row.kind) == kind_key(kind)
  })
}
