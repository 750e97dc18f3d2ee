// How a ride or a vehicle differs from what's required of it.
import json { Json }
import ./state { kind_key, Part, State }

pub data WrongVehicleCount is Json { min: Int, max: Int, actual: Int }
pub data WrongPart is Json { vehicle: Text, kind: Text, required: Int, fitted: Int }

pub fn wrong_vehicle_count_of(state: State, ride_id: Str) -> WrongVehicleCount? {
  required = try state.requirements_of(ride_id)
  actual = state.vehicles_on(ride_id).size
  if required.min_vehicles <= actual <= required.max_vehicles { return none }
  WrongVehicleCount { min: required.min_vehicles, max: required.max_vehicles, actual }
}

// Judges the vehicles by the ride's requirements, whether or not they're on it.
pub fn wrong_parts_of(state: State, vehicles: [Text], ride_id: Str) -> List<WrongPart> {
  required = state.requirements_of(ride_id) else return []
  vehicles.flat_map(vehicle => wrong_parts_on(state, vehicle, required.parts))
}

fn wrong_parts_on(state: State, vehicle: Str, parts: [Part]) -> List<WrongPart> {
  keys = state.components_on(vehicle).map(id => kind_key(state.listed_component(id).kind))
  parts.filter_map(part => {
    wanted = kind_key(part.kind)
    fitted = keys.count(key => key == wanted)
    if fitted == part.count { return none }
    WrongPart { vehicle, kind: part.kind, required: part.count, fitted }
  })
}
