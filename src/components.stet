// Registering components, setting their inspection intervals, and retiring them.
import error
import json { Json }
import server/http { Created, Reply, Request, Response, SignedIn }
import server/store
import server/verbs { Verbs }
import ./access
import ./faults { Fault, faults_of }
import ./paging { Listing, PageQuery }
import ./state {
  database, Component, Intervals, LastInspection, Name, read_now, Remark, Retirement, State, Tag,
}
import ./times { present }

pub fn add_routes(edit router: http.Router<Text>) {
  router.write("POST /components", register)
  router.write("PUT /components/:component_id/intervals", set_intervals)
  router.write("POST /components/:component_id/retire", retire)
  router.read("GET /components", list)
  router.read("GET /components/:component_id", show)
}

pub data ComponentView {
  id: Text,
  kind: Text,
  vehicle: Text?,
  intervals: Intervals,
  cycles: Int,
  last_inspection: LastInspection?,
  faults: List<Fault>,
  retired: Retirement?,
}

pub ComponentView is Json { writes_null = true }

pub fn view(state: State, id: Str, component: Component, now: Moment) -> ComponentView {
  Component { kind, intervals, cycles, last_inspection } = component
  vehicle = state.vehicle_of(id)
  retired = state.retirements.get(id)
  faults = if retired is none { faults_of(component, now) } else { [] }
  ComponentView { id, kind, vehicle, intervals, cycles, last_inspection, faults, retired }
}

type PriorCycles = Int where 0 <= it <= 1_000_000_000_000

// `cycles` is for a component that was in use before the service knew of it.
data NewComponent is Json { id: Tag, kind: Name, intervals: Intervals, cycles: PriorCycles = 0 }

fn register(caller: SignedIn<Text>, request: Request, new: NewComponent) -> Response {
  database.write(request, caller, (state, tx) => {
    access.permit(tx, :register)
    if state.components.has(new.id) {
      fail error.conflict("that component is registered", code: "id_taken")
    }

    component = Component { kind: new.kind, intervals: new.intervals, cycles: new.cycles }
    state.components.insert(new.id, component)
    Created(view(state, new.id, component, present(tx))).respond()
  })
}

fn set_intervals(
  caller: SignedIn<Text>,
  request: Request,
  component_id: Str,
  intervals: Intervals,
) -> Response {
  database.write(request, caller, (state, tx) => {
    access.permit(tx, :set_intervals)
    var component = state.component(component_id)

    // Longer intervals can clear an overdue component, so the log keeps what they were.
    was = component.intervals
    tx.log_after_commit(
      "{tx.user_id} changed the intervals of {component_id} from {was.days} days or {was.cycles} cycles"
    )
    component.intervals = intervals
    state.components.put(component_id, component)
    http.json_of(200, view(state, component_id, component, present(tx)))
  })
}

data NewRetirement is Json { reason: Remark }

fn retire(
  caller: SignedIn<Text>,
  request: Request,
  component_id: Str,
  new: NewRetirement,
) -> Response {
  database.write(request, caller, (state, tx) => {
    access.permit(tx, :retire)
    component = state.component(component_id)
    if state.retirements.has(component_id) {
      fail error.conflict("that component has been retired", code: "already_retired")
    }

    // It would go on carrying riders, with no faults to show and no more inspections.
    if state.vehicle_of(component_id) is not none {
      fail error.conflict(
        "that component is on a vehicle, so a mechanic has to take it off first",
        code: "still_fitted",
      )
    }

    retirement = Retirement { reason: new.reason, by: tx.user_id, at: tx.now }
    state.retirements.insert(component_id, retirement)
    http.json_of(200, view(state, component_id, component, present(tx)))
  })
}

data ListFilter is http.Query { retired: Bool = false }

fn list(
  _: SignedIn<Text>,
  request: Request,
  query: PageQuery,
  filter: ListFilter,
) -> Listing<ComponentView> {
  read_now(request, (state, now) => {
    page = page_of_ids(state, query, filter.retired)
    items = page.items.map(id => view(state, id, state.listed_component(id), now))
    Listing { items, next: page.next }
  })
}

// The store ends a page early if its items are large, so whole components could make a short one.
fn page_of_ids(state: State, query: PageQuery, is_retired: Bool) -> store.Page<Text> {
  claim every id in result.items { (state.retirements.row(id) is not none) == is_retired }

  PageQuery { cursor, limit } = query
  if is_retired {
    return state.retirements.all().page(cursor, limit, (id, _) => id)
  }

  state.components.all().page(cursor, limit, (id, _) => {
    if state.retirements.has(id) { none } else { id }
  })
}

fn show(_: SignedIn<Text>, request: Request, component_id: Str) -> ComponentView {
  read_now(request, (state, now) => view(state, component_id, state.component(component_id), now))
}
