// Recording inspections, and voiding a mistaken one. Each takes effect when it's recorded.
import error
import json { Json }
import server/http { Created, Reply, Request, Response, SignedIn }
import server/verbs { Verbs }
import ./access
import ./full_store { Extent, save_less_if_needed }
import ./paging { Listing, PageQuery, listing }
import ./state { database, Inspection, LastInspection, Outcome, Remark, Void }
import ./times { present }
import ./voiding { VoidRequest, mark_void }

pub fn add_routes(edit router: http.Router<Text>) {
  router.write("POST /components/:component_id/inspections", record)
  router.write("POST /components/:component_id/inspections/:entry_id/void", void_entry)
  router.read("GET /components/:component_id/inspections", list)
}

data NewInspection is Json { outcome: Outcome, note: Remark? = none }

data InspectionView { id: Text, outcome: Outcome, note: Text?, by: Text, at: Moment, void: Void? }
InspectionView is Json { writes_null = true }

fn view(id: Str, inspection: Inspection) -> InspectionView {
  Inspection { outcome, note, by, at, void } = inspection
  InspectionView { id, outcome, note, by, at, void }
}

fn record(
  caller: SignedIn<Text>,
  request: Request,
  component_id: Str,
  new: NewInspection,
) -> Response {
  if new.outcome is :passed { return save(caller, request, component_id, new, :whole) }
  save_less_if_needed(extent => save(caller, request, component_id, new, extent))
}

fn save(
  caller: SignedIn<Text>,
  request: Request,
  component_id: Str,
  new: NewInspection,
  extent: Extent,
) -> Response {
  database.write(request, caller, (state, tx) => {
    access.permit(tx, :inspect)
    var component = state.component(component_id)
    state.check_not_retired(component_id)
    if new.outcome is :failed { extent.allow_when_full(edit tx) }  // The ride has to close.

    (id, at) = (tx.new_id(), present(tx))
    note = new.note.map(text => extent.text(text))
    inspection = Inspection { outcome: new.outcome, note, by: tx.user_id, at }
    state.inspections.insert((component_id, id), inspection)
    component.last_inspection = LastInspection { id, outcome: new.outcome, at }
    state.components.put(component_id, component)
    Created(view(id, inspection)).respond()
  })
}

// Voiding the last inspection doesn't bring back the one before, or it could clear a failed
// component that nobody has looked at since. The component has to be inspected again.
fn void_entry(
  caller: SignedIn<Text>,
  request: Request,
  component_id: Str,
  entry_id: Str,
  why: VoidRequest,
) -> Response {
  save_less_if_needed(extent => database.write(request, caller, (state, tx) => {
    access.permit(tx, :inspect)
    var component = state.component(component_id)
    var inspection = error.found(state.inspections.get((component_id, entry_id)))
    extent.allow_when_full(edit tx)  // The ride may have to close.

    mark_void(edit inspection.void, VoidRequest { reason: extent.text(why.reason) }, tx)
    state.inspections.put((component_id, entry_id), inspection)
    if component.last_inspection?.id == entry_id {
      component.last_inspection = none
      state.components.put(component_id, component)
    }

    http.json_of(200, view(entry_id, inspection))
  }))
}

fn list(
  _: SignedIn<Text>,
  request: Request,
  component_id: Str,
  query: PageQuery,
) -> Listing<InspectionView> {
  database.read(request, state => {
    _ = state.component(component_id)
    newest_first = state.inspections.all().under(component_id).reversed()
    listing(newest_first.page(query.cursor, query.limit, ((_, id), row) => view(id, row)))
  })
}
