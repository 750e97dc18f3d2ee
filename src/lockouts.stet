// Lockouts, the personal holds that keep a ride closed while a mechanic works on it.
import error
import json { Json }
import server/http { Created, Reply, Request, Response, SignedIn }
import server/saved_state { Tx }
import server/verbs { Verbs }
import ./access
import ./full_store { save_less_if_needed }
import ./paging { Listing, PageQuery, listing }
import ./state { database, Lockout, Remark, State }

pub fn add_routes(edit router: http.Router<Text>) {
  router.write("POST /rides/:ride_id/lockouts", place)
  router.write("DELETE /rides/:ride_id/lockouts/:lockout_id", remove)
  router.read("GET /rides/:ride_id/lockouts", list)
}

data NewLockout is Json { reason: Remark }

data LockoutView { id: Text, mechanic: Text, reason: Text, placed_at: Moment, removed_at: Moment? }
LockoutView is Json { writes_null = true }

fn view(id: Str, lockout: Lockout) -> LockoutView {
  Lockout { mechanic, reason, placed_at, removed_at } = lockout
  LockoutView { id, mechanic, reason, placed_at, removed_at }
}

fn place(caller: SignedIn<Text>, request: Request, ride_id: Str, new: NewLockout) -> Response {
  save_less_if_needed(extent => database.write(request, caller, (state, tx) => {
    access.permit(tx, :lock_out)
    _ = state.ride(ride_id)
    extent.allow_when_full(edit tx)  // Someone's safety may depend on it.

    id = tx.new_id()
    reason = extent.text(new.reason)
    lockout = Lockout { mechanic: tx.user_id, reason, placed_at: tx.now }
    state.lockouts.insert((ride_id, id), lockout)
    Created(view(id, lockout)).respond()
  }))
}

fn remove(caller: SignedIn<Text>, request: Request, ride_id: Str, lockout_id: Str) -> Response {
  database.write(request, caller, (state, tx) => {
    remove_own(edit state, tx, ride_id, lockout_id)
    http.empty(204)
  })
}

// This goes by the person and not their role, so a mechanic who is promoted can still do it.
fn remove_own(edit state: State, tx: Tx, ride_id: Str, lockout_id: Str) {
  claim succeeds
    == ((old state).lockouts.row((ride_id, lockout_id)) is some(held)
      and held.mechanic == tx.user_id
      and held.removed_at is none)
  claim if succeeds {
    state.lockouts.row((ride_id, lockout_id))?.removed_at is not none
  }

  var lockout = state.lockouts.get((ride_id, lockout_id))
    else fail error.not_found("that ride has no such lockout")
  if lockout.mechanic != tx.user_id {
    fail error.forbidden("only the mechanic who placed it can remove it", code: "not_your_lockout")
  }

  if lockout.removed_at is not none {
    fail error.conflict("that lockout has been removed", code: "already_removed")
  }

  lockout.removed_at = tx.now
  state.lockouts.put((ride_id, lockout_id), lockout)
}

fn list(
  _: SignedIn<Text>,
  request: Request,
  ride_id: Str,
  query: PageQuery,
) -> Listing<LockoutView> {
  database.read(request, state => {
    _ = state.ride(ride_id)
    newest_first = state.lockouts.all().under(ride_id).reversed()
    listing(newest_first.page(query.cursor, query.limit, ((_, id), lockout) => view(id, lockout)))
  })
}
