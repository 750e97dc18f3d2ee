# Ride opening clearance

An HTTP service that says whether an amusement ride may open. It keeps the park's rides, vehicles
and components, with their inspections, cycle counts and mechanics' lockouts, and the vehicles and
parts that each ride requires. NOTES.md has the finer rules.

## Running it

List the staff in `staff.txt`, one on each line, with a name, a role and a token. Role 1 is an
operator, 2 a mechanic and 3 a supervisor.

```sh
OLIVE=$(openssl rand -hex 16) MIA=$(openssl rand -hex 16) SUE=$(openssl rand -hex 16)
printf '%s\n' "olive 1 $OLIVE" "mia 2 $MIA" "sue 3 $SUE" > staff.txt
stet build
tmp/main &
```

In real use, write `sha256:` and the token's hash in place of each token, so that nobody who reads
the file can act as a mechanic. The server notices changes to the file as it runs. If a line is
invalid, it logs that and keeps all of the old tokens, so check that one you've removed is refused.

The settings are `HOST` (127.0.0.1), `PORT` (8080), `STAFF` (staff.txt) and `DATA` (the folder
data). It speaks plain HTTP, so put a TLS proxy in front before other machines use it.

```sh
as() { curl -s -w '\n' "127.0.0.1:8080$2" -H "Authorization: Bearer $1" ${3:+--json "$3"}; }

as $SUE /rides '{"id": "comet", "name": "The Comet"}'
as $SUE /rides/comet/requirements '{"min_vehicles": 1, "max_vehicles": 3,
  "parts": [{"kind": "wheel", "count": 1}], "reason": "the manual"}'
as $SUE /vehicles '{"id": "car-1", "ride": "comet"}'
as $OLIVE /rides/comet/clearance    # "may_open":false, since car-1 has no wheel

as $SUE /components '{"id": "wheel-1", "kind": "wheel", "intervals": {"days": 7, "cycles": 500}}'
as $MIA /components/wheel-1/moves '{"vehicle": "car-1", "at": "2027-01-01T07:00:00Z"}'
as $MIA /components/wheel-1/inspections '{"outcome": "passed"}'
as $OLIVE /rides/comet/clearance    # "may_open":true

as $OLIVE /vehicles/car-1/cycles '{"count": 500, "from": "2027-01-01T09:00:00Z"}'
as $MIA /rides/comet/lockouts '{"reason": "checking the brakes"}'
as $OLIVE /rides/comet/clearance    # "may_open":false, naming the lockout and the wheel
```

## Routes

| Route | Who | Body |
|-|-|-|
| `GET /rides/:id/clearance` | any staff | |
| `GET /vehicles/:id`, optionally with `?ride=` | any staff | |
| `POST /rides` | supervisor | `id`, `name` |
| `POST /rides/:id/requirements` | supervisor | `min_vehicles`, `max_vehicles`, `parts` (each a `kind` and a `count`), `reason` |
| `POST /vehicles` | supervisor | `id`, `ride` |
| `POST /components` | supervisor | `id`, `kind`, `intervals`, optional `cycles` already made |
| `PUT /components/:id/intervals` | supervisor | `days`, `cycles` |
| `POST /components/:id/retire` | supervisor | `reason` |
| `PUT /vehicles/:id/ride` | mechanic | `ride`, or null for none |
| `POST /components/:id/moves` | mechanic | `vehicle`, or null for none, and optional `at` and `is_correction` |
| `POST /components/:id/inspections` | mechanic | `outcome` (`passed` or `failed`), optional `note` |
| `POST /components/:id/inspections/:entry/void` | mechanic | `reason` |
| `POST /vehicles/:id/cycles` | operator | `count`, `from`, optional `to` |
| `POST /vehicles/:id/cycles/:entry/void` | supervisor | `reason` |
| `POST /rides/:id/lockouts` | mechanic | `reason` |
| `DELETE /rides/:id/lockouts/:lockout` | whoever placed it | |

A move's `at` is for one that's recorded late. To override a mistaken move, and any that followed
it, also send `"is_correction": true`.

**No correction changes anything before its own time,** which is the present if it has no `at`. So
it gets 409 `nothing_to_correct` unless the component has a move, not yet wholly overridden, that's
dated then or later. To make a move later, correct the component back to its old place at the
mistaken time, then record the move at the true one.

An entry of trips for a time when nothing was fitted to its vehicle gets 409 `nothing_fitted`.
**A wrong date isn't caught if something was fitted then.** The trips count for whatever that was.

Taking a vehicle off a ride, to another or to none, gets 409 `locked_out` while anyone else has a
lockout on that ride. Your own lockout doesn't stop it, and stays with the ride. Vehicles may still
join a locked-out ride, and components may still move. **A vehicle on no ride can't be locked out.**

A clearance is a 200 whether or not the ride may open, so read `may_open`. That's true only when
these five causes are all empty or null:

- `lockouts` has those that haven't been removed.
- `faulty_components` has each with all of its `faults`: `not_inspected`, `failed_inspection`,
  `overdue_by_days`, `overdue_by_cycles` or `inspected_in_future`.
- `future_moves` has a `component`, a `vehicle` and an `at` for each time after the present at which
  the records have a component going onto or coming off one of the ride's vehicles. They're ordered
  by vehicle, then component, then time. It happens when a fast clock is put right, and that
  vehicle's trips can't be logged until a mechanic corrects the move or the clock reaches its time.
- `wrong_vehicle_count` has `min`, `max` and `actual` if the ride has too few or too many vehicles.
- `wrong_parts` has a `vehicle`, a `kind`, `required` and `fitted` wherever one of the ride's
  vehicles has too few or too many of a listed kind. They're ordered by vehicle, then as in `parts`.

A clearance's `requirements` is the id of those that it went by, which are the last ones recorded,
or null. Requirements have two limits:

- **Nothing is found missing on a ride that has none.** It may open with a wheel taken off, or with
  no vehicles, so record them for every ride.
- **All of a ride's vehicles share one list of parts.** A lead car can't be required to have a part
  that the others lack.

`GET /vehicles/:id` gives a vehicle's `id`, `ride`, `wrong_parts` and `components`. With
`?ride=meteor`, `wrong_parts` is what it would be on that ride, so the workshop can check a vehicle
before sending it out. The list is empty if there's no ride to go by, or it has no requirements.

Retire a scrapped component once a mechanic has taken it off its vehicle. Until then, that gets 409
`still_fitted`. **Retiring can't be undone,** and doing it again gets 409 `already_retired`.
**Put a component's moves right before retiring it,** since no move or correction can then give it
more time on a vehicle.

- A component's `retired` is null, or has the `reason`, `by` and `at`.
- A retired component has no `faults`. Inspecting it, or moving it onto a vehicle, gets 409
  `retired`. It keeps its id, its cycles and its history.
- `GET /components` leaves the retired ones out, as does `?retired=false`. With `?retired=true`, it
  lists only those.

Any staff may `GET /components/:id`, and `GET` any `POST` path above but `retire` and the two voids,
to list its records. A list takes `limit` and `cursor`, and returns `items` and `next`. Times are
RFC 3339, and an optional one defaults to now. Send an `Idempotency-Key` header to make a write safe
to retry for a day. `GET /healthz` needs no token.

## When the records are wrong or behind

**After a fast clock is put right,** an inspection or a move that it dated in the future closes its
ride only until the clock catches up. From then on, it counts by its recorded time. Under a clock
that was 3 days fast, a 7-day inspection lasts until the 10th day, and trips made in those 3 days go
by where the component was before its move. So don't wait for the refusal to pass. Inspect the
component again, or correct the move with its true `at` and `is_correction`.

**Under a slow clock,** a move with no `at` gets 409 `moved_since` if the component has a move, not
yet wholly overridden, that's dated after the present. Put the clock right, and then record the move
with its true `at`. Send `is_correction` only if the other move is the mistaken one.

**A full store and a half-done correction don't close a ride.** A full store refuses trips and
moves, and partway through a correction, the voided trips and overridden moves are still to be
recorded again. In either case, a mechanic should lock the ride out until its records have caught
up.

## What's proved, and what's only tested

The proofs trust the server library and its store. An *entry* is one logged count of a vehicle's
trips, with the times that they ran from and to.

Proved of every change, whichever route makes it, and also checked as it's saved (src/rules.stet):

- Nobody changes or removes a lockout but the person who placed it.
- Nobody takes a vehicle off a ride that someone else has locked out.
- Each change takes the role that src/access.stet gives it. That includes changing a component's
  intervals and taking a vehicle off its ride, recording a ride's requirements, and retiring a
  component.
- Requirements say who recorded them and when, and are never changed or removed. New ones are in
  force at once, and nothing else changes which are in force.
- A retirement says who made it and when, and is never changed or removed.
- No component is retired while it's found to be on a vehicle. Finding its vehicle is only tested.
- A retired component gets no new move onto a vehicle, and no new inspection.
- A component's last inspection is only ever replaced by a new one that a mechanic records, or by
  none when it's voided. A new one takes effect at once, and a voided one stops counting.
- A component's counts change only when trips are logged or voided, so never by a move. The count
  since an inspection also starts from zero at the next one.
- Logging an entry adds its trips once to each component that the recorded moves put on that vehicle
  throughout, and to no other. They count toward the next inspection too, unless they had ended by
  the last one and the clock isn't behind it.
- Every new entry reaches at least one component.
- Voiding an entry subtracts its trips once from those components, and from no other. They come off
  the count since the last inspection only if they were added to it. That trusts the library to give
  out ids in order.
- No entry is logged that spans a move on its vehicle, or while such a move is dated in the future.
- A component's recorded stay in one place is never made longer. Only a new move of that component
  cuts it short, at that move's time. A stay that hadn't begun by then is cut to nothing.
- No equipment, lockout, move, inspection or entry of trips is deleted.

Proved of the functions that the routes call:

- Going by the stored records, a ride is cleared exactly when it has no lockout, no move onto or off
  its vehicles is dated in the future, and every fitted component passed its last inspection, which
  isn't dated in the future, and is within both intervals. If it has requirements, it also needs a
  number of vehicles within their range, each with exactly the count of every listed kind.
- A refusal names every lockout, fault, future move and wrong count of vehicles or parts, and no
  others. Each wrong count has the right numbers. The future moves are in order, and none comes
  twice.
- Until another move is recorded, the trips that a cleared ride's vehicles go on to make count for
  just the components that were fitted when it was cleared.
- Logging trips never clears a component. Voiding them clears no fault but `overdue_by_cycles`, and
  voiding a newly logged entry puts its components back exactly as they were.
- A move puts its component in the new place from its time on. It changes nothing before that time,
  even as a correction, and nothing for another component.
- Only a correction overrides a move that's dated later than its own time.
- A correction is accepted only if it wholly overrides a move of its component that still stood.
- A move could change which components made a vehicle's trips only if it names that vehicle, or the
  component has been on it since the move's time. Just those are picked for the check below.
- A page of retired components has only retired ones, and a page of the rest has none.

Checked as each change is saved, but not proved, since it reads an index on disk:

- No move reaches back into trips that have been counted. Finding those trips is only tested, with
  moves a millisecond into an entry, and entries from a millisecond to centuries long.

Only tested, by examples, against a plain model of the spec, and under simulated crashes and races:

- Signing in, that src/access.stet gives each job to the right role, and the JSON of requests and
  replies.
- That a valid request is accepted, and saves what it asked for.
- That a component's counts add up to all of its entries, after any late moves and corrections.
- Which kinds match when a vehicle's parts are counted.
- The rest of a clearance: whose each lockout is, each faulty component's vehicle and kind,
  `components_checked`, `requirements`, and that `wrong_parts` is in order with no repeats.
- That trips, moves and inspections go by what the clock reads, however little it was set back. The
  proofs above take a write's "present" as given, and only hold it to within a minute of the store's
  own time. The tests try steps of 3 ms and up.
- What `GET /vehicles/:id` and `GET /components/:id` show.
- That the two lists of components leave none out, go by id and have no short page but the last, and
  that a retired component shows no faults.
- That a move with `at` overrides no fitting at that same time, unless it's sent as a correction.
- That acknowledged writes outlast a crash, and that a retry doesn't count twice.
- That a lockout, a failed inspection and the voiding of an inspection are accepted when the disk is
  nearly full (test/full_store.stet and test/full_store_sizes.stet). No test fills the memory, and a
  disk that takes no writes at all refuses these too.
