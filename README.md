# Ride opening clearance

Each morning, an amusement park's operator asks this HTTP service whether a ride may open. The
answer, which is called a *clearance*, is either yes or a list of every reason why not.

The service keeps the park's rides, their vehicles, and the *components* that are fitted to those
vehicles, such as wheels and lap bars. Three kinds of staff keep the records:

- **Supervisors** register the equipment, and say how often each component has to be inspected, in
  days and in *cycles*, which are completed trips. They also record a ride's *requirements*: how
  many vehicles it needs, and which parts each of them needs.
- **Mechanics** fit, move and inspect components. While one of them works on a ride, they place a
  *lockout*, which keeps it closed until that same person removes it.
- **Operators** log each vehicle's trips. One logged count, with the times that it ran from and to,
  is an *entry*. A component gains the trips that it made, and keeps them wherever it goes.

NOTES.md has the rules that must always hold, and the finer ones that aren't given here.

## Starting the service

Run this page's commands in order, in one shell at the top of a new checkout. They need `stet`,
`openssl` and `curl` 7.82 or later.

The file `staff.txt` has a line for each person, with a name, a role and a token. Role 1 is an
operator, 2 is a mechanic and 3 is a supervisor.

```sh
OLIVE=$(openssl rand -hex 16) MIA=$(openssl rand -hex 16) SUE=$(openssl rand -hex 16)
printf '%s\n' "olive 1 $OLIVE" "mia 2 $MIA" "sue 3 $SUE" > staff.txt
stet build
tmp/main &
SERVER=$!
curl -s --retry 10 --retry-connrefused 127.0.0.1:8080/healthz   # waits until it's ready
```

In real use, write `sha256:` and the token's hash in hex in place of each token, so that nobody who
reads the file can act as a mechanic. The server notices changes to the file as it runs.

The settings are the environment variables `HOST` (127.0.0.1), `PORT` (8080), `STAFF` (staff.txt)
and `DATA` (the folder data). The service speaks plain HTTP, so put a TLS proxy in front of it
before other machines use it.

## The daily work

First, Sue sets up a ride that has one car, which needs one wheel. Mia fits the wheel and inspects
it.

```sh
as() {
  token=$1 route=$2; shift 2
  curl -s -w '\n' -H "Authorization: Bearer $token" "127.0.0.1:8080$route" "$@"
}

as $SUE /rides --json '{"id": "comet", "name": "The Comet"}'
as $SUE /rides/comet/requirements --json '{"min_vehicles": 1, "max_vehicles": 3,
  "parts": [{"kind": "wheel", "count": 1}], "reason": "the manual"}'
as $SUE /vehicles --json '{"id": "car-1", "ride": "comet"}'
as $SUE /components --json '{"id": "wheel-1", "kind": "wheel",
  "intervals": {"days": 7, "cycles": 500}}'
as $OLIVE /rides/comet/clearance    # "may_open":false, since car-1 has no wheel

as $MIA /components/wheel-1/moves --json '{"vehicle": "car-1"}'
as $MIA /components/wheel-1/inspections --json '{"outcome": "passed"}'
```

In the morning, Olive asks whether the ride may open. Later she logs its trips, which use up the
wheel's 500 cycles. This example's day lasts only a moment.

```sh
as $OLIVE /rides/comet/clearance    # "may_open":true

sleep 1; OPENED=$(date -u +%Y-%m-%dT%H:%M:%SZ)
as $OLIVE /vehicles/car-1/cycles --json "{\"count\": 500, \"from\": \"$OPENED\"}"
as $OLIVE /rides/comet/clearance    # "may_open":false, since wheel-1 is overdue_by_cycles
```

Mia locks the ride out, inspects the wheel again, and removes her lockout.

```sh
LOCKOUT=$(as $MIA /rides/comet/lockouts --json '{"reason": "checking the wheel"}' | cut -d '"' -f 4)
as $MIA /components/wheel-1/inspections --json '{"outcome": "passed"}'
as $OLIVE /rides/comet/clearance    # "may_open":false, naming Mia's lockout

as $MIA /rides/comet/lockouts/$LOCKOUT -X DELETE
as $OLIVE /rides/comet/clearance    # "may_open":true
kill $SERVER                        # stops the server, whose records stay in data/
```

### Reading a clearance

A clearance is a 200 whether or not the ride may open, so read `may_open`. That's true only when
these five causes are all empty or null:

- `lockouts` has the ride's lockouts that haven't been removed.
- `faulty_components` has each fitted component that can't run, with all of its `faults`:
  `not_inspected`, `failed_inspection`, `overdue_by_days`, `overdue_by_cycles` or
  `inspected_in_future`.
- `wrong_vehicle_count` has `min`, `max` and `actual` if the ride has too few or too many vehicles.
- `wrong_parts` has a `vehicle`, a `kind`, `required` and `fitted` wherever one of the ride's
  vehicles has too few or too many of a listed kind. They're ordered by vehicle, then as in `parts`.
- `future_moves` has a `component`, a `vehicle` and an `at` for each time after the present at which
  the records have a component going onto or coming off one of the ride's vehicles. They're ordered
  by vehicle, then component, then time. This happens after a fast clock is put right.

A clearance also gives `components_checked`, which is how many components are fitted, and
`requirements`, which is the id of the last ones recorded, or null.

### In the workshop

`GET /vehicles/:id` gives a vehicle's `id`, `ride`, `wrong_parts` and `components`. With
`?ride=meteor`, `wrong_parts` is what it would be on that ride, so the workshop can check a vehicle
before sending it out. The list is empty if there's no ride to go by, or it has no requirements.

Taking a vehicle off a ride, to another or to none, gets 409 `locked_out` while anyone else has a
lockout on that ride. Your own lockout doesn't stop it, and stays with the ride. Vehicles may still
join a locked-out ride, and components may still move.

A supervisor retires a scrapped component once a mechanic has taken it off its vehicle. Until then,
that gets 409 `still_fitted`. **Retiring can't be undone,** and doing it again gets 409
`already_retired`. **Put a component's moves right before retiring it,** since no move or correction
can then give it more time on a vehicle.

- A component's `retired` is null, or has the `reason`, `by` and `at`.
- A retired component has no `faults`. Inspecting it, or moving it onto a vehicle, gets 409
  `retired`. It keeps its id, its cycles and its history.
- `GET /components` leaves the retired ones out, as does `?retired=false`. With `?retired=true`, it
  lists only those.

## Routes

| Route | Who | Body |
|-|-|-|
| `GET /rides/:id/clearance` | any staff | |
| `POST /vehicles/:id/cycles` | operator | `count`, `from`, optional `to` |
| `POST /components/:id/inspections` | mechanic | `outcome` (`passed` or `failed`), optional `note` |
| `POST /rides/:id/lockouts` | mechanic | `reason` |
| `DELETE /rides/:id/lockouts/:lockout` | whoever placed it | |
| `POST /components/:id/moves` | mechanic | `vehicle`, or null for none, and optional `at` and `is_correction` |
| `PUT /vehicles/:id/ride` | mechanic | `ride`, or null for none |
| `GET /vehicles/:id`, optionally with `?ride=` | any staff | |
| `POST /rides` | supervisor | `id`, `name` |
| `POST /rides/:id/requirements` | supervisor | `min_vehicles`, `max_vehicles`, `parts` (each a `kind` and a `count`), `reason` |
| `POST /vehicles` | supervisor | `id`, `ride` |
| `POST /components` | supervisor | `id`, `kind`, `intervals`, optional `cycles` already made |
| `PUT /components/:id/intervals` | supervisor | `days`, `cycles` |
| `POST /components/:id/retire` | supervisor | `reason` |
| `POST /vehicles/:id/cycles/:entry/void` | supervisor | `reason` |
| `POST /components/:id/inspections/:entry/void` | mechanic | `reason` |

Any staff may `GET /components/:id`, and `GET` any `POST` path above but `retire` and the two voids,
to list its records. A list takes a `cursor` and a `limit`, which is 1 to 500 and defaults to 100.
It returns `items` and `next`, which is the next page's cursor, or null. Times are RFC 3339, and an
optional one defaults to now. Send an `Idempotency-Key` header to make a write safe to retry for a
day. `GET /healthz` needs no token.

## Mending mistakes

A mistaken entry, inspection or move is voided or overridden, and stays in its list.

### Trips and inspections

A supervisor voids a mistaken entry, and an operator logs the true one. A mechanic voids a mistaken
inspection. If that was the component's last, it has to be inspected again, since the one before
doesn't come back.

An entry that spans a move on its vehicle gets 409 `spans_move`, so log the trips before and after
the move separately. An entry for a time when nothing was fitted to its vehicle gets 409
`nothing_fitted`. **A wrong date isn't caught if something was fitted then.** The trips count for
whatever that was.

### Late and mistaken moves

There are three sorts of move. A *plain* one is made now. A *late* one gives the `at` when it really
happened. A *correction* has `"is_correction": true`, and overrides all that was recorded for its
component from its own time on, so record again any later move that was right.

**No correction changes anything before its own time,** which is the present if it has no `at`. So
it gets 409 `nothing_to_correct` unless the component has a move, not yet wholly overridden, that's
dated then or later. To make a move later, correct the component back to its old place at the
mistaken time, then record the move at the true one.

A move gets 409 `trips_logged_since` if a vehicle that it affects has trips that ended after its
time. Void those entries, record the move, and log them again. **A half-done correction doesn't
close a ride,** so a mechanic should lock the ride out until the records have caught up.

### A wrong clock

**After a fast clock is put right,** an inspection or a move that it dated in the future closes its
ride, and such a move also stops its vehicle's trips from being logged (409 `move_in_future`). That
lasts only until the clock catches up, and from then on it counts by its recorded time. So don't
wait for the refusal to pass. Inspect the component again, or correct the move with its true `at`.

Otherwise, under a clock that was 3 days fast, a 7-day inspection lasts until the 10th day. **Its
cycle interval is stretched too,** since trips from those 3 days that are logged afterward don't
count toward the next inspection. And trips from those days go by where a component was before its
move.

**Under a slow clock,** a plain move gets 409 `moved_since` if the component has a move, not yet
wholly overridden, that's dated after the present. Put the clock right, and then record the move
with its true `at`. Send a correction only if the other move is the mistaken one.

### A full store

When the disk or the memory is nearly full, writes get 507. A lockout, a failed inspection and the
voiding of an inspection are still accepted while a small reserve lasts. **A full store doesn't
close a ride,** so a mechanic should lock the ride out until there's room and its records have
caught up.

A full disk refuses both trips and moves. **Full memory can refuse a move and still take trips,**
which then count for the components' old places. Void those entries before recording the move, and
log them again after it. With the memory full, a page of very long retirements can also get 503, so
ask for a smaller `limit`.

## Limits to know about

- **Nothing is found missing on a ride that has no requirements.** It may open with a wheel taken
  off, or with no vehicles, so record them for every ride.
- **All of a ride's vehicles share one list of parts.** A lead car can't be required to have a part
  that the others lack.
- **A vehicle on no ride can't be locked out,** since a lockout belongs to a ride.
- **A supervisor can clear an overdue component,** by a longer interval or by voiding trips. So have
  someone else read the server's log, which says who changed an interval and from what, and the
  voids in each vehicle's list of entries.
- **A component that's retired while it's really still fitted can't fail an inspection.** Lock its
  ride out until it has been taken off.
- **Doing something again takes a new `Idempotency-Key`.** A used one gets its first reply and does
  nothing, so it gets 201 even for a lockout that's since been removed. A clock that jumps days
  ahead forgets the keys, so after that, look in the list for a write before you retry it.
- **Emptying or deleting the staff file revokes no token.** To revoke one, remove its line. To
  revoke them all, leave only a comment in the file, and then send the server SIGHUP, which is
  needed for that. If a line is invalid, the server logs that and keeps all of the old tokens, so
  check that one you've removed is refused.
- **A journal that's cut inside its last write after a crash loses that write.** The journal is the
  store's file of recent writes, and the server logs the loss and starts. So keep the data's files
  whole, and after a crash, check that the last write is there, above all if it was a lockout.

## What's proved, and what's only tested

`stet prove` shows that what's *proved* holds for every input, trusting the server library and its
store. `stet test --scripts` tries what's *only tested* on examples, against a plain model of the
spec, and under simulated crashes and races.

What's proved "of every change" holds whichever route makes it, and is also checked as each change
is saved (src/rules.stet). The rest is proved of the functions that the routes call.

### Clearances

It's proved, going by the stored records, that:

- A ride is cleared exactly when it has no lockout, no move onto or off its vehicles is dated in the
  future, every fitted component is fit to run, and any requirements are met.
  - A component is fit to run if it passed its last inspection, which isn't dated in the future, and
    is within both intervals.
  - Requirements are met by a number of vehicles within their range, each with exactly the count of
    every listed kind.
- A refusal names every cause and no others, with the right numbers for each wrong count. Its future
  moves are in order, and none comes twice.
- Until another move is recorded, a cleared ride's further trips count for just the components that
  were fitted when it was cleared.

Which kinds match is only tested. So is the rest of the answer: whose each lockout is, each faulty
component's vehicle and kind, `components_checked`, `requirements`, and that `wrong_parts` is in
order with no repeats.

### Lockouts, roles and records

It's proved of every change that:

- Nobody changes or removes a lockout but the person who placed it.
- Nobody takes a vehicle off a ride that someone else has locked out.
- Every write but the removal of a lockout takes the role that src/access.stet gives its job.
- No equipment, lockout, move, inspection or entry is deleted.
- Requirements and retirements say who made them and when, and are never changed or removed.
- New requirements are in force at once, and nothing else changes which are in force.

Signing in is only tested, and so is that src/access.stet gives each job to the right role.

### Inspections and trips

It's proved of every change that:

- A new inspection takes effect at once, and a voided one stops counting. Nothing else changes which
  is a component's last inspection.
- A component's counts change only when trips are logged or voided, and so never by a move. The
  count since an inspection also starts from zero at the next one.
- Logging an entry adds its trips once to each component that the recorded moves put on that vehicle
  throughout, and to no other. There's always at least one. The trips count toward the next
  inspection too, unless they had ended by the last one and the clock isn't behind it.
- Voiding an entry subtracts its trips once from those components, and from no other. They come off
  the count since the last inspection only if they were added to it, trusting the library to give
  out ids in order.
- No entry is logged that spans a move on its vehicle, or while such a move is dated in the future.

It's also proved that logging trips never clears a component, and that voiding them clears no fault
but `overdue_by_cycles`. Voiding a newly logged entry puts its components back exactly as they were.

That a component's counts add up to all of its entries, after any late moves and corrections, is
only tested.

### Moves

It's proved of every change that a component's recorded stay in one place is never made longer. Only
a new move of that component cuts it short, at that move's time, or to nothing if it hadn't begun by
then. It's also proved that:

- A move puts its component in the new place from its time on. It changes nothing before that time,
  and nothing for another component.
- Only a correction overrides a move that's dated later than its own time.
- A correction is accepted only if it wholly overrides a move of its component that still stood.
- A move can change who made a vehicle's trips only if it names that vehicle, or the component has
  been on it since the move's time. Just those vehicles are searched for trips.

That no move reaches back into counted trips is checked as each change is saved, but isn't proved.
Finding those trips is only tested, with moves a millisecond into an entry, and entries up to
centuries long. It's also only tested that a late move overrides no fitting at its own time.

### Retired components

It's proved of every change that no component is retired while it's found to be on a vehicle, and
that a retired one gets no new inspection and no new move onto a vehicle. It's also proved that a
page of retired components has only retired ones, and that a page of the rest has none.

Finding a component's vehicle is only tested. So is that a retired component shows no faults, and
that the two lists leave none out, go by id and have no short page but the last.

### The server as a whole

These are only tested:

- A valid request is accepted and saves what it asked for, and requests and replies have the right
  JSON. That includes what `GET /vehicles/:id` and `GET /components/:id` show.
- Acknowledged writes outlast a crash, and a retry doesn't count twice.
- Trips, moves and inspections go by what the clock reads, after a step back of 3 ms or more. The
  proofs take a write's "present" as given, and only hold it to within a minute of the store's own
  time.
- A lockout, a failed inspection and the voiding of an inspection are accepted when the disk is
  nearly full. No test fills the memory, and a disk that takes no writes at all refuses these too.
