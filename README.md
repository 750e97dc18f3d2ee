# Ride opening clearance

An HTTP service that says whether an amusement ride may open. It keeps the park's rides, vehicles
and components, with their inspections, cycle counts and mechanics' lockouts. NOTES.md has the open
questions and the finer rules.

## Running it

List the staff in `staff.txt`, one on each line, with a name, a role and a token. Role 1 is an
operator, 2 a mechanic and 3 a supervisor.

```sh
OLIVE=$(openssl rand -hex 16) MIA=$(openssl rand -hex 16) SUE=$(openssl rand -hex 16)
printf '%s\n' "olive 1 $OLIVE" "mia 2 $MIA" "sue 3 $SUE" > staff.txt
stet build
tmp/main &
```

In real use, write `sha256:` and the token's hash in place of each token, so that nobody who reads
the file can act as a mechanic. The server notices changes to the file as it runs.

The settings are `HOST` (127.0.0.1), `PORT` (8080), `STAFF` (staff.txt) and `DATA` (the folder
data). It speaks plain HTTP, so put a TLS proxy in front before other machines use it.

```sh
as() { curl -s -w '\n' "127.0.0.1:8080$2" -H "Authorization: Bearer $1" ${3:+--json "$3"}; }

as $SUE /rides '{"id": "comet", "name": "The Comet"}'
as $SUE /vehicles '{"id": "car-1", "ride": "comet"}'
as $SUE /components '{"id": "wheel-1", "kind": "wheel", "intervals": {"days": 7, "cycles": 500}}'
as $MIA /components/wheel-1/moves '{"vehicle": "car-1", "at": "2027-01-01T07:00:00Z"}'
as $MIA /components/wheel-1/inspections '{"outcome": "passed"}'
as $OLIVE /rides/comet/clearance    # "may_open":true

as $OLIVE /vehicles/car-1/cycles '{"count": 500, "from": "2027-01-01T09:00:00Z"}'
as $MIA /rides/comet/lockouts '{"reason": "checking the brakes"}'
as $OLIVE /rides/comet/clearance    # "may_open":false, naming the lockout and the wheel
```

## Routes

| Route | Who | Body |
|-|-|-|
| `GET /rides/:id/clearance` | any staff | |
| `POST /rides` | supervisor | `id`, `name` |
| `POST /vehicles` | supervisor | `id`, `ride` |
| `POST /components` | supervisor | `id`, `kind`, `intervals`, optional `cycles` already made |
| `PUT /components/:id/intervals` | supervisor | `days`, `cycles` |
| `PUT /vehicles/:id/ride` | mechanic | `ride`, or null for none |
| `POST /components/:id/moves` | mechanic | `vehicle`, or null for none, and optional `at` |
| `POST /components/:id/inspections` | mechanic | `outcome` (`passed` or `failed`), optional `note` |
| `POST /components/:id/inspections/:entry/void` | mechanic | `reason` |
| `POST /vehicles/:id/cycles` | operator | `count`, `from`, optional `to` |
| `POST /vehicles/:id/cycles/:entry/void` | supervisor | `reason` |
| `POST /rides/:id/lockouts` | mechanic | `reason` |
| `DELETE /rides/:id/lockouts/:lockout` | whoever placed it | |

A clearance is a 200 whether or not the ride may open, so read `may_open`. It lists the `lockouts`
and the `faulty_components`, each with all of its `faults`: `not_inspected`, `failed_inspection`,
`overdue_by_days`, `overdue_by_cycles` or `inspected_in_future`.

Any staff may `GET /components/:id`, and `GET` any `POST` path above but the two voids, to list its
records. A list takes `limit` and `cursor`, and returns `items` and `next`. Times are RFC 3339, and
an optional one defaults to now. Send an `Idempotency-Key` header to make a write safe to retry for
a day. `GET /healthz` needs no token.

## What's proved, and what's only tested

Proved, trusting the server library and its store:

- No route lets anyone change or remove a lockout but the person who placed it.
- Going by the stored records, a ride is cleared exactly when it has no lockout and every fitted
  component passed its last inspection, which isn't dated in the future, and is within both
  intervals. A refusal names every lockout and every fault, and no others.
- A component's last inspection is only ever replaced by a new one that a mechanic records, or by
  none. A new one takes effect at once, and a voided one stops counting.
- A component's counts change only when trips are logged or voided, so never by a move. The count
  since an inspection also starts from zero at the next one.
- Counting an entry adds its trips once to each component that the recorded moves put on that
  vehicle throughout, and to no other. That includes the count since the last inspection, if the
  trips ended after it. Taking an entry back subtracts them from those components' lifetime counts.
- No route deletes equipment, or a lockout, move, inspection or entry of trips.

Only tested, by examples, against a plain model of the spec, and under simulated crashes and races:

- Signing in, which role may do what, and the JSON of requests and replies.
- That a request saves what it asked for, and that the routes count or take back each entry once.
- That a move ends the earlier ones at the right time, and the refusal of trips that span a move, or
  of a move that's backdated into counted trips.
- How a voided entry, or a late one from before an inspection, affects the count since then.
- That acknowledged writes outlast a crash, and that a retry doesn't count twice.
