# Notes

## Rules that must always hold

1. Nobody but me can remove my lockout, not even a supervisor, and nobody else can take a vehicle
   off the ride that I've locked out.
2. A ride is never cleared while it has a lockout, or a fitted component that is overdue, failed its
   last inspection or has no inspection. Nor is it while a move onto or off one of its vehicles is
   dated in the future.
3. A ride with requirements is never cleared with too few or too many vehicles, or while one of them
   has too few or too many of a listed kind.
4. A refusal names every cause, and nothing that isn't one.
5. A component gains exactly the trips made while it was fitted. Moving it never changes its count
   or makes it look fresh, and every newly accepted entry reaches at least one component.
6. No move reaches back into counted trips, by however little, and however long their entry is.
7. Every newly accepted correction overrides at least one move.
8. Only a mechanic's new, passed inspection clears a failed one.
9. No lockout, move, inspection or logged trip is lost once it's acknowledged. A mistaken one is
   marked or overridden, and not erased.
10. Only a supervisor changes what a ride requires or retires a component, and who did it, when and
    why stay on record.
11. A retired component is never fitted, so retiring one never clears a ride.
12. Every component is in exactly one of the two lists, the retired and the rest.
13. After the clock is set back, trips are counted or refused by the same rules, however small the
    step.

## Other rules

### Staff

- Roles aren't ranks, so someone with two jobs has a token for each. Any other role number may only
  read.
- A lockout belongs to a name in the staff file, whatever that name's role later becomes, so never
  give a name to a second person. No route issues a token, or removes the lockout of a mechanic who
  has left or lost theirs. Whoever runs the server can give that name a new token, so control of the
  staff file is control of every lockout.

### Inspections and trips

- An inspection counts from when it's recorded, and can't be backdated. A component is overdue on
  reaching an interval, and new intervals apply at once. A day is 24 hours from the inspection, and
  not a calendar day.
- Starting cycles add to a component's lifetime count, and not to the count since its inspection.
- Trips are counted however late they're logged, and even if the ride was closed or their time
  overlaps another entry's. An entry that spans an inspection counts in full toward the next one.
- An entry gets `nothing_fitted` after every other refusal. Any such entry that's already saved
  stays, counts for nothing, and can still be voided.

### Moves and corrections

- A move's conflicts come in this order: `retired`, `already_there`, then `moved_since` or for a
  correction `nothing_to_correct`, and last `trips_logged_since`. A move gets `already_there` if it
  has no `at` and names the component's present place, even as a correction.
- A late move gets `moved_since` if the component has a later move, or was fitted at that same time.
  A move that's been wholly overridden doesn't count.
- A correction is a move too. So a move that's undone at its own time has the component coming off
  its old vehicle and going straight back on, which still splits an entry there. While that time is
  in the future, it's also still a cause, and is named once.
- A vehicle takes its components with it to another ride. Only its present ride is stored, and it's
  judged by that one. On no ride, it closes nothing.
- Taking a bad component off clears its faults from the ride. The gap is a cause only if the ride's
  requirements list that kind.

### The clock

- Trips, moves and inspections are dated and judged by what the clock reads. A time that's only kept
  for the record, such as a lockout's or a move's `recorded_at`, can be up to a minute ahead of it
  just after it's set back. Requirements and retirements are in force at once, whatever it reads.
- After it's set back, an inspection doesn't clear a move that's dated in the future. Trips that are
  logged while it's behind a component's last inspection count toward the next one, whatever their
  times. Trips that are dated in the future hold up every move on their vehicle
  (`trips_logged_since`).

### Requirements

- New requirements replace the earlier ones whole, so a ride that has some can't go back to none.
- Two kinds match if they differ only in the case of A to Z, or in spaces at either end. A tab or a
  no-break space isn't a space here, and `É` doesn't match `é`. Replies keep a kind as written.
- A component counts on the vehicle that its own record shows, even if it's faulty or that move is
  dated in the future. An incomplete vehicle still counts as a vehicle. A kind that isn't listed may
  be fitted in any number.
- Looking at a vehicle with an empty `?ride=` gets 404, like any other unknown ride.

### Retired components

- A component gets `still_fitted` even if it has no faults, or its vehicle is on no ride. A removal
  that's dated in the future lets it be retired, and still closes its ride.
- A retired component can still be moved to no vehicle, so its removal can be dated earlier. It
  gains the trips that it made if they're logged late, and loses those that are voided. Its
  inspections can be voided, and its intervals changed.

### Sizes and room

- Lockouts, requirements and retirements have no quota, and stay in memory for good, even once
  they're removed or replaced. Each 64 MB holds about 5,000 lockouts with the longest reason.
- On a nearly full store, a long reason or note that doesn't fit in the reserve is cut to its first
  200 bytes and `…`, as the reply shows. If even that's too much, the reply isn't kept, and a retry
  gets 409 `already_done`.
- Ids, names, kinds and a component's starting count can't be changed.
- An id has up to 64 lower-case letters, digits, hyphens or underscores. A name or a kind has up to
  200 characters, and a reason or a note 2,000. One entry has up to a million trips. An interval is
  up to 36,500 days and a trillion cycles, which is also the most starting cycles.
- Each number in a ride's requirements is 1 to 1,000, and the minimum isn't above the maximum. They
  list 1 to 50 kinds, no two of which match.
