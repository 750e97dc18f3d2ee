# Notes

## Open questions for the owner

- **What happens to a lockout whose mechanic has left or lost their token?** The spec allows no
  exception, so no route removes it, and no route issues a token either, since that would let a
  supervisor act as the mechanic. Whoever runs the server can give that mechanic's name a new token
  in the staff file. Control of that file is therefore control of every lockout.
- **Is a component overdue on reaching an interval, or only once past it?** We refuse on reaching
  it, since one more trip would pass it. A day is 24 hours from the inspection, not a calendar day.
- **May a component that has never been inspected run?** The spec doesn't say. We refuse.
- **May a ride open with parts missing?** Nothing records which parts a vehicle needs, so taking a
  bad component off clears its cause, and a ride with no components on record may open. Each answer
  says how many components were checked.

## Rules that must always hold

1. Nobody but me can remove my lockout, not even a supervisor.
2. A ride is never cleared while it has a lockout, or a fitted component that is overdue, failed
   its last inspection or has no inspection.
3. A refusal names every cause, and nothing that isn't one.
4. A component gains exactly the trips made while it was fitted. Moving it never changes its count
   or makes it look fresh.
5. Only a mechanic's new, passed inspection clears a failed one.
6. What the service has acknowledged is never lost. A mistaken entry is marked, not erased.
