# Notes

## Open questions for the owner

- **What happens to a lockout whose mechanic has left or lost their token?** The spec allows no
  exception, so no route removes it, and no route issues a token either, since that would let a
  supervisor act as the mechanic. Whoever runs the server can give that mechanic's name a new token
  in the staff file. Control of that file is therefore control of every lockout.
- **Is a component overdue on reaching an interval, or only once past it?** We refuse on reaching
  it, since one more trip would pass it. A day is 24 hours from the inspection, not a calendar day.
- **May a component that has never been inspected run?** The spec doesn't say. We refuse.
- **May a ride open with parts missing?** Nothing records which parts a vehicle needs, so taking a
  bad component off clears its cause, and a ride with no components on record may open. Each answer
  says how many components were checked.
- **Should a ride be refused while its records are known to be behind?** It may be cleared when a
  full store refuses trips and moves, and partway through a correction, before the voided trips and
  overridden moves are recorded again. A mechanic's lockout is the only hold. The service could
  instead name each of these as a cause, which would close rides more often.
- **Should an inspection that was dated in the future ever count?** It does once the clock catches
  up, so under a clock that was 3 days fast, a 7-day inspection lasts until the 10th day. We could
  instead demand a new one.
- **Should a mistaken move that's been undone still split an entry?** The correction is a move too,
  so trips across its time are logged in two parts, though the component never left. We could
  instead accept them as one.
- **Should a vehicle's moves between rides be kept on record?** Taking one off can clear its ride,
  but only its present ride is stored. We could keep a history, as for components.
- **Should one mechanic be able to fill the server's memory?** Lockouts stay in memory even once
  they're removed, and there's no quota, since one could refuse a real lockout. Each 64 MB holds
  about 5,000 with the longest reason. After that and the reserve, nobody can place one.

## Rules that must always hold

1. Nobody but me can remove my lockout, not even a supervisor.
2. A ride is never cleared while it has a lockout, or a fitted component that is overdue, failed
   its last inspection or has no inspection.
3. A refusal names every cause, and nothing that isn't one.
4. A component gains exactly the trips made while it was fitted. Moving it never changes its count
   or makes it look fresh.
5. Only a mechanic's new, passed inspection clears a failed one.
6. No lockout, move, inspection or logged trip is lost once it's acknowledged. A mistaken entry is
   marked or overridden, and not erased.
7. A ride is never cleared while a move onto or off one of its vehicles is dated in the future.
8. No move reaches back into counted trips, by however little, and however long their entry is.

## Other rules

- Roles aren't ranks, so someone with two jobs has a token for each. Any other role number may only
  read.
- A lockout belongs to a name in the staff file, whatever that name's role later becomes. So never
  give a name to a second person.
- Trips go to the components that were fitted when they were made, however late they're logged.
- An entry for a time when nothing was fitted to its vehicle is accepted, and counts for nothing.
- An entry whose time spans a move on its vehicle is refused, and has to be logged in two parts.
- While a move onto or off a vehicle is dated after the present, because the clock was set back,
  its trips are refused (`move_in_future`). A mechanic corrects that move with the right `at`.
- Such a move closes whichever ride its vehicle is now on, and none if it's on no ride. That lasts
  until the move is overridden or the clock reaches its time. An inspection doesn't clear it.
- A move that's undone at its own time, while that's still in the future, has the component coming
  off its old vehicle and going straight back on. That's still a cause there, and is named once.
- An entry whose time spans an inspection counts in full toward the next one.
- Trips are counted even if the ride was closed, or their time overlaps another entry's.
- An inspection counts from when it's recorded, and can't be backdated.
- Voiding a component's last inspection leaves it uninspected. The one before doesn't come back.
- An inspection that's dated after the present, because the clock was set back, closes the ride
  until the component is inspected again or the clock catches up.
- Trips that are logged while the clock is behind a component's last inspection count toward the
  next one, whatever their times.
- A move with `at` is refused (`moved_since`) if the component has a later move, or was fitted at
  that same time, unless it has `is_correction`.
- A correction overrides all that was recorded for that component from its `at` on, so any later
  move that was right has to be recorded again.
- Before a late move or a correction, trips logged since on the vehicles concerned have to be
  voided, and they're logged again afterward. Trips that a fast clock dated in the future hold up
  every move on their vehicle in the same way.
- A vehicle takes its components with it to another ride. On no ride, they keep no ride closed.
- New intervals apply at once, so longer ones can clear an overdue component. The server's log
  records who changed them, and from what.
- When memory or the disk is nearly full, writes get 507. A lockout, a failed inspection and the
  voiding of an inspection are still accepted, while the store's small reserve lasts. A long reason
  or note that doesn't fit is then cut to its first 200 bytes and `…`, as the reply shows. If even
  that's too much, the reply isn't kept, and a retry gets 409 `already_done`.
- Ids, names, kinds and a component's starting count can't be changed. Starting cycles add to its
  lifetime count, and not to the count since its last inspection.
- An id has up to 64 lower-case letters, digits, hyphens or underscores. A name or a kind has up to
  200 characters, and a reason or a note 2,000. One entry has up to a million trips. An interval is
  up to 36,500 days and a trillion cycles, which is also the most starting cycles.
