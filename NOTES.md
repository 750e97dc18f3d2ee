# Notes

## Rules that must always hold

1. Nobody but me can remove my lockout, not even a supervisor.
2. A ride is never cleared while it has a lockout, or a fitted component that is overdue, failed
   its last inspection or has no inspection.
3. A refusal names every cause, and nothing that isn't one.
4. A component gains exactly the trips made while it was fitted. Moving it never changes its count
   or makes it look fresh.
5. Only a mechanic's new, passed inspection clears a failed one.
6. No lockout, move, inspection or logged trip is lost once it's acknowledged. A mistaken entry is
   marked or overridden, and not erased.
7. A ride is never cleared while a move onto or off one of its vehicles is dated in the future.
8. No move reaches back into counted trips, by however little, and however long their entry is.
9. A ride with requirements is never cleared with too few or too many vehicles, or while one of them
   has too few or too many of a listed kind.
10. Only a supervisor changes what a ride requires, and every change stays on record.
11. Only a supervisor retires a component, and who did it, when and why stay on record.
12. Every component is in exactly one of the two lists, the retired and the rest.
13. A retired component is never fitted, so retiring one never clears a ride.
14. Nobody takes a vehicle off a ride that someone else has locked out.
15. Every newly accepted correction overrides at least one move.
16. Every newly accepted entry of trips reaches at least one component.
17. After the clock is set back, trips are counted or refused by the same rules, however small the
    step.

## Other rules

- Roles aren't ranks, so someone with two jobs has a token for each. Any other role number may only
  read.
- A lockout belongs to a name in the staff file, whatever that name's role later becomes. So never
  give a name to a second person.
- No route removes the lockout of a mechanic who has left or lost their token, and none issues a
  token. Whoever runs the server can give that name a new one in the staff file, so control of that
  file is control of every lockout.
- Lockouts have no quota, and stay in memory even once they're removed. Each 64 MB holds about 5,000
  with the longest reason.
- A component is overdue on reaching an interval. A day is 24 hours from the inspection, and not a
  calendar day. A component that has never been inspected closes its ride.
- Taking a bad component off clears its faults from the ride. The gap is a cause only if the ride's
  requirements list that kind. Each answer says how many components were checked.
- The requirements that were recorded last are in force at once, whatever the clock read, and
  replace the earlier ones whole. So a ride that has some can't go back to having none.
- Two kinds match if they differ only in the case of A to Z, or in spaces at either end. A tab or a
  no-break space isn't a space here, and `É` doesn't match `é`. Replies keep a kind as written.
- A component counts on the vehicle that its own record shows, after any late move or correction,
  and even if that move is dated in the future. A faulty one still counts as fitted.
- A kind that isn't listed may be fitted in any number, and still has to be fit to run.
- An incomplete vehicle still counts as a vehicle. It's judged by the ride that it's now on, and on
  no ride it closes nothing.
- Requirements never refuse a move, a vehicle or an entry of trips, and change no cycle count.
- Requirements have no quota, and stay in memory even once they're replaced.
- Looking at a vehicle with an empty `?ride=` gets 404, like any other unknown ride.
- A full store and a half-done correction aren't causes.
- Trips go to the components that were fitted when they were made, however late they're logged.
- An entry gets `nothing_fitted` after every other refusal. Any such entry that's already saved
  stays, counts for nothing, and can still be voided.
- An entry whose time spans a move on its vehicle is refused, and has to be logged in two parts.
  A mistaken move that's been undone still splits an entry, since the correction is a move too.
- While a move onto or off a vehicle is dated after the present, because the clock was set back,
  its trips are refused (`move_in_future`). A mechanic corrects that move with the right `at`.
- Such a move closes whichever ride its vehicle is now on, and none if it's on no ride. That lasts
  until the move is overridden or the clock reaches its time. An inspection doesn't clear it.
- A move that's undone at its own time, while that's still in the future, has the component coming
  off its old vehicle and going straight back on. That's still a cause there, and is named once.
- An entry whose time spans an inspection counts in full toward the next one.
- Trips are counted even if the ride was closed, or their time overlaps another entry's.
- Trips, moves and inspections are dated and judged by what the clock reads. A time that's only kept
  for the record, such as a lockout's or a move's `recorded_at`, can be up to a minute ahead of it
  just after it's set back.
- An inspection counts from when it's recorded, and can't be backdated.
- Voiding a component's last inspection leaves it uninspected. The one before doesn't come back.
- An inspection that's dated after the present, because the clock was set back, closes the ride
  until the component is inspected again or the clock catches up.
- An inspection or a move that was dated in the future counts by its recorded time once the clock
  catches up.
- Trips that are logged while the clock is behind a component's last inspection count toward the
  next one, whatever their times.
- A move with `at` is refused (`moved_since`) if the component has a later move, or was fitted at
  that same time, unless it has `is_correction`. One with no `at` is refused in the same way if the
  component has a move that's dated after the present, though `already_there` comes first. A move
  that's been wholly overridden counts for neither.
- A correction overrides all that was recorded for that component from its `at` on, so any later
  move that was right has to be recorded again.
- A correction gets `nothing_to_correct` after every other refusal but `trips_logged_since`. So one
  with no `at` that names the component's present place gets `already_there`.
- Before a late move or a correction, trips logged since on the vehicles concerned have to be
  voided, and they're logged again afterward. Trips that a fast clock dated in the future hold up
  every move on their vehicle in the same way.
- A vehicle takes its components with it to another ride. On no ride, they keep no ride closed.
  A vehicle's rides have no history, so only its present one is stored.
- New intervals apply at once, so longer ones can clear an overdue component. The server's log
  records who changed them, and from what.
- Retiring a component that's on a vehicle is refused (`still_fitted`), even if it has no faults or
  the vehicle is on no ride. A mechanic takes it off first. A removal that's dated in the future
  counts, and still closes its ride.
- A move of a retired component onto a vehicle is refused (`retired`), even a late one or a
  correction. One to no vehicle is accepted as usual, so a removal can still be dated earlier.
- A retired component still gains the trips that it made, if they're logged late, and loses those
  that are voided. Its inspections can still be voided, and its intervals changed.
- A retirement is in force at once and for good, whatever the clock reads later.
- Retirements have no quota, and stay in memory along with their components.
- When memory or the disk is nearly full, writes get 507. A lockout, a failed inspection and the
  voiding of an inspection are still accepted, while the store's small reserve lasts. A long reason
  or note that doesn't fit is then cut to its first 200 bytes and `…`, as the reply shows. If even
  that's too much, the reply isn't kept, and a retry gets 409 `already_done`.
- Ids, names, kinds and a component's starting count can't be changed. Starting cycles add to its
  lifetime count, and not to the count since its last inspection.
- An id has up to 64 lower-case letters, digits, hyphens or underscores. A name or a kind has up to
  200 characters, and a reason or a note 2,000. One entry has up to a million trips. An interval is
  up to 36,500 days and a trillion cycles, which is also the most starting cycles.
- Each number in a ride's requirements is 1 to 1,000, and the minimum isn't above the maximum. They
  list 1 to 50 kinds, no two of which match.
