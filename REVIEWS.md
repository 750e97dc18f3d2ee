# Reviews

## 2027-01-06, at 252a5a9

**No bug found.** I tried these on the built server, but for the clock, which I moved in scenes:

- About 20,000 random moves, corrections, trips, voids, inspections, lockouts and retirements, from
  8 callers at once. Lifetime counts, clearances and both lists matched a separate model.
- Strangers, every role, and odd texts, numbers, times, queries and bodies.
- 300 races of a fitting with two retirements, and 2,999 entries retried through five kills.
- The edge of both intervals, and a fast clock around an inspection and a retirement.
- Data from before retiring, a second server on one folder, a linked folder, and files cut short.
- A nearly full disk, full memory, 60,000 components with all but two retired, and one component
  with 3,000 moves. Listing all of the retired ones took half a second.

### For the owner to decide

Each of these keeps to the written rules, but could hurt someone. The worst comes first.

1. **A correction can't make a move later, and doesn't say so.** A wheel's move from car-1 to car-2
   was dated too early. A correction with the true, later `at` got 201, but left the wheel on car-2
   in between. It gained none of car-1's 100 trips in that time, which was its whole interval, and
   the ride was cleared. It works to correct it back to car-1 at the wrong time, and then move it
   at the true one. Should the first kind of correction be refused?
2. **Retiring the wrong wheel hides it for good.** A wheel was recorded as taken off, and retired.
   If that was a slip and it's still on the car, nobody can say so: its failed inspection and the
   correction of its move both got 409 `retired`, and the ride was cleared. A mechanic has to lock
   the ride out. This is a further cost of the open question in NOTES.md.
3. **A supervisor can clear an overdue wheel with no inspection.** At 100 of 100 cycles, an interval
   of 101 cleared the ride. That takes no reason, and only the server's log keeps who did it.
4. **A lockout doesn't follow a vehicle.** Mia locked out the Comet to work under car-2. Max put
   car-2 on another ride, which was cleared. Should a vehicle be able to leave a locked-out ride?
5. **A fast clock stretches the cycle interval too.** README.md gives only the days. An inspection
   at 09:00 was dated 12:00. That evening, 100 trips from 10:00 to 11:00 were logged, and the wheel
   had `cycles_since` 0, so the ride was cleared.
6. **Full memory can refuse a move and still take trips.** README.md says that a full store refuses
   both, as a full disk does. With 64 MB and some 4,900 retirements with the longest reason, a move
   got 507, and 100 trips on the new vehicle then got 201 and missed the wheel. So they have to be
   voided before the move is caught up. A page of 100 of those retired components got 503.
7. **A removed token works on while the staff file has a bad line.** Only the log says so.
8. **A journal that's cut short after a crash can lose a lockout.** I killed the server and cut the
   file inside its last write, a lockout. The library took that for a torn write, logged it and
   started, and the ride was cleared. With a deeper cut, or after a clean stop, it wouldn't start.

The gaps that the owner has already settled are as NOTES.md says. A ride was cleared with no
requirements and no vehicles, while a full disk refused its trips, and partway through a
correction. A new token under a mechanic's name removed her lockout, and enough lockouts filled the
memory, so that the next got 507.

## 2027-01-06, at 516bfae

**One small bug found.** I looked where the review above didn't, on the built server, but for the
clock, which I moved in scenes:

- A clock that's set back by seconds, a slow clock, and retries across a jump of the clock.
- 150,000 entries on one vehicle in 64 MB, then a kill, 20,000 voids and a late move at their edge.
- 50,000 components on one vehicle. Logging its trips took 0.4 s, and its refusal 0.2 s.
- Lockouts, failed inspections and voids with the memory full, and restarts while it's full.
- A lockout while the disk's writes or syncs fail or stall, and its retry after a kill.
- One idempotency key across people and routes, and 5,700 pages by borrowed or damaged cursors.
- Unknown and repeated fields, ids such as `null`, a proxy's headers, and odd staff files.

### Bug: after the clock is set back by under a minute, a wheel can miss trips

Each case starts from `with_three_rides` in src/park.tests, where a wheel is due at 100 cycles. The
first step is at 09:00:00, and the clock is then set back 50 s. With 70 s, all three go right. It
lasts only until the clock catches up, so few trips can be missed, but they stay missed.

1. Wheel-1 passes inspection. At 08:59:50 it shows `inspected_in_future`, and 1 trip is logged on
   car-1, from 08:59:10 to 08:59:50. That evening, 99 more are logged.
   - **Right:** `cycles_since` is 100, and the Comet is refused. NOTES.md: "Trips that are logged
     while the clock is behind a component's last inspection count toward the next one, whatever
     their times."
   - **Seen:** `cycles` was 100 but `cycles_since` 99, and **the Comet was cleared.**
2. Wheel-1 is moved to car-2. At 08:59:50 the clearance has that in `future_moves`, and 1 trip is
   logged on car-2, from 08:59:10 to 08:59:50.
   - **Right:** 409 `move_in_future`. NOTES.md and README.md both say that the vehicle's trips are
     refused until the move is corrected or the clock reaches it.
   - **Seen:** 201, with `logged_at` 09:00:00, and wheel-1 gained nothing.
3. Wheel-1 passes inspection, and passes again at 08:59:15.
   - **Right:** no faults. NOTES.md has the ride closed only "until the component is inspected
     again or the clock catches up".
   - **Seen:** it still had `inspected_in_future`.

### For the owner to decide

These are besides the eight above. The worst comes first.

1. **Under a slow clock, a plain move overrides a right one.** Wheel-1 went onto car-2 at 10:00. At
   noon, with the clock reading 09:00, it was moved to car-3, with no `at` or `is_correction`. That
   got 201 and cut its stay on car-2 to nothing. Once the clock was right, car-2's 100 trips from
   that stay were logged and missed it, and its ride was cleared. README.md covers only a fast
   clock. Should this get `moved_since`, as a move with `at` does?
2. **A used key can confirm a lockout that's gone.** Mia placed a lockout with an `Idempotency-Key`,
   removed it, and sent the same request again. She got the first reply, 201 with `removed_at` null,
   and the ride stayed cleared. Logging voided trips again under their first key also got 201, and
   counted nothing. Only an `x-already-done` header shows it. That's right for a retry, but
   README.md doesn't say that doing something again takes a new key.
3. **Trips with a mistyped year count for nothing, with no warning.** 100 trips dated 2026 for 2027
   got 201, the wheel stayed at 0, and the ride was cleared. NOTES.md allows that. Should the reply
   say how many components gained them?
4. **A correction with no `at` corrects nothing.** It got 201 and acted as a move made now, so the
   mistaken move stood until then, and the wheel missed 100 trips. This is like the first gap above.
5. **A supervisor can clear an overdue wheel by voiding its trips.** Unlike a longer interval, that
   takes a reason and stays on record.
6. **Emptying or deleting the staff file revokes no token,** nor does leaving only comments in it.
   README.md warns only of an invalid line.
7. **A clock that jumps days ahead forgets the keys.** It ran 3 days fast for ten minutes and was
   put right. A retry of a 15-minute-old entry then counted its trips twice. At 23 hours it didn't.
