# Reviews

## 2027-01-06, at 252a5a9

**No bug found.** I tried these on the built server, but for the clock, which I moved in scenes:

- About 20,000 random moves, corrections, trips, voids, inspections, lockouts and retirements, from
  8 callers at once. Lifetime counts, clearances and both lists matched a separate model.
- Strangers, every role, and odd texts, numbers, times, queries and bodies.
- 300 races of a fitting with two retirements, and 2,999 entries retried through five kills.
- The edge of both intervals, and a fast clock around an inspection and a retirement.
- Data from before retiring, a second server on one folder, a linked folder, and files cut short.
- A nearly full disk, full memory, 60,000 components with all but two retired, and one component
  with 3,000 moves. Listing all of the retired ones took half a second.

### For the owner to decide

Each of these keeps to the written rules, but could hurt someone. The worst comes first.

1. **A correction can't make a move later, and doesn't say so.** A wheel's move from car-1 to car-2
   was dated too early. A correction with the true, later `at` got 201, but left the wheel on car-2
   in between. It gained none of car-1's 100 trips in that time, which was its whole interval, and
   the ride was cleared. It works to correct it back to car-1 at the wrong time, and then move it
   at the true one. Should the first kind of correction be refused?
2. **Retiring the wrong wheel hides it for good.** A wheel was recorded as taken off, and retired.
   If that was a slip and it's still on the car, nobody can say so: its failed inspection and the
   correction of its move both got 409 `retired`, and the ride was cleared. A mechanic has to lock
   the ride out. This is a further cost of the open question in NOTES.md.
3. **A supervisor can clear an overdue wheel with no inspection.** At 100 of 100 cycles, an interval
   of 101 cleared the ride. That takes no reason, and only the server's log keeps who did it.
4. **A lockout doesn't follow a vehicle.** Mia locked out the Comet to work under car-2. Max put
   car-2 on another ride, which was cleared. Should a vehicle be able to leave a locked-out ride?
5. **A fast clock stretches the cycle interval too.** README.md gives only the days. An inspection
   at 09:00 was dated 12:00. That evening, 100 trips from 10:00 to 11:00 were logged, and the wheel
   had `cycles_since` 0, so the ride was cleared.
6. **Full memory can refuse a move and still take trips.** README.md says that a full store refuses
   both, as a full disk does. With 64 MB and some 4,900 retirements with the longest reason, a move
   got 507, and 100 trips on the new vehicle then got 201 and missed the wheel. So they have to be
   voided before the move is caught up. A page of 100 of those retired components got 503.
7. **A removed token works on while the staff file has a bad line.** Only the log says so.
8. **A journal that's cut short after a crash can lose a lockout.** I killed the server and cut the
   file inside its last write, a lockout. The library took that for a torn write, logged it and
   started, and the ride was cleared. With a deeper cut, or after a clean stop, it wouldn't start.

The gaps that the owner has already settled are as NOTES.md says. A ride was cleared with no
requirements and no vehicles, while a full disk refused its trips, and partway through a
correction. A new token under a mechanic's name removed her lockout, and enough lockouts filled the
memory, so that the next got 507.
