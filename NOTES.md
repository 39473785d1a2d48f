# Notes

## Rules that must always hold
They hold with any settings, of a `Scheduler` and in the loop. Here `run` means `run_with_sharing` too.
A slave is *ready* when it's due and no rest holds it. The live urgent slaves are one *group*, and all
of the others are another.
1. **One at a time.** No two polls are ever outstanding on the bus at once, and a report counts only
   if it's for the one that is.
2. **Death.** A slave is marked dead after exactly its retry count of consecutive timeouts.
3. **Recovery.** A dead slave is live again after exactly the configured run of good replies, with
   no timeout between them.
4. **Slow probes.** A dead slave is never probed more often than the probe interval.
5. **Rests.** A dead slave whose last poll timed out is never probed during a rest. No other slave is
   held by one.
6. **Fair turns.** The bus never sits idle while a slave is ready, except that `run` pauses, and may wake
   late from a sleep. The urgent group goes first, but no more of its polls in a row than the burst limit
   go ahead of another ready poll. Within each group, the ready slave that has been due longest goes first.
7. **Requests.** A request is taken only for a live slave, so no rest holds that slave and no probe is
   brought forward. Requests, however many, never make a slave due later, put it ahead of a ready slave
   of its group that was due earlier, or make a later call's time count as having gone back.
8. **Fresh readings.** Under README.md's conditions, no urgent slave goes unread for longer than its limit
   there, on any bus.
9. **No heap.** Choosing the next poll, recording an outcome and requesting a reading never allocate
   or free.
10. **Can be stopped.** `run` gives its caller the thread back, however busy the bus is. For that it
    pauses for 1 ms after 100 ms without a sleep of 1 ms or more, as soon as the poll or the sleep in
    hand has ended. A sleep counts by the length that `run` asked for, however late it wakes, since a
    shorter one may not give the thread back.

## Other rules
- **Due times.** Being held doesn't change when a slave was due. One that's requested during its own poll
  is due at the time of the report, and not of the request, unless its period makes it due earlier.
- Any poll of the other group sets the count toward the burst limit to 0.
- A rest goes by the slave's configured timeout, however early or late the probe is reported. The timeout
  that kills a slave earns no rest, but a rest that's running holds the slave from then on.
- A slave that's named urgent twice is just urgent.
- The gateway judges each poll. A garbled reply is reported as a timeout, and the scheduler takes a
  report however early or late it comes. Until it comes, the bus stays busy.
- A report on a slave over 2^56 ends `run` with `Aborted`, and not `BadReport`.
- The bus can only answer `Stop` when a slave is ready, so to end `run` sooner, drop the future.
- Times are whole microseconds, so by a finer clock a probe can be early by a fraction of one.
