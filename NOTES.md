# Notes

## Open questions
None.

## Rules that must always hold
They hold with any settings, of a `Scheduler` and in the loop. Here `run` means `run_with_sharing` too.
1. **One at a time.** No two polls are ever outstanding on the bus at once, and a report counts only
   if it's for the one that is.
2. **Death.** A slave is marked dead after exactly its retry count of consecutive timeouts.
3. **Recovery.** A dead slave is live again after exactly the configured run of good replies, with
   no timeout between them.
4. **Slow probes.** A dead slave is never probed more often than the probe interval, and a request never
   brings a probe forward.
5. **Fair turns.** The bus never sits idle while a slave is ready, except that `run` pauses, and may wake
   late from a sleep. Polls of live urgent slaves go first, but no more of them in a row than the burst
   limit go ahead of another ready poll. Within each of those two groups, the ready slave that has been
   due longest goes first.
6. **No heap.** Choosing the next poll, recording an outcome and requesting a reading never allocate
   or free.
7. **Can be stopped.** `run` gives its caller the thread back, however busy the bus is. For that it
   pauses for 1 ms after 100 ms without a sleep of 1 ms or more, as soon as the poll or the sleep in
   hand has ended. A shorter sleep doesn't count, since it may not give the thread back.
8. **Rests.** A dead slave whose last poll timed out is never probed during a rest. No other slave is
   held by one. A slave is *ready* when it's due and isn't held.
9. **Fair requests.** Requests, however many, never make a slave due later, or put it ahead of a ready
   slave of its group that was due earlier.
10. **One clock.** No request makes a later call's time count as having gone back.
11. **No empty yes.** A request is taken only for a slave that's live, so no rest holds it.
12. **Fresh readings.** Under README.md's conditions, no urgent slave goes unread for longer than its limit
    there, on any bus.

## Other rules
- The retry count includes the first try: with `retries` of 3, the third timeout in a row kills the slave.
- A live slave is due at each multiple of its period, counted from time 0. A late poll doesn't move
  the later ones, and periods that were missed aren't made up.
- A retry is due as soon as the timeout is reported, behind any ready slave of its group that was due
  earlier. An urgent slave's retries are urgent, and its probes aren't.
- A dead slave is due at the probe interval, whatever its period.
- The probe interval runs from the end of a dead slave's last poll, including the one that killed
  it. It also holds between the good replies of a recovery. A probe is never retried.
- Every slave starts live and due at time 0. Slaves of one group that are due together go in the
  order of the list.
- An urgent poll counts toward the burst limit only if a poll of the other group is ready as it starts.
  At the limit, the other group gets the next poll. Any poll of that group sets the count to 0.
- A probe that times out earns a rest of its slave's configured timeout × (100 − share) / share,
  rounded up to a microsecond, however early or late it's reported. Nothing else earns one, not even
  the timeout that kills a slave, though a slave is held from that timeout on.
- The bus has one rest. A new one starts at the report, or is added to the end of one that's running.
  It's cut at the clock's end, 2^59 µs. Being held doesn't change when a slave was due.
- When no slave is ready, the answer gives the earliest time that one will be, and the slave that
  would go then.
- A burst limit under 1, a share outside 1 to 100 and an urgent slave that isn't on the bus are refused
  at setup. A slave that's named urgent twice is just urgent. A gateway that gives no settings has no
  urgent slave and a share of 100, so nothing is ever held or goes ahead.
- A request makes its slave due at the request's time, unless it was due earlier. The slave keeps its
  group. One poll serves all of the requests that were made before it started, whatever their times, and
  is like any other.
- A request during the slave's own poll makes it due at the time of the report, and not of the request,
  unless its period makes it due earlier. If the report leaves it dead, the next probe serves the request.
- A request is refused if its slave isn't on the bus, else if its time has gone back, and else if the slave
  is dead, whether its probe is due, held or outstanding. `run` takes no requests.
- Whether a sleep puts off the pause goes by the length that `run` asked for, however late it wakes.
- The gateway judges each poll. A garbled reply is reported as a timeout, and the scheduler takes a
  report however early or late it comes. Until it comes, the bus stays busy.
- A time that's negative, or earlier than the last one accepted, is refused as having gone back. Only the
  times of choosing and recording count as accepted. A bus with no slaves is refused too.
- A restart remembers nothing. Each new `Scheduler` and each call of `run` starts at time 0, with every
  slave live, no rest, and tickets from 0.
- `run` ends at the first answer that isn't a report on the poll that was sent, and at any error from
  the `Bus`. A report on a slave over 2^56 ends it with `Aborted`, and not `BadReport`. The bus can only
  answer `Stop` when a slave is ready, so to end it sooner, drop the future.
- Times are whole microseconds, so by a finer clock a probe can be early by a fraction of one.
