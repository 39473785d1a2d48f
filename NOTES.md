# Notes

## Open questions
- **Does "no heap" cover an argument that's too big for its type?** The Rust binding rejects a time
  over 2^59 µs (18,000 years) or under -2^60 µs, or a slave number over 2^56, before the scheduler
  sees it, and allocates the error's message. With `slave: u64` and a `Micros(i64)` of the library's
  own, such calls are refused off the heap. But every caller would need casts, and would lose
  `start.elapsed().into()`, so the types stay until the owner asks for it. The same limit makes `run`
  end with `Aborted`, and not `BadReport`, if the bus reports on a slave over 2^56.
- **Should `stet_fieldbus_loop` have a `Scheduler` at all?** A crate gets every export that it imports,
  and this copy uses the heap on a thread's first call. Hiding it would take a wrapper around the
  scheduler in `stet_fieldbus`, and break whoever uses the copy. For now README.md warns of it.
- **Should a restart remember which slaves are dead?** A new `Scheduler` or `run` starts with all of
  them live, and with tickets from 0. So a gateway that calls `run` again after each error polls a dead
  slave sooner than the probe interval, and a late report from an old `Scheduler` can match a new one's
  poll. The other choice is a `run` that borrows a `Scheduler` which the gateway keeps.
- **Does the retry count include the first try?** SPEC.md marks a slave dead "after exactly its
  retry count of consecutive timeouts", so it does here: with `retries` of 3, the third timeout in a
  row kills the slave. A count of 0 has no meaning then, and is refused.
- **What if a slave's period is longer than the probe interval?** It's still probed at the probe
  interval, so it's asked more often dead than alive. The other choice, to probe at its period, would
  make an hourly meter take hours to come back.

## Rules that must always hold
1. **One at a time.** No two polls are ever outstanding on the bus at once, and a report counts only
   if it's for the one that is.
2. **Death.** A slave is marked dead after exactly its retry count of consecutive timeouts.
3. **Recovery.** A dead slave is live again after exactly the configured run of good replies, with
   no timeout between them.
4. **Slow probes.** A dead slave is never probed more often than the probe interval.
5. **Fair turns.** The bus never sits idle while a slave is due, and the slave that has been due
   longest goes first. The exception is `run`'s pause.
6. **No heap.** Choosing the next poll and recording an outcome never allocate or free.
7. **Can be stopped.** `run` gives its caller the thread back, however busy the bus is. For that it
   pauses for 1 ms after 100 ms without a sleep, as soon as the poll in hand has ended.

## Other rules
- A live slave is due at each multiple of its period, counted from time 0. A late poll doesn't move
  the later ones, and periods that were missed aren't made up.
- A retry is due as soon as the timeout is reported, behind any slave that was due earlier.
- The probe interval runs from the end of a dead slave's last poll, including the one that killed
  it. It also holds between the good replies of a recovery. A probe is never retried.
- Every slave starts live and due at time 0. Slaves that are due together go in the order of the list.
- The gateway judges each poll. A garbled reply is reported as a timeout, and the scheduler takes a
  report however early or late it comes. Until it comes, the bus stays busy.
- A time that's negative, or earlier than the last one accepted, is refused as having gone back. A bus
  with no slaves is refused too.
- `run` has a scheduler of its own, so each call starts with every slave live, at time 0. It ends at
  the first answer that isn't a report on the poll that was sent, and at any error from the `Bus`.
  The bus can only answer `Stop` when a poll is due, so to end it sooner, drop the future.
- Times are whole microseconds, so by a finer clock a probe can be early by a fraction of one.
