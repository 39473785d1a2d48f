# Reviews

## 2027-01-07, at 61459cf
One small bug, in a figure that README.md promises. No rule of SPEC.md or NOTES.md was seen to break.

### Bug: an urgent slave goes unread for more than README.md's 300 ms
- **Input.** README.md's cut cable: 40 slaves with 8 ms replies, 200 ms timeouts and 3 retries. Slaves 0
  to 3 are urgent with a period of 100 ms, and the others have 1 s. The probe interval is 5 s, two replies
  bring a slave back, the burst limit is 4 and the share is 10. The gateway asks again as soon as a poll or
  a wait ends, and makes no requests. Each poll of slaves 10 to 39 that starts at 10.140 s or later times out.
- **Right answer.** README.md says that the four "never go unread for more than 300 ms".
- **What it did.** Slave 3 is polled at 23.904 s, and next at 24.208 s, which is 304 ms later. Between
  them come slaves 4, 0, 1, 2 and 5 to 9, a timeout of slave 10 at 23.984 s, and slaves 0, 1 and 2.
- **How often.** It happens for 80 of the 1,000 whole milliseconds from 10 s at which the cable could be cut.
  With a period of 2,510 ms for the other slaves and a cut at 10.4 s, the gap is 310 ms. A gateway that
  took 300 ms as its limit for a stale reading would raise a false alarm.

### For the owner to decide
Both look deliberate, and README.md and NOTES.md give them.
- **A request for a dead slave is refused, or taken and left waiting.** On the bus above with 30 slaves dead,
  slave 20 is probed at 161.2 s. A request at 162.2 s gets `TooSoonToProbe`. One at 166.5 s gets `Ok`, but
  the slave isn't probed until 221.2 s, as it would have been anyway. The gateway can't tell that `Ok` from
  one that brings a reading at once. This belongs with the open question in NOTES.md.
- **A restart forgets the probe interval and the tickets.** Starting `run` three times polled a dead slave
  three times within 1 ms, with a 5 s interval. An old `Scheduler`'s report on ticket 0 killed a slave of
  a new one. The owner has already settled that a restart begins with every slave live, but not the tickets.

### What was tried
All of it was from Rust, against release builds of both crates.
- 36 million random calls agreed with a new model, written for this review. They had up to 300 slaves,
  many ties, tiny and huge times, every kind of setting, stale reports, times that go back, and requests
  for live, dead, held, outstanding and missing slaves.
- The cut cable, with other cut times, periods and retry counts. Probes took a tenth of the bus in each
  run where that was checked. With a share of 100, each dead slave was probed every 7.2 s, which README.md
  rounds to "about 6 s".
- With 50,000 urgent slaves, setup took 0.2 s and choosing a poll 1 ms.
- `run` on the real clock, with periods from 1 µs and a blocking bus. It kept the thread for no more than
  about 100 ms and the poll in hand. Memory stayed flat over 22 million polls and 200,000 dropped futures.
- Four loops at once, some with a slow `health_changed`, kept their probes apart. A future that moved
  between threads kept working, and so did a new `run` after a `Bus` had panicked.

## 2027-01-07, at e87f3e6
No new bug. The one above is still open, and its input still gives 304 ms.

### For the owner to decide
README.md gives the rule behind each of these, but not always how much it costs. The first two are on the
bus above, with the cable cut at 10 s.
- **A short glitch costs an urgent slave a minute.** Slave 0 is silent from 200 s to 201 s, and dies. It's
  then held behind the 30 others, so it goes unread from 199.9 s to 261.2 s. With a share of 100, the gap
  is 7.8 s. Should an urgent slave's probe wait for the rests that other slaves earned?
- **A loose cable gets around the share.** If slaves 10 to 39 lose a fifth of their polls at random, and not
  all, they seldom die. Their timeouts then take 66% of the bus, since only a probe earns a rest. The
  urgent slaves go unread for up to 320 ms, which matters if the 300 ms is replaced by another figure.
- **`run` skips readings at periods of 1 ms or less, on an idle bus.** With one slave and instant replies, it
  made about 1,750 of 2,000 polls at 1 ms, and 1,830 of 4,000 at 0.5 ms. A loop like README.md's, with a
  `Scheduler`, missed one at most. At 2 ms, `run` missed none. README.md says that a sleep may be rounded
  up, but rule 5 in NOTES.md allows the loop no idle time except its pause.
- **One request with a time in the future stops the whole bus until then.** During a poll at 0, a request
  that gave the Unix time got `Ok`. The report at 1 ms then got `TimeWentBack`, and `next_poll` got `BusBusy`.
  To go back to the true time takes a new `Scheduler`. The ticket does say that a request's time counts.

### What was tried
All of it was from Rust, against release builds, and mostly on the binding, where the proofs end.
- An async `Bus` that answers at once, after yielding, or from another thread, in six loops at a time. In 27,000
  runs and 1.2 million polls, with changing wakers and drops at random points, no wakeup was lost and no
  polls overlapped. No probe was early, each death and recovery was told once, and nothing followed a drop.
- `run` with periods from a day to 2^59 µs, which neither woke early nor spun in 0.4 s. It kept time with a
  faked clock that crossed 2^31 and 2^32 µs and ms, while the wall clock jumped by hours, and under 5,000
  signals a second. Beside 16 busy threads, it still gave the thread back.
- Both crates in one program, `mlockall`, no free file descriptors, a `run` inside `exchange`, and a 3 MiB
  buffer on `exchange`'s stack all worked. So did a new `run` after `fork`. One from before it ends with
  `Aborted` in the child. With 24 KiB of stack or less, setting up a `Scheduler` gives `TooDeep`.
- Choosing, recording, requesting and `health` made no system call in a million rounds. They stayed off the
  heap with 100,000 slaves, on a 16 KiB stack, and while `run` was at work on another thread.
- The cut cable with flapping slaves for an hour, with one long timeout, and mended again. With a request
  before every poll, for one slave or for all, no slave was starved, and the dead were probed about every 60 s.
- README.md's first two examples compile and run, given a slave 2 for the request. Its timings held here.
