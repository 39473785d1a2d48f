# Reviews

## 2027-01-07, at 61459cf
One small bug, in a figure that README.md promises. No rule of SPEC.md or NOTES.md was seen to break.

### Bug: an urgent slave goes unread for more than README.md's 300 ms
- **Input.** README.md's cut cable: 40 slaves with 8 ms replies, 200 ms timeouts and 3 retries. Slaves 0
  to 3 are urgent with a period of 100 ms, and the others have 1 s. The probe interval is 5 s, two replies
  bring a slave back, the burst limit is 4 and the share is 10. The gateway asks again as soon as a poll or
  a wait ends, and makes no requests. Each poll of slaves 10 to 39 that starts at 10.140 s or later times out.
- **Right answer.** README.md says that the four "never go unread for more than 300 ms".
- **What it did.** Slave 3 is polled at 23.904 s, and next at 24.208 s, which is 304 ms later. Between
  them come slaves 4, 0, 1, 2 and 5 to 9, a timeout of slave 10 at 23.984 s, and slaves 0, 1 and 2.
- **How often.** It happens for 80 of the 1,000 whole milliseconds from 10 s at which the cable could be cut.
  With a period of 2,510 ms for the other slaves and a cut at 10.4 s, the gap is 310 ms. A gateway that
  took 300 ms as its limit for a stale reading would raise a false alarm.

### For the owner to decide
Both look deliberate, and README.md and NOTES.md give them.
- **A request for a dead slave is refused, or taken and left waiting.** On the bus above with 30 slaves dead,
  slave 20 is probed at 161.2 s. A request at 162.2 s gets `TooSoonToProbe`. One at 166.5 s gets `Ok`, but
  the slave isn't probed until 221.2 s, as it would have been anyway. The gateway can't tell that `Ok` from
  one that brings a reading at once. This belongs with the open question in NOTES.md.
- **A restart forgets the probe interval and the tickets.** Starting `run` three times polled a dead slave
  three times within 1 ms, with a 5 s interval. An old `Scheduler`'s report on ticket 0 killed a slave of
  a new one. The owner has already settled that a restart begins with every slave live, but not the tickets.

### What was tried
All of it was from Rust, against release builds of both crates.
- 36 million random calls agreed with a new model, written for this review. They had up to 300 slaves,
  many ties, tiny and huge times, every kind of setting, stale reports, times that go back, and requests
  for live, dead, held, outstanding and missing slaves.
- The cut cable, with other cut times, periods and retry counts. Probes took a tenth of the bus in each
  run where that was checked. With a share of 100, each dead slave was probed every 7.2 s, which README.md
  rounds to "about 6 s".
- With 50,000 urgent slaves, setup took 0.2 s and choosing a poll 1 ms.
- `run` on the real clock, with periods from 1 µs and a blocking bus. It kept the thread for no more than
  about 100 ms and the poll in hand. Memory stayed flat over 22 million polls and 200,000 dropped futures.
- Four loops at once, some with a slow `health_changed`, kept their probes apart. A future that moved
  between threads kept working, and so did a new `run` after a `Bus` had panicked.
