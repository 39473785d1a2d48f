// The calls that a gateway makes of a scheduler, for the tests that spell out each poll.

import ../fieldbus { Poll, Report, Scheduler }
import ../health { Outcome }

// Starts a poll, which has to be of this slave.
pub fn start(edit scheduler: Scheduler, slave: Int, now: Duration) -> Poll {
  :send(poll) = scheduler.next_poll(now) else panic("nothing is ready at {now}")
  expect poll.slave == slave
  poll
}

pub fn report(poll: Poll, outcome: Outcome) -> Report {
  Report { slave: poll.slave, ticket: poll.ticket, outcome }
}

// The next polls have to be of these slaves, one after another from `now`. Each reply takes 1 ms.
pub fn expect_polls(edit scheduler: Scheduler, slaves: [Int], now: Duration) {
  for index, slave in slaves {
    poll = start(edit scheduler, slave, now + index * 1ms)
    _ = scheduler.record(report(poll, :reply), now + (index + 1) * 1ms)
  }
}
