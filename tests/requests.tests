// Worked examples of requests for a reading.

import ../config { Probing, Sharing, SlaveConfig }
import ../fieldbus { Scheduler, Upcoming }
import ../health { Outcome }
import ./calls { expect_polls, report, start }

const usual = SlaveConfig { period: 1s, timeout: 10ms, retries: 3 }
const probing = Probing { interval: 100ms, replies_to_recover: 2 }

// Three slaves, which were polled at 0, 1 and 2.
fn after_first_round() -> Scheduler {
  var scheduler = Scheduler(List.filled(3, usual), probing)
  expect_polls(edit scheduler, [0, 1, 2], 0ms)
  scheduler
}

test "a requested slave is polled at once, and then keeps to its period" {
  var scheduler = after_first_round()
  scheduler.request_reading(2, 400ms)
  expect_polls(edit scheduler, [2], 400ms)
  expect scheduler.next_poll(401ms) == :wait(Upcoming { slave: 0, due: 1s })
  expect_polls(edit scheduler, [0, 1, 2], 1s)
}

test "one poll serves a slave's requests, in the place of the first" {
  var scheduler = after_first_round()
  scheduler.request_reading(2, 400ms)
  scheduler.request_reading(1, 401ms)
  scheduler.request_reading(2, 402ms)
  expect_polls(edit scheduler, [2, 1], 403ms)
  expect scheduler.next_poll(405ms) == :wait(Upcoming { slave: 0, due: 1s })
}

test "slaves that are requested for the time of a wait go in the order of the list" {
  var scheduler = after_first_round()
  expect scheduler.next_poll(400ms) == :wait(Upcoming { slave: 0, due: 1s })
  expect scheduler.next_poll(399ms) fails :time_went_back
  expect scheduler.request_reading(2, 399ms) fails :time_went_back

  scheduler.request_reading(2, 400ms)
  scheduler.request_reading(1, 400ms)
  expect_polls(edit scheduler, [1, 2], 400ms)
  expect scheduler.next_poll(402ms) == :wait(Upcoming { slave: 0, due: 1s })
}

test "a retry serves a request that came during the poll that timed out" {
  var scheduler = Scheduler([usual], probing)
  poll = start(edit scheduler, 0, 0ms)
  scheduler.request_reading(0, 5ms)
  _ = scheduler.record(report(poll, :timeout), 10ms)
  expect_polls(edit scheduler, [0], 10ms)
  expect scheduler.next_poll(11ms) == :wait(Upcoming { slave: 0, due: 1s })
}

test "a poll that has started is too old to serve a request" {
  var scheduler = Scheduler([usual], probing)
  poll = start(edit scheduler, 0, 0ms)
  scheduler.request_reading(0, each(2ms, 0ms, 5ms))
  _ = scheduler.record(report(poll, :reply), 5ms)
  expect_polls(edit scheduler, [0], 5ms)
  expect scheduler.next_poll(6ms) == :wait(Upcoming { slave: 0, due: 1s })
}

test "a request during another slave's poll doesn't move that poll's start" {
  var scheduler = Scheduler([SlaveConfig { ..usual, period: 10ms }, usual], probing)
  expect_polls(edit scheduler, [0, 1], 0ms)
  poll = start(edit scheduler, 0, 10ms)
  scheduler.request_reading(1, 22ms)
  _ = scheduler.record(report(poll, :reply), 25ms)
  expect_polls(edit scheduler, [0, 1], 25ms)
}

test "a request that gives the calendar's time doesn't stop the bus" {
  var scheduler = Scheduler(List.filled(3, usual), probing)
  poll = start(edit scheduler, 0, 0ms)
  slave = each(2, 0)
  scheduler.request_reading(slave, 1_799_312_400_000ms)
  _ = scheduler.record(report(poll, :reply), 1ms)
  expect_polls(edit scheduler, [1, 2], 1ms)
  if slave == 0 { expect_polls(edit scheduler, [0], 3ms) }
  expect scheduler.next_poll(4ms) == :wait(Upcoming { slave: 0, due: 1s })
}

test "requests may give their times in any order, and each slave waits for its own" {
  var scheduler = after_first_round()
  scheduler.request_reading(2, 600ms)
  scheduler.request_reading(1, 500ms)
  expect scheduler.request_reading(0, 2ms) fails :time_went_back
  expect scheduler.next_poll(400ms) == :wait(Upcoming { slave: 1, due: 500ms })
  expect_polls(edit scheduler, [1], 500ms)
  expect scheduler.next_poll(501ms) == :wait(Upcoming { slave: 2, due: 600ms })
  expect_polls(edit scheduler, [2], 600ms)
  expect scheduler.next_poll(601ms) == :wait(Upcoming { slave: 0, due: 1s })
}

test "one poll serves a request whose time is still to come" {
  var scheduler = after_first_round()
  scheduler.request_reading(1, 600ms)
  scheduler.request_reading(1, 500ms)
  expect_polls(edit scheduler, [1], 500ms)
  expect scheduler.next_poll(501ms) == :wait(Upcoming { slave: 0, due: 1s })
}

test "a report may be earlier than a request that came before it" {
  var scheduler = Scheduler([SlaveConfig { ..usual, period: 10ms }, usual], probing)
  expect_polls(edit scheduler, [0, 1], 0ms)
  poll = start(edit scheduler, 0, 10ms)
  scheduler.request_reading(1, 22ms)
  _ = scheduler.record(report(poll, :reply), 21ms)
  expect_polls(edit scheduler, [0, 1], 21ms)
}

test "a requested slave takes its turn in its usual group" {
  sharing = Sharing { urgent: [2], burst_limit: 2, probe_share: 100 }
  var scheduler = Scheduler.with_sharing(List.filled(3, usual), probing, sharing)
  expect_polls(edit scheduler, [2, 0, 1], 0ms)
  scheduler.request_reading(0, 400ms)
  scheduler.request_reading(2, 401ms)
  expect_polls(edit scheduler, [2, 0], 401ms)
}

test "an urgent slave that's requested during every poll keeps to the burst limit" {
  sharing = Sharing { urgent: [2], burst_limit: 2, probe_share: 100 }
  var scheduler = Scheduler.with_sharing(List.filled(3, usual), probing, sharing)
  for index, slave in [2, 2, 0, 2, 2, 1, 2, 2, 2] {
    now = index * 1ms
    poll = start(edit scheduler, slave, now)
    scheduler.request_reading(2, now)
    _ = scheduler.record(report(poll, :reply), now + 1ms)
  }
}

test "a requested poll that times out is retried" {
  var scheduler = after_first_round()
  scheduler.request_reading(1, 400ms)
  _ = scheduler.record(report(start(edit scheduler, 1, 400ms), :timeout), 410ms)
  expect_polls(edit scheduler, [1], 410ms)
  expect scheduler.next_poll(411ms) == :wait(Upcoming { slave: 0, due: 1s })
}

test "a request for a slave that isn't on the bus, or in the past, changes nothing" {
  var scheduler = after_first_round()
  expect scheduler.request_reading(each(3, -1), 500ms) fails :no_such_slave
  expect scheduler.request_reading(0, each(2ms, -1us)) fails :time_went_back
  expect scheduler.next_poll(3ms) == :wait(Upcoming { slave: 0, due: 1s })
}

test "a slave that's requested during its poll goes behind one that fell due before the report" {
  var scheduler = Scheduler([usual, SlaveConfig { ..usual, period: 403ms }], probing)
  expect_polls(edit scheduler, [0, 1], 0ms)
  scheduler.request_reading(0, 400ms)
  poll = start(edit scheduler, 0, 400ms)
  scheduler.request_reading(0, 402ms)
  _ = scheduler.record(report(poll, each(Outcome.all)), 405ms)
  expect_polls(edit scheduler, [1, 0], 405ms)
}

test "a request during a slave's poll doesn't put off a period that began before the report" {
  var scheduler = Scheduler([SlaveConfig { ..usual, period: 10ms }, usual], probing)
  expect_polls(edit scheduler, [0, 1], 0ms)
  poll = start(edit scheduler, 0, 10ms)
  scheduler.request_reading(1, 22ms)
  scheduler.request_reading(0, 23ms)
  _ = scheduler.record(report(poll, :reply), 25ms)
  expect_polls(edit scheduler, [0, 1], 25ms)
}

const frail = SlaveConfig { ..usual, retries: 1 }

test "a slave that dies during a request isn't probed early, and nor is one that's dead" {
  var scheduler = Scheduler([frail], probing)
  poll = start(edit scheduler, 0, 0ms)
  scheduler.request_reading(0, 5ms)
  expect scheduler.record(report(poll, :timeout), 10ms) == :dead
  expect scheduler.request_reading(0, each(10ms, 110ms - 1us, 110ms)) fails :slave_is_dead
  expect scheduler.next_poll(10ms) == :wait(Upcoming { slave: 0, due: 110ms })
  expect start(edit scheduler, 0, 110ms).is_probe
}

test "a request earns no poll if the slave dies of the one that's outstanding" {
  var scheduler = Scheduler([frail], Probing { ..probing, replies_to_recover: 1 })
  poll = start(edit scheduler, 0, 0ms)
  scheduler.request_reading(0, 5ms)
  expect scheduler.record(report(poll, :timeout), 10ms) == :dead
  expect scheduler.next_poll(10ms) == :wait(Upcoming { slave: 0, due: 110ms })

  probe = start(edit scheduler, 0, 110ms)
  expect probe.is_probe
  expect scheduler.record(report(probe, :reply), 111ms) == :live
  expect scheduler.next_poll(111ms) == :wait(Upcoming { slave: 0, due: 1s })
}

test "a slave can't be requested from its death until it's back" {
  var scheduler = Scheduler([frail], Probing { ..probing, replies_to_recover: 1 })
  _ = scheduler.record(report(start(edit scheduler, 0, 0ms), :timeout), 10ms)
  expect scheduler.request_reading(0, 50ms) fails :slave_is_dead
  expect scheduler.request_reading(0, 110ms) fails :slave_is_dead
  expect scheduler.request_reading(0, 9ms) fails :time_went_back

  probe = start(edit scheduler, 0, 110ms)
  expect scheduler.request_reading(0, 110ms) fails :slave_is_dead
  expect scheduler.record(report(probe, :reply), 111ms) == :live
  expect scheduler.next_poll(111ms) == :wait(Upcoming { slave: 0, due: 1s })

  scheduler.request_reading(0, 112ms)
  expect_polls(edit scheduler, [0], 112ms)
}

test "a request during a probe is refused, even if the reply brings the slave back" {
  var scheduler = Scheduler([frail], probing)
  _ = scheduler.record(report(start(edit scheduler, 0, 0ms), :timeout), 10ms)
  first = start(edit scheduler, 0, 110ms)
  expect scheduler.request_reading(0, 115ms) fails :slave_is_dead
  _ = scheduler.record(report(first, :reply), 111ms)
  expect scheduler.request_reading(0, 150ms) fails :slave_is_dead

  second = start(edit scheduler, 0, 211ms)
  expect scheduler.request_reading(0, 212ms) fails :slave_is_dead
  outcome = each(Outcome.all)
  _ = scheduler.record(report(second, outcome), 215ms)
  due = if outcome is :reply { 1s } else { 315ms }
  expect scheduler.next_poll(215ms) == :wait(Upcoming { slave: 0, due })
}

test "a request doesn't cut a rest short" {
  sharing = Sharing { urgent: [], burst_limit: 1, probe_share: 5 }
  var scheduler = Scheduler.with_sharing([frail], probing, sharing)
  for now in [0ms, 110ms] {
    _ = scheduler.record(report(start(edit scheduler, 0, now), :timeout), now + 10ms)
  }

  expect scheduler.request_reading(0, 250ms) fails :slave_is_dead
  expect scheduler.next_poll(250ms) == :wait(Upcoming { slave: 0, due: 310ms })
}
