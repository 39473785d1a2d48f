// Worked examples of requests for a reading.

import ../config { Probing, Sharing, SlaveConfig }
import ../fieldbus { Scheduler, Upcoming }
import ../health { Outcome }
import ./calls { expect_polls, report, start }

const usual = SlaveConfig { period: 1s, timeout: 10ms, retries: 3 }
const frail = SlaveConfig { ..usual, retries: 1 }
const probing = Probing { interval: 100ms, replies_to_recover: 2 }

// Three slaves, which were polled at 0, 1 and 2.
fn after_first_round() -> Scheduler {
  var scheduler = Scheduler(List.filled(3, usual), probing)
  expect_polls(edit scheduler, [0, 1, 2], 0ms)
  scheduler
}

// ## Between polls

test "a requested slave is polled at once, and then keeps to its period" {
  var scheduler = after_first_round()
  scheduler.request_reading(2, 400ms)
  expect_polls(edit scheduler, [2], 400ms)
  expect scheduler.next_poll(401ms) == :wait(Upcoming { slave: 0, due: 1s })
  expect_polls(edit scheduler, [0, 1, 2], 1s)
}

test "one poll serves a slave's requests, in the place of the earliest" {
  // In the second case, it also serves one whose time is still to come.
  (first, second) = each((400ms, 402ms), (600ms, 400ms))
  var scheduler = after_first_round()
  scheduler.request_reading(2, first)
  scheduler.request_reading(1, 401ms)
  scheduler.request_reading(2, second)
  expect_polls(edit scheduler, [2, 1], 403ms)
  expect scheduler.next_poll(405ms) == :wait(Upcoming { slave: 0, due: 1s })
}

test "requests may give their times in any order, and each slave waits for its own" {
  var scheduler = after_first_round()
  scheduler.request_reading(2, 600ms)
  scheduler.request_reading(1, 500ms)
  expect scheduler.request_reading(0, 2ms) fails :time_went_back
  expect scheduler.next_poll(400ms) == :wait(Upcoming { slave: 1, due: 500ms })
  expect_polls(edit scheduler, [1], 500ms)
  expect scheduler.next_poll(501ms) == :wait(Upcoming { slave: 2, due: 600ms })
  expect_polls(edit scheduler, [2], 600ms)
  expect scheduler.next_poll(601ms) == :wait(Upcoming { slave: 0, due: 1s })
}

test "slaves that are requested for the time of a wait go in the order of the list" {
  var scheduler = after_first_round()
  expect scheduler.next_poll(400ms) == :wait(Upcoming { slave: 0, due: 1s })
  expect scheduler.next_poll(399ms) fails :time_went_back
  expect scheduler.request_reading(2, 399ms) fails :time_went_back

  scheduler.request_reading(2, 400ms)
  scheduler.request_reading(1, 400ms)
  expect_polls(edit scheduler, [1, 2], 400ms)
  expect scheduler.next_poll(402ms) == :wait(Upcoming { slave: 0, due: 1s })
}

test "a requested slave takes its turn in its usual group" {
  sharing = Sharing { urgent: [2], burst_limit: 2, probe_share: 100 }
  var scheduler = Scheduler.with_sharing(List.filled(3, usual), probing, sharing)
  expect_polls(edit scheduler, [2, 0, 1], 0ms)
  scheduler.request_reading(0, 400ms)
  scheduler.request_reading(2, 401ms)
  expect_polls(edit scheduler, [2, 0], 401ms)
}

test "a requested poll that times out is retried" {
  var scheduler = after_first_round()
  scheduler.request_reading(1, 400ms)
  _ = scheduler.record(report(start(edit scheduler, 1, 400ms), :timeout), 410ms)
  expect_polls(edit scheduler, [1], 410ms)
  expect scheduler.next_poll(411ms) == :wait(Upcoming { slave: 0, due: 1s })
}

// ## During a poll

test "a poll that has started is too old to serve a request" {
  var scheduler = Scheduler([usual], probing)
  poll = start(edit scheduler, 0, 0ms)
  scheduler.request_reading(0, each(2ms, 0ms, 5ms))
  _ = scheduler.record(report(poll, :reply), 5ms)
  expect_polls(edit scheduler, [0], 5ms)
  expect scheduler.next_poll(6ms) == :wait(Upcoming { slave: 0, due: 1s })
}

test "a retry serves a request that came during the poll that timed out" {
  var scheduler = Scheduler([usual], probing)
  poll = start(edit scheduler, 0, 0ms)
  scheduler.request_reading(0, 5ms)
  _ = scheduler.record(report(poll, :timeout), 10ms)
  expect_polls(edit scheduler, [0], 10ms)
  expect scheduler.next_poll(11ms) == :wait(Upcoming { slave: 0, due: 1s })
}

test "a slave that's requested during its poll goes behind one that fell due before the report" {
  var scheduler = Scheduler([usual, SlaveConfig { ..usual, period: 403ms }], probing)
  expect_polls(edit scheduler, [0, 1], 0ms)
  scheduler.request_reading(0, 400ms)
  poll = start(edit scheduler, 0, 400ms)
  scheduler.request_reading(0, 402ms)
  _ = scheduler.record(report(poll, each(Outcome.all)), 405ms)
  expect_polls(edit scheduler, [1, 0], 405ms)
}

test "a request during a slave's poll doesn't put off a period that began before the report" {
  var scheduler = Scheduler([SlaveConfig { ..usual, period: 10ms }, usual], probing)
  expect_polls(edit scheduler, [0, 1], 0ms)
  poll = start(edit scheduler, 0, 10ms)
  scheduler.request_reading(1, 22ms)
  scheduler.request_reading(0, 23ms)
  _ = scheduler.record(report(poll, :reply), 25ms)
  expect_polls(edit scheduler, [0, 1], 25ms)
}

test "a request during another slave's poll doesn't move that poll's start, or hold up its report" {
  reported = each(21ms, 25ms)
  var scheduler = Scheduler([SlaveConfig { ..usual, period: 10ms }, usual], probing)
  expect_polls(edit scheduler, [0, 1], 0ms)
  poll = start(edit scheduler, 0, 10ms)
  scheduler.request_reading(1, 22ms)
  _ = scheduler.record(report(poll, :reply), reported)
  expect_polls(edit scheduler, [0, 1], reported)
}

test "a request that gives the calendar's time doesn't stop the bus" {
  var scheduler = Scheduler(List.filled(3, usual), probing)
  poll = start(edit scheduler, 0, 0ms)
  slave = each(2, 0)
  scheduler.request_reading(slave, 1_799_312_400_000ms)
  _ = scheduler.record(report(poll, :reply), 1ms)
  expect_polls(edit scheduler, [1, 2], 1ms)
  if slave == 0 { expect_polls(edit scheduler, [0], 3ms) }
  expect scheduler.next_poll(4ms) == :wait(Upcoming { slave: 0, due: 1s })
}

test "an urgent slave that's requested during every poll keeps to the burst limit" {
  sharing = Sharing { urgent: [2], burst_limit: 2, probe_share: 100 }
  var scheduler = Scheduler.with_sharing(List.filled(3, usual), probing, sharing)
  for index, slave in [2, 2, 0, 2, 2, 1, 2, 2, 2] {
    now = index * 1ms
    poll = start(edit scheduler, slave, now)
    scheduler.request_reading(2, now)
    _ = scheduler.record(report(poll, :reply), now + 1ms)
  }
}

test "a request earns no poll if the slave dies of the one that's outstanding" {
  var scheduler = Scheduler([frail], Probing { ..probing, replies_to_recover: 1 })
  poll = start(edit scheduler, 0, 0ms)
  scheduler.request_reading(0, 5ms)
  expect scheduler.record(report(poll, :timeout), 10ms) == :dead
  expect scheduler.next_poll(10ms) == :wait(Upcoming { slave: 0, due: 110ms })

  probe = start(edit scheduler, 0, 110ms)
  expect probe.is_probe
  expect scheduler.record(report(probe, :reply), 111ms) == :live
  expect scheduler.next_poll(111ms) == :wait(Upcoming { slave: 0, due: 1s })
}

// ## Refusals

test "a request for a slave that isn't on the bus, or in the past, changes nothing" {
  var scheduler = after_first_round()
  expect scheduler.request_reading(each(3, -1), 500ms) fails :no_such_slave
  expect scheduler.request_reading(0, each(2ms, -1us)) fails :time_went_back
  expect scheduler.next_poll(3ms) == :wait(Upcoming { slave: 0, due: 1s })
}

fn expect_refused_as_dead(edit scheduler: Scheduler, times: [Duration]) {
  for time in times {
    expect scheduler.request_reading(0, time) fails :slave_is_dead
  }
}

test "a slave can't be requested from its death until it's back" {
  var scheduler = Scheduler([frail], probing)
  _ = scheduler.record(report(start(edit scheduler, 0, 0ms), :timeout), 10ms)
  expect scheduler.request_reading(0, 9ms) fails :time_went_back
  expect_refused_as_dead(edit scheduler, [10ms, 50ms, 110ms - 1us, 110ms])
  expect scheduler.next_poll(10ms) == :wait(Upcoming { slave: 0, due: 110ms })

  first = start(edit scheduler, 0, 110ms)
  expect_refused_as_dead(edit scheduler, [110ms, 115ms])
  _ = scheduler.record(report(first, :reply), 111ms)
  expect_refused_as_dead(edit scheduler, [150ms])

  // A refused request earns no poll, even if this probe brings the slave back.
  second = start(edit scheduler, 0, 211ms)
  expect_refused_as_dead(edit scheduler, [211ms, 212ms])
  (outcome, due) = each((Outcome.reply, 1s), (Outcome.timeout, 315ms))
  _ = scheduler.record(report(second, outcome), 215ms)
  expect scheduler.next_poll(215ms) == :wait(Upcoming { slave: 0, due })

  if outcome is :reply {
    scheduler.request_reading(0, 216ms)
    expect_polls(edit scheduler, [0], 216ms)
  }
}

test "a request doesn't cut a rest short" {
  sharing = Sharing { urgent: [], burst_limit: 1, probe_share: 5 }
  var scheduler = Scheduler.with_sharing([frail], probing, sharing)
  for now in [0ms, 110ms] {
    _ = scheduler.record(report(start(edit scheduler, 0, now), :timeout), now + 10ms)
  }

  expect_refused_as_dead(edit scheduler, [250ms])
  expect scheduler.next_poll(250ms) == :wait(Upcoming { slave: 0, due: 310ms })
}
