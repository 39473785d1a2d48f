import ./tests/calls { expect_polls, report, start }

const probing = Probing { interval: 5s, replies_to_recover: 2 }
const fast = SlaveConfig { period: 50ms, timeout: 10ms, retries: 2 }
const slow = SlaveConfig { period: 200ms, timeout: 30ms, retries: 3 }
const usual = SlaveConfig { period: 1s, timeout: 10ms, retries: 3 }

test "slaves that are due together go in the order of the list, each with its own timeout" {
  var scheduler = Scheduler([slow, fast], probing)
  first = start(edit scheduler, 0, 0ms)
  expect first == Poll { slave: 0, ticket: 0, timeout: 30ms, is_probe: false }
  expect scheduler.record(report(first, :reply), 2ms) is none

  second = start(edit scheduler, 1, 2ms)
  expect second == Poll { slave: 1, ticket: 1, timeout: 10ms, is_probe: false }
  expect scheduler.record(report(second, :reply), 4ms) is none

  expect scheduler.next_poll(49_999us) == :wait(Upcoming { slave: 1, due: 50ms })
  _ = start(edit scheduler, 1, 50ms)
}

test "a retry waits behind a slave that was already due" {
  var scheduler = Scheduler([fast, slow], probing)
  _ = scheduler.record(report(start(edit scheduler, 0, 0ms), :timeout), 10ms)
  _ = scheduler.record(report(start(edit scheduler, 1, 10ms), :reply), 12ms)
  _ = start(edit scheduler, 0, 12ms)
}

test "a slave dies, is probed slowly, and comes back" {
  var scheduler = Scheduler([fast], probing)
  expect scheduler.record(report(start(edit scheduler, 0, 0ms), :timeout), 10ms) is none
  expect scheduler.record(report(start(edit scheduler, 0, 10ms), :timeout), 20ms) == :dead
  expect scheduler.next_poll(5019ms) == :wait(Upcoming { slave: 0, due: 5020ms })

  probe = start(edit scheduler, 0, 5020ms)
  expect probe.is_probe
  expect scheduler.record(report(probe, :reply), 5022ms) is none
  expect scheduler.health(0) == :dead
  expect scheduler.record(report(start(edit scheduler, 0, 10_022ms), :reply), 10_024ms) == :live
  expect not start(edit scheduler, 0, 10_050ms).is_probe
}

test "no poll starts while one is outstanding, however long that takes" {
  var scheduler = Scheduler([fast, slow], probing)
  poll = start(edit scheduler, 0, 0ms)
  expect scheduler.next_poll(each(0s, 24h)) fails :bus_busy(held) and held == poll
}

test "a reply counts however late it's reported, and the missed periods get one poll" {
  var scheduler = Scheduler([usual], probing)
  expect scheduler.record(report(start(edit scheduler, 0, 0ms), :reply), 3500ms) is none
  expect_polls(edit scheduler, [0], 3500ms)
  expect scheduler.next_poll(3501ms) == :wait(Upcoming { slave: 0, due: 4s })
}

test "a report that's repeated, stale or for another slave doesn't count" {
  var scheduler = Scheduler([fast], probing)
  first = start(edit scheduler, 0, 0ms)
  _ = scheduler.record(report(first, :timeout), 10ms)
  expect scheduler.record(report(first, :timeout), 10ms) fails :nothing_outstanding

  retry = start(edit scheduler, 0, 10ms)
  expect scheduler.record(report(first, :reply), 11ms) fails :wrong_poll(_)
  expect scheduler.record(Report { ..report(retry, :reply), slave: 1 }, 11ms) fails :wrong_poll(_)
  expect scheduler.record(report(retry, :timeout), 20ms) == :dead
}

test "a clock that goes back is refused, and the poll can still be reported" {
  var scheduler = Scheduler([fast, slow], probing)
  poll = start(edit scheduler, 0, 10ms)
  expect scheduler.record(report(poll, :reply), 9ms) fails :time_went_back
  expect scheduler.record(report(poll, :reply), 12ms) is none
  expect scheduler.next_poll(11ms) fails :time_went_back
}

test "a negative time is refused like any other that has gone back" {
  var scheduler = Scheduler([fast], probing)
  expect scheduler.next_poll(-1us) fails :time_went_back
  poll = start(edit scheduler, 0, 0s)
  expect scheduler.record(report(poll, :reply), -1us) fails :time_went_back
}

test "a call with two mistakes gets one reason" {
  var scheduler = Scheduler(List.filled(3, usual), probing)
  reply = Report { slave: 0, ticket: 0, outcome: :reply }
  expect scheduler.record(reply, -1ms) fails :nothing_outstanding

  _ = start(edit scheduler, 0, 5ms)
  expect scheduler.next_poll(4ms) fails :bus_busy(_)
  expect scheduler.record(Report { ..reply, slave: 1 }, 4ms) fails :wrong_poll(_)
  expect scheduler.request_reading(3, 4ms) fails :no_such_slave
  expect scheduler.record(reply, 4ms) fails :time_went_back
}

test "a new scheduler remembers nothing, so it takes a report that was meant for the old one" {
  slaves = [SlaveConfig { ..usual, retries: 1 }]
  quick = Probing { interval: 100ms, replies_to_recover: 1 }
  var first = Scheduler(slaves, quick)
  old_report = report(start(edit first, 0, 0ms), :timeout)
  expect first.record(old_report, 10ms) == :dead

  var second = Scheduler(slaves, quick)
  expect second.health(0) == :live
  expect start(edit second, 0, 0ms) == Poll { slave: 0, ticket: 0, timeout: 10ms, is_probe: false }
  expect second.record(old_report, 10ms) == :dead
}

expect Scheduler([fast], probing).health(each(-1, 1)) is none
