import sim
import ./tests/fake_bus { FakeBus }

const probing = Probing { interval: 1s, replies_to_recover: 2 }
const meter = SlaveConfig { period: 100ms, timeout: 10ms, retries: 2 }
const valve = SlaveConfig { period: 250ms, timeout: 20ms, retries: 1 }

test "the loop sleeps until each poll is due" with Bus = FakeBus(List.filled(7, :reply)) {
  sim.set_max_delay(0ms)
  run([meter, valve], probing)
  expect Bus.sent() == [(0, 0), (1, 2), (0, 100), (0, 200), (1, 250), (0, 300), (0, 400)]
  expect Timer.sleep.calls.size == 7 + 6  // The fake's replies, and the gaps between polls.
}

test "the loop retries, probes and says when a slave dies or recovers"
    with Bus = FakeBus([:timeout, :timeout, :reply, :timeout, :reply, :reply, :reply]) {
  sim.set_max_delay(0ms)
  run([meter], probing)
  expect Bus.sent().map(poll => poll.1) == [0, 10, 1020, 2022, 3032, 4034, 4100]
  expect Bus.health_changed.calls.map(call => (call.args.slave, call.args.health))
    == [(0, :dead), (0, :live)]
}

test "a slave that's dead for over an hour gets each probe once, on time"
    with Bus = FakeBus(List.filled(4000, :timeout)) {
  sim.set_max_delay(0ms)
  run([valve], probing)
  expect Bus.sent() == List.filled_by(4000, index => (0, index * 1020))
}

test "a bus that's never idle gets a pause of 1 ms after each 100 ms"
    with Bus = FakeBus(List.filled(160, :reply)) {
  sim.set_max_delay(0ms)
  run([SlaveConfig { ..meter, period: 1ms }], probing)
  expect Bus.sent() == List.filled_by(160, index => (0, index * 2 + index / 50))
}

test "each of 256 slaves gets its turn, and dies of its own timeout"
    with Bus = FakeBus(List.filled(256, :timeout)) {
  run(List.filled(256, valve), Probing { ..probing, interval: 1m })
  expect Bus.health_changed.calls.map(call => (Int(call.args.slave), call.args.health))
    == List.filled_by(256, slave => (slave, Health.dead))
}

test "a poll without a proper report is the last" with Bus = FakeBus([:reply, :reply]) {
  Bus.exchange.answer_next(:malformed)
  expect run([meter, valve], probing) fails :bad_report(Poll { slave: 0, ticket: 0, .. })
  expect Bus.exchange.calls.size == 1
}

test "an interrupted poll is the last" with Bus = FakeBus([:reply, :reply]) {
  Bus.exchange.answer_next(each(:canceled, :timed_out))
  expect run([meter, valve], probing) fails :interrupted
  expect Bus.exchange.calls.size == 1
}

test "an interrupted sleep ends the loop" with Bus = FakeBus([:reply, :reply]) {
  Bus.exchange.answer_next(:reported(Report { slave: 0, ticket: 0, outcome: :reply }))
  Timer.sleep.answer_next(each(:canceled, :timed_out))
  expect run([meter], probing) fails :interrupted
  expect Bus.exchange.calls.size == 1
}

test "probes stay apart on the wire when calls are delayed or lost"
    with Bus = FakeBus(List.filled(6, :timeout)) {
  simulate(() => run([valve], probing) catch _ {})
  starts = Bus.starts()
  for index in 1..starts.size { expect starts[index] - starts[index - 1] >= probing.interval }
}

const sharing = Sharing { urgent: [], burst_limit: 2, probe_share: 100 }

test "the loop sends urgent polls first, up to the burst limit"
    with Bus = FakeBus(List.filled(6, :reply)) {
  sim.set_max_delay(0ms)
  run_with_sharing(List.filled(5, meter), probing, Sharing { ..sharing, urgent: [2, 3, 4] })
  expect Bus.sent() == [(2, 0), (3, 2), (0, 4), (4, 6), (1, 8), (2, 100)]
}

test "the loop sleeps through each rest at one go" with Bus = FakeBus(List.filled(6, :timeout)) {
  sim.set_max_delay(0ms)
  run_with_sharing([valve, valve], probing, Sharing { ..sharing, probe_share: 1 })
  expect Bus.sent() == [(0, 0), (1, 20), (0, 1020), (1, 3020), (0, 5020), (1, 7020)]
  expect Timer.sleep.calls.size == 6 + 5  // The fake's timeouts, and the gaps between polls.
}

test "urgent polls don't go ahead of the pause, and it doesn't restart their count"
    with Bus = FakeBus(List.filled(160, :reply)) {
  sim.set_max_delay(0ms)
  slaves = List.filled(2, SlaveConfig { ..meter, period: 1ms })
  run_with_sharing(slaves, probing, Sharing { ..sharing, urgent: [1] })
  expect Bus.sent()
    == List.filled_by(160, index => (if index % 3 == 2 { 0 } else { 1 }, index * 2 + index / 50))
}

test "rests are kept on the wire when calls are delayed or lost"
    with Bus = FakeBus(List.filled(6, :timeout)) {
  simulate(
    () => run_with_sharing([valve, valve], probing, Sharing {
      ..sharing,
      probe_share: 1,
    }) catch _ {}
  )
  probes = Bus.log.filter(exchange => exchange.poll.is_probe)
  for index in 1..probes.size {
    expect probes[index].started - probes[index - 1].started >= 99 * valve.timeout
  }
}

// On a slow machine, a sleep of 10 µs is always over before the thread is given back.
test "rests of under 1 ms don't put off the pause, and longer ones do"
    with Bus = FakeBus(List.filled(30, :timeout)) {
  sim.set_max_delay(0ms)

  // In the second case, the one pause is after the two deaths.
  (timeout, rest, rests, pauses) = each((9ms, 91us, 27, 2), (99ms, 1ms, 28, 1))
  slaves = List.filled(2, SlaveConfig { ..valve, timeout })
  run_with_sharing(
    slaves,
    Probing { ..probing, interval: 1us },
    Sharing { ..sharing, probe_share: 99 },
  )

  // Beside the fake's timeouts, there's a rest after each of the 28 probes. The first pause comes
  // straight after a probe, and outlasts its rest.
  sleeps = Timer.sleep.calls.map(call => call.args.time).filter(length => length != timeout)
  expect sleeps.sorted() == List.filled(rests, rest) + List.filled(pauses, 1ms)
}

test "the loop may wake late, and doesn't make up the periods that it missed"
    with Bus = FakeBus.instant(4) {
  sim.set_max_delay(0ms)
  run([SlaveConfig { ..meter, period: 500us }], probing)
  expect Bus.starts() == [0ms, 1ms, 2ms, 3ms]
}

// A test's timer rounds each sleep up to a millisecond, so there are 100 polls between pauses.
test "with a period of 0.5 ms, the loop pauses after each 100 ms" with Bus = FakeBus.instant(250) {
  sim.set_max_delay(0ms)
  run([SlaveConfig { ..meter, period: 500us }], probing)
  expect Bus.starts() == List.filled_by(250, index => (index + index / 100) * 1ms)
  stretch = List.filled(100, 500us) + [1ms]
  expect Timer.sleep.calls.map(call => call.args.time) == stretch + stretch + List.filled(50, 500us)
}

test "with a period of 5 ms, or of just 1 ms, the loop never pauses"
    with Bus = FakeBus.instant(250) {
  sim.set_max_delay(0ms)
  period = each(5ms, 1ms)
  run([SlaveConfig { ..meter, period }], probing)
  expect Bus.starts() == List.filled_by(250, index => index * period)
  expect Timer.sleep.calls.map(call => call.args.time) == List.filled(250, period)
}

test "other short sleeps don't put off the pause either, whatever the share"
    with Bus = FakeBus(List.filled(100, :reply)) {
  sim.set_max_delay(0ms)
  run_with_sharing([SlaveConfig { ..meter, period: 3ms - 1us }], probing, Sharing {
    ..sharing,
    probe_share: each(10, 100),
  })

  expect Bus.sent() == List.filled_by(100, index => (0, index * 3))

  // Each wait is 1 µs shorter than the last. The pauses at 101 and 203 take the place of two.
  sleeps = Timer.sleep.calls.map(call => call.args.time).filter(length => length != 2ms)
  expect sleeps == List.filled_by(100, index => {
    if index is 33 | 67 { 1ms } else { 999us - index * 1us }
  })
}

// How much longer than it should a sleep lasts, once it has been rounded up.
type Lateness = Duration where 0s <= it <= 500us

// A host's clock and timer. Only sleeps take time, and they take turns at each lateness.
type LateHost { time: MonotonicTime, lateness: [Lateness; 8], sleeps: Int = 0 }

LateHost is Clock {
  forward now, monotonic_micros

  fn monotonic(self) -> MonotonicTime { @time }
}

LateHost is Timer {
  forward block_core

  fn sleep(edit self, time: Duration) -> Timer.sleep {
    @time += time.round_up(1ms) + @lateness[@sleeps % 8]
    @sleeps += 1
    :woke
  }
}

// The periods that README.md says suit the loop. The shorter ones are the most at risk.
type SuitablePeriod = Duration where 2ms <= it <= 10ms

test "at a period that suits it, the loop skips no reading on an idle bus" (
  period: SuitablePeriod,
  lateness: [Lateness; 8],
) {
  var host = LateHost { time: Clock.monotonic(), lateness }
  with Clock, Timer = edit host {
    var bus = FakeBus.instant(200)
    with Bus = edit bus { run([SlaveConfig { ..meter, period }], probing) }
    expect bus.starts().map(at => at / period) == List.filled_by(200, index => Int(index))
  }
}
