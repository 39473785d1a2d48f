// README.md's bus of 40 slaves, on a gateway that asks again as soon as a poll or a wait ends.

import random
import ../config { Interval, Percent, Probing, Sharing, SlaveConfig }
import ../fieldbus { Poll, Scheduler }
import ../health { Health, Outcome }
import ./calls { report }

const reply_takes = 8ms
const urgent = SlaveConfig { period: 100ms, timeout: 200ms, retries: 3 }

data Logged { poll: Poll, started: Duration, outcome: Outcome }

// It runs to slaves 10 to 39. A loose one loses a fifth of their polls.
type Cable = cut_at(Duration) | loose(random.Rng)

type Gateway {
  scheduler: Scheduler,
  cable: Cable,
  // A slave that times out whatever the cable does.
  silent: Size? = none,
  now: Duration = 0s,
  log: List<Logged> = [],
}

fn Gateway.new(
  take cable: Cable,
  other_period: Interval = 1s,
  probe_share: Percent = 10,
) -> Gateway {
  slaves = List.filled(4, urgent) + List.filled(36, SlaveConfig { ..urgent, period: other_period })
  probing = Probing { interval: 5s, replies_to_recover: 2 }
  sharing = Sharing { urgent: [0, 1, 2, 3], burst_limit: 4, probe_share }
  Gateway { scheduler: Scheduler.with_sharing(slaves, probing, sharing), cable }
}

// Makes each poll that starts before `until`.
fn Gateway.play(edit self, until: Duration) {
  while @now < until {
    match @scheduler.next_poll(@now) {
      :wait(next) => @now = min(next.due, until)
      :send(poll) => @finish(poll)
    }
  }
}

fn Gateway.finish(edit self, poll: Poll) {
  is_lost = poll.slave >= 10 and match edit @cable {
    :cut_at(time) => @now >= time
    :loose(rng) => rng.below(5) == 0
  }

  outcome: Outcome = if is_lost or poll.slave == @silent { :timeout } else { :reply }
  @log.push(Logged { poll, started: @now, outcome })
  @now += if outcome is :reply { reply_takes } else { poll.timeout }
  _ = @scheduler.record(report(poll, outcome), @now)
}

// When each of a slave's polls started, from this time on.
fn Gateway.starts(self, slave: Int, from: Duration) -> List<Duration> {
  @log.filter(each => each.poll.slave == slave and each.started >= from).map(each => each.started)
}

// The longest time from one of an urgent slave's polls to its next, or to now.
fn Gateway.longest_urgent_gap(self) -> Duration {
  var polled_at = List.filled(4, 0s), gap = 0s
  for each in @log.filter(each => each.poll.slave < 4) {
    gap = max(gap, each.started - polled_at[each.poll.slave])
    polled_at[each.poll.slave] = each.started
  }

  max(gap, @now - (polled_at.min() else never))
}

test "a request for a slave behind the cut is refused, whether its probe is due or not" {
  var gateway = Gateway(:cut_at(10s))
  gateway.play(112s)
  expect gateway.scheduler.request_reading(20, 112s) fails :slave_is_dead

  // A rest is running.
  gateway.play(117s)
  expect gateway.scheduler.request_reading(20, 117s) fails :slave_is_dead

  gateway.play(117_192ms)
  :send(probe) = gateway.scheduler.next_poll(gateway.now) else panic("the rest is over")
  expect probe.slave == 23 and probe.is_probe
  expect gateway.scheduler.request_reading(20, 117_300ms) fails :slave_is_dead
  gateway.finish(probe)

  gateway.play(3m)
  expect gateway.starts(20, from: 100s) == [111_192ms, 171_192ms]
}

// What README.md promises the urgent slaves of this bus.
const unread_limit = 340ms

test "after a cut, the 30 slaves behind it die, and their probes take a tenth of the bus" {
  var gateway = Gateway(:cut_at(1s))
  gateway.play(2m)
  for slave in 0..40 {
    expect gateway.scheduler.health(slave) == if slave < 10 { Health.live } else { Health.dead }
  }

  probes = gateway.log.count(each => each.poll.is_probe and each.started >= 1m)
  expect probes * urgent.timeout == 1m / 10
}

test "urgent slaves are read within the limit when the cut comes after the first round" {
  var gateway = Gateway(:cut_at(1s))
  gateway.play(2m)
  expect gateway.longest_urgent_gap() == 292ms
  expect gateway.longest_urgent_gap() + reply_takes <= unread_limit
}

test "urgent slaves are read within the limit when the cut comes at a bad time" {
  (cut_at, other_period, polls) =
    each((10_140ms, 1s, [23_904ms, 24_208ms]), (10_400ms, 2510ms, [12_512ms, 12_822ms]))
  var gateway = Gateway(:cut_at(cut_at), other_period)
  gateway.play(1m)
  expect gateway.starts(3, from: polls[0])[..2] == polls
  expect gateway.longest_urgent_gap() + reply_takes <= unread_limit
}

test "urgent slaves are read within the limit when the cable is loose" {
  var gateway = Gateway(:loose(random.new(1)))
  gateway.play(10m)
  expect gateway.longest_urgent_gap() == 320ms
  expect gateway.longest_urgent_gap() + reply_takes <= unread_limit
}

test "an urgent slave that's silent for a second waits its turn among the dead" {
  var gateway = Gateway(:cut_at(10s))
  gateway.play(200s)
  gateway.silent = 0
  gateway.play(201s)
  gateway.silent = none
  gateway.play(5m)
  readings = gateway.log.filter(each => each.poll.slave == 0 and each.outcome is :reply)
  before = readings.last_where(each => each.started < 200s) else panic("it was never read")
  after = readings.first_where(each => each.started >= 200s) else panic("it was never read again")
  expect (after.started - before.started).seconds() == 61
}

// One run gives from 65% to 67%, by which polls happen to be lost.
test "the share doesn't limit the timeouts of a loose cable" {
  var lost = 0s, total = 0s
  for seed in 0..8 {
    var gateway = Gateway(:loose(random.new(u64(seed))))
    gateway.play(10m)
    lost += gateway.log.count(each => each.outcome is :timeout) * urgent.timeout
    total += gateway.now
  }

  expect lost * 100 / total == 66
}

test "a slave behind the cut is probed every 60 s, or every 7.2 s with a share of 100" {
  (probe_share, gap) = each((10, 60s), (100, 7200ms))
  var gateway = Gateway(:cut_at(10s), probe_share: probe_share)
  gateway.play(10m)
  probes = gateway.starts(20, from: 100s)
  expect probes.size > 5

  // The live slaves' polls can move a probe a little, in a pattern that repeats after five.
  for index in 5..probes.size { expect probes[index] - probes[index - 5] == 5 * gap }
}
