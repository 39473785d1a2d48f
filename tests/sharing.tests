// Worked examples of how a scheduler shares the bus, on a gateway that asks again as soon as a poll
// or a wait ends.

import ../config { Count, Percent, Probing, Sharing, SlaveConfig }
import ../fieldbus { Scheduler, Upcoming }
import ../health { Outcome }
import ./calls { report, start }

const usual = SlaveConfig { period: 1s, timeout: 10ms, retries: 1 }
const probing = Probing { interval: 100ms, replies_to_recover: 2 }
const sharing = Sharing { urgent: [], burst_limit: 2, probe_share: 100 }

// Each has a slave and a time. A wait's time is the one that it's for.
type Event =
  | poll(Int, Duration)
  | probe(Int, Duration)
  | wait(Int, Duration)
  | dies(Int, Duration)
  | recovers(Int, Duration)

// Returns what happens up to `until`. Each slave has a script, where + is a reply and - is a
// timeout, and whose last outcome repeats.
fn play(
  take scheduler: Scheduler,
  scripts: [Str],
  until: Duration,
  reply_takes: Duration = 1ms,
) -> List<Event> {
  var events = List<Event>(), now = 0s, polls = List.filled(scripts.size, 0)
  while now <= until {
    match scheduler.next_poll(now) {
      :wait(next) => {
        events.push(:wait(next.slave, next.due))
        now = next.due
      }
      :send(poll) => {
        slave = poll.slave
        events.push(if poll.is_probe { :probe(slave, now) } else { :poll(slave, now) })
        symbol = scripts[slave][min(polls[slave], scripts[slave].size - 1)]
        outcome: Outcome = if symbol == '+' { :reply } else { :timeout }
        polls[slave] += 1
        now += if outcome is :reply { reply_takes } else { poll.timeout }
        if scheduler.record(report(poll, outcome), now) is some(health) {
          events.push(if health is :dead { :dies(slave, now) } else { :recovers(slave, now) })
        }
      }
    }
  }

  events
}

// The slave and the time of each poll or probe.
fn sent(events: [Event]) -> List<(Int, Duration)> {
  events.filter_map(event => match event {
    :poll(slave, at) | :probe(slave, at) => (slave, at)
    else => none
  })
}

test "urgent slaves go first, up to the burst limit" {
  scheduler =
    Scheduler.with_sharing(List.filled(5, usual), probing, Sharing { ..sharing, urgent: [2, 3, 4] })
  expect play(scheduler, ["+", "+", "+", "+", "+"], until: 5ms)
    == [:poll(2, 0ms), :poll(3, 1ms), :poll(0, 2ms), :poll(4, 3ms), :poll(1, 4ms), :wait(2, 1s)]
}

test "only the urgent polls that keep another waiting count toward the limit" {
  slaves = [SlaveConfig { ..usual, period: 100ms }, SlaveConfig { ..usual, period: 5ms }]
  scheduler = Scheduler.with_sharing(slaves, probing, Sharing { ..sharing, urgent: [1] })
  expect sent(play(scheduler, ["+", "+"], until: 120ms, reply_takes: 10ms))
    == List.filled_by(13, index => (if index is 2 | 12 { 0 } else { 1 }, index * 10ms))
}

test "an urgent slave's probe isn't urgent, and its polls are again once it's back" {
  scheduler = Scheduler.with_sharing(
    List.filled(2, SlaveConfig { ..usual, period: 100ms }),
    Probing { interval: 90ms, replies_to_recover: 1 },
    Sharing { ..sharing, urgent: [1] },
  )
  expect play(scheduler, ["+", "-+"], until: 201ms) == [
    :poll(1, 0ms),
    :dies(1, 10ms),
    :poll(0, 10ms),
    :wait(0, 100ms),
    :poll(0, 100ms),
    :probe(1, 101ms),
    :recovers(1, 102ms),
    :wait(1, 200ms),
    :poll(1, 200ms),
    :poll(0, 201ms),
  ]
}

test "an urgent slave's retries are urgent, and count toward the limit" {
  slaves = List.filled(2, SlaveConfig { ..usual, retries: 3 })
  scheduler = Scheduler.with_sharing(slaves, probing, Sharing { ..sharing, urgent: [1] })
  expect sent(play(scheduler, ["+", "-"], until: 21ms))
    == [(1, 0ms), (1, 10ms), (0, 20ms), (1, 21ms)]
}

test "urgent slaves go in the order of the bus's list, however they're named" {
  scheduler =
    Scheduler.with_sharing(List.filled(3, usual), probing, Sharing { ..sharing, urgent: [2, 1, 2] })
  expect sent(play(scheduler, ["+", "+", "+"], until: 2ms)) == [(1, 0ms), (2, 1ms), (0, 2ms)]
}

test "if all slaves are urgent or none is, the schedule is the one without settings" {
  slaves = [30ms, 4ms, 7ms].map(period => SlaveConfig { ..usual, period, retries: 2 })
  urgent: List<Size> = if each(true, false) { [0, 1, 2] } else { [] }
  scheduler = Scheduler.with_sharing(slaves, probing, Sharing { ..sharing, urgent })
  expect play(scheduler, ["+", "+-+", "-+"], until: 1s)
    == play(Scheduler(slaves, probing), ["+", "+-+", "-+"], until: 1s)
}

fn with_share(slaves: Count, probe_share: Percent) -> Scheduler {
  Scheduler.with_sharing(List.filled(slaves, usual), probing, Sharing { ..sharing, probe_share })
}

fn probes(events: [Event]) -> List<(Int, Duration)> {
  sent(events.filter(event => event is :probe(_, _)))
}

test "each probe that times out holds all of the silent slaves, and a death earns no rest" {
  expect play(with_share(3, 10), ["-", "-", "-"], until: 410ms) == [
    :poll(0, 0ms),
    :dies(0, 10ms),
    :poll(1, 10ms),
    :dies(1, 20ms),
    :poll(2, 20ms),
    :dies(2, 30ms),
    :wait(0, 110ms),
    :probe(0, 110ms),
    :wait(1, 210ms),
    :probe(1, 210ms),
    :wait(2, 310ms),
    :probe(2, 310ms),
    :wait(0, 410ms),
    :probe(0, 410ms),
  ]
}

test "a slave that answered its last probe isn't held" {
  events = play(with_share(3, 5), ["-+", "-", "-"], until: 520ms)
  expect probes(events) == [(0, 110ms), (1, 120ms), (0, 211ms), (2, 320ms), (1, 520ms)]
  expect events.has(:recovers(0, 212ms))
}

test "a rest that's earned during another is added to its end" {
  expect probes(play(with_share(3, 5), ["-+-", "-", "-"], until: 910ms))
    == [(0, 110ms), (1, 120ms), (0, 211ms), (2, 510ms), (1, 710ms), (0, 910ms)]
}

test "each rest is rounded up to a microsecond" {
  expect probes(play(with_share(2, 3), ["-", "-"], until: 777ms))
    == [(0, 110ms), (1, 443_334us), (0, 776_668us)]
}

test "a rest goes by the slave's timeout, however early or late the report is" {
  var scheduler = with_share(1, 5)
  reported = each(110ms, 111ms, 1h)
  for (started, ended) in [(0ms, 10ms), (110ms, reported)] {
    _ = scheduler.record(report(start(edit scheduler, 0, started), :timeout), ended)
  }

  expect scheduler.next_poll(reported + 189_999us)
    == :wait(Upcoming { slave: 0, due: reported + 190ms })
}

test "a held slave isn't ready, so urgent polls that pass it don't count toward the limit" {
  // Slave 1 keeps the bus busy. Slave 0's probe at 150 holds it until 350, though it's due at 260.
  slaves = [usual, SlaveConfig { ..usual, period: 5ms }]
  scheduler =
    Scheduler.with_sharing(slaves, probing, Sharing { ..sharing, urgent: [1], probe_share: 5 })
  events = play(scheduler, ["-", "+"], until: 400ms, reply_takes: 10ms)
  expect probes(events) == [(0, 150ms), (0, 370ms)]
}
