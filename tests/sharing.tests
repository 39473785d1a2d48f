// Worked examples of how a scheduler shares the bus, on a gateway that asks again as soon as a poll
// or a wait ends.

import ../config { Probing, Sharing, SlaveConfig }
import ../fieldbus { Report, Scheduler }
import ../health { Outcome }

const usual = SlaveConfig { period: 1s, timeout: 10ms, retries: 1 }
const probing = Probing { interval: 100ms, replies_to_recover: 2 }
const sharing = Sharing { urgent: [], burst_limit: 2 }

// Each has a slave and a time. A wait's time is the one that it's for.
type Event =
  | poll(Int, Duration)
  | probe(Int, Duration)
  | wait(Int, Duration)
  | dies(Int, Duration)
  | recovers(Int, Duration)

// Returns what happens up to `until`. Each slave has a script, where + is a reply and - is a
// timeout, and whose last outcome repeats.
fn play(
  take scheduler: Scheduler,
  scripts: [Str],
  until: Duration,
  reply_takes: Duration = 1ms,
) -> List<Event> {
  var events = List<Event>(), now = 0s, polls = List.filled(scripts.size, 0)
  while now <= until {
    match scheduler.next_poll(now) {
      :wait(next) => {
        events.push(:wait(next.slave, next.due))
        now = next.due
      }
      :send(poll) => {
        slave = poll.slave
        events.push(if poll.is_probe { :probe(slave, now) } else { :poll(slave, now) })
        symbol = scripts[slave][min(polls[slave], scripts[slave].size - 1)]
        outcome: Outcome = if symbol == '+' { :reply } else { :timeout }
        polls[slave] += 1
        now += if outcome is :reply { reply_takes } else { poll.timeout }
        if scheduler.record(Report { slave, ticket: poll.ticket, outcome }, now) is some(health) {
          events.push(if health is :dead { :dies(slave, now) } else { :recovers(slave, now) })
        }
      }
    }
  }

  events
}

// The slave and the time of each poll or probe.
fn sent(events: [Event]) -> List<(Int, Duration)> {
  events.filter_map(event => match event {
    :poll(slave, at) | :probe(slave, at) => (slave, at)
    else => none
  })
}

test "urgent slaves go first, up to the burst limit" {
  scheduler =
    Scheduler.with_sharing(List.filled(5, usual), probing, Sharing { ..sharing, urgent: [2, 3, 4] })
  expect play(scheduler, ["+", "+", "+", "+", "+"], until: 5ms)
    == [:poll(2, 0ms), :poll(3, 1ms), :poll(0, 2ms), :poll(4, 3ms), :poll(1, 4ms), :wait(2, 1s)]
}

test "only the urgent polls that keep another waiting count toward the limit" {
  slaves = [SlaveConfig { ..usual, period: 100ms }, SlaveConfig { ..usual, period: 5ms }]
  scheduler = Scheduler.with_sharing(slaves, probing, Sharing { ..sharing, urgent: [1] })
  expect sent(play(scheduler, ["+", "+"], until: 120ms, reply_takes: 10ms))
    == List.filled_by(13, index => (if index is 2 | 12 { 0 } else { 1 }, index * 10ms))
}

test "an urgent slave's probe isn't urgent, and its polls are again once it's back" {
  scheduler = Scheduler.with_sharing(
    List.filled(2, SlaveConfig { ..usual, period: 100ms }),
    Probing { interval: 90ms, replies_to_recover: 1 },
    Sharing { ..sharing, urgent: [1] },
  )
  expect play(scheduler, ["+", "-+"], until: 201ms) == [
    :poll(1, 0ms),
    :dies(1, 10ms),
    :poll(0, 10ms),
    :wait(0, 100ms),
    :poll(0, 100ms),
    :probe(1, 101ms),
    :recovers(1, 102ms),
    :wait(1, 200ms),
    :poll(1, 200ms),
    :poll(0, 201ms),
  ]
}

test "an urgent slave's retries are urgent, and count toward the limit" {
  slaves = List.filled(2, SlaveConfig { ..usual, retries: 3 })
  scheduler = Scheduler.with_sharing(slaves, probing, Sharing { ..sharing, urgent: [1] })
  expect sent(play(scheduler, ["+", "-"], until: 21ms))
    == [(1, 0ms), (1, 10ms), (0, 20ms), (1, 21ms)]
}

test "urgent slaves go in the order of the bus's list, however they're named" {
  scheduler =
    Scheduler.with_sharing(List.filled(3, usual), probing, Sharing { ..sharing, urgent: [2, 1, 2] })
  expect sent(play(scheduler, ["+", "+", "+"], until: 2ms)) == [(1, 0ms), (2, 1ms), (0, 2ms)]
}

test "if all slaves are urgent or none is, the schedule is the one without settings" {
  slaves = [30ms, 4ms, 7ms].map(period => SlaveConfig { ..usual, period, retries: 2 })
  urgent: List<Size> = if each(true, false) { [0, 1, 2] } else { [] }
  scheduler = Scheduler.with_sharing(slaves, probing, Sharing { ..sharing, urgent })
  expect play(scheduler, ["+", "+-+", "-+"], until: 1s)
    == play(Scheduler(slaves, probing), ["+", "+-+", "-+"], until: 1s)
}
