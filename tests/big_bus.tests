// README.md's bus of 40 slaves, on a gateway that asks again as soon as a poll or a wait ends.

import ../config { Probing, Sharing, SlaveConfig }
import ../fieldbus { Poll, Report, Scheduler }
import ../health { Outcome }

const reply_takes = 8ms
const urgent = SlaveConfig { period: 100ms, timeout: 200ms, retries: 3 }
const sharing = Sharing { urgent: [0, 1, 2, 3], burst_limit: 4, probe_share: 10 }

data Logged { poll: Poll, started: Duration, outcome: Outcome }

// The cable runs to slaves 10 to 39.
type Gateway { scheduler: Scheduler, cut_at: Duration, now: Duration = 0s, log: List<Logged> = [] }

fn Gateway.new(cut_at: Duration) -> Gateway {
  slaves = List.filled(4, urgent) + List.filled(36, SlaveConfig { ..urgent, period: 1s })
  probing = Probing { interval: 5s, replies_to_recover: 2 }
  Gateway { scheduler: Scheduler.with_sharing(slaves, probing, sharing), cut_at }
}

// Makes each poll that starts before `until`.
fn Gateway.play(edit self, until: Duration) {
  while @now < until {
    match @scheduler.next_poll(@now) {
      :wait(next) => @now = min(next.due, until)
      :send(poll) => @finish(poll)
    }
  }
}

fn Gateway.finish(edit self, poll: Poll) {
  outcome: Outcome = if poll.slave >= 10 and @now >= @cut_at { :timeout } else { :reply }
  @log.push(Logged { poll, started: @now, outcome })
  @now += if outcome is :reply { reply_takes } else { poll.timeout }
  _ = @scheduler.record(Report { slave: poll.slave, ticket: poll.ticket, outcome }, @now)
}

// When each of a slave's polls started, from this time on.
fn Gateway.starts(self, slave: Int, from: Duration) -> List<Duration> {
  @log.filter(each => each.poll.slave == slave and each.started >= from).map(each => each.started)
}

test "a request for a slave behind the cut is refused, whether its probe is due or not" {
  var gateway = Gateway(cut_at: 10s)
  gateway.play(112s)
  expect gateway.scheduler.request_reading(20, 112s) fails :slave_is_dead

  // A rest is running.
  gateway.play(117s)
  expect gateway.scheduler.request_reading(20, 117s) fails :slave_is_dead

  gateway.play(117_192ms)
  :send(probe) = gateway.scheduler.next_poll(gateway.now) else panic("the rest is over")
  expect probe.slave == 23 and probe.is_probe
  expect gateway.scheduler.request_reading(20, 117_300ms) fails :slave_is_dead
  gateway.finish(probe)

  gateway.play(3m)
  expect gateway.starts(20, from: 100s) == [111_192ms, 171_192ms]
}
