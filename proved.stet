// Proves README.md's limit on how long an urgent slave goes unread. That's a rule about many calls,
// so it's claimed of a gateway that makes them. Neither crate has this code.

part proofs/line

import ./config { Count, GivenTime, Interval, Probing, Sharing, SlaveConfig, Time }
import ./fieldbus { Report, Scheduler }
import ./health { Outcome }
import ./slave { Slave }

// The longest that a poll takes, from its start to its report, in each group.
pub data SlowestPolls { urgent: Interval, other: Interval }

// README.md's limit, in microseconds.
spec fn unread_limit(
  period: Interval,
  urgent_slaves: Int,
  burst_limit: Count,
  slowest: SlowestPolls,
) -> Int {
  period.micros()
    + (urgent_slaves + 1) * slowest.urgent.micros()
    + urgent_slaves.ceil_div(burst_limit) * slowest.other.micros()
}

// These are its figures for README.md's bus, without and with timeouts of urgent slaves.
claim unread_limit(100ms, 4, 4, SlowestPolls { urgent: 8ms, other: 200ms }) == 340_000
claim unread_limit(100ms, 4, 4, SlowestPolls { urgent: 200ms, other: 200ms }) == 1_300_000

spec fn unread_limit_for(scheduler: Scheduler, watched: Size, slowest: SlowestPolls) -> Int {
  slave = scheduler.slaves.get(watched) else return 0
  unread_limit(slave.config.period, urgent_count(scheduler.slaves), scheduler.burst_limit, slowest)
}

spec fn urgent_count(slaves: [Slave]) -> Int { slaves.count(slave => slave.is_urgent) }

pub data Request { slave: Int, at: GivenTime }

// All that can happen around one call of `next_poll`.
pub data Turn {
  // How late the gateway is in making the call, after the previous poll or wait has ended.
  lateness: Time,
  before_poll: List<Request>,
  during_poll: List<Request>,
  outcome: Outcome,
  // How long the poll takes, or the slowest of its group if that's quicker.
  length: Time,
}

// The poll or the wait of one turn.
data Step { polled: Size?, started: Time, ended: Time }

// A gateway of any bus, which watches one of the urgent slaves.
pub type Gateway {
  scheduler: Scheduler,
  slowest: SlowestPolls,
  watched: Size,
  now: Time = 0s,
  // When the watched slave's latest poll started, unless that timed out or left it dead.
  read_at: Time? = 0s,
  // How late the gateway has been since then, in all.
  lateness: Time = 0s,
}
  claim @watched < @scheduler.slaves.size and @scheduler.slaves[@watched].is_urgent
  claim @scheduler.outstanding is none and @scheduler.latest <= @now
  claim if @read_at is some(read_at) {
    spec watch = Watch { slave: @watched, slowest: @slowest, read_at, lateness: @lateness }
    watch.is_on_time(@scheduler, @now)
  }

pub fn Gateway.new(
  slaves: [SlaveConfig],
  probing: Probing,
  sharing: Sharing,
  slowest: SlowestPolls,
  watched: Size,
) -> Gateway {
  require watched < slaves.size and sharing.urgent.has(watched)

  scheduler = Scheduler.with_sharing(slaves, probing, sharing)

  // Time 0 counts as a reading, so the argument starts from its point 1.
  proof starts_on_time(scheduler, Watch { slave: watched, slowest, read_at: 0s, lateness: 0s }, 0s)
  Gateway { scheduler, slowest, watched }
}

// Asks for the next poll, and then waits or makes it. Returns the time from the old `read_at` to
// the end of the turn, less the gateway's own lateness.
pub fn Gateway.take_turn(edit self, turn: Turn) -> Duration? {
  spec allowed = unread_limit_for(old @scheduler, old @watched, old @slowest)

  // **Fresh readings.**
  claim succeeds and match result {
    some(unread) => unread.micros() <= allowed
    none => old @read_at is none
  }

  claim unread_limit_for(@scheduler, @watched, @slowest) == allowed

  spec before = @scheduler
  lateness = Time(@lateness + turn.lateness)
  step = call_scheduler(edit @scheduler, turn, Time(@now + turn.lateness), @slowest)

  if @read_at is some(read_at) {
    spec watch = Watch { slave: @watched, slowest: @slowest, read_at, lateness }
    proof stays_on_time(before, @scheduler, step, watch)
  }

  unread = @read_at.map(read_at => step.ended - lateness - read_at)
  if step.polled == @watched {
    is_read = turn.outcome is :reply and @scheduler.health(@watched) == :live
    if is_read {
      spec watch = Watch { slave: @watched, slowest: @slowest, read_at: step.started, lateness: 0s }
      proof starts_on_time(@scheduler, watch, step.ended)
    }

    (@now, @read_at, @lateness) = (step.ended, if is_read { step.started } else { none }, 0s)
  } else {
    (@now, @lateness) = (step.ended, lateness)
  }

  unread
}

fn call_scheduler(edit scheduler: Scheduler, turn: Turn, now: Time, slowest: SlowestPolls) -> Step {
  proved require scheduler.outstanding is none and scheduler.latest <= now

  claim succeeds and scheduler.outstanding is none and scheduler.latest <= result.ended
  claim succeeds and result.started == now and is_step(old scheduler, scheduler, result, slowest)
  claim if succeeds
      and result.polled is some(polled)
      and scheduler.slaves[polled].monitor.health is :live {
    turn.outcome is :timeout
      or scheduler.slaves[polled].due <= now + scheduler.slaves[polled].config.period
  }

  make_requests(edit scheduler, turn.before_poll)
  match scheduler.next_poll(now) {
    :wait(next) => Step { polled: none, started: now, ended: Time(next.due) }
    :send(poll) => {
      at_most = match scheduler.slaves[poll.slave].group() {
        :urgent => slowest.urgent
        :other => slowest.other
      }

      ended = Time(now + min(turn.length, at_most))
      make_requests(edit scheduler, turn.during_poll)
      report = Report { slave: poll.slave, ticket: poll.ticket, outcome: turn.outcome }
      _ = scheduler.record(report, ended)
      Step { polled: poll.slave, started: now, ended }
    }
  }
}

fn make_requests(edit scheduler: Scheduler, requests: [Request]) {
  claim is_after_requests(old scheduler, scheduler)

  for request in requests {
    scheduler.request_reading(request.slave, request.at) catch _ {}
  }
}
