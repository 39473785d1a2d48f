// Schedules a fieldbus master's polls of its slaves. The gateway keeps the clock and the bus.
//
// The claims here are headed by their rules' names in NOTES.md, and rules.stet spells them out.

pub module

part rules

// A panic would cost the gateway its scheduler.
must not panic

import ./config {
  Count, GivenTime, Interval, Percent, Probing, Sharing, SlaveConfig, Time, even_sharing,
}
import ./health { Health, Outcome, final_run }
import ./rest { end_of_rest, rest_earned }
import ./slave { Group, Slave }

// A poll for the gateway to send now.
pub data Poll {
  // The slave's position in the list that the scheduler was given.
  slave: Size,
  // Tells this poll from the slave's earlier ones.
  ticket: u64,
  // How long to wait for the reply.
  timeout: Interval,
  // Whether the slave is dead.
  is_probe: Bool,
}

// How a poll ended. Its slave and ticket are those of the Poll.
pub data Report { slave: Size, ticket: u64, outcome: Outcome }

// The poll that will come next, and when it can start. That's later than its slave is due if a rest
// holds it.
pub data Upcoming { slave: Size, due: Duration }

pub type Next =
  // Send this poll now, and then report how it ended.
  | send(Poll)
  // Nothing is ready yet, so ask again when this is.
  | wait(Upcoming)

// A mistake by the gateway. The call that it refuses changes nothing.
pub type Refusal =
  // This poll is outstanding, and has to be reported first.
  | bus_busy(Poll)
  // The report isn't for this poll, which is the outstanding one.
  | wrong_poll(Poll)
  // There's no poll to report on.
  | nothing_outstanding
  // The time is negative, or earlier than one that `next_poll` or `record` has accepted.
  | time_went_back

Refusal is Shown {
  fn text(self) -> Text {
    match self {
      :bus_busy(poll) => "poll {poll.ticket} of slave {poll.slave} hasn't been reported yet"
      :wrong_poll(poll) => "expected a report on poll {poll.ticket} of slave {poll.slave}"
      :nothing_outstanding => "no poll is outstanding"
      :time_went_back => "the time is negative, or earlier than in a previous call"
    }
  }
}

// Why a request for a reading can't be met. The request changes nothing.
//
// These aren't cases of Refusal, since a new one there would break a gateway's `match`.
pub type RequestRefusal =
  // The slave isn't on the bus.
  | no_such_slave
  // The time is negative, or earlier than one that `next_poll` or `record` has accepted.
  | time_went_back
  // The slave is dead, and a request never brings a probe forward.
  | slave_is_dead

RequestRefusal is Shown {
  fn text(self) -> Text {
    match self {
      :no_such_slave => "the slave isn't on the bus"
      :time_went_back => Refusal.time_went_back.text()
      :slave_is_dead => "the slave is dead"
    }
  }
}

// The schedule of one bus. It's unique, since a copy could start a second poll.
pub unique type Scheduler {
  internal readonly slaves: List<Slave>,
  internal readonly burst_limit: Count,
  // How many urgent polls have gone ahead of another ready poll, since the other group's last one.
  internal readonly burst: Int = 0,
  internal readonly probe_share: Percent,
  // Until this time, no dead slave whose last poll timed out is probed.
  rest_ends: Time = 0s,
  // Whether the settings leave the order to the due times alone.
  is_even: Bool,
  internal readonly outstanding: Poll? = none,
  // Whether a reading of the outstanding poll's slave has been requested since that poll started.
  is_requested_again: Bool = false,
  next_ticket: u64 = 0,
  // The ticket of every poll so far.
  tickets: ProofOnly<List<u64>> = proof_only([]),
  // The latest time that `next_poll` or `record` has accepted. While a poll is outstanding, that's
  // its start.
  internal readonly latest: Time = 0s,
}
  claim @slaves.size > 0
  claim 0 <= @burst <= @burst_limit
  claim if @outstanding is some(poll) { poll.slave < @slaves.size }
  claim if @outstanding is some(poll) { @slaves[poll.slave].due <= @latest }
  claim if @is_requested_again { @outstanding is not none }
  // With the whole bus for probes, nothing is ever held.
  claim if @probe_share == 100 { @rest_ends <= @latest }
  claim if @is_even {
    @probe_share == 100 and every slave in @slaves { not slave.is_urgent }
  }
  claim if @tickets.size < 1 << 64 {
    @next_ticket == @tickets.size and every ticket in @tickets { ticket < @next_ticket }
  }
  // **Requests.** No other call can make a later one's time count as having gone back.
  claim every method except [next_poll, record] { @latest == old @latest }

// Sets up all of the tables, with no urgent slave and no rests. Every slave starts live, and is due
// at time 0.
export fn Scheduler.new(slaves: [SlaveConfig], probing: Probing) -> Scheduler {
  require slaves.size > 0, "a bus needs at least one slave"

  claim result.is_new(slaves, probing)
  claim result.probe_share == 100 and every slave in result.slaves { not slave.is_urgent }

  Scheduler.with_sharing(slaves, probing, even_sharing)
}

// Like `new`, but also says how the slaves share the bus.
export fn Scheduler.with_sharing(
  slaves: [SlaveConfig],
  probing: Probing,
  sharing: Sharing,
) -> Scheduler {
  require slaves.size > 0, "a bus needs at least one slave"
  require sharing.urgent.all(slave => slave < slaves.size), "an urgent slave isn't on the bus"

  claim result.is_new(slaves, probing)
  claim result.burst_limit == sharing.burst_limit and result.probe_share == sharing.probe_share
  claim every index, slave in result.slaves { slave.is_urgent == sharing.urgent.has(index) }

  Scheduler {
    slaves: List.filled_by(
      slaves.size,
      index => Slave.new(slaves[index], probing, sharing.urgent.has(index)),
    ),
    burst_limit: sharing.burst_limit,
    probe_share: sharing.probe_share,
    is_even: sharing.urgent.is_empty() and sharing.probe_share == 100,
  }
}

// Whether it has these settings, and nothing has happened yet.
spec fn Scheduler.is_new(self, slaves: [SlaveConfig], probing: Probing) -> Bool {
  @outstanding is none
    and @latest == 0s
    and @tickets == []
    and @burst == 0
    and @rest_ends == 0s
    and @slaves.size == slaves.size
    and every index, slave in @slaves {
      slave.config == slaves[index]
        and slave.probing == probing
        and slave.due == 0s
        and slave.monitor.health is :live
        and slave.monitor.history == []
    }
}

// Starts a poll of the slave whose turn it is, or else says when one will be ready.
export fn Scheduler.next_poll(edit self, now: GivenTime) -> Next fails Refusal {
  // **No heap.**
  claim never allocates
  claim never frees

  // **One at a time.**
  claim match old @outstanding {
    some(poll) => fails :bus_busy(held) and held == poll
    none => if now < old @latest { fails :time_went_back } else { succeeds }
  }

  claim if succeeds { is_outstanding_with_new_ticket(result, old self, self) }

  // **Slow probes.**
  claim if succeeds and result is :send(poll) { @keeps_probes_slow(poll, now) }

  // **Rests.**
  claim if succeeds { @holds_just_the_silent(result, now) }

  // **Fair turns.**
  claim if succeeds { (old self).is_fair(result, now) }
  claim if succeeds { @burst == (old self).burst_after(result, now) }

  // **Requests.** Those that came before a poll started earn no second one.
  claim if succeeds and result is :send(_) { not @is_requested_again }

  // Nothing else changes, except that the time is accepted.
  claim if fails { identical(self, old self) } else { is_after_choosing(old self, self, now) }

  if @outstanding is some(poll) { fail :bus_busy(poll) }
  if now < @latest { fail :time_went_back }
  @latest = now

  index = @next_slave(now)
  chosen = @slaves[index]
  ready_at = chosen.ready_at(@rest_ends)
  if now < ready_at { return :wait(Upcoming { slave: index, due: ready_at }) }

  if chosen.group() is :other { @burst = 0 } else if @is_other_ready(now) { @burst += 1 }

  is_probe = chosen.monitor.health is :dead
  poll = Poll { slave: index, ticket: @next_ticket, timeout: chosen.config.timeout, is_probe }
  @outstanding = poll
  @next_ticket = @next_ticket +% 1  // No report is 2^64 polls late, so a ticket can be used again.
  @tickets = proof_only(@tickets + [poll.ticket])
  :send(poll)
}

// Of the slaves that can start soonest, this prefers the group whose turn it is, and then the slave
// that has been due longest.
fn Scheduler.next_slave(self, now: Time) -> Size {
  // This gives the same answer in half the time.
  if @is_even { return @slaves.find_min_by(slave => slave.due) else never }

  turn: Group = if @burst < @burst_limit { :urgent } else { :other }
  @slaves.find_min_by(slave => {
    starts = max(slave.ready_at(@rest_ends), now)
    (starts, slave.group() != turn, slave.due)
  }) else never
}

// Whether a slave of the other group is ready.
fn Scheduler.is_other_ready(self, now: Time) -> Bool {
  @slaves.any(slave => slave.group() is :other and slave.ready_at(@rest_ends) <= now)
}

// Ends the outstanding poll. If that kills the slave or brings it back, returns its new health.
export fn Scheduler.record(edit self, report: Report, now: GivenTime) -> Health? fails Refusal {
  // No call moves the clock while a poll is outstanding.
  spec poll_started = old @latest
  spec slave = report.slave
  spec before = (old @slaves)[slave]

  // **No heap.**
  claim never allocates
  claim never frees

  // **One at a time.**
  claim match old @outstanding {
    none => fails :nothing_outstanding
    some(poll) if report.slave != poll.slave or report.ticket != poll.ticket => {
      fails :wrong_poll(expected) and expected == poll
    }
    some(_) => if now < poll_started { fails :time_went_back } else { succeeds }
  }

  claim if succeeds { @outstanding is none }

  // **Death** and **Recovery.**
  claim if succeeds {
    is_health_counted(before, @slaves[slave], report.outcome, result)
  }

  // **Slow probes.** The interval runs from now.
  claim if succeeds { @slaves[slave].last_ended == now }

  // **Rests.**
  claim if succeeds {
    @rest_ends.micros() == (old self).rest_end_after(before, report.outcome, now)
  }

  // **Due times.**
  claim if succeeds {
    is_next_due(@slaves[slave], report.outcome, poll_started, now, old @is_requested_again)
  }

  // **Requests.** One that came too late for this poll isn't lost.
  claim if succeeds and old @is_requested_again and @slaves[slave].monitor.health is :live {
    @slaves[slave].due <= now
  }

  // Nothing else changes, except that the time is accepted.
  claim if fails { identical(self, old self) }
  claim if succeeds { is_after_recording(old self, self, slave, now) }

  poll = @outstanding else fail :nothing_outstanding
  if report.slave != poll.slave or report.ticket != poll.ticket { fail :wrong_poll(poll) }
  if now < @latest { fail :time_went_back }

  started = @latest
  edit polled = @slaves[poll.slave]
  health_before = polled.monitor.health
  polled.record(report.outcome, started, ended: now)
  if @is_requested_again { polled.bring_forward(now) }
  if health_before is :dead and report.outcome is :timeout {
    @rest_ends = end_of_rest(max(@rest_ends, now), polled.config.timeout, @probe_share)
  }

  @outstanding = none
  @is_requested_again = false
  @latest = now
  if polled.monitor.health == health_before { none } else { polled.monitor.health }
}

// Asks for a fresh reading of a live slave, which becomes due at `now` unless it was due earlier.
// If its own poll is outstanding, it's due again when that's reported.
export fn Scheduler.request_reading(edit self, slave: Int, now: GivenTime) fails RequestRefusal {
  spec before = (old @slaves)[slave]
  spec is_being_polled = old @outstanding is some(poll) and poll.slave == slave

  // **No heap.**
  claim never allocates
  claim never frees

  // **Requests.** Beside the gateway's mistakes, it refuses just the dead slaves.
  claim if not (0 <= slave < (old @slaves).size) {
    fails :no_such_slave
  } else if now < old @latest {
    fails :time_went_back
  } else if before.monitor.health is :dead {
    fails :slave_is_dead
  } else {
    succeeds
  }

  // From the request's time on, the slave only has to wait its turn, however long the rests that
  // are earned meanwhile.
  claim if succeeds { @slaves[slave].due == min(before.due, now) }
  claim if succeeds {
    every rest_ends: Time { @slaves[slave].ready_at(rest_ends) <= now }
  }

  claim if succeeds {
    @is_requested_again == (old @is_requested_again or is_being_polled)
  }

  claim keeps_places_in_line(old @slaves, @slaves, now)

  // Nothing else changes.
  claim if fails { identical(self, old self) } else { is_after_requesting(old self, self, slave) }

  edit wanted = @slaves.get(slave) else fail :no_such_slave
  if now < @latest { fail :time_went_back }
  if wanted.monitor.health is :dead { fail :slave_is_dead }

  if @outstanding is some(poll) and poll.slave == slave {
    @is_requested_again = true
  } else {
    wanted.bring_forward(now)
  }
}

// Returns a slave's health, or none if there's no such slave.
export fn Scheduler.health(self, slave: Int) -> Health? {
  claim if 0 <= slave < @slaves.size {
    result == @slaves[slave].monitor.health
  } else {
    result is none
  }

  @slaves.get(slave)?.monitor.health
}
