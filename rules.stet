// What the claims of a Scheduler mean, under the names that NOTES.md gives the rules.
//
// None of this runs. It mustn't share a helper with the code that it checks, or one slip would
// change both.

part of fieldbus

// ## One at a time

// Whether just the poll in this answer is outstanding. Each of the first 2^64 polls gets a new
// ticket, so a late report can't pass for a later poll's.
spec fn is_outstanding_with_new_ticket(next: Next, before: Scheduler, after: Scheduler) -> Bool {
  match next {
    :wait(_) => after.outstanding is none and after.tickets == before.tickets
    :send(poll) => {
      after.outstanding == poll
        and after.tickets == before.tickets + [poll.ticket]
        and if before.tickets.size < 1 << 64 { not before.tickets.has(poll.ticket) }
    }
  }
}

// ## Death and Recovery

// Whether the outcome has joined the slave's history, and its health has changed just if that
// completes the run that it takes. `change` has to be the new health if so, and otherwise none.
spec fn is_health_counted(before: Slave, after: Slave, outcome: Outcome, change: Health?) -> Bool {
  history = after.monitor.history
  health: Health = match before.monitor.health {
    :live => if final_run(history, :timeout) == before.config.retries { :dead } else { :live }
    :dead => {
      if final_run(history, :reply) == before.probing.replies_to_recover { :live } else { :dead }
    }
  }

  history == before.monitor.history + [outcome]
    and after.monitor.health == health
    and if health == before.monitor.health { change is none } else { change == health }
}

// ## Slow probes

// Whether the poll has its slave's timeout, and is a probe just if that slave is dead. A probe has
// to come at least the probe interval after the slave's last poll ended.
spec fn Scheduler.keeps_probes_slow(self, poll: Poll, now: Duration) -> Bool {
  slave = @slaves.get(poll.slave) else return false
  poll.timeout == slave.config.timeout
    and poll.is_probe == (slave.monitor.health is :dead)
    and if poll.is_probe { now - slave.last_ended >= slave.probing.interval }
}

// ## Rests

// Whether a probe during a rest is of a slave that answered its last poll, and no wait runs past
// the due time of such a slave or a live one.
spec fn Scheduler.holds_just_the_silent(self, next: Next, now: Duration) -> Bool {
  match next {
    :send(poll) => if poll.is_probe and now < @rest_ends {
      @slaves.get(poll.slave) is some(slave) and slave.monitor.history.last() == :reply
    }
    :wait(upcoming) => every slave in @slaves {
      if slave.monitor.health is :live or slave.monitor.history.last() == :reply {
        upcoming.due <= slave.due
      }
    }
  }
}

// When the rest ends after a report on this slave, in microseconds. Only a probe that times out
// earns one, which is added to any that's running, and is cut at the clock's end.
spec fn Scheduler.rest_end_after(self, polled: Slave, outcome: Outcome, now: Duration) -> Int {
  if polled.monitor.health is :live or outcome is :reply { return @rest_ends.micros() }
  starts = if now < @rest_ends { @rest_ends } else { now }
  min(starts.micros() + rest_earned(polled.config.timeout, @probe_share), 1 << 59)
}

// ## Fair turns

// Whether the answer is the poll whose turn it is. If no slave is ready, it has to be the earliest
// time that one will be, and the slave whose turn it is then.
spec fn Scheduler.is_fair(self, next: Next, now: Duration) -> Bool {
  match next {
    :send(poll) => @is_turn_of(poll.slave, now)
    :wait(upcoming) => {
      now < upcoming.due and @is_turn_of(upcoming.slave, upcoming.due) and every slave in @slaves {
        not @is_ready(slave, now) and not @is_ready(slave, upcoming.due - 1us)
      }
    }
  }
}

// Whether this slave is ready at `time`, its group may go, and it's the first in that group's line.
spec fn Scheduler.is_turn_of(self, chosen: Int, time: Duration) -> Bool {
  slave = @slaves.get(chosen) else return false
  @is_ready(slave, time) and @may_go(group_of(slave), time) and every index, other in @slaves {
    if @is_ready(other, time) and group_of(other) == group_of(slave) {
      if index < chosen { slave.due < other.due } else { slave.due <= other.due }
    }
  }
}

// If both groups have a ready slave, the urgent one goes until its burst reaches the limit.
spec fn Scheduler.may_go(self, group: Group, time: Duration) -> Bool {
  match group {
    :urgent => @burst < @burst_limit or not @has_ready(:other, time)
    :other => @burst >= @burst_limit or not @has_ready(:urgent, time)
  }
}

// The burst counts the urgent polls that start while another poll is ready.
spec fn Scheduler.burst_after(self, next: Next, now: Duration) -> Int {
  :send(poll) = next else return @burst
  is_urgent_poll = @slaves.get(poll.slave) is some(slave) and group_of(slave) is :urgent
  if not is_urgent_poll { 0 } else if @has_ready(:other, now) { @burst + 1 } else { @burst }
}

spec fn Scheduler.has_ready(self, group: Group, time: Duration) -> Bool {
  any slave in @slaves { @is_ready(slave, time) and group_of(slave) == group }
}

spec fn Scheduler.is_ready(self, slave: Slave, time: Duration) -> Bool {
  spec is_held =
    slave.monitor.health is :dead and slave.monitor.history.last() == :timeout and time < @rest_ends
  slave.due <= time and not is_held
}

spec fn group_of(slave: Slave) -> Group {
  if slave.is_urgent and slave.monitor.health is :live { :urgent } else { :other }
}

// README.md makes two more promises about turns, which follow from `is_fair`. They're worded
// without its helpers, so they would catch a slip in one.

// A live urgent slave that's due is never passed over twice in a row. Passing it takes a burst
// above 0, and leaves none.
pub proof fn is_never_passed_twice(scheduler: Scheduler, poll: Poll, now: Time) {
  require scheduler.is_fair(:send(poll), now)

  spec polled = scheduler.slaves[poll.slave]

  claim if polled.monitor.health is :dead or not polled.is_urgent {
    scheduler.burst_after(:send(poll), now) == 0 and every slave in scheduler.slaves {
      if slave.is_urgent and slave.monitor.health is :live and slave.due <= now {
        scheduler.burst > 0
      }
    }
  }
}

// With no urgent slave and a share of 100, only the due times and the order of the list decide.
pub proof fn even_sharing_goes_by_due_times(scheduler: Scheduler, next: Next, now: Time) {
  require scheduler.is_fair(next, now) and scheduler.latest <= now
  require scheduler.probe_share == 100 and not scheduler.slaves.any(slave => slave.is_urgent)

  spec slaves = scheduler.slaves

  claim match next {
    :send(poll) => is_due_first(slaves, poll.slave) and slaves[poll.slave].due <= now
    :wait(upcoming) => {
      is_due_first(slaves, upcoming.slave) and now < upcoming.due == slaves[upcoming.slave].due
    }
  }
}

// Whether no slave is due before this one, and none that's due with it is earlier in the list.
spec fn is_due_first(slaves: [Slave], first: Int) -> Bool {
  0 <= first < slaves.size and every index, other in slaves {
    if index < first { slaves[first].due < other.due } else { slaves[first].due <= other.due }
  }
}

// ## Requests

// Whether no slave has been put off, and none that was waiting before `now` has lost its place.
spec fn keeps_places_in_line(before: [Slave], after: [Slave], now: Duration) -> Bool {
  after.size == before.size and every index, slave in after {
    slave.due <= before[index].due and every waiting in before {
      if waiting.due < now and waiting.due < before[index].due { waiting.due < slave.due }
    }
  }
}

// ## Due times

// Whether a slave is due when it should be, after a poll with this outcome and these times.
spec fn is_next_due(
  slave: Slave,
  outcome: Outcome,
  started: Duration,
  ended: Duration,
  is_requested_again: Bool,
) -> Bool {
  period = slave.config.period
  if slave.monitor.health is :dead {
    slave.due - ended == slave.probing.interval
  } else if outcome is :timeout {
    slave.due == ended
  } else if is_requested_again and ended / period == started / period {
    // Its next period is still to come, so the request makes it due sooner.
    slave.due == ended
  } else {
    // That's the first multiple of its period that's later than the poll's start.
    slave.due % period == 0s and slave.due - period <= started < slave.due
  }
}

// ## What stays unchanged

// Whether only the clock, the outstanding poll, the tickets and the burst differ.
spec fn is_after_choosing(before: Scheduler, after: Scheduler, now: Duration) -> Bool {
  after.latest == now and identical(after, Scheduler {
    ..before,
    latest: after.latest,
    outstanding: after.outstanding,
    next_ticket: after.next_ticket,
    tickets: after.tickets,
    burst: after.burst,
  })
}

// Whether only the clock, the outstanding poll, the rest and the polled slave differ.
spec fn is_after_recording(
  before: Scheduler,
  after: Scheduler,
  polled: Int,
  now: Duration,
) -> Bool {
  after.latest == now
    and differs_only_in(before.slaves, after.slaves, polled)
    and identical(after, Scheduler {
      ..before,
      latest: after.latest,
      outstanding: after.outstanding,
      is_requested_again: after.is_requested_again,
      rest_ends: after.rest_ends,
      slaves: after.slaves,
    })
}

// Whether all that differs is when this slave is due, and whether it's wanted again.
spec fn is_after_requesting(before: Scheduler, after: Scheduler, wanted: Int) -> Bool {
  was = before.slaves.get(wanted) else return false
  differs_only_in(before.slaves, after.slaves, wanted)
    and after.slaves[wanted].last_ended == was.last_ended
    and identical(after.slaves[wanted].monitor, was.monitor)
    and identical(after, Scheduler {
      ..before,
      is_requested_again: after.is_requested_again,
      slaves: after.slaves,
    })
}

// Whether just this slave may have changed, and it has kept its settings.
spec fn differs_only_in(before: [Slave], after: [Slave], changed: Int) -> Bool {
  after.size == before.size and every index, slave in after {
    spec was = before[index]
    if index == changed {
      slave.config == was.config
        and slave.probing == was.probing
        and slave.is_urgent == was.is_urgent
    } else {
      identical(slave, was)
    }
  }
}
