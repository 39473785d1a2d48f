// What the loop's claims and invariants mean, under the names that NOTES.md gives the rules. Each
// is about the calls that the loop has made so far. None of this runs.

part of fieldbus_loop

// ## One at a time

// Whether each poll has had its own report.
spec fn is_every_poll_reported() -> Bool {
  every Bus.exchange(poll) returned answer {
    answer is :reported(report) and report.slave == poll.slave and report.ticket == poll.ticket
  }
}

// ## Death and Recovery

// Whether the poll has its slave's timeout, and is a probe just if the bus's answers make it dead.
spec fn suits_reported_health(poll: Poll, slaves: [SlaveConfig], probing: Probing) -> Bool {
  slaves.get(poll.slave) is some(config)
    and poll.timeout == config.timeout
    and poll.is_probe == (reported_health(poll.slave, config, probing) is :dead)
}

// Whether the bus's answers give the slave this health, the latest report changed it to that, and
// the bus hasn't been told since.
spec fn is_news(slave: Size, health: Health, slaves: [SlaveConfig], probing: Probing) -> Bool {
  slaves.get(slave) is some(config)
    and health == reported_health(slave, config, probing)
    and last Scheduler.record(_, report, _) returned change
    and change == health
    and slave == report.slave
    and after Bus.health_changed returned _ { Scheduler.record called }
}

spec fn is_every_change_told() -> Bool {
  after Scheduler.record returned some(_) { Bus.health_changed called }
}

// A slave's health, going only by the bus's answers so far.
spec fn reported_health(slave: Int, config: SlaveConfig, probing: Probing) -> Health {
  health_after(outcomes_of(slave, Bus.exchange.calls), config.retries, probing.replies_to_recover)
}

// How each of a slave's polls ended, in order.
spec fn outcomes_of(slave: Int, exchanges: [CallOf<Bus.exchange>]) -> [Outcome] {
  latest = exchanges.last() else return []
  earlier = outcomes_of(slave, exchanges[..exchanges.size - 1])
  if latest.args.poll.slave == slave and latest.result is some(:reported(report)) {
    earlier + [report.outcome]
  } else {
    earlier
  }
}

// ## Slow probes

// Whether the clock has been seen to advance by the probe interval since each of the slave's polls
// ended.
spec fn has_gone_unpolled(slave: Size, probing: Probing) -> Bool {
  last Clock.monotonic returned latest
    and after Bus.exchange(earlier) returned _ {
      earlier.slave != slave
        or any Clock.monotonic returned ended { latest - ended >= probing.interval }
    }
}

// Whether the scheduler's time for the end of each slave's last poll was read after all its polls.
spec fn has_every_end(scheduler: Scheduler, start: MonotonicTime) -> Bool {
  after Bus.exchange(earlier) returned _ {
    earlier.slave < scheduler.slaves.size
      and any Clock.monotonic returned ended {
        ended - start == scheduler.slaves[earlier.slave].last_ended
      }
  }
}

// ## Rests and Fair turns

// Whether `now` is the time from the clock's first answer to its latest, with no wait since then.
spec fn is_current(now: Duration) -> Bool {
  Clock.monotonic.calls.first()?.result is some(start)
    and last Clock.monotonic returned latest
    and now == latest - start
    and after Bus.exchange returned _ { Clock.monotonic called }
    and after Bus.health_changed returned _ { Clock.monotonic called }
    and after Timer.sleep returned _ { Clock.monotonic called }
}

// Whether each poll that the scheduler chose has been recorded, and each wait has had a sleep.
spec fn is_every_answer_followed() -> Bool {
  is_between_polls() and after Scheduler.next_poll returned :wait(_) { Timer.sleep called }
}

spec fn is_between_polls() -> Bool {
  after Scheduler.next_poll returned :send(_) { Scheduler.record returned _ }
}

// Whether the scheduler's latest answer was this poll, and the bus hasn't had one since.
spec fn is_chosen_and_unsent(poll: Poll) -> Bool {
  last Scheduler.next_poll returned :send(chosen)
    and chosen == poll
    and after Bus.exchange returned _ { Scheduler.next_poll called }
}

// Whether the bus's latest answer was this report, and the scheduler hasn't had one since.
spec fn is_unrecorded(report: Report) -> Bool {
  last Bus.exchange returned :reported(given)
    and given == report
    and after Scheduler.record returned _ { Bus.exchange called }
}

// Whether the scheduler's latest answer was to wait for this long, and it hasn't slept since.
spec fn is_the_wait(length: Duration) -> Bool {
  last Scheduler.next_poll(_, now) returned :wait(upcoming)
    and length == upcoming.due - now
    and after Timer.sleep returned _ { Scheduler.next_poll called }
}

// ## Panics

// Whether the clock has been seen to go back, or to run for 18,000 years.
spec fn has_clock_failed() -> Bool {
  last Clock.monotonic returned latest
    and any Clock.monotonic returned earlier {
      latest < earlier or latest - earlier > (1 << 59) * 1us
    }
}
