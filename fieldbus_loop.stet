// The whole polling loop in one call, for simple gateways.
//
// This is built as a crate of its own, so fieldbus.stet mustn't import it. In a crate that has an
// async function, the Rust binding may allocate on any call, even one that's proved not to.

pub module

part pause

must only panic explicitly

import ./config { Probing, Sharing, SlaveConfig, Time, even_sharing }
import ./health { Health, Outcome, health_after }
import ./fieldbus { Poll, Report, Scheduler }

// The gateway's side of `run`.
pub port Bus {
  // Sends the poll, waits up to its timeout for the reply, and reports how it ended. To end the
  // loop, return `stop` instead.
  //
  // The gateway has to keep to the timeout itself, since only it knows when the line is quiet
  // again.
  exchange(poll: Poll) within forever -> reported(Report) | stop
    guarded claim if result is :reported(report) {
      report.slave == poll.slave and report.ticket == poll.ticket
    }

  // Says that a slave has just died or come back.
  health_changed(slave: Size, health: Health)
}

claim never uses Bus except [run_with_sharing]
claim never uses Timer except [run_with_sharing]

// Why `run` ended without being asked to stop.
pub type Halt =
  // The bus didn't answer this poll with a report on it, so it may still be on the wire.
  | bad_report(Poll)
  // The call was canceled, or ran out of time.
  | interrupted

Halt is Shown {
  fn text(self) -> Text {
    match self {
      :bad_report(poll) => "the bus's answer wasn't for poll {poll.ticket} of slave {poll.slave}"
      :interrupted => "polling was interrupted"
    }
  }
}

// Polls the slaves until the bus says to stop, sleeping until each poll is due. After 100 ms
// without a sleep of 1 ms or more it pauses for 1 ms, so that it can be dropped even if the bus is
// never idle.
export fn run(slaves: [SlaveConfig], probing: Probing) waits fails Halt uses Bus, Clock, Timer {
  require slaves.size > 0, "a bus needs at least one slave"

  // It's one call of `run_with_sharing`, with no urgent slave and no rests, and ends as that does.
  claim before run_with_sharing(its_slaves, its_probing, sharing) {
    run_with_sharing never called
      and its_slaves == slaves
      and its_probing == probing
      and sharing.urgent.is_empty()
      and sharing.probe_share == 100
  }

  claim if succeeds { run_with_sharing returned _ }
  claim if fails halt {
    any run_with_sharing failed its_halt { its_halt == halt }
  }

  claim never uses tasks
  claim never panics except [give_up_on_clock]
  claim before give_up_on_clock() { has_clock_failed() }

  run_with_sharing(slaves, probing, even_sharing)
}

// Like `run`, but also says how the slaves share the bus. It sleeps until each poll is ready.
export fn run_with_sharing(slaves: [SlaveConfig], probing: Probing, sharing: Sharing) waits
    fails Halt uses Bus, Clock, Timer {
  require slaves.size > 0, "a bus needs at least one slave"
  require sharing.urgent.all(slave => slave < slaves.size), "an urgent slave isn't on the bus"

  // **One at a time.** No poll is sent until every earlier one has had its own report.
  claim before Bus.exchange(_) {
    every Bus.exchange(earlier) returned answer {
      answer is :reported(report)
        and report.slave == earlier.slave
        and report.ticket == earlier.ticket
    }
  }

  // That only looks at polls that have ended, so another task mustn't be able to have one open.
  claim never uses tasks

  // **Death** and **recovery**, by what the bus has reported and what the caller asked for.
  claim before Bus.exchange(poll) {
    poll.slave < slaves.size
      and poll.timeout == slaves[poll.slave].timeout
      and poll.is_probe == (reported_health(poll.slave, slaves[poll.slave], probing) is :dead)
  }

  claim before Bus.health_changed(slave, health) {
    slave < slaves.size and health == reported_health(slave, slaves[slave], probing)
  }

  // **Slow probes.** Since each of the slave's earlier polls ended, the clock has been seen to
  // advance by the probe interval.
  claim before Bus.exchange(poll) {
    if poll.is_probe {
      last Clock.monotonic returned latest
        and after Bus.exchange(earlier) returned _ {
          earlier.slave != poll.slave
            or any Clock.monotonic returned ended { latest - ended >= probing.interval }
        }
    }
  }

  // There's one scheduler, and it has the caller's settings.
  claim before Scheduler.with_sharing(its_slaves, its_probing, its_sharing) {
    Scheduler.with_sharing never called
      and its_slaves == slaves
      and its_probing == probing
      and its_sharing == sharing
  }

  // It requests no readings, so a slave is only due by its settings and the reports.
  claim never uses Scheduler.request_reading

  // The bus gets each poll that the scheduler chose, once.
  claim before Bus.exchange(poll) {
    last Scheduler.next_poll returned :send(chosen)
      and chosen == poll
      and after Bus.exchange returned _ { Scheduler.next_poll called }
  }

  // The scheduler gets each of the bus's reports, once, before it chooses again.
  claim before Scheduler.record(_, report, _) {
    last Bus.exchange returned :reported(given)
      and given == report
      and after Scheduler.record returned _ { Bus.exchange called }
  }

  claim before Scheduler.next_poll(_, _) {
    after Scheduler.next_poll returned :send(_) { Scheduler.record returned _ }
  }

  // The scheduler gets the clock's times, read after the latest sleep or call of the bus.
  claim before Scheduler.next_poll(_, now) { is_current(now) }
  claim before Scheduler.record(_, _, now) { is_current(now) }

  // **Fair turns.** When nothing is ready it sleeps, and it never sleeps during a poll.
  claim before Scheduler.next_poll(_, _) {
    after Scheduler.next_poll returned :wait(_) { Timer.sleep called }
  }

  claim before Timer.sleep(_) {
    after Scheduler.next_poll returned :send(_) { Scheduler.record returned _ }
  }

  // **Can be stopped.** It pauses when it has to, and that's its only sleep beside the scheduler's
  // waits.
  claim before Scheduler.next_poll(_, now) { has_slept_lately(now) }
  claim before Timer.sleep(length) { length > 0s and (is_the_wait(length) or is_a_pause(length)) }
  claim never uses Timer except [Timer.sleep]

  // Once a sleep or a pause is interrupted, no more polls are chosen.
  claim before Scheduler.next_poll(_, _) {
    every Timer.sleep returned answer { answer is :woke }
  }

  // The bus is told of each death and recovery, once, before the next poll is chosen.
  claim before Bus.health_changed(slave, health) {
    last Scheduler.record(_, report, _) returned change
      and change == health
      and slave == report.slave
      and after Bus.health_changed returned _ { Scheduler.record called }
  }

  claim before Scheduler.next_poll(_, _) {
    after Scheduler.record returned some(_) { Bus.health_changed called }
  }

  // A refusal is a panic here, and only a clock that goes back can cause one.
  claim every Scheduler.next_poll failed refusal { refusal is :time_went_back }
  claim every Scheduler.record failed refusal { refusal is :time_went_back }

  // It only panics if the clock has gone back, or has run for 18,000 years.
  claim never panics except [give_up_on_clock]
  claim before give_up_on_clock() { has_clock_failed() }

  // Short of a panic, it only ends when it's told to stop, gets a bad answer or is interrupted.
  claim if succeeds { last Bus.exchange returned :stop }
  claim if fails :bad_report(poll) { last Bus.exchange(poll) returned :malformed }
  claim if fails :interrupted {
    last Bus.exchange returned (:timed_out | :canceled)
      or (last Timer.sleep returned answer and answer is not :woke)
  }

  var scheduler = Scheduler.with_sharing(slaves, probing, sharing)
  var stretch = Stretch {}
  start = Clock.monotonic()
  loop {
    // For **Death** and **Recovery**: the scheduler has had just the outcomes that the bus gave.
    invariant scheduler.slaves.size == slaves.size
    invariant every index, slave in scheduler.slaves {
      slave.config == slaves[index]
        and slave.probing == probing
        and slave.monitor.history == outcomes_of(index, Bus.exchange.calls)
    }

    // For **Slow probes**: the time that it has for the end of a slave's poll was read after it.
    invariant after Bus.exchange(earlier) returned _ {
      earlier.slave < slaves.size
        and any Clock.monotonic returned ended {
          ended - start == scheduler.slaves[earlier.slave].last_ended
        }
    }

    // For the claims on panics: its time is the clock's, so it only refuses a clock that goes back.
    invariant any Clock.monotonic returned time { time - start == scheduler.latest }

    // For **Can be stopped**: no pause comes late, and none comes early.
    invariant stretch.covers_every_choice()
    invariant stretch.covers_no_long_sleep(start, scheduler.latest)

    now = time_since(start)
    if stretch.needs_pause(now) {
      stretch.sleep(pause)
      continue
    }

    next = scheduler.next_poll(now) catch _ { give_up_on_clock() }
    match next {
      :wait(upcoming) => stretch.sleep(upcoming.due - now)
      :send(poll) => {
        report = exchange(poll) else return
        change = scheduler.record(report, time_since(start)) catch _ { give_up_on_clock() }
        if change is some(health) { Bus.health_changed(poll.slave, health) }
      }
    }
  }
}

// A slave's health, going only by the bus's answers so far.
spec fn reported_health(slave: Int, config: SlaveConfig, probing: Probing) -> Health {
  health_after(outcomes_of(slave, Bus.exchange.calls), config.retries, probing.replies_to_recover)
}

// How each of a slave's polls ended, in order.
spec fn outcomes_of(slave: Int, exchanges: [CallOf<Bus.exchange>]) -> [Outcome] {
  latest = exchanges.last() else return []
  earlier = outcomes_of(slave, exchanges[..exchanges.size - 1])
  if latest.args.poll.slave == slave and latest.result is some(:reported(report)) {
    earlier + [report.outcome]
  } else {
    earlier
  }
}

// Whether `now` is the time from the clock's first answer to its latest, with no wait since then.
spec fn is_current(now: Duration) -> Bool {
  Clock.monotonic.calls.first()?.result is some(start)
    and last Clock.monotonic returned latest
    and now == latest - start
    and after Bus.exchange returned _ { Clock.monotonic called }
    and after Bus.health_changed returned _ { Clock.monotonic called }
    and after Timer.sleep returned _ { Clock.monotonic called }
}

// Whether the scheduler's latest answer was to wait for this long, and it hasn't slept since.
spec fn is_the_wait(length: Duration) -> Bool {
  last Scheduler.next_poll(_, now) returned :wait(upcoming)
    and length == upcoming.due - now
    and after Timer.sleep returned _ { Scheduler.next_poll called }
}

// Whether the clock has been seen to go back, or to run for 18,000 years.
spec fn has_clock_failed() -> Bool {
  last Clock.monotonic returned latest
    and any Clock.monotonic returned earlier {
      latest < earlier or latest - earlier > (1 << 59) * 1us
    }
}

// Returns none if the bus says to stop.
fn exchange(poll: Poll) -> Report? fails Halt {
  match Bus.exchange(poll) {
    :reported(report) => report
    :stop => none
    :malformed => fail :bad_report(poll)
    :timed_out | :canceled => fail :interrupted
  }
}

fn time_since(start: MonotonicTime) -> Time {
  Time.of(Clock.monotonic() - start) else give_up_on_clock()
}

fn give_up_on_clock() -> never { panic("the monotonic clock went back") }
