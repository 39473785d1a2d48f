// The whole polling loop in one call, for simple gateways.
//
// This is built as a crate of its own, so fieldbus.stet mustn't import it. In a crate that has an
// async function, the Rust binding may allocate on any call, even one that's proved not to.
//
// loop_rules.stet spells out the claims here, apart from those on the pause, which pause.stet has.

pub module

part loop_rules, pause

must only panic explicitly

import ./config { Probing, Sharing, SlaveConfig, Time, even_sharing }
import ./health { Health, Outcome, health_after }
import ./fieldbus { Poll, Report, Scheduler }

// The gateway's side of `run`.
pub port Bus {
  // Sends the poll, waits up to its timeout for the reply, and reports how it ended. To end the
  // loop, return `stop` instead.
  //
  // The gateway has to keep to the timeout itself, since only it knows when the line is quiet
  // again.
  exchange(poll: Poll) within forever -> reported(Report) | stop
    guarded claim if result is :reported(report) {
      report.slave == poll.slave and report.ticket == poll.ticket
    }

  // Says that a slave has just died or come back.
  health_changed(slave: Size, health: Health)
}

claim never uses Bus except [run_with_sharing]
claim never uses Timer except [run_with_sharing]

// Why `run` ended without being asked to stop.
pub type Halt =
  // The bus didn't answer this poll with a report on it, so it may still be on the wire.
  | bad_report(Poll)
  // The call was canceled, or ran out of time.
  | interrupted

Halt is Shown {
  fn text(self) -> Text {
    match self {
      :bad_report(poll) => "the bus's answer wasn't for poll {poll.ticket} of slave {poll.slave}"
      :interrupted => "polling was interrupted"
    }
  }
}

// Polls the slaves until the bus says to stop, sleeping until each poll is due. After 100 ms
// without a sleep of 1 ms or more it pauses for 1 ms, so that it can be dropped even if the bus is
// never idle.
export fn run(slaves: [SlaveConfig], probing: Probing) waits fails Halt uses Bus, Clock, Timer {
  require slaves.size > 0, "a bus needs at least one slave"

  // It's one call of `run_with_sharing`, with no urgent slave and no rests, and ends as that does.
  claim before run_with_sharing(its_slaves, its_probing, sharing) {
    run_with_sharing never called
      and its_slaves == slaves
      and its_probing == probing
      and sharing.urgent.is_empty()
      and sharing.probe_share == 100
  }

  claim if succeeds { run_with_sharing returned _ }
  claim if fails halt {
    any run_with_sharing failed its_halt { its_halt == halt }
  }

  claim never uses tasks
  claim never panics except [give_up_on_clock]
  claim before give_up_on_clock() { has_clock_failed() }

  run_with_sharing(slaves, probing, even_sharing)
}

// Like `run`, but also says how the slaves share the bus. It sleeps until each poll is ready.
export fn run_with_sharing(slaves: [SlaveConfig], probing: Probing, sharing: Sharing) waits
    fails Halt uses Bus, Clock, Timer {
  require slaves.size > 0, "a bus needs at least one slave"
  require sharing.urgent.all(slave => slave < slaves.size), "an urgent slave isn't on the bus"

  // **One at a time.** The first claim only sees polls that have ended, so the second rules out a
  // task that has one open.
  claim before Bus.exchange(_) { is_every_poll_reported() }
  claim never uses tasks

  // **Death** and **Recovery.** The bus is told of each, once, before the next poll is chosen.
  claim before Bus.exchange(poll) { suits_reported_health(poll, slaves, probing) }
  claim before Bus.health_changed(slave, health) { is_news(slave, health, slaves, probing) }
  claim before Scheduler.next_poll(_, _) { is_every_change_told() }

  // **Slow probes.**
  claim before Bus.exchange(poll) {
    if poll.is_probe { has_gone_unpolled(poll.slave, probing) }
  }

  // **Rests** and **Fair turns** are up to one scheduler, which has the caller's settings. It gets
  // the clock's times, each report once and no requests, and the loop does just as it answers.
  claim before Scheduler.with_sharing(its_slaves, its_probing, its_sharing) {
    Scheduler.with_sharing never called
      and its_slaves == slaves
      and its_probing == probing
      and its_sharing == sharing
  }

  claim never uses Scheduler.request_reading
  claim before Scheduler.next_poll(_, now) { is_current(now) and is_every_answer_followed() }
  claim before Bus.exchange(poll) { is_chosen_and_unsent(poll) }
  claim before Scheduler.record(_, report, now) { is_current(now) and is_unrecorded(report) }
  claim before Timer.sleep(_) { is_between_polls() }

  // **Can be stopped.** It pauses when it has to, and that's its only sleep beside the scheduler's
  // waits.
  claim before Scheduler.next_poll(_, now) { has_slept_lately(now) }
  claim before Timer.sleep(length) { length > 0s and (is_the_wait(length) or is_a_pause(length)) }
  claim never uses Timer except [Timer.sleep]

  // A refusal is a panic here, and only a clock that goes back can cause one.
  claim every Scheduler.next_poll failed refusal { refusal is :time_went_back }
  claim every Scheduler.record failed refusal { refusal is :time_went_back }

  // It only panics if the clock has gone back, or has run for 18,000 years.
  claim never panics except [give_up_on_clock]
  claim before give_up_on_clock() { has_clock_failed() }

  // Short of a panic, it only ends when it's told to stop, gets a bad answer or is interrupted.
  // Once a sleep is interrupted, no more polls are chosen.
  claim if succeeds { last Bus.exchange returned :stop }
  claim if fails :bad_report(poll) { last Bus.exchange(poll) returned :malformed }
  claim if fails :interrupted {
    last Bus.exchange returned (:timed_out | :canceled)
      or (last Timer.sleep returned answer and answer is not :woke)
  }

  claim before Scheduler.next_poll(_, _) {
    every Timer.sleep returned answer { answer is :woke }
  }

  var scheduler = Scheduler.with_sharing(slaves, probing, sharing)
  var stretch = Stretch {}
  start = Clock.monotonic()
  loop {
    // For **Death** and **Recovery**: the scheduler has had just the outcomes that the bus gave.
    // In a spec function, this would make the proof much slower.
    invariant scheduler.slaves.size == slaves.size
    invariant every index, slave in scheduler.slaves {
      slave.config == slaves[index]
        and slave.probing == probing
        and slave.monitor.history == outcomes_of(index, Bus.exchange.calls)
    }

    // For **Slow probes**: its time for the end of a slave's poll was read after that poll.
    invariant has_every_end(scheduler, start)

    // For the claims on panics: its time is the clock's, so it only refuses a clock that goes back.
    invariant any Clock.monotonic returned time { time - start == scheduler.latest }

    // For **Can be stopped**: no pause comes late, and none comes early.
    invariant stretch.covers_every_choice()
    invariant stretch.covers_no_long_sleep(start, scheduler.latest)

    now = time_since(start)
    if stretch.needs_pause(now) {
      stretch.sleep(pause)
      continue
    }

    next = scheduler.next_poll(now) catch _ { give_up_on_clock() }
    match next {
      :wait(upcoming) => stretch.sleep(upcoming.due - now)
      :send(poll) => {
        report = exchange(poll) else return
        change = scheduler.record(report, time_since(start)) catch _ { give_up_on_clock() }
        if change is some(health) { Bus.health_changed(poll.slave, health) }
      }
    }
  }
}

// Returns none if the bus says to stop.
fn exchange(poll: Poll) -> Report? fails Halt {
  match Bus.exchange(poll) {
    :reported(report) => report
    :stop => none
    :malformed => fail :bad_report(poll)
    :timed_out | :canceled => fail :interrupted
  }
}

fn time_since(start: MonotonicTime) -> Time {
  Time.of(Clock.monotonic() - start) else give_up_on_clock()
}

fn give_up_on_clock() -> never { panic("the monotonic clock went back") }
