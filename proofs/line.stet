// Why an urgent slave is read in time. It's due within a period of its last reading. Once the clock
// has passed that time, no slave can join the line ahead of it, and each urgent poll takes one out.
// The other group gets just one poll for each burst.

part of proved

// The longest that it takes to poll a line of urgent slaves, after a burst of this many polls.
spec fn time_to_poll(line: Int, burst: Int, burst_limit: Count, slowest: SlowestPolls) -> Int {
  line * slowest.urgent.micros() + (line - 1 + burst) / burst_limit * slowest.other.micros()
}

// How many urgent slaves are due by `time`, or could yet be, with the scheduler's clock at
// `latest`.
spec fn line_size(slaves: [Slave], latest: Time, time: Duration) -> Int {
  slaves.count(slave => is_in_line(slave, latest, time))
}

spec fn is_in_line(slave: Slave, latest: Time, time: Duration) -> Bool {
  slave.is_urgent and (slave.due <= time or latest <= time)
}

spec fn is_due_within_period(slave: Slave, read_at: Time) -> Bool {
  slave.group() is :urgent and slave.due <= read_at + slave.config.period
}

// Whether there's still time at `now` to poll the watched slave, and all that may go ahead of it.
spec fn is_on_time(
  scheduler: Scheduler,
  watched: Size,
  slowest: SlowestPolls,
  read_at: Time,
  now: Duration,
) -> Bool {
  slave = scheduler.slaves.get(watched) else return false
  line = line_size(scheduler.slaves, scheduler.latest, read_at + slave.config.period)
  needed = time_to_poll(line, scheduler.burst, scheduler.burst_limit, slowest)
  is_due_within_period(slave, read_at)
    and (now - read_at).micros() + needed <= unread_limit_for(scheduler, watched, slowest)
}

// ## What the scheduler does

// Whether the scheduler could have gone from `before` to `after` by this step, with any requests
// before it or during it.
spec fn is_step(before: Scheduler, after: Scheduler, step: Step, slowest: SlowestPolls) -> Bool {
  before.latest <= step.started
    and has_same_settings(before, after)
    and every index, slave in after.slaves {
      index == step.polled or is_only_requested(before.slaves[index], slave, before.latest)
    }
    and match step.polled {
      none => is_wait(before, after, step)
      some(index) => is_poll(before, after, step, index) and match before.slaves[index].group() {
        :urgent => is_urgent_poll(before, after, index) and step.length() <= slowest.urgent
        :other => is_other_poll(before, after, step.started) and step.length() <= slowest.other
      }
    }
}

spec fn Step.length(self) -> Duration { @ended - @started }

// A wait leaves the burst alone, and ends by the time that any live urgent slave is due.
spec fn is_wait(before: Scheduler, after: Scheduler, step: Step) -> Bool {
  after.latest == step.started and after.burst == before.burst and every slave in before.slaves {
    if slave.group() is :urgent { step.started < step.ended <= slave.due }
  }
}

// A poll moves the clock to its end, and leaves its slave due no earlier than its start.
spec fn is_poll(before: Scheduler, after: Scheduler, step: Step, polled: Size) -> Bool {
  polled < before.slaves.size
    and after.slaves.size == before.slaves.size
    and step.started <= step.ended
    and after.latest == step.ended
    and after.slaves[polled].due >= step.started
}

// An urgent poll adds at most 1 to the burst, and passes no live urgent slave that was waiting.
spec fn is_urgent_poll(before: Scheduler, after: Scheduler, polled: Size) -> Bool {
  chosen = before.slaves.get(polled) else return false
  after.burst <= before.burst + 1 and every slave in before.slaves {
    if slave.group() is :urgent and slave.due < before.latest { chosen.due <= slave.due }
  }
}

// Any other poll ends the burst. It takes a full one to pass a live urgent slave that's due.
spec fn is_other_poll(before: Scheduler, after: Scheduler, started: Time) -> Bool {
  after.burst == 0 and every slave in before.slaves {
    if slave.group() is :urgent and slave.due <= started { before.burst == before.burst_limit }
  }
}

// Whether nothing but requests has happened.
spec fn is_after_requests(before: Scheduler, after: Scheduler) -> Bool {
  after.outstanding == before.outstanding
    and after.latest == before.latest
    and after.burst == before.burst
    and has_same_settings(before, after)
    and every index, slave in after.slaves {
      is_only_requested(before.slaves[index], slave, before.latest)
    }
}

spec fn has_same_settings(before: Scheduler, after: Scheduler) -> Bool {
  after.burst_limit == before.burst_limit
    and after.slaves.size == before.slaves.size
    and every index, slave in after.slaves {
      slave.config == before.slaves[index].config
        and slave.is_urgent == before.slaves[index].is_urgent
    }
}

// Requests can only make a slave due sooner, and not before the scheduler's clock.
spec fn is_only_requested(before: Slave, after: Slave, latest: Time) -> Bool {
  after.monitor.health == before.monitor.health
    and min(before.due, latest) <= after.due <= before.due
}

// A slave that has just been read has time for its next poll.
proof fn starts_on_time(
  scheduler: Scheduler,
  watched: Size,
  slowest: SlowestPolls,
  read_at: Time,
  now: Time,
) {
  require watched < scheduler.slaves.size
    and is_due_within_period(scheduler.slaves[watched], read_at)
  require now - read_at <= slowest.urgent
    or (now - read_at <= slowest.other and scheduler.burst == 0)

  claim is_on_time(scheduler, watched, slowest, read_at, now)
}

// Each turn ends within the limit, and leaves time for the watched slave's next poll.
proof fn stays_on_time(
  before: Scheduler,
  after: Scheduler,
  step: Step,
  watched: Size,
  slowest: SlowestPolls,
  last_read: Time?,
  lateness: Time,
) {
  require is_step(before, after, step, slowest)
  require watched < before.slaves.size
  require if last_read is some(read_at) {
    is_on_time(before, watched, slowest, read_at, step.started - lateness)
  }

  claim unread_limit_for(after, watched, slowest) == unread_limit_for(before, watched, slowest)
  claim if last_read is some(read_at) {
    (step.ended - lateness - read_at).micros() <= unread_limit_for(before, watched, slowest)
      and if step.polled != watched {
        is_on_time(after, watched, slowest, read_at, step.ended - lateness)
      }
  }

  claim if step.polled == watched and is_due_within_period(after.slaves[watched], step.started) {
    is_on_time(after, watched, slowest, step.started, step.ended)
  }

  same_urgent_count(before.slaves, after.slaves)
  if step.polled == watched and is_due_within_period(after.slaves[watched], step.started) {
    starts_on_time(after, watched, slowest, step.started, step.ended)
  }

  read_at = last_read else return
  due_by = read_at + before.slaves[watched].config.period
  line = line_size(before.slaves, before.latest, due_by)
  line_after = line_size(after.slaves, after.latest, due_by)
  everyone = urgent_count(before.slaves)
  burst_limit = before.burst_limit
  line_is_bounded(before.slaves, watched, before.latest, due_by)
  if step.polled != watched {
    line_is_bounded(after.slaves, watched, after.latest, due_by)
    if step.started <= due_by {
      any_line_fits(line_after, after.burst, everyone, burst_limit, slowest)
    } else {
      line_shrinks(
        before.slaves,
        before.latest,
        after.slaves,
        after.latest,
        due_by,
        step.polled else 0,
      )
      poll_makes_progress(line, before.burst, line_after, after.burst, burst_limit, slowest)
    }
  } else {
    prove time_to_poll(line, before.burst, burst_limit, slowest) >= slowest.urgent.micros()
  }
}

// An urgent poll shortens the line, and any other ends a full burst.
proof fn poll_makes_progress(
  line: Int,
  burst: Int,
  line_after: Int,
  burst_after: Int,
  burst_limit: Count,
  slowest: SlowestPolls,
) {
  require 1 <= line_after <= line and burst >= 0 and burst_after >= 0

  claim if line_after < line and burst_after <= burst + 1 {
    time_to_poll(line_after, burst_after, burst_limit, slowest) + slowest.urgent.micros()
      <= time_to_poll(line, burst, burst_limit, slowest)
  }

  claim if burst == burst_limit and burst_after == 0 {
    time_to_poll(line_after, burst_after, burst_limit, slowest) + slowest.other.micros()
      <= time_to_poll(line, burst, burst_limit, slowest)
  }
}

proof fn line_shrinks(
  before: [Slave],
  was: Time,
  after: [Slave],
  latest: Time,
  time: Duration,
  polled: Int,
) {
  require after.size == before.size and every index, slave in after {
    if is_in_line(slave, latest, time) { is_in_line(before[index], was, time) }
  }

  claim line_size(after, latest, time) <= line_size(before, was, time)
  claim if 0 <= polled < after.size
      and is_in_line(before[polled], was, time)
      and not is_in_line(after[polled], latest, time) {
    line_size(after, latest, time) < line_size(before, was, time)
  }

  if after.size > 0 {
    line_shrinks(before[..after.size - 1], was, after[..after.size - 1], latest, time, polled)
  }
}

// A whole line fits in the limit, after a poll of either group that was already under way.
proof fn any_line_fits(
  line: Int,
  burst: Int,
  urgent_slaves: Int,
  burst_limit: Count,
  slowest: SlowestPolls,
) {
  require 1 <= line <= urgent_slaves and 0 <= burst <= burst_limit

  claim time_to_poll(line, burst, burst_limit, slowest)
      + (if burst == 0 { slowest.other.micros() } else { 0 })
    <= urgent_slaves * slowest.urgent.micros()
      + urgent_slaves.ceil_div(burst_limit) * slowest.other.micros()
}

proof fn line_is_bounded(slaves: [Slave], watched: Size, latest: Time, time: Duration) {
  require watched < slaves.size and slaves[watched].is_urgent and slaves[watched].due <= time

  claim 1 <= line_size(slaves, latest, time) <= urgent_count(slaves)
}

proof fn same_urgent_count(before: [Slave], after: [Slave]) {
  require after.size == before.size
    and every index, slave in after { slave.is_urgent == before[index].is_urgent }

  claim urgent_count(after) == urgent_count(before)
}
