// Why an urgent slave is read in time. It's due within a period of its last reading. Once the clock
// has passed that time, no slave can join the line ahead of it, and each urgent poll takes one out.
// The other group gets just one poll for each burst.

part of proved

// The longest that it takes to poll a line of urgent slaves, after a burst of this many polls.
spec fn time_to_poll(line: Int, burst: Int, burst_limit: Count, slowest: SlowestPolls) -> Int {
  line * slowest.urgent.micros() + (line - 1 + burst) / burst_limit * slowest.other.micros()
}

// How many urgent slaves are due by `time`, or could yet be, with the scheduler's clock at
// `latest`.
spec fn line_size(slaves: [Slave], latest: Time, time: Duration) -> Int {
  slaves.count(slave => is_in_line(slave, latest, time))
}

spec fn is_in_line(slave: Slave, latest: Time, time: Duration) -> Bool {
  slave.is_urgent and (slave.due <= time or latest <= time)
}

spec fn is_due_within_period(slave: Slave, read_at: Time) -> Bool {
  slave.group() is :urgent and slave.due <= read_at + slave.config.period
}

// Whether there's still time at `now` to poll the watched slave, and all that may go ahead of it.
spec fn is_on_time(
  scheduler: Scheduler,
  watched: Size,
  slowest: SlowestPolls,
  read_at: Time,
  now: Duration,
) -> Bool {
  slave = scheduler.slaves.get(watched) else return false
  line = line_size(scheduler.slaves, scheduler.latest, read_at + slave.config.period)
  needed = time_to_poll(line, scheduler.burst, scheduler.burst_limit, slowest)
  is_due_within_period(slave, read_at)
    and (now - read_at).micros() + needed <= unread_limit_for(scheduler, watched, slowest)
}

spec fn is_after_requests(before: Scheduler, after: Scheduler) -> Bool {
  after.outstanding == before.outstanding
    and after.latest == before.latest
    and after.burst == before.burst
    and is_only_polled(before, after, none)
}

// Whether the settings are the same, and only requests have changed the slaves that weren't polled.
spec fn is_only_polled(before: Scheduler, after: Scheduler, polled: Size?) -> Bool {
  after.burst_limit == before.burst_limit
    and after.slaves.size == before.slaves.size
    and every index, slave in after.slaves {
      spec was = before.slaves[index]
      slave.config == was.config
        and slave.is_urgent == was.is_urgent
        and if index != polled {
          slave.monitor.health == was.monitor.health
            and min(was.due, before.latest) <= slave.due <= was.due
        }
    }
}

// What the proof needs to know of one poll or wait.
spec fn is_turn(
  before: Scheduler,
  after: Scheduler,
  polled: Size?,
  started: Time,
  ended: Time,
  slowest: SlowestPolls,
) -> Bool {
  is_only_polled(before, after, polled) and match polled {
    none => {
      after.latest == started and after.burst == before.burst and every slave in before.slaves {
        if slave.group() is :urgent { started < ended <= slave.due }
      }
    }
    some(index) => {
      index < before.slaves.size
        and started <= ended
        and after.latest == ended
        and after.slaves[index].due >= started
        and if before.slaves[index].group() is :urgent {
          ended - started <= slowest.urgent
            and after.burst <= before.burst + 1
            and every slave in before.slaves {
              if slave.group() is :urgent and slave.due < before.latest {
                before.slaves[index].due <= slave.due
              }
            }
        } else {
          ended - started <= slowest.other and after.burst == 0 and every slave in before.slaves {
            if slave.group() is :urgent and slave.due <= started {
              before.burst == before.burst_limit
            }
          }
        }
    }
  }
}

// A slave that has just been read has time for its next poll.
proof fn starts_on_time(
  scheduler: Scheduler,
  watched: Size,
  slowest: SlowestPolls,
  read_at: Time,
  now: Time,
) {
  require watched < scheduler.slaves.size
    and is_due_within_period(scheduler.slaves[watched], read_at)
  require now - read_at <= slowest.urgent
    or (now - read_at <= slowest.other and scheduler.burst == 0)

  claim is_on_time(scheduler, watched, slowest, read_at, now)
}

// Each turn ends within the limit, and leaves time for the watched slave's next poll.
proof fn stays_on_time(
  before: Scheduler,
  after: Scheduler,
  polled: Size?,
  started: Time,
  ended: Time,
  watched: Size,
  slowest: SlowestPolls,
  last_read: Time?,
  lateness: Time,
) {
  require is_turn(before, after, polled, started, ended, slowest) and before.latest <= started
  require watched < before.slaves.size
  require if last_read is some(read_at) {
    is_on_time(before, watched, slowest, read_at, started - lateness)
  }

  claim unread_limit_for(after, watched, slowest) == unread_limit_for(before, watched, slowest)
  claim if last_read is some(read_at) {
    (ended - lateness - read_at).micros() <= unread_limit_for(before, watched, slowest)
      and if polled != watched {
        is_on_time(after, watched, slowest, read_at, ended - lateness)
      }
  }

  claim if polled == watched and is_due_within_period(after.slaves[watched], started) {
    is_on_time(after, watched, slowest, started, ended)
  }

  same_urgent_count(before.slaves, after.slaves)
  if polled == watched and is_due_within_period(after.slaves[watched], started) {
    starts_on_time(after, watched, slowest, started, ended)
  }

  read_at = last_read else return
  due_by = read_at + before.slaves[watched].config.period
  line = line_size(before.slaves, before.latest, due_by)
  line_after = line_size(after.slaves, after.latest, due_by)
  everyone = urgent_count(before.slaves)
  burst_limit = before.burst_limit
  line_is_bounded(before.slaves, watched, before.latest, due_by)
  if polled != watched {
    line_is_bounded(after.slaves, watched, after.latest, due_by)
    if started <= due_by {
      any_line_fits(line_after, after.burst, everyone, burst_limit, slowest)
    } else {
      line_shrinks(before.slaves, before.latest, after.slaves, after.latest, due_by, polled else 0)
      poll_makes_progress(line, before.burst, line_after, after.burst, burst_limit, slowest)
    }
  } else {
    prove time_to_poll(line, before.burst, burst_limit, slowest) >= slowest.urgent.micros()
  }
}

// An urgent poll shortens the line, and any other ends a full burst.
proof fn poll_makes_progress(
  line: Int,
  burst: Int,
  line_after: Int,
  burst_after: Int,
  burst_limit: Count,
  slowest: SlowestPolls,
) {
  require 1 <= line_after <= line and burst >= 0 and burst_after >= 0

  claim if line_after < line and burst_after <= burst + 1 {
    time_to_poll(line_after, burst_after, burst_limit, slowest) + slowest.urgent.micros()
      <= time_to_poll(line, burst, burst_limit, slowest)
  }

  claim if burst == burst_limit and burst_after == 0 {
    time_to_poll(line_after, burst_after, burst_limit, slowest) + slowest.other.micros()
      <= time_to_poll(line, burst, burst_limit, slowest)
  }
}

proof fn line_shrinks(
  before: [Slave],
  was: Time,
  after: [Slave],
  latest: Time,
  time: Duration,
  polled: Int,
) {
  require after.size == before.size and every index, slave in after {
    if is_in_line(slave, latest, time) { is_in_line(before[index], was, time) }
  }

  claim line_size(after, latest, time) <= line_size(before, was, time)
  claim if 0 <= polled < after.size
      and is_in_line(before[polled], was, time)
      and not is_in_line(after[polled], latest, time) {
    line_size(after, latest, time) < line_size(before, was, time)
  }

  if after.size > 0 {
    line_shrinks(before[..after.size - 1], was, after[..after.size - 1], latest, time, polled)
  }
}

// A whole line fits in the limit, after a poll of either group that was already under way.
proof fn any_line_fits(
  line: Int,
  burst: Int,
  urgent_slaves: Int,
  burst_limit: Count,
  slowest: SlowestPolls,
) {
  require 1 <= line <= urgent_slaves and 0 <= burst <= burst_limit

  claim time_to_poll(line, burst, burst_limit, slowest)
      + (if burst == 0 { slowest.other.micros() } else { 0 })
    <= urgent_slaves * slowest.urgent.micros()
      + urgent_slaves.ceil_div(burst_limit) * slowest.other.micros()
}

proof fn line_is_bounded(slaves: [Slave], watched: Size, latest: Time, time: Duration) {
  require watched < slaves.size and slaves[watched].is_urgent and slaves[watched].due <= time

  claim 1 <= line_size(slaves, latest, time) <= urgent_count(slaves)
}

proof fn same_urgent_count(before: [Slave], after: [Slave]) {
  require after.size == before.size
    and every index, slave in after { slave.is_urgent == before[index].is_urgent }

  claim urgent_count(after) == urgent_count(before)
}
