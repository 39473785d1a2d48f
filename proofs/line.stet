// Why an urgent slave is read in time.
//
// The watched slave is due within a period of its last reading. Call the end of that period the
// *cutoff*. The *line* is the urgent slaves that are due by the cutoff, or could yet be, so it has
// the watched one. That slave is *on time* while the whole line can be polled within the limit.
//
// 1. It's on time just after a reading, since the limit allows for a line of every urgent slave.
// 2. For the same reason, it's on time after any wait or poll that starts by the cutoff.
// 3. After the cutoff it's due, so there's no wait, and no slave can join the line. Each urgent
//    poll takes one out, and the other group gets just one poll for each burst. So it stays on
//    time.
// 4. Its own poll is one of the line's, so that ends within the limit.

part of proved

// ## The terms

// The watched slave, when its last reading started, and how late the gateway has been since then.
data Watch { slave: Size, slowest: SlowestPolls, read_at: Time, lateness: Time }

spec fn Watch.cutoff(self, scheduler: Scheduler) -> Duration {
  slave = scheduler.slaves.get(@slave) else return @read_at
  @read_at + slave.config.period
}

spec fn Watch.is_live_and_due_by_cutoff(self, scheduler: Scheduler) -> Bool {
  scheduler.slaves.get(@slave) is some(slave)
    and slave.group() is :urgent
    and slave.due <= @cutoff(scheduler)
}

// The microseconds of its limit that are left at `now`.
spec fn Watch.time_left(self, scheduler: Scheduler, now: Time) -> Int {
  unread_limit_for(scheduler, @slave, @slowest) - (now - @lateness - @read_at).micros()
}

// The most microseconds that it could take to poll its line.
spec fn Watch.time_needed(self, scheduler: Scheduler) -> Int {
  time_to_poll(@line(scheduler), scheduler.burst, scheduler.burst_limit, @slowest)
}

spec fn Watch.is_on_time(self, scheduler: Scheduler, now: Time) -> Bool {
  @is_live_and_due_by_cutoff(scheduler) and @time_needed(scheduler) <= @time_left(scheduler, now)
}

spec fn Watch.line(self, scheduler: Scheduler) -> Int {
  line_size(scheduler.slaves, scheduler.latest, @cutoff(scheduler))
}

spec fn line_size(slaves: [Slave], latest: Time, cutoff: Duration) -> Int {
  slaves.count(slave => is_in_line(slave, latest, cutoff))
}

// Until the scheduler's clock has passed the cutoff, any urgent slave could yet be due by it.
spec fn is_in_line(slave: Slave, latest: Time, cutoff: Duration) -> Bool {
  slave.is_urgent and (slave.due <= cutoff or latest <= cutoff)
}

// The most microseconds that it takes to poll a line, after a burst of this many polls.
spec fn time_to_poll(line: Int, burst: Int, burst_limit: Count, slowest: SlowestPolls) -> Int {
  line * slowest.urgent.micros() + (line - 1 + burst) / burst_limit * slowest.other.micros()
}

// ## The argument

// Point 1. The reading was an urgent poll, or else a probe, which ended the burst.
proof fn starts_on_time(scheduler: Scheduler, watch: Watch, now: Time) {
  require watch.is_live_and_due_by_cutoff(scheduler)
  require now - watch.read_at <= watch.slowest.urgent
    or (now - watch.read_at <= watch.slowest.other and scheduler.burst == 0)

  claim watch.is_on_time(scheduler, now)
}

// Each step ends within the limit, and leaves the slave on time unless it was the slave's own poll.
proof fn stays_on_time(before: Scheduler, after: Scheduler, step: Step, watch: Watch) {
  require is_step(before, after, step, watch.slowest) and watch.is_on_time(before, step.started)

  claim watch.time_left(before, step.ended) >= 0
  claim if step.polled != watch.slave { watch.is_on_time(after, step.ended) }

  same_urgent_count(before.slaves, after.slaves)
  if step.polled == watch.slave {
    // Point 4: it's the slave's own poll.
    own_poll_fits(before, watch)
  } else if step.started <= watch.cutoff(before) {
    // Point 2: it's a wait or another slave's poll, which starts by the cutoff.
    whole_line_fits(after, watch)
  } else {
    // Point 3: it's another slave's poll, after the cutoff.
    line_moves_up(before, after, step, watch)
  }
}

// Point 2. Beside a period, the limit allows for the line, and for a poll of either group that was
// under way at the cutoff. If that was of the other group, it ended the burst.
proof fn whole_line_fits(scheduler: Scheduler, watch: Watch) {
  require watch.is_live_and_due_by_cutoff(scheduler)

  spec under_way = watch.slowest.urgent.micros()
    + if scheduler.burst == 0 { watch.slowest.other.micros() } else { 0 }

  claim 0 <= watch.time_needed(scheduler)
  claim scheduler.slaves[watch.slave].config.period.micros()
      + under_way
      + watch.time_needed(scheduler)
    <= unread_limit_for(scheduler, watch.slave, watch.slowest)

  line_is_bounded(scheduler, watch)
}

// Point 3. The time that the line needs goes down by at least the length of the poll.
proof fn line_moves_up(before: Scheduler, after: Scheduler, step: Step, watch: Watch) {
  require is_step(before, after, step, watch.slowest) and step.polled != watch.slave
  require watch.is_live_and_due_by_cutoff(before) and watch.cutoff(before) < step.started

  claim 0 <= watch.time_needed(after) <= watch.time_needed(before) - step.length().micros()

  line_shrinks(
    before.slaves,
    before.latest,
    after.slaves,
    after.latest,
    watch.cutoff(before),
    step.polled else 0,
  )
  poll_makes_progress(
    watch.line(before),
    before.burst,
    watch.line(after),
    after.burst,
    before.burst_limit,
    watch.slowest,
  )
}

// Point 4. The line has the watched slave, so it needs time for at least one urgent poll.
proof fn own_poll_fits(scheduler: Scheduler, watch: Watch) {
  require watch.is_live_and_due_by_cutoff(scheduler)

  claim watch.time_needed(scheduler) >= watch.slowest.urgent.micros()
}

// ## What the scheduler does

// Whether the scheduler could have gone from `before` to `after` by this step, with any requests
// before it or during it.
spec fn is_step(before: Scheduler, after: Scheduler, step: Step, slowest: SlowestPolls) -> Bool {
  before.latest <= step.started
    and has_same_settings(before, after)
    and every index, slave in after.slaves {
      index == step.polled or is_only_requested(before.slaves[index], slave, before.latest)
    }
    and match step.polled {
      none => is_wait(before, after, step)
      some(index) => is_poll(before, after, step, index) and match before.slaves[index].group() {
        :urgent => is_urgent_poll(before, after, index) and step.length() <= slowest.urgent
        :other => is_other_poll(before, after, step.started) and step.length() <= slowest.other
      }
    }
}

spec fn Step.length(self) -> Duration { @ended - @started }

// A wait leaves the burst alone, and ends by the time that any live urgent slave is due.
spec fn is_wait(before: Scheduler, after: Scheduler, step: Step) -> Bool {
  after.latest == step.started and after.burst == before.burst and every slave in before.slaves {
    if slave.group() is :urgent { step.started < step.ended <= slave.due }
  }
}

// A poll moves the clock to its end, and leaves its slave due no earlier than its start.
spec fn is_poll(before: Scheduler, after: Scheduler, step: Step, polled: Size) -> Bool {
  polled < before.slaves.size
    and after.slaves.size == before.slaves.size
    and step.started <= step.ended
    and after.latest == step.ended
    and after.slaves[polled].due >= step.started
}

// An urgent poll adds at most 1 to the burst, and passes no live urgent slave that was waiting.
spec fn is_urgent_poll(before: Scheduler, after: Scheduler, polled: Size) -> Bool {
  chosen = before.slaves.get(polled) else return false
  after.burst <= before.burst + 1 and every slave in before.slaves {
    if slave.group() is :urgent and slave.due < before.latest { chosen.due <= slave.due }
  }
}

// Any other poll ends the burst. It takes a full one to pass a live urgent slave that's due.
spec fn is_other_poll(before: Scheduler, after: Scheduler, started: Time) -> Bool {
  after.burst == 0 and every slave in before.slaves {
    if slave.group() is :urgent and slave.due <= started { before.burst == before.burst_limit }
  }
}

// Whether nothing but requests has happened.
spec fn is_after_requests(before: Scheduler, after: Scheduler) -> Bool {
  after.outstanding == before.outstanding
    and after.latest == before.latest
    and after.burst == before.burst
    and has_same_settings(before, after)
    and every index, slave in after.slaves {
      is_only_requested(before.slaves[index], slave, before.latest)
    }
}

spec fn has_same_settings(before: Scheduler, after: Scheduler) -> Bool {
  after.burst_limit == before.burst_limit
    and after.slaves.size == before.slaves.size
    and every index, slave in after.slaves {
      slave.config == before.slaves[index].config
        and slave.is_urgent == before.slaves[index].is_urgent
    }
}

// Requests can only make a slave due sooner, and not before the scheduler's clock.
spec fn is_only_requested(before: Slave, after: Slave, latest: Time) -> Bool {
  after.monitor.health == before.monitor.health
    and min(before.due, latest) <= after.due <= before.due
}

// ## Counting and arithmetic

// An urgent poll shortens the line, and any other ends a full burst.
proof fn poll_makes_progress(
  line: Int,
  burst: Int,
  line_after: Int,
  burst_after: Int,
  burst_limit: Count,
  slowest: SlowestPolls,
) {
  require 1 <= line_after <= line and burst >= 0 and burst_after >= 0

  claim if line_after < line and burst_after <= burst + 1 {
    time_to_poll(line_after, burst_after, burst_limit, slowest) + slowest.urgent.micros()
      <= time_to_poll(line, burst, burst_limit, slowest)
  }

  claim if burst == burst_limit and burst_after == 0 {
    time_to_poll(line_after, burst_after, burst_limit, slowest) + slowest.other.micros()
      <= time_to_poll(line, burst, burst_limit, slowest)
  }
}

// If no slave joins the line, it gets no longer, and it gets shorter if the polled one leaves.
proof fn line_shrinks(
  before: [Slave],
  was: Time,
  after: [Slave],
  latest: Time,
  cutoff: Duration,
  polled: Int,
) {
  require after.size == before.size and every index, slave in after {
    if is_in_line(slave, latest, cutoff) { is_in_line(before[index], was, cutoff) }
  }

  claim line_size(after, latest, cutoff) <= line_size(before, was, cutoff)
  claim if 0 <= polled < after.size
      and is_in_line(before[polled], was, cutoff)
      and not is_in_line(after[polled], latest, cutoff) {
    line_size(after, latest, cutoff) < line_size(before, was, cutoff)
  }

  if after.size > 0 {
    line_shrinks(before[..after.size - 1], was, after[..after.size - 1], latest, cutoff, polled)
  }
}

// The line has the watched slave, and at most every urgent one.
proof fn line_is_bounded(scheduler: Scheduler, watch: Watch) {
  require watch.is_live_and_due_by_cutoff(scheduler)

  claim 1 <= watch.line(scheduler) <= urgent_count(scheduler.slaves)
}

proof fn same_urgent_count(before: [Slave], after: [Slave]) {
  require after.size == before.size
    and every index, slave in after { slave.is_urgent == before[index].is_urgent }

  claim urgent_count(after) == urgent_count(before)
}
