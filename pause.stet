// **Can be stopped.** If the bus blocks, then only a sleep gives the loop's caller its thread back,
// and a short one may not. So it pauses for 1 ms after 100 ms without a sleep of 1 ms or more.

part of fieldbus_loop

// A sleep of a few microseconds can be over before the thread is given back, and the binding may
// round any shorter one up to this.
const pause = 1ms

const longest_stretch = 100ms

// The loop's time since its latest long sleep, which is one that's at least as long as a pause.
type Stretch {
  // It's none until the loop has read the clock after that sleep.
  began: Time? = none,
}

// Whether the stretch has gone on for too long. The first call after a long sleep begins a new one.
fn Stretch.needs_pause(edit self, now: Time) -> Bool {
  began = @began else now
  @began = began
  now - began >= longest_stretch
}

// Every sleep of the loop goes through this. A short one doesn't end the stretch, since it can
// follow every poll, and on a slow machine be over each time before the thread is given back.
fn Stretch.sleep(edit self, length: Duration) fails Halt {
  if Timer.sleep(length) is not :woke { fail :interrupted }
  if length >= pause { @began = none }
}

// ## What the loop claims
// These have their own figures, so that they check the constants above.

// Whether a long sleep has followed each choice of a poll that was 100 ms or more before `now`.
spec fn has_slept_lately(now: Duration) -> Bool {
  after Scheduler.next_poll(_, earlier) returned _ {
    now - earlier < 100ms or any Timer.sleep(length) returned _ { length >= 1ms }
  }
}

// Whether this is a sleep of 1 ms, and the clock has been seen to advance by 100 ms since the start
// and since each long sleep. It can follow a short sleep directly, but not a long one.
spec fn is_a_pause(length: Duration) -> Bool {
  length == 1ms
    and Clock.monotonic.calls.first()?.result is some(start)
    and last Clock.monotonic returned latest
    and latest - start >= 100ms
    and after Timer.sleep(slept) returned _ {
      slept < 1ms
        or (Scheduler.next_poll called
          and any Clock.monotonic returned woke { latest - woke >= 100ms })
    }
}

// ## The loop's invariants

// Each choice of a poll is in this stretch, or was followed by a long sleep. That gives
// `has_slept_lately`.
spec fn Stretch.covers_every_choice(self) -> Bool {
  after Scheduler.next_poll(_, earlier) returned _ {
    (@began is some(began) and began <= earlier)
      or any Timer.sleep(length) returned _ { length >= 1ms }
  }
}

// This stretch began after each long sleep, with a choice of a poll, so no later than the time that
// the scheduler last accepted. That gives `is_a_pause`.
spec fn Stretch.covers_no_long_sleep(self, start: MonotonicTime, accepted: Time) -> Bool {
  if @began is some(began) {
    began <= accepted
      and after Timer.sleep(length) returned _ {
        length < 1ms
          or (Scheduler.next_poll called
            and any Clock.monotonic returned woke { woke - start == began })
      }
  }
}
