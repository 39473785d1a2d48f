// How long silent slaves go unprobed after a probe times out.

import ./config { Interval, Percent, Time, longest }

// The microseconds of rest that a probe earns by timing out.
pub spec fn rest_earned(timeout: Interval, share: Percent) -> Int {
  // It's the shortest rest that keeps the timeout within its share of the two together.
  claim timeout.micros() * 100 <= (timeout.micros() + result) * share
  claim timeout.micros() * 100 > (timeout.micros() + result - 1) * share

  (timeout.micros() * (100 - share) + share - 1) / share
}

// When the rest for one such probe is over. One that's too long for the clock ends when it does.
pub fn end_of_rest(starts: Time, timeout: Interval, share: Percent) -> Time {
  claim result.micros() == min(starts.micros() + rest_earned(timeout, share), 1 << 59)

  length = timeout.micros().mul_div(100 - share, share, :ceiling) else return longest
  min(starts + length * 1us, longest)
}
