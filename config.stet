// What a gateway decides before it starts polling.

pub module

// Where the clock ends, after about 18,000 years. It's half of a Duration's range, so a Time plus
// an Interval is always exact.
internal const longest = (1 << 59) * 1us

// The time since the gateway started polling, by its monotonic clock.
pub type Time = Duration where 0s <= it <= longest

// What a gateway may give as the time. It can be negative so that the scheduler gets to refuse
// that, since the Rust binding allocates whenever it rejects an argument itself.
pub type GivenTime = Duration where it <= longest

pub type Interval = Duration where 0s < it <= longest
pub type Count = Int where it >= 1
pub type Percent = Int where 1 <= it <= 100

// How one slave is polled while it's live.
pub data SlaveConfig {
  // How often it's polled.
  period: Interval,
  // How long the gateway waits for its reply.
  timeout: Interval,
  // How many timeouts in a row mark it dead. The first try counts as one of them.
  retries: Count,
}

// How every dead slave is treated.
pub data Probing {
  // The least time from the end of a dead slave's poll to the start of its next.
  interval: Interval,
  // How many good replies in a row make it live again.
  replies_to_recover: Count,
}

// How the slaves share a bus that can't serve them all at once.
pub data Sharing {
  // The urgent slaves, by their positions in the list. While they're live, their polls go first.
  urgent: List<Size>,
  // How many urgent polls in a row may go ahead of another poll that's ready.
  burst_limit: Count,
  // The part of the bus's time that probes which time out may take. After each, they rest.
  probe_share: Percent,
}

// What a gateway gets if it doesn't say. With no urgent slave, the burst limit has no effect.
internal const even_sharing = Sharing { urgent: [], burst_limit: 1, probe_share: 100 }
