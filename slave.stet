// One slave's place in the schedule.

import ./config { Probing, SlaveConfig, Time }
import ./health { Monitor, Outcome }

// The two groups that take turns on the bus.
pub type Group =
  // The urgent slaves, while they're live.
  | urgent
  // All of the others. An urgent slave is one of these while it's dead.
  | other

pub type Slave {
  pub readonly config: SlaveConfig,
  pub readonly probing: Probing,
  // Whether the settings name it as urgent.
  pub readonly is_urgent: Bool,
  pub readonly monitor: Monitor,
  // The earliest time for its next poll.
  pub readonly due: Duration = 0s,
  // Whether it's dead and its latest poll timed out, so that a rest holds it.
  pub readonly is_silent: Bool = false,
  // When its latest poll ended.
  pub readonly last_ended: ProofOnly<Time> = proof_only(0s),
}
  claim @monitor.retries == @config.retries
  claim @monitor.replies_to_recover == @probing.replies_to_recover
  // **Slow probes.**
  claim if @monitor.health is :dead { @due - @last_ended == @probing.interval }
  claim @is_silent == (@monitor.health is :dead and @monitor.history.last() == :timeout)

pub fn Slave.new(config: SlaveConfig, probing: Probing, is_urgent: Bool = false) -> Slave {
  monitor = Monitor.new(config.retries, probing.replies_to_recover)
  Slave { config, probing, is_urgent, monitor }
}

pub fn Slave.group(self) -> Group {
  if @is_urgent and @monitor.health is :live { :urgent } else { :other }
}

// The earliest time that it's due and isn't held.
pub fn Slave.ready_at(self, rest_ends: Time) -> Duration {
  if @is_silent { max(@due, rest_ends) } else { @due }
}

// Takes the outcome of a poll, and decides when the next is due.
pub fn Slave.record(edit self, outcome: Outcome, started: Time, ended: Time) {
  @monitor.record(outcome)
  @is_silent = @monitor.health is :dead and outcome is :timeout
  @last_ended = proof_only(ended)
  @due = match (@monitor.health, outcome) {
    // This counts from the poll's end, so that a gateway that's slow to send one probe can't bring
    // it closer to the next on the wire.
    (:dead, _) => ended + @probing.interval

    // A retry is due at once, which puts it behind the slaves that are already waiting.
    (:live, :timeout) => ended

    // Keeping to multiples of the period stops late polls from drifting, and skips missed ones.
    (:live, :reply) => started.round_down(@config.period) + @config.period
  }
}

// Makes it due by `time`, unless it's dead. A probe is never brought forward.
pub fn Slave.bring_forward(edit self, time: Time) {
  if @monitor.health is :live { @due = min(@due, time) }
}
