// Decides whether a slave is live or dead, from the outcomes of its polls.

pub module

import ./config { Count }

// How a poll ended.
pub type Outcome =
  // The slave gave a good reply in time.
  | reply
  // It gave none, or one that the gateway couldn't use.
  | timeout

// A live slave is polled at its own period, and a dead one is only probed.
pub type Health = live | dead

// How many times in a row `outcome` appears at the end of `history`.
internal spec fn final_run(history: [Outcome], outcome: Outcome) -> Int {
  claim 0 <= result <= history.size
  claim every i in history.size - result..history.size { history[i] == outcome }
  claim result == history.size or history[history.size - result - 1] != outcome

  if history.last() == outcome { final_run(history[..history.size - 1], outcome) + 1 } else { 0 }
}

// The health of a slave whose polls have had these outcomes.
internal spec fn health_after(history: [Outcome], retries: Int, replies_to_recover: Int) -> Health {
  if history.is_empty() { return :live }
  match health_after(history[..history.size - 1], retries, replies_to_recover) {
    :live => if final_run(history, :timeout) == retries { :dead } else { :live }
    :dead => if final_run(history, :reply) == replies_to_recover { :live } else { :dead }
  }
}

internal type Monitor {
  pub readonly retries: Count,
  pub readonly replies_to_recover: Count,
  pub readonly health: Health = :live,
  // Timeouts in a row while live, and good replies in a row while dead.
  streak: Int = 0,
  // Every outcome so far.
  pub readonly history: ProofOnly<List<Outcome>> = proof_only([]),
}
  claim @health == health_after(@history, @retries, @replies_to_recover)
  claim if @health is :live {
    @streak == final_run(@history, :timeout) and @streak < @retries
  }
  claim if @health is :dead {
    @streak == final_run(@history, :reply) and @streak < @replies_to_recover
  }

internal fn Monitor.new(retries: Count, replies_to_recover: Count) -> Monitor {
  Monitor { retries, replies_to_recover }
}

internal fn Monitor.record(edit self, outcome: Outcome) {
  claim @history == old @history + [outcome]

  // **Death.**
  claim if old @health is :live {
    (@health is :dead) == (final_run(@history, :timeout) == @retries)
  }

  // **Recovery.**
  claim if old @health is :dead {
    (@health is :live) == (final_run(@history, :reply) == @replies_to_recover)
  }

  @history = proof_only(@history + [outcome])
  (@health, @streak) = match (@health, outcome) {
    (:live, :reply) => (:live, 0)
    (:live, :timeout) if @streak + 1 == @retries => (:dead, 0)
    (:live, :timeout) => (:live, @streak + 1)
    (:dead, :timeout) => (:dead, 0)
    (:dead, :reply) if @streak + 1 == @replies_to_recover => (:live, 0)
    (:dead, :reply) => (:dead, @streak + 1)
  }
}
