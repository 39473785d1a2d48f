// A Bus for the tests of the loop, which gives scripted answers and logs its polls.

import ../fieldbus { Poll }
import ../fieldbus_loop { Bus }
import ../health { Health, Outcome }
import ./calls { report }

// How one poll ends. Unless it has a length, a reply takes 2 ms and a timeout takes the poll's own.
pub data Answer { outcome: Outcome, length: Duration? = none }

// Its times count from when the bus was made.
pub data Exchange { poll: Poll, started: Duration, ended: Duration, outcome: Outcome }

// Ends each poll with its next answer, and stops when there are no more.
pub type FakeBus { answers: List<Answer>, made_at: MonotonicTime, pub log: List<Exchange> = [] }

pub fn FakeBus.answering(take answers: List<Answer>) -> FakeBus {
  FakeBus { answers, made_at: Clock.monotonic() }
}

pub fn FakeBus.new(outcomes: [Outcome]) -> FakeBus {
  FakeBus.answering(outcomes.map(outcome => Answer { outcome }))
}

// Its replies take no time, so each sleep is the loop's own.
pub fn FakeBus.instant(replies: Size) -> FakeBus {
  FakeBus.answering(List.filled(replies, Answer { outcome: :reply, length: 0s }))
}

pub FakeBus is Bus {
  fn exchange(edit self, poll: Poll) -> Bus.exchange {
    Answer { outcome, length } = @answers.get(@log.size) else return :stop
    takes = length else if outcome is :reply { 2ms } else { poll.timeout }
    started = Clock.monotonic() - @made_at
    if takes > 0s { _ = Timer.sleep(takes) }
    @log.push(Exchange { poll, started, ended: Clock.monotonic() - @made_at, outcome })
    :reported(report(poll, outcome))
  }

  fn health_changed(self, _slave: Size, _health: Health) {}
}

// The slave of each poll, and its start in milliseconds.
pub fn FakeBus.sent(self) -> List<(Int, Int)> {
  @log.map(exchange => (Int(exchange.poll.slave), exchange.started.ms()))
}

pub fn FakeBus.starts(self) -> List<Duration> { @log.map(exchange => exchange.started) }
