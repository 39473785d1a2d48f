//! A made-up bus of three slaves, which stands in for a gateway's serial port.
use std::{ops::Range, thread::sleep, time::Duration};
use stet_fieldbus::{stet::Micros, Outcome, Poll, Probing, Report, SlaveConfig};

pub const NAMES: [&str; 3] = ["flow meter", "valve", "thermometer"];

pub const SLAVES: [SlaveConfig; 3] = [every(50), every(100), every(250)];

/// A real bus would probe every few seconds. This is quicker, to keep the demos short.
pub const PROBING: Probing = Probing {
    interval: Micros::from_millis(300),
    replies_to_recover: 2,
};

const fn every(period_ms: i64) -> SlaveConfig {
    SlaveConfig {
        period: Micros::from_millis(period_ms),
        timeout: Micros::from_millis(10),
        retries: 3,
    }
}

const VALVE: usize = 1;

/// The valve misses these polls, counting its own from 0.
const VALVE_UNPLUGGED: Range<usize> = 3..7;

#[derive(Default)]
pub struct SerialLine {
    pub polls_sent: [usize; 3],
}

impl SerialLine {
    /// Sends a poll, and blocks until the reply or the timeout.
    pub fn exchange(&mut self, poll: &Poll) -> Report {
        let is_unplugged = poll.slave == VALVE && VALVE_UNPLUGGED.contains(&self.polls_sent[VALVE]);
        self.polls_sent[poll.slave] += 1;
        let outcome = if is_unplugged {
            sleep(poll.timeout.try_into().expect("a timeout is positive"));
            Outcome::Timeout
        } else {
            sleep(Duration::from_millis(2));
            Outcome::Reply
        };
        Report {
            slave: poll.slave,
            ticket: poll.ticket,
            outcome,
        }
    }
}
