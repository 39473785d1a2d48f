//! A made-up bus of three slaves, which stands in for a gateway's serial port.
use std::{ops::Range, thread::sleep, time::Duration};

pub const NAMES: [&str; 3] = ["flow meter", "valve", "thermometer"];

const VALVE: usize = 1;

/// The valve misses these polls, counting its own from 0.
const VALVE_UNPLUGGED: Range<usize> = 3..7;

#[derive(Default)]
pub struct SerialLine {
    polls_sent: [usize; 3],
}

impl SerialLine {
    /// Sends a poll, and blocks until it has the slave's reading or the time is up.
    pub fn read(&mut self, slave: usize, timeout: Duration) -> Option<u16> {
        let is_unplugged = slave == VALVE && VALVE_UNPLUGGED.contains(&self.polls_sent[VALVE]);
        self.polls_sent[slave] += 1;
        sleep(if is_unplugged {
            timeout
        } else {
            Duration::from_millis(2)
        });
        (!is_unplugged).then_some(42)
    }
}
