//! A gateway that leaves the loop to `run`. It stops when the valve has died and come back.
use gateway::{SerialLine, NAMES};
use std::{
    cell::{Cell, RefCell},
    time::Instant,
};
use stet_fieldbus_loop::stet::{block_on, BoxError, Micros};
use stet_fieldbus_loop::{
    run, Bus, BusExchange, Health, Outcome, Poll, Probing, Report, SlaveConfig,
};

struct Gateway {
    line: RefCell<SerialLine>,
    start: Instant,
    is_done: Cell<bool>,
}

impl Bus for Gateway {
    async fn exchange(&self, poll: Poll) -> Result<BusExchange, BoxError> {
        if self.is_done.get() {
            return Ok(BusExchange::Stop);
        }
        let outcome = match self
            .line
            .borrow_mut()
            .read(poll.slave, poll.timeout.try_into()?)
        {
            Some(_reading) => Outcome::Reply,
            None => Outcome::Timeout,
        };
        let report = Report {
            slave: poll.slave,
            ticket: poll.ticket,
            outcome,
        };
        Ok(BusExchange::Reported(report))
    }

    fn health_changed(&self, slave: usize, health: Health) -> Result<(), BoxError> {
        println!(
            "{:.2?}: {} is {health:?}",
            self.start.elapsed(),
            NAMES[slave]
        );
        self.is_done.set(health == Health::Live);
        Ok(())
    }
}

fn main() -> Result<(), BoxError> {
    let slaves = [50, 100, 250].map(|period_ms| SlaveConfig {
        period: Micros::from_millis(period_ms),
        timeout: Micros::from_millis(10),
        retries: 3,
    });
    // A real bus would probe every few seconds. This is quicker, to keep the demo short.
    let probing = Probing {
        interval: Micros::from_millis(300),
        replies_to_recover: 2,
    };

    let gateway = Gateway {
        line: RefCell::default(),
        start: Instant::now(),
        is_done: Cell::new(false),
    };
    Ok(block_on(run(&slaves, &probing, &gateway))?)
}
