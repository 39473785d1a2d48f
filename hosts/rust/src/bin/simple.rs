//! A gateway that leaves the loop to `run`. It stops when the valve has died and come back.
use gateway::{SerialLine, NAMES, PROBING, SLAVES};
use std::{
    cell::{Cell, RefCell},
    time::Instant,
};
use stet_fieldbus::stet::{block_on, BoxError};
use stet_fieldbus::{run, Bus, BusExchange, Health, Poll};

struct Gateway {
    line: RefCell<SerialLine>,
    start: Instant,
    is_done: Cell<bool>,
}

impl Bus for Gateway {
    async fn exchange(&self, poll: Poll) -> Result<BusExchange, BoxError> {
        if self.is_done.get() {
            return Ok(BusExchange::Stop);
        }
        Ok(BusExchange::Reported(
            self.line.borrow_mut().exchange(&poll),
        ))
    }

    fn health_changed(&self, slave: usize, health: Health) -> Result<(), BoxError> {
        println!(
            "{:.2?}: {} is {health:?}",
            self.start.elapsed(),
            NAMES[slave]
        );
        self.is_done.set(health == Health::Live);
        Ok(())
    }
}

fn main() -> Result<(), BoxError> {
    let gateway = Gateway {
        line: RefCell::default(),
        start: Instant::now(),
        is_done: Cell::new(false),
    };
    Ok(block_on(run(&SLAVES, &PROBING, &gateway))?)
}
