//! A gateway that drives the scheduler itself. It runs until the valve has died and come back.
use gateway::{SerialLine, NAMES, PROBING, SLAVES};
use std::{
    error::Error,
    thread::sleep,
    time::{Duration, Instant},
};
use stet_fieldbus::{Health, Next, Scheduler};

fn main() -> Result<(), Box<dyn Error>> {
    let mut line = SerialLine::default();
    let mut scheduler = Scheduler::new(&SLAVES, &PROBING)?;
    let start = Instant::now();

    loop {
        match scheduler.next_poll(start.elapsed().into())? {
            Next::Wait(next) => {
                sleep(Duration::try_from(next.due)?.saturating_sub(start.elapsed()))
            }
            Next::Send(poll) => {
                let report = line.exchange(&poll);
                if let Some(health) = scheduler.record(&report, start.elapsed().into())? {
                    println!(
                        "{:.2?}: {} is {health:?}",
                        start.elapsed(),
                        NAMES[poll.slave]
                    );
                    if health == Health::Live {
                        return Ok(());
                    }
                }
            }
        }
    }
}
