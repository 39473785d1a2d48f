//! A gateway that drives the scheduler itself. It runs until the valve has died and come back.
use gateway::{SerialLine, NAMES};
use std::{
    error::Error,
    thread::sleep,
    time::{Duration, Instant},
};
use stet_fieldbus::{stet::Micros, Health, Next, Outcome, Probing, Report, Scheduler, SlaveConfig};

fn main() -> Result<(), Box<dyn Error>> {
    let slaves = [50, 100, 250].map(|period_ms| SlaveConfig {
        period: Micros::from_millis(period_ms),
        timeout: Micros::from_millis(10),
        retries: 3,
    });
    // A real bus would probe every few seconds. This is quicker, to keep the demo short.
    let probing = Probing {
        interval: Micros::from_millis(300),
        replies_to_recover: 2,
    };

    let mut line = SerialLine::default();
    let mut scheduler = Scheduler::new(&slaves, &probing)?;
    let start = Instant::now();

    loop {
        match scheduler.next_poll(start.elapsed().into())? {
            Next::Wait(next) => {
                sleep(Duration::try_from(next.due)?.saturating_sub(start.elapsed()))
            }
            Next::Send(poll) => {
                let outcome = match line.read(poll.slave, poll.timeout.try_into()?) {
                    Some(_reading) => Outcome::Reply,
                    None => Outcome::Timeout,
                };
                let report = Report {
                    slave: poll.slave,
                    ticket: poll.ticket,
                    outcome,
                };
                if let Some(health) = scheduler.record(&report, start.elapsed().into())? {
                    println!(
                        "{:.2?}: {} is {health:?}",
                        start.elapsed(),
                        NAMES[poll.slave]
                    );
                    if health == Health::Live {
                        return Ok(());
                    }
                }
            }
        }
    }
}
