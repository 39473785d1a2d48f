//! Times choosing a poll and recording its outcome, on buses where every eighth slave is silent.
//! Each is timed without settings, and then with urgent slaves and rests.
use std::{error::Error, time::Instant};
use stet_fieldbus::stet::Micros;
use stet_fieldbus::{Next, Outcome, Probing, Report, Scheduler, Sharing, SlaveConfig};

const POLLS: u32 = 1_000_000;

fn main() -> Result<(), Box<dyn Error>> {
    let probing = Probing {
        interval: Micros::from_secs(5),
        replies_to_recover: 3,
    };
    let sharing = Sharing {
        urgent: vec![0, 1, 2, 3],
        burst_limit: 4,
        probe_share: 10,
    };
    for (slave_count, has_settings) in [12, 64, 256]
        .into_iter()
        .flat_map(|n| [(n, false), (n, true)])
    {
        let slaves: Vec<_> = (1..=slave_count)
            .map(|n| SlaveConfig {
                period: Micros::from_millis(10 * n),
                timeout: Micros(500),
                retries: 3,
            })
            .collect();
        let (mut scheduler, label) = if has_settings {
            (
                Scheduler::with_sharing(&slaves, &probing, &sharing)?,
                " with settings",
            )
        } else {
            (Scheduler::new(&slaves, &probing)?, "")
        };
        let (mut now, mut polls) = (Micros(0), 0);
        let start = Instant::now();
        while polls < POLLS {
            match scheduler.next_poll(now)? {
                Next::Wait(next) => now = next.due,
                Next::Send(poll) => {
                    let outcome = if poll.slave % 8 == 7 {
                        Outcome::Timeout
                    } else {
                        Outcome::Reply
                    };
                    now.0 += poll.timeout.0;
                    scheduler.record(
                        &Report {
                            slave: poll.slave,
                            ticket: poll.ticket,
                            outcome,
                        },
                        now,
                    )?;
                    polls += 1;
                }
            }
        }
        println!(
            "{slave_count} slaves{label}: {:?} a poll",
            start.elapsed() / POLLS
        );
    }
    Ok(())
}
