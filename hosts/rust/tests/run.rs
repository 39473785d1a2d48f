use std::{
    cell::{Cell, RefCell},
    future::{pending, Future},
    task::{Context, Waker},
    thread::sleep,
    time::{Duration, Instant},
};
use stet_fieldbus_loop::stet::{block_on, BoxError, Error, ErrorKind, Micros};
use stet_fieldbus_loop::{
    run, run_with_sharing, Bus, BusExchange, Halt, Health, Outcome, Poll, Probing, Report, Sharing,
    SlaveConfig,
};

const SLAVES: [SlaveConfig; 3] = [SlaveConfig {
    period: Micros::from_millis(50),
    timeout: Micros::from_millis(10),
    retries: 3,
}; 3];

const PROBING: Probing = Probing {
    interval: Micros::from_millis(300),
    replies_to_recover: 2,
};

type Answer = Result<BusExchange, BoxError>;

/// Answers each poll with a function, and keeps the time that it was sent.
struct ScriptedBus {
    answer: fn(Poll) -> Answer,
    sent: RefCell<Vec<Instant>>,
}

impl Bus for ScriptedBus {
    async fn exchange(&self, poll: Poll) -> Answer {
        self.sent.borrow_mut().push(Instant::now());
        (self.answer)(poll)
    }

    fn health_changed(&self, _slave: usize, _health: Health) -> Result<(), BoxError> {
        Ok(())
    }
}

fn run_with(
    slaves: &[SlaveConfig],
    answer: fn(Poll) -> Answer,
) -> (Result<(), Error<Halt>>, Vec<Instant>) {
    let bus = ScriptedBus {
        answer,
        sent: RefCell::default(),
    };
    let result = block_on(run(slaves, &PROBING, &bus));
    (result, bus.sent.into_inner())
}

fn timeout(slave: usize, ticket: u64) -> Answer {
    Ok(BusExchange::Reported(Report {
        slave,
        ticket,
        outcome: Outcome::Timeout,
    }))
}

#[test]
fn probes_are_an_interval_apart_on_the_real_clock() {
    let (result, sent) = run_with(
        &[SlaveConfig {
            retries: 1,
            ..SLAVES[0]
        }],
        |poll| match poll.ticket {
            0..3 => timeout(poll.slave, poll.ticket),
            _ => Ok(BusExchange::Stop),
        },
    );
    result.unwrap();
    let interval = Duration::try_from(PROBING.interval).unwrap();
    assert_eq!(sent.len(), 4);
    assert!(sent.windows(2).all(|pair| pair[1] - pair[0] >= interval));
}

#[test]
fn a_report_on_another_poll_ends_the_loop() {
    let wrong_slave = |poll: Poll| timeout(poll.slave + 1, poll.ticket);
    let wrong_ticket = |poll: Poll| timeout(poll.slave, poll.ticket + 1);
    for answer in [wrong_slave, wrong_ticket] {
        let (result, sent) = run_with(&SLAVES, answer);
        assert!(
            matches!(
                result,
                Err(Error::Failed(Halt::BadReport(Poll {
                    slave: 0,
                    ticket: 0,
                    ..
                })))
            ),
            "{result:?}"
        );
        assert_eq!(sent.len(), 1);
    }
}

/// The binding itself rejects this number, so it isn't a `BadReport`. See NOTES.md.
#[test]
fn a_report_beyond_the_bindings_range_ends_the_loop() {
    let (result, sent) = run_with(&SLAVES, |poll| timeout(usize::MAX, poll.ticket));
    assert!(
        matches!(&result, Err(Error::Call(error)) if error.kind == ErrorKind::Aborted),
        "{result:?}"
    );
    assert_eq!(sent.len(), 1);
}

#[test]
fn an_error_from_the_serial_port_comes_back_to_the_gateway() {
    let (result, sent) = run_with(&SLAVES, |_| Err("the port is gone".into()));
    let Err(Error::Call(error)) = result else {
        panic!("{result:?}")
    };
    assert_eq!(error.cause.unwrap().to_string(), "the port is gone");
    assert_eq!(sent.len(), 1);
}

/// Times out on every poll, and can't take the news of a death.
struct BrokenAlarm {
    sent: Cell<usize>,
}

impl Bus for BrokenAlarm {
    async fn exchange(&self, poll: Poll) -> Answer {
        self.sent.set(self.sent.get() + 1);
        assert!(!poll.is_probe, "run carried on after the error");
        timeout(poll.slave, poll.ticket)
    }

    fn health_changed(&self, _slave: usize, _health: Health) -> Result<(), BoxError> {
        Err("the alarm is gone".into())
    }
}

#[test]
fn an_error_from_health_changed_comes_back_to_the_gateway() {
    let bus = BrokenAlarm { sent: Cell::new(0) };
    let result = block_on(run(&SLAVES[..1], &PROBING, &bus));
    let Err(Error::Call(error)) = result else {
        panic!("{result:?}")
    };
    assert_eq!(error.cause.unwrap().to_string(), "the alarm is gone");
    assert_eq!(bus.sent.get(), 3);
}

#[test]
fn dropping_the_future_ends_the_loop_while_it_sleeps() {
    let slaves = [SlaveConfig {
        retries: 1,
        ..SLAVES[0]
    }];
    let bus = ScriptedBus {
        answer: |poll| timeout(poll.slave, poll.ticket),
        sent: RefCell::default(),
    };
    let mut running = Box::pin(run(&slaves, &PROBING, &bus));
    while bus.sent.borrow().is_empty() {
        assert!(running
            .as_mut()
            .poll(&mut Context::from_waker(Waker::noop()))
            .is_pending());
    }

    drop(running);
    sleep(2 * Duration::try_from(PROBING.interval).unwrap());
    assert_eq!(bus.sent.borrow().len(), 1);
}

#[test]
fn the_future_can_be_dropped_when_a_blocking_bus_is_never_idle() {
    // Each poll takes a whole period, so a slave is always due.
    const PERIOD: Duration = Duration::from_millis(5);
    let slaves = SLAVES.map(|slave| SlaveConfig {
        period: PERIOD.into(),
        ..slave
    });
    let bus = ScriptedBus {
        answer: |poll| {
            // Without this, a loop that kept the thread would hang the test.
            assert!(poll.ticket < 400, "run never gave the thread back");
            sleep(PERIOD);
            Ok(BusExchange::Reported(Report {
                slave: poll.slave,
                ticket: poll.ticket,
                outcome: Outcome::Reply,
            }))
        },
        sent: RefCell::default(),
    };
    let mut running = Box::pin(run(&slaves, &PROBING, &bus));
    while bus.sent.borrow().is_empty() {
        assert!(running
            .as_mut()
            .poll(&mut Context::from_waker(Waker::noop()))
            .is_pending());
    }

    // The loop is ready to go on by the time that it's dropped.
    let sent = bus.sent.borrow().len();
    sleep(2 * PERIOD);
    drop(running);
    sleep(2 * PERIOD);
    assert_eq!(bus.sent.borrow().len(), sent);
}

#[test]
fn a_bad_sharing_setting_is_rejected_before_any_poll() {
    for (urgent, burst_limit, probe_share) in [(0, 2, 0), (0, 2, 101), (0, 0, 100), (3, 2, 100)] {
        let sharing = Sharing {
            urgent: vec![urgent],
            burst_limit,
            probe_share,
        };
        let bus = ScriptedBus {
            answer: |_| Ok(BusExchange::Stop),
            sent: RefCell::default(),
        };
        let result = block_on(run_with_sharing(&SLAVES, &PROBING, &sharing, &bus));
        assert!(
            matches!(&result, Err(Error::Call(error)) if error.kind == ErrorKind::InvalidArgument),
            "{result:?}"
        );
        assert!(bus.sent.borrow().is_empty());
    }
}

#[test]
fn probes_are_a_rest_apart_on_the_real_clock() {
    let slaves = SLAVES.map(|slave| SlaveConfig {
        retries: 1,
        ..slave
    });
    let sharing = Sharing {
        urgent: vec![],
        burst_limit: 1,
        probe_share: 10,
    };
    let bus = ScriptedBus {
        answer: |poll| match poll.ticket {
            0..5 => timeout(poll.slave, poll.ticket),
            _ => Ok(BusExchange::Stop),
        },
        sent: RefCell::default(),
    };
    block_on(run_with_sharing(&slaves, &PROBING, &sharing, &bus)).unwrap();

    // The clock is read in whole microseconds.
    let rest = Duration::from_millis(90) - Duration::from_micros(1);
    let probes = &bus.sent.borrow()[slaves.len()..];
    assert_eq!(probes.len(), 3);
    assert!(probes.windows(2).all(|pair| pair[1] - pair[0] >= rest));
}

#[test]
fn the_future_can_be_dropped_however_short_or_long_the_rests_are() {
    // A probe is always due, and the rests are 1 µs, 2 µs, 51 µs and longer than the clock.
    for timeout_us in [99, 198, 5_000, 1 << 59] {
        let slaves = SLAVES.map(|slave| SlaveConfig {
            timeout: Micros(timeout_us),
            retries: 1,
            ..slave
        });
        let probing = Probing {
            interval: Micros(1),
            ..PROBING
        };
        let probe_share = if timeout_us > 5_000 { 1 } else { 99 };
        let sharing = Sharing {
            urgent: vec![1],
            burst_limit: 1,
            probe_share,
        };
        let bus = ScriptedBus {
            answer: |poll| {
                assert!(poll.ticket < 400, "run never gave the thread back");
                sleep(Duration::from_millis(5));
                timeout(poll.slave, poll.ticket)
            },
            sent: RefCell::default(),
        };
        let mut running = Box::pin(run_with_sharing(&slaves, &probing, &sharing, &bus));
        while bus.sent.borrow().len() <= slaves.len() {
            assert!(running
                .as_mut()
                .poll(&mut Context::from_waker(Waker::noop()))
                .is_pending());
        }

        let sent = bus.sent.borrow().len();
        drop(running);
        sleep(Duration::from_millis(10));
        assert_eq!(bus.sent.borrow().len(), sent);
    }
}

#[test]
fn the_future_can_be_dropped_however_short_the_probe_interval_is() {
    for interval in [1, 2, 10, 999].map(Micros) {
        let slaves = [SlaveConfig {
            retries: 1,
            ..SLAVES[0]
        }];
        let probing = Probing {
            interval,
            ..PROBING
        };
        let bus = ScriptedBus {
            answer: |poll| {
                assert!(poll.ticket < 400, "run never gave the thread back");
                sleep(Duration::from_millis(5));
                timeout(poll.slave, poll.ticket)
            },
            sent: RefCell::default(),
        };
        let mut running = Box::pin(run(&slaves, &probing, &bus));
        while bus.sent.borrow().len() <= slaves.len() {
            assert!(running
                .as_mut()
                .poll(&mut Context::from_waker(Waker::noop()))
                .is_pending());
        }

        let sent = bus.sent.borrow().len();
        drop(running);
        sleep(Duration::from_millis(10));
        assert_eq!(bus.sent.borrow().len(), sent);
    }
}

/// Never finishes a poll, though it leaves the thread free for others.
struct StuckBus {
    sent: Cell<usize>,
}

impl Bus for StuckBus {
    async fn exchange(&self, _poll: Poll) -> Answer {
        self.sent.set(self.sent.get() + 1);
        pending().await
    }

    fn health_changed(&self, _slave: usize, _health: Health) -> Result<(), BoxError> {
        Ok(())
    }
}

#[test]
fn no_poll_starts_while_an_async_one_is_overdue() {
    let bus = StuckBus { sent: Cell::new(0) };
    let mut running = Box::pin(run(&SLAVES, &PROBING, &bus));

    // The other slaves are due throughout, and each pause is the poll's whole timeout.
    for _ in 0..20 {
        assert!(running
            .as_mut()
            .poll(&mut Context::from_waker(Waker::noop()))
            .is_pending());
        sleep(SLAVES[0].timeout.try_into().unwrap());
    }

    drop(running);
    assert_eq!(bus.sent.get(), 1);
}
