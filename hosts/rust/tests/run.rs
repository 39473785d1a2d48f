use std::{
    cell::{Cell, RefCell},
    future::{pending, Future},
    pin::Pin,
    task::{Context, Waker},
    thread::sleep,
    time::{Duration, Instant},
};
use stet_fieldbus_loop::stet::{block_on, BoxError, Error, ErrorKind, Micros};
use stet_fieldbus_loop::{
    run, run_with_sharing, Bus, BusExchange, Halt, Health, Outcome, Poll, Probing, Report, Sharing,
    SlaveConfig,
};

const SLAVES: [SlaveConfig; 3] = [SlaveConfig {
    period: Micros::from_millis(50),
    timeout: Micros::from_millis(10),
    retries: 3,
}; 3];

/// Each of these dies of its first timeout.
const FRAIL_SLAVES: [SlaveConfig; 3] = [SlaveConfig {
    retries: 1,
    ..SLAVES[0]
}; 3];

const PROBING: Probing = Probing {
    interval: Micros::from_millis(300),
    replies_to_recover: 2,
};

type Answer = Result<BusExchange, BoxError>;

/// Answers each poll with a function, and keeps the time that it was sent.
struct ScriptedBus {
    answer: fn(Poll) -> Answer,
    sent: RefCell<Vec<Instant>>,
}

impl ScriptedBus {
    fn new(answer: fn(Poll) -> Answer) -> Self {
        Self {
            answer,
            sent: RefCell::default(),
        }
    }

    fn polls(&self) -> usize {
        self.sent.borrow().len()
    }
}

impl Bus for ScriptedBus {
    async fn exchange(&self, poll: Poll) -> Answer {
        self.sent.borrow_mut().push(Instant::now());
        (self.answer)(poll)
    }

    fn health_changed(&self, _slave: usize, _health: Health) -> Result<(), BoxError> {
        Ok(())
    }
}

fn run_with(
    slaves: &[SlaveConfig],
    answer: fn(Poll) -> Answer,
) -> (Result<(), Error<Halt>>, Vec<Instant>) {
    let bus = ScriptedBus::new(answer);
    let result = block_on(run(slaves, &PROBING, &bus));
    (result, bus.sent.into_inner())
}

fn reported(slave: usize, ticket: u64, outcome: Outcome) -> Answer {
    Ok(BusExchange::Reported(Report {
        slave,
        ticket,
        outcome,
    }))
}

fn timeout(slave: usize, ticket: u64) -> Answer {
    reported(slave, ticket, Outcome::Timeout)
}

const BLOCKS_FOR: Duration = Duration::from_millis(5);

/// Keeps the thread for the whole of the poll.
fn blocking(poll: Poll, outcome: Outcome) -> Answer {
    // Without this, a loop that kept the thread would hang the test.
    assert!(poll.ticket < 400, "run never gave the thread back");
    sleep(BLOCKS_FOR);
    reported(poll.slave, poll.ticket, outcome)
}

/// Lets the loop go on until it gives the thread back, which it has to do without ending.
#[track_caller]
fn resume(running: Pin<&mut impl Future>) {
    assert!(running
        .poll(&mut Context::from_waker(Waker::noop()))
        .is_pending());
}

/// A loop that has given the thread back, and how many polls it had sent by then.
struct Suspended<'a, F> {
    running: Pin<Box<F>>,
    bus: &'a ScriptedBus,
    polls: usize,
}

impl<'a, F: Future> Suspended<'a, F> {
    /// Drives the loop until it has sent at least this many polls.
    #[track_caller]
    fn after_polls(polls: usize, running: F, bus: &'a ScriptedBus) -> Self {
        let mut running = Box::pin(running);
        while bus.polls() < polls {
            resume(running.as_mut());
        }
        Self {
            running,
            bus,
            polls: bus.polls(),
        }
    }

    /// Drops the loop, which mustn't have sent another poll by the end of `watch_for`.
    #[track_caller]
    fn assert_ends_when_dropped(self, watch_for: Duration) {
        drop(self.running);
        sleep(watch_for);
        assert_eq!(self.bus.polls(), self.polls);
    }
}

#[test]
fn probes_are_an_interval_apart_on_the_real_clock() {
    let (result, sent) = run_with(&FRAIL_SLAVES[..1], |poll| match poll.ticket {
        0..3 => timeout(poll.slave, poll.ticket),
        _ => Ok(BusExchange::Stop),
    });
    result.unwrap();
    let interval = Duration::try_from(PROBING.interval).unwrap();
    assert_eq!(sent.len(), 4);
    assert!(sent.windows(2).all(|pair| pair[1] - pair[0] >= interval));
}

#[test]
fn a_report_on_another_poll_ends_the_loop() {
    let wrong_slave = |poll: Poll| timeout(poll.slave + 1, poll.ticket);
    let wrong_ticket = |poll: Poll| timeout(poll.slave, poll.ticket + 1);
    for answer in [wrong_slave, wrong_ticket] {
        let (result, sent) = run_with(&SLAVES, answer);
        assert!(
            matches!(
                result,
                Err(Error::Failed(Halt::BadReport(Poll {
                    slave: 0,
                    ticket: 0,
                    ..
                })))
            ),
            "{result:?}"
        );
        assert_eq!(sent.len(), 1);
    }
}

/// The binding itself rejects this number, so it isn't a `BadReport`. See NOTES.md.
#[test]
fn a_report_beyond_the_bindings_range_ends_the_loop() {
    let (result, sent) = run_with(&SLAVES, |poll| timeout(usize::MAX, poll.ticket));
    assert!(
        matches!(&result, Err(Error::Call(error)) if error.kind == ErrorKind::Aborted),
        "{result:?}"
    );
    assert_eq!(sent.len(), 1);
}

#[test]
fn an_error_from_the_serial_port_comes_back_to_the_gateway() {
    let (result, sent) = run_with(&SLAVES, |_| Err("the port is gone".into()));
    let Err(Error::Call(error)) = result else {
        panic!("{result:?}")
    };
    assert_eq!(error.cause.unwrap().to_string(), "the port is gone");
    assert_eq!(sent.len(), 1);
}

/// Times out on every poll, and can't take the news of a death.
struct BrokenAlarm {
    sent: Cell<usize>,
}

impl Bus for BrokenAlarm {
    async fn exchange(&self, poll: Poll) -> Answer {
        self.sent.set(self.sent.get() + 1);
        assert!(!poll.is_probe, "run carried on after the error");
        timeout(poll.slave, poll.ticket)
    }

    fn health_changed(&self, _slave: usize, _health: Health) -> Result<(), BoxError> {
        Err("the alarm is gone".into())
    }
}

#[test]
fn an_error_from_health_changed_comes_back_to_the_gateway() {
    let bus = BrokenAlarm { sent: Cell::new(0) };
    let result = block_on(run(&SLAVES[..1], &PROBING, &bus));
    let Err(Error::Call(error)) = result else {
        panic!("{result:?}")
    };
    assert_eq!(error.cause.unwrap().to_string(), "the alarm is gone");
    assert_eq!(bus.sent.get(), 3);
}

#[test]
fn dropping_the_future_ends_the_loop_while_it_sleeps() {
    let bus = ScriptedBus::new(|poll| timeout(poll.slave, poll.ticket));
    let suspended = Suspended::after_polls(1, run(&FRAIL_SLAVES[..1], &PROBING, &bus), &bus);
    suspended.assert_ends_when_dropped(2 * Duration::try_from(PROBING.interval).unwrap());
    assert_eq!(bus.polls(), 1);
}

#[test]
fn the_future_can_be_dropped_when_a_blocking_bus_is_never_idle() {
    // Each poll takes a whole period, so a slave is always due.
    let period = BLOCKS_FOR.into();
    let slaves = SLAVES.map(|slave| SlaveConfig { period, ..slave });
    let bus = ScriptedBus::new(|poll| blocking(poll, Outcome::Reply));
    let suspended = Suspended::after_polls(1, run(&slaves, &PROBING, &bus), &bus);

    // The loop is ready to go on by the time that it's dropped.
    sleep(2 * BLOCKS_FOR);
    suspended.assert_ends_when_dropped(2 * BLOCKS_FOR);
}

#[test]
fn a_bad_sharing_setting_is_rejected_before_any_poll() {
    for (urgent, burst_limit, probe_share) in [(0, 2, 0), (0, 2, 101), (0, 0, 100), (3, 2, 100)] {
        let sharing = Sharing {
            urgent: vec![urgent],
            burst_limit,
            probe_share,
        };
        let bus = ScriptedBus::new(|_| Ok(BusExchange::Stop));
        let result = block_on(run_with_sharing(&SLAVES, &PROBING, &sharing, &bus));
        assert!(
            matches!(&result, Err(Error::Call(error)) if error.kind == ErrorKind::InvalidArgument),
            "{result:?}"
        );
        assert_eq!(bus.polls(), 0);
    }
}

#[test]
fn probes_are_a_rest_apart_on_the_real_clock() {
    let sharing = Sharing {
        urgent: vec![],
        burst_limit: 1,
        probe_share: 10,
    };
    let bus = ScriptedBus::new(|poll| match poll.ticket {
        0..5 => timeout(poll.slave, poll.ticket),
        _ => Ok(BusExchange::Stop),
    });
    block_on(run_with_sharing(&FRAIL_SLAVES, &PROBING, &sharing, &bus)).unwrap();

    // The clock is read in whole microseconds.
    let rest = Duration::from_millis(90) - Duration::from_micros(1);
    let probes = &bus.sent.borrow()[FRAIL_SLAVES.len()..];
    assert_eq!(probes.len(), 3);
    assert!(probes.windows(2).all(|pair| pair[1] - pair[0] >= rest));
}

#[test]
fn the_future_can_be_dropped_however_short_or_long_the_rests_are() {
    // A probe is always due, and the rests are 1 µs, 2 µs, 51 µs and longer than the clock.
    for (timeout_us, probe_share) in [(99, 99), (198, 99), (5_000, 99), (1 << 59, 1)] {
        let timeout = Micros(timeout_us);
        let slaves = FRAIL_SLAVES.map(|slave| SlaveConfig { timeout, ..slave });
        let probing = Probing {
            interval: Micros(1),
            ..PROBING
        };
        let sharing = Sharing {
            urgent: vec![1],
            burst_limit: 1,
            probe_share,
        };
        let bus = ScriptedBus::new(|poll| blocking(poll, Outcome::Timeout));
        let running = run_with_sharing(&slaves, &probing, &sharing, &bus);

        // That's a death for each slave, and then a probe.
        Suspended::after_polls(slaves.len() + 1, running, &bus)
            .assert_ends_when_dropped(2 * BLOCKS_FOR);
    }
}

#[test]
fn the_future_can_be_dropped_however_short_the_probe_interval_is() {
    for interval in [1, 2, 10, 999].map(Micros) {
        let probing = Probing {
            interval,
            ..PROBING
        };
        let bus = ScriptedBus::new(|poll| blocking(poll, Outcome::Timeout));
        let running = run(&FRAIL_SLAVES[..1], &probing, &bus);

        // That's the slave's death, and then a probe.
        Suspended::after_polls(2, running, &bus).assert_ends_when_dropped(2 * BLOCKS_FOR);
    }
}

/// Never finishes a poll, though it leaves the thread free for others.
struct StuckBus {
    sent: Cell<usize>,
}

impl Bus for StuckBus {
    async fn exchange(&self, _poll: Poll) -> Answer {
        self.sent.set(self.sent.get() + 1);
        pending().await
    }

    fn health_changed(&self, _slave: usize, _health: Health) -> Result<(), BoxError> {
        Ok(())
    }
}

#[test]
fn no_poll_starts_while_an_async_one_is_overdue() {
    let bus = StuckBus { sent: Cell::new(0) };
    let mut running = Box::pin(run(&SLAVES, &PROBING, &bus));

    // The other slaves are due throughout, and each sleep is the poll's whole timeout.
    for _ in 0..20 {
        resume(running.as_mut());
        sleep(SLAVES[0].timeout.try_into().unwrap());
    }

    drop(running);
    assert_eq!(bus.sent.get(), 1);
}
