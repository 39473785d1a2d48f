mod heap;

use std::{
    fmt::{Debug, Display},
    sync::Mutex,
    thread,
};
use stet_fieldbus::stet::{Error, ErrorKind, Micros};
use stet_fieldbus::{
    Next, Outcome, Poll, Probing, Refusal, Report, RequestRefusal, Scheduler, Sharing, SlaveConfig,
};

const SLAVES: [SlaveConfig; 3] = [SlaveConfig {
    period: Micros::from_millis(50),
    timeout: Micros::from_millis(10),
    retries: 3,
}; 3];

const PROBING: Probing = Probing {
    interval: Micros::from_millis(300),
    replies_to_recover: 2,
};

/// The ends of the ranges that the binding lets through.
const EARLIEST: Micros = Micros(-1 << 60);
const END_OF_TIME: Micros = Micros(1 << 59);
const LAST_SLAVE: usize = 1 << 56;

/// Returns the reason that a call was refused, which mustn't have used the heap.
#[track_caller]
fn refusal<T: Debug, R: Debug>(call: impl FnOnce() -> Result<T, Error<R>>) -> R {
    match heap::watch(call) {
        (Err(Error::Failed(refusal)), false) => refusal,
        (answer, used_heap) => panic!("{answer:?}, used the heap: {used_heap}"),
    }
}

fn start(scheduler: &mut Scheduler, now: Micros) -> Poll {
    match scheduler.next_poll(now) {
        Ok(Next::Send(poll)) => poll,
        other => panic!("{other:?}"),
    }
}

fn report(poll: &Poll, outcome: Outcome) -> Report {
    Report {
        slave: poll.slave,
        ticket: poll.ticket,
        outcome,
    }
}

#[test]
fn a_setting_outside_its_range_is_rejected() {
    /// Makes one change to settings that are otherwise good.
    #[track_caller]
    fn assert_rejected(spoil: fn(&mut Vec<SlaveConfig>, &mut Probing)) {
        let (mut slaves, mut probing) = (vec![SLAVES[0]], PROBING);
        spoil(&mut slaves, &mut probing);
        let rejection = Scheduler::new(&slaves, &probing).err();
        assert_eq!(
            rejection.map(|error| error.kind),
            Some(ErrorKind::InvalidArgument)
        );
    }

    assert_rejected(|slaves, _| slaves.clear());
    assert_rejected(|slaves, _| slaves[0].retries = 0);
    assert_rejected(|slaves, _| slaves[0].period = Micros(0));
    assert_rejected(|slaves, _| slaves[0].timeout = Micros(-1));
    assert_rejected(|_, probing| probing.interval = Micros(i64::MAX));
    assert_rejected(|_, probing| probing.replies_to_recover = 0);
}

#[test]
fn a_sharing_setting_is_taken_only_within_its_range() {
    let rejection = |urgent: &[usize], burst_limit, probe_share| {
        let sharing = Sharing {
            urgent: urgent.to_vec(),
            burst_limit,
            probe_share,
        };
        Scheduler::with_sharing(&SLAVES, &PROBING, &sharing)
            .err()
            .map(|error| error.kind)
    };
    let invalid = Some(ErrorKind::InvalidArgument);
    for share in [i64::MIN, -1, 0, 101, i64::MAX] {
        assert_eq!(rejection(&[], 2, share), invalid);
    }
    for limit in [i64::MIN, -1, 0] {
        assert_eq!(rejection(&[], limit, 100), invalid);
    }
    for slave in [SLAVES.len(), LAST_SLAVE, usize::MAX] {
        assert_eq!(rejection(&[0, slave], 2, 100), invalid);
    }
    assert_eq!(rejection(&[], 1, 1), None);
    assert_eq!(rejection(&[2, 0, 1, 2], i64::MAX, 100), None);
}

#[test]
fn a_rest_thats_too_long_for_the_clock_ends_when_it_does() {
    let slave = SlaveConfig {
        timeout: END_OF_TIME,
        retries: 1,
        ..SLAVES[0]
    };
    let sharing = Sharing {
        urgent: vec![],
        burst_limit: 1,
        probe_share: 1,
    };
    let mut scheduler = Scheduler::with_sharing(&[slave], &PROBING, &sharing).unwrap();
    for now in [Micros(0), PROBING.interval] {
        let timeout = report(&start(&mut scheduler, now), Outcome::Timeout);
        scheduler.record(&timeout, now).unwrap();
    }

    let next = scheduler.next_poll(Micros(END_OF_TIME.0 - 1));
    assert!(matches!(next, Ok(Next::Wait(next)) if next.due == END_OF_TIME));
    let timeout = report(&start(&mut scheduler, END_OF_TIME), Outcome::Timeout);
    assert_eq!(scheduler.record(&timeout, END_OF_TIME).unwrap(), None);
}

/// The binding itself rejects these, and allocates its error's message. See README.md.
#[test]
fn an_argument_beyond_the_bindings_range_leaves_the_scheduler_usable() {
    fn is_rejected<T, R>(answer: Result<T, Error<R>>) -> bool {
        matches!(answer, Err(Error::Call(error)) if error.kind == ErrorKind::InvalidArgument)
    }

    let mut scheduler = Scheduler::new(&SLAVES, &PROBING).unwrap();
    let times = [i64::MIN, EARLIEST.0 - 1, END_OF_TIME.0 + 1, i64::MAX].map(Micros);
    for time in times {
        assert!(is_rejected(scheduler.next_poll(time)));
        assert!(is_rejected(scheduler.request_reading(0, time)));
    }

    let reply = report(&start(&mut scheduler, Micros(0)), Outcome::Reply);
    for time in times {
        assert!(is_rejected(scheduler.record(&reply, time)));
    }
    for slave in [LAST_SLAVE + 1, usize::MAX] {
        let wrong = Report { slave, ..reply };
        assert!(is_rejected(scheduler.record(&wrong, Micros(0))));
    }
    assert_eq!(scheduler.record(&reply, END_OF_TIME).unwrap(), None);
}

#[test]
fn of_several_threads_only_one_gets_the_bus() {
    let scheduler = Mutex::new(Scheduler::new(&SLAVES, &PROBING).unwrap());
    let ask = || scheduler.lock().unwrap().next_poll(Micros(0));
    let answers = thread::scope(|scope| {
        [(); 8]
            .map(|()| scope.spawn(ask))
            .map(|asker| asker.join().unwrap())
    });
    let sent = answers
        .iter()
        .filter(|answer| matches!(answer, Ok(Next::Send(_))));
    let refused = answers
        .iter()
        .filter(|answer| matches!(answer, Err(Error::Failed(Refusal::BusBusy(_)))));
    assert_eq!((sent.count(), refused.count()), (1, 7));
}

#[test]
fn a_new_bus_thread_never_uses_the_heap_even_when_refused() {
    assert_stays_off_the_heap(Scheduler::new(&SLAVES, &PROBING).unwrap());
}

#[test]
fn urgent_polls_and_rests_never_use_the_heap() {
    let sharing = Sharing {
        urgent: vec![1, 2],
        burst_limit: 1,
        probe_share: 3,
    };
    assert_stays_off_the_heap(Scheduler::with_sharing(&SLAVES, &PROBING, &sharing).unwrap());
}

/// The library's own code is proved not to use the heap. This covers the Rust binding around it.
fn assert_stays_off_the_heap(mut scheduler: Scheduler) {
    let mut poll_for_a_while = move || {
        let mut changes = 0;
        for ms in 0..10_000 {
            let now = Micros::from_millis(ms);
            let Next::Send(poll) = scheduler.next_poll(now).unwrap() else {
                continue;
            };
            let is_cut_off = (2_000..5_000).contains(&ms);
            let report = report(
                &poll,
                if is_cut_off {
                    Outcome::Timeout
                } else {
                    Outcome::Reply
                },
            );
            assert!(scheduler.next_poll(now).is_err());
            changes += scheduler.record(&report, now).unwrap().iter().count();
            assert!(scheduler.record(&report, now).is_err());
        }
        changes
    };
    let bus_thread = thread::spawn(move || heap::watch(&mut poll_for_a_while));

    // Each slave died and came back.
    assert_eq!(bus_thread.join().unwrap(), (2 * SLAVES.len(), false));
}

/// Otherwise the tests of the heap would pass just by not seeing it.
#[test]
#[cfg(all(target_os = "linux", target_env = "gnu"))]
fn the_watch_sees_the_schedulers_tables_come_and_go() {
    let (scheduler, allocated) = heap::watch(|| Scheduler::new(&SLAVES, &PROBING).unwrap());
    let ((), freed) = heap::watch(|| drop(scheduler));
    assert_eq!((allocated, freed), (true, true));
}

#[test]
fn no_refusal_uses_the_heap() {
    let mut scheduler = Scheduler::new(&SLAVES, &PROBING).unwrap();
    let now = Micros::from_millis(10);
    let poll = start(&mut scheduler, now);
    let reply = report(&poll, Outcome::Reply);

    for time in [now, END_OF_TIME] {
        let refused = refusal(|| scheduler.next_poll(time));
        assert_eq!(refused, Refusal::BusBusy(poll));
    }
    for (slave, ticket) in [(1, 0), (SLAVES.len(), 0), (LAST_SLAVE, 0), (0, u64::MAX)] {
        let wrong = Report {
            slave,
            ticket,
            ..reply
        };
        let refused = refusal(|| scheduler.record(&wrong, now));
        assert_eq!(refused, Refusal::WrongPoll(poll));
    }
    let refused = refusal(|| scheduler.record(&reply, Micros(0)));
    assert_eq!(refused, Refusal::TimeWentBack);

    scheduler.record(&reply, now).unwrap();
    let refused = refusal(|| scheduler.record(&reply, now));
    assert_eq!(refused, Refusal::NothingOutstanding);
    let refused = refusal(|| scheduler.next_poll(Micros(0)));
    assert_eq!(refused, Refusal::TimeWentBack);
}

#[test]
fn a_negative_time_is_refused_without_the_heap() {
    for time in [Micros(-1), EARLIEST] {
        let mut scheduler = Scheduler::new(&SLAVES, &PROBING).unwrap();
        let refused = refusal(|| scheduler.next_poll(time));
        assert_eq!(refused, Refusal::TimeWentBack);

        let reply = report(&start(&mut scheduler, Micros(0)), Outcome::Reply);
        let refused = refusal(|| scheduler.record(&reply, time));
        assert_eq!(refused, Refusal::TimeWentBack);
        assert_eq!(scheduler.record(&reply, Micros(0)).unwrap(), None);
    }
}

#[test]
fn a_new_threads_requests_never_use_the_heap() {
    let mut scheduler = Scheduler::new(&SLAVES[..1], &PROBING).unwrap();
    let mut read_on_request = move || {
        for ms in 0..1_000 {
            // The second poll is for the request that came during the first.
            let now = Micros::from_millis(ms);
            scheduler.request_reading(0, now).unwrap();
            let first = report(&start(&mut scheduler, now), Outcome::Reply);
            scheduler.request_reading(0, now).unwrap();
            scheduler.record(&first, now).unwrap();
            let second = report(&start(&mut scheduler, now), Outcome::Reply);
            scheduler.record(&second, now).unwrap();
            assert!(matches!(scheduler.next_poll(now), Ok(Next::Wait(_))));
        }
    };
    let bus_thread = thread::spawn(move || heap::watch(&mut read_on_request));
    assert_eq!(bus_thread.join().unwrap(), ((), false));
}

#[test]
fn no_refused_request_uses_the_heap() {
    let mut scheduler = Scheduler::new(&SLAVES[..1], &PROBING).unwrap();
    let now = Micros::from_millis(10);
    for _ in 0..SLAVES[0].retries {
        let timeout = report(&start(&mut scheduler, now), Outcome::Timeout);
        scheduler.record(&timeout, now).unwrap();
    }

    for slave in [i64::MIN, -1, 1, i64::MAX] {
        let refused = refusal(|| scheduler.request_reading(slave, END_OF_TIME));
        assert_eq!(refused, RequestRefusal::NoSuchSlave);
    }
    for time in [EARLIEST, Micros(-1), Micros(now.0 - 1)] {
        let refused = refusal(|| scheduler.request_reading(0, time));
        assert_eq!(refused, RequestRefusal::TimeWentBack);
    }
    for time in [now, END_OF_TIME] {
        let refused = refusal(|| scheduler.request_reading(0, time));
        assert_eq!(refused, RequestRefusal::SlaveIsDead);
    }
}

#[test]
fn polling_goes_on_after_a_request_at_the_end_of_time() {
    let mut scheduler = Scheduler::new(&SLAVES, &PROBING).unwrap();
    for slave in 0..SLAVES.len() {
        let now = Micros::from_millis(slave as i64);
        let poll = start(&mut scheduler, now);
        assert_eq!(poll.slave, slave);
        scheduler.request_reading(2, END_OF_TIME).unwrap();
        let reply = report(&poll, Outcome::Reply);
        scheduler.record(&reply, now).unwrap();
    }
}

#[test]
fn one_poll_serves_the_requests_of_several_threads() {
    let mut scheduler = Scheduler::new(&SLAVES[..1], &PROBING).unwrap();
    let now = Micros::from_millis(10);
    let reply = report(&start(&mut scheduler, now), Outcome::Reply);

    // Some requests may come before the report, and some after it.
    let shared = Mutex::new(&mut scheduler);
    thread::scope(|scope| {
        for index in 0..8 {
            scope.spawn(|| shared.lock().unwrap().request_reading(0, now).unwrap());
            if index == 3 {
                scope.spawn(|| shared.lock().unwrap().record(&reply, now).unwrap());
            }
        }
    });

    let reply = report(&start(&mut scheduler, now), Outcome::Reply);
    scheduler.record(&reply, now).unwrap();
    let next = scheduler.next_poll(now);
    assert!(matches!(next, Ok(Next::Wait(next)) if next.due == SLAVES[0].period));
}

#[test]
fn each_refusal_prints_its_reason() {
    fn text<T: Debug>(answer: Result<T, impl Display>) -> String {
        answer.unwrap_err().to_string()
    }

    let went_back = "the time is negative, or earlier than in a previous call";
    let slaves = SLAVES.map(|slave| SlaveConfig {
        retries: 1,
        ..slave
    });
    let mut scheduler = Scheduler::new(&slaves, &PROBING).unwrap();
    let timeout = Report {
        slave: 0,
        ticket: 0,
        outcome: Outcome::Timeout,
    };
    assert_eq!(
        text(scheduler.record(&timeout, Micros::from_millis(-1))),
        "no poll is outstanding"
    );

    let [early, now] = [4, 5].map(Micros::from_millis);
    start(&mut scheduler, now);
    let wrong = Report {
        slave: 1,
        ..timeout
    };
    assert_eq!(
        text(scheduler.next_poll(early)),
        "poll 0 of slave 0 hasn't been reported yet"
    );
    assert_eq!(
        text(scheduler.record(&wrong, early)),
        "expected a report on poll 0 of slave 0"
    );
    assert_eq!(
        text(scheduler.request_reading(3, early)),
        "the slave isn't on the bus"
    );
    assert_eq!(text(scheduler.record(&timeout, early)), went_back);
    assert_eq!(text(scheduler.request_reading(0, early)), went_back);

    scheduler.record(&timeout, now).unwrap();
    assert_eq!(text(scheduler.request_reading(0, now)), "the slave is dead");
}

/// A new case would stop this from compiling, as it would a gateway that makes no requests.
#[test]
fn a_gateway_can_match_on_the_same_four_refusals() {
    let mut scheduler = Scheduler::new(&SLAVES, &PROBING).unwrap();
    match refusal(|| scheduler.next_poll(Micros(-1))) {
        Refusal::TimeWentBack => {}
        Refusal::BusBusy(_) | Refusal::WrongPoll(_) | Refusal::NothingOutstanding => panic!(),
    }
}
