use std::alloc::{GlobalAlloc, Layout, System};
use std::{cell::Cell, sync::Mutex, thread};
use stet_fieldbus::stet::{Error, ErrorKind, Micros};
use stet_fieldbus::{Next, Outcome, Poll, Probing, Refusal, Report, Scheduler, SlaveConfig};

const SLAVES: [SlaveConfig; 3] = [SlaveConfig {
    period: Micros::from_millis(50),
    timeout: Micros::from_millis(10),
    retries: 3,
}; 3];

const PROBING: Probing = Probing {
    interval: Micros::from_millis(300),
    replies_to_recover: 2,
};

thread_local! { static HEAP_CALLS: Cell<usize> = const { Cell::new(0) }; }

/// Counts each thread's allocations and frees.
struct Counting;

unsafe impl GlobalAlloc for Counting {
    unsafe fn alloc(&self, layout: Layout) -> *mut u8 {
        HEAP_CALLS.set(HEAP_CALLS.get() + 1);
        System.alloc(layout)
    }

    unsafe fn dealloc(&self, pointer: *mut u8, layout: Layout) {
        HEAP_CALLS.set(HEAP_CALLS.get() + 1);
        System.dealloc(pointer, layout)
    }
}

#[global_allocator]
static ALLOCATOR: Counting = Counting;

fn report(poll: &Poll, outcome: Outcome) -> Report {
    Report {
        slave: poll.slave,
        ticket: poll.ticket,
        outcome,
    }
}

#[test]
fn a_setting_outside_its_range_is_rejected() {
    let rejection = |slaves: &[SlaveConfig], probing| {
        Scheduler::new(slaves, &probing)
            .err()
            .map(|error| error.kind)
    };
    let invalid = Some(ErrorKind::InvalidArgument);
    let slave = SLAVES[0];
    assert_eq!(rejection(&[], PROBING), invalid);
    assert_eq!(
        rejection(
            &[SlaveConfig {
                retries: 0,
                ..slave
            }],
            PROBING
        ),
        invalid
    );
    assert_eq!(
        rejection(
            &[SlaveConfig {
                period: Micros(0),
                ..slave
            }],
            PROBING
        ),
        invalid
    );
    assert_eq!(
        rejection(
            &[SlaveConfig {
                timeout: Micros(-1),
                ..slave
            }],
            PROBING
        ),
        invalid
    );
    assert_eq!(
        rejection(
            &[slave],
            Probing {
                interval: Micros(i64::MAX),
                ..PROBING
            }
        ),
        invalid
    );
    assert_eq!(
        rejection(
            &[slave],
            Probing {
                replies_to_recover: 0,
                ..PROBING
            }
        ),
        invalid
    );
}

#[test]
fn a_bad_time_leaves_the_scheduler_usable() {
    let mut scheduler = Scheduler::new(&SLAVES, &PROBING).unwrap();
    assert!(matches!(
        scheduler.next_poll(Micros(-1)),
        Err(Error::Call(_))
    ));
    assert!(matches!(scheduler.next_poll(Micros(0)), Ok(Next::Send(_))));
}

#[test]
fn of_several_threads_only_one_gets_the_bus() {
    let scheduler = Mutex::new(Scheduler::new(&SLAVES, &PROBING).unwrap());
    let ask = || scheduler.lock().unwrap().next_poll(Micros(0));
    let answers = thread::scope(|scope| {
        [(); 8]
            .map(|()| scope.spawn(ask))
            .map(|asker| asker.join().unwrap())
    });
    let sent = answers
        .iter()
        .filter(|answer| matches!(answer, Ok(Next::Send(_))));
    let refused = answers
        .iter()
        .filter(|answer| matches!(answer, Err(Error::Failed(Refusal::BusBusy(_)))));
    assert_eq!((sent.count(), refused.count()), (1, 7));
}

/// The library's own code is proved not to use the heap. This covers the Rust binding around it.
#[test]
fn a_new_bus_thread_never_uses_the_heap_even_when_refused() {
    let mut scheduler = Scheduler::new(&SLAVES, &PROBING).unwrap();
    let bus_thread = thread::spawn(move || {
        let heap_calls_before = HEAP_CALLS.get();
        let mut changes = 0;
        for ms in 0..10_000 {
            let now = Micros::from_millis(ms);
            let Next::Send(poll) = scheduler.next_poll(now).unwrap() else {
                continue;
            };
            let is_cut_off = (2_000..5_000).contains(&ms);
            let report = report(
                &poll,
                if is_cut_off {
                    Outcome::Timeout
                } else {
                    Outcome::Reply
                },
            );
            assert!(scheduler.next_poll(now).is_err());
            changes += scheduler.record(&report, now).unwrap().iter().count();
            assert!(scheduler.record(&report, now).is_err());
        }
        (changes, HEAP_CALLS.get() - heap_calls_before)
    });

    // Each slave died and came back.
    assert_eq!(bus_thread.join().unwrap(), (2 * SLAVES.len(), 0));
}
