// Schedules a fieldbus master's polls of its slaves.

pub module

import ./scheduler

pub type Scheduler = scheduler.Scheduler
