// Compares the scheduler and `run` with a plain model, which keeps logs of the polls and requests,
// and works out the rest from those each time.

import sim
import ../config { Percent, Probing, Sharing, SlaveConfig }
import ../health { Health, Outcome }
import ../fieldbus { Report, RequestRefusal, Scheduler, Upcoming }
import ../fieldbus_loop { Bus, run, run_with_sharing }
import ./fake_bus { Answer, FakeBus }

// Times are a few milliseconds, so that ties and overloads are common.
type Small = Int where 1 <= it <= 4
data Device { period: Small, timeout: Small, retries: Small, is_urgent: Bool }
type Group = urgent | other
data Settings { burst_limit: Small, share: Percent }
data Turn { delay: Small?, length: Small?, outcome: Outcome, is_misreported: Bool, sleeps: Bool }
data Logged { slave: Int, started: Duration, ended: Duration, outcome: Outcome }

// It may be for a slave that isn't on the bus.
type Position = Int where 0 <= it <= 4

// How far a request's time is from the gateway's clock.
type Skew = exact | ahead(Small) | behind(Small) | calendar
data Wish { slave: Position, delay: Small?, skew: Skew }
data Wishes { before_poll: [Wish?; 2], during_poll: [Wish?; 2] }
data Request { slave: Int, at: Duration, polls_started: Int, is_during_own_poll: Bool }

data Model {
  devices: List<Device>,
  interval: Int,
  to_recover: Int,
  settings: Settings?,
  period_unit: Duration = 1ms,
  log: List<Logged> = [],
  requests: List<Request> = [],
  // The urgent polls that started while another was ready, since the other group's last poll.
  passed: Int = 0,
  rest_ends: Duration = 0s,
  // The latest time of choosing or recording.
  accepted: Duration = 0s,
}

fn Model.new(
  first: Device,
  others: [Device?],
  interval: Small,
  to_recover: Small,
  settings: Settings?,
) -> Model {
  var devices: List<Device> = [first]
  devices.append(others.filter_map(device => device))
  Model { devices, interval: interval * 3, to_recover, settings }
}

fn Model.slaves(self) -> List<SlaveConfig> {
  @devices.map(each => SlaveConfig {
    period: each.period * @period_unit,
    timeout: each.timeout * 1ms,
    retries: each.retries,
  })
}

fn Model.probing(self) -> Probing {
  Probing { interval: @interval * 1ms, replies_to_recover: @to_recover }
}

fn Model.sharing(self) -> Sharing? {
  settings = try @settings
  var urgent = List<Size>()
  for slave, device in @devices {
    if device.is_urgent { urgent.push(slave) }
  }

  Sharing { urgent, burst_limit: settings.burst_limit, probe_share: settings.share }
}

fn Model.health(self, slave: Int) -> Health {
  outcomes = @log.filter(poll => poll.slave == slave).map(poll => poll.outcome)
  fatal = List.filled(@devices[slave].retries, Outcome.timeout)
  healing = List.filled(@to_recover, Outcome.reply)
  var health = Health.live
  for size in 1..=outcomes.size {
    if outcomes[..size].last_items(fatal.size) == fatal { health = :dead }
    if outcomes[..size].last_items(healing.size) == healing { health = :live }
  }

  health
}

fn Model.usual_due(self, slave: Int) -> Duration {
  last = @log.last_where(poll => poll.slave == slave) else return 0s
  if @health(slave) is :dead { return last.ended + @interval * 1ms }
  if last.outcome is :timeout { return last.ended }

  var due = 0s
  while due <= last.started { due += @devices[slave].period * @period_unit }
  due
}

// A request counts until a later poll of its slave starts, whatever its time. One that came during
// the slave's own poll counts from the report.
fn Model.due(self, slave: Int) -> Duration {
  var due = @usual_due(slave)
  last = @log.find_last_where(poll => poll.slave == slave) else return due
  for request in @requests {
    if request.slave == slave and request.polls_started > last and @health(slave) is :live {
      due = min(due, if request.is_during_own_poll { @log[last].ended } else { request.at })
    }
  }

  due
}

fn Model.refusal(self, slave: Int, now: Duration) -> RequestRefusal? {
  if slave >= @devices.size { return :no_such_slave }
  if now < @accepted { return :time_went_back }
  if @health(slave) is :dead { return :slave_is_dead }
  none
}

fn Model.group(self, slave: Int) -> Group {
  is_named = @settings is not none and @devices[slave].is_urgent
  if is_named and @health(slave) is :live { :urgent } else { :other }
}

fn Model.is_held(self, slave: Int, now: Duration) -> Bool {
  now < @rest_ends
    and @health(slave) is :dead
    and @log.last_where(poll => poll.slave == slave)?.outcome == :timeout
}

// The slaves of one group that are ready, with the one that has been due longest first.
fn Model.ready(self, now: Duration, group: Group) -> List<Int> {
  List
    .filled_by(@devices.size, slave => Int(slave))
    .filter(slave => @due(slave) <= now and not @is_held(slave, now) and @group(slave) == group)
    .sorted_by(slave => @due(slave))
}

fn Model.whose_turn(self, now: Duration) -> Int? {
  if @passed == @settings?.burst_limit { return @ready(now, :other)[0] }
  @ready(now, :urgent).first() else @ready(now, :other).first()
}

// The slave of the next poll, and the first time from `now` on that it can start.
fn Model.next(self, now: Duration) -> (Int, Duration) {
  times = List.filled_by(@devices.size, slave => @due(slave)) + [now, @rest_ends]
  for time in times.filter(time => time >= now).sorted() {
    if @whose_turn(time) is some(slave) { return (slave, time) }
  }

  panic("no slave will ever be ready")
}

fn Model.add(edit self, poll: Logged) {
  if @group(poll.slave) is :other {
    @passed = 0
  } else if not @ready(poll.started, :other).is_empty() {
    @passed += 1
  }

  if @settings is some(settings) and @health(poll.slave) is :dead and poll.outcome is :timeout {
    if @rest_ends < poll.ended { @rest_ends = poll.ended }
    @rest_ends += (@devices[poll.slave].timeout * 1000 * (100 - settings.share)).ceil_div(
      settings.share
    ) * 1us
  }

  @log.push(poll)
}

// Makes each request after its delay, and returns those that were taken.
fn make_requests(
  edit scheduler: Scheduler,
  model: Model,
  wishes: [Wish?],
  outstanding: Int?,
  edit now: Duration,
) -> List<Request> {
  var taken = List<Request>()
  polls_started = model.log.size + if outstanding is none { 0 } else { 1 }
  for wish in wishes.filter_map(wish => wish) {
    now += (wish.delay else 0) * 1ms
    at = match wish.skew {
      :exact => now
      :ahead(error) => now + error * error * 1ms
      :behind(error) => now - error * 1ms
      :calendar => now + 1_799_312_400s
    }

    if model.refusal(wish.slave, at) is some(reason) {
      expect scheduler.request_reading(wish.slave, at) fails refusal and refusal == reason
      continue
    }

    scheduler.request_reading(wish.slave, at)
    expect scheduler.request_reading(wish.slave, model.accepted - 1us) fails :time_went_back
    is_during_own_poll = wish.slave == outstanding
    taken.push(Request { slave: wish.slave, at, polls_started, is_during_own_poll })
  }

  taken
}

fn compare(take model: Model, turns: [(Turn, Wishes?)]) {
  var now = 0s
  var scheduler = match model.sharing() {
    some(sharing) => Scheduler.with_sharing(model.slaves(), model.probing(), sharing)
    none => Scheduler(model.slaves(), model.probing())
  }

  for (turn, wishes) in turns {
    if wishes is some(made) {
      model.requests += make_requests(edit scheduler, model, made.before_poll, none, edit now)
    }

    now += (turn.delay else 0) * 1ms
    model.accepted = now
    (slave, due) = model.next(now)
    if now < due {
      expect scheduler.next_poll(now) == :wait(Upcoming { slave, due })
      if turn.sleeps { now = due }
      continue
    }

    health_before = model.health(slave)
    :send(poll) = scheduler.next_poll(now) else panic("slave {slave} is ready")
    expect poll.slave == slave and poll.is_probe == (health_before is :dead)

    started = now
    during = match wishes {
      some(made) => make_requests(edit scheduler, model, made.during_poll, slave, edit now)
      none => List<Request>()
    }

    now += (turn.length else 0) * 1ms
    report = Report { slave, ticket: poll.ticket, outcome: turn.outcome }
    if turn.is_misreported {
      expect scheduler.next_poll(now) fails :bus_busy(_)
      stale = Report { ..report, ticket: poll.ticket -% 1 }
      expect scheduler.record(stale, now) fails :wrong_poll(_)
    }

    change = scheduler.record(report, now)
    model.add(Logged { slave, started, ended: now, outcome: turn.outcome })
    model.accepted = now
    model.requests += during
    health = model.health(slave)
    expect if health == health_before { change is none } else { change == health }
    for other in 0..model.devices.size { expect scheduler.health(other) == model.health(other) }
  }
}

test "the scheduler agrees with the model" (
  first: Device,
  others: [Device?; 3],
  interval: Small,
  to_recover: Small,
  settings: Settings?,
  turns: [Turn; 60],
) {
  model = Model(first, others, interval, to_recover, settings)
  compare(model, turns.map(turn => (turn, none)))
}

test "the scheduler agrees with the model when readings are requested" (
  first: Device,
  others: [Device?; 3],
  interval: Small,
  to_recover: Small,
  settings: Settings?,
  slowness: Small,
  turns: [(Turn, Wishes?); 40],
) {
  // A request only matters if its slave isn't due already, so these periods may be longer.
  var model = Model(first, others, interval, to_recover, settings)
  model.period_unit = slowness * slowness * 1ms
  compare(model, turns)
}

// What `run` does between polls.
type Loop {
  // When it started, or last woke from a sleep of 1 ms or more.
  woke_at: Duration = 0s,
}

// When it sends its next poll, if the bus is free from `free_at`.
fn Loop.next_start(edit self, model: Model, free_at: Duration) -> Duration {
  var now = free_at
  loop {
    if now - @woke_at >= 100ms { now = @sleep(now, 1ms) }
    (_, ready_at) = model.next(now)
    if ready_at == now { return now }
    now = @sleep(now, ready_at - now)
  }
}

// Returns when it wakes. A test's timer rounds each sleep up to a millisecond.
fn Loop.sleep(edit self, now: Duration, length: Duration) -> Duration {
  wakes = now + length.round_up(1ms)
  if length >= 1ms { @woke_at = wakes }
  wakes
}

test "run agrees with the model" (
  first: Device,
  others: [Device?; 3],
  interval: Small,
  to_recover: Small,
  settings: Settings?,
  answers: [(Outcome, Small?); 40],
) {
  sim.set_max_delay(0ms)
  var model = Model(first, others, interval, to_recover, settings)
  var bus = FakeBus.answering(answers.map(((outcome, length)) => Answer {
    outcome,
    length: (length else 0) * 1ms,
  }))

  with Bus = edit bus {
    match model.sharing() {
      some(sharing) => run_with_sharing(model.slaves(), model.probing(), sharing)
      none => run(model.slaves(), model.probing())
    }
  }

  expect bus.log.size == answers.size

  var model_loop = Loop {}, free_at = 0s, changes = List<(Int, Health)>()
  for exchange in bus.log {
    start = model_loop.next_start(model, free_at)
    (slave, _) = model.next(start)
    expect exchange.poll.slave == slave and exchange.started == start

    health_before = model.health(slave)
    model.add(Logged { slave, started: start, ended: exchange.ended, outcome: exchange.outcome })
    free_at = exchange.ended
    if model.health(slave) != health_before { changes.push((slave, model.health(slave))) }
  }

  expect Bus.health_changed.calls.map(call => (Int(call.args.slave), call.args.health)) == changes
}
