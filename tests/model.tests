// Compares the scheduler with a plain model, which keeps a log of the polls and works out the rest
// from that each time.

import ../config { Probing, SlaveConfig }
import ../health { Health, Outcome }
import ../fieldbus { Report, Scheduler, Upcoming }

// Times are a few milliseconds, so that ties and overloads are common.
type Small = Int where 1 <= it <= 4
data Device { period: Small, retries: Small }
data Turn { pause: Small?, length: Small?, outcome: Outcome, is_misreported: Bool }
data Logged { slave: Int, started: Int, ended: Int, outcome: Outcome }
data Model { devices: List<Device>, interval: Int, to_recover: Int, log: List<Logged> = [] }

fn Model.health(self, slave: Int) -> Health {
  outcomes = @log.filter(poll => poll.slave == slave).map(poll => poll.outcome)
  fatal = List.filled(@devices[slave].retries, Outcome.timeout)
  healing = List.filled(@to_recover, Outcome.reply)
  var health = Health.live
  for size in 1..=outcomes.size {
    if outcomes[..size].last_items(fatal.size) == fatal { health = :dead }
    if outcomes[..size].last_items(healing.size) == healing { health = :live }
  }

  health
}

fn Model.due(self, slave: Int) -> Int {
  last = @log.last_where(poll => poll.slave == slave) else return 0
  if @health(slave) is :dead { return last.ended + @interval }
  if last.outcome is :timeout { return last.ended }

  var due = 0
  while due <= last.started { due += @devices[slave].period }
  due
}

fn Model.next_slave(self) -> Int {
  var best = 0
  for slave in 1..@devices.size {
    if @due(slave) < @due(best) { best = slave }
  }

  best
}

test "the scheduler agrees with the model" (
  first: Device,
  others: [Device?; 3],
  interval: Small,
  to_recover: Small,
  turns: [Turn; 60],
) {
  var devices: List<Device> = [first]
  devices.append(others.filter_map(device => device))
  var model = Model { devices, interval: interval * 3, to_recover }, now = 0
  var scheduler = Scheduler(
    devices.map(each => SlaveConfig {
      period: each.period * 1ms,
      timeout: 1ms,
      retries: each.retries,
    }),
    Probing { interval: interval * 3ms, replies_to_recover: to_recover },
  )

  for turn in turns {
    now += turn.pause else 0
    slave = model.next_slave()
    due = model.due(slave)
    if now < due {
      expect scheduler.next_poll(now * 1ms) == :wait(Upcoming { slave, due: due * 1ms })
      continue
    }

    health_before = model.health(slave)
    :send(poll) = scheduler.next_poll(now * 1ms) else panic("slave {slave} is due")
    expect poll.slave == slave and poll.is_probe == (health_before is :dead)

    started = now
    now += turn.length else 0
    report = Report { slave, ticket: poll.ticket, outcome: turn.outcome }
    if turn.is_misreported {
      expect scheduler.next_poll(now * 1ms) fails :bus_busy(_)
      stale = Report { ..report, ticket: poll.ticket -% 1 }
      expect scheduler.record(stale, now * 1ms) fails :wrong_poll(_)
    }

    change = scheduler.record(report, now * 1ms)
    model.log.push(Logged { slave, started, ended: now, outcome: turn.outcome })
    health = model.health(slave)
    expect if health == health_before { change is none } else { change == health }
    for other in 0..devices.size { expect scheduler.health(other) == model.health(other) }
  }
}
