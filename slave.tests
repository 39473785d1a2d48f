fn new_slave() -> Slave {
  config = SlaveConfig { period: 100ms, timeout: 10ms, retries: 2 }
  Slave.new(config, Probing { interval: 5s, replies_to_recover: 2 })
}

test "a late poll doesn't delay the ones after it" {
  var slave = new_slave()
  expect slave.due == 0s
  slave.record(:reply, 0ms, 3ms)
  expect slave.due == 100ms
  slave.record(:reply, 130ms, 133ms)
  expect slave.due == 200ms
}

test "periods that were missed aren't made up" {
  var slave = new_slave()
  slave.record(:reply, 750ms, 753ms)
  expect slave.due == 800ms
}

test "a retry is due as soon as the timeout ends" {
  var slave = new_slave()
  slave.record(:timeout, 0ms, 10ms)
  expect slave.due == 10ms
}

test "a dead slave keeps to the probe interval until it has recovered" {
  var slave = new_slave()
  slave.record(:timeout, 0ms, 10ms)
  slave.record(:timeout, 10ms, 20ms)
  expect slave.due == 5020ms
  slave.record(:timeout, 5020ms, 5030ms)
  expect slave.due == 10_030ms
  slave.record(:reply, 10_030ms, 10_033ms)
  expect slave.due == 15_033ms
  slave.record(:reply, 15_033ms, 15_036ms)
  expect slave.due == 15_100ms
}

test "the longest probe interval is exact at the end of time" {
  longest = (1 << 59) * 1us
  config = SlaveConfig { period: longest, timeout: longest, retries: 1 }
  var slave = Slave.new(config, Probing { interval: longest, replies_to_recover: 1 })
  slave.record(:timeout, longest, longest)
  expect slave.due - longest == longest
}
