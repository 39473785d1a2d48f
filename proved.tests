const prompt = Turn { lateness: 0s, before_poll: [], during_poll: [], outcome: :reply, length: 1h }

// The limits are 1,240, 1,440 and 1,840 ms, so each is met to within about one urgent poll.
test "a slave that falls due just behind all of the others goes unread for nearly its limit" {
  (burst_limit, turns, expected) = each((4, 5, 1232ms), (3, 6, 1432ms), (1, 8, 1832ms))
  idle = SlaveConfig { period: 1h, timeout: 200ms, retries: 1 }
  var gateway = Gateway(
    [idle, idle, idle, SlaveConfig { ..idle, period: 1s }, idle],
    Probing { interval: 5s, replies_to_recover: 1 },
    Sharing { urgent: [0, 1, 2, 3], burst_limit, probe_share: 100 },
    SlowestPolls { urgent: 8ms, other: 200ms },
    watched: 3,
  )

  // There's a first round of five polls, a wait, and slave 3's poll at 1 s.
  for _ in 0..7 { _ = gateway.take_turn(prompt) }
  expect gateway.read_at == 1s

  // Slave 4 is requested for just before 2 s. During its poll so are the other urgent slaves, and
  // from then on it's always due.
  at = 2s - 1us
  _ = gateway.take_turn(Turn { ..prompt, before_poll: [Request { slave: 4, at }] })
  during_poll = [0, 1, 2, 4].map(slave => Request { slave, at })
  var unread = gateway.take_turn(Turn { ..prompt, during_poll })
  for _ in 1..turns {
    before_poll: List<Request> = [Request { slave: 4, at: gateway.now }]
    unread = gateway.take_turn(Turn { ..prompt, before_poll })
  }

  expect unread == expected - 1us and gateway.read_at != 1s
}

test "a gateway's own lateness isn't counted, and nor is the wait after a timeout" {
  var gateway = Gateway(
    [SlaveConfig { period: 100ms, timeout: 8ms, retries: 3 }],
    Probing { interval: 5s, replies_to_recover: 1 },
    Sharing { urgent: [0], burst_limit: 1, probe_share: 100 },
    SlowestPolls { urgent: 8ms, other: 8ms },
    watched: 0,
  )
  expect gateway.take_turn(prompt) == 8ms
  expect gateway.take_turn(prompt) == 100ms
  expect gateway.take_turn(Turn { ..prompt, lateness: 1s, outcome: :timeout }) == 108ms
  expect gateway.take_turn(prompt) is none
  expect gateway.take_turn(prompt) == 92ms
}
