import ./helpers { fleet_of }

const server = ServerId(0)

fn new_monitor() -> Monitor { Monitor(fleet_of([1], 0)) }

test "a silent server is unknown, and not failing" {
  var monitor = new_monitor()
  monitor.hear(1s, server, Heartbeat { sent_at: 1s, last_crash: none })
  expect monitor.health(5999ms, server) == :healthy and monitor.health(6s, server) == :unknown
}

test "a crash is remembered for ten seconds, whatever late heartbeats say" {
  var monitor = new_monitor()
  monitor.hear(22s, server, Heartbeat { sent_at: 22s, last_crash: 20s })
  monitor.hear(28s, server, Heartbeat { sent_at: 19s, last_crash: 1s })
  monitor.hear(29s, server, Heartbeat { sent_at: 22s, last_crash: 20s })
  expect monitor.health(29999ms, server) == :failing and monitor.health(30s, server) == :healthy
}

test "a crash counts even if the news was slow, but not if it was old when it was sent" {
  var monitor = new_monitor()
  monitor.hear(50s, server, Heartbeat { sent_at: 20s, last_crash: 1s })
  expect monitor.health(50s, server) == :healthy

  monitor.hear(60s, server, Heartbeat { sent_at: 30s, last_crash: 28s })
  expect monitor.health(60s, server) == :failing
}

test "a crash stops being evidence when a customer leaves, but the next one counts" {
  var monitor = new_monitor()
  monitor.note_departure(3s, server)
  monitor.hear(4s, server, Heartbeat { sent_at: 3s, last_crash: 1s })
  expect monitor.health(4s, server) == :unknown

  monitor.hear(6s, server, Heartbeat { sent_at: 6s, last_crash: 4s })
  expect monitor.health(6s, server) == :failing
}

test "a crash at the very moment of a departure isn't evidence" {
  var monitor = new_monitor()
  monitor.note_departure(3s, server)
  monitor.hear(5s, server, Heartbeat { sent_at: 5s, last_crash: 3s })
  expect monitor.health(5s, server) == :unknown
}
