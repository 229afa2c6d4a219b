// The seed and the audit. Tests of whole runs are in runs/, by subject.
import sim
import ./helpers { panics, run_lines }
import ./messages { Order }
import ./runs/support { bad_network, customer_named, one_customer, twelve_servers }

// Delivers an order that the controller never gave, and goes on for one more tick.
fn Simulation.forge_order(edit self, server: ServerId, customer: CustomerId, accept: Bool) {
  @deliver(:order(server, Order { customer, version: 99, accept }))
  @run_until(@now + tick, _ => {})
}

test "a seed repeats a run exactly" {
  first = run_lines([twelve_servers, bad_network], 7)
  expect first.timeline == run_lines([twelve_servers, bad_network], 7).timeline
  expect first.timeline != run_lines([twelve_servers, bad_network], 8).timeline
}

test "the seed decides both the controller's choices and the network's" {
  steady = [twelve_servers, "delay 10ms 10ms"]
  expect run_lines(steady, 7).controller.ledger != run_lines(steady, 8).controller.ledger

  forced = [one_customer, bad_network]
  expect run_lines(forced, 7).network.totals != run_lines(forced, 8).network.totals
}

test "a run stops within a tick if any customer's server drops it" {
  sim.allow_panics(1)
  sound = run_lines([twelve_servers, "until 2250ms"])
  customer = CustomerId(each(0..6))
  server = sound.clients[customer].route.servers[each(0..3)]
  accept = each(true, false)
  stops = panics(() => {
    var tampered = copy sound
    tampered.forge_order(server, customer, accept)
  })

  expect stops == not accept
}

test "a run stops if a server's new customer would share too many with another" {
  sim.allow_panics(1)
  sound = run_lines([twelve_servers, "until 2s"])
  servers = sound.clients[customer_named(sound, "a")].route.servers
  expect panics(() => {
    var tampered = copy sound
    for server in servers[..2] {
      tampered.forge_order(server, customer_named(sound, "f"), accept: true)
    }
  })
}
