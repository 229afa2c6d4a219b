import sim
import ./generators { turmoil, turmoil_with_start, turmoil_with_write_offs }
import ./helpers { panics, run_lines }
import ./messages { Order }
import ./runs/support {
  bad_network, customer_named, ever_isolated, has_settled, one_customer, twelve_servers,
}
import ./scenario { parse }
import ./worst_day { worst_day }

test "a seed repeats a run exactly" {
  first = run_lines([twelve_servers, bad_network], 7)
  expect first.timeline == run_lines([twelve_servers, bad_network], 7).timeline
  expect first.timeline != run_lines([twelve_servers, bad_network], 8).timeline
}

test "the seed decides both the controller's choices and the network's" {
  steady = [twelve_servers, "delay 10ms 10ms"]
  expect run_lines(steady, 7).controller.ledger != run_lines(steady, 8).controller.ledger

  forced = [one_customer, bad_network]
  expect run_lines(forced, 7).network.totals != run_lines(forced, 8).network.totals
}

// Delivers an order that the controller never gave, and goes on for one more tick.
fn Simulation.forge_order(edit self, server: ServerId, customer: CustomerId, accept: Bool) {
  @deliver(:order(server, Order { customer, version: 99, accept }))
  @run_until(@now + tick, _ => {})
}

test "a run stops within a tick if any customer's server drops it" {
  sim.allow_panics(1)
  sound = run_lines([twelve_servers, "until 2250ms"])
  customer = CustomerId(each(0..6))
  server = sound.clients[customer].route.servers[each(0..3)]
  accept = each(true, false)
  stops = panics(() => {
    var tampered = copy sound
    tampered.forge_order(server, customer, accept)
  })

  expect stops == not accept
}

test "a run stops if a server's new customer would share too many with another" {
  sim.allow_panics(1)
  sound = run_lines([twelve_servers, "until 2s"])
  servers = sound.clients[customer_named(sound, "a")].route.servers
  expect panics(() => {
    var tampered = copy sound
    for server in servers[..2] {
      tampered.forge_order(server, customer_named(sound, "f"), accept: true)
    }
  })
}

// The server that's left may be one that the scenario has cut off, so a neighbor can have an
// outage.
test "in any turmoil, a lone attacker leaves the others a server up, and none is isolated" (
  seed: u32,
) {
  expect_others_are_spared(turmoil(seed, ["a"], servers_break: false), seed)
}

test "from any start, a lone attacker leaves the others a server up, and none is isolated" (
  seed: u32,
) {
  expect_others_are_spared(turmoil_with_start(seed, ["a"], servers_break: false), seed)
}

fn expect_others_are_spared(text: Str, seed: Int) {
  end = watch(parse(text), seed, seen => {
    for customer in seen.controller.customers {
      route = seen.clients[customer].route.servers
      expect customer == customer_named(seen, "a")
        or route.is_empty()
        or route.any(server => seen.servers[server].is_up())
    }
  })

  expect ever_isolated(end).all(name => name == "a")
}

// The audit checks the overlap and the routes all through these runs.
test "after any turmoil, each need has been met or is being refused" (seed: u32) {
  expect_needs_are_answered(run_lines([turmoil(seed, ["a", "b", "c"], servers_break: true)], seed))
}

test "after any turmoil from any start, each need has been met or is being refused" (seed: u32) {
  text = turmoil_with_start(seed, ["a", "b", "c"], servers_break: true)
  expect_needs_are_answered(run_lines([text], seed))
}

fn expect_needs_are_answered(end: Simulation) {
  controller = end.controller
  expect controller.unconfirmed().is_empty() and controller.suspects.is_empty()
  for customer in controller.customers {
    // A first set can't be called off, and a written-off server is never asked to accept it.
    placement = controller.ledger.placement(customer)
    if placement.confirmed.is_empty() and not placement.awaited.is_empty() {
      for server in placement.awaited {
        expect controller.written_off.has(server)
          and controller.refusals.has(:replace(customer, server))
      }

      continue
    }

    expect has_settled(end, customer)
    route = end.clients[customer].route.servers
    expect route.is_empty() == controller.refusals.has(:place(customer))
    expect controller.isolated.has(customer) == controller.refusals.has(:release(customer))
    for server in route {
      machine = controller.fleet.servers[server]
      expect controller.in_service.has(server)
        != controller.refusals.has(:replace(customer, server))
      expect (machine.pool is :quarantine) == controller.isolated.has(customer)
      expect route.count(other => controller.fleet.servers[other].zone == machine.zone)
        <= controller.ledger.policy.max_per_zone
    }
  }
}

// This asks the clients which servers they really use, and not the controller's records.
test "a worst day never leaves anyone more servers than it would really have" (seed: u32) {
  _ = watch(parse(turmoil(seed, ["a", "b", "c"], servers_break: true)), seed, seen => {
    healthy = seen.controller.monitor.evidence(seen.now).healthy
    for culprit in seen.controller.customers {
      for impact in worst_day(seen.controller.ledger, healthy, culprit) {
        route = seen.clients[impact.customer].route.servers
        spared = route.filter(server => not seen.servers[server].accepts(culprit))
        expect route.is_empty() or impact.left <= spared.count(server => healthy.has(server))
      }
    }
  })
}

// Whether the scenario has cut the server off, going by the timeline and not by the network.
fn Simulation.was_cut(self, server: ServerId) -> Bool {
  cut = Happening.action(:cut(:server(server)))
  reconnect = Happening.action(:reconnect(:server(server)))
  @timeline.last_where(entry => entry.what == cut or entry.what == reconnect)?.what == cut
}

test "an outage is just the ticks in which none of a customer's servers could answer" (seed: u32) {
  var outages = Map<CustomerId, Duration>()
  end = watch(parse(turmoil(seed, ["a", "b", "c"], servers_break: true)), seed, seen => {
    for customer in seen.controller.customers {
      route = seen.clients[customer].route.servers
      is_served = route.any(server => seen.servers[server].is_up() and not seen.was_cut(server))
      if not route.is_empty() and not is_served { outages.get_or_insert(customer, 0s) += 250ms }
    }
  })

  for customer in end.controller.customers {
    expect end.audit.outages[customer] == (outages.get(customer) else 0s)
  }
}

test "whatever is written off, a lone attacker leaves the others a server up, and none is isolated" (
  seed: u32,
) {
  text = turmoil_with_write_offs(seed, ["a"], servers_break: false)
  expect_others_are_spared(text + "\nat {seed % 30}s attack a", seed)
}

test "after any turmoil with write-offs, each need has been met or is being refused" (seed: u32) {
  text = turmoil_with_write_offs(seed, ["a", "b", "c"], servers_break: true)
  expect_needs_are_answered(run_lines([text], seed))
}
