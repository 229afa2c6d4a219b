// What has to hold in any run, tried on random ones.
import ../fleet { CustomerId, ServerId }
import ../generators { turmoil, turmoil_with_start, turmoil_with_write_offs }
import ../helpers { run_lines }
import ../scenario { parse }
import ../simulation { Happening, Simulation, watch }
import ../worst_day { worst_day }
import ./support { customer_named, ever_isolated, has_settled }

fn expect_others_are_spared(text: Str, seed: Int) {
  end = watch(parse(text), seed, seen => {
    for customer in seen.controller.customers {
      route = seen.clients[customer].route.servers
      expect customer == customer_named(seen, "a")
        or route.is_empty()
        or route.any(server => seen.servers[server].is_up())
    }
  })

  expect ever_isolated(end).all(name => name == "a")
}

fn expect_needs_are_answered(end: Simulation) {
  controller = end.controller
  expect controller.unconfirmed().is_empty() and controller.suspects.is_empty()
  for customer in controller.customers {
    // A first set can't be called off, and a written-off server is never asked to accept it.
    placement = controller.ledger.placement(customer)
    if placement.confirmed.is_empty() and not placement.awaited.is_empty() {
      for server in placement.awaited {
        expect controller.written_off.has(server)
          and controller.refusals.has(:replace(customer, server))
      }

      continue
    }

    expect has_settled(end, customer)
    route = end.clients[customer].route.servers
    expect route.is_empty() == controller.refusals.has(:place(customer))
    expect controller.isolated.has(customer) == controller.refusals.has(:release(customer))
    for server in route {
      machine = controller.fleet.servers[server]
      expect controller.in_service.has(server)
        != controller.refusals.has(:replace(customer, server))
      expect (machine.pool is :quarantine) == controller.isolated.has(customer)
      expect route.count(other => controller.fleet.servers[other].zone == machine.zone)
        <= controller.ledger.policy.max_per_zone
    }
  }
}

// Whether the scenario has cut the server off, going by the timeline and not by the network.
fn Simulation.was_cut(self, server: ServerId) -> Bool {
  cut = Happening.action(:cut(:server(server)))
  reconnect = Happening.action(:reconnect(:server(server)))
  @timeline.last_where(entry => entry.what == cut or entry.what == reconnect)?.what == cut
}

// The server that's left may be one that the scenario has cut off, so a neighbor can have an
// outage.
test "in any turmoil, a lone attacker leaves the others a server up, and none is isolated" (
  seed: u32,
) {
  expect_others_are_spared(turmoil(seed, ["a"], servers_break: false), seed)
}

test "from any start, a lone attacker leaves the others a server up, and none is isolated" (
  seed: u32,
) {
  expect_others_are_spared(turmoil_with_start(seed, ["a"], servers_break: false), seed)
}

test "whatever is written off, a lone attacker leaves the others a server up, and none is isolated" (
  seed: u32,
) {
  text = turmoil_with_write_offs(seed, ["a"], servers_break: false)
  expect_others_are_spared(text + "\nat {seed % 30}s attack a", seed)
}

// The audit checks the overlap and the routes all through these runs.
test "after any turmoil, each need has been met or is being refused" (seed: u32) {
  expect_needs_are_answered(run_lines([turmoil(seed, ["a", "b", "c"], servers_break: true)], seed))
}

test "after any turmoil from any start, each need has been met or is being refused" (seed: u32) {
  text = turmoil_with_start(seed, ["a", "b", "c"], servers_break: true)
  expect_needs_are_answered(run_lines([text], seed))
}

test "after any turmoil with write-offs, each need has been met or is being refused" (seed: u32) {
  text = turmoil_with_write_offs(seed, ["a", "b", "c"], servers_break: true)
  expect_needs_are_answered(run_lines([text], seed))
}

// This asks the clients which servers they really use, and not the controller's records.
test "a worst day never leaves anyone more servers than it would really have" (seed: u32) {
  _ = watch(parse(turmoil(seed, ["a", "b", "c"], servers_break: true)), seed, seen => {
    healthy = seen.controller.monitor.evidence(seen.now).healthy
    for culprit in seen.controller.customers {
      for impact in worst_day(seen.controller.ledger, healthy, culprit) {
        route = seen.clients[impact.customer].route.servers
        spared = route.filter(server => not seen.servers[server].accepts(culprit))
        expect route.is_empty() or impact.left <= spared.count(server => healthy.has(server))
      }
    }
  })
}

test "an outage is just the ticks in which none of a customer's servers could answer" (seed: u32) {
  var outages = Map<CustomerId, Duration>()
  end = watch(parse(turmoil(seed, ["a", "b", "c"], servers_break: true)), seed, seen => {
    for customer in seen.controller.customers {
      route = seen.clients[customer].route.servers
      is_served = route.any(server => seen.servers[server].is_up() and not seen.was_cut(server))
      if not route.is_empty() and not is_served { outages.get_or_insert(customer, 0s) += 250ms }
    }
  })

  for customer in end.controller.customers {
    expect end.audit.outages[customer] == (outages.get(customer) else 0s)
  }
}
