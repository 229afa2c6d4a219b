import sim
import ./generators { turmoil, turmoil_with_start, turmoil_with_write_offs }
import ./helpers { panics, run_lines }
import ./messages { Order }
import ./runs/support {
  bad_network, customer_named, ever_isolated, has_settled, is_at_rest, notices_of, one_customer,
  one_spare, route_of, twelve_servers, victims_of,
}
import ./scenario { parse }
import ./worst_day { worst_day }

test "a seed repeats a run exactly" {
  first = run_lines([twelve_servers, bad_network], 7)
  expect first.timeline == run_lines([twelve_servers, bad_network], 7).timeline
  expect first.timeline != run_lines([twelve_servers, bad_network], 8).timeline
}

test "the seed decides both the controller's choices and the network's" {
  steady = [twelve_servers, "delay 10ms 10ms"]
  expect run_lines(steady, 7).controller.ledger != run_lines(steady, 8).controller.ledger

  forced = [one_customer, bad_network]
  expect run_lines(forced, 7).network.totals != run_lines(forced, 8).network.totals
}

// Delivers an order that the controller never gave, and goes on for one more tick.
fn Simulation.forge_order(edit self, server: ServerId, customer: CustomerId, accept: Bool) {
  @deliver(:order(server, Order { customer, version: 99, accept }))
  @run_until(@now + tick, _ => {})
}

test "a run stops within a tick if any customer's server drops it" {
  sim.allow_panics(1)
  sound = run_lines([twelve_servers, "until 2250ms"])
  customer = CustomerId(each(0..6))
  server = sound.clients[customer].route.servers[each(0..3)]
  accept = each(true, false)
  stops = panics(() => {
    var tampered = copy sound
    tampered.forge_order(server, customer, accept)
  })

  expect stops == not accept
}

test "a run stops if a server's new customer would share too many with another" {
  sim.allow_panics(1)
  sound = run_lines([twelve_servers, "until 2s"])
  servers = sound.clients[customer_named(sound, "a")].route.servers
  expect panics(() => {
    var tampered = copy sound
    for server in servers[..2] {
      tampered.forge_order(server, customer_named(sound, "f"), accept: true)
    }
  })
}

// The server that's left may be one that the scenario has cut off, so a neighbor can have an
// outage.
test "in any turmoil, a lone attacker leaves the others a server up, and none is isolated" (
  seed: u32,
) {
  expect_others_are_spared(turmoil(seed, ["a"], servers_break: false), seed)
}

test "from any start, a lone attacker leaves the others a server up, and none is isolated" (
  seed: u32,
) {
  expect_others_are_spared(turmoil_with_start(seed, ["a"], servers_break: false), seed)
}

fn expect_others_are_spared(text: Str, seed: Int) {
  end = watch(parse(text), seed, seen => {
    for customer in seen.controller.customers {
      route = seen.clients[customer].route.servers
      expect customer == customer_named(seen, "a")
        or route.is_empty()
        or route.any(server => seen.servers[server].is_up())
    }
  })

  expect ever_isolated(end).all(name => name == "a")
}

// The audit checks the overlap and the routes all through these runs.
test "after any turmoil, each need has been met or is being refused" (seed: u32) {
  expect_needs_are_answered(run_lines([turmoil(seed, ["a", "b", "c"], servers_break: true)], seed))
}

test "after any turmoil from any start, each need has been met or is being refused" (seed: u32) {
  text = turmoil_with_start(seed, ["a", "b", "c"], servers_break: true)
  expect_needs_are_answered(run_lines([text], seed))
}

fn expect_needs_are_answered(end: Simulation) {
  controller = end.controller
  expect controller.unconfirmed().is_empty() and controller.suspects.is_empty()
  for customer in controller.customers {
    // A first set can't be called off, and a written-off server is never asked to accept it.
    placement = controller.ledger.placement(customer)
    if placement.confirmed.is_empty() and not placement.awaited.is_empty() {
      for server in placement.awaited {
        expect controller.written_off.has(server)
          and controller.refusals.has(:replace(customer, server))
      }

      continue
    }

    expect has_settled(end, customer)
    route = end.clients[customer].route.servers
    expect route.is_empty() == controller.refusals.has(:place(customer))
    expect controller.isolated.has(customer) == controller.refusals.has(:release(customer))
    for server in route {
      machine = controller.fleet.servers[server]
      expect controller.in_service.has(server)
        != controller.refusals.has(:replace(customer, server))
      expect (machine.pool is :quarantine) == controller.isolated.has(customer)
      expect route.count(other => controller.fleet.servers[other].zone == machine.zone)
        <= controller.ledger.policy.max_per_zone
    }
  }
}

// This asks the clients which servers they really use, and not the controller's records.
test "a worst day never leaves anyone more servers than it would really have" (seed: u32) {
  _ = watch(parse(turmoil(seed, ["a", "b", "c"], servers_break: true)), seed, seen => {
    healthy = seen.controller.monitor.evidence(seen.now).healthy
    for culprit in seen.controller.customers {
      for impact in worst_day(seen.controller.ledger, healthy, culprit) {
        route = seen.clients[impact.customer].route.servers
        spared = route.filter(server => not seen.servers[server].accepts(culprit))
        expect route.is_empty() or impact.left <= spared.count(server => healthy.has(server))
      }
    }
  })
}

// Whether the scenario has cut the server off, going by the timeline and not by the network.
fn Simulation.was_cut(self, server: ServerId) -> Bool {
  cut = Happening.action(:cut(:server(server)))
  reconnect = Happening.action(:reconnect(:server(server)))
  @timeline.last_where(entry => entry.what == cut or entry.what == reconnect)?.what == cut
}

test "an outage is just the ticks in which none of a customer's servers could answer" (seed: u32) {
  var outages = Map<CustomerId, Duration>()
  end = watch(parse(turmoil(seed, ["a", "b", "c"], servers_break: true)), seed, seen => {
    for customer in seen.controller.customers {
      route = seen.clients[customer].route.servers
      is_served = route.any(server => seen.servers[server].is_up() and not seen.was_cut(server))
      if not route.is_empty() and not is_served { outages.get_or_insert(customer, 0s) += 250ms }
    }
  })

  for customer in end.controller.customers {
    expect end.audit.outages[customer] == (outages.get(customer) else 0s)
  }
}

test "a written-off server that's running, or comes back, accepts nobody who has left" (seed: u32) {
  fate = each("", "at 0s cut e1\nat 40s reconnect e1", "at 0s break e1\nat 40s repair e1")
  end = run_lines([one_spare, bad_network, fate, "at 2s write-off e1"], seed)
  expect route_of(end, "a") == ["e2", "w1"] and route_of(end, "b") == ["e2", "w2"]
  expect end.is_working(ServerId(0)) and is_at_rest(end) and end.audit.peak_overlap == 1
}

// A crashes w1 as it moves to e2. If it left w1 at once, b could move to e2 and w1, with both down.
const crashed_on_the_way_out = """
  zone east e1 e2
  zone west w1
  zone north n1
  set-size 2
  max-overlap 1
  customers a b
  set a w1 n1
  set b e1 w1
  at 3s attack a
  at 3s retire e1
  at 3s retire n1
  at 3s write-off w1
  until 8s
  """

test "a write-off doesn't let an attacker take down all of a neighbor's servers" (seed: u32) {
  expect victims_of(run_lines([crashed_on_the_way_out], seed)) == ["a"]
}

// When a leaves w1, which it has down from 3.01 s to 5.25 s. It switches at 3.27 s.
fn attacker_leaves_at(events: Str) -> Duration? {
  end = run_lines([crashed_on_the_way_out, "delay 10ms 10ms", events])
  end.timeline.first_where(
    entry => entry.what == :notice(:drained(customer_named(end, "a"), ServerId(2)))
  )?.at
}

test attacker_leaves_at {
  ""                                        => 5250ms
  "at 4s cut w1"                            => 5250ms
  "at 4s write-off w1"                      => 5250ms
  "at 4100ms break w1"                      => 4100ms
  "at 3100ms break w1\nat 3200ms repair w1" => 3270ms
}

test "a written-off server isn't asked to drop the customer who has it down" {
  end = run_lines([crashed_on_the_way_out.replace("until 8s", "until 5s")])
  expect end.controller.ledger.placement(customer_named(end, "a")).is_draining(ServerId(2))
  expect end.controller.unconfirmed().is_empty()
}

test "a bystander leaves a written-off server that an attacker has down" {
  end = run_lines([one_spare, "at 7s attack b\nat 7s write-off e1\nuntil 8s"])
  expect end.servers[ServerId(0)].crashed_by == customer_named(end, "b")
  expect notices_of(end).has(:drained(customer_named(end, "a"), ServerId(0)))
}

// Late requests could otherwise crash it, and that would be held against those who are still on it.
test "nobody can crash a written-off server after leaving it" {
  var end = run_lines([one_spare, "at 0s cut b\nat 1s write-off e1\nuntil 2s"])
  end.deliver(:destructive_request(customer_named(end, "a"), ServerId(0)))
  expect route_of(end, "b") == ["e1", "w2"] and end.servers[ServerId(0)].is_up()
}

test "an attacker stops waiting for a written-off server once nobody else needs it" {
  end = run_lines([
    one_spare,
    "delay 10ms 10ms\nat 0s add zone east e3\nat 3s attack a\nat 3s write-off e1\nuntil 3600ms",
  ])
  expect end.servers[ServerId(0)].crashed_by == customer_named(end, "a")
  expect is_at_rest(end)
}

test "whatever is written off, a lone attacker leaves the others a server up, and none is isolated" (
  seed: u32,
) {
  text = turmoil_with_write_offs(seed, ["a"], servers_break: false)
  expect_others_are_spared(text + "\nat {seed % 30}s attack a", seed)
}

test "after any turmoil with write-offs, each need has been met or is being refused" (seed: u32) {
  text = turmoil_with_write_offs(seed, ["a", "b", "c"], servers_break: true)
  expect_needs_are_answered(run_lines([text], seed))
}

test "a written-off server accepts only those it counts, and only its attacker waits for it" (
  seed: u32,
) {
  _ = watch(
    parse(turmoil_with_write_offs(seed, ["a", "b", "c"], servers_break: true)),
    seed,
    seen => {
      for server in seen.controller.written_off {
        for customer in seen.controller.customers {
          placement = seen.controller.ledger.placement(customer)
          expect placement.held.has(server) or not seen.servers[server].accepts(customer)
          expect not placement.is_draining(server) or seen.servers[server].crashed_by == customer
        }
      }
    },
  )
}
