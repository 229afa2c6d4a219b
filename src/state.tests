import ./generators { interrupt, interrupted_run, turmoil_with_start, turmoil_with_write_offs }
import ./helpers { run_lines }
import ./scenario { Scenario, parse }
import ./simulation

const limits = "set-size 1\nmax-overlap 0\nmax-per-zone 1\n"

// The state after these lines, without the limits that it begins with.
fn state_after(lines: Str) -> Text {
  state(run_lines([limits + lines])).strip_prefix(limits) else panic("no limits")
}

test "a fleet with no customers has no line for them, and faults and settings aren't written" {
  expect state_after("zone z s1\nloss 5%\ndelay 1s 2s\nat 1s cut s1\nuntil 2m") == "zone z s1\n"
}

test "servers are in declared order, and customers in order of joining" {
  lines = """
    at 9s add zone z s1
    zone z s2 s3
    at 9s join a
    customers b
    set b s3
    at 1s cut s3
    at 2s retire s3
    at 20s add zone z s4
    at 20s cut s2
    at 20s retire s2
    """
  expect state_after(lines) == """
    zone z s1
    zone z s2
    zone z s3
    zone z s4
    customers b a
    set b s4
    leaving b s2 s3
    set a s1
    at 0s retire s2
    at 0s retire s3

    """
}

test "a server is written as dead just if it's broken, whatever the controller thinks" {
  lines = """
    zone z fresh cut_off restarting crashed sound
    customers a
    set a crashed
    dead restarting
    at 0s cut cut_off
    at 59s attack a
    at 60s break fresh
    at 60s repair restarting
    until 60s
    """
  expect state_after(lines).ends_with("\nset a crashed\ndead fresh\n")
}

test "a write-off takes the place of a retirement, whichever came first" {
  lines = """
    zone z used before after retired
    quarantine z spare
    customers a
    set a used
    at 0s write-off spare
    at 0s retire before
    at 0s write-off before
    at 0s write-off after
    at 0s retire after
    at 0s retire retired
    at 0s write-off used
    """
  expect state_after(lines).ends_with("""
    set a used
    at 0s write-off used
    at 0s write-off before # empty
    at 0s write-off after # empty
    at 0s retire retired # empty
    at 0s write-off spare # empty

    """)
}

// Each customer's name, the set that its client is on, its isolation and its counted servers.
fn standings(run: Simulation) -> List<(Text, List<ServerId>, Bool, List<ServerId>)> {
  controller = run.controller
  controller.customers.map(
    customer => (
      controller.fleet.customers[customer],
      run.clients[customer].route.servers,
      controller.isolated.has(customer),
      controller.ledger.placement(customer).held.sorted(),
    )
  )
}

fn expect_round_trip(end: Simulation) {
  text = state(end) catch e {
    expect e.customers.any(
      customer => end.controller.ledger.placement(customer).stage is not :steady
    )
    return
  }

  next = run_lines([text + "until 0s"])
  expect standings(next) == standings(end) and state(next) == text
  expect next.controller.written_off == end.controller.written_off
  expect next.controller.in_service == end.controller.in_service
  for server: ServerId, machine in end.controller.fleet.servers {
    expect next.servers[server].is_broken() == end.servers[server].is_broken()

    // Switching off a server that's marked as empty harms nobody.
    if text.contains(" {machine.name} # empty\n") {
      expect end.servers[server].orders.all((_, order) => not order.accept)
      expect end.clients.items.all(client => not client.route.servers.has(server))
    }
  }
}

test "whenever a run stops, its state starts everyone where they were" (seed: u32) {
  expect_round_trip(interrupted_run(seed))
}

test "a run from a given start can be carried forward too" (seed: u32) {
  expect_round_trip(interrupt(turmoil_with_start(seed, ["a", "b", "c"], servers_break: true), seed))
}

// Whether a customer's own crash is keeping it on a written-off server.
fn has_attacker_waiting(run: Simulation) -> Bool {
  run.controller.written_off.any(server => {
    run.servers[server].crashed_by is some(customer)
      and run.controller.ledger.placement(customer).is_draining(server)
  })
}

test "a run with write-offs can be carried forward" (seed: u32) {
  end = interrupt(turmoil_with_write_offs(seed, ["a", "b", "c"], servers_break: true), seed)
  if not has_attacker_waiting(end) { expect_round_trip(end) }

  // A crash isn't carried forward, so such an attacker is only counted until the write-offs at 0 s.
  next = parse(state(end) catch _ { return })
  events = next.events.filter(event => event.action is not :write_off(_))
  expect standings(simulation.run(Scenario { ..next, events, until: 0s }, 1)) == standings(end)
}

test "an attacker who is still counted on a written-off server leaves it as the next run starts" {
  lines = """
    zone z s1 s2 s3
    set-size 2
    max-overlap 1
    customers a b
    set a s1 s2
    set b s1 s3
    at 6s attack a
    at 6s add zone y s5
    at 6s write-off s1
    until 7s
    """
  end = run_lines([lines])
  text = state(end)
  expect text.ends_with("set a s2 s5\nleaving a s1\nset b s1 s3\nat 0s write-off s1\n")
  expect state(run_lines([text + "until 0s"])) == text.replace("leaving a s1\n", "")
}
