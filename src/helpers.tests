import random
import tasks
import ./fleet { CustomerId, Fleet, Machine, Pool, ServerId, ZoneId }
import ./ledger { Ledger }
import ./scenario { RefusedStart, Scenario, parse }
import ./simulation { Simulation }

pub fn ids(numbers: [Int]) -> List<ServerId> { numbers.map(number => ServerId(number)) }

pub fn panics(check: fn()) -> Bool {
  tasks.isolated(() => check()) catch _ { return true }
  false
}

// Has every node confirm its part of the customer's move.
pub fn finish_move(edit ledger: Ledger, customer: CustomerId) {
  version = ledger.placement(customer).version
  held = ledger.placement(customer).held
  for server in held { ledger.confirm_order(customer, server, version) }
  ledger.confirm_route(customer, version)
  for server in held { ledger.confirm_order(customer, server, version) }
}

// A fleet of ordinary servers, with this many in each zone.
pub fn fleet_of(zone_sizes: [Int], customer_count: Size) -> Fleet {
  var fleet = Fleet { customers: List.filled_by(customer_count, index => "c{index}") }
  for zone, size in zone_sizes {
    fleet.zones.push("z{zone}")
    for _ in 0..size {
      fleet.servers.push(Machine {
        name: "s{fleet.servers.size}",
        zone: ZoneId(zone),
        pool: :ordinary,
      })
    }
  }

  fleet
}

pub fn all_servers(fleet: Fleet) -> List<ServerId> {
  List.filled_by(fleet.servers.size, index => ServerId(index))
}

// A minute of random events in a small fleet, where moves often get in each other's way. Everything
// is mended at the end of the minute. Only the given customers attack.
pub fn turmoil(seed: Int, attackers: [Str], servers_break: Bool) -> Text {
  var rng = random.new(seed)
  set_size = rng.between(2, 3)
  servers = ["e1", "e2", "e3", "e4", "e5", "w1", "w2", "w3", "w4", "w5", "q1", "q2", "q3", "q4"]
  nodes = ["controller", "a", "b", "c", "d", "e1", "e2", "w1", "w2", "q1"]
  var lines: List<Text> = [
    "zone east e1 e2 e3 e4 e5\nzone west w1 w2 w3 w4 w5\nquarantine east q1 q2\nquarantine west q3 q4",
    "customers a b c d\nat {rng.below(60)}s join e f\nuntil 200s",
    "set-size {set_size}\nmax-overlap {rng.below(set_size)}",
    "loss {rng.below(50)}%\nduplicates {rng.below(50)}%\ndelay 0s {rng.below(3000)}ms",
  ]

  for _ in 0..rng.below(30) {
    server = servers[rng.below(servers.size)]
    node = nodes[rng.below(nodes.size)]
    attacker = attackers[rng.below(attackers.size)]
    event = match rng.below(8) {
      0 | 1 => "retire {server}"
      2 => "cut {node}"
      3 => "reconnect {node}"
      4 => "attack {attacker}"
      5 => "calm {attacker}"
      6 if servers_break => "break {server}"
      else => "repair {server}"
    }

    lines.push("at {rng.below(60_000)}ms {event}")
  }

  for node in nodes { lines.push("at 60s reconnect {node}") }
  for server in servers { lines.push("at 60s repair {server}") }
  for attacker in attackers { lines.push("at 60s calm {attacker}") }
  lines.join("\n")
}

// Turmoil from a random start. It's the lines that pass, out of many that break a limit.
pub fn turmoil_with_start(seed: Int, attackers: [Str], servers_break: Bool) -> Text {
  var rng = random.stream(seed, 1)
  text = turmoil(seed, attackers, servers_break)
  plain = parse(text)
  var lines = text.lines().map(line => "{line}"), leaving_lines = List<Text>()
  for customer in ["a", "b", "c", "d"] {
    pool: Pool = if rng.chance(0.2) { :quarantine } else { :ordinary }
    var servers = all_servers(plain.fleet)
    rng.shuffle(edit servers)
    set = servers.filter(
      server => plain.fleet.servers[server].pool == pool
    )[..plain.policy.set_size]
    leaving = servers.filter(server => not set.has(server)).last_items(rng.between(1, 2))
    lines.push("set {customer} {plain.fleet.server_names(set)}")
    leaving_lines.push("leaving {customer} {plain.fleet.server_names(leaving)}")
    if rng.chance(0.5) { lines += replace(edit leaving_lines, []) }
  }

  for machine in plain.fleet.servers {
    if servers_break and rng.chance(0.1) { lines.push("dead {machine.name}") }
  }

  _ = parse(lines.join("\n")) catch RefusedStart(start) {
    for _, mistake in reverse start.mistakes {
      _ = lines.remove((mistake.line else panic("no line")) - 1)
    }
  }

  lines.join("\n")
}

// Turmoil, from a random start or none, in which some servers are written off in whatever state.
pub fn turmoil_with_write_offs(seed: Int, attackers: [Str], servers_break: Bool) -> Text {
  var rng = random.stream(seed, 2)
  var text = if rng.chance(0.5) {
    turmoil_with_start(seed, attackers, servers_break)
  } else {
    turmoil(seed, attackers, servers_break)
  }

  servers = parse(text).fleet.servers
  for _ in 0..rng.between(1, 6) {
    text.add("\nat {rng.below(60_000)}ms write-off {servers[rng.below(servers.size)].name}")
  }

  text
}

// A random run that's stopped while it's still in turmoil.
pub fn interrupted_run(seed: u32) -> Simulation {
  interrupt(turmoil(seed, ["a", "b", "c"], servers_break: true), seed)
}

pub fn interrupt(text: Str, seed: u32) -> Simulation {
  whole = parse(text)
  until = (seed % 240 + 1) * 250ms
  events = whole.events.filter(event => event.at <= until)
  simulation.run(Scenario { ..whole, events, until }, seed)
}

// Every choice of this many of the servers.
fn subsets(servers: [ServerId], size: Int) -> List<List<ServerId>> {
  if size == 0 { return [[]] }
  var all = List<List<ServerId>>()
  for at, server in servers {
    for rest in take subsets(servers[..at], size - 1) { all.push(rest + [server]) }
  }

  all
}

// Whether the ledger would accept a set for each of the customers, found by trying them all. Each
// set has the kept servers, and candidates that no other set has.
pub fn has_room_for_all(
  ledger: Ledger,
  customers: [CustomerId],
  candidates: [ServerId],
  keep: [ServerId] = [],
) -> Bool {
  first = customers.first() else return true
  var trial = copy ledger
  for added in subsets(candidates, ledger.policy.set_size - keep.size) {
    if not trial.try_move(first, added + keep) { continue }
    rest = candidates.filter(server => not added.has(server))
    if has_room_for_all(trial, customers[1..], rest) { return true }
    trial = ledger
  }

  false
}
