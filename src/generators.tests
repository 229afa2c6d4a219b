// Random scenarios, each drawn from a seed.
import random
import ./fleet { Pool, ServerId }
import ./helpers { all_servers, run_lines }
import ./scenario { RefusedStart, Scenario, parse }
import ./simulation { Simulation }
import ./state { state }

const small_fleet = """
  zone east e1 e2 e3 e4 e5
  zone west w1 w2 w3 w4 w5
  quarantine east q1 q2
  quarantine west q3 q4
  """

const small_fleet_servers = [
  "e1", "e2", "e3", "e4", "e5", "w1", "w2", "w3", "w4", "w5", "q1", "q2", "q3", "q4",
]

// A minute of random events in a small fleet, where moves often get in each other's way. Everything
// is mended at the end of the minute. Only the given customers attack.
pub fn turmoil(seed: Int, attackers: [Str], servers_break: Bool) -> Text {
  var rng = random.new(seed)
  set_size = rng.between(2, 3)
  servers = small_fleet_servers
  nodes = ["controller", "a", "b", "c", "d", "e1", "e2", "w1", "w2", "q1"]
  var lines: List<Text> = [
    small_fleet,
    "customers a b c d\nat {rng.below(60)}s join e f\nuntil 200s",
    "set-size {set_size}\nmax-overlap {rng.below(set_size)}",
    "loss {rng.below(50)}%\nduplicates {rng.below(50)}%\ndelay 0s {rng.below(3000)}ms",
  ]

  for _ in 0..rng.below(30) {
    server = servers[rng.below(servers.size)]
    node = nodes[rng.below(nodes.size)]
    attacker = attackers[rng.below(attackers.size)]
    event = match rng.below(8) {
      0 | 1 => "retire {server}"
      2 => "cut {node}"
      3 => "reconnect {node}"
      4 => "attack {attacker}"
      5 => "calm {attacker}"
      6 if servers_break => "break {server}"
      else => "repair {server}"
    }

    lines.push("at {rng.below(60_000)}ms {event}")
  }

  for node in nodes { lines.push("at 60s reconnect {node}") }
  for server in servers { lines.push("at 60s repair {server}") }
  for attacker in attackers { lines.push("at 60s calm {attacker}") }
  lines.join("\n")
}

// Turmoil from a random start. It's the lines that pass, out of many that break a limit.
pub fn turmoil_with_start(seed: Int, attackers: [Str], servers_break: Bool) -> Text {
  var rng = random.stream(seed, 1)
  text = turmoil(seed, attackers, servers_break)
  plain = parse(text)
  var lines = text.lines().map(line => "{line}"), leaving_lines = List<Text>()
  for customer in ["a", "b", "c", "d"] {
    pool: Pool = if rng.chance(0.2) { :quarantine } else { :ordinary }
    var servers = all_servers(plain.fleet)
    rng.shuffle(edit servers)
    set = servers.filter(
      server => plain.fleet.servers[server].pool == pool
    )[..plain.policy.set_size]
    leaving = servers.filter(server => not set.has(server)).last_items(rng.between(1, 2))
    lines.push("set {customer} {plain.fleet.server_names(set)}")
    leaving_lines.push("leaving {customer} {plain.fleet.server_names(leaving)}")
    if rng.chance(0.5) { lines += replace(edit leaving_lines, []) }
  }

  for machine in plain.fleet.servers {
    if servers_break and rng.chance(0.1) { lines.push("dead {machine.name}") }
  }

  _ = parse(lines.join("\n")) catch RefusedStart(start) {
    for _, mistake in reverse start.mistakes {
      _ = lines.remove((mistake.line else panic("no line")) - 1)
    }
  }

  lines.join("\n")
}

// Turmoil, from a random start or none, in which some servers are written off in whatever state.
pub fn turmoil_with_write_offs(seed: Int, attackers: [Str], servers_break: Bool) -> Text {
  var rng = random.stream(seed, 2)
  var text = if rng.chance(0.5) {
    turmoil_with_start(seed, attackers, servers_break)
  } else {
    turmoil(seed, attackers, servers_break)
  }

  servers = parse(text).fleet.servers
  for _ in 0..rng.between(1, 6) {
    text.add("\nat {rng.below(60_000)}ms write-off {servers[rng.below(servers.size)].name}")
  }

  text
}

// A random run that's stopped while it's still in turmoil.
pub fn interrupted_run(seed: u32) -> Simulation {
  interrupt(turmoil(seed, ["a", "b", "c"], servers_break: true), seed)
}

pub fn interrupt(text: Str, seed: u32) -> Simulation {
  whole = parse(text)
  until = (seed % 240 + 1) * 250ms
  events = whole.events.filter(event => event.at <= until)
  simulation.run(Scenario { ..whole, events, until }, seed)
}

// A random fleet in which a few servers, in either pool, break or are cut off for good in the first
// 30 s. There may or may not be room to replace them.
pub fn decay(seed: Int) -> Text {
  var rng = random.new(seed)
  var servers = small_fleet_servers
  set_size = rng.between(2, 3)
  var lines: List<Text> = [
    small_fleet,
    "customers {["a", "b", "c", "d", "e"][..rng.between(2, 5)].join(" ")}",
    "set-size {set_size}\nmax-overlap {rng.below(set_size)}",
    "loss {rng.below(30)}%\nduplicates {rng.below(30)}%\ndelay 0s {rng.below(500)}ms",
  ]

  rng.shuffle(edit servers)
  for server in servers[..rng.between(1, 4)] {
    lines.push("at {rng.below(30_000)}ms {if rng.chance(0.5) { "break" } else { "cut" }} {server}")
  }

  lines.join("\n")
}

// A tight fleet in which everyone has settled by 8 s. For the next 100 s, moves are set off and
// servers are lost for good, often as a move to them begins. Clients may be cut off meanwhile.
pub fn mishaps(seed: Int, clients_are_cut: Bool) -> Text {
  var rng = random.new(seed)
  set_size = rng.between(1, 3)
  ordinary = List.filled_by(2 * set_size + rng.between(1, 2), index => "s{index}")
  quarantine = List.filled_by(set_size + rng.below(2), index => "q{index}")
  var lines: List<Text> = [
    "zone east {ordinary.join(" ")}\nquarantine east {quarantine.join(" ")}",
    "customers a b\nset-size {set_size}\nmax-overlap {rng.below(set_size)}",
    "loss {rng.below(20)}%\nduplicates {rng.below(20)}%\ndelay 0s {rng.below(300)}ms",
    "at {rng.between(10, 110)}s add zone east spare\nuntil 4m",
  ]

  for _ in 0..rng.between(1, 3) {
    at = rng.between(10, 90)
    customer = if rng.chance(0.5) { "a" } else { "b" }
    is_attack = rng.chance(0.3)
    if is_attack {
      lines.push("at {at}s attack {customer}\nat {at + 7}s calm {customer}")
    } else {
      lines.push("at {at}s retire {ordinary[rng.below(ordinary.size)]}")
    }

    move_at = if is_attack { at + 6 } else { at }
    if clients_are_cut {
      lines.push("at {move_at}s cut {customer}\nat {move_at + rng.below(70)}s reconnect {customer}")
    }

    for server in ordinary + quarantine {
      if not rng.chance(0.25) { continue }
      fate = ["break", "cut", "write-off"][rng.below(3)]
      lines.push("at {move_at * 1000 + rng.between(-2000, 2000)}ms {fate} {server}")
    }
  }

  lines.join("\n")
}

// A tight fleet in which, as the run begins, some servers are lost in each of the three ways, some
// that work are retired, and a newcomer wants a set. The lost ones are returned too.
pub fn scramble_for_room(seed: Int) -> (Text, List<ServerId>) {
  var rng = random.new(seed), lost = List<ServerId>()
  set_size = rng.between(1, 3)
  settled = run_lines([
    "zone east e1 e2 e3 e4 e5\nzone west w1 w2 w3 w4\ncustomers a b c\nuntil 2s",
    "set-size {set_size}\nmax-overlap {rng.below(set_size)}",
  ])

  var lines: List<Text> = [state(settled), "at 0s join d\nuntil 1ms"]
  for server: ServerId, machine in settled.controller.fleet.servers {
    name = machine.name
    fates: List<Text> = [
      "dead {name}",
      "at 0s write-off {name}",
      "dead {name}\nat 0s retire {name}",
    ]
    if rng.chance(0.25) {
      lines.push(fates[rng.below(fates.size)])
      lost.push(server)
    } else if rng.chance(0.25) {
      lines.push("at 0s retire {name}")
    }
  }

  (lines.join("\n"), lost)
}
