import ./generators { interrupted_run }
import ./helpers { fleet_of, run_lines }

// The lines under this title, without the section's indent.
fn lines_under(title: Str, run: Simulation) -> List<Text> {
  text = report(run)
  for part in text.split_text("\n\n") {
    if part.starts_with(title) { return part.lines()[1..].map(line => "{line[2..]}") }
  }

  []
}

fn section_of(title: Str, lines: [Str]) -> Text { lines_under(title, run_lines(lines)).join("\n") }

fn timeline_of(lines: [Str]) -> Text {
  section_of("Timeline", lines).lines().map(line => line.trim()).join("\n")
}

// Acme has e1 and e2, and Globex has e2 and e3.
const neighbors = """
  zone east e1 e2
  set-size 2
  max-overlap 1
  delay 10ms 10ms
  customers acme
  at 1s add zone east e3
  at 1s join globex
  """

test "a customer who is held up at any stage of a move has a worst day on old and new servers" {
  (obstacle, row, globex_day) = each(
    (
      "cut e4",
      "e1 e2  moving to e1 e4",
      "1 customer\n  left with 1 healthy server: acme (loses e2)",
    ),
    (
      "cut acme",
      "e1 e4  its client hasn't confirmed this set; still counted on e2",
      "1 customer\n  left with 1 healthy server: acme (loses e2)",
    ),
    ("cut e2", "e1 e4  still counted on e2", "nobody else"),
  )

  lines = [neighbors, "at 3s add zone east e4\nat 3s retire e2\nuntil 5s", "at 3s {obstacle}"]
  expect section_of("Sets at 5.00s", lines) == "acme    {row}\nglobex  e2 e3"
  expect section_of("Worst days", lines) == """
    acme would take down e1 e2 e4, affecting 1 customer
      left with 1 healthy server: globex (loses e2)
    globex would take down e2 e3, affecting {globex_day}
    """
}

test "a worst day doesn't count on a new server that the client may not have heard of" {
  // Acme's client is still on e1, which is dead, and e2.
  lines = [neighbors, "at 3s add zone east e4\nat 3s retire e2\nat 3s cut acme\nat 3s break e1"]
  expect section_of("Worst days", lines).ends_with("left with NO healthy server: acme (loses e2)")
}

// Writes one customer's worst day from the records, without the report's code or worst_day.
fn plain_worst_day(run: Simulation, culprit: CustomerId) -> List<Text> {
  controller = run.controller
  fleet = controller.fleet
  down = controller.ledger.placement(culprit).held
  if down.is_empty() { return [] }
  var groups = List<Text>(), affected = 0
  for left in 0..=controller.ledger.policy.set_size {
    var victims = List<Text>()
    for other: CustomerId, name in fleet.customers {
      placement = controller.ledger.placement(other)
      lost = placement.in_use.filter(server => down.has(server))
      survivors = (placement.older_routes + [placement.route]).map(route => route.count(server => {
        not down.has(server) and controller.monitor.health(run.now, server) is :healthy
      }))

      if other == culprit or lost.is_empty() or survivors.min() != left { continue }
      victims.push("{name} (loses {lost.map(server => fleet.servers[server].name).join(" ")})")
    }

    if victims.is_empty() { continue }
    affected += victims.size
    servers = ["NO healthy server", "1 healthy server", "2 healthy servers", "3 healthy servers"]
    groups.push("  left with {servers[left]}: {victims.join(", ")}")
  }

  names = down.map(server => fleet.servers[server].name).join(" ")
  whom = if affected == 0 { "nobody else" } else { affected.with_noun("customer", "customers") }
  groups.insert(0, "{fleet.customers[culprit]} would take down {names}, affecting {whom}")
  groups
}

test "whenever a run stops, the report has every customer's whole worst day" (seed: u32) {
  run = interrupted_run(seed)
  expect lines_under("Worst days", run)
    == run.controller.customers.flat_map(culprit => plain_worst_day(run, culprit))
}

// This asks the servers and the clients, and not the controller's records.
test "nobody who would really lose a server is missing from a worst day" (seed: u32) {
  run = interrupted_run(seed)
  fleet = run.controller.fleet
  lines = lines_under("Worst days", run)
  var day_of = Map<Text, Text>(), current = ""
  for line in lines {
    if not line.starts_with(" ") { current = line.cut(' ').0 }
    day_of.get_or_insert(current, "").add(line)
  }

  for culprit: CustomerId, culprit_name in fleet.customers {
    for victim: CustomerId, victim_name in fleet.customers {
      is_hit = run.clients[victim].route.servers.any(server => run.servers[server].accepts(culprit))
      expect victim == culprit
        or not is_hit
        or day_of[culprit_name].contains(" {victim_name} (loses ")
    }
  }
}

test "the timeline and the end of the report name every tier of suspects" {
  // Globex's neighbors each have a silent server, so nothing clears them.
  lines = [
    neighbors,
    "at 2s cut e1\nat 7s add zone east e4\nat 7s join initech\nat 8s cut e4",
    "at 15s attack globex\nuntil 19s",
  ]
  top = "globex is suspect, with 2 failing servers"
  lower = "acme, initech are equally suspect, with 1 failing server each"
  expect section_of("Timeline", lines).ends_with("\n18.00s  {top}; less so, {lower}")
  expect section_of("Still suspect", lines) == "{top}\n{lower}"
}

test "the timeline has a line for everything that happened, and no suspect is left out" (
  seed: u32,
) {
  run = interrupted_run(seed)
  news =
    run.timeline.filter(entry => entry.at > 0s or entry.what is not :action(:add(_) | :join(_)))
  lines = lines_under("Timeline", run)
  expect lines.size == news.size
  for at, entry in news {
    :notice(:suspects(tiers)) = entry.what else continue
    parts = lines[at].split_text("; less so,").list()
    expect parts.size == max(tiers.size, 1)
    for place, tier in tiers {
      words = parts[place].replace(",", "").words().map(word => "{word}")
      for customer: CustomerId, name in run.controller.fleet.customers {
        expect words.has(name) == tier.customers.has(customer)
      }
    }
  }
}

test "the timeline tells of a customer's isolation, release and move" {
  lines = [
    "zone east e1 e2\nquarantine east q1 q2\nset-size 2\nmax-overlap 1\ndelay 10ms 10ms",
    "customers acme\nat 2s attack acme\nat 9s calm acme\nat 12s break e1",
    "at 14s cut controller\nat 15s reconnect controller\nat 35s repair e1",
    "at 40s cut acme\nat 41s add zone east e3\nat 41s retire e2\nat 43s reconnect acme",
  ]
  expect timeline_of(lines) == """
    0.00s  acme is assigned e1 e2
    0.27s  acme has switched to its new set
    2.00s  * acme starts sending destructive traffic
    5.00s  acme is suspect, with 2 failing servers
    8.00s  acme is being isolated on q1 q2
    8.27s  acme has switched to its new set
    9.00s  * acme stops sending destructive traffic
    9.00s  nobody is suspect
    10.27s  acme has left e1
    10.27s  acme has left e2
    12.00s  * e1 breaks
    14.00s  * the controller is cut off
    15.00s  * the controller is reconnected
    28.00s  can't release acme: there is no acceptable set, so nothing changes
    35.00s  * e1 is repaired
    36.00s  acme is cleared, and is leaving quarantine for e1 e2
    36.27s  acme has switched to its new set
    36.52s  acme has left q1
    36.52s  acme has left q2
    40.00s  * acme is cut off
    41.00s  * e3 is added
    41.00s  * e2 is retired
    41.00s  acme is replacing e2, by moving to e1 e3
    43.00s  * acme is reconnected
    43.02s  acme has switched to its new set
    43.27s  acme has left e2
    """
  expect section_of("Summary", lines).contains("Lost every server: acme for 4.25s\n")
}

test "every need that's still refused is listed" {
  lines = [
    neighbors,
    "at 2s join initech hooli\nat 4s retire e2",
    "at 5s attack acme\nat 5s attack globex\nuntil 20s",
  ]
  expect section_of("Still refused", lines) == """
    can't isolate acme, globex, initech: there is no acceptable set, so nothing changes
    can't replace e2 for acme: there is no acceptable set, so nothing changes
    can't replace e2 for globex: there is no acceptable set, so nothing changes
    can't place hooli: there is no acceptable set, so nothing changes
    """
}

test "those who are still moving are listed in order of joining, but not for a drop alone" {
  lines = [
    "zone east e1\nset-size 1\nmax-overlap 0\ndelay 10ms 10ms\nuntil 9s",
    "at 7s join initech\nat 5s join globex\ncustomers acme",
    "at 2s add zone east e2\nat 2s cut e1\nat 2s retire e1",
    "at 5s add zone east e3\nat 5s cut globex\nat 7s add zone east e4\nat 7s cut e4",
  ]
  expect section_of("Sets", lines).starts_with("acme     e2      still counted on e1\n")
  expect section_of("Still moving", lines) == "globex is moving to e3\ninitech is moving to e4"
}

test "those who are waiting to move are listed with the rest, in order of joining" {
  lines = [
    "zone east e1\nset-size 1\nmax-overlap 0\ndelay 10ms 10ms\nuntil 9s",
    "at 9s join initech\nat 5s join globex\ncustomers acme",
    "at 5s add zone east e2\nat 5s cut globex\nat 9s retire e1\nat 9s retire e2",
  ]
  expect section_of("Still moving", lines)
    == "acme is waiting to move\nglobex is moving to e2\ninitech is waiting to move"
}

test "a customer who is named in any kind of refusal isn't listed as waiting" {
  (events, refusal) = each(
    ("at 5s join globex", "can't place globex"),
    ("at 5s retire e1\nat 50s retire e2", "can't replace e1 for acme"),
    ("at 5s attack acme\nat 50s retire e1", "can't isolate acme"),
    (
      "quarantine east q1 q2\nat 5s attack acme\nat 12s calm acme\nat 20s retire e1\nat 50s retire q1",
      "can't release acme",
    ),
  )

  lines = ["zone east e1 e2\nset-size 2\nmax-overlap 1\ncustomers acme\nuntil 50s", events]
  expect section_of("Still refused", lines).starts_with(refusal)
  expect section_of("Still moving", lines) == ""
  expect section_of("Still moving", [lines.join("\n"), "at 50s join hooli"])
    == "hooli is waiting to move"
}

test "a search that gave up isn't reported as proof that there's no set" {
  expect describe_refusal(Fleet { customers: ["acme"] }, :place(CustomerId(0)), :gave_up)
    == "can't place acme: no acceptable set was found in 100,000 tries, so nothing changes"
}

test "a large tie is named in full, in the suspects, the sets and the summary" {
  // The six customers have every pair of the four servers, so any four cover them all.
  lines = [
    "zone east e1 e2 e3 e4\nset-size 2\nmax-overlap 1\ncustomers a b c d e f\nloss 10%",
    "at 10s attack a\nat 10s attack b\nat 10s attack c\nat 10s attack d\nuntil 30s",
  ]
  expect section_of("Still suspect", lines)
    == "a, b, c, d, e, f are equally suspect, with 2 failing servers each"

  lines_with_room = [lines.join("\n"), "quarantine east q1 q2 q3 q4 q5 q6 q7 q8 q9 q10 q11 q12"]
  run = run_lines(lines_with_room)
  expect lines_under("Sets", run).count(line => line.contains("  isolated")) == 6
  summary_lines = lines_under("Summary", run)
  expect ["a", "b", "c", "d", "e", "f"].all(name => summary_lines[1].contains(" {name} for "))
  totals = run.network.totals
  expect totals.lost > 0
  expect summary_lines[2] == "Messages: {totals.sent} sent, {totals.lost} lost, 0 duplicated"
}

test "the dead and the returned come first in a review, in the order that they were declared" {
  lines = [
    "at 2s add quarantine east q1\nzone east e1 e2\nat 1s add zone east e3",
    "set-size 2\nmax-overlap 1\ndelay 10ms 10ms\ncustomers acme",
    "at 5s cut e3\nat 10s cut e1\nat 10s cut q1\nat 37s attack acme\nat 39s reconnect e3",
  ]
  expect section_of("Timeline", lines).contains("""
    39.00s  * e3 is reconnected
    40.00s  q1 is presumed dead
    40.00s  e1 is presumed dead
    40.00s  e3 is back
    40.00s  acme is suspect, with 1 failing server
    40.00s  acme is replacing e1, by moving to e2 e3
    """)
}

test "those who wait leave a written-off server in order of joining, and not of declaring" {
  lines = [
    "zone east e1\nzone west w1\nset-size 2\nmax-overlap 1\ndelay 10ms 10ms\nuntil 9s",
    "at 1s join globex\ncustomers acme\nat 1s add zone west w2",
    "at 2s add zone east e2 e3\nat 2s cut e1\nat 2s retire e1\nat 9s write-off e1",
  ]
  expect timeline_of(lines)
    .ends_with("9.00s  * e1 is written off\n9.00s  acme has left e1\n9.00s  globex has left e1")
}

test "a write-off at 0 s lets go of a customer who is declared after it" {
  lines = [
    "zone east e1 e2 e3 e4 e5\nset-size 2\nmax-overlap 1\nuntil 0s",
    "customers acme\nat 0s write-off e1\ncustomers globex",
    "set globex e4 e5\nleaving globex e1\nset acme e2 e3\nleaving acme e1",
  ]
  expect timeline_of(lines)
    == "0.00s  * e1 is written off\n0.00s  acme has left e1\n0.00s  globex has left e1"
}

test "several written-off servers are left in declared order, and others are still asked" {
  // Acme's replacement makes e1 the last of the servers that it holds.
  lines = [
    "zone east e1 e2 e3 e4\nquarantine east q1 q2 q3\nset-size 3\nmax-overlap 1\ndelay 10ms 10ms",
    "customers acme\nset acme e2 e3 e4\nat 0s retire e4\nat 1s attack acme",
    "at 5s write-off e3\nat 5s write-off e1\nuntil 10s",
  ]
  expect timeline_of(lines).ends_with("""
    7.00s  acme is being isolated on q1 q2 q3
    7.27s  acme has switched to its new set
    7.27s  acme has left e1
    7.27s  acme has left e3
    8.00s  nobody is suspect
    9.27s  acme has left e2
    """)
}

test "a written-off server that a client was never told to use is left as it's replaced" {
  lines = [
    "zone east e1\nzone west w1 w2\nset-size 2\nmax-overlap 1\ndelay 10ms 10ms",
    "at 0s break e1\nat 0s retire w2\ncustomers acme\nat 1s add zone west w3\nat 1s join globex",
    "at 2s add zone east e2\nat 2s write-off e1\nuntil 3s",
  ]
  expect timeline_of(lines).ends_with("""
    2.00s  * e1 is written off
    2.00s  acme is replacing e1, by moving to w1 e2
    2.00s  acme has left e1
    2.00s  globex is replacing e1, by moving to w3 e2
    2.00s  globex has left e1
    2.27s  acme has switched to its new set
    2.27s  globex has switched to its new set
    """)
}

test "a first set that's held up isn't reported as a search that failed" {
  expect describe_refusal(fleet_of([1], 1), :replace(CustomerId(0), ServerId(0)), :held_up)
    == "can't replace s0 for c0: its first set is held up, so nothing changes"
}

test "a newcomer who had no search is told so" {
  expect describe_refusal(Fleet { customers: ["c70"] }, :place(CustomerId(0)), :not_searched)
    == "can't place c70: ten searches in a row found no acceptable set, so nothing changes"
}
