// Starting from a real fleet, with `set`, `leaving` and `dead` lines.
import server/scenarios { CommandResult, run_command }
import ../fleet { CustomerId, ServerId }
import ../generators { turmoil_with_start }
import ../helpers { run_lines }
import ../main { expect_report, usage_error, with_tool }
import ../scenario { Scenario, parse }
import ../simulation { run }
import ./support { customer_named, is_at_rest, notices_of, one_customer, route_of }

// The servers on the line that begins with these words, in alphabetical order.
fn servers_on_line(text: Str, beginning: Str) -> List<Text> {
  line = text.lines().first_where(line => line.starts_with("{beginning} ")) else return []
  line.words().list()[2..].map(word => "{word}").sorted()
}

test "a retirement is rehearsed on given sets, and a newcomer is placed around them"
    with scenarios {
  input = """
    zone e e1 e2
    zone w w1 w2
    customers a b c d
    set-size 2
    max-overlap 1
    delay 10ms 10ms
    set a e1 w1
    set b w2 e2
    set c e2 w1
    at 2s add zone e e3
    at 2s retire e1
    until 5s
    """
  stdout = """
    Timeline
      0.00s  d is assigned e1 w2
      0.27s  d has switched to its new set
      2.00s  * e3 is added
      2.00s  * e1 is retired
      2.00s  a is replacing e1, by moving to w1 e3
      2.00s  can't replace e1 for d: there is no acceptable set, so nothing changes
      2.27s  a has switched to its new set
      2.52s  a has left e1
      3.00s  d is replacing e1, by moving to w2 e3
      3.27s  d has switched to its new set
      3.52s  d has left e1

    Sets at 5.00s
      a  w1 e3
      b  e2 w2
      c  e2 w1
      d  w2 e3

    Worst days
      a would take down w1 e3, affecting 2 customers
        left with 1 healthy server: c (loses w1), d (loses e3)
      b would take down e2 w2, affecting 2 customers
        left with 1 healthy server: c (loses e2), d (loses w2)
      c would take down e2 w1, affecting 2 customers
        left with 1 healthy server: a (loses w1), b (loses e2)
      d would take down w2 e3, affecting 2 customers
        left with 1 healthy server: a (loses e3), b (loses w2)

    Summary
      Most servers that two customers ever shared: 1 (the limit is 1)
      Lost every server: nobody
      Messages: 118 sent, 0 lost, 0 duplicated

    """
  expect_report(input, stdout, exit_code: 0)
}

test "a set in quarantine starts isolated, on probation from 0 s" with scenarios {
  input = """
    zone z s1 s2
    quarantine z q1
    customers a b
    set-size 1
    max-overlap 0
    delay 10ms 10ms
    set a q1
    set b s1
    until 22s
    """
  stdout = """
    Timeline
      20.00s  a is cleared, and is leaving quarantine for s2
      20.27s  a has switched to its new set
      20.52s  a has left q1

    Sets at 22.00s
      a  s2
      b  s1

    Worst days
      a would take down s2, affecting nobody else
      b would take down s1, affecting nobody else

    Summary
      Most servers that two customers ever shared: 0 (the limit is 0)
      Lost every server: nobody
      Messages: 270 sent, 0 lost, 0 duplicated

    """
  expect_report(input, stdout, exit_code: 0)
}

test "a server that's being left accepts the customer, and counts, until it's told to drop it" {
  lines = [
    "zone east e1 e2 e3 e4\nset-size 2\nmax-overlap 1\ncustomers a b",
    "set a e1 e2\nset b e3 e4\nleaving b e1",
  ]
  start = run_lines([lines.join("\n"), "until 0s"])
  expect route_of(start, "b") == ["e3", "e4"] and start.audit.peak_overlap == 1
  expect start.servers[ServerId(0)].accepts(customer_named(start, "b"))

  end = run_lines(lines)
  expect is_at_rest(end) and notices_of(end) == [:drained(customer_named(end, "b"), ServerId(0))]
}

// This compares the scenario's text with the servers and the clients.
test "a start that's accepted is used exactly as it's given" (seed: u32) {
  text = turmoil_with_start(seed, ["a"], servers_break: true)
  start = run(Scenario { ..parse(text), events: [], until: 0s }, seed)
  fleet = start.controller.fleet
  expect start.timeline.is_empty() and start.network.totals.sent == 0

  var earlier = List<List<Text>>(), most_shared = 0
  for customer: CustomerId, name in fleet.customers {
    set = servers_on_line(text, "set {name}")
    held = set + servers_on_line(text, "leaving {name}")
    expect route_of(start, name).sorted() == set
    expect start.controller.isolated.has(customer) == set.any(server => server.starts_with("q"))
    for server: ServerId, machine in fleet.servers {
      expect start.servers[server].accepts(customer) == held.has(machine.name)
      expect start.servers[server].is_up() != text.lines().has("dead {machine.name}")
    }

    for other in earlier {
      most_shared = max(most_shared, held.count(server => other.has(server)))
    }

    earlier.push(held)
  }

  expect start.audit.peak_overlap == most_shared
}

test "every line that breaks a limit is named, and the rest make a start" with scenarios {
  input = """
    zone e e1 e2
    zone w w1 w2
    customers a b c d
    set a e1 w1
    set b w1 e1
    set c e2 w2
    leaving c e1 w1
    set d e1 e2
    set-size 2
    max-overlap 1
    """
  stderr = """
    tenants: line 5: b breaks the overlap limit of 1 with a
    tenants: line 7: c breaks the overlap limit of 1 with a
    tenants: line 8: d's set breaks the zone limit of 1

    """
  var rest = input.lines()
  for number in [8, 7, 5] { _ = rest.remove(number - 1) }
  with_tool(() => {
    expect run_command("-", input: input) == CommandResult { exit_code: 2, stderr }
    expect run_command("-", input: rest.join("\n")).exit_code == 0
  })
}

test "a given set can't mix pools" with scenarios {
  input = """
    zone z s1 s2
    quarantine z q1 q2
    customers a b
    set a q1 q2
    set b s1 q1
    set-size 2
    max-overlap 1
    """
  with_tool(() => {
    expect run_command("-", input: input) == usage_error(
      "line 5: b's set mixes pools, with both ordinary and quarantine servers; b takes a quarantine server that a holds"
    )
  })
}

test "a server that starts dead is counted until it's repaired, and is then back" with scenarios {
  input = """
    zone z s1 s2 s3 s4
    customers a b
    set-size 2
    max-overlap 1
    delay 10ms 10ms
    set a s2 s3
    leaving a s1
    set b s1 s4
    dead s1
    at 5s repair s1
    until 12s
    """
  stdout = """
    Timeline
      0.00s  can't replace s1 for b: there is no acceptable set, so nothing changes
      5.00s  * s1 is repaired
      5.02s  a has left s1
      6.00s  s1 is back

    Sets at 12.00s
      a  s2 s3
      b  s1 s4

    Worst days
      a would take down s2 s3, affecting nobody else
      b would take down s1 s4, affecting nobody else

    Summary
      Most servers that two customers ever shared: 1 (the limit is 1)
      Lost every server: nobody
      Messages: 194 sent, 0 lost, 0 duplicated

    """
  expect_report(input, stdout, exit_code: 0)
}

test "a server that starts dead is replaced at once, gets nobody new, and isn't announced" (
  seed: u32,
) {
  lines = ["zone east e1 e2 e3 e4\nset-size 2\nmax-overlap 1\ncustomers a b\nset a e1 e2\ndead e1"]
  end = run_lines(lines, seed)
  expect end.timeline.any(entry => {
    entry.at == 0s and entry.what is :notice(:moving(:replace(_, _), _, _))
  })

  expect not route_of(end, "a").has("e1") and not route_of(end, "b").has("e1")
  expect not notices_of(end).any(notice => notice is :presumed_dead(_) | :back(_))
  expect end.servers[ServerId(0)].accepts(customer_named(end, "a"))
}

test "a move doesn't wait for a server that starts dead to confirm a drop" {
  end = run_lines([
    "zone east e1 e2 e3\nset-size 1\nmax-overlap 0\ncustomers a",
    "set a e2\nleaving a e1\ndead e1\nat 0s retire e2\nuntil 1s",
  ])
  expect route_of(end, "a") == ["e3"]
}

test "a server that starts dead can be repaired at 0 s, by an earlier line too" {
  end = run_lines([one_customer, "at 0s repair e1\nset a e1 e2\ndead e1"])
  expect notices_of(end).has(:back(ServerId(0))) and end.controller.refusals.is_empty()
}

test "servers that start dead stay so, even if they're the whole fleet" {
  end = run_lines([one_customer, "set a e1 e2\ndead e1\ndead e2"])
  expect end.controller.refusals.latest.size == 2
    and end.audit.outages[customer_named(end, "a")] == 1m
}
