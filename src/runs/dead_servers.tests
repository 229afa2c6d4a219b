// Presuming that servers are dead, and getting customers off them.
import server/scenarios
import ../fleet { CustomerId, ServerId }
import ../generators { decay, scramble_for_room }
import ../helpers { has_room_for_all, run_lines }
import ../main { expect_report }
import ../scenario { parse }
import ../simulation { run }
import ./support {
  customer_named, ever_isolated, is_at_rest, is_stranded, isolated_now, notices_of, one_customer,
  route_of,
}

test "a neighbor is moved off a dead server, so a later attack leaves it one" with scenarios {
  input = """
    zone x s1
    zone y s2
    quarantine x q1
    quarantine y q2
    customers a
    set-size 2
    max-overlap 1
    delay 10ms 10ms
    at 2s add zone x s3
    at 2s join b
    at 5s add zone x s4
    at 10s break s3
    at 60s attack a
    until 80s
    """
  stdout = """
    Timeline
       0.00s  a is assigned s1 s2
       0.27s  a has switched to its new set
       2.00s  * s3 is added
       2.00s  * b joins
       2.00s  b is assigned s2 s3
       2.27s  b has switched to its new set
       5.00s  * s4 is added
      10.00s  * s3 breaks
      40.00s  s3 is presumed dead
      40.00s  b is replacing s3, by moving to s2 s4
      40.27s  b has switched to its new set
      60.00s  * a starts sending destructive traffic
      63.00s  a is suspect, with 2 failing servers
      66.00s  a is being isolated on q1 q2
      66.27s  a has switched to its new set
      67.00s  nobody is suspect
      68.27s  a has left s1
      68.27s  a has left s2
      70.00s  a is suspect, with 2 failing servers

    Sets at 80.00s
      a  q1 q2  isolated
      b  s2 s4  still counted on s3

    Still suspect
      a is suspect, with 2 failing servers

    Worst days
      a would take down q1 q2, affecting nobody else
      b would take down s2 s3 s4, affecting nobody else

    Summary
      Most servers that two customers ever shared: 1 (the limit is 1)
      Lost every server: a for 13.00s
      Messages: 1760 sent, 0 lost, 0 duplicated

    """
  expect_report(input, stdout, exit_code: 0)
}

test "an attacker's dead server is replaced, and it's then isolated as usual" with scenarios {
  input = """
    zone z s1 s2
    quarantine z q1 q2
    customers a
    set-size 2
    max-overlap 1
    delay 10ms 10ms
    at 5s add zone z s3
    at 10s break s1
    at 30s attack a
    until 60s
    """
  stdout = """
    Timeline
       0.00s  a is assigned s1 s2
       0.27s  a has switched to its new set
       5.00s  * s3 is added
      10.00s  * s1 breaks
      30.00s  * a starts sending destructive traffic
      33.00s  a is suspect, with 1 failing server
      40.00s  s1 is presumed dead
      40.00s  a is replacing s1, by moving to s2 s3
      40.27s  a has switched to its new set
      41.00s  nobody is suspect
      44.00s  a is suspect, with 2 failing servers
      47.00s  a is being isolated on q1 q2
      47.27s  a has switched to its new set
      47.52s  a has left s2
      48.00s  nobody is suspect
      49.27s  a has left s3
      51.00s  a is suspect, with 2 failing servers

    Sets at 60.00s
      a  q1 q2  isolated; still counted on s1

    Still suspect
      a is suspect, with 2 failing servers

    Worst days
      a would take down s1 q1 q2, affecting nobody else

    Summary
      Most servers that two customers ever shared: 0 (the limit is 1)
      Lost every server: a for 17.25s
      Messages: 1029 sent, 0 lost, 0 duplicated

    """
  expect_report(input, stdout, exit_code: 0)
}

test "a dead server that can't be replaced is refused, like a retired one" with scenarios {
  input = """
    zone z s1 s2
    customers a
    set-size 2
    max-overlap 1
    delay 10ms 10ms
    at 10s break s1
    until 50s
    """
  stdout = """
    Timeline
       0.00s  a is assigned s1 s2
       0.27s  a has switched to its new set
      10.00s  * s1 breaks
      40.00s  s1 is presumed dead
      40.00s  can't replace s1 for a: there is no acceptable set, so nothing changes

    Sets at 50.00s
      a  s1 s2

    Still refused
      can't replace s1 for a: there is no acceptable set, so nothing changes

    Worst days
      a would take down s1 s2, affecting nobody else

    Summary
      Most servers that two customers ever shared: 0 (the limit is 1)
      Lost every server: nobody
      Messages: 246 sent, 0 lost, 0 duplicated

    """
  expect_report(input, stdout, exit_code: 1)
}

test "the last spare goes to a dead server's customer, and not to a retired one's" with scenarios {
  input = """
    zone A s1 s2 s3 s4 s5
    customers x y
    set x s1 s2
    set y s3 s4
    dead s4
    set-size 2
    max-overlap 0
    delay 10ms 10ms
    at 0s retire s1
    at 0s retire s3
    until 5s
    """
  stdout = """
    Timeline
      0.00s  * s1 is retired
      0.00s  * s3 is retired
      0.00s  y is replacing s4, by moving to s3 s5
      0.00s  can't replace s1 for x: there is no acceptable set, so nothing changes
      0.27s  y has switched to its new set
      1.00s  can't replace s3 for y: there is no acceptable set, so nothing changes

    Sets at 5.00s
      x  s1 s2
      y  s3 s5  still counted on s4

    Still refused
      can't replace s1 for x: there is no acceptable set, so nothing changes
      can't replace s3 for y: there is no acceptable set, so nothing changes

    Worst days
      x would take down s1 s2, affecting nobody else
      y would take down s3 s4 s5, affecting nobody else

    Summary
      Most servers that two customers ever shared: 0 (the limit is 0)
      Lost every server: nobody
      Messages: 102 sent, 0 lost, 0 duplicated

    """
  expect_report(input, stdout, exit_code: 1)
}

test "a dead server is replaced, stays counted until it answers, and doesn't block the next move" {
  lines = [
    one_customer,
    "at 5s add zone east e3 e4",
    "at 5s break e1",
    "at 5s retire e1",
    "at 20s retire e2",
  ]
  dead = run_lines(lines)
  expect route_of(dead, "a") == ["e3", "e4"]
  expect dead.controller.ledger.placement(customer_named(dead, "a")).is_draining(ServerId(0))
  expect is_at_rest(run_lines([lines.join("\n"), "at 40s repair e1"]))
}

test "two dead members are replaced one after the other, though neither confirms its drop" {
  end = run_lines([one_customer, "at 5s add zone east e3 e4", "at 5s break e1", "at 5s cut e2"])
  expect route_of(end, "a") == ["e3", "e4"] and end.controller.refusals.is_empty()
}

test "a dead quarantine server is replaced from the quarantine pool" {
  end = run_lines([
    one_customer,
    "quarantine east q1 q2\nat 5s attack a",
    "at 20s add zone east e3\nat 20s add quarantine east q3\nat 20s break q1",
  ])
  expect route_of(end, "a") == ["q2", "q3"] and isolated_now(end) == ["a"]
}

test "a server that's presumed dead counts toward the overlap until it confirms the drop" {
  // They share e1, and e2 is the only spare. It can't go to both while e1 may still accept both.
  lines = [
    "zone east e1\nzone west w1\nset-size 2\nmax-overlap 1\ncustomers a",
    "at 1s add zone west w2\nat 1s join b\nat 5s add zone east e2\nat 10s cut e1",
  ]
  away = run_lines(lines)
  expect route_of(away, "a") == ["w1", "e2"] and route_of(away, "b") == ["e1", "w2"]
  expect is_stranded(away, customer_named(away, "b"))

  back = run_lines([lines.join("\n"), "at 60s reconnect e1"])
  expect is_at_rest(back) and back.controller.refusals.is_empty() and back.audit.peak_overlap == 1
}

test "a server that's heard just in time stays, and nobody is moved back to one that wasn't"
    with scenarios {
  input = """
    zone z s1 s2
    customers a
    set-size 2
    max-overlap 1
    delay 10ms 10ms
    at 5s add zone z s3
    at 10s cut s1
    at 10s cut s2
    at 39750ms reconnect s1
    at 50s reconnect s2
    until 60s
    """
  stdout = """
    Timeline
       0.00s  a is assigned s1 s2
       0.27s  a has switched to its new set
       5.00s  * s3 is added
      10.00s  * s1 is cut off
      10.00s  * s2 is cut off
      39.75s  * s1 is reconnected
      40.00s  s2 is presumed dead
      40.00s  a is replacing s2, by moving to s1 s3
      40.27s  a has switched to its new set
      50.00s  * s2 is reconnected
      50.02s  a has left s2
      51.00s  s2 is back

    Sets at 60.00s
      a  s1 s3

    Worst days
      a would take down s1 s3, affecting nobody else

    Summary
      Most servers that two customers ever shared: 0 (the limit is 1)
      Lost every server: a for 29.75s
      Messages: 770 sent, 317 lost, 0 duplicated

    """
  expect_report(input, stdout, exit_code: 0)
}

test "the 30 s start again while the controller can't hear any server" with scenarios {
  input = """
    zone z s1 s2
    customers a
    set-size 2
    max-overlap 1
    delay 10ms 10ms
    at 5s add zone z s3
    at 10s break s1
    at 10s cut controller
    at 60s reconnect controller
    until 95s
    """
  stdout = """
    Timeline
       0.00s  a is assigned s1 s2
       0.27s  a has switched to its new set
       5.00s  * s3 is added
      10.00s  * s1 breaks
      10.00s  * the controller is cut off
      60.00s  * the controller is reconnected
      90.00s  s1 is presumed dead
      90.00s  a is replacing s1, by moving to s2 s3
      90.27s  a has switched to its new set

    Sets at 95.00s
      a  s2 s3  still counted on s1

    Worst days
      a would take down s1 s2 s3, affecting nobody else

    Summary
      Most servers that two customers ever shared: 0 (the limit is 1)
      Lost every server: nobody
      Messages: 828 sent, 400 lost, 0 duplicated

    """
  expect_report(input, stdout, exit_code: 0)
}

test "the refusal to replace a dead server lapses when it's back" with scenarios {
  input = """
    zone z s1 s2
    customers a
    set-size 2
    max-overlap 1
    delay 10ms 10ms
    at 10s break s1
    at 50s repair s1
    at 55s add zone z s3
    until 60s
    """
  stdout = """
    Timeline
       0.00s  a is assigned s1 s2
       0.27s  a has switched to its new set
      10.00s  * s1 breaks
      40.00s  s1 is presumed dead
      40.00s  can't replace s1 for a: there is no acceptable set, so nothing changes
      50.00s  * s1 is repaired
      51.00s  s1 is back
      55.00s  * s3 is added

    Sets at 60.00s
      a  s1 s2

    Worst days
      a would take down s1 s2, affecting nobody else

    Summary
      Most servers that two customers ever shared: 0 (the limit is 1)
      Lost every server: nobody
      Messages: 566 sent, 0 lost, 0 duplicated

    """
  expect_report(input, stdout, exit_code: 0)
}

test "a move carries on if the dead server comes back, which then takes new customers" {
  end = run_lines([
    one_customer,
    "at 5s add zone east e3\nat 5s cut e1\nat 30s cut a",
    "at 40s reconnect e1\nat 45s reconnect a\nat 50s join b",
  ])
  expect route_of(end, "a") == ["e2", "e3"] and route_of(end, "b").has("e1") and is_at_rest(end)
}

test "long after servers die, everyone is off them and outlasts an attack, or has been refused" (
  seed: u32,
) {
  before = run_lines([decay(seed), "until 90s"], seed)
  after = run_lines([decay(seed), "at 90s attack a\nuntil 110s"], seed)
  for customer in before.controller.customers {
    if is_stranded(before, customer) { continue }
    expect before.clients[customer].route.servers.all(server => before.is_working(server))
    expect customer == customer_named(after, "a")
      or after.audit.outages[customer] == before.audit.outages[customer]
  }
}

test "an attacker who never stops is isolated or refused a move, whichever servers have died" (
  seed: u32,
) {
  end = run_lines([decay(seed), "at {seed % 60}s attack a\nuntil 2m"], seed)
  attacker = customer_named(end, "a")
  expect ever_isolated(end).all(name => name == "a")
  expect isolated_now(end) == ["a"]
    or notices_of(end).has(:refused(:isolate([attacker]), :none_exists))
    or is_stranded(end, attacker)
    or end.controller.refusals.has(:place(attacker))
}

test "nobody is kept on a defunct server because the room went to a less pressing move" (
  seed: u32,
) {
  (text, lost) = scramble_for_room(seed)
  scenario = parse(text)
  end = run(scenario, seed)

  // These are the records as they'd be if nobody had moved but to get off a lost server.
  var ledger = copy scenario.start.ledger, rescued = Set<CustomerId>()
  for notice in notices_of(end) {
    if notice is :moving(:replace(_, server), customer, set) and lost.has(server) {
      expect ledger.try_move(customer, set)
      rescued.add(customer)
    }
  }

  spares = end.controller.in_service.keys().filter(server => not lost.has(server))
  for customer in end.controller.customers {
    if rescued.has(customer) { continue }
    set = ledger.placement(customer).target
    for server in set.filter(member => lost.has(member)) {
      keep = set.filter(member => member != server)
      expect not has_room_for_all(ledger, [customer], spares, keep)
    }
  }
}
