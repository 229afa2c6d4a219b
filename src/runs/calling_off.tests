// Moves to servers that turn out to be defunct, which are mended or called off.
import server/scenarios
import ../fleet { CustomerId, ServerId }
import ../generators { mishaps }
import ../helpers { ids, run_lines }
import ../main { expect_report }
import ../scenario { parse }
import ../simulation { Entry, watch }
import ./support {
  customer_named, ever_isolated, is_at_rest, isolated_now, notices_of, one_customer, route_of,
}

test "a move that's stuck on a dead server is called off, so a later death is seen to"
    with scenarios {
  input = """
    zone A a1 a2
    zone B b1 b2
    customers x y
    set x a1 b1
    set y a1 b2
    set-size 2
    max-overlap 1
    delay 10ms 10ms
    at 10s retire a1
    at 10s break a2
    at 50s break b1
    at 90s add zone B b3
    until 95s
    """
  stdout = """
    Timeline
      10.00s  * a1 is retired
      10.00s  * a2 breaks
      10.00s  x is replacing a1, by moving to a2 b1
      10.00s  can't replace a1 for y: there is no acceptable set, so nothing changes
      15.00s  can't replace a2 for x: there is no acceptable set, so nothing changes
      40.00s  a2 is presumed dead
      40.00s  x's move is called off, and it's going back to a1 b1
      40.02s  x has switched to its new set
      41.00s  can't replace a1 for x: there is no acceptable set, so nothing changes
      50.00s  * b1 breaks
      80.00s  b1 is presumed dead
      80.00s  can't replace b1 for x: there is no acceptable set, so nothing changes
      90.00s  * b3 is added
      90.00s  x is replacing b1, by moving to a1 b3
      90.27s  x has switched to its new set
      91.00s  can't replace a1 for x: there is no acceptable set, so nothing changes

    Sets at 95.00s
      x  a1 b3  still counted on b1 a2
      y  a1 b2

    Still refused
      can't replace a1 for x: there is no acceptable set, so nothing changes
      can't replace a1 for y: there is no acceptable set, so nothing changes

    Worst days
      x would take down a1 b1 a2 b3, affecting 1 customer
        left with 1 healthy server: y (loses a1)
      y would take down a1 b2, affecting 1 customer
        left with 1 healthy server: x (loses a1)

    Summary
      Most servers that two customers ever shared: 1 (the limit is 1)
      Lost every server: nobody
      Messages: 1744 sent, 0 lost, 0 duplicated

    """
  expect_report(input, stdout, exit_code: 1)
}

test "a client that reconnects isn't sent to a server that died after accepting it" with scenarios {
  input = """
    zone A s1 s2 s3
    customers x y
    set x s1
    set y s3
    set-size 1
    max-overlap 0
    delay 10ms 10ms
    at 9s cut x
    at 10s retire s1
    at 20s break s2
    at 60s reconnect x
    until 65s
    """
  stdout = """
    Timeline
       9.00s  * x is cut off
      10.00s  * s1 is retired
      10.00s  x is replacing s1, by moving to s2
      20.00s  * s2 breaks
      50.00s  s2 is presumed dead
      50.00s  can't replace s2 for x: there is no acceptable set, so nothing changes
      50.00s  x's move is called off, and it's going back to s1
      60.00s  * x is reconnected
      60.02s  x has switched to its new set
      61.00s  can't replace s1 for x: there is no acceptable set, so nothing changes

    Sets at 65.00s
      x  s1  still counted on s2
      y  s3

    Still refused
      can't replace s1 for x: there is no acceptable set, so nothing changes

    Worst days
      x would take down s1 s2, affecting nobody else
      y would take down s3, affecting nobody else

    Summary
      Most servers that two customers ever shared: 0 (the limit is 0)
      Lost every server: nobody
      Messages: 822 sent, 199 lost, 0 duplicated

    """
  expect_report(input, stdout, exit_code: 1)
}

test "a client that reconnects goes straight to the spare for a server that died meanwhile"
    with scenarios {
  input = """
    zone A s1 s2 s3
    customers x y
    set x s1
    set y s3
    set-size 1
    max-overlap 0
    delay 10ms 10ms
    at 9s cut x
    at 10s retire s1
    at 20s break s2
    at 30s add zone A s4
    at 60s reconnect x
    until 65s
    """
  stdout = """
    Timeline
       9.00s  * x is cut off
      10.00s  * s1 is retired
      10.00s  x is replacing s1, by moving to s2
      20.00s  * s2 breaks
      30.00s  * s4 is added
      50.00s  s2 is presumed dead
      50.00s  x is replacing s2, by moving to s4
      60.00s  * x is reconnected
      60.02s  x has switched to its new set
      60.27s  x has left s1

    Sets at 65.00s
      x  s4  still counted on s2
      y  s3

    Worst days
      x would take down s2 s4, affecting nobody else
      y would take down s3, affecting nobody else

    Summary
      Most servers that two customers ever shared: 0 (the limit is 0)
      Lost every server: nobody
      Messages: 1085 sent, 198 lost, 0 duplicated

    """
  expect_report(input, stdout, exit_code: 0)
}

test "a move is called off even to a set that's dead, which is then replaced as usual" {
  end = run_lines([
    "zone east e1 e2\nzone west w1\nset-size 1\nmax-overlap 0\ncustomers a b\nset a e1\nset b w1",
    "dead e1\nat 0s break e2\nat 40s add zone east e3",
  ])
  expect notices_of(end).has(:called_off(customer_named(end, "a"), [ServerId(0)]))
  expect route_of(end, "a") == ["e3"] and end.controller.refusals.is_empty()
}

test "a move isn't called off while one of its defunct servers can still be replaced" {
  end = run_lines([
    one_customer,
    "quarantine east q1 q2\nat 10s attack a\nat 15s cut a\nat 18s add quarantine east q3",
    "at 20s write-off q1\nat 20s write-off q2\nuntil 22s",
  ])
  customer = customer_named(end, "a")
  expect end.timeline.last_items(3) == [
    Entry {
      at: 20s,
      what: :notice(:moving(:replace(customer, ServerId(2)), customer, ids([3, 4]))),
    },
    Entry { at: 21s, what: :notice(:refused(:replace(customer, ServerId(3)), :none_exists)) },
    Entry { at: 21s, what: :notice(:called_off(customer, ids([0, 1]))) },
  ]
}

test "an isolation that's stuck on a dead server is called off" with scenarios {
  input = """
    zone A a1 a2
    zone B b1
    quarantine A qa
    quarantine B qb
    customers x
    set x a1 b1
    set-size 2
    max-overlap 1
    delay 10ms 10ms
    at 10s attack x
    at 15s break qb
    at 17s calm x
    at 50s break a1
    until 85s
    """
  stdout = """
    Timeline
      10.00s  * x starts sending destructive traffic
      13.00s  x is suspect, with 2 failing servers
      15.00s  * qb breaks
      16.00s  x is being isolated on qa qb
      17.00s  * x stops sending destructive traffic
      20.00s  can't replace qb for x: there is no acceptable set, so nothing changes
      27.00s  nobody is suspect
      45.00s  qb is presumed dead
      45.00s  x's move is called off, and it's going back to a1 b1
      45.02s  x has switched to its new set
      45.02s  x has left qa
      50.00s  * a1 breaks
      80.00s  a1 is presumed dead
      80.00s  x is replacing a1, by moving to a2 b1
      80.27s  x has switched to its new set

    Sets at 85.00s
      x  a2 b1  still counted on a1 qb

    Worst days
      x would take down a1 b1 qb a2, affecting nobody else

    Summary
      Most servers that two customers ever shared: 0 (the limit is 1)
      Lost every server: x for 6.00s
      Messages: 1550 sent, 0 lost, 0 duplicated

    """
  expect_report(input, stdout, exit_code: 0)
}

test "calling off an isolation ends it for that customer alone, even in a tie" {
  end = run_lines([
    "zone east e1 e2\nquarantine east q1 q2\nset-size 1\nmax-overlap 0\ncustomers a b",
    "at 10s attack a\nat 10s attack b\nat 15s break q1\nuntil 46s",
  ])
  expect ever_isolated(end) == ["a", "b"] and isolated_now(end).size == 1
  for name in ["a", "b"] {
    expect route_of(end, name)[0].starts_with("e") != isolated_now(end).has(name)
  }
}

test "calling off a release isolates the customer again, on a new probation" with scenarios {
  input = """
    zone A s1
    quarantine A q1
    customers x
    set x q1
    set-size 1
    max-overlap 0
    delay 10ms 10ms
    at 19s break s1
    at 30s retire s1
    until 51s
    """
  stdout = """
    Timeline
      19.00s  * s1 breaks
      20.00s  x is cleared, and is leaving quarantine for s1
      24.00s  can't replace s1 for x: there is no acceptable set, so nothing changes
      30.00s  * s1 is retired
      30.00s  x's move is called off, and it's going back to q1
      30.02s  x has switched to its new set
      50.00s  can't release x: there is no acceptable set, so nothing changes

    Sets at 51.00s
      x  q1  isolated; still counted on s1

    Still refused
      can't release x: there is no acceptable set, so nothing changes

    Worst days
      x would take down q1 s1, affecting nobody else

    Summary
      Most servers that two customers ever shared: 0 (the limit is 0)
      Lost every server: nobody
      Messages: 406 sent, 0 lost, 0 duplicated

    """
  expect_report(input, stdout, exit_code: 1)
}

test "a move to a server that's written off is called off" with scenarios {
  input = """
    zone A s1 s2
    customers x
    set x s1
    set-size 1
    max-overlap 0
    delay 10ms 10ms
    at 10s cut s2
    at 10s retire s1
    at 20s write-off s2
    at 25s reconnect s2
    until 30s
    """
  stdout = """
    Timeline
      10.00s  * s2 is cut off
      10.00s  * s1 is retired
      10.00s  x is replacing s1, by moving to s2
      15.00s  can't replace s2 for x: there is no acceptable set, so nothing changes
      20.00s  * s2 is written off
      20.00s  x's move is called off, and it's going back to s1
      20.00s  x has left s2
      20.02s  x has switched to its new set
      21.00s  can't replace s1 for x: there is no acceptable set, so nothing changes
      25.00s  * s2 is reconnected

    Sets at 30.00s
      x  s1

    Still refused
      can't replace s1 for x: there is no acceptable set, so nothing changes

    Worst days
      x would take down s1, affecting nobody else

    Summary
      Most servers that two customers ever shared: 0 (the limit is 0)
      Lost every server: nobody
      Messages: 282 sent, 100 lost, 0 duplicated

    """
  expect_report(input, stdout, exit_code: 1)
}

test "a move to a written-off server stands only if it's asked for before, and confirmed in time" {
  (events, route) = each(
    ("at 10005ms write-off e2", "e2"),
    ("at 10s cut e2\nat 10005ms write-off e2\nat 10100ms reconnect e2", "e1"),
    ("at 10s cut a\nat 10005ms write-off e2\nat 11100ms reconnect a", "e1"),
  )

  end = run_lines([
    "zone east e1 e2\nset-size 1\nmax-overlap 0\ndelay 10ms 10ms\ncustomers a\nset a e1",
    "at 10s retire e1",
    events,
  ])
  expect route_of(end, "a") == [route] and is_at_rest(end)
}

// This asks the clients which servers they really use.
test "once mishaps end, no move is left hanging, and a refusal names each dead server in use" (
  seed: u32,
) {
  end = run_lines([mishaps(seed, clients_are_cut: seed % 2 == 0)], seed)
  controller = end.controller
  if not controller.in_service.any(server => end.is_working(server)) { return }
  for customer in controller.customers {
    route = end.clients[customer].route.servers
    if route.is_empty() { continue }
    for server in route {
      expect end.is_working(server) or controller.refusals.has(:replace(customer, server))
    }

    expect controller.is_confirmed(customer)
  }
}

// This goes by the timeline and the clients. The 5 s allow for a review for each member of a set,
// and for a route that's already on its way.
test "no client is switched to a new server that has long been presumed dead or written off" (
  seed: u32,
) {
  var used = Set<(CustomerId, ServerId)>()
  _ = watch(parse(mishaps(seed, clients_are_cut: true)), seed, seen => {
    for customer in seen.controller.customers {
      for server in seen.clients[customer].route.servers {
        if not used.add((customer, server)) { continue }
        expect not seen.timeline.any(entry => {
          entry.at < seen.now - 5s
            and (entry.what == :notice(:presumed_dead(server))
              or entry.what == :action(:write_off(server)))
        })
      }
    }
  })
}
