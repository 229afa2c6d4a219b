// Replacing retired servers.
import ../fleet { CustomerId, ServerId }
import ../helpers { run_lines }
import ./support {
  bad_network, customer_named, is_at_rest, notices_of, one_customer, route_of, twelve_servers,
}

test "a retired server is replaced for all of its customers, over a bad network" (seed: u32) {
  end = run_lines(
    [twelve_servers, bad_network, "at 20s add zone east e5 e6", "at 20s retire e1"],
    seed,
  )
  expect is_at_rest(end) and end.controller.refusals.is_empty()
  for name in end.controller.fleet.customers {
    expect route_of(end, name).size == 3 and not route_of(end, name).has("e1")
  }
}

test "two retired members are replaced one after the other" {
  end = run_lines([one_customer, "at 5s add zone east e3 e4", "at 5s retire e1", "at 5s retire e2"])
  expect route_of(end, "a") == ["e3", "e4"]
  expect notices_of(end)[2..] is [
    :moving(_, _, _),
    :switched(_),
    :drained(_, _),
    :moving(_, _, _),
    :switched(_),
    :drained(_, _),
  ]
}

test "a retired server keeps serving until there's an acceptable replacement" {
  stuck = run_lines([one_customer, "at 5s retire e1"])
  expect route_of(stuck, "a") == ["e1", "e2"] and is_at_rest(stuck)
  expect notices_of(stuck)[2..] == [:refused(:replace(CustomerId(0), ServerId(0)), :none_exists)]

  freed = run_lines([one_customer, "at 5s retire e1", "at 30s add zone east e3"])
  expect route_of(freed, "a") == ["e2", "e3"] and freed.controller.refusals.is_empty()
}

test "a replacement is refused if it would break the limit only during the move" (seed: u32) {
  // The only replacement for the server that they share is the other one's second server.
  fleet = "zone east e1 e2 e3\nset-size 2\nmax-overlap 1\ncustomers a b"
  before = run_lines([fleet], seed)
  common = route_of(before, "a").first_where(server => route_of(before, "b").has(server))
    else panic("two pairs out of three servers overlap")
  after = run_lines([fleet, "at 10s retire {common}"], seed)
  expect after.controller.ledger == before.controller.ledger
    and after.controller.refusals.latest.size == 2
}

// A fixed delay keeps the attack in step with the ticks, so it can't miss an order by luck.
test "every move finishes during an attack that never ends, whatever the delay" {
  delay = each(0..17) * 125
  start = each(8..13)
  move = each("join c", "retire e1", "retire e2", "retire e3")
  end = run_lines([
    "zone east e1 e2 e3 e4\nset-size 3\nmax-overlap 2\ncustomers a b\ndelay {delay}ms {delay}ms",
    "at 10s attack a\nat {start}s add zone east e5\nat {start}s {move}",
  ])
  expect is_at_rest(end)
}

test "a retired quarantine server is replaced from the quarantine pool" {
  end = run_lines([
    one_customer,
    "quarantine east q1 q2\nat 5s attack a",
    "at 30s add zone east e3\nat 30s retire q1\nat 40s add quarantine east q3",
  ])
  expect route_of(end, "a") == ["q2", "q3"]
}

test "a retired quarantine server isn't replaced by another isolated customer's" {
  end = run_lines([
    "zone east e1 e2 e3 e4\nquarantine east q1 q2\nset-size 2\nmax-overlap 1\ncustomers a b",
    "at 5s attack a\nat 20s add quarantine east q3 q4\nat 20s attack b",
    "at 30s calm b\nat 39s retire q1\nuntil 45s",
  ])
  expect route_of(end, "a") == ["q1", "q2"] and route_of(end, "b") == ["q3", "q4"]
  expect end.controller.refusals.needs() == [:replace(customer_named(end, "a"), ServerId(4))]
}
