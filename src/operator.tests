import server/scenarios
import ./generators { turmoil_with_write_offs }
import ./helpers { run_lines }
import ./main { expect_report }
import ./scenario { parse }
import ./runs/support {
  bad_network, customer_named, is_at_rest, notices_of, one_spare, route_of, victims_of,
}

// A crashes w1 as it moves to e2. If it left w1 at once, b could move to e2 and w1, with both down.
const crashed_on_the_way_out = """
  zone east e1 e2
  zone west w1
  zone north n1
  set-size 2
  max-overlap 1
  customers a b
  set a w1 n1
  set b e1 w1
  at 3s attack a
  at 3s retire e1
  at 3s retire n1
  at 3s write-off w1
  until 8s
  """

// When a leaves w1, which it has down from 3.01 s to 5.25 s. It switches at 3.27 s.
fn attacker_leaves_at(events: Str) -> Duration? {
  end = run_lines([crashed_on_the_way_out, "delay 10ms 10ms", events])
  end.timeline.first_where(
    entry => entry.what == :notice(:drained(customer_named(end, "a"), ServerId(2)))
  )?.at
}

test "a write-off doesn't let an attacker take down all of a neighbor's servers" (seed: u32) {
  expect victims_of(run_lines([crashed_on_the_way_out], seed)) == ["a"]
}

test attacker_leaves_at {
  ""                                        => 5250ms
  "at 4s cut w1"                            => 5250ms
  "at 4s write-off w1"                      => 5250ms
  "at 4100ms break w1"                      => 4100ms
  "at 3100ms break w1\nat 3200ms repair w1" => 3270ms
}

test "an attacker who already has a server down as it's written off stays until it's back up"
    with scenarios {
  input = """
    zone e e1 e2
    zone w w1 w2
    customers a b
    set a e1 w1
    set b e1 w2
    set-size 2
    max-overlap 1
    delay 10ms 10ms
    at 1s attack a
    at 2s calm a
    at 2s retire e1
    at 2500ms write-off e1
    until 5s
    """
  stdout = """
    Timeline
      1.00s  * a starts sending destructive traffic
      2.00s  * a stops sending destructive traffic
      2.00s  * e1 is retired
      2.00s  a is replacing e1, by moving to e2 w1
      2.00s  can't replace e1 for b: there is no acceptable set, so nothing changes
      2.27s  a has switched to its new set
      2.50s  * e1 is written off
      3.25s  a has left e1
      4.00s  b is replacing e1, by moving to e2 w2
      4.27s  b has switched to its new set
      4.27s  b has left e1

    Sets at 5.00s
      a  e2 w1
      b  e2 w2

    Worst days
      a would take down w1 e2, affecting 1 customer
        left with 1 healthy server: b (loses e2)
      b would take down w2 e2, affecting 1 customer
        left with NO healthy server: a (loses e2)

    Summary
      Most servers that two customers ever shared: 1 (the limit is 1)
      Lost every server: a for 1.25s
      Messages: 74 sent, 0 lost, 0 duplicated

    """
  expect_report(input, stdout, exit_code: 0)
}

test "an attacker who crashes a written-off server as it switches stays until it's back up"
    with scenarios {
  input = """
    zone e e1 e2
    zone w w1 w2
    customers a b
    set a e1 w1
    set b e1 w2
    set-size 2
    max-overlap 1
    delay 10ms 10ms
    at 1s cut a
    at 1s write-off e1
    at 3s reconnect a
    at 3s attack a
    at 4s calm a
    until 7s
    """
  stdout = """
    Timeline
      1.00s  * a is cut off
      1.00s  * e1 is written off
      1.00s  a is replacing e1, by moving to e2 w1
      1.00s  can't replace e1 for b: there is no acceptable set, so nothing changes
      3.00s  * a is reconnected
      3.00s  * a starts sending destructive traffic
      3.02s  a has switched to its new set
      4.00s  * a stops sending destructive traffic
      5.25s  a has left e1
      6.00s  b is replacing e1, by moving to e2 w2
      6.27s  b has switched to its new set
      6.27s  b has left e1

    Sets at 7.00s
      a  e2 w1
      b  e2 w2

    Worst days
      a would take down w1 e2, affecting 1 customer
        left with 1 healthy server: b (loses e2)
      b would take down w2 e2, affecting 1 customer
        left with NO healthy server: a (loses e2)

    Summary
      Most servers that two customers ever shared: 1 (the limit is 1)
      Lost every server: nobody
      Messages: 113 sent, 7 lost, 0 duplicated

    """
  expect_report(input, stdout, exit_code: 0)
}

test "an attacker stops waiting for a written-off server once nobody else needs it" {
  end = run_lines([
    one_spare,
    "delay 10ms 10ms\nat 0s add zone east e3\nat 3s attack a\nat 3s write-off e1\nuntil 3600ms",
  ])
  expect end.servers[ServerId(0)].crashed_by == customer_named(end, "a")
  expect is_at_rest(end)
}

test "a written-off server isn't asked to drop the customer who has it down" {
  end = run_lines([crashed_on_the_way_out.replace("until 8s", "until 5s")])
  expect end.controller.ledger.placement(customer_named(end, "a")).is_draining(ServerId(2))
  expect end.controller.unconfirmed().is_empty()
}

test "a bystander leaves a written-off server that an attacker has down" {
  end = run_lines([one_spare, "at 7s attack b\nat 7s write-off e1\nuntil 8s"])
  expect end.servers[ServerId(0)].crashed_by == customer_named(end, "b")
  expect notices_of(end).has(:drained(customer_named(end, "a"), ServerId(0)))
}

test "a written-off server that's running, or comes back, accepts nobody who has left" (seed: u32) {
  fate = each("", "at 0s cut e1\nat 40s reconnect e1", "at 0s break e1\nat 40s repair e1")
  end = run_lines([one_spare, bad_network, fate, "at 2s write-off e1"], seed)
  expect route_of(end, "a") == ["e2", "w1"] and route_of(end, "b") == ["e2", "w2"]
  expect end.is_working(ServerId(0)) and is_at_rest(end) and end.audit.peak_overlap == 1
}

// Late requests could otherwise crash it, and that would be held against those who are still on it.
test "nobody can crash a written-off server after leaving it" {
  var end = run_lines([one_spare, "at 0s cut b\nat 1s write-off e1\nuntil 2s"])
  end.deliver(:destructive_request(customer_named(end, "a"), ServerId(0)))
  expect route_of(end, "b") == ["e1", "w2"] and end.servers[ServerId(0)].is_up()
}

test "a written-off server accepts only those it counts, and only its attacker waits for it" (
  seed: u32,
) {
  _ = watch(
    parse(turmoil_with_write_offs(seed, ["a", "b", "c"], servers_break: true)),
    seed,
    seen => {
      for server in seen.controller.written_off {
        for customer in seen.controller.customers {
          placement = seen.controller.ledger.placement(customer)
          expect placement.held.has(server) or not seen.servers[server].accepts(customer)
          expect not placement.is_draining(server) or seen.servers[server].crashed_by == customer
        }
      }
    },
  )
}
