// A first set has nothing to go back to, so a defunct server in it can hold it up.
import random
import server/scenarios
import ../fleet { ServerId }
import ../helpers { run_lines }
import ../main { expect_report }
import ./support { customer_named, notices_of, route_of }

// The client hears of its first set, but is cut off before it can confirm.
const unconfirmed_newcomer = "customers a\ndelay 100ms 100ms\nat 300ms cut a"

test "a first set isn't called off, even to an earlier one that its client never confirmed" {
  end = run_lines([
    "zone east e1\nset-size 1\nmax-overlap 0\ncustomers a\nat 0s cut a\nat 2s add zone east e2",
    "at 10s break e1\nat 10s retire e1\nat 20s break e2\nat 20s retire e2",
  ])
  expect end.controller.ledger.placement(customer_named(end, "a")).older_routes == [[ServerId(0)]]
  expect notices_of(end).last()
    == :refused(:replace(customer_named(end, "a"), ServerId(1)), :none_exists)
  expect not notices_of(end).any(notice => notice is :called_off(_, _))
}

test "a first set isn't called off, and its written-off server isn't asked to accept it"
    with scenarios {
  input = """
    zone A s1 s2
    customers y
    set y s2
    set-size 1
    max-overlap 0
    delay 10ms 10ms
    at 9s cut s1
    at 10s join x
    at 20s write-off s1
    at 25s reconnect s1
    until 30s
    """
  stdout = """
    Timeline
       9.00s  * s1 is cut off
      10.00s  * x joins
      10.00s  x is assigned s1
      14.00s  can't replace s1 for x: there is no acceptable set, so nothing changes
      20.00s  * s1 is written off
      25.00s  * s1 is reconnected

    Sets at 30.00s
      y  s2
      x  (none)  moving to s1

    Still refused
      can't replace s1 for x: there is no acceptable set, so nothing changes

    Still moving
      x is moving to s1

    Worst days
      y would take down s2, affecting nobody else
      x would take down s1, affecting nobody else

    Summary
      Most servers that two customers ever shared: 0 (the limit is 0)
      Lost every server: nobody
      Messages: 280 sent, 104 lost, 0 duplicated

    """
  expect_report(input, stdout, exit_code: 1)
}

test "a first set that's held up is refused for the dead server that its client is on"
    with scenarios {
  input = """
    zone e e1
    quarantine e q1
    customers a
    set-size 1
    max-overlap 0
    delay 100ms 100ms
    at 300ms cut a
    at 1s break e1
    at 2s add zone e e2
    at 30s break e2
    at 40s reconnect a
    until 65s
    """
  stdout = """
    Timeline
       0.00s  a is assigned e1
       0.30s  * a is cut off
       1.00s  * e1 breaks
       2.00s  * e2 is added
      30.00s  * e2 breaks
      31.00s  e1 is presumed dead
      31.00s  a is replacing e1, by moving to e2
      35.00s  can't replace e2 for a: there is no acceptable set, so nothing changes
      40.00s  * a is reconnected
      60.00s  e2 is presumed dead
      60.00s  can't replace e1 for a: its first set is held up, so nothing changes

    Sets at 65.00s
      a  e1  moving to e2

    Still refused
      can't replace e2 for a: there is no acceptable set, so nothing changes
      can't replace e1 for a: its first set is held up, so nothing changes

    Still moving
      a is moving to e2

    Worst days
      a would take down e1 e2, affecting nobody else

    Summary
      Most servers that two customers ever shared: 0 (the limit is 0)
      Lost every server: a for 64.00s
      Messages: 646 sent, 123 lost, 0 duplicated

    """
  expect_report(input, stdout, exit_code: 1)
}

test "a refusal names the dead server of a client whose first set was never confirmed" {
  lines = [
    "zone east e1\nset-size 1\nmax-overlap 0\nat 2s add zone east e2\nat 2s add quarantine east q1",
    unconfirmed_newcomer,
    "at 1s break e1\nat 30s break e2\nat 40s reconnect a",
  ]
  stuck = run_lines(lines)
  customer = customer_named(stuck, "a")
  expect route_of(stuck, "a") == ["e1"]
  expect stuck.controller.refusals.needs()
    == [:replace(customer, ServerId(1)), :replace(customer, ServerId(0))]

  freed = run_lines([lines.join("\n"), "at 2m add zone east e3"])
  expect route_of(freed, "a") == ["e3"] and freed.controller.refusals.is_empty()
}

// Servers are lost in waves, each just as the last wave's are presumed dead and replaced.
test "a refusal names each dead server in use, whatever becomes of an unconfirmed first set" (
  seed: u32,
) {
  var rng = random.new(seed)
  set_size = rng.between(1, 3)
  servers = List.filled_by(set_size + rng.between(1, 3), index => "s{index}")
  var lines: List<Text> = [
    "zone east {servers.join(" ")}\nquarantine east q1\nset-size {set_size}\nmax-overlap 0",
    "{unconfirmed_newcomer}\nat {rng.between(30, 100)}s reconnect a\nuntil 3m",
  ]

  for server in servers {
    if rng.chance(0.8) {
      lines.push("at {[1, 30, 30, 60][rng.below(4)]}s break {server}")
    }
  }

  end = run_lines([lines.join("\n")], seed)
  customer = customer_named(end, "a")
  for server in end.clients[customer].route.servers {
    expect end.is_working(server) or end.controller.refusals.has(:replace(customer, server))
  }
}
