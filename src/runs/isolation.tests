// Moving suspects into quarantine, and releasing them.
import server/scenarios
import ../helpers { run_lines }
import ../main { expect_report }
import ./support {
  bad_network, customer_named, ever_isolated, is_at_rest, isolated_now, one_customer, route_of,
  prime_suspects_of, triangle, twelve_servers, two_attackers, victims_of,
}

const room_for_one = "quarantine east qe\nquarantine west qw\nquarantine north qn"

test "the attacker alone is isolated, and the ordinary servers recover" (seed: u32) {
  end = run_lines([twelve_servers, room_for_one, bad_network, "at 20s attack c", "until 2m"], seed)
  expect ever_isolated(end) == ["c"] and route_of(end, "c") == ["qe", "qw", "qn"]
  expect is_at_rest(end) and victims_of(end) == ["c"]
  expect end.servers.items[..12].all(server => server.is_up())
}

test "an attacker is isolated even though one of its servers is dead" {
  end = run_lines([
    "zone east e1 e2 e3\nquarantine east q1 q2 q3\nset-size 3\nmax-overlap 1\ncustomers a",
    "at 5s break e1\nat 5s attack a",
  ])
  expect route_of(end, "a") == ["q1", "q2", "q3"]
}

test "a steady attacker is isolated even though other suspects keep coming and going" {
  var lines: List<Text> = [
    "zone east e1 e2 e3 e4 e5 e6 e7\nset-size 1\nmax-overlap 0\ncustomers a b0 b1 b2 b3 b4 b5",
    "at 20s attack a\nat 30s add quarantine east q1 q2 q3 q4 q5 q6 q7\nuntil 2m",
  ]

  // The others take turns to attack for a second, so one of them is cleared every two seconds.
  for turn in 1..60 {
    lines.push("at {turn * 2}s attack b{turn % 6}\nat {turn * 2 + 1}s calm b{turn % 6}")
  }

  expect isolated_now(run_lines([lines.join("\n")])).has("a")
}

test "an isolated customer's server isn't shared, even within the overlap limit" {
  lines = [
    "zone east e1 e2 e3 e4\nquarantine east q1 q2 q3\nset-size 2\nmax-overlap 1\ncustomers a b",
    "at 5s attack a\nat 12s calm a\nat 12s attack b\nuntil 30s",
  ]
  end = run_lines(lines)
  expect isolated_now(end) == ["a"]
  expect end.controller.refusals.needs() == [:isolate([customer_named(end, "b")])]
}

test "equal suspects are isolated together or not at all" {
  cramped = run_lines([triangle, "quarantine east q1 q2 q3 q4 q5", two_attackers])
  expect cramped.controller.ledger
    == run_lines([triangle, "quarantine east q1 q2 q3 q4 q5"]).controller.ledger
  expect cramped.controller.refusals.needs() is [:isolate(customers)] and customers.size == 3

  roomy = run_lines([
    triangle,
    "quarantine east q1 q2 q3 q4 q5",
    two_attackers,
    "at 30s add quarantine east q6",
  ])
  expect ever_isolated(roomy) == ["a", "b", "c"] and prime_suspects_of(roomy) == ["a", "c"]
}

test "a tie that doesn't fit in quarantine is refused whole, and stays suspect" with scenarios {
  input = """
    zone z s1 s2 s3
    quarantine z q1 q2 q3 q4 q5
    customers a b c
    set a s1 s2
    set b s2 s3
    set c s1 s3
    set-size 2
    max-overlap 1
    delay 10ms 10ms
    at 1s attack a
    at 1s attack c
    at 2s calm a
    at 2s calm c
    until 9s
    """
  stdout = """
    Timeline
      1.00s  * a starts sending destructive traffic
      1.00s  * c starts sending destructive traffic
      2.00s  * a stops sending destructive traffic
      2.00s  * c stops sending destructive traffic
      4.00s  a, b, c are equally suspect, with 2 failing servers each
      7.00s  can't isolate a, b, c: there is no acceptable set, so nothing changes

    Sets at 9.00s
      a  s1 s2
      b  s2 s3
      c  s1 s3

    Still suspect
      a, b, c are equally suspect, with 2 failing servers each

    Still refused
      can't isolate a, b, c: there is no acceptable set, so nothing changes

    Worst days
      a would take down s1 s2, affecting 2 customers
        left with NO healthy server: b (loses s2), c (loses s1)
      b would take down s2 s3, affecting 2 customers
        left with NO healthy server: a (loses s2), c (loses s3)
      c would take down s1 s3, affecting 2 customers
        left with NO healthy server: a (loses s1), b (loses s3)

    Summary
      Most servers that two customers ever shared: 1 (the limit is 1)
      Lost every server: a for 2.00s, b for 2.00s, c for 2.00s
      Messages: 268 sent, 0 lost, 0 duplicated

    """
  expect_report(input, stdout, exit_code: 1)
}

test "a tie is isolated if it only fits with a member back on the servers it still holds" (
  seed: u32,
) {
  // A's client is cut off as it's released, so its quarantine servers can't go to anyone else.
  end = run_lines(
    [
      triangle,
      "quarantine east q1 q2 q3 q4 q5 q6",
      "at 5s attack a\nat 12s calm a\nat 25s cut a\nat 50s attack b\nat 50s attack c\nuntil 60s",
    ],
    seed,
  )
  expect ever_isolated(end) == ["a", "a", "b", "c"] and end.controller.refusals.is_empty()
}

test "quarantine tells a bystander from the attackers, and lets it go" (seed: u32) {
  end = run_lines(
    [triangle, "quarantine east q1 q2 q3 q4 q5 q6", bad_network, two_attackers, "until 3m"],
    seed,
  )
  expect isolated_now(end) == ["a", "c"]
    and route_of(end, "b").all(server => server.starts_with("e"))
}

test "a customer who calms down is released, and its quarantine servers take the next attacker" {
  end = run_lines([
    twelve_servers,
    room_for_one,
    "at 5s attack c",
    "at 30s calm c",
    "at 40s attack e",
    "until 2m",
  ])
  expect ever_isolated(end) == ["c", "e"] and isolated_now(end) == ["e"] and is_at_rest(end)
}

test "an attacker isn't released while the controller can't hear its servers" {
  end = run_lines([
    one_customer,
    "quarantine east q1 q2",
    "at 5s attack a",
    "at 30s cut q1",
    "at 30s cut q2",
  ])
  expect isolated_now(end) == ["a"]
}

test "a cleared customer stays in quarantine if there's no acceptable set outside it" {
  end = run_lines([
    one_customer,
    "quarantine east q1 q2",
    "at 5s attack a",
    "at 30s calm a",
    "at 30s join b",
  ])
  expect route_of(end, "a") == ["q1", "q2"]
  expect end.controller.refusals.needs() == [:release(customer_named(end, "a"))]
}
