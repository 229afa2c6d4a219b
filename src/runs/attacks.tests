// The harm that an attack does, and who is suspected of it.
import server/scenarios
import ../helpers { run_lines }
import ../main { expect_report }
import ./support {
  bad_network, customer_named, notices_of, one_customer, prime_suspects_of, triangle,
  twelve_servers, victims_of,
}

test "an attacker takes down its own servers, and leaves everyone else one" (seed: u32) {
  end = run_lines([twelve_servers, bad_network, "at 20s attack c"], seed)
  expect victims_of(end) == ["c"]
}

test "an attacker who is cut off crashes nothing" {
  end = run_lines([one_customer, "at 5s cut a", "at 5s attack a"])
  expect victims_of(end).is_empty() and notices_of(end).size == 2
}

test "an attacker does take out a neighbor whose other server is broken or cut off" {
  fault = each("break", "cut")
  end = run_lines([
    one_customer,
    "at 1s add zone east e3\nat 1s join b\nat 5s {fault} e3\nat 10s attack a",
  ])
  expect victims_of(end) == ["a", "b"]
}

test "an outage ends soon after the attack does" {
  end = run_lines([one_customer, "delay 10ms 10ms", "at 10s attack a", "at 11s calm a"])
  expect end.audit.outages[customer_named(end, "a")] == 2s
}

test "a server that's cut off is lost to its customers, like one that's down" {
  end = run_lines([one_customer, "at 10s cut e1\nat 20s break e2\nat 30s reconnect e1"])
  expect end.audit.outages[customer_named(end, "a")] == 10s
}

test "the attacker is the prime suspect, until it stops" {
  attack = [twelve_servers, bad_network, "at 20s attack c"]
  expect prime_suspects_of(run_lines(attack)) == ["c"]
  expect prime_suspects_of(run_lines([attack.join("\n"), "at 40s calm c"])) == []
}

test "a bystander whose servers two attackers cover is as suspect as they are" {
  end = run_lines([triangle, "at 10s attack a", "at 10s attack c"])
  expect prime_suspects_of(end) == ["a", "b", "c"]
}

test "a server that crashes again as soon as it's up is never taken for silent" (seed: u32) {
  end = run_lines([triangle, "at 10s attack a", "at 10s attack c"], seed)
  expect end.timeline.all(entry => entry.at < 15s or entry.what is not :notice(:suspects(_)))
}

test "a network that loses most messages makes nobody suspect" (seed: u32) {
  end = run_lines([twelve_servers, "loss 90%", "at 30s cut controller"], seed)
  expect not notices_of(end).any(notice => notice is :suspects(_))
}

test "a neighbor with a silent server is suspect too, but less so" with scenarios {
  input = """
    zone z s1 s2 s3
    customers a b
    set a s1 s2
    set b s2 s3
    set-size 2
    max-overlap 1
    delay 10ms 10ms
    at 0s cut s3
    at 5s attack a
    at 6s calm a
    until 10s
    """
  stdout = """
    Timeline
      0.00s  * s3 is cut off
      5.00s  * a starts sending destructive traffic
      6.00s  * a stops sending destructive traffic
      8.00s  a is suspect, with 2 failing servers; less so, b is suspect, with 1 failing server

    Sets at 10.00s
      a  s1 s2
      b  s2 s3

    Still suspect
      a is suspect, with 2 failing servers
      b is suspect, with 1 failing server

    Worst days
      a would take down s1 s2, affecting 1 customer
        left with NO healthy server: b (loses s2)
      b would take down s2 s3, affecting 1 customer
        left with NO healthy server: a (loses s2)

    Summary
      Most servers that two customers ever shared: 1 (the limit is 1)
      Lost every server: a for 2.00s, b for 2.00s
      Messages: 106 sent, 40 lost, 0 duplicated

    """
  expect_report(input, stdout, exit_code: 0)
}
