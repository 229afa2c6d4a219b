// When customers leave a written-off server. operator.tests has those for one that's still alive.
import server/scenarios { CommandResult, run_command }
import ../fleet { ServerId }
import ../helpers { run_lines }
import ../main { expect_report, with_tool }
import ./support { customer_named, is_at_rest, one_customer, one_spare, route_of, victims_of }

test "only a server can be written off" with scenarios {
  input = "zone z s1 s2\ncustomers a\nset-size 1\nmax-overlap 0\nat 5s write-off a\n"
  with_tool(() => {
    expect run_command("-", input: input)
      == CommandResult { exit_code: 2, stderr: "tenants: line 5: a isn't a server\n" }
  })
}

test "a write-off makes room for a move that was refused" with scenarios {
  input = """
    zone e e1
    zone w w1 w2
    customers a b
    set-size 2
    max-overlap 1
    delay 10ms 10ms
    set a e1 w1
    set b e1 w2
    at 1s break e1
    at 2s add zone e e2
    at 2s write-off e1
    until 5s
    """
  stdout = """
    Timeline
      1.00s  * e1 breaks
      2.00s  * e2 is added
      2.00s  * e1 is written off
      2.00s  a is replacing e1, by moving to w1 e2
      2.00s  can't replace e1 for b: there is no acceptable set, so nothing changes
      2.27s  a has switched to its new set
      2.27s  a has left e1
      3.00s  b is replacing e1, by moving to w2 e2
      3.27s  b has switched to its new set
      3.27s  b has left e1

    Sets at 5.00s
      a  w1 e2
      b  w2 e2

    Worst days
      a would take down w1 e2, affecting 1 customer
        left with 1 healthy server: b (loses e2)
      b would take down w2 e2, affecting 1 customer
        left with 1 healthy server: a (loses e2)

    Summary
      Most servers that two customers ever shared: 1 (the limit is 1)
      Lost every server: nobody
      Messages: 72 sent, 0 lost, 0 duplicated

    """
  expect_report(input, stdout, exit_code: 0)
}

test "those who are waiting for a written-off server leave it at once, in order of joining"
    with scenarios {
  input = """
    zone e e1 e2 e3
    zone w w1 w2
    customers a b
    set-size 2
    max-overlap 1
    delay 10ms 10ms
    set b e3 w2
    leaving b e1
    set a e2 w1
    leaving a e1
    dead e1
    at 1s retire e3
    at 3500ms write-off e1
    until 6s
    """
  stdout = """
    Timeline
      1.00s  * e3 is retired
      1.00s  can't replace e3 for b: there is no acceptable set, so nothing changes
      3.50s  * e1 is written off
      3.50s  a has left e1
      3.50s  b has left e1
      4.00s  b is replacing e3, by moving to e2 w2
      4.27s  b has switched to its new set
      4.52s  b has left e3

    Sets at 6.00s
      a  e2 w1
      b  e2 w2

    Worst days
      a would take down e2 w1, affecting 1 customer
        left with 1 healthy server: b (loses e2)
      b would take down w2 e2, affecting 1 customer
        left with 1 healthy server: a (loses e2)

    Summary
      Most servers that two customers ever shared: 1 (the limit is 1)
      Lost every server: nobody
      Messages: 130 sent, 0 lost, 0 duplicated

    """
  expect_report(input, stdout, exit_code: 0)
}

test "a customer only leaves a written-off server once it has switched" with scenarios {
  input = """
    zone e e1 e2
    zone w w1
    customers a
    set-size 2
    max-overlap 1
    delay 10ms 10ms
    set a e1 w1
    at 0s break e1
    at 1s cut a
    at 2s write-off e1
    at 3s write-off e1
    at 4s reconnect a
    until 5s
    """
  stdout = """
    Timeline
      0.00s  * e1 breaks
      1.00s  * a is cut off
      2.00s  * e1 is written off
      2.00s  a is replacing e1, by moving to e2 w1
      3.00s  * e1 is written off
      4.00s  * a is reconnected
      4.02s  a has switched to its new set
      4.02s  a has left e1

    Sets at 5.00s
      a  e2 w1

    Worst days
      a would take down w1 e2, affecting nobody else

    Summary
      Most servers that two customers ever shared: 0 (the limit is 1)
      Lost every server: nobody
      Messages: 51 sent, 7 lost, 0 duplicated

    """
  expect_report(input, stdout, exit_code: 0)
}

test "a retired quarantine server can be written off" with scenarios {
  input = """
    zone z s1
    quarantine z q1 q2
    customers a
    set-size 1
    max-overlap 0
    delay 10ms 10ms
    set a q1
    dead q1
    at 0s retire q1
    at 2s write-off q1
    until 4s
    """
  stdout = """
    Timeline
      0.00s  * q1 is retired
      0.00s  a is replacing q1, by moving to q2
      0.27s  a has switched to its new set
      2.00s  * q1 is written off
      2.00s  a has left q1

    Sets at 4.00s
      a  q2  isolated

    Worst days
      a would take down q2, affecting nobody else

    Summary
      Most servers that two customers ever shared: 0 (the limit is 0)
      Lost every server: a for 0.50s
      Messages: 42 sent, 0 lost, 0 duplicated

    """
  expect_report(input, stdout, exit_code: 0)
}

test "a written-off server serves those who can't move, and takes no newcomer" {
  end = run_lines([one_customer, "at 5s write-off e1\nat 6s join b"])
  expect route_of(end, "a") == ["e1", "e2"] and is_at_rest(end) and victims_of(end).is_empty()
  expect end.controller.refusals.needs()
    == [:replace(customer_named(end, "a"), ServerId(0)), :place(customer_named(end, "b"))]
}

test "a written-off server's earlier crash isn't held against those who stay on it" {
  end = run_lines([
    one_spare,
    "at 0s break e1\nat 0s cut b\nat 1s write-off e1\nat 2s repair e1\nuntil 5s",
  ])
  expect route_of(end, "b") == ["e1", "w2"]
  expect end.controller.monitor.health(end.now, ServerId(0)) is :unknown
}
