import ./scenario { parse }
import ./simulation

const limits = "set-size 1\nmax-overlap 0\nmax-per-zone 1\n"

// The state after these lines, without the limits that it begins with.
fn state_after(lines: Str) -> Text {
  state(simulation.run(parse(limits + lines), 1)).strip_prefix(limits) else panic("no limits")
}

test "a fleet with no customers has no line for them, and faults and settings aren't written" {
  expect state_after("zone z s1\nloss 5%\ndelay 1s 2s\nat 1s cut s1\nuntil 2m") == "zone z s1\n"
}

test "servers are in declared order, and customers in order of joining" {
  lines = """
    at 9s add zone z s1
    zone z s2 s3
    at 9s join a
    customers b
    set b s3
    at 1s cut s3
    at 2s retire s3
    at 20s add zone z s4
    at 20s cut s2
    at 20s retire s2
    """
  expect state_after(lines) == """
    zone z s1
    zone z s2
    zone z s3
    zone z s4
    customers b a
    set b s4
    leaving b s2 s3
    set a s1
    at 0s retire s2
    at 0s retire s3

    """
}

test "a server is written as dead just if it's broken, whatever the controller thinks" {
  lines = """
    zone z fresh cut_off restarting crashed sound
    customers a
    set a crashed
    dead restarting
    at 0s cut cut_off
    at 59s attack a
    at 60s break fresh
    at 60s repair restarting
    until 60s
    """
  expect state_after(lines).ends_with("\nset a crashed\ndead fresh\n")
}
