// These tests run the real main on a simulated machine. Those in runs/ use its helpers too.
import server/scenarios { CommandResult, run_command }
import ./fleet { CustomerId, ServerId }
import ./generators { interrupted_run }

const one_too_many = """
  zone east e1
  zone west w1
  customers acme globex
  set-size 2
  max-overlap 1
  delay 10ms 10ms
  until 1s
  """

pub fn with_tool(scene: fn()) {
  scenarios.run(main, autostart: false, files: [("full.txt", one_too_many)], scene)
}

// Checks all that the command prints for this scenario, and its exit code.
pub fn expect_report(input: Str, stdout: Str, exit_code: u8) {
  with_tool(() => {
    expect run_command("-", input: input) == CommandResult { exit_code, stdout }
  })
}

pub fn usage_error(message: Str) -> CommandResult {
  CommandResult { exit_code: 2, stderr: "tenants: {message}\n" }
}

// Options and input

test "the seed is 1 unless another is given" with scenarios {
  input = one_too_many.replace("until 1s", "loss 50%")
  with_tool(() => {
    usual = run_command("-", input: input)
    expect usual == run_command("- --seed 1", input: input)
    expect usual != run_command("- --seed 2", input: input)
  })
}

test "a scenario that can't be read is explained, and the exit code is 2" with scenarios {
  with_tool(() => {
    expect run_command("x") == usage_error("\"x\": no such file or folder")
    expect run_command("-", input: "\nzone") == usage_error("line 2: can't understand `zone`")
    expect run_command("-", input: "") == usage_error("set-size is missing")
    expect run_command("--help").stdout.contains("usage")
  })
}

// Exit codes

test "a refusal is reported, and the exit code is 1" with scenarios {
  stdout = """
    Timeline
      0.00s  acme is assigned e1 w1
      0.00s  can't place globex: there is no acceptable set, so nothing changes
      0.27s  acme has switched to its new set

    Sets at 1.00s
      acme    e1 w1
      globex  (none)

    Still refused
      can't place globex: there is no acceptable set, so nothing changes

    Worst days
      acme would take down e1 w1, affecting nobody else

    Summary
      Most servers that two customers ever shared: 0 (the limit is 1)
      Lost every server: nobody
      Messages: 14 sent, 0 lost, 0 duplicated

    """
  with_tool(() => {
    expect run_command("full.txt") == CommandResult { exit_code: 1, stdout }
  })
}

test "the exit code is 0 if the refusal was overcome" with scenarios {
  with_tool(() => {
    result = run_command("- --seed 5", input: one_too_many + "\nat 0s add zone east e2")
    expect result.exit_code == 0 and result.stdout.contains("globex has switched to its new set")
  })
}

test "the exit code is 1 for any kind of refusal that's left" with scenarios {
  settled = "zone east e1 e2\nset-size 2\nmax-overlap 1\ncustomers acme\n"
  (events, refusal) = each(
    ("at 5s retire e1", "can't replace e1 for acme"),
    ("at 5s attack acme", "can't isolate acme"),
    (
      "quarantine east q1 q2\nat 5s attack acme\nat 20s calm acme\nat 20s retire e1",
      "can't release acme",
    ),
  )

  with_tool(() => {
    result = run_command("-", input: settled + events)
    expect result.exit_code == 1 and result.stdout.contains("Still refused\n  {refusal}:")
  })
}

test "a client that's still on a retired server is still moving, and the exit code is 1"
    with scenarios {
  input = """
    zone z s1 s2
    customers a
    set-size 2
    max-overlap 1
    delay 10ms 10ms
    at 5s add zone z s3
    at 9s cut a
    at 10s retire s1
    until 20s
    """
  stdout = """
    Timeline
       0.00s  a is assigned s1 s2
       0.27s  a has switched to its new set
       5.00s  * s3 is added
       9.00s  * a is cut off
      10.00s  * s1 is retired
      10.00s  a is replacing s1, by moving to s2 s3

    Sets at 20.00s
      a  s2 s3  its client hasn't confirmed this set; still counted on s1

    Still moving
      a is moving to s2 s3

    Worst days
      a would take down s1 s2 s3, affecting nobody else

    Summary
      Most servers that two customers ever shared: 0 (the limit is 1)
      Lost every server: nobody
      Messages: 287 sent, 39 lost, 0 duplicated

    """
  expect_report(input, stdout, exit_code: 1)
}

test "a customer whose first set isn't confirmed is still moving" with scenarios {
  input = """
    zone z s1 s2
    customers a b
    set-size 2
    max-overlap 1
    delay 10ms 10ms
    at 0s cut controller
    until 3s
    """
  stdout = """
    Timeline
      0.00s  * the controller is cut off
      0.00s  a is assigned s1 s2
      0.00s  can't place b: there is no acceptable set, so nothing changes

    Sets at 3.00s
      a  (none)  moving to s1 s2
      b  (none)

    Still refused
      can't place b: there is no acceptable set, so nothing changes

    Still moving
      a is moving to s1 s2

    Worst days
      a would take down s1 s2, affecting nobody else

    Summary
      Most servers that two customers ever shared: 0 (the limit is 1)
      Lost every server: nobody
      Messages: 48 sent, 48 lost, 0 duplicated

    """
  expect_report(input, stdout, exit_code: 1)
}

test "a run that ends before a needed move has begun exits with 1" with scenarios {
  settled = "zone east e1 e2\nset-size 2\nmax-overlap 1\ncustomers acme\n"
  spares = "at 2s add zone east e3 e4\n"
  events = each(
    "until 0s",
    "at 5s retire e1\nuntil 5s",
    "{spares}at 5s retire e1\nat 5s retire e2\nuntil 6s",
    "{spares}at 5s break e1\nat 5s break e2\nuntil 36s",
  )

  with_tool(() => {
    result = run_command("-", input: settled + events)
    expect result.exit_code == 1 and not result.stdout.contains("Still refused")
    expect result.stdout.contains("Still moving\n  acme is waiting to move\n\n")
  })
}

test "a run that ends between two replacements says who is waiting to move" with scenarios {
  input = """
    zone e e1 e2
    zone w w1 w2
    customers a
    set-size 2
    max-overlap 1
    delay 10ms 10ms
    set a e1 w1
    at 1s retire e1
    at 1s retire w1
    until 2s
    """
  stdout = """
    Timeline
      1.00s  * e1 is retired
      1.00s  * w1 is retired
      1.00s  a is replacing e1, by moving to e2 w1
      1.27s  a has switched to its new set
      1.52s  a has left e1

    Sets at 2.00s
      a  e2 w1

    Still moving
      a is waiting to move

    Worst days
      a would take down w1 e2, affecting nobody else

    Summary
      Most servers that two customers ever shared: 0 (the limit is 1)
      Lost every server: nobody
      Messages: 38 sent, 0 lost, 0 duplicated

    """
  expect_report(input, stdout, exit_code: 1)
}

test "the exit code is 0 when every server has died, and only the summary shows it" with scenarios {
  input = """
    zone z s1 s2
    customers a
    set a s1 s2
    set-size 2
    max-overlap 1
    delay 10ms 10ms
    at 10s break s1
    at 10s break s2
    until 50s
    """
  stdout = """
    Timeline
      10.00s  * s1 breaks
      10.00s  * s2 breaks

    Sets at 50.00s
      a  s1 s2

    Worst days
      a would take down s1 s2, affecting nobody else

    Summary
      Most servers that two customers ever shared: 0 (the limit is 1)
      Lost every server: a for 40.00s
      Messages: 80 sent, 0 lost, 0 duplicated

    """
  expect_report(input, stdout, exit_code: 0)
}

// This asks the clients which servers they really use.
test "whenever a run stops with exit code 0, every client is on the last set that it was given" (
  seed: u32,
) {
  run = interrupted_run(seed)
  if exit_code_for(run.controller) != 0 { return }
  expect not report(run).contains("Still refused")
  for customer in run.controller.customers {
    placement = run.controller.ledger.placement(customer)
    expect run.clients[customer].route.servers == placement.route
      and placement.route == placement.target
  }
}

// This goes by the timeline and the clients, and not by the controller's records.
test "whenever a run stops with exit code 0, nobody is on a retired or presumed-dead server" (
  seed: u32,
) {
  run = interrupted_run(seed)
  if exit_code_for(run.controller) != 0 { return }
  var retired = Set<ServerId>(), dead = Set<ServerId>(), joined = List<CustomerId>()
  for entry in run.timeline {
    if entry.what is :action(:join(customer)) { joined.push(customer) }
    if entry.what is :action(:retire(server)) { retired.add(server) }
    if entry.what is :notice(:presumed_dead(server)) { dead.add(server) }
    if entry.what is :notice(:back(server)) { dead.swap_remove(server) }
  }

  for customer in joined {
    route = run.clients[customer].route.servers
    expect not route.is_empty() and not route.any(server => retired.has(server) or dead.has(server))
  }
}

// Worst days

test "a worst day warns of a neighbor whose other server is already dead" with scenarios {
  input = one_too_many.replace("until 1s", "at 1s add zone east e2\nat 5s break e2")
  with_tool(() => {
    expect run_command("-", input: input).stdout.contains("""
      Worst days
        acme would take down e1 w1, affecting 1 customer
          left with NO healthy server: globex (loses w1)
        globex would take down w1 e2, affecting 1 customer
          left with 1 healthy server: acme (loses w1)
      """)
  })
}

test "a worst day leaves out a customer who hasn't yet been told to use its new server"
    with scenarios {
  input = """
    zone e e1 e2
    zone w w1 w2
    customers x y
    set x e1 w1
    set y e2 w2
    set-size 2
    max-overlap 1
    delay 10ms 10ms
    at 1s cut e2
    at 1s retire e1
    until 2s
    """
  stdout = """
    Timeline
      1.00s  * e2 is cut off
      1.00s  * e1 is retired
      1.00s  x is replacing e1, by moving to e2 w1

    Sets at 2.00s
      x  e1 w1  moving to e2 w1
      y  e2 w2

    Still moving
      x is moving to e2 w1

    Worst days
      x would take down e1 w1 e2, affecting 1 customer
        left with 1 healthy server: y (loses e2)
      y would take down e2 w2, affecting nobody else

    Summary
      Most servers that two customers ever shared: 0 (the limit is 1)
      Lost every server: nobody
      Messages: 36 sent, 8 lost, 0 duplicated

    """
  expect_report(input, stdout, exit_code: 1)
}

// --state

test "--state prints where a run ended, with the run's exit code" with scenarios {
  input = """
    zone e e1 e2
    zone w w1 w2
    quarantine e qe
    quarantine w qw
    customers a b c
    set-size 2
    max-overlap 1
    delay 10ms 10ms
    set a e1 w1
    set b e2 w2
    set c e2 w1
    at 1s add zone e e3
    at 1s retire e1
    at 5s break w2
    at 10s add zone w w3
    at 40s attack a
    at 60s join d
    at 60s retire e2
    until 60s
    """
  stdout = """
    set-size 2
    max-overlap 1
    max-per-zone 1
    zone e e1
    zone e e2
    zone w w1
    zone w w2
    quarantine e qe
    quarantine w qw
    zone e e3
    zone w w3
    customers a b c d
    set a qe qw
    set b e2 w3
    leaving b w2
    set c e2 w1
    dead w2
    at 0s retire e1 # empty
    at 0s retire e2

    """
  with_tool(() => {
    expect run_command("- --state", input: input) == CommandResult { exit_code: 1, stdout }

    // Reading it back changes nothing.
    expect run_command("- --state", input: stdout + "until 0s\n")
      == CommandResult { exit_code: 1, stdout }
  })
}

test "--state prints nothing while a client hasn't confirmed its set, and names each"
    with scenarios {
  input = """
    zone z s1 s2 s3
    customers acme
    set-size 2
    max-overlap 1
    delay 10ms 10ms
    set acme s1 s2
    at 9s cut acme
    at 10s retire s1
    until 20s
    """
  about_acme = "tenants: there's no state to print: acme's client hasn't confirmed its newest set\n"
  with_tool(() => {
    expect run_command("- --state", input: input)
      == CommandResult { exit_code: 1, stderr: about_acme }

    // Globex is given its first set, and Initech is only waiting for one.
    more = "\nat 15s add zone z s4\nat 15s join globex\nat 15s cut globex\nat 20s join initech"
    expect run_command("- --state", input: input + more)
      == CommandResult { exit_code: 1, stderr: about_acme + about_acme.replace("acme", "globex") }
  })
}

test "--state carries a write-off forward, until there's room to leave the server" with scenarios {
  input = """
    zone e e1 e2 e3
    zone w w1 w2 w3
    customers a b
    set-size 2
    max-overlap 1
    delay 10ms 10ms
    set a e1 w1
    leaving a e2
    set b e1 w2
    dead e2
    at 0s retire e3
    at 0s retire e2
    at 1s break e1
    at 2s write-off e2
    at 3s write-off e1
    until 5s
    """
  fleet = """
    set-size 2
    max-overlap 1
    max-per-zone 1
    zone e e1
    zone e e2
    zone e e3
    zone w w1
    zone w w2
    zone w w3

    """
  stuck = fleet + """
    customers a b
    set a e1 w1
    set b e1 w2
    dead e1
    dead e2
    at 0s write-off e1
    at 0s write-off e2 # empty
    at 0s retire e3 # empty

    """
  freed = fleet + """
    zone e e4
    customers a b
    set a w1 e4
    set b w2 e4
    dead e1
    dead e2
    at 0s write-off e1 # empty
    at 0s write-off e2 # empty
    at 0s retire e3 # empty

    """
  with_tool(() => {
    expect run_command("- --state", input: input) == CommandResult { exit_code: 1, stdout: stuck }
    expect run_command("- --state", input: stuck + "until 0s\n")
      == CommandResult { exit_code: 1, stdout: stuck }
    expect run_command(
      "- --state",
      input: stuck + "delay 10ms 10ms\nat 1s add zone e e4\nuntil 3s\n",
    ) == CommandResult { exit_code: 0, stdout: freed }
  })
}
