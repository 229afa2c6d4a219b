// These tests run the real main on a simulated machine.
import server/scenarios { CommandResult, run_command }

const one_too_many = """
  zone east e1
  zone west w1
  customers acme globex
  set-size 2
  max-overlap 1
  delay 10ms 10ms
  until 1s
  """

fn with_tool(scene: fn()) {
  scenarios.run(main, autostart: false, files: [("full.txt", one_too_many)], scene)
}

test "a refusal is reported, and the exit code is 1" with scenarios {
  stdout = """
    Timeline
      0.00s  acme is assigned e1 w1
      0.00s  can't place globex: there is no acceptable set, so nothing changes
      0.27s  acme has switched to its new set

    Sets at 1.00s
      acme    e1 w1
      globex  (none)

    Still refused
      can't place globex: there is no acceptable set, so nothing changes

    Worst days
      acme would take down e1 w1, affecting nobody else

    Summary
      Most servers that two customers ever shared: 0 (the limit is 1)
      Lost every server: nobody
      Messages: 14 sent, 0 lost, 0 duplicated

    """
  with_tool(() => {
    expect run_command("full.txt") == CommandResult { exit_code: 1, stdout }
  })
}

test "the exit code is 0 if the refusal was overcome" with scenarios {
  with_tool(() => {
    result = run_command("- --seed 5", input: one_too_many + "\nat 0s add zone east e2")
    expect result.exit_code == 0 and result.stdout.contains("globex has switched to its new set")
  })
}

test "the exit code is 1 for any kind of refusal that's left" with scenarios {
  settled = "zone east e1 e2\nset-size 2\nmax-overlap 1\ncustomers acme\n"
  (events, refusal) = each(
    ("at 5s retire e1", "can't replace e1 for acme"),
    ("at 5s attack acme", "can't isolate acme"),
    (
      "quarantine east q1 q2\nat 5s attack acme\nat 20s calm acme\nat 20s retire e1",
      "can't release acme",
    ),
  )

  with_tool(() => {
    result = run_command("-", input: settled + events)
    expect result.exit_code == 1 and result.stdout.contains("Still refused\n  {refusal}:")
  })
}

test "the seed is 1 unless another is given" with scenarios {
  input = one_too_many.replace("until 1s", "loss 50%")
  with_tool(() => {
    usual = run_command("-", input: input)
    expect usual == run_command("- --seed 1", input: input)
    expect usual != run_command("- --seed 2", input: input)
  })
}

test "a worst day warns of a neighbor whose other server is already dead" with scenarios {
  input = one_too_many.replace("until 1s", "at 1s add zone east e2\nat 5s break e2")
  with_tool(() => {
    expect run_command("-", input: input).stdout.contains("""
      Worst days
        acme would take down e1 w1, affecting 1 customer
          left with NO healthy server: globex (loses w1)
        globex would take down w1 e2, affecting 1 customer
          left with 1 healthy server: acme (loses w1)
      """)
  })
}

fn usage_error(message: Str) -> CommandResult {
  CommandResult { exit_code: 2, stderr: "tenants: {message}\n" }
}

test "a scenario that can't be read is explained, and the exit code is 2" with scenarios {
  with_tool(() => {
    expect run_command("x") == usage_error("\"x\": no such file or folder")
    expect run_command("-", input: "\nzone") == usage_error("line 2: can't understand `zone`")
    expect run_command("-", input: "") == usage_error("set-size is missing")
    expect run_command("--help").stdout.contains("usage")
  })
}
