// Giving newcomers their first sets.
import ../fleet { ServerId }
import ../helpers { run_lines }
import ./support {
  bad_network, customer_named, is_at_rest, notices_of, one_customer, route_of, twelve_servers,
}

test "every customer gets a server in each zone, over a bad network" (seed: u32) {
  end = run_lines([twelve_servers, bad_network], seed)
  expect is_at_rest(end) and end.audit.peak_overlap == 1
  for name in end.controller.fleet.customers {
    expect route_of(end, name).map(server => server[0]) == "ewn".bytes
  }
}

test "nothing is served while the controller is cut off, and it catches up afterward" {
  cut = run_lines([twelve_servers, "at 0s cut controller"])
  expect cut.servers.items.all(server => server.orders.is_empty()) and route_of(cut, "a").is_empty()

  mended = run_lines([twelve_servers, "at 0s cut controller", "at 30s reconnect controller"])
  expect is_at_rest(mended) and route_of(mended, "a").size == 3
}

test "a server that's silent or has just crashed gets no new customers" (seed: u32) {
  end = run_lines(
    [
      "zone east e1 e2 e3 e4\nset-size 2\nmax-overlap 1",
      "at 1s cut e1\nat 5s break e2\nat 8s repair e2\nat 10s join a",
    ],
    seed,
  )
  expect route_of(end, "a") == ["e3", "e4"]
    and notices_of(end)[2..] == [:presumed_dead(ServerId(0))]
}

test "a move to a server that turns out to be dead goes elsewhere" {
  end = run_lines([one_customer, "at 0s break e2", "at 2s add zone east e3"])
  expect route_of(end, "a") == ["e1", "e3"]
}

test "a newcomer gets its set beside an attacker, on a network with no delay" {
  end = run_lines([
    one_customer,
    "delay 0s 0s\nat 1s add zone east e3\nat 10s attack a\nat 10s join b",
  ])
  expect is_at_rest(end) and route_of(end, "b").size == 2
}

// The small zone is soon crowded, so searches are long and some give up.
test "one search that gives up doesn't turn away the next newcomer" {
  var lines: List<Text> = ["set-size 8\nmax-overlap 2\nuntil 3s"]
  for zone, size in [100, 100, 100, 4] {
    lines.push("zone z{zone} {List.filled_by(size, index => "s{zone}-{index}").join(" ")}")
  }

  lines.push("customers {List.filled_by(100, index => "c{index + 1}").join(" ")}")
  end = run_lines([lines.join("\n")])
  expect notices_of(end).first_where(notice => notice is :refused(_, _))
    == :refused(:place(customer_named(end, "c59")), :gave_up)
  expect end.controller.customers[59..].any(customer => {
    not end.clients[customer].route.servers.is_empty()
  })
}
