import ./scenario { parse }

const twelve_servers = """
  zone east e1 e2 e3 e4
  zone west w1 w2 w3 w4
  zone north n1 n2 n3 n4
  set-size 3
  max-overlap 1
  customers a b c d e f
  """

const bad_network = "loss 30%\nduplicates 20%\ndelay 1ms 1s"

fn run_lines(lines: [Str], seed: Int = 1) -> Simulation { run(parse(lines.join("\n")), seed) }

fn Simulation.customer(self, name: Str) -> CustomerId {
  CustomerId(@controller.fleet.customers.find(name) else panic("no such customer"))
}

// The names of the servers that this customer's client uses.
fn Simulation.route_of(self, name: Str) -> List<Text> {
  @clients[@customer(name)].route.servers.map(server => @controller.fleet.servers[server].name)
}

// Whether every move has finished, so that the servers, the clients and the controller all agree.
fn Simulation.is_at_rest(self) -> Bool {
  @controller.unconfirmed().is_empty() and @controller.customers.all(customer => {
    route = @clients[customer].route.servers
    route == @controller.ledger.placement(customer).held.sorted()
      and @servers.items.count(server => server.accepts(customer)) == route.size
  })
}

test "every customer gets a server in each zone, over a bad network" (seed: u32) {
  end = run_lines([twelve_servers, bad_network], seed)
  expect end.is_at_rest() and end.audit.peak_overlap == 1
  for name in end.controller.fleet.customers {
    expect end.route_of(name).map(server => server[0]) == "ewn".bytes
  }
}

test "nothing is served while the controller is cut off, and it catches up afterward" {
  cut = run_lines([twelve_servers, "at 0s cut controller"])
  expect cut.servers.items.all(server => server.orders.is_empty()) and cut.route_of("a").is_empty()

  mended = run_lines([twelve_servers, "at 0s cut controller", "at 30s reconnect controller"])
  expect mended.is_at_rest() and mended.route_of("a").size == 3
}

test "a seed repeats a run exactly" {
  first = run_lines([twelve_servers, bad_network], 7)
  expect first.timeline == run_lines([twelve_servers, bad_network], 7).timeline
  expect first.timeline != run_lines([twelve_servers, bad_network], 8).timeline
}
