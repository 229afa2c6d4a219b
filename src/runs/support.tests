// The tests in this folder run whole scenarios, with a file for each subject. These are the fleets
// that they share, and the questions that they ask of a run.
import ../controller { Notice }
import ../fleet { CustomerId }
import ../simulation { Simulation }

pub const twelve_servers = """
  zone east e1 e2 e3 e4
  zone west w1 w2 w3 w4
  zone north n1 n2 n3 n4
  set-size 3
  max-overlap 1
  customers a b c d e f
  """

pub const one_customer = "zone east e1 e2\nset-size 2\nmax-overlap 1\ncustomers a"

// There are only three pairs, so any two customers cover both servers of the third.
pub const triangle = "zone east e1 e2 e3\nset-size 2\nmax-overlap 1\ncustomers a b c"

// They share e1, and e2 is the only spare.
pub const one_spare = """
  zone east e1 e2
  zone west w1 w2
  set-size 2
  max-overlap 1
  customers a b
  set a e1 w1
  set b e1 w2
  """

pub const bad_network = "loss 30%\nduplicates 20%\ndelay 1ms 1s"

pub const two_attackers = "at 10s attack a\nat 10s attack c"

pub fn customer_named(run: Simulation, name: Str) -> CustomerId {
  CustomerId(run.controller.fleet.customers.find(name) else panic("no such customer"))
}

// The names of the servers that this customer's client uses.
pub fn route_of(run: Simulation, name: Str) -> List<Text> {
  route = run.clients[customer_named(run, name)].route
  route.servers.map(server => run.controller.fleet.servers[server].name)
}

// Whether every move has finished, so that the servers, the clients and the controller all agree.
pub fn is_at_rest(run: Simulation) -> Bool {
  run.controller.unconfirmed().is_empty()
    and run.controller.customers.all(customer => has_settled(run, customer))
}

pub fn has_settled(run: Simulation, customer: CustomerId) -> Bool {
  route = run.clients[customer].route.servers
  route == run.controller.ledger.placement(customer).held.sorted()
    and run.servers.items.count(server => server.accepts(customer)) == route.size
}

// Whether the controller is saying that it can't replace one of this customer's servers.
pub fn is_stranded(run: Simulation, customer: CustomerId) -> Bool {
  run.controller.refusals.needs().any(need => need is :replace(whose, _) and whose == customer)
}

pub fn notices_of(run: Simulation) -> List<Notice> {
  run.timeline.filter_map(entry => if entry.what is :notice(notice) { notice } else { none })
}

// The customers who at some time had no working server.
pub fn victims_of(run: Simulation) -> List<Text> {
  run.controller.customers
    .filter(customer => run.audit.outages[customer] > 0s)
    .map(customer => run.controller.fleet.customers[customer])
}

// The names of the customers in the top tier of suspects.
pub fn prime_suspects_of(run: Simulation) -> List<Text> {
  tier = run.controller.suspects.first() else return []
  tier.customers.map(customer => run.controller.fleet.customers[customer])
}

pub fn isolated_now(run: Simulation) -> List<Text> {
  run.controller.isolated.map((customer, _) => run.controller.fleet.customers[customer]).sorted()
}

// Everyone who has been isolated at some time, in that order.
pub fn ever_isolated(run: Simulation) -> List<Text> {
  notices_of(run).filter_map(notice => {
    :moving(:isolate(_), customer, _) = notice else return none
    run.controller.fleet.customers[customer]
  })
}
