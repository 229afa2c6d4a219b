// Watches what the servers and clients really do, and never looks at the controller's records.
import ./client { Client }
import ./fleet { CustomerId, ServerId }
import ./ledger { Policy }
import ./server { Server }

pub type Audit {
  policy: Policy,
  pub readonly peak_overlap: Int = 0,

  // How long each customer has had a route on which every server was down or cut off.
  pub readonly outages: SideTable<CustomerId, Duration>,
}

pub fn Audit.new(policy: Policy, customer_count: Size) -> Audit {
  Audit { policy, outages: SideTable.with_size(customer_count, 0s) }
}

// An overlap can only grow when a server starts to accept a customer, so this is called then.
pub fn Audit.check_overlap(edit self, servers: [Server], customer: CustomerId) {
  var shared = Map<CustomerId, Int>()
  for server in servers {
    if not server.accepts(customer) { continue }
    for other, order in server.orders {
      if other != customer and order.accept { shared.increment(other) }
    }
  }

  for _, count in shared { @peak_overlap = max(@peak_overlap, count) }
  if @peak_overlap > @policy.max_overlap { panic("two customers share too many servers") }
}

pub fn Audit.check_route(
  self,
  servers: SideTable<ServerId, Server>,
  customer: CustomerId,
  client: Client,
) {
  route = client.route.servers
  if route.is_empty() { return }
  if route.count(server => servers[server].accepts(customer)) != @policy.set_size {
    panic("a customer doesn't have a full set of servers that accept it")
  }
}

pub fn Audit.add_outage(edit self, customer: CustomerId, length: Duration) {
  @outages[customer] += length
}
