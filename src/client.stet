// The rules that a customer's client follows.
import ./fleet { CustomerId, ServerId }
import ./messages { Message, Route }

pub type Client {
  pub readonly route: Route = Route { version: 0, servers: [] },
  pub is_attacking: Bool = false,
}

pub fn Client.new() -> Client { Client {} }

pub fn Client.follow(edit self, route: Route) {
  if route.version > @route.version { @route = route }
}

// Ordinary requests change nothing, so only the destructive ones are simulated. They go to every
// server on the route.
pub fn Client.requests(self, customer: CustomerId) -> List<Message> {
  if not @is_attacking { return [] }
  @route.servers.map(server => :destructive_request(customer, server))
}

test "a late route doesn't replace a newer one" {
  newer = Route { version: 2, servers: [ServerId(5)] }
  var client = Client()
  client.follow(newer)
  client.follow(Route { version: 1, servers: [ServerId(4)] })
  expect client.route == newer
}
