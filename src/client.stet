// The rules that a customer's client follows.
import ./fleet { ServerId }
import ./messages { Route }

pub type Client { pub readonly route: Route = Route { version: 0, servers: [] } }

pub fn Client.new() -> Client { Client {} }

pub fn Client.follow(edit self, route: Route) {
  if route.version > @route.version { @route = route }
}

test "a late route doesn't replace a newer one" {
  newer = Route { version: 2, servers: [ServerId(5)] }
  var client = Client()
  client.follow(newer)
  client.follow(Route { version: 1, servers: [ServerId(4)] })
  expect client.route == newer
}
