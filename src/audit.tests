import sim
import ./helpers { ids, panics }
import ./messages { Order, Route }

const acme = CustomerId(0)
const policy = Policy { set_size: 2, max_overlap: 1, max_per_zone: 2 }

// One server for each list, which accepts the customers in it.
fn servers_accepting(tenants: [List<Int>]) -> SideTable<ServerId, Server> {
  SideTable.filled_by(tenants, customers => {
    var server = Server()
    for id in customers {
      expect server.obey(Order { customer: CustomerId(id), version: 1, accept: true })
    }

    server
  })
}

test "the audit stops a run in which two customers share too many servers" {
  sim.allow_panics(1)
  var audit = Audit(policy, 3)
  audit.check_overlap(servers_accepting([[0, 1], [0, 2]]).items, acme)
  expect audit.peak_overlap == 1
  expect panics(() => {
    var strict = Audit(policy, 3)
    strict.check_overlap(servers_accepting([[0, 1], [0, 1]]).items, acme)
  })
}

test "the audit stops a run in which a client uses a server that doesn't accept it" {
  sim.allow_panics(1)
  var client = Client()
  client.follow(Route { version: 1, servers: ids([0, 1]) })
  expect not panics(() => Audit(policy, 3).check_route(servers_accepting([[0], [0]]), acme, client))
  expect panics(() => Audit(policy, 3).check_route(servers_accepting([[0], [1]]), acme, client))
}
