import ./helpers { ids }

const acme = CustomerId(0)

// A customer that has finished its first move, to servers 0 and 1.
fn settled() -> Placement {
  var placement = Placement()
  placement.move_to(ids([0, 1]))
  for server in ids([0, 1]) { placement.confirm_order(server, 1) }
  placement.confirm_route(1)
  placement
}

test "a move admits, then switches, then drains" {
  var placement = settled()
  placement.move_to(ids([0, 2]))
  expect placement.held == ids([0, 1, 2]) and placement.pending_route() is none
  expect placement.order_for(acme, ServerId(2))
    == Order { customer: acme, version: 2, accept: true }
  expect ids([0, 1]).all(server => placement.order_for(acme, server) is none)

  placement.confirm_order(ServerId(2), 2)
  expect placement.pending_route() == Route { version: 2, servers: ids([0, 2]) }
  expect placement.held.all(server => placement.order_for(acme, server) is none)

  placement.confirm_route(2)
  expect placement.held == ids([0, 1, 2]) and placement.pending_route() is none
  expect placement.order_for(acme, ServerId(1))
    == Order { customer: acme, version: 2, accept: false }

  placement.confirm_order(ServerId(1), 2)
  expect placement.held == ids([0, 2])
}

test "a confirmation from an earlier move changes nothing" {
  var placement = settled()
  placement.move_to(ids([0, 2]))
  placement.move_to(ids([0, 3]))
  before = placement
  for server in ids([0, 1, 2, 3]) { placement.confirm_order(server, 2) }
  placement.confirm_route(2)
  expect placement == before
}

test "a new server that never answers is still held after the move goes elsewhere" {
  var placement = settled()
  placement.move_to(ids([0, 2]))
  placement.move_to(ids([0, 3]))
  placement.confirm_order(ServerId(3), 3)
  placement.confirm_route(3)
  placement.confirm_order(ServerId(1), 3)
  expect placement.route == ids([0, 3]) and placement.held == ids([0, 2, 3])
  expect placement.is_draining(ServerId(2))
}

test "no server is drained while the client may be on a route that has it" {
  var placement = settled()
  placement.move_to(ids([0, 2]))
  placement.confirm_order(ServerId(2), 2)
  placement.move_to(ids([0, 3]))
  expect not placement.is_draining(ServerId(1)) and not placement.is_draining(ServerId(2))
}

test "the client may be on any route that it has been sent, until it confirms the newest" {
  var placement = settled()
  for server in ids([2, 3]) {
    placement.move_to([ServerId(0), server])
    placement.confirm_order(server, placement.version)
  }

  expect placement.older_routes == [ids([0, 1]), ids([0, 2])] and placement.route == ids([0, 3])

  placement.confirm_route(3)
  expect placement.older_routes.is_empty()
}

test "a move that's called off goes back to the last confirmed set, and asks no server first" {
  var placement = settled()
  placement.move_to(ids([0, 2]))
  placement.confirm_order(ServerId(2), 2)
  placement.move_to(ids([0, 3]))
  placement.call_off()
  expect placement.pending_route() == Route { version: 4, servers: ids([0, 1]) }

  // The client may have followed the first move, so that server stays until it has switched back.
  expect placement.is_draining(ServerId(3)) and not placement.is_draining(ServerId(2))
  placement.confirm_route(4)
  expect placement.is_draining(ServerId(2))
}
