// The tests of the controller's parts, in controller/, use these helpers too.
import ./helpers { all_servers, fleet_of, ids }
import ./ledger { Policy }
import ./messages { Heartbeat }

const acme = CustomerId(0)
const globex = CustomerId(1)
const initech = CustomerId(2)
const quarantine_servers = [4, 5, 6, 7]

// A controller for a fleet that's all in one zone. Only the first so many servers are in service,
// and the first so many customers have joined.
fn controller_for(
  fleet: Fleet,
  set_size: Size,
  max_overlap: Size,
  in_service: Size,
  joined: Size,
) -> Controller {
  policy = Policy { set_size, max_overlap, max_per_zone: set_size }
  var controller = Controller(fleet, Start(fleet, policy), random.new(1))
  for server in all_servers(fleet)[..in_service] { controller.add(server) }
  for index in 0..joined { controller.join(CustomerId(index)) }
  controller
}

// Three customers want two servers each, with no overlap. Only the first two servers are in
// service.
fn crowded() -> Controller {
  controller_for(fleet_of([4], 3), set_size: 2, max_overlap: 0, in_service: 2, joined: 3)
}

// Acme and Globex are on these servers out of the first four, and the other four are for
// quarantine.
fn settled_on(acme_set: [Int], globex_set: [Int]) -> Controller {
  var fleet = fleet_of([8], 2)
  for server in quarantine_servers { fleet.servers[ServerId(server)].pool = :quarantine }
  var controller = controller_for(fleet, set_size: 2, max_overlap: 1, in_service: 8, joined: 2)
  expect controller.ledger.try_move(acme, ids(acme_set))
  expect controller.ledger.try_move(globex, ids(globex_set))
  controller.confirm_all(0s)
  controller
}

// Has the nodes confirm everything, until no move is left unfinished.
fn Controller.confirm_all(edit self, now: Duration) {
  while @unconfirmed().first() is some(message) {
    match copy message {
      :order(server, order) =>
        @receive(now, :order_confirmed(server, order.customer, order.version))
      :route(customer, route) => @receive(now, :route_confirmed(customer, route.version))
      else => panic("only orders and routes are confirmed")
    }
  }
}

// Has these servers report a crash at this time.
fn Controller.hear_crash(edit self, now: Duration, servers: [Int]) {
  for server in ids(servers) {
    @receive(now, :heartbeat(server, Heartbeat { sent_at: now, last_crash: now }))
  }
}

// Has these servers report that they're running, and then reviews.
fn Controller.review_hearing(edit self, now: Duration, servers: [Int]) {
  for server in ids(servers) {
    @receive(now, :heartbeat(server, Heartbeat { sent_at: now, last_crash: none }))
  }

  @review(now)
}

test "an order or a route is repeated until it's confirmed" {
  var controller = crowded()
  controller.review(0s)
  _ = controller.take_notices()
  expect controller.unconfirmed().size == 2

  controller.receive(0s, :order_confirmed(ServerId(0), acme, 1))
  expect controller.unconfirmed() is [:order(server, _)] and server == ServerId(1)

  controller.receive(0s, :order_confirmed(ServerId(1), acme, 1))
  expect controller.unconfirmed() is [:route(_, route)] and route.servers == ids([0, 1])

  for _ in 0..2 { controller.receive(0s, :route_confirmed(acme, 1)) }
  expect controller.unconfirmed().is_empty() and controller.take_notices() == [:switched(acme)]
}
