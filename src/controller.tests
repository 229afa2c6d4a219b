import ./helpers { all_servers, fleet_of, ids }

const acme = CustomerId(0)
const globex = CustomerId(1)
const initech = CustomerId(2)

// Three customers want two servers each, with no overlap. Only the first two servers are in
// service.
fn crowded() -> Controller {
  fleet = fleet_of([4], 3)
  var controller =
    Controller(fleet, Policy { set_size: 2, max_overlap: 0, max_per_zone: 2 }, random.new(1))
  for server in all_servers(fleet)[..2] { controller.add(server) }
  for customer in [acme, globex, initech] { controller.join(customer) }
  controller
}

test "a refusal is said once, changes nothing, and is tried again when there's room" {
  var controller = crowded()
  controller.review(0s)
  expect controller.take_notices() == [
    :moving(:place(acme), acme, ids([0, 1])),
    :refused(:place(globex), :none_exists),
    :refused(:place(initech), :none_exists),
  ]

  before = controller.ledger
  controller.add(ServerId(2))
  controller.review(0s)
  expect controller.take_notices().is_empty() and controller.ledger == before

  controller.add(ServerId(3))
  controller.review(0s)
  expect controller.take_notices() == [:moving(:place(globex), globex, ids([2, 3]))]
  expect controller.refusals.keys() == [:place(initech)]
}

test "an order or a route is repeated until it's confirmed" {
  var controller = crowded()
  controller.review(0s)
  _ = controller.take_notices()
  expect controller.unconfirmed().size == 2

  controller.receive(0s, :order_confirmed(ServerId(0), acme, 1))
  expect controller.unconfirmed() is [:order(server, _)] and server == ServerId(1)

  controller.receive(0s, :order_confirmed(ServerId(1), acme, 1))
  expect controller.unconfirmed() is [:route(_, route)] and route.servers == ids([0, 1])

  for _ in 0..2 { controller.receive(0s, :route_confirmed(acme, 1)) }
  expect controller.unconfirmed().is_empty() and controller.take_notices() == [:switched(acme)]
}
