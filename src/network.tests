import ./fleet { CustomerId, ServerId }
import ./messages { Heartbeat, Order, Route }

const acme = CustomerId(0)

// Sends a thousand numbered messages at once, and returns the numbers as they arrive.
fn numbers_through(edit network: Network) -> List<Int> {
  for number in 0..1000 { network.send(1s, :route_confirmed(acme, number)) }
  var numbers = List<Int>(), now = 1s + network.conditions.min_delay
  while network.next_by(1s + network.conditions.max_delay) is some(delivery) {
    expect delivery.at >= now
    now = delivery.at
    if delivery.message is :route_confirmed(_, number) { numbers.push(number) }
  }

  numbers
}

test "a sound network delivers each message once, out of order" {
  var network = Network(Conditions {}, random.new(1))
  numbers = numbers_through(edit network)
  expect not numbers.is_sorted() and numbers.sorted() == List.filled_by(1000, number => number)
}

test "messages are lost and repeated about as often as asked, and are counted" {
  var network = Network(Conditions { loss: 30, duplicates: 10 }, random.new(1))
  numbers = numbers_through(edit network)
  totals = network.totals
  expect totals.sent == 1000 and 250 <= totals.lost <= 350 and 45 <= totals.duplicated <= 95
  expect Set.of(numbers).size == 1000 - totals.lost
  expect numbers.size == 1000 - totals.lost + totals.duplicated
}

test "cutting off either end loses everything until it's reconnected" {
  node = each(Node.controller, Node.client(acme))
  var network = Network(Conditions {}, random.new(1))
  network.cut(node)
  expect numbers_through(edit network).is_empty()
  network.reconnect(node)
  expect numbers_through(edit network).size == 1000
}

test "a message doesn't arrive early" {
  var network = Network(Conditions { min_delay: 2s, max_delay: 2s }, random.new(1))
  network.send(1s, :route_confirmed(acme, 1))
  expect network.next_by(2999ms) is none and network.next_by(3s) is not none
}

test "each kind of message is lost exactly when its own sender or receiver is cut off" {
  server = ServerId(0)
  node = each(Node.controller, Node.client(acme), Node.server(server))
  (message, bystander) = each(
    (Message.order(server, Order { customer: acme, version: 1, accept: true }), Node.client(acme)),
    (Message.order_confirmed(server, acme, 1), Node.client(acme)),
    (Message.heartbeat(server, Heartbeat { sent_at: 0s, last_crash: none }), Node.client(acme)),
    (Message.route(acme, Route { version: 1, servers: [server] }), Node.server(server)),
    (Message.route_confirmed(acme, 1), Node.server(server)),
    (Message.destructive_request(acme, server), Node.controller),
  )

  var network = Network(Conditions {}, random.new(1))
  network.cut(node)
  network.send(0s, message)
  expect (network.next_by(1s) is not none) == (node == bystander)
}
