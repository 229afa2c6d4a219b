// The rules that a server follows.
import ./fleet { CustomerId }
import ./messages { Order }

pub type Server {
  // The newest order about each customer. An order to stop is kept too, or a late copy of the order
  // to start would undo it.
  pub readonly orders: Map<CustomerId, Order> = Map(),
}

pub fn Server.new() -> Server { Server {} }

pub fn Server.accepts(self, customer: CustomerId) -> Bool {
  @orders.get(customer) is some(order) and order.accept
}

pub fn Server.obey(edit self, order: Order) {
  if @orders.get(order.customer) is some(known) and known.version >= order.version { return }
  @orders[order.customer] = order
}

test "a late order to start doesn't undo an order to stop" {
  customer = CustomerId(0)
  start = Order { customer, version: 1, accept: true }
  var server = Server()
  expect not server.accepts(customer)

  server.obey(start)
  expect server.accepts(customer) and not server.accepts(CustomerId(1))

  server.obey(Order { customer, version: 2, accept: false })
  server.obey(start)
  expect not server.accepts(customer)
}
