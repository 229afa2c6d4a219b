// The rules that a server follows.
import ./fleet { CustomerId }
import ./messages { Heartbeat, Order, Version }

const restart_time = 2s

type Power = up | restarting | broken

pub type Server {
  // The newest order about each customer. An order to stop is kept too, or a late copy of the order
  // to start would undo it. Orders are on disk, and survive a crash.
  pub readonly orders: Map<CustomerId, Order> = Map(),
  last_crash: Duration? = none,
  power: Power = :up,

  // The customer whose traffic has it down, until it's back up or breaks.
  pub readonly crashed_by: CustomerId? = none,
}

pub fn Server.new() -> Server { Server {} }

pub fn Server.accepts(self, customer: CustomerId) -> Bool {
  @orders.get(customer) is some(order) and order.accept
}

// Returns whether to confirm the order. A server that's down doesn't hear it, so a customer can't
// leave a server that it has crashed until that server is back up.
pub fn Server.obey(edit self, order: Order) -> Bool {
  if not @is_up() { return false }
  if @orders.get(order.customer) is some(known) and known.version >= order.version { return true }
  @orders[order.customer] = order
  true
}

// An operator records an order to stop by hand, which works even while the server is down.
pub fn Server.strike_off(edit self, customer: CustomerId, version: Version) {
  @orders[customer] = Order { customer, version, accept: false }
}

// A server that's down sends and receives nothing.
pub fn Server.is_up(self) -> Bool { @power is :up }

pub fn Server.is_broken(self) -> Bool { @power is :broken }

// Finishes a restart that's due, and returns the heartbeat to send. The two go together so that a
// server reports each crash before the next request can bring it down again.
pub fn Server.tick(edit self, now: Duration) -> Heartbeat? {
  if @power is :restarting and @last_crash is some(crash) and now >= crash + restart_time {
    @power = :up
    @crashed_by = none
  }

  if @is_up() { Heartbeat { sent_at: now, last_crash: @last_crash } } else { none }
}

// Crashes and begins to restart, unless the request is from a customer that it doesn't accept.
pub fn Server.take_destructive_request(edit self, now: Duration, customer: CustomerId) {
  claim if not (old self).accepts(customer) { identical(self, old self) }

  if @is_up() and @accepts(customer) {
    @power = :restarting
    @last_crash = now
    @crashed_by = customer
  }
}

// Crashes, and stays down until it's repaired.
pub fn Server.break_down(edit self, now: Duration) {
  if @is_up() { @last_crash = now }
  @power = :broken
  @crashed_by = none
}

pub fn Server.repair(edit self) {
  if @power is :broken { @power = :restarting }
}

test "only an accepted customer can crash a server, which then restarts and says so" {
  customer = CustomerId(0)
  var server = Server()
  server.take_destructive_request(1s, customer)
  expect server.is_up()

  expect server.obey(Order { customer, version: 1, accept: true })
  server.take_destructive_request(1s, customer)
  server.take_destructive_request(2s, customer)
  expect server.tick(2999ms) is none and not server.is_up()
  expect server.tick(3s) == Heartbeat { sent_at: 3s, last_crash: 1s }
  expect server.is_up() and server.accepts(customer)
}

test "a broken server is silent until it's repaired, and then reports its crash" {
  var server = Server()
  server.break_down(1s)
  expect server.tick(1m) is none
  server.repair()
  expect server.tick(1m) == Heartbeat { sent_at: 1m, last_crash: 1s }
}

test "a server that breaks as it restarts has crashed only once, and a repair isn't instant" {
  var server = Server()
  server.break_down(1s)
  server.repair()
  server.break_down(2s)
  server.repair()
  expect server.tick(2999ms) is none
  expect server.tick(3s) == Heartbeat { sent_at: 3s, last_crash: 1s }
}

test "a server that's down neither obeys an order nor confirms it" {
  customer = CustomerId(0)
  var server = Server()
  server.break_down(1s)
  expect not server.obey(Order { customer, version: 1, accept: true })
  expect not server.accepts(customer)
}

test "a late order to start doesn't undo an order to stop" {
  customer = CustomerId(0)
  start = Order { customer, version: 1, accept: true }
  var server = Server()
  expect not server.accepts(customer)

  expect server.obey(start)
  expect server.accepts(customer) and not server.accepts(CustomerId(1))

  expect server.obey(Order { customer, version: 2, accept: false })
  expect server.obey(start)
  expect not server.accepts(customer)
}

test "a customer who is struck off stays so after a repair and a late order to start" {
  customer = CustomerId(0)
  start = Order { customer, version: 1, accept: true }
  var server = Server()
  expect server.obey(start)
  server.break_down(1s)
  server.strike_off(customer, 2)
  server.repair()
  expect server.tick(3s) is not none and server.obey(start)
  expect not server.accepts(customer)
}
