// Proves that the controller's record of a customer is true of the real nodes, on any network. The
// program doesn't run this module.
//
// A World joins the real Placement, Server and Client for any one customer and any one server. It
// keeps every message that they've ever sent, and its steps can be taken in any order. So a message
// may arrive late, many times or never. The other servers may confirm anything at any time.
import ./client { Client }
import ./fleet { CustomerId, ServerId }
import ./messages { Order, Route, Version }
import ./placement { Placement, is_distinct, is_within, order_before_start }
import ./server { Server }

pub type World {
  customer: CustomerId,
  server_id: ServerId,
  set_size: Size,
  placement: Placement = Placement(),
  server: Server = Server(),
  client: Client = Client(),
  orders: List<Order> = [],
  order_confirmations: List<Version> = [],
  routes: List<Route> = [],
  route_confirmations: List<Version> = [],
  // Whether the server is still down from this customer's traffic.
  is_crashed_by_customer: Bool = false,
  has_broken_since_crash: Bool = false,
  is_written_off: Bool = false,
  // Whether it's written off, and no other customer is using it or moving to it. That's for good,
  // since it gets no new ones.
  is_deserted: Bool = false,
}
  // A server only accepts a customer while the controller counts it toward the overlap limit.
  claim if @server.accepts(@customer) { @placement.held.has(@server_id) }

  // Each server on the client's route accepts it.
  claim if @client.route.servers.has(@server_id) { @server.accepts(@customer) }

  // Once a client has a route, it always has a full one.
  claim @client.route.version == 0 or is_full(@client.route.servers, @set_size)

  // The client's route is one that the controller knows it may be on.
  claim @client.route.servers.is_empty() or @placement.may_be_on(@client.route.servers)

  // Once the controller takes a move for finished, the client really is using the new set.
  claim if @placement.stage is :steady { @client.route.servers == @placement.route }

  // A server that the customer has crashed counts toward its overlap until it's back up. So all
  // that one customer has down at any time is among the servers that it holds, apart from any that
  // are written off and have since broken or been deserted.
  claim if @is_crashed_by_customer {
    not @server.is_up()
      and ((@server.accepts(@customer) and @placement.held.has(@server_id))
        or (@is_written_off and (@has_broken_since_crash or @is_deserted)))
  }

  // The rest say why no step can break those.
  claim if @is_crashed_by_customer and not @has_broken_since_crash {
    @server.crashed_by == @customer
  }
  claim @is_written_off or not @is_deserted
  claim @placement.version >= 0
    and is_sound_order_history(@placement, @server, @customer, @server_id, @orders)
  claim every version in @order_confirmations { 1 <= version <= version_at(@server, @customer) }
  claim if not @placement.held.has(@server_id) { is_settled(@server, @customer, @orders, false) }
  claim if is_admitted(@placement, @server_id) { is_settled(@server, @customer, @orders, true) }
  claim if @placement.version == 0 {
    @placement.stage is :steady and @placement.held.is_empty()
  } else {
    is_full(@placement.target, @set_size)
  }
  claim @placement.confirmed.is_empty() or is_full(@placement.confirmed, @set_size)
  claim is_sound_route(@placement, @client.route)
    and is_within(@client.route.servers, @placement.in_use)
  claim every route in @routes {
    is_sound_route(@placement, route)
      and is_full(route.servers, @set_size)
      and (route.version <= @client.route.version or is_within(route.servers, @placement.in_use))
  }
  claim every route in @routes {
    route.version <= @client.route.version
      or route.servers.is_empty()
      or @placement.may_be_on(route.servers)
  }
  claim every version in @route_confirmations { version <= @client.route.version }

spec fn is_full(servers: [ServerId], set_size: Int) -> Bool {
  servers.size == set_size and is_distinct(servers)
}

spec fn version_at(server: Server, customer: CustomerId) -> Int {
  if server.orders.get(customer) is some(order) { order.version } else { 0 }
}

// No order is from the future, and all those of the current move agree with its target.
spec fn is_sound_order_history(
  placement: Placement,
  server: Server,
  customer: CustomerId,
  server_id: ServerId,
  orders: [Order],
) -> Bool {
  (every order in orders {
    order.customer == customer and is_sound_order(placement, server_id, order)
  })
    and (if server.orders.get(customer) is some(order) {
      is_sound_order(placement, server_id, order)
    } else {
      true
    })
}

spec fn is_sound_order(placement: Placement, server_id: ServerId, order: Order) -> Bool {
  1 <= order.version <= placement.version
    and (order.version < placement.version or order.accept == placement.target.has(server_id))
}

spec fn is_sound_route(placement: Placement, route: Route) -> Bool {
  0 <= route.version <= placement.version
    and (route.version < placement.version or route.servers == placement.target)
}

// Whether the server gives this answer, and no order that could still arrive would change it.
spec fn is_settled(server: Server, customer: CustomerId, orders: [Order], accepts: Bool) -> Bool {
  server.accepts(customer) == accepts and every order in orders {
    order.version <= version_at(server, customer) or order.accept == accepts
  }
}

spec fn is_admitted(placement: Placement, server_id: ServerId) -> Bool {
  placement.in_use.has(server_id)
    or (placement.target.has(server_id) and not placement.awaited.has(server_id))
}

pub fn World.new(customer: CustomerId, server_id: ServerId, set_size: Size) -> World {
  World { customer, server_id, set_size }
}

// A customer that a scenario starts on a set, which start.stet only accepts if it's a full one.
pub fn World.already_on(
  customer: CustomerId,
  server_id: ServerId,
  set_size: Size,
  set: [ServerId],
  leaving: [ServerId],
) -> World {
  proved require is_full(set, set_size)

  placement = Placement.already_on(set, leaving)
  var server = Server(), client = Client()
  if placement.held.has(server_id) { _ = server.obey(order_before_start(customer)) }
  client.follow(placement.newest_route())
  World { customer, server_id, set_size, placement, server, client }
}

// The ledger only begins a move to a full set.
pub fn World.move_to(edit self, target: [ServerId]) {
  proved require is_full(target, @set_size)

  @placement.move_to(target)
}

// A first set is never called off.
pub fn World.call_off(edit self) {
  if not @placement.confirmed.is_empty() { @placement.call_off() }
}

pub fn World.send_order(edit self) {
  if @placement.order_for(@customer, @server_id) is some(order) { @orders.push(order) }
}

pub fn World.deliver_order(edit self, which: Int) {
  order = @orders.get(which) else return
  if @server.obey(order) { @order_confirmations.push(order.version) }
}

pub fn World.deliver_order_confirmation(edit self, which: Int) {
  version = @order_confirmations.get(which) else return
  @placement.confirm_order(@server_id, version)
}

pub fn World.send_route(edit self) {
  if @placement.pending_route() is some(route) { @routes.push(route) }
}

pub fn World.deliver_route(edit self, which: Int) {
  route = @routes.get(which) else return
  @client.follow(route)
  @route_confirmations.push(route.version)
}

pub fn World.deliver_route_confirmation(edit self, which: Int) {
  version = @route_confirmations.get(which) else return
  @placement.confirm_route(version)
}

pub fn World.hear_from_another_server(edit self, other: ServerId, version: Version) {
  if other != @server_id { @placement.confirm_order(other, version) }
}

pub fn World.deliver_order_about_another_customer(edit self, order: Order) {
  if order.customer != @customer { _ = @server.obey(order) }
}

pub fn World.write_off(edit self) { @is_written_off = true }

pub fn World.desert(edit self) { @is_deserted = @is_written_off }

// The customer leaves without the server's confirmation, and the operator strikes it off.
pub fn World.leave_written_off(edit self) {
  if not @is_written_off or not @placement.is_draining(@server_id) { return }
  if @server.crashed_by == @customer and not @is_deserted { return }
  @placement.confirm_order(@server_id, @placement.version)
  @server.strike_off(@customer, @placement.version)
}

pub type Upset = attack(CustomerId) | break_down | repair | tick

pub fn World.upset_server(edit self, now: Duration, upset: Upset) {
  was_up = @server.is_up()
  match upset {
    :attack(attacker) => @server.take_destructive_request(now, attacker)
    :break_down => @server.break_down(now)
    :repair => @server.repair()
    :tick => _ = @server.tick(now)
  }

  if was_up != @server.is_up() {
    @is_crashed_by_customer = was_up and upset == :attack(@customer)
    @has_broken_since_crash = false
  }

  if upset is :break_down { @has_broken_since_crash = true }
}

// The claims would say little if the steps couldn't get anywhere.
test "the steps can move a customer onto the server and off it again" {
  customer = CustomerId(0)
  var world = World(customer, ServerId(0), 1)
  world.move_to([ServerId(0)])
  world.send_order()
  world.deliver_order(0)
  world.deliver_order_confirmation(0)
  world.send_route()
  world.deliver_route(0)
  expect world.server.accepts(customer) and world.client.route.servers == [ServerId(0)]

  world.move_to([ServerId(1)])
  world.hear_from_another_server(ServerId(1), 2)
  world.send_route()
  world.deliver_route(1)
  world.deliver_route_confirmation(1)
  world.send_order()
  world.deliver_order(1)
  world.deliver_order_confirmation(1)
  world.deliver_order(0)
  expect not world.server.accepts(customer) and world.placement.held == [ServerId(1)]
}

test "the steps can't take a customer off a server while it has that server down" {
  customer = CustomerId(0)
  var world = World(customer, ServerId(0), 1)
  world.move_to([ServerId(0)])
  world.send_order()
  world.deliver_order(0)
  world.upset_server(0s, :attack(customer))
  world.move_to([ServerId(1)])
  world.send_order()
  world.deliver_order(1)
  expect world.is_crashed_by_customer and world.order_confirmations == [1]

  world.upset_server(2s, :tick)
  world.deliver_order(1)
  world.deliver_order_confirmation(1)
  expect not world.is_crashed_by_customer and world.placement.held == [ServerId(1)]
}

test "the steps can take a customer off a server that it starts out leaving" {
  customer = CustomerId(0)
  var world = World.already_on(customer, ServerId(0), 1, [ServerId(1)], [ServerId(0)])
  expect world.server.accepts(customer) and world.client.route.servers == [ServerId(1)]

  world.send_order()
  world.deliver_order(0)
  world.deliver_order_confirmation(0)
  expect not world.server.accepts(customer) and world.placement.held == [ServerId(1)]
}

test "the steps can take a customer off a written-off server, once its own crash can't matter" {
  customer = CustomerId(0)
  var world = World.already_on(customer, ServerId(0), 1, [ServerId(1)], [ServerId(0)])
  world.upset_server(0s, :attack(customer))
  world.write_off()
  world.leave_written_off()
  expect world.placement.held.has(ServerId(0))

  if each(true, false) {
    world.desert()
  } else {
    world.upset_server(2s, each(Upset.tick, :break_down))
  }

  world.leave_written_off()
  expect not world.server.accepts(customer) and world.placement.held == [ServerId(1)]
}

test "the steps can call off a move that the client has already followed" {
  var world = World.already_on(CustomerId(0), ServerId(0), 1, [ServerId(0)], [])
  world.move_to([ServerId(1)])
  world.hear_from_another_server(ServerId(1), 3)
  world.send_route()
  world.deliver_route(0)
  expect world.client.route.servers == [ServerId(1)]

  world.call_off()
  world.send_route()
  world.deliver_route(1)
  expect world.client.route.servers == [ServerId(0)] and world.server.accepts(CustomerId(0))
}
