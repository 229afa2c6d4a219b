// The controller's record of one customer's servers, and the three stages of a move:
//
// 1. The new servers are told to accept the customer.
// 2. Once they've all confirmed, the customer's client is told to switch to the new set.
// 3. Once it has confirmed, the old servers are told to stop, and each is let go as it confirms.
//
// A new move may begin at any stage, so a server that never answers can't hold up the next one.
import ./fleet { CustomerId, ServerId }
import ./messages { Order, Route, Version }

pub type Stage = admitting | switching | steady

pub type Placement {
  pub readonly version: Version = 0,
  pub readonly stage: Stage = :steady,

  // The set that the customer is moving to, or has reached. It's empty until the customer has one,
  // from a given start or from its first move.
  pub readonly target: List<ServerId> = [],

  // The new servers that haven't confirmed yet.
  pub readonly awaited: List<ServerId> = [],

  // The newest set that the client has been told to use.
  pub readonly route: List<ServerId> = [],

  // The sets that it was told to use before that one, and may still be on.
  pub readonly older_routes: List<List<ServerId>> = [],

  // The last set that the client confirmed. A given start counts as confirmed. Without one, this is
  // empty until the client confirms its first set.
  pub readonly confirmed: List<ServerId> = [],

  // Every server that the client may be using, on any of those routes.
  pub readonly in_use: List<ServerId> = [],

  // Every server that may accept the customer, old or new. These count toward the overlap limit.
  pub readonly held: List<ServerId> = [],
}
  claim is_distinct(@held) and is_distinct(@target) and is_distinct(@route)
  claim is_within(@route, @in_use) and is_within(@in_use, @held) and is_within(@target, @held)
  claim every server in @awaited { @target.has(server) and not @in_use.has(server) }
  claim is_distinct(@confirmed) and is_within(@confirmed, @in_use)
  claim @stage is not :steady or @confirmed == @target
  claim @stage is :admitting or (@awaited.is_empty() and @route == @target)
  claim @stage is not :steady or @older_routes.is_empty()
  claim every route in @older_routes { not route.is_empty() }

pub spec fn is_distinct(servers: [ServerId]) -> Bool { servers.all_distinct(server => server) }

pub spec fn is_within(part: [ServerId], whole: [ServerId]) -> Bool {
  every server in part { whole.has(server) }
}

// Whether the records allow that the client is using this set.
pub spec fn Placement.may_be_on(self, servers: List<ServerId>) -> Bool {
  servers == @route or @older_routes.has(servers)
}

pub fn Placement.new() -> Placement { Placement {} }

// A customer that's already on its set. This is recorded as the end of a second move, after a first
// to all of these servers, so that an order to drop it is newer than the one that they've obeyed.
pub fn Placement.already_on(set: [ServerId], leaving: [ServerId]) -> Placement {
  proved require is_distinct(set)

  Placement {
    version: 2,
    target: set,
    route: set,
    confirmed: set,
    in_use: set,
    held: union(set, leaving),
  }
}

// The order that each of those servers has already obeyed.
pub fn order_before_start(customer: CustomerId) -> Order {
  Order { customer, version: 1, accept: true }
}

pub fn union(first: [ServerId], second: [ServerId]) -> List<ServerId> {
  claim every server: ServerId {
    result.has(server) == (first.has(server) or second.has(server))
  }

  claim if is_distinct(first) { is_distinct(result) }

  var both = copy first
  for server in second { both.push_unique(server) }
  both
}

pub fn Placement.move_to(edit self, target: [ServerId]) {
  proved require is_distinct(target)
  claim @target == target and @version == old @version + 1
  claim every server: ServerId {
    @held.has(server) == ((old @held).has(server) or target.has(server))
  }

  @version += 1
  @target = target
  @held = union(@held, target)
  @awaited = target.filter(server => not @in_use.has(server))
  @stage = :admitting
  @switch_if_admitted()
}

// Moves back to the last confirmed set, whose servers have never been told to stop.
pub fn Placement.call_off(edit self) {
  claim @target == old @confirmed and @stage is :switching and @version == old @version + 1
  claim every server: ServerId { @held.has(server) == (old @held).has(server) }

  @move_to(@confirmed)
}

fn Placement.switch_if_admitted(edit self) {
  if @stage is :admitting and @awaited.is_empty() {
    if not @route.is_empty() { @older_routes.push(@route) }
    @route = @target
    @in_use = union(@in_use, @target)
    @stage = :switching
  }
}

// Whether the server is only held because it hasn't yet confirmed that it stopped.
pub fn Placement.is_draining(self, server: ServerId) -> Bool {
  @held.has(server) and not @in_use.has(server) and not @target.has(server)
}

// The order that this server still has to confirm.
pub fn Placement.order_for(self, customer: CustomerId, server: ServerId) -> Order? {
  if not @awaited.has(server) and not @is_draining(server) { return none }
  Order { customer, version: @version, accept: @target.has(server) }
}

pub fn Placement.newest_route(self) -> Route { Route { version: @version, servers: @route } }

// The route that the client still has to confirm.
pub fn Placement.pending_route(self) -> Route? {
  if @stage is :switching { @newest_route() } else { none }
}

pub fn Placement.confirm_order(edit self, server: ServerId, version: Version) {
  claim is_within(@held, old @held)

  if version != @version { return }
  if @is_draining(server) {
    @held.retain(other => other != server)
  } else {
    @awaited.retain(other => other != server)
    @switch_if_admitted()
  }
}

pub fn Placement.confirm_route(edit self, version: Version) {
  if version == @version and @stage is :switching {
    @older_routes = []
    @confirmed = @target
    @in_use = @target
    @stage = :steady
  }
}
