// Which servers each customer holds. Every move goes through here, and is refused if it would break
// the overlap limit or the zone limit, or share a quarantine server.
import ./fleet { CustomerId, Fleet, Machine, ServerId }
import ./messages { Version }
import ./placement { Placement, is_distinct, is_within, union }

pub data Policy { set_size: Size, max_overlap: Size, max_per_zone: Size }
  where max_overlap < set_size

pub type Ledger {
  pub readonly policy: Policy,
  pub readonly machines: List<Machine>,
  pub readonly placements: List<Placement>,  // One for each customer, in order of their ids.
}
  // No two customers hold more servers in common than the limit.
  claim every i, first in @placements {
    every j, second in @placements {
      i == j or overlap(first.held, second.held) <= @policy.max_overlap
    }
  }

  // No two customers hold the same quarantine server.
  claim every i, first in @placements {
    every j, second in @placements {
      i == j or not shares_quarantine(@machines, first.held, second.held)
    }
  }

  // Every set that a customer is moving to, has been told to use or may go back to is within the
  // zone limit.
  claim every placement in @placements {
    is_spread(@machines, placement.target, @policy.max_per_zone)
      and is_spread(@machines, placement.route, @policy.max_per_zone)
      and is_spread(@machines, placement.confirmed, @policy.max_per_zone)
  }

pub spec fn is_quarantine(machines: [Machine], server: ServerId) -> Bool {
  machines.get(Int(server)) is some(machine) and machine.pool is :quarantine
}

pub spec fn shares_quarantine(machines: [Machine], first: [ServerId], second: [ServerId]) -> Bool {
  any server in first { is_quarantine(machines, server) and second.has(server) }
}

pub spec fn zone_of(machines: [Machine], server: ServerId) -> Int {
  if machines.get(Int(server)) is some(machine) { Int(machine.zone) } else { -1 }
}

pub spec fn is_spread(machines: [Machine], set: [ServerId], max_per_zone: Int) -> Bool {
  every server in set {
    set.count(other => zone_of(machines, other) == zone_of(machines, server)) <= max_per_zone
  }
}

pub spec fn overlap(first: [ServerId], second: [ServerId]) -> Int {
  first.count(server => second.has(server))
}

// Two sets overlap no more than another two, if all that they share is shared by those too.
pub proof fn overlap_is_at_most(a: [ServerId], b: [ServerId], c: [ServerId], d: [ServerId]) {
  require is_distinct(a),
    every server in a {
      if b.has(server) { c.has(server) and d.has(server) }
    }

  claim overlap(a, b) <= overlap(c, d)

  pigeonhole(a.filter(server => b.has(server)), server => server, c.filter(server => d.has(server)))
}

// A customer who holds only servers from `bound` overlaps each placement no more than `bound` does,
// whichever way around either is counted.
proof fn overlaps_are_bounded(placements: [Placement], customer: CustomerId, bound: [ServerId]) {
  require Int(customer) < placements.size, is_within(placements[Int(customer)].held, bound)

  spec held = placements[Int(customer)].held
  claim every other in placements {
    max(overlap(held, other.held), overlap(other.held, held))
      <= min(overlap(bound, other.held), overlap(other.held, bound))
  } by {
    // There is one step for each pair of an overlap and a bound.
    overlap_is_at_most(held, other.held, bound, other.held)
    overlap_is_at_most(held, other.held, other.held, bound)
    overlap_is_at_most(other.held, held, bound, other.held)
    overlap_is_at_most(other.held, held, other.held, bound)
  }
}

pub fn Ledger.new(fleet: Fleet, policy: Policy) -> Ledger {
  Ledger {
    policy,
    machines: fleet.servers,
    placements: List.filled(fleet.customers.size, Placement()),
  }
}

pub fn Ledger.placement(self, customer: CustomerId) -> read Placement { @placements[Int(customer)] }

// Claims look up a placement through these five, which answer for an unknown customer too.
pub spec fn held_by(ledger: Ledger, customer: CustomerId) -> [ServerId] {
  if ledger.placements.get(Int(customer)) is some(placement) { placement.held } else { [] }
}

pub spec fn route_of(ledger: Ledger, customer: CustomerId) -> [ServerId] {
  if ledger.placements.get(Int(customer)) is some(placement) { placement.route } else { [] }
}

pub spec fn target_of(ledger: Ledger, customer: CustomerId) -> [ServerId] {
  if ledger.placements.get(Int(customer)) is some(placement) { placement.target } else { [] }
}

pub spec fn confirmed_by(ledger: Ledger, customer: CustomerId) -> [ServerId] {
  if ledger.placements.get(Int(customer)) is some(placement) { placement.confirmed } else { [] }
}

pub spec fn version_of(ledger: Ledger, customer: CustomerId) -> Int {
  ledger.placements.get(Int(customer))?.version else 0
}

// Whether the customer may begin a move to this set.
pub spec fn is_acceptable(ledger: Ledger, customer: CustomerId, target: [ServerId]) -> Bool {
  own = ledger.placements.get(Int(customer)) else return false
  target.size == ledger.policy.set_size
    and is_distinct(target)
    and is_spread(ledger.machines, target, ledger.policy.max_per_zone)
    and every index, other in ledger.placements {
      index == Int(customer)
        or (overlap(during(own.held, target), other.held) <= ledger.policy.max_overlap
          and not shares_quarantine(ledger.machines, target, other.held))
    }
}

// The old servers and the new ones.
pub spec fn during(held: [ServerId], target: [ServerId]) -> [ServerId] {
  held + target.filter(server => not held.has(server))
}

fn Ledger.allows(self, customer: CustomerId, target: [ServerId]) -> Bool {
  claim result == is_acceptable(self, customer, target)

  if target.size != @policy.set_size { return false }
  for at, server in target {
    if target[..at].has(server) { return false }
  }

  if not @keeps_zone_limit(target) { return false }
  during_move = union(@placement(customer).held, target)
  spec stated = during(@placement(customer).held, target)
  prove every other in @placements {
    overlap(during_move, other.held) == overlap(stated, other.held)
  } by {
    overlap_is_at_most(during_move, other.held, stated, other.held)
    overlap_is_at_most(stated, other.held, during_move, other.held)
  }

  exclusive = target.filter(server => @is_in_quarantine(server))
  for index, other in @placements {
    if index == Int(customer) { continue }
    if during_move.count(server => other.held.has(server)) > @policy.max_overlap { return false }
    if exclusive.any(server => other.held.has(server)) { return false }
  }

  true
}

pub fn Ledger.is_in_quarantine(self, server: ServerId) -> Bool {
  @machines[Int(server)].pool is :quarantine
}

pub fn Ledger.keeps_zone_limit(self, set: [ServerId]) -> Bool {
  claim result == is_spread(@machines, set, @policy.max_per_zone)

  for server in set {
    zone = @machines[Int(server)].zone
    if set.count(other => @machines[Int(other)].zone == zone) > @policy.max_per_zone {
      return false
    }
  }

  true
}

// Whether the customer could hold these servers, as far as the other customers are concerned.
pub spec fn keeps_apart(ledger: Ledger, customer: CustomerId, held: [ServerId]) -> Bool {
  every index, other in ledger.placements {
    index == Int(customer)
      or (overlap(other.held, held) <= ledger.policy.max_overlap
        and not shares_quarantine(ledger.machines, held, other.held))
  }
}

// Records where a customer is as the run begins.
pub fn Ledger.start_on(edit self, customer: CustomerId, set: [ServerId], leaving: [ServerId]) {
  proved require is_distinct(set),
    is_spread(@machines, set, @policy.max_per_zone),
    keeps_apart(self, customer, set + leaving)

  @placements[Int(customer)] = Placement.already_on(set, leaving)
  proof overlaps_are_bounded(@placements, customer, set + leaving)
}

// Begins a move, or returns false and changes nothing.
pub fn Ledger.try_move(edit self, customer: CustomerId, target: [ServerId]) -> Bool {
  claim result == is_acceptable(old self, customer, target)
  claim if result { @placement(customer).target == target } else { identical(self, old self) }
  claim if result { @placement(customer).stage is not :steady }
  claim @placements.size == (old @placements).size and every index, before in old @placements {
    if result and index == Int(customer) {
      @placements[index].version == before.version + 1
    } else {
      identical(@placements[index], before)
    }
  }

  if not @allows(customer, target) { return false }
  spec during_move = during(@placement(customer).held, target)
  @placements[Int(customer)].move_to(target)
  proof overlaps_are_bounded(@placements, customer, during_move)
  true
}

// Sends the customer back to its last confirmed set. It still holds that, so no limit is in the
// way.
pub fn Ledger.call_off(edit self, customer: CustomerId) {
  @placements[Int(customer)].call_off()
  proof overlaps_are_bounded(@placements, customer, held_by(old self, customer))
}

pub fn Ledger.confirm_order(edit self, customer: CustomerId, server: ServerId, version: Version) {
  @placements[Int(customer)].confirm_order(server, version)
  proof overlaps_are_bounded(@placements, customer, held_by(old self, customer))
}

pub fn Ledger.confirm_route(edit self, customer: CustomerId, version: Version) {
  @placements[Int(customer)].confirm_route(version)
}

// Whichever servers one customer takes down, each other customer with a full set has one left.
pub proof fn a_server_survives(ledger: Ledger, culprit: Int, other: Int, route: [ServerId]) {
  require 0 <= culprit < ledger.placements.size,
    0 <= other < ledger.placements.size,
    culprit != other
  require route.size == ledger.policy.set_size,
    is_distinct(route),
    is_within(route, ledger.placements[other].held)
  claim any server in route { not ledger.placements[culprit].held.has(server) }

  down = ledger.placements[culprit].held
  overlap_is_at_most(route, down, ledger.placements[other].held, down)
}

pub spec fn holds_no_less(before: Ledger, after: Ledger) -> Bool {
  after.policy == before.policy
    and after.machines == before.machines
    and after.placements.size == before.placements.size
    and every index, placement in before.placements {
      is_within(placement.held, after.placements[index].held)
    }
}

// As a run's records are read back a line at a time, no line clashes with the earlier ones.
pub proof fn read_back_never_clashes(
  end: Ledger,
  so_far: Ledger,
  customer: CustomerId,
  held: [ServerId],
) {
  require holds_no_less(so_far, end),
    Int(customer) < end.placements.size,
    is_within(held, end.placements[Int(customer)].held)
  claim keeps_apart(so_far, customer, held)

  own = end.placements[Int(customer)].held
  prove every index, other in so_far.placements {
    overlap(other.held, held) <= overlap(end.placements[index].held, own)
  } by {
    overlap_is_at_most(other.held, held, end.placements[index].held, own)
  }
}

// A move that's refused stays refused until somebody lets go of a server.
pub proof fn more_held_is_never_easier(
  before: Ledger,
  after: Ledger,
  customer: CustomerId,
  target: [ServerId],
) {
  require holds_no_less(before, after), Int(customer) < before.placements.size
  claim if is_acceptable(after, customer, target) { is_acceptable(before, customer, target) }

  if not is_distinct(target) { return }
  prove every index, other in before.placements {
    overlap(during(before.placements[Int(customer)].held, target), other.held)
      <= overlap(during(after.placements[Int(customer)].held, target), after.placements[index].held)
  } by {
    overlap_is_at_most(
      during(before.placements[Int(customer)].held, target),
      other.held,
      during(after.placements[Int(customer)].held, target),
      after.placements[index].held,
    )
  }
}
