// Which servers each customer holds. Every move goes through here, and is refused if it would break
// the overlap limit.
import ./fleet { CustomerId, ServerId }
import ./messages { Version }
import ./placement { Placement, union }

pub data Policy { set_size: Size, max_overlap: Size, max_per_zone: Size }
  where max_overlap < set_size

pub type Ledger {
  pub readonly policy: Policy,
  pub readonly placements: List<Placement>,  // One for each customer, in order of their ids.
}

pub fn Ledger.new(policy: Policy, customer_count: Size) -> Ledger {
  Ledger { policy, placements: List.filled(customer_count, Placement()) }
}

pub fn Ledger.placement(self, customer: CustomerId) -> read Placement { @placements[Int(customer)] }

fn Ledger.allows(self, customer: CustomerId, target: [ServerId]) -> Bool {
  if target.size != @policy.set_size { return false }
  for at, server in target {
    if target[..at].has(server) { return false }
  }

  during_move = union(@placement(customer).held, target)
  for index, other in @placements {
    if index == Int(customer) { continue }
    if during_move.count(server => other.held.has(server)) > @policy.max_overlap { return false }
  }

  true
}

// Begins a move, or returns false and changes nothing.
pub fn Ledger.try_move(edit self, customer: CustomerId, target: [ServerId]) -> Bool {
  if not @allows(customer, target) { return false }
  @placements[Int(customer)].move_to(target)
  true
}

pub fn Ledger.confirm_order(edit self, customer: CustomerId, server: ServerId, version: Version) {
  @placements[Int(customer)].confirm_order(server, version)
}

pub fn Ledger.confirm_route(edit self, customer: CustomerId, version: Version) {
  @placements[Int(customer)].confirm_route(version)
}
