// Where the customers are as a run begins. A scenario's `set` and `leaving` lines are judged here,
// one at a time, and each is either recorded as it's given or refused.
import ./fleet { CustomerId, Fleet, ServerId }
import ./ledger { Ledger, Policy }

// A rule that a line breaks, and the customer that it clashes with.
pub type Breach =
  | set_size
  | zone_limit
  | mixed_pools
  | overlap(CustomerId)
  | shared_quarantine(CustomerId)
  | no_set

pub type Start {
  pub readonly ledger: Ledger,
  pub readonly dead: List<ServerId>,  // These are broken, and are already presumed dead.
}

// A start in which nobody has a set.
pub fn Start.new(fleet: Fleet, policy: Policy, dead: [ServerId] = []) -> Start {
  Start { ledger: Ledger(fleet, policy), dead }
}

// Gives the customer this set, or returns the rules that it breaks and changes nothing.
pub fn Start.add_set(edit self, customer: CustomerId, set: [ServerId]) -> List<Breach> {
  require every at in 0..set.size { not set[..at].has(set[at]) }

  var breaches = List<Breach>()
  if set.size != @ledger.policy.set_size { breaches.push(:set_size) }
  if not @ledger.keeps_zone_limit(set) { breaches.push(:zone_limit) }
  if @mixes_pools(set) { breaches.push(:mixed_pools) }
  breaches += @clashes(customer, set)
  if breaches.is_empty() { @ledger.start_on(customer, set, []) }
  breaches
}

// Counts the customer on these servers beside its set, or returns the rules that this breaks and
// changes nothing.
pub fn Start.add_leaving(edit self, customer: CustomerId, leaving: [ServerId]) -> List<Breach> {
  set = @ledger.placement(customer).target
  if set.is_empty() { return [:no_set] }
  breaches = @clashes(customer, set + leaving)
  if breaches.is_empty() { @ledger.start_on(customer, set, leaving) }
  breaches
}

fn Start.mixes_pools(self, set: [ServerId]) -> Bool {
  set.any(server => @ledger.is_in_quarantine(server))
    and set.any(server => not @ledger.is_in_quarantine(server))
}

// The rules that the customer would break with the others, if it held these servers.
fn Start.clashes(self, customer: CustomerId, held: [ServerId]) -> List<Breach> {
  var breaches = List<Breach>()
  if @first_to_share(customer, held, @ledger.policy.max_overlap) is some(other) {
    breaches.push(:overlap(other))
  }

  exclusive = held.filter(server => @ledger.is_in_quarantine(server))
  if not exclusive.is_empty() and @first_to_share(customer, exclusive, 0) is some(other) {
    breaches.push(:shared_quarantine(other))
  }

  breaches
}

// The first other customer who holds more than `limit` of these servers.
fn Start.first_to_share(
  self,
  customer: CustomerId,
  servers: [ServerId],
  limit: Int,
) -> CustomerId? {
  // Every line is compared with every customer, so the servers are looked up in a table.
  var is_given = SideTable<ServerId, Bool>.filled(@ledger.machines, false)
  for server in servers { is_given[server] = true }
  for index, other in @ledger.placements {
    if index != Int(customer) and other.held.count(server => is_given[server]) > limit {
      return CustomerId(index)
    }
  }

  none
}
