// Where the customers are as a run begins. A scenario's `set` and `leaving` lines are judged here,
// one at a time, and each is either recorded as it's given or refused.
import ./fleet { CustomerId, Fleet, ServerId }
import ./ledger {
  Ledger, Policy, held_by, is_quarantine, is_spread, keeps_apart, overlap, shares_quarantine,
}

// A rule that a line breaks, and the customer that it clashes with.
pub type Breach =
  | set_size
  | zone_limit
  | mixed_pools
  | overlap(CustomerId)
  | shared_quarantine(CustomerId)
  | no_set

pub type Start {
  pub readonly ledger: Ledger,
  pub readonly dead: List<ServerId>,  // These are broken, and are already presumed dead.
}
  // Nobody is in the middle of a move, and each set that's given is a full one in one pool.
  claim every placement in @ledger.placements {
    placement.stage is :steady
      and (placement.target.is_empty() or placement.target.size == @ledger.policy.set_size)
      and is_in_one_pool(@ledger, placement.target)
  }

// A start in which nobody has a set.
pub fn Start.new(fleet: Fleet, policy: Policy, dead: [ServerId] = []) -> Start {
  Start { ledger: Ledger(fleet, policy), dead }
}

// Gives the customer this set, or returns the rules that it breaks and changes nothing.
// allow(slow-guard): Checking the zone limit compares the same pairs of servers.
pub fn Start.add_set(edit self, customer: CustomerId, set: [ServerId]) -> List<Breach> {
  require every at in 0..set.size { not set[..at].has(set[at]) }

  // It's refused just if it breaks a limit, and it does break each rule that's returned.
  claim result.is_empty()
    == (set.size == @ledger.policy.set_size
      and is_spread(@ledger.machines, set, @ledger.policy.max_per_zone)
      and is_in_one_pool(@ledger, set)
      and keeps_apart(old @ledger, customer, set))
  claim every breach in result { is_breached(old @ledger, customer, set, set, breach) }

  claim if result.is_empty() {
    is_recorded(old @ledger, @ledger, customer, set, [])
  } else {
    identical(self, old self)
  }

  var breaches = List<Breach>()
  if set.size != @ledger.policy.set_size { breaches.push(:set_size) }
  if not @ledger.keeps_zone_limit(set) { breaches.push(:zone_limit) }
  if @mixes_pools(set) { breaches.push(:mixed_pools) }
  breaches += @clashes(customer, set)
  if breaches.is_empty() { @ledger.start_on(customer, set, []) }
  breaches
}

// Counts the customer on these servers beside its set, or returns the rules that this breaks and
// changes nothing.
pub fn Start.add_leaving(edit self, customer: CustomerId, leaving: [ServerId]) -> List<Breach> {
  spec own = (old @ledger).placement(customer).target
  claim result.is_empty()
    == (not own.is_empty() and keeps_apart(old @ledger, customer, own + leaving))
  claim every breach in result {
    is_breached(old @ledger, customer, own, own + leaving, breach)
  }

  claim if result.is_empty() {
    is_recorded(old @ledger, @ledger, customer, own, leaving)
  } else {
    identical(self, old self)
  }

  set = @ledger.placement(customer).target
  if set.is_empty() { return [:no_set] }
  breaches = @clashes(customer, set + leaving)
  if breaches.is_empty() { @ledger.start_on(customer, set, leaving) }
  breaches
}

fn Start.mixes_pools(self, set: [ServerId]) -> Bool {
  claim result != is_in_one_pool(@ledger, set)

  set.any(server => @ledger.is_in_quarantine(server))
    and set.any(server => not @ledger.is_in_quarantine(server))
}

// The rules that the customer would break with the others, if it held these servers.
fn Start.clashes(self, customer: CustomerId, held: [ServerId]) -> List<Breach> {
  claim result.is_empty() == keeps_apart(@ledger, customer, held)
  claim every breach in result { is_clash(@ledger, customer, held, breach) }

  var breaches = List<Breach>()
  if @first_to_share(customer, held, @ledger.policy.max_overlap) is some(other) {
    breaches.push(:overlap(other))
  }

  exclusive = held.filter(server => @ledger.is_in_quarantine(server))
  if not exclusive.is_empty() and @first_to_share(customer, exclusive, 0) is some(other) {
    breaches.push(:shared_quarantine(other))
  }

  breaches
}

// The first other customer who holds more than `limit` of these servers.
fn Start.first_to_share(
  self,
  customer: CustomerId,
  servers: [ServerId],
  limit: Int,
) -> CustomerId? {
  claim (result is none) == every index, other in @ledger.placements {
    index == Int(customer) or overlap(other.held, servers) <= limit
  }

  claim if result is some(found) {
    found != customer and overlap(held_by(@ledger, found), servers) > limit
  }

  // Every line is compared with every customer, so the servers are looked up in a table.
  var is_given = SideTable<ServerId, Bool>.filled(@ledger.machines, false)
  for at, given in servers {
    invariant every server: ServerId {
      (is_given.items.get(Int(server)) == true) == servers[..at].has(server)
    }

    is_given[given] = true
  }

  for index, other in @ledger.placements {
    if index != Int(customer) and other.held.count(server => is_given[server]) > limit {
      return CustomerId(index)
    }
  }

  none
}

spec fn is_in_one_pool(ledger: Ledger, set: [ServerId]) -> Bool {
  (every server in set { is_quarantine(ledger.machines, server) })
    or every server in set { not is_quarantine(ledger.machines, server) }
}

// Whether a customer with this set, and these servers in all, really would break the rule.
spec fn is_breached(
  ledger: Ledger,
  customer: CustomerId,
  set: [ServerId],
  held: [ServerId],
  breach: Breach,
) -> Bool {
  match breach {
    :set_size => set.size != ledger.policy.set_size
    :zone_limit => not is_spread(ledger.machines, set, ledger.policy.max_per_zone)
    :mixed_pools => not is_in_one_pool(ledger, set)
    :no_set => set.is_empty()
    :overlap(_) | :shared_quarantine(_) => is_clash(ledger, customer, held, breach)
  }
}

spec fn is_clash(ledger: Ledger, customer: CustomerId, held: [ServerId], breach: Breach) -> Bool {
  match breach {
    :overlap(other) =>
      other != customer and overlap(held_by(ledger, other), held) > ledger.policy.max_overlap
    :shared_quarantine(other) =>
      other != customer and shares_quarantine(ledger.machines, held, held_by(ledger, other))
    else => false
  }
}

// The customer is on just this set, and is counted on just it and those that it's leaving. Nobody
// else's record has changed, and nor have the limits.
spec fn is_recorded(
  before: Ledger,
  after: Ledger,
  customer: CustomerId,
  set: [ServerId],
  leaving: [ServerId],
) -> Bool {
  placement = after.placements.get(Int(customer)) else return false
  after.policy == before.policy
    and after.machines == before.machines
    and placement.route == set
    and (every server: ServerId {
      placement.held.has(server) == (set.has(server) or leaving.has(server))
    })
    and every index: Int {
      index == Int(customer) or identical(after.placements.get(index), before.placements.get(index))
    }
}
