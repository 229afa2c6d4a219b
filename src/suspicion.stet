// Ranks customers by how well they explain the failures.
import ./fleet { CustomerId, ServerId }
import ./ledger { Ledger }

// A server that's in neither set says nothing either way.
pub data Evidence { failing: Set<ServerId>, healthy: Set<ServerId> }

// Customers who are equally suspect, because each has this many failing servers and no healthy one.
pub data Tier { failing: Int, customers: List<CustomerId> }

// Destructive traffic reaches every server on a route, so one healthy server clears a customer,
// who scores 0. Otherwise the score is the number of failures that the customer would explain.
fn Evidence.score(self, route: [ServerId]) -> Int {
  if route.any(server => @healthy.has(server)) { return 0 }
  route.count(server => @failing.has(server))
}

// Silence alone doesn't show that a customer has calmed down.
pub fn Evidence.shows_calm(self, route: [ServerId]) -> Bool {
  route.any(server => @healthy.has(server)) and not route.any(server => @failing.has(server))
}

// The suspects among these customers, most suspect first.
pub fn rank(evidence: Evidence, ledger: Ledger, customers: [CustomerId]) -> List<Tier> {
  var tiers = List<Tier>()
  for failing in reverse 1..min(ledger.policy.set_size, evidence.failing.size) + 1 {
    tied = customers.filter(customer => evidence.score(ledger.placement(customer).route) == failing)
    if not tied.is_empty() { tiers.push(Tier { failing, customers: tied }) }
  }

  tiers
}

// The top tier, if it has more failing servers than it could share with any one other customer.
pub fn prime_suspects(
  evidence: Evidence,
  ledger: Ledger,
  customers: [CustomerId],
) -> List<CustomerId> {
  tiers = rank(evidence, ledger, customers)
  if tiers.first() is some(top) and top.failing > ledger.policy.max_overlap {
    top.customers
  } else {
    []
  }
}
