// Ranks customers by how well they explain the failures.
import ./fleet { CustomerId, ServerId }
import ./ledger { Ledger, overlap_is_at_most, route_of }

// A server that's in neither set says nothing either way.
pub data Evidence { failing: Set<ServerId>, healthy: Set<ServerId> }

// Customers who are equally suspect, because each has this many failing servers and no healthy one.
pub data Tier { failing: Int, customers: List<CustomerId> }

// Destructive traffic reaches every server on a route, so one healthy server clears a customer,
// who scores 0. Otherwise the score is the number of failures that the customer would explain.
fn score(evidence: Evidence, ledger: Ledger, customer: CustomerId) -> Int {
  claim result
    == if healthy_count(evidence, ledger, customer) == 0 {
      failing_count(evidence, ledger, customer)
    } else {
      0
    }

  route = ledger.placement(customer).route
  if route.any(server => evidence.healthy.has(server)) { return 0 }
  route.count(server => evidence.failing.has(server))
}

// Silence alone doesn't show that a customer has calmed down.
pub fn Evidence.shows_calm(self, route: [ServerId]) -> Bool {
  route.any(server => @healthy.has(server)) and not route.any(server => @failing.has(server))
}

// The suspects among these customers, most suspect first.
pub fn rank(evidence: Evidence, ledger: Ledger, customers: [CustomerId]) -> List<Tier> {
  // A tier has exactly those who have its number of failing servers and no healthy one.
  claim every tier in result { is_whole_tier(evidence, ledger, customers, tier) }

  // No suspect is left out.
  claim every customer in customers {
    if healthy_count(evidence, ledger, customer) == 0
        and failing_count(evidence, ledger, customer) > 0 {
      any tier in result { tier.failing == failing_count(evidence, ledger, customer) }
    }
  }

  claim every at, tier in result {
    not tier.customers.is_empty() and every higher in result[..at] { higher.failing > tier.failing }
  }

  scores = customers.map(customer => score(evidence, ledger, customer))
  var tiers = List<Tier>()
  for failing in reverse 1..(scores.max() else 0) + 1 {
    invariant every tier in tiers {
      tier.failing >= failing and is_whole_tier(evidence, ledger, customers, tier)
    }

    invariant every found in scores {
      found < failing or any tier in tiers { tier.failing == found }
    }

    tied = with_score(customers, scores, failing)
    if not tied.is_empty() { tiers.push(Tier { failing, customers: tied }) }
  }

  tiers
}

fn with_score(customers: [CustomerId], scores: [Int], wanted: Int) -> List<CustomerId> {
  require customers.size == scores.size
  claim every at, customer in customers {
    if scores[at] == wanted { result.has(customer) }
  }

  claim every customer in result {
    any at in 0..customers.size { customers[at] == customer and scores[at] == wanted }
  }

  var matching = List<CustomerId>()
  for at, customer in customers {
    if scores[at] == wanted { matching.push(customer) }
  }

  matching
}

// The top tier, if it has more failing servers than it could share with any one other customer.
pub fn prime_suspects(
  evidence: Evidence,
  ledger: Ledger,
  customers: [CustomerId],
) -> List<CustomerId> {
  // Those who are equally consistent with the failures are accused together or not at all.
  claim every first in customers {
    every second in customers {
      if are_equally_suspect(evidence, ledger, first, second) {
        result.has(first) == result.has(second)
      }
    }
  }

  // If one customer holds every failing server, nobody else is accused.
  claim every culprit, placement in ledger.placements {
    if every server in evidence.failing { placement.held.has(server) } {
      every accused in result { Int(accused) == culprit }
    }
  }

  // Someone is accused whenever the evidence is strong enough.
  claim every customer in customers {
    if healthy_count(evidence, ledger, customer) == 0
        and failing_count(evidence, ledger, customer) > ledger.policy.max_overlap {
      not result.is_empty()
    }
  }

  tiers = rank(evidence, ledger, customers)
  top = tiers.first() else return []
  if top.failing <= ledger.policy.max_overlap { return [] }
  prove every accused in top.customers {
    every culprit in 0..ledger.placements.size {
      if every server in evidence.failing { ledger.placements[culprit].held.has(server) } {
        Int(accused) == culprit
      }
    }
  } by {
    neighbor_explains_few(evidence, ledger, accused, culprit)
  }

  top.customers
}

proof fn neighbor_explains_few(
  evidence: Evidence,
  ledger: Ledger,
  neighbor: CustomerId,
  culprit: Int,
) {
  require 0 <= culprit < ledger.placements.size
  claim if Int(neighbor) != culprit
      and every server in evidence.failing { ledger.placements[culprit].held.has(server) } {
    failing_count(evidence, ledger, neighbor) <= ledger.policy.max_overlap
  }

  if ledger.placements.get(Int(neighbor)) is some(placement) {
    down = ledger.placements[culprit].held
    overlap_is_at_most(placement.route, down, placement.held, down)
  }
}

spec fn failing_count(evidence: Evidence, ledger: Ledger, customer: CustomerId) -> Int {
  route_of(ledger, customer).count(server => evidence.failing.has(server))
}

spec fn healthy_count(evidence: Evidence, ledger: Ledger, customer: CustomerId) -> Int {
  route_of(ledger, customer).count(server => evidence.healthy.has(server))
}

pub spec fn are_equally_suspect(
  evidence: Evidence,
  ledger: Ledger,
  first: CustomerId,
  second: CustomerId,
) -> Bool {
  failing_count(evidence, ledger, first) == failing_count(evidence, ledger, second)
    and healthy_count(evidence, ledger, first) == healthy_count(evidence, ledger, second)
}

spec fn is_whole_tier(
  evidence: Evidence,
  ledger: Ledger,
  customers: [CustomerId],
  tier: Tier,
) -> Bool {
  tier.failing > 0 and every customer: CustomerId {
    tier.customers.has(customer)
      == (customers.has(customer)
        and healthy_count(evidence, ledger, customer) == 0
        and failing_count(evidence, ledger, customer) == tier.failing)
  }
}
