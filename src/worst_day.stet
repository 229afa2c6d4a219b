// Works out who would be affected if one customer took down every server that may accept it.
import ./fleet { CustomerId, ServerId }
import ./ledger { Ledger }
import ./placement { Placement }

pub data Impact {
  customer: CustomerId,
  lost: List<ServerId>,  // During a move, this covers its old servers as well as its new ones.
  left: Int,             // The fewest healthy servers it would have on a route that it may be on.
}

pub fn worst_day(ledger: Ledger, healthy: Set<ServerId>, culprit: CustomerId) -> List<Impact> {
  // Everyone else who uses one of the culprit's servers is listed.
  claim every index, other in ledger.placements {
    if index != Int(culprit)
        and any server in other.in_use { ledger.placements[Int(culprit)].held.has(server) } {
      any impact in result { Int(impact.customer) == index }
    }
  }

  claim every impact in result { is_true_of(impact, ledger, healthy, Int(culprit)) }

  // Nobody is listed twice, so the list's size is the number of customers who are affected.
  claim result.all_distinct(impact => impact.customer)

  down = ledger.placement(culprit).held
  var impacts = List<Impact>()
  for index, placement in ledger.placements {
    invariant every impact in impacts { Int(impact.customer) < index }

    if index != Int(culprit) and placement.in_use.any(server => down.has(server)) {
      impacts.push(impact_on(CustomerId(index), placement, down, healthy))
    }
  }

  impacts
}

// The impact is on someone else, who loses exactly these servers and has exactly this many left.
spec fn is_true_of(impact: Impact, ledger: Ledger, healthy: Set<ServerId>, culprit: Int) -> Bool {
  victim = ledger.placements.get(Int(impact.customer)) else return false
  source = ledger.placements.get(culprit) else return false
  down = source.held
  Int(impact.customer) != culprit
    and not impact.lost.is_empty()
    and (every server: ServerId {
      impact.lost.has(server) == (victim.in_use.has(server) and down.has(server))
    })
    and is_fewest_left(impact.left, victim, down, healthy)
}

// It has this many left on one route that it may be on, and no fewer on any other.
spec fn is_fewest_left(
  left: Int,
  victim: Placement,
  down: [ServerId],
  healthy: Set<ServerId>,
) -> Bool {
  (left == survivors(victim.route, down, healthy)
      or any route in victim.older_routes { left == survivors(route, down, healthy) })
    and every route: List<ServerId> {
      if victim.may_be_on(route) { left <= survivors(route, down, healthy) }
    }
}

spec fn survivors(route: [ServerId], down: [ServerId], healthy: Set<ServerId>) -> Int {
  route.count(server => healthy.has(server) and not down.has(server))
}

fn impact_on(
  customer: CustomerId,
  placement: Placement,
  down: [ServerId],
  healthy: Set<ServerId>,
) -> Impact {
  Impact {
    customer,
    lost: placement.in_use.filter(server => down.has(server)),
    left: fewest_left(placement, down, healthy),
  }
}

fn fewest_left(placement: Placement, down: [ServerId], healthy: Set<ServerId>) -> Int {
  claim is_fewest_left(result, placement, down, healthy)

  var fewest = left_on(placement.route, down, healthy)
  for route in placement.older_routes { fewest = min(fewest, left_on(route, down, healthy)) }
  fewest
}

fn left_on(route: [ServerId], down: [ServerId], healthy: Set<ServerId>) -> Int {
  claim result == survivors(route, down, healthy)

  route.count(server => healthy.has(server) and not down.has(server))
}
