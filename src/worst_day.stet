// Works out who would be affected if one customer took down every server that may accept it.
import ./fleet { CustomerId, ServerId }
import ./ledger { Ledger }
import ./placement { Placement }

pub data Impact {
  customer: CustomerId,
  lost: List<ServerId>,  // During a move, this covers its old servers as well as its new ones.
  left: Int,             // How many healthy servers it would still have on its newest route.
}

pub fn worst_day(ledger: Ledger, healthy: Set<ServerId>, culprit: CustomerId) -> List<Impact> {
  down = ledger.placement(culprit).held
  var impacts = List<Impact>()
  for index, placement in ledger.placements {
    if index != Int(culprit) and placement.in_use.any(server => down.has(server)) {
      impacts.push(impact_on(CustomerId(index), placement, down, healthy))
    }
  }

  impacts
}

fn impact_on(
  customer: CustomerId,
  placement: Placement,
  down: [ServerId],
  healthy: Set<ServerId>,
) -> Impact {
  Impact {
    customer,
    lost: placement.in_use.filter(server => down.has(server)),
    left: placement.route.count(server => healthy.has(server) and not down.has(server)),
  }
}
