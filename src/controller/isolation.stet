// Who is suspect, when they're due to be isolated, and how probation is counted.
part of controller

// Reports of one attack arrive at different times. Waiting lets a tie show before anyone is moved.
const wait_for_evidence = 3s

// How long an isolated customer's servers have to stay sound before it may leave quarantine.
const probation = 20s

fn Controller.report_suspects(edit self, evidence: Evidence) {
  suspects = rank(evidence, @ledger, @customers)
  if suspects != @suspects { @notices.push(:suspects(suspects)) }
  @suspects = suspects
}

// Equal suspects make up one need, so they're all isolated or none is.
fn Controller.isolation_due(edit self, now: Duration, evidence: Evidence) -> Need? {
  // Each suspect's wait runs from when it was accused, whoever else joins or drops out.
  claim every customer, since in @accused { since == ((old @accused).get(customer) else now) }

  // As soon as one of them has waited 3 s, they're all due.
  claim (result is not none) == any _, since in @accused { now - since >= 3s }
  claim result is none
    or (result is some(:isolate(customers))
      and every customer: CustomerId { customers.has(customer) == @accused.has(customer) })

  accused =
    prime_suspects(evidence, @ledger, @customers.filter(customer => not @isolated.has(customer)))

  // Each has its own wait, or a stream of other suspects could put off isolation forever.
  @accused = Map.of(accused, customer => (customer, @accused.get(customer) else now))
  is_due = @accused.any((_, since) => now - since >= wait_for_evidence)
  if is_due { :isolate(accused) } else { none }
}

fn Controller.restart_probations(edit self, now: Duration, evidence: Evidence) {
  // Probation only runs once the customer has switched, while its servers are seen to be sound.
  claim every customer, since in old @isolated {
    @isolated.get(customer) == if is_sound(@ledger, evidence, customer) { since } else { now }
  }

  claim every customer, _ in @isolated { (old @isolated).has(customer) }

  for customer, edit since in @isolated {
    placement = @ledger.placement(customer)
    if placement.stage is not :steady or not evidence.shows_calm(placement.route) { since = now }
  }
}

// Nobody else holds any server of an isolated customer's set, even one that's on its way out.
pub proof fn isolation_is_exclusive(controller: Controller, customer: CustomerId) {
  require controller.isolated.has(customer)
  claim every index, other in controller.ledger.placements {
    index == Int(customer)
      or every server in target_of(controller.ledger, customer) { not other.held.has(server) }
  }
}

spec fn is_sound(ledger: Ledger, evidence: Evidence, customer: CustomerId) -> Bool {
  placement = ledger.placements.get(Int(customer)) else return false
  placement.stage is :steady
    and (any server in placement.route { evidence.healthy.has(server) })
    and (every server in placement.route { not evidence.failing.has(server) })
}
