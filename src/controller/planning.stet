// Asks search.stet or quarantine.stet for the sets that would meet a need.
part of controller

// Finds a set for each customer that the need is about, without changing the ledger.
fn Controller.plan(edit self, need: Need) -> List<(CustomerId, List<ServerId>)> {
  claim if fails { find_set failed or find_room returned none }
  claim if fails :none_exists {
    every set: List<ServerId> { not would_meet(old self, need, set) }
  }

  claim if succeeds {
    every move in result {
      is_in_pool(@ledger, move.1, ends_isolated(need, @isolated.has(move.0)))
    }
  }

  claim if succeeds {
    every customer: CustomerId {
      is_about(need, customer) == any move in result { move.0 == customer }
    }
  }

  claim if succeeds {
    every move in result { is_fresh(old self, need, move.0, move.1) }
  }

  match need {
    :place(customer) => [(customer, @find(customer, [], @pool_of(customer)))]
    :release(customer) => [(customer, @find(customer, [], :ordinary))]
    :replace(customer, server) => {
      keep = @ledger.placement(customer).target.filter(member => member != server)
      [(customer, @find(customer, keep, @pool_of(customer)))]
    }
    :isolate(customers) => {
      sets = find_room(@fleet, @ledger, customers, @usable_in(:quarantine), edit @rng)
        else fail NoSet.none_exists
      List.filled_by(customers.size, at => (customers[at], sets[at]))
    }
  }
}

fn Controller.find(
  edit self,
  customer: CustomerId,
  keep: [ServerId],
  pool: Pool,
) -> List<ServerId> {
  proved require is_distinct(keep), is_within(keep, held_by(@ledger, customer))
  claim if fails :none_exists {
    every set: List<ServerId> {
      not can_move_to(old self, customer, keep, pool is :quarantine, set)
    }
  }

  claim if succeeds {
    every server in result {
      keep.has(server)
        or (@usable.has(server)
          and is_quarantine(@ledger.machines, server) == (pool is :quarantine))
    }
  }

  find_set(@fleet, @ledger, Request { customer, keep, candidates: @usable_in(pool) }, edit @rng)
}

fn Controller.usable_in(self, pool: Pool) -> List<ServerId> {
  claim every server: ServerId {
    result.has(server)
      == (@usable.has(server) and is_quarantine(@ledger.machines, server) == (pool is :quarantine))
  }

  @usable.keys().filter(server => @ledger.machines[Int(server)].pool == pool)
}

fn Controller.pool_of(self, customer: CustomerId) -> Pool {
  if @isolated.has(customer) { :quarantine } else { :ordinary }
}

// Whether a move to this set would meet a need of one customer's. It says nothing about a group.
spec fn would_meet(controller: Controller, need: Need, set: [ServerId]) -> Bool {
  match need {
    :place(customer) =>
      can_move_to(controller, customer, [], controller.isolated.has(customer), set)
    :release(customer) => can_move_to(controller, customer, [], false, set)
    :replace(customer, server) => {
      keep = target_of(controller.ledger, customer).filter(member => member != server)
      can_move_to(controller, customer, keep, controller.isolated.has(customer), set)
    }
    :isolate(_) => false
  }
}

// Whether the ledger would accept the set, which has the kept servers and usable ones from the
// pool.
spec fn can_move_to(
  controller: Controller,
  customer: CustomerId,
  keep: [ServerId],
  in_quarantine: Bool,
  set: [ServerId],
) -> Bool {
  is_acceptable(controller.ledger, customer, set) and is_within(keep, set) and every server in set {
    keep.has(server)
      or (controller.usable.has(server)
        and is_quarantine(controller.ledger.machines, server) == in_quarantine)
  }
}
