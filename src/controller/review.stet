// The review, in which the controller decides once a second which moves to begin.
part of controller

// Decides which moves to begin.
pub fn Controller.review(edit self, now: Duration) {
  // Customers who are equally consistent with the failures are isolated together or not at all,
  // apart from any whose release may be called off.
  claim every first in @customers {
    every second in @customers {
      if not (old @isolated).has(first)
          and not (old @isolated).has(second)
          and not is_released_to_defunct(@defunct, old @ledger, first)
          and not is_released_to_defunct(@defunct, old @ledger, second)
          and are_equally_suspect((old @monitor).evidence(now), old @ledger, first, second) {
        @isolated.has(first) == @isolated.has(second)
      }
    }
  }

  // If one customer holds every failing server, nobody else is isolated, on the same terms.
  claim every culprit, placement in old @ledger.placements {
    if every server in (old @monitor).evidence(now).failing { placement.held.has(server) } {
      every customer, _ in @isolated {
        (old @isolated).has(customer)
          or Int(customer) == culprit
          or is_released_to_defunct(@defunct, old @ledger, customer)
      }
    }
  }

  // The servers that may get new customers are the healthy ones that aren't retired.
  claim every server: ServerId {
    @usable.has(server)
      == (@in_service.has(server) and (old @monitor).evidence(now).healthy.has(server))
  }

  // A written-off server gets no new customers, though one who never left may go back to it.
  claim every server in @written_off {
    every customer: CustomerId {
      if target_of(@ledger, customer).has(server) {
        target_of(old @ledger, customer).has(server)
          or confirmed_by(old @ledger, customer).has(server)
      }
    }
  }

  // Both clocks are looked at in every review, and an isolation that's due is attempted.
  claim Controller.restart_probations called and Controller.isolation_due called
  claim after Controller.isolation_due returned some(due) {
    Controller.move_or_refuse(need: due) called
  }

  // No newcomer is passed over in silence.
  claim every customer in @customers { is_answered(self, customer) }

  // The roll is called in every review, and what it decides stands.
  claim Controller.call_roll called
  claim every server in @in_service {
    if Int(server) < @fleet.servers.size {
      @presumed_dead.has(server) == is_due_dead(old self, now, @all_silent_at, server)
    }
  }

  // No server is presumed dead within 30 s of being heard, and none that is gets new customers.
  claim every server: ServerId, _ in @fleet.servers {
    if @in_service.has(server) and @presumed_dead.has(server) {
      @monitor.is_unheard_for(30s, now, server) and not @usable.has(server)
    }
  }

  // Nobody is left on such a server in silence.
  claim every customer in @customers { is_moving_or_refused(self, now, customer, @presumed_dead) }

  // The servers that it takes for defunct are just those that are.
  claim every server: ServerId, _ in @fleet.servers {
    @defunct.has(server) == is_due_defunct(self, now, server)
  }

  // No move to such a server is left hanging.
  claim every customer in @customers {
    has_moved(old @ledger, @ledger, customer) or is_not_hanging(self, customer)
  }

  @call_roll(now)
  @defunct = @find_defunct(now)
  evidence = @monitor.evidence(now)
  @report_suspects(evidence)
  @restart_probations(now, evidence)

  usable = @in_service.intersection(evidence.healthy)
  if not @usable.has_all(usable) { @refusals.note_opening() }
  @usable = usable

  @refusals.begin_review()
  isolation = @isolation_due(now, evidence)
  @share_out_room(now, isolation)
}

// Room goes to the first move that asks for it, so moves are tried in order of urgency:
//
// 1. The isolation that's due, if there is one.
// 2. Getting each customer off its defunct servers.
// 3. The routine moves of those who didn't begin one in step 2.
fn Controller.share_out_room(edit self, now: Duration, isolation: Need?) {
  proved require isolation is none or isolation is some(:isolate(_))
  proved require every server in @usable { not @defunct.has(server) }
  claim if isolation is some(due) { Controller.move_or_refuse(need: due) called }
  claim only_begins_moves(old self, self)

  // Of those who weren't isolated, and can't go back to quarantine, only that group is now, and
  // it's all of them or none.
  claim every first: CustomerId {
    if is_out_of_quarantine_to_stay(old self, first) and @isolated.has(first) {
      isolation is some(due) and is_about(due, first) and every second: CustomerId {
        if is_about(due, second) and is_out_of_quarantine_to_stay(old self, second) {
          @isolated.has(second)
        }
      }
    }
  }

  claim every customer in @customers { is_answered(self, customer) }
  claim every customer in @customers { is_moving_or_refused(self, now, customer, @presumed_dead) }
  claim every customer in @customers {
    has_moved(old @ledger, @ledger, customer) or is_not_hanging(self, customer)
  }

  if isolation is some(need) { _ = @move_or_refuse(now, need) }

  // A set that has only just been picked has no defunct server, so that isolation isn't called off.
  prove every customer: CustomerId {
    if has_moved(old @ledger, @ledger, customer) {
      @isolated.get(customer) == now and not is_moving_to_defunct(@defunct, @ledger, customer)
    } else {
      is_left_alone(old @ledger, @ledger, customer)
        and @isolated.has(customer) == (old @isolated).has(customer)
    }
  }

  spec picked = @isolated
  moved = @evacuate_defunct(now)
  spec evacuated = self
  @make_routine_moves(now, moved)
  proof stays_not_hanging(evacuated, self)
  prove every customer in moved { is_moving(@ledger, customer) }
  prove every customer: CustomerId {
    if is_out_of_quarantine_to_stay(old self, customer) {
      @isolated.has(customer) == picked.has(customer)
    }
  }
}

// Places newcomers, releases those who are cleared, and replaces servers that aren't defunct.
fn Controller.make_routine_moves(edit self, now: Duration, moved: Set<CustomerId>) {
  proved require every customer in @customers {
    is_moving_or_refused(self, now, customer, @defunct)
  }

  claim only_begins_moves(old self, self)
  claim every customer: CustomerId { keeps_isolation(old @isolated, @isolated, now, customer) }
  claim every customer in @customers {
    moved.has(customer)
      or (is_answered(self, customer) and is_moving_or_refused(self, now, customer, @presumed_dead))
  }

  for at, customer in copy @customers {
    invariant only_begins_moves(old self, self)
    invariant every other in @customers { is_moving_or_refused(self, now, other, @defunct) }
    invariant every done in @customers[..at] { moved.has(done) or is_answered(self, done) }
    invariant every done in @customers[..at] {
      moved.has(done) or is_moving_or_refused(self, now, done, @presumed_dead)
    }

    if moved.has(customer) { continue }
    spec before = self
    _ = @try_in_turn(now, @routine_needs(now, customer))
    proof stays_moving_or_refused(before, self, now, @defunct)
    proof stays_moving_or_refused(before, self, now, @presumed_dead)
    prove is_answered(self, customer)
    prove is_moving_or_refused(self, now, customer, @presumed_dead)
  }
}

// The routine moves that this customer is ready for, most pressing first.
fn Controller.routine_needs(self, now: Duration, customer: CustomerId) -> List<Need> {
  claim every need in result { need is not :isolate(_) and is_about(need, customer) }
  claim has_set(@ledger, customer) or result == [:place(customer)]

  // A release is asked for exactly when probation has run for 20 s.
  claim if has_set(@ledger, customer) {
    result.has(:release(customer))
      == (@isolated.get(customer) is some(since) and now - since >= 20s)
  }

  claim is_busy(@ledger, @monitor, now, customer) or every server in target_of(@ledger, customer) {
    if @presumed_dead.has(server) and not @defunct.has(server) {
      result.has(:replace(customer, server))
    }
  }

  placement = @ledger.placement(customer)
  if placement.target.is_empty() { return [:place(customer)] }

  // Members are replaced one at a time, which adds the least overlap during the move.
  var to_replace = if @has_finished_move(now, placement) {
    placement.target.filter(server => @is_gone(server))
  } else {
    placement.awaited.filter(
      server => not @in_service.has(server) or @monitor.is_silent(now, server)
    )
  }

  to_replace.retain(server => not @defunct.has(server))
  var needs: List<Need> = to_replace.map(server => :replace(customer, server))
  if @isolated.get(customer) is some(since) and now - since >= probation {
    needs.insert(0, :release(customer))
  }

  needs
}

// A silent server may never confirm that it has stopped, so the next move doesn't wait for it.
fn Controller.has_finished_move(self, now: Duration, placement: Placement) -> Bool {
  placement.stage is :steady and placement.held.all(server => {
    not placement.is_draining(server) or @monitor.is_silent(now, server)
  })
}

spec fn is_answered(controller: Controller, customer: CustomerId) -> Bool {
  has_set(controller.ledger, customer) or controller.refusals.has(:place(customer))
}

// The customer is in the middle of a move, or a refusal is on record for each of these servers
// that's in its newest set.
spec fn is_moving_or_refused(
  controller: Controller,
  now: Duration,
  customer: CustomerId,
  servers: Set<ServerId>,
) -> Bool {
  is_busy(controller.ledger, controller.monitor, now, customer)
    or every server in target_of(controller.ledger, customer) {
      if servers.has(server) { controller.refusals.has(:replace(customer, server)) }
    }
}

// It's still moving, or is waiting to leave an old server that isn't silent.
spec fn is_busy(ledger: Ledger, monitor: Monitor, now: Duration, customer: CustomerId) -> Bool {
  placement = ledger.placements.get(Int(customer)) else return false
  placement.stage is not :steady or any server in placement.held {
    not placement.target.has(server) and not monitor.is_unheard_for(5s, now, server)
  }
}

// It isn't isolated, and calling off its move wouldn't put it back in quarantine.
spec fn is_out_of_quarantine_to_stay(controller: Controller, customer: CustomerId) -> Bool {
  not controller.isolated.has(customer)
    and not is_released_to_defunct(controller.defunct, controller.ledger, customer)
}

// The customer hasn't been isolated, and hasn't been released if its probation has only just begun.
spec fn keeps_isolation(
  before: Map<CustomerId, Duration>,
  after: Map<CustomerId, Duration>,
  now: Duration,
  customer: CustomerId,
) -> Bool {
  after.get(customer) == before.get(customer)
    or (not after.has(customer) and before.get(customer) != now)
}
