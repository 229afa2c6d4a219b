// Gets customers off defunct servers, and calls off the moves that those are holding up.
part of controller

// Returns those who have begun a move.
fn Controller.evacuate_defunct(edit self, now: Duration) -> Set<CustomerId> {
  proved require every server in @usable { not @defunct.has(server) }
  claim only_begins_moves(old self, self)
  claim every customer: CustomerId {
    result.has(customer) == has_moved(old @ledger, @ledger, customer)
  }

  claim every customer: CustomerId {
    @isolated.get(customer) == (old @isolated).get(customer)
      or may_have_gone_back(old self, self, customer)
  }

  claim every customer in @customers { result.has(customer) or is_not_hanging(self, customer) }
  claim every customer in @customers { is_moving_or_refused(self, now, customer, @defunct) }

  // This is only for speed. Going through the customers for nothing would cost a long, quiet run
  // about a tenth of its time.
  if @defunct.is_empty() { return Set() }

  var moved = Set<CustomerId>()
  for at, customer in copy @customers {
    invariant only_begins_moves(old self, self)
    invariant every other: CustomerId { moved.has(other) == has_moved(old @ledger, @ledger, other) }
    invariant every done in @customers[..at] { moved.has(done) or is_not_hanging(self, done) }
    invariant every done in @customers[..at] { is_moving_or_refused(self, now, done, @defunct) }

    spec before = self
    if @replace_or_call_off(now, customer) { moved.add(customer) }
    proof stays_moving_or_refused(before, self, now, @defunct)
    proof stays_not_hanging(before, self)
  }

  moved
}

// Replaces one of the customer's defunct servers, or else calls off the move that they're holding
// up. Returns whether the customer has begun a move.
fn Controller.replace_or_call_off(edit self, now: Duration, customer: CustomerId) -> Bool {
  claim only_begins_moves(old self, self)
  claim every other: CustomerId {
    has_moved(old @ledger, @ledger, other) == (result and other == customer)
  }

  claim every other: CustomerId {
    @isolated.get(other) == (old @isolated).get(other) or may_have_gone_back(old self, self, other)
  }

  claim result or is_not_hanging(self, customer)
  claim is_moving_or_refused(self, now, customer, @defunct)

  servers = @defunct_to_replace(now, @ledger.placement(customer))
  if servers.is_empty() { return false }
  needs: List<Need> = servers.map(server => :replace(customer, server))
  prove every server in servers { needs.has(:replace(customer, server)) }
  if @try_in_turn(now, needs) { return true }

  if @is_confirmed(customer) { return false }
  if @ledger.placement(customer).confirmed.is_empty() {
    @refuse_if_held_up(customer)
    return false
  }

  prove @defunct.has(servers[0]) and is_moving_to_defunct(@defunct, @ledger, customer)
  @call_off(now, customer)
  true
}

// The defunct members that this customer is ready to have replaced. During a move those are the new
// ones, even if they've accepted it, or its client would be sent to them.
fn Controller.defunct_to_replace(self, now: Duration, placement: Placement) -> List<ServerId> {
  claim every server: ServerId {
    result.has(server)
      == (placement.target.has(server)
        and @defunct.has(server)
        and (@has_finished_move(now, placement) or not placement.confirmed.has(server)))
  }

  defunct = placement.target.filter(server => @defunct.has(server))
  if defunct.is_empty() or @has_finished_move(now, placement) { return defunct }
  defunct.filter(server => not placement.confirmed.has(server))
}

// A first set has nothing to go back to. But its client may have followed an earlier one without
// being heard to confirm it, and can't leave that while this one waits for a defunct server.
fn Controller.refuse_if_held_up(edit self, customer: CustomerId) {
  claim every need, _ in old @refusals.latest { @refusals.has(need) }
  spec own = (old @ledger).placement(customer)
  claim if any server in own.awaited { @defunct.has(server) } {
    every server in own.in_use {
      if @in_service.has(server) and @defunct.has(server) and not own.target.has(server) {
        @refusals.has(:replace(customer, server))
      }
    }
  }

  placement = @ledger.placement(customer)
  if not placement.awaited.any(server => @defunct.has(server)) { return }
  dead = placement.in_use.filter(server => {
    @in_service.has(server) and @defunct.has(server) and not placement.target.has(server)
  })

  for at, server in dead {
    invariant every named in dead[..at] { @refusals.has(:replace(customer, named)) }

    need = Need.replace(customer, server)
    @refuse(need, :held_up)
  }
}

// Going back undoes an isolation or a release, for this customer alone.
fn Controller.call_off(edit self, now: Duration, customer: CustomerId) {
  proved require not confirmed_by(@ledger, customer).is_empty()
  claim only_begins_moves(old self, self)
  claim target_of(@ledger, customer) == confirmed_by(old @ledger, customer)
  claim @isolated.get(customer)
    == if is_in_pool(@ledger, target_of(@ledger, customer), true) { now } else { none }
  claim every other: CustomerId {
    has_moved(old @ledger, @ledger, other) == (other == customer)
      and (other == customer or @isolated.get(other) == (old @isolated).get(other))
  }

  @ledger.call_off(customer)
  set = @ledger.placement(customer).target
  if set.any(server => @ledger.is_in_quarantine(server)) {
    @isolated[customer] = now
  } else {
    @isolated.swap_remove(customer)
  }

  @notices.push(:called_off(customer, set))
  @leave_written_off(now, customer)
}

// Its newest set has a defunct server that its last confirmed one doesn't.
spec fn is_moving_to_defunct(defunct: Set<ServerId>, ledger: Ledger, customer: CustomerId) -> Bool {
  any server in target_of(ledger, customer) {
    defunct.has(server) and not confirmed_by(ledger, customer).has(server)
  }
}

// Its move may be called off, which would isolate it again.
spec fn is_released_to_defunct(
  defunct: Set<ServerId>,
  ledger: Ledger,
  customer: CustomerId,
) -> Bool {
  is_moving_to_defunct(defunct, ledger, customer)
    and any server in confirmed_by(ledger, customer) { is_quarantine(ledger.machines, server) }
}

// It was moving to a defunct server, and it's only isolated if it had a set in quarantine to go
// back to.
spec fn may_have_gone_back(before: Controller, after: Controller, customer: CustomerId) -> Bool {
  is_moving_to_defunct(before.defunct, before.ledger, customer)
    and (not after.isolated.has(customer)
      or is_released_to_defunct(before.defunct, before.ledger, customer))
}

// If it's still moving to a defunct server, that's in a first set, and a refusal names the server.
// If it's waiting for one, a refusal also names each presumed-dead server that its client may be
// on.
spec fn is_not_hanging(controller: Controller, customer: CustomerId) -> Bool {
  placement = controller.ledger.placements.get(Int(customer)) else return true
  (every server in placement.target {
    if controller.defunct.has(server) and not placement.confirmed.has(server) {
      placement.confirmed.is_empty() and controller.refusals.has(:replace(customer, server))
    }
  })
    and if any server in placement.awaited { controller.defunct.has(server) } {
      every server in placement.in_use {
        if controller.defunct.has(server) and controller.in_service.has(server) {
          controller.refusals.has(:replace(customer, server))
        }
      }
    }
}
