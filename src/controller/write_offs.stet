// When a customer leaves a written-off server, which is never asked to confirm a drop. The
// operator's side of this is in operator.stet.
part of controller

// Retires the server, and stops waiting for it to drop anyone.
pub fn Controller.write_off(edit self, now: Duration, server: ServerId) {
  claim @written_off.has(server)

  // Everyone who was waiting for it has left, unless they have to stay.
  claim every customer: CustomerId { not is_due_to_leave(self, customer, server) }

  @retire(server)
  @written_off.add(server)

  var waiting = List<CustomerId>()
  for index, placement in @ledger.placements {
    invariant every customer: CustomerId {
      if Int(customer) < index and is_due_to_leave(self, customer, server) { waiting.has(customer) }
    }

    if placement.is_draining(server) { waiting.push(CustomerId(index)) }
  }

  // At 0 s, some of the start's customers may be yet to join, which they do in order of their ids.
  waiting.sort_by(customer => @customers.find(customer) else @customers.size)
  for at, leaver in waiting {
    invariant every customer: CustomerId {
      if is_due_to_leave(self, customer, server) {
        waiting.has(customer) and not waiting[..at].has(customer)
      }
    }

    @leave_written_off(now, leaver)
  }
}

// The operator says whose traffic has a written-off server down, if anyone's. Heartbeats can't
// tell that from a server that has just burned out.
pub fn Controller.note_inspection(
  edit self,
  now: Duration,
  server: ServerId,
  crashed_by: CustomerId?,
) {
  // Whoever had it down leaves it now, unless it still has to stay.
  claim @crashed_by.get(server) == crashed_by
  claim if (old @crashed_by).get(server) is some(customer) {
    not is_due_to_leave(self, customer, server)
  }

  earlier = @crashed_by.swap_remove(server)
  if crashed_by is some(customer) { @crashed_by[server] = customer }
  if earlier is some(customer) { @leave_written_off(now, customer) }
}

// Has the customer leave each written-off server that it would otherwise wait for.
fn Controller.leave_written_off(edit self, now: Duration, customer: CustomerId) {
  // It leaves just those that are due, and the monitor is told when.
  claim every server: ServerId {
    is_due = is_due_to_leave(old self, customer, server)
    held_by(@ledger, customer).has(server)
        == (held_by(old @ledger, customer).has(server) and not is_due)
      and @monitor.left_at(server) == if is_due { now } else { (old @monitor).left_at(server) }
  }

  claim keeps_moves(old @ledger, @ledger, customer)

  placement = @ledger.placement(customer)
  version = placement.version
  servers = placement.held.filter(server => {
    @written_off.has(server)
      and placement.is_draining(server)
      and not @has_to_stay(customer, server)
  })

  in_order = servers.sorted()
  prove every server: ServerId {
    in_order.has(server) == is_due_to_leave(self, customer, server)
  }

  prove is_distinct(in_order)
  for at, left in in_order {
    invariant keeps_moves(old @ledger, @ledger, customer)
    invariant every server: ServerId {
      is_done = in_order[..at].has(server)
      held_by(@ledger, customer).has(server)
          == (held_by(old @ledger, customer).has(server) and not is_done)
        and @monitor.left_at(server) == if is_done { now } else { (old @monitor).left_at(server) }
    }

    prove @ledger.placement(customer).is_draining(left)
    @confirm_order(now, customer, left, version)
  }
}

// A customer stays counted on a server that it has down, if anyone needs that server. Otherwise it
// could come to share another of theirs, and have both down at once.
fn Controller.has_to_stay(self, customer: CustomerId, server: ServerId) -> Bool {
  claim result
    == (@crashed_by.get(server) == customer
      and any other in @ledger.placements { is_needed_by(other, server) })

  @crashed_by.get(server) == customer
    and @ledger.placements.any(other => other.in_use.has(server) or other.target.has(server))
}

// The customer is only waiting for this written-off server's drop, and doesn't have it down while
// somebody needs it.
spec fn is_due_to_leave(controller: Controller, customer: CustomerId, server: ServerId) -> Bool {
  placement = controller.ledger.placements.get(Int(customer)) else return false
  controller.written_off.has(server)
    and placement.held.has(server)
    and not is_needed_by(placement, server)
    and (controller.crashed_by.get(server) != customer
      or every other in controller.ledger.placements { not is_needed_by(other, server) })
}

spec fn is_needed_by(placement: Placement, server: ServerId) -> Bool {
  placement.in_use.has(server) or placement.target.has(server)
}

// Everyone's move stands where it did, and only this customer's old servers may have changed.
spec fn keeps_moves(before: Ledger, after: Ledger, customer: CustomerId) -> Bool {
  after.placements.size == before.placements.size and every index, was in before.placements {
    placement = after.placements[index]
    if index == Int(customer) {
      placement.version == was.version
        and placement.stage == was.stage
        and placement.target == was.target
        and placement.confirmed == was.confirmed
        and placement.in_use == was.in_use
    } else {
      identical(placement, was)
    }
  }
}
