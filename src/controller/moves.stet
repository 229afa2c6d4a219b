// How a need is met or refused, once a review has called for it.
part of controller

// Meets the first of these needs that it can, and refuses those before it.
fn Controller.try_in_turn(edit self, now: Duration, needs: [Need]) -> Bool {
  claim only_begins_moves(old self, self)
  claim if result {
    any need in needs { has_met(old self, self, now, need) }
  } else {
    identical(@ledger, old @ledger)
      and identical(@isolated, old @isolated)
      and every need in needs { @refusals.has(need) }
  }

  for at, need in needs {
    invariant identical(@ledger, old @ledger) and identical(@isolated, old @isolated)
    invariant every refused in needs[..at] { @refusals.has(refused) }

    if @move_or_refuse(now, need) { return true }
  }

  false
}

// Begins the moves that meet this need, or records a refusal and returns false.
fn Controller.move_or_refuse(edit self, now: Duration, need: Need) -> Bool {
  // A refusal is on record, and moves nobody, not even part of a group.
  claim result
    or (@refusals.has(need)
      and identical(@ledger, old @ledger)
      and identical(@isolated, old @isolated))

  // It's announced, unless the last review refused the same need for the same reason.
  claim result
    or (old @refusals).previous.get(need)?.why == @refusals.latest[need].why
    or @notices == old @notices + [:refused(need, @refusals.latest[need].why)]

  // It only refuses if a search fails, or others have since the last change that could have made
  // room.
  claim result or find_set failed or find_room returned none or (old @refusals).remembers(need)

  // It only says that a search gave up if this need's own did, since there was last new room.
  claim if not result and @refusals.latest[need].why is :gave_up {
    find_set failed
      or (old @refusals).previous.get(need)
        == Refusal { why: :gave_up, openings: old @refusals.openings }
  }

  // If it has searched for one customer, and says that there's no acceptable set, there is none.
  claim if not result
      and not (old @refusals).remembers(need)
      and @refusals.latest[need].why is :none_exists {
    every set: List<ServerId> { not would_meet(old self, need, set) }
  }

  // Unless it refuses, each customer that the need is about begins a move, and nobody else does.
  claim if result { has_met(old self, self, now, need) }

  claim every customer: CustomerId {
    if has_set(old @ledger, customer) or (result and is_about(need, customer)) {
      has_set(@ledger, customer)
    }
  }

  // A move adds only usable servers, and a replacement drops the one that it's for.
  claim every customer: CustomerId {
    if result and is_about(need, customer) {
      is_moving(@ledger, customer)
        and is_fresh(old self, need, customer, target_of(@ledger, customer))
    } else {
      is_left_alone(old @ledger, @ledger, customer)
    }
  }

  claim every other, _ in old @refusals.latest { @refusals.has(other) }
  claim every customer: CustomerId {
    confirmed_by(@ledger, customer) == confirmed_by(old @ledger, customer)
  }

  if @refusals.repeat(need) { return false }
  if @refusals.reason_not_to_search(need) is some(why) {
    @refuse(need, why)
    return false
  }

  moves = @plan(need) catch failure {
    why = @refusals.note_no_set(need, failure)
    @refuse(need, why)
    return false
  }

  @refusals.note_set_found(need)
  for at, (mover, set) in moves {
    invariant every customer: CustomerId {
      is_done = any move in moves[..at] { move.0 == customer }
      version_of(@ledger, customer) >= version_of(old @ledger, customer)
        and confirmed_by(@ledger, customer) == confirmed_by(old @ledger, customer)
        and has_moved(old @ledger, @ledger, customer) == is_done
        and @isolated.get(customer)
          == if is_done {
            probation_after(need, now, (old @isolated).get(customer))
          } else {
            (old @isolated).get(customer)
          }
    }

    invariant every customer: CustomerId {
      if has_set(old @ledger, customer) or has_moved(old @ledger, @ledger, customer) {
        has_set(@ledger, customer)
      }
    }

    invariant every customer: CustomerId {
      if has_moved(old @ledger, @ledger, customer) {
        is_moving(@ledger, customer)
          and is_fresh(old self, need, customer, target_of(@ledger, customer))
      } else {
        is_left_alone(old @ledger, @ledger, customer)
      }
    }

    @record_move(now, need, mover, set)
  }

  true
}

// Enters the move in the ledger, and announces it. `unconfirmed` then has the orders to send.
fn Controller.record_move(
  edit self,
  now: Duration,
  need: Need,
  customer: CustomerId,
  set: [ServerId],
) {
  proved require is_in_pool(@ledger, set, ends_isolated(need, @isolated.has(customer)))
  claim every other: CustomerId {
    version_of(@ledger, other) == version_of(old @ledger, other) + Int(other == customer)
      and @isolated.get(other)
        == if other == customer {
          probation_after(need, now, (old @isolated).get(other))
        } else {
          (old @isolated).get(other)
        }
  }

  claim every other: CustomerId {
    has_set(@ledger, other) == (other == customer or has_set(old @ledger, other))
  }

  claim is_moving(@ledger, customer) and target_of(@ledger, customer) == set
  claim confirmed_by(@ledger, customer) == confirmed_by(old @ledger, customer)
  claim every other: CustomerId {
    other == customer or is_left_alone(old @ledger, @ledger, other)
  }

  claim every server: ServerId { not is_due_to_leave(self, customer, server) }

  if not @ledger.try_move(customer, set) { panic("the search only proposes acceptable sets") }
  if need is :isolate(_) { @isolated[customer] = now }
  if need is :release(_) { @isolated.swap_remove(customer) }
  @notices.push(:moving(need, customer, set))

  // The move may have given up on a new server that the client was never told to use.
  @leave_written_off(now, customer)
}

fn Controller.refuse(edit self, need: Need, why: Reason) {
  is_news = @refusals.add(need, why)
  if is_news { @notices.push(:refused(need, why)) }
}

// No refusal has been lost. Each customer is either left alone, or has begun a move that adds only
// usable servers, or ones from its last confirmed set.
spec fn only_begins_moves(before: Controller, after: Controller) -> Bool {
  (every need, _ in before.refusals.latest { after.refusals.has(need) })
    and every customer: CustomerId {
      is_left_alone(before.ledger, after.ledger, customer)
        or (has_moved(before.ledger, after.ledger, customer)
          and is_moving(after.ledger, customer)
          and has_set(after.ledger, customer)
          and confirmed_by(after.ledger, customer) == confirmed_by(before.ledger, customer)
          and every server in target_of(after.ledger, customer) {
            before.usable.has(server)
              or target_of(before.ledger, customer).has(server)
              or confirmed_by(before.ledger, customer).has(server)
          })
    }
}

// Just the customers that the need is about have begun a move, and are isolated as it calls for.
spec fn has_met(before: Controller, after: Controller, now: Duration, need: Need) -> Bool {
  every customer: CustomerId {
    has_moved(before.ledger, after.ledger, customer) == is_about(need, customer)
      and after.isolated.get(customer)
        == if is_about(need, customer) {
          probation_after(need, now, before.isolated.get(customer))
        } else {
          before.isolated.get(customer)
        }
  }
}

// When a customer's probation began, once this need of its own is met. It's none if it isn't
// isolated.
spec fn probation_after(need: Need, now: Duration, before: Duration?) -> Duration? {
  match need {
    :isolate(_) => now
    :release(_) => none
    :place(_) | :replace(_, _) => before
  }
}

spec fn ends_isolated(need: Need, was_isolated: Bool) -> Bool {
  need is :isolate(_) or (was_isolated and need is not :release(_))
}

// Each server in the set is usable, or is one of the other members that a replacement keeps.
spec fn is_fresh(before: Controller, need: Need, customer: CustomerId, set: [ServerId]) -> Bool {
  every server in set {
    before.usable.has(server)
      or (need is :replace(_, gone)
        and server != gone
        and target_of(before.ledger, customer).has(server))
  }
}

spec fn has_moved(before: Ledger, after: Ledger, customer: CustomerId) -> Bool {
  version_of(after, customer) > version_of(before, customer)
}

spec fn is_left_alone(before: Ledger, after: Ledger, customer: CustomerId) -> Bool {
  identical(after.placements.get(Int(customer)), before.placements.get(Int(customer)))
}
