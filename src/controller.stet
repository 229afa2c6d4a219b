// The rules that the controller follows. It learns about the other nodes only from their messages,
// apart from what the operator sees at a written-off server.
part controller/isolation
part controller/moves
part controller/planning
part controller/roll_call
part controller/write_offs

import random { Rng }
import ./fleet { CustomerId, Fleet, Pool, ServerId }
import ./ledger {
  Ledger, confirmed_by, held_by, holds_no_less, is_acceptable, is_quarantine, target_of, version_of,
}
import ./messages { Message, Version }
import ./monitor { Monitor }
import ./need { Need, is_about }
import ./placement { Placement, is_distinct, is_within }
import ./quarantine { find_room }
import ./refusals { Reason, Refusal, Refusals }
import ./search { NoSet, Request, find_set }
import ./start { Start }
import ./suspicion { Evidence, Tier, are_equally_suspect, prime_suspects, rank }

// What the controller tells its operators.
pub type Notice =
  | moving(Need, CustomerId, List<ServerId>)
  | called_off(CustomerId, List<ServerId>)
  | refused(Need, Reason)
  | switched(CustomerId)
  | drained(CustomerId, ServerId)
  | suspects(List<Tier>)
  | presumed_dead(ServerId)
  | back(ServerId)

pub type Controller {
  pub readonly fleet: Fleet,
  pub readonly ledger: Ledger,
  pub readonly monitor: Monitor,
  rng: Rng,
  pub readonly customers: List<CustomerId> = [],  // Those who have joined, earliest first.
  pub readonly in_service: Set<ServerId> = Set(),
  usable: Set<ServerId> = Set(),  // Those in service that were healthy at the latest review.

  pub readonly written_off: Set<ServerId> = Set(),

  // Each written-off server that a customer's traffic has down, and that customer.
  crashed_by: Map<ServerId, CustomerId> = Map(),

  // A server's entry stops mattering once it's retired.
  pub readonly presumed_dead: Set<ServerId> = Set(),

  // As of the latest review, those that are presumed dead, written off, or both retired and silent.
  defunct: Set<ServerId> = Set(),

  // The latest review in which every server in service was silent, or else the start of the run.
  all_silent_at: Duration = 0s,

  pub readonly refusals: Refusals = Refusals(),
  pub readonly suspects: List<Tier> = [],

  // The customers who are next to be isolated, and since when each has been among them.
  accused: Map<CustomerId, Duration> = Map(),

  // Each isolated customer, and when its probation last began.
  pub readonly isolated: Map<CustomerId, Duration> = Map(),
  notices: List<Notice> = [],
}
  // The isolated customers are the ones whose sets are in quarantine, where the ledger lets nobody
  // share.
  claim every customer: CustomerId {
    is_in_pool(@ledger, target_of(@ledger, customer), @isolated.has(customer))
  }

  // So that holds again when a move is called off.
  claim every customer: CustomerId {
    is_in_pool(@ledger, confirmed_by(@ledger, customer), true)
      or is_in_pool(@ledger, confirmed_by(@ledger, customer), false)
  }

  // A written-off server stays retired.
  claim every server in @written_off { not @in_service.has(server) }

  // Remembered refusals rely on this. Until there's an opening, nobody lets go of a server and no
  // other server becomes usable, so no set can become acceptable (see `more_held_is_never_easier`).
  claim every method {
    @refusals.openings > old @refusals.openings
      or (@refusals.openings == old @refusals.openings
        and holds_no_less(old @ledger, @ledger)
        and every server in @usable { (old @usable).has(server) })
  }

pub fn Controller.new(take fleet: Fleet, start: Start, take rng: Rng) -> Controller {
  // The start is taken as it is. Anyone in quarantine is on probation from 0 s, and the servers
  // that are presumed dead are the start's, which have already been silent for 30 s.
  claim identical(result.ledger, start.ledger)
  claim every customer, since in result.isolated { has_set(start.ledger, customer) and since == 0s }
  claim every server: ServerId { result.presumed_dead.has(server) == start.dead.has(server) }
  claim every server in start.dead { result.monitor.is_unheard_for(30s, 0s, server) }

  ledger = start.ledger
  var isolated = Map<CustomerId, Duration>()
  for index, placement in ledger.placements {
    if placement.target.any(server => ledger.is_in_quarantine(server)) {
      isolated[CustomerId(index)] = 0s
    }
  }

  var monitor = Monitor(fleet)
  for server in start.dead { monitor.start_unheard(server, presumed_dead_after) }
  Controller { fleet, ledger, monitor, rng, isolated, presumed_dead: Set.of(start.dead) }
}

pub fn Controller.join(edit self, customer: CustomerId) { @customers.push(customer) }

pub fn Controller.add(edit self, server: ServerId) {
  require not @written_off.has(server)

  @in_service.add(server)
}

// A retired server gets no new customers, and serves the ones it has until they've moved.
pub fn Controller.retire(edit self, server: ServerId) { @in_service.swap_remove(server) }

fn Controller.confirm_order(
  edit self,
  now: Duration,
  customer: CustomerId,
  server: ServerId,
  version: Version,
) {
  // A customer who was waiting for this very drop leaves that server, and no other.
  spec before = (old @ledger).placement(customer)
  claim if before.is_draining(server) and before.version == version {
    keeps_moves(old @ledger, @ledger, customer) and every other: ServerId {
      held_by(@ledger, customer).has(other) == (before.held.has(other) and other != server)
        and @monitor.left_at(other)
          == if other == server { now } else { (old @monitor).left_at(other) }
    }
  }

  was_draining = @ledger.placement(customer).is_draining(server)
  @ledger.confirm_order(customer, server, version)
  if was_draining and not @ledger.placement(customer).held.has(server) {
    @refusals.note_opening()
    @monitor.note_departure(now, server)
    @notices.push(:drained(customer, server))
  }
}

pub fn Controller.take_notices(edit self) -> List<Notice> { replace(edit @notices, []) }

pub fn Controller.receive(edit self, now: Duration, message: Message) {
  // Whenever a customer stops holding a server, the monitor is told when.
  claim every index, before in old @ledger.placements {
    every server in before.held {
      @ledger.placements[index].held.has(server) or @monitor.left_at(server) == now
    }
  }

  // A customer who switches doesn't go on to wait for a written-off server, unless it has to stay.
  claim if message is :route_confirmed(customer, _)
      and is_moving(old @ledger, customer)
      and not is_moving(@ledger, customer) {
    every server: ServerId { not is_due_to_leave(self, customer, server) }
  }

  // A server counts as heard from the moment that a heartbeat arrives.
  claim if message is :heartbeat(server, _) { @monitor.heard_at(server) == now }

  match message {
    :order_confirmed(server, customer, version) => @confirm_order(now, customer, server, version)
    :route_confirmed(customer, version) => {
      was_switching = @ledger.placement(customer).stage is :switching
      @ledger.confirm_route(customer, version)
      if was_switching and @ledger.placement(customer).stage is :steady {
        @notices.push(:switched(customer))
        @leave_written_off(now, customer)
      }
    }
    :heartbeat(server, heartbeat) => @monitor.hear(now, server, heartbeat)
    :order(_, _) | :route(_, _) | :destructive_request(_, _) =>
      panic("this message isn't for the controller")
  }
}

// Every order and route that hasn't been confirmed. They're sent again and again until they are.
pub fn Controller.unconfirmed(self) -> List<Message> {
  // A written-off server is never asked to accept or drop anyone.
  claim every message in result {
    if message is :order(server, _) { not @written_off.has(server) }
  }

  var messages = List<Message>()
  for customer in @customers {
    placement = @ledger.placement(customer)
    if placement.pending_route() is some(route) { messages.push(:route(customer, route)) }
    for server in placement.held {
      order = placement.order_for(customer, server) else continue
      if not @written_off.has(server) { messages.push(:order(server, order)) }
    }
  }

  messages
}

// Whether the customer's client has confirmed the newest set that it was given, if any.
pub fn Controller.is_confirmed(self, customer: CustomerId) -> Bool {
  @ledger.placement(customer).stage is :steady
}

// Those who are in the middle of a move, or are waiting for one that hasn't been refused, in order
// of joining.
pub fn Controller.still_moving(self) -> List<CustomerId> {
  var refused = Set<CustomerId>()
  for need, _ in @refusals.latest {
    match need {
      :place(customer) | :replace(customer, _) | :release(customer) => refused.add(customer)
      :isolate(customers) => refused.extend(customers)
    }
  }

  @customers.filter(customer => {
    not @is_confirmed(customer) or (@has_to_move(customer) and not refused.has(customer))
  })
}

fn Controller.has_to_move(self, customer: CustomerId) -> Bool {
  set = @ledger.placement(customer).target
  set.is_empty() or set.any(server => @is_gone(server))
}

fn Controller.is_gone(self, server: ServerId) -> Bool {
  not @in_service.has(server) or @presumed_dead.has(server)
}

// Decides which moves to begin.
pub fn Controller.review(edit self, now: Duration) {
  // Customers who are equally consistent with the failures are isolated together or not at all,
  // apart from any whose release may be called off.
  claim every first in @customers {
    every second in @customers {
      if not (old @isolated).has(first)
          and not (old @isolated).has(second)
          and not is_release_in_doubt(@defunct, old @ledger, first)
          and not is_release_in_doubt(@defunct, old @ledger, second)
          and are_equally_suspect((old @monitor).evidence(now), old @ledger, first, second) {
        @isolated.has(first) == @isolated.has(second)
      }
    }
  }

  // If one customer holds every failing server, nobody else is isolated, on the same terms.
  claim every culprit, placement in old @ledger.placements {
    if every server in (old @monitor).evidence(now).failing { placement.held.has(server) } {
      every customer, _ in @isolated {
        (old @isolated).has(customer)
          or Int(customer) == culprit
          or is_release_in_doubt(@defunct, old @ledger, customer)
      }
    }
  }

  // The servers that may get new customers are the healthy ones that aren't retired.
  claim every server: ServerId {
    @usable.has(server)
      == (@in_service.has(server) and (old @monitor).evidence(now).healthy.has(server))
  }

  // A written-off server gets no new customers, though one who never left may go back to it.
  claim every server in @written_off {
    every customer: CustomerId {
      if target_of(@ledger, customer).has(server) {
        target_of(old @ledger, customer).has(server)
          or confirmed_by(old @ledger, customer).has(server)
      }
    }
  }

  // Both clocks are looked at in every review, and an isolation that's due is attempted.
  claim Controller.restart_probations called and Controller.isolation_due called
  claim after Controller.isolation_due returned some(due) { Controller.attempt(need: due) called }

  // No newcomer is passed over in silence.
  claim every customer in @customers { is_answered(self, customer) }

  // The roll is called in every review, and what it decides stands.
  claim Controller.call_roll called
  claim every server in @in_service {
    if Int(server) < @fleet.servers.size {
      @presumed_dead.has(server) == is_due_dead(old self, now, @all_silent_at, server)
    }
  }

  // No server is presumed dead within 30 s of being heard, and none that is gets new customers.
  claim every server: ServerId, _ in @fleet.servers {
    if @in_service.has(server) and @presumed_dead.has(server) {
      @monitor.is_unheard_for(30s, now, server) and not @usable.has(server)
    }
  }

  // Nobody is left on such a server in silence.
  claim every customer in @customers { is_seen_to(self, now, customer) }

  // The servers that it takes for defunct are just those that are.
  claim every server: ServerId, _ in @fleet.servers {
    @defunct.has(server) == is_due_defunct(self, now, server)
  }

  // No move to such a server is left hanging.
  claim every customer in @customers {
    has_moved(old @ledger, @ledger, customer) or is_not_hanging(self, customer)
  }

  @call_roll(now)
  @defunct = @find_defunct(now)
  evidence = @monitor.evidence(now)
  @report_suspects(evidence)
  @restart_probations(now, evidence)

  usable = @in_service.intersection(evidence.healthy)
  if not @usable.has_all(usable) { @refusals.note_opening() }
  @usable = usable
  prove every server in @usable { not @defunct.has(server) }

  @refusals.begin_review()
  isolation = @isolation_due(now, evidence)
  @begin_moves(now, isolation)
}

// An isolation comes before any other move.
fn Controller.begin_moves(edit self, now: Duration, isolation: Need?) {
  proved require isolation is none or isolation is some(:isolate(_))
  proved require every server in @usable { not @defunct.has(server) }
  claim if isolation is some(due) { Controller.attempt(need: due) called }
  claim only_begins_moves(old self, self)

  // Of those who weren't isolated, and can't go back to quarantine, only that group is now, and
  // it's all of them or none.
  claim every first: CustomerId {
    if is_free(old self, first) and @isolated.has(first) {
      isolation is some(due) and is_about(due, first) and every second: CustomerId {
        if is_about(due, second) and is_free(old self, second) { @isolated.has(second) }
      }
    }
  }

  claim every customer in @customers { is_answered(self, customer) }
  claim every customer in @customers { is_seen_to(self, now, customer) }
  claim every customer in @customers {
    has_moved(old @ledger, @ledger, customer) or is_not_hanging(self, customer)
  }

  if isolation is some(need) { _ = @attempt(now, need) }

  // A set that has only just been picked has no defunct server, so that isolation isn't called off.
  prove every customer: CustomerId {
    if has_moved(old @ledger, @ledger, customer) {
      @isolated.get(customer) == now and not is_in_doubt(@defunct, @ledger, customer)
    } else {
      is_left_alone(old @ledger, @ledger, customer)
        and @isolated.has(customer) == (old @isolated).has(customer)
    }
  }

  spec picked = @isolated
  @meet_needs(now)
  prove every customer: CustomerId {
    if is_free(old self, customer) { @isolated.has(customer) == picked.has(customer) }
  }
}

fn Controller.meet_needs(edit self, now: Duration) {
  proved require every server in @usable { not @defunct.has(server) }
  claim only_begins_moves(old self, self)
  claim every customer: CustomerId {
    keeps_isolation(old @isolated, @isolated, now, customer)
      or may_have_gone_back(old self, self, customer)
  }

  claim every customer in @customers { is_answered(self, customer) }
  claim every customer in @customers { is_seen_to(self, now, customer) }
  claim every customer in @customers {
    has_moved(old @ledger, @ledger, customer) or is_not_hanging(self, customer)
  }

  // Defunct servers get the first pick of the room. Each customer begins one move at most.
  moved = if @defunct.is_empty() { Set<CustomerId>() } else { @replace_all_defunct(now) }
  @meet_other_needs(now, moved)
}

// Returns those who have begun a move.
fn Controller.replace_all_defunct(edit self, now: Duration) -> Set<CustomerId> {
  proved require every server in @usable { not @defunct.has(server) }
  claim only_begins_moves(old self, self)
  claim every customer: CustomerId {
    result.has(customer) == has_moved(old @ledger, @ledger, customer)
  }

  claim every customer: CustomerId {
    @isolated.get(customer) == (old @isolated).get(customer)
      or may_have_gone_back(old self, self, customer)
  }

  claim every customer in @customers { result.has(customer) or is_not_hanging(self, customer) }
  claim every customer in @customers { names_defunct(self, now, customer) }

  var moved = Set<CustomerId>()
  for at, customer in copy @customers {
    invariant only_begins_moves(old self, self)
    invariant every other: CustomerId { moved.has(other) == has_moved(old @ledger, @ledger, other) }
    invariant every done in @customers[..at] { moved.has(done) or is_not_hanging(self, done) }
    invariant every done in @customers[..at] { names_defunct(self, now, done) }

    if @replace_defunct(now, customer) { moved.add(customer) }
  }

  moved
}

fn Controller.meet_other_needs(edit self, now: Duration, moved: Set<CustomerId>) {
  claim only_begins_moves(old self, self)
  claim every customer: CustomerId { keeps_isolation(old @isolated, @isolated, now, customer) }
  claim every customer in @customers {
    moved.has(customer) or (is_answered(self, customer) and names_other_dead(self, now, customer))
  }

  for at, customer in copy @customers {
    invariant every done in @customers[..at] {
      moved.has(done) or (is_answered(self, done) and names_other_dead(self, now, done))
    }

    if not moved.has(customer) { _ = @meet_first(now, @other_needs(now, customer)) }
  }
}

// Replaces one of the customer's defunct servers, or else calls off the move that they're holding
// up. Returns whether the customer has begun a move.
fn Controller.replace_defunct(edit self, now: Duration, customer: CustomerId) -> Bool {
  claim only_begins_moves(old self, self)
  claim every other: CustomerId {
    has_moved(old @ledger, @ledger, other) == (result and other == customer)
  }

  claim every other: CustomerId {
    @isolated.get(other) == (old @isolated).get(other) or may_have_gone_back(old self, self, other)
  }

  claim result or is_not_hanging(self, customer)
  claim names_defunct(self, now, customer)
  claim every other: CustomerId {
    if names_defunct(old self, now, other) { names_defunct(self, now, other) }
  }

  claim every other: CustomerId {
    if is_not_hanging(old self, other) and not has_moved(old @ledger, @ledger, other) {
      is_not_hanging(self, other)
    }
  }

  servers = @defunct_to_replace(now, @ledger.placement(customer))
  if servers.is_empty() { return false }
  needs: List<Need> = servers.map(server => :replace(customer, server))
  prove every server in servers { needs.has(:replace(customer, server)) }
  if @meet_first(now, needs) { return true }

  if @is_confirmed(customer) { return false }
  if @ledger.placement(customer).confirmed.is_empty() {
    @refuse_if_held_up(customer)
    return false
  }

  prove @defunct.has(servers[0]) and is_in_doubt(@defunct, @ledger, customer)
  @call_off(now, customer)
  true
}

// A first set has nothing to go back to. But its client may have followed an earlier one without
// being heard to confirm it, and can't leave that while this one waits for a defunct server.
fn Controller.refuse_if_held_up(edit self, customer: CustomerId) {
  claim every need, _ in old @refusals.latest { @refusals.has(need) }
  spec own = (old @ledger).placement(customer)
  claim if any server in own.awaited { @defunct.has(server) } {
    every server in own.in_use {
      if @in_service.has(server) and @defunct.has(server) and not own.target.has(server) {
        @refusals.has(:replace(customer, server))
      }
    }
  }

  placement = @ledger.placement(customer)
  if not placement.awaited.any(server => @defunct.has(server)) { return }
  dead = placement.in_use.filter(server => {
    @in_service.has(server) and @defunct.has(server) and not placement.target.has(server)
  })

  for at, server in dead {
    invariant every named in dead[..at] { @refusals.has(:replace(customer, named)) }

    need = Need.replace(customer, server)
    @refuse(need, :held_up)
  }
}

// Going back undoes an isolation or a release, for this customer alone.
fn Controller.call_off(edit self, now: Duration, customer: CustomerId) {
  proved require not confirmed_by(@ledger, customer).is_empty()
  claim only_begins_moves(old self, self)
  claim target_of(@ledger, customer) == confirmed_by(old @ledger, customer)
  claim @isolated.get(customer)
    == if is_in_pool(@ledger, target_of(@ledger, customer), true) { now } else { none }
  claim every other: CustomerId {
    has_moved(old @ledger, @ledger, other) == (other == customer)
      and (other == customer or @isolated.get(other) == (old @isolated).get(other))
  }

  @ledger.call_off(customer)
  set = @ledger.placement(customer).target
  if set.any(server => @ledger.is_in_quarantine(server)) {
    @isolated[customer] = now
  } else {
    @isolated.swap_remove(customer)
  }

  @notices.push(:called_off(customer, set))
  @leave_written_off(now, customer)
}

// The defunct members that this customer is ready to have replaced. During a move those are the new
// ones, even if they've accepted it, or its client would be sent to them.
fn Controller.defunct_to_replace(self, now: Duration, placement: Placement) -> List<ServerId> {
  claim every server: ServerId {
    result.has(server)
      == (placement.target.has(server)
        and @defunct.has(server)
        and (@has_finished_move(now, placement) or not placement.confirmed.has(server)))
  }

  defunct = placement.target.filter(server => @defunct.has(server))
  if defunct.is_empty() or @has_finished_move(now, placement) { return defunct }
  defunct.filter(server => not placement.confirmed.has(server))
}

// The other moves that this customer is ready for, most pressing first.
fn Controller.other_needs(self, now: Duration, customer: CustomerId) -> List<Need> {
  claim every need in result { need is not :isolate(_) and is_about(need, customer) }
  claim has_set(@ledger, customer) or result == [:place(customer)]

  // A release is asked for exactly when probation has run for 20 s.
  claim if has_set(@ledger, customer) {
    result.has(:release(customer))
      == (@isolated.get(customer) is some(since) and now - since >= 20s)
  }

  claim is_busy(@ledger, @monitor, now, customer) or every server in target_of(@ledger, customer) {
    if @presumed_dead.has(server) and not @defunct.has(server) {
      result.has(:replace(customer, server))
    }
  }

  placement = @ledger.placement(customer)
  if placement.target.is_empty() { return [:place(customer)] }

  // Members are replaced one at a time, which adds the least overlap during the move.
  var to_replace = if @has_finished_move(now, placement) {
    placement.target.filter(server => @is_gone(server))
  } else {
    placement.awaited.filter(
      server => not @in_service.has(server) or @monitor.is_silent(now, server)
    )
  }

  to_replace.retain(server => not @defunct.has(server))
  var needs: List<Need> = to_replace.map(server => :replace(customer, server))
  if @isolated.get(customer) is some(since) and now - since >= probation {
    needs.insert(0, :release(customer))
  }

  needs
}

// A silent server may never confirm that it has stopped, so the next move doesn't wait for it.
fn Controller.has_finished_move(self, now: Duration, placement: Placement) -> Bool {
  placement.stage is :steady and placement.held.all(server => {
    not placement.is_draining(server) or @monitor.is_silent(now, server)
  })
}

// The customer hasn't been isolated, and hasn't been released if its probation has only just begun.
spec fn keeps_isolation(
  before: Map<CustomerId, Duration>,
  after: Map<CustomerId, Duration>,
  now: Duration,
  customer: CustomerId,
) -> Bool {
  after.get(customer) == before.get(customer)
    or (not after.has(customer) and before.get(customer) != now)
}

// Its newest set has a defunct server that its last confirmed one doesn't.
spec fn is_in_doubt(defunct: Set<ServerId>, ledger: Ledger, customer: CustomerId) -> Bool {
  any server in target_of(ledger, customer) {
    defunct.has(server) and not confirmed_by(ledger, customer).has(server)
  }
}

spec fn is_release_in_doubt(defunct: Set<ServerId>, ledger: Ledger, customer: CustomerId) -> Bool {
  is_in_doubt(defunct, ledger, customer)
    and any server in confirmed_by(ledger, customer) { is_quarantine(ledger.machines, server) }
}

spec fn is_free(controller: Controller, customer: CustomerId) -> Bool {
  not controller.isolated.has(customer)
    and not is_release_in_doubt(controller.defunct, controller.ledger, customer)
}

// Its move was in doubt, and it's only isolated if it had a set in quarantine to go back to.
spec fn may_have_gone_back(before: Controller, after: Controller, customer: CustomerId) -> Bool {
  is_in_doubt(before.defunct, before.ledger, customer)
    and (not after.isolated.has(customer)
      or is_release_in_doubt(before.defunct, before.ledger, customer))
}

// Only a first set is still in doubt, and a refusal names each of its defunct servers. If it's
// waiting for one, a refusal also names each presumed-dead server that its client may be on.
spec fn is_not_hanging(controller: Controller, customer: CustomerId) -> Bool {
  placement = controller.ledger.placements.get(Int(customer)) else return true
  (every server in placement.target {
    if controller.defunct.has(server) and not placement.confirmed.has(server) {
      placement.confirmed.is_empty() and controller.refusals.has(:replace(customer, server))
    }
  })
    and if any server in placement.awaited { controller.defunct.has(server) } {
      every server in placement.in_use {
        if controller.defunct.has(server) and controller.in_service.has(server) {
          controller.refusals.has(:replace(customer, server))
        }
      }
    }
}

spec fn is_answered(controller: Controller, customer: CustomerId) -> Bool {
  has_set(controller.ledger, customer) or controller.refusals.has(:place(customer))
}

// The customer is in the middle of a move, or a refusal is on record for each of its dead servers.
spec fn is_seen_to(controller: Controller, now: Duration, customer: CustomerId) -> Bool {
  is_busy(controller.ledger, controller.monitor, now, customer)
    or every server in target_of(controller.ledger, customer) {
      if controller.presumed_dead.has(server) {
        controller.refusals.has(:replace(customer, server))
      }
    }
}

// The two halves of that, one for each pass of a review.
spec fn names_defunct(controller: Controller, now: Duration, customer: CustomerId) -> Bool {
  is_busy(controller.ledger, controller.monitor, now, customer)
    or every server in target_of(controller.ledger, customer) {
      if controller.defunct.has(server) { controller.refusals.has(:replace(customer, server)) }
    }
}

spec fn names_other_dead(controller: Controller, now: Duration, customer: CustomerId) -> Bool {
  is_busy(controller.ledger, controller.monitor, now, customer)
    or every server in target_of(controller.ledger, customer) {
      if controller.presumed_dead.has(server) and not controller.defunct.has(server) {
        controller.refusals.has(:replace(customer, server))
      }
    }
}

// It's still moving, or is waiting to leave an old server that isn't silent.
spec fn is_busy(ledger: Ledger, monitor: Monitor, now: Duration, customer: CustomerId) -> Bool {
  placement = ledger.placements.get(Int(customer)) else return false
  placement.stage is not :steady or any server in placement.held {
    not placement.target.has(server) and not monitor.is_unheard_for(5s, now, server)
  }
}

spec fn is_moving(ledger: Ledger, customer: CustomerId) -> Bool {
  ledger.placements.get(Int(customer)) is some(placement) and placement.stage is not :steady
}

spec fn has_set(ledger: Ledger, customer: CustomerId) -> Bool {
  not target_of(ledger, customer).is_empty()
}

spec fn is_in_pool(ledger: Ledger, set: [ServerId], in_quarantine: Bool) -> Bool {
  every server in set { is_quarantine(ledger.machines, server) == in_quarantine }
}
