// The rules that the controller follows. It learns about the other nodes only from their messages,
// apart from what the operator sees at a written-off server.
//
// This file has its records, and the messages that it sends and receives. Its decisions are in
// controller/, and review.stet there is the place to start.
part controller/defunct
part controller/isolation
part controller/moves
part controller/planning
part controller/review
part controller/roll_call
part controller/write_offs
part proofs/controller

import random { Rng }
import ./fleet { CustomerId, Fleet, Pool, ServerId }
import ./ledger {
  Ledger, confirmed_by, held_by, holds_no_less, is_acceptable, is_quarantine, target_of, version_of,
}
import ./messages { Message, Version }
import ./monitor { Monitor }
import ./need { Need, is_about }
import ./placement { Placement, is_distinct, is_within }
import ./quarantine { find_room }
import ./refusals { Reason, Refusal, Refusals }
import ./search { NoSet, Request, find_set }
import ./start { Start }
import ./suspicion { Evidence, Tier, are_equally_suspect, prime_suspects, rank }

// What the controller tells its operators.
pub type Notice =
  | moving(Need, CustomerId, List<ServerId>)
  | called_off(CustomerId, List<ServerId>)
  | refused(Need, Reason)
  | switched(CustomerId)
  | drained(CustomerId, ServerId)
  | suspects(List<Tier>)
  | presumed_dead(ServerId)
  | back(ServerId)

pub type Controller {
  pub readonly fleet: Fleet,
  pub readonly ledger: Ledger,
  pub readonly monitor: Monitor,
  rng: Rng,
  pub readonly customers: List<CustomerId> = [],  // Those who have joined, earliest first.
  pub readonly in_service: Set<ServerId> = Set(),
  usable: Set<ServerId> = Set(),  // Those in service that were healthy at the latest review.

  pub readonly written_off: Set<ServerId> = Set(),

  // Each written-off server that a customer's traffic has down, and that customer.
  crashed_by: Map<ServerId, CustomerId> = Map(),

  // A server's entry stops mattering once it's retired.
  pub readonly presumed_dead: Set<ServerId> = Set(),

  // As of the latest review, those that are presumed dead, written off, or both retired and silent.
  defunct: Set<ServerId> = Set(),

  // The latest review in which every server in service was silent, or else the start of the run.
  all_silent_at: Duration = 0s,

  pub readonly refusals: Refusals = Refusals(),
  pub readonly suspects: List<Tier> = [],

  // The customers who are next to be isolated, and since when each has been among them.
  accused: Map<CustomerId, Duration> = Map(),

  // Each isolated customer, and when its probation last began.
  pub readonly isolated: Map<CustomerId, Duration> = Map(),
  notices: List<Notice> = [],
}
  // The isolated customers are the ones whose sets are in quarantine, where the ledger lets nobody
  // share.
  claim every customer: CustomerId {
    is_in_pool(@ledger, target_of(@ledger, customer), @isolated.has(customer))
  }

  // So that holds again when a move is called off.
  claim every customer: CustomerId {
    is_in_pool(@ledger, confirmed_by(@ledger, customer), true)
      or is_in_pool(@ledger, confirmed_by(@ledger, customer), false)
  }

  // A written-off server stays retired.
  claim every server in @written_off { not @in_service.has(server) }

  // Remembered refusals rely on this. Until there's an opening, nobody lets go of a server and no
  // other server becomes usable, so no set can become acceptable (see `more_held_is_never_easier`).
  claim every method {
    @refusals.openings > old @refusals.openings
      or (@refusals.openings == old @refusals.openings
        and holds_no_less(old @ledger, @ledger)
        and every server in @usable { (old @usable).has(server) })
  }

pub fn Controller.new(take fleet: Fleet, start: Start, take rng: Rng) -> Controller {
  // The start is taken as it is. Anyone in quarantine is on probation from 0 s, and the servers
  // that are presumed dead are the start's, which have already been silent for 30 s.
  claim identical(result.ledger, start.ledger)
  claim every customer, since in result.isolated { has_set(start.ledger, customer) and since == 0s }
  claim every server: ServerId { result.presumed_dead.has(server) == start.dead.has(server) }
  claim every server in start.dead { result.monitor.is_unheard_for(30s, 0s, server) }

  ledger = start.ledger
  var isolated = Map<CustomerId, Duration>()
  for index, placement in ledger.placements {
    if placement.target.any(server => ledger.is_in_quarantine(server)) {
      isolated[CustomerId(index)] = 0s
    }
  }

  var monitor = Monitor(fleet)
  for server in start.dead { monitor.start_unheard(server, presumed_dead_after) }
  Controller { fleet, ledger, monitor, rng, isolated, presumed_dead: Set.of(start.dead) }
}

pub fn Controller.join(edit self, customer: CustomerId) { @customers.push(customer) }

pub fn Controller.add(edit self, server: ServerId) {
  require not @written_off.has(server)

  @in_service.add(server)
}

// A retired server gets no new customers, and serves the ones it has until they've moved.
pub fn Controller.retire(edit self, server: ServerId) { @in_service.swap_remove(server) }

fn Controller.confirm_order(
  edit self,
  now: Duration,
  customer: CustomerId,
  server: ServerId,
  version: Version,
) {
  // A customer who was waiting for this very drop leaves that server, and no other.
  spec before = (old @ledger).placement(customer)
  claim if before.is_draining(server) and before.version == version {
    keeps_moves(old @ledger, @ledger, customer) and every other: ServerId {
      held_by(@ledger, customer).has(other) == (before.held.has(other) and other != server)
        and @monitor.left_at(other)
          == if other == server { now } else { (old @monitor).left_at(other) }
    }
  }

  was_draining = @ledger.placement(customer).is_draining(server)
  @ledger.confirm_order(customer, server, version)
  if was_draining and not @ledger.placement(customer).held.has(server) {
    @refusals.note_opening()
    @monitor.note_departure(now, server)
    @notices.push(:drained(customer, server))
  }
}

pub fn Controller.take_notices(edit self) -> List<Notice> { replace(edit @notices, []) }

pub fn Controller.receive(edit self, now: Duration, message: Message) {
  // Whenever a customer stops holding a server, the monitor is told when.
  claim every index, before in old @ledger.placements {
    every server in before.held {
      @ledger.placements[index].held.has(server) or @monitor.left_at(server) == now
    }
  }

  // A customer who switches doesn't go on to wait for a written-off server, unless it has to stay.
  claim if message is :route_confirmed(customer, _)
      and is_moving(old @ledger, customer)
      and not is_moving(@ledger, customer) {
    every server: ServerId { not is_due_to_leave(self, customer, server) }
  }

  // A server counts as heard from the moment that a heartbeat arrives.
  claim if message is :heartbeat(server, _) { @monitor.heard_at(server) == now }

  match message {
    :order_confirmed(server, customer, version) => @confirm_order(now, customer, server, version)
    :route_confirmed(customer, version) => {
      was_switching = @ledger.placement(customer).stage is :switching
      @ledger.confirm_route(customer, version)
      if was_switching and @ledger.placement(customer).stage is :steady {
        @notices.push(:switched(customer))
        @leave_written_off(now, customer)
      }
    }
    :heartbeat(server, heartbeat) => @monitor.hear(now, server, heartbeat)
    :order(_, _) | :route(_, _) | :destructive_request(_, _) =>
      panic("this message isn't for the controller")
  }
}

// Every order and route that hasn't been confirmed. They're sent again and again until they are.
pub fn Controller.unconfirmed(self) -> List<Message> {
  // A written-off server is never asked to accept or drop anyone.
  claim every message in result {
    if message is :order(server, _) { not @written_off.has(server) }
  }

  var messages = List<Message>()
  for customer in @customers {
    placement = @ledger.placement(customer)
    if placement.pending_route() is some(route) { messages.push(:route(customer, route)) }
    for server in placement.held {
      order = placement.order_for(customer, server) else continue
      if not @written_off.has(server) { messages.push(:order(server, order)) }
    }
  }

  messages
}

// Whether the customer's client has confirmed the newest set that it was given, if any.
pub fn Controller.is_confirmed(self, customer: CustomerId) -> Bool {
  @ledger.placement(customer).stage is :steady
}

// Those who are in the middle of a move, or are waiting for one that hasn't been refused, in order
// of joining.
pub fn Controller.still_moving(self) -> List<CustomerId> {
  var refused = Set<CustomerId>()
  for need, _ in @refusals.latest {
    match need {
      :place(customer) | :replace(customer, _) | :release(customer) => refused.add(customer)
      :isolate(customers) => refused.extend(customers)
    }
  }

  @customers.filter(customer => {
    not @is_confirmed(customer) or (@has_to_move(customer) and not refused.has(customer))
  })
}

fn Controller.has_to_move(self, customer: CustomerId) -> Bool {
  set = @ledger.placement(customer).target
  set.is_empty() or set.any(server => @is_gone(server))
}

fn Controller.is_gone(self, server: ServerId) -> Bool {
  not @in_service.has(server) or @presumed_dead.has(server)
}

spec fn is_moving(ledger: Ledger, customer: CustomerId) -> Bool {
  ledger.placements.get(Int(customer)) is some(placement) and placement.stage is not :steady
}

spec fn has_set(ledger: Ledger, customer: CustomerId) -> Bool {
  not target_of(ledger, customer).is_empty()
}

spec fn is_in_pool(ledger: Ledger, set: [ServerId], in_quarantine: Bool) -> Bool {
  every server in set { is_quarantine(ledger.machines, server) == in_quarantine }
}
