// Runs the controller beside a slow, plain version of the rules in NOTES.md, and compares all that
// they say and do. The model remembers no refusals, and tries every subset in every review. It only
// follows the controller's choice among acceptable sets, and shares its ledger's code.
import random { Rng }
import ./controller { Controller, Notice }
import ./fleet { CustomerId, Fleet, Node, Pool, ServerId }
import ./helpers { all_servers, fleet_of, has_room_for_all }
import ./ledger { Ledger, Policy }
import ./messages { Heartbeat, Message }
import ./need { Need }
import ./start { Start }
import ./suspicion { Tier }

type Model {
  fleet: Fleet,
  ledger: Ledger,
  now: Duration = 0s,
  joined: List<CustomerId> = [],
  in_service: List<ServerId> = [],
  written_off: Map<ServerId, List<CustomerId>> = Map(),  // For each, who has it down, if anyone.
  heard_at: Map<ServerId, Duration> = Map(),
  unheard_since: Map<ServerId, Duration> = Map(),  // When each server's count of 30 s began.
  dead: Map<ServerId, Bool> = Map(),               // For each, whether it has been heard since.
  crashed_at: Map<ServerId, Duration> = Map(),
  left_at: Map<ServerId, Duration> = Map(),
  tiers: List<Tier> = [],
  accused: List<List<CustomerId>> = [],        // At each review so far.
  calm_reviews: Map<CustomerId, Int> = Map(),  // For each isolated customer, how many in a row.
  refused: List<Need> = [],
  last_confirmed: Map<CustomerId, List<ServerId>> = Map(),
}

fn Model.is_silent(self, server: ServerId) -> Bool { @now >= (@heard_at.get(server) else 0s) + 5s }

fn Model.has_just_crashed(self, server: ServerId) -> Bool {
  @crashed_at.get(server) is some(crash) and @now < crash + 10s
}

fn Model.is_failing(self, server: ServerId) -> Bool {
  @has_just_crashed(server) and @crashed_at[server] > (@left_at.get(server) else -1s)
}

fn Model.is_healthy(self, server: ServerId) -> Bool {
  not @has_just_crashed(server) and not @is_silent(server)
}

fn Model.is_defunct(self, server: ServerId) -> Bool {
  is_retired = not @in_service.has(server)
  (@dead.has(server) and not is_retired)
    or @written_off.has(server)
    or (is_retired and @is_silent(server))
}

fn Model.usable(self, pool: Pool) -> List<ServerId> {
  @in_service.filter(server => @is_healthy(server) and @fleet.servers[server].pool == pool)
}

fn Model.call_roll(edit self, edit expected: List<Notice>) {
  if @in_service.all(server => @is_silent(server)) {
    for server in all_servers(@fleet) { @unheard_since[server] = @now }
  }

  for server in @in_service.sorted() {
    if @dead.get(server) == true {
      @dead.swap_remove(server)
      expected.push(:back(server))
    } else if not @dead.has(server) and @now >= (@unheard_since.get(server) else 0s) + 30s {
      @dead[server] = false
      expected.push(:presumed_dead(server))
    }
  }
}

fn Model.rank(self, customers: [CustomerId]) -> List<Tier> {
  var tiers = List<Tier>()
  for failing in reverse 1..=@ledger.policy.set_size {
    tied = customers.filter(customer => {
      route = @ledger.placement(customer).route
      route.count(server => @is_failing(server)) == failing
        and not route.any(server => @is_healthy(server))
    })

    if not tied.is_empty() { tiers.push(Tier { failing, customers: tied }) }
  }

  tiers
}

// Those who are accused now, if one of them has been for three seconds.
fn Model.accuse(edit self) -> List<CustomerId> {
  free = @joined.filter(customer => not @calm_reviews.has(customer))
  top = @rank(free).first_where(tier => tier.failing > @ledger.policy.max_overlap)?.customers
    else []
  @accused.push(top)
  recent = @accused.last_items(4)
  has_waited = top.any(customer => recent.count(earlier => earlier.has(customer)) == 4)
  if has_waited { top } else { [] }
}

fn Model.count_calm_reviews(edit self) {
  for customer in @calm_reviews.keys() {
    placement = @ledger.placement(customer)
    is_calm = placement.stage is :steady
      and placement.route.any(server => @is_healthy(server))
      and placement.route.all(server => not @is_failing(server))
    @calm_reviews[customer] = if is_calm { @calm_reviews[customer] + 1 } else { 0 }
  }
}

fn Model.needs_of(self, customer: CustomerId) -> List<Need> {
  placement = @ledger.placement(customer)
  var needs = List<Need>()
  if placement.version == 0 { needs.push(:place(customer)) }
  if (@calm_reviews.get(customer) else 0) >= 20 { needs.push(:release(customer)) }
  is_at_rest = placement.stage is :steady
    and placement.held.all(server => placement.target.has(server) or @is_silent(server))
  for server in placement.target {
    is_gone = not @in_service.has(server) or @dead.has(server)
    is_stuck = placement.awaited.has(server) and (is_gone or @is_silent(server))
    is_lost = @is_defunct(server) and not (@last_confirmed.get(customer) else []).has(server)
    if is_stuck or is_lost or (is_at_rest and is_gone) { needs.push(:replace(customer, server)) }
  }

  needs
}

fn Model.is_urgent(self, need: Need) -> Bool { need is :replace(_, server) and @is_defunct(server) }

// Who would move, which servers each would keep, and where the rest may come from.
fn Model.terms(self, need: Need) -> (List<CustomerId>, List<ServerId>, List<ServerId>) {
  match need {
    :place(customer) | :release(customer) => ([customer], [], @usable(:ordinary))
    :isolate(customers) => (customers, [], @usable(:quarantine))
    :replace(customer, server) => {
      keep = @ledger.placement(customer).target.filter(member => member != server)
      pool: Pool = if @calm_reviews.has(customer) { :quarantine } else { :ordinary }
      ([customer], keep, @usable(pool).filter(other => not keep.has(other)))
    }
  }
}

// Has the customer leave each written-off server that it no longer needs, unless it has that server
// down and somebody else does need it.
fn Model.leave_written_off(edit self, customer: CustomerId, edit expected: List<Notice>) {
  for server in all_servers(@fleet) {
    culprits = @written_off.get(server) else continue
    users = @joined.filter(other => {
      placement = @ledger.placement(other)
      ([placement.target, placement.route] + placement.older_routes).any(set => set.has(server))
    })

    if not @ledger.placement(customer).held.has(server) or users.has(customer) { continue }
    if culprits.has(customer) and not users.is_empty() { continue }
    @ledger.confirm_order(customer, server, @ledger.placement(customer).version)
    @left_at[server] = @now
    expected.push(:drained(customer, server))
  }
}

fn Model.write_off(edit self, edit controller: Controller, server: ServerId) {
  controller.write_off(@now, server)
  @in_service.retain(other => other != server)
  _ = @written_off.get_or_insert(server, [])
  var expected = List<Notice>()
  for customer in copy @joined {
    if @ledger.placement(customer).is_draining(server) {
      @leave_written_off(customer, edit expected)
    }
  }

  expect controller.take_notices() == expected
}

// Has the operator find each written-off server down from one customer's traffic, or not.
fn Model.inspect(edit self, edit controller: Controller, edit rng: Rng) {
  var expected = List<Notice>()
  for server, earlier in copy @written_off {
    culprits =
      @joined.filter(customer => @ledger.placement(customer).held.has(server) and rng.chance(0.5))
    controller.note_inspection(@now, server, culprits.first())
    @written_off[server] = culprits.first_items(1)
    for customer in earlier { @leave_written_off(customer, edit expected) }
  }

  expect controller.take_notices() == expected
}

// Meets the need as the controller says that it did, if there's any way to meet it.
fn Model.meet(edit self, need: Need, said: [Notice], edit expected: List<Notice>) -> Bool {
  (customers, keep, candidates) = @terms(need)
  if not has_room_for_all(@ledger, customers, candidates, keep) { return false }
  for customer in customers {
    notice = said.get(expected.size)
    expect notice is some(:moving(its_need, _, _)) and its_need == need
    some(:moving(_, _, set)) = notice else return true
    expect set.count(server => keep.has(server)) == keep.size
    expect set.all(server => keep.has(server) or candidates.has(server))
    expect @ledger.try_move(customer, set)
    if need is :isolate(_) { @calm_reviews[customer] = 0 }
    if need is :release(_) { @calm_reviews.swap_remove(customer) }
    expected.push(:moving(need, customer, set))
    @leave_written_off(customer, edit expected)
  }

  true
}

// Meets the first of these needs that it can, and refuses those before it.
fn Model.meet_first(
  edit self,
  needs: [Need],
  earlier: [Need],
  said: [Notice],
  edit expected: List<Notice>,
) -> Bool {
  for need in needs {
    if @meet(need, said, edit expected) { return true }
    @refused.push(need)
    if not earlier.has(need) { expected.push(:refused(need, :none_exists)) }
  }

  false
}

// Sends the customer back to the set that its client last confirmed, if it's in the middle of a
// move and there is one.
fn Model.call_off(edit self, customer: CustomerId, edit expected: List<Notice>) -> Bool {
  set = @last_confirmed.get(customer) else return false
  if @ledger.placement(customer).stage is :steady { return false }
  expect @ledger.try_move(customer, set)
  @calm_reviews.swap_remove(customer)
  if @fleet.servers[set[0]].pool is :quarantine { @calm_reviews[customer] = 0 }
  expected.push(:called_off(customer, set))
  @leave_written_off(customer, edit expected)
  true
}

// Names each presumed-dead server that the client may be on, and that a set which is waiting for a
// defunct server would take it off.
fn Model.name_dead(edit self, customer: CustomerId, earlier: [Need], edit expected: List<Notice>) {
  placement = @ledger.placement(customer)
  if not placement.awaited.any(server => @is_defunct(server)) { return }
  for server in placement.in_use {
    need = Need.replace(customer, server)
    if @dead.has(server) and @in_service.has(server) and not @refused.has(need) {
      @refused.push(need)
      if not earlier.has(need) { expected.push(:refused(need, :held_up)) }
    }
  }
}

fn Model.still_moving(self) -> List<CustomerId> {
  @joined.filter(customer => {
    placement = @ledger.placement(customer)
    is_served = placement.version > 0
      and placement.route.all(server => @in_service.has(server) and not @dead.has(server))
    is_named = @refused.any(need => @terms(need).0.has(customer))
    placement.stage is not :steady or not (is_served or is_named)
  })
}

fn Model.review(edit self, edit controller: Controller) {
  controller.review(@now)
  said = controller.take_notices()
  earlier = replace(edit @refused, [])
  var expected = List<Notice>()
  @call_roll(edit expected)
  tiers = @rank(@joined)
  if tiers != @tiers { expected.push(:suspects(tiers)) }
  @tiers = tiers
  @count_calm_reviews()

  due = @accuse()
  if not due.is_empty() {
    _ = @meet_first([:isolate(due)], earlier, said, edit expected)
  }

  var moved = Set<CustomerId>()
  for urgent in [true, false] {
    for customer in copy @joined {
      if moved.has(customer) { continue }
      needs = @needs_of(customer).filter(need => @is_urgent(need) == urgent)
      if @meet_first(needs, earlier, said, edit expected)
          or (urgent and not needs.is_empty() and @call_off(customer, edit expected)) {
        moved.add(customer)
      } else if urgent {
        @name_dead(customer, earlier, edit expected)
      }
    }
  }

  expect said == expected
  expect controller.ledger == @ledger and controller.suspects == @tiers
  expect controller.refusals.needs() == @refused
  expect controller.isolated.keys().sorted() == @calm_reviews.keys().sorted()
}

// Has the node that this message is for confirm it.
fn Model.confirm(edit self, edit controller: Controller, message: Message) {
  var expected = List<Notice>()
  if message is :order(server, order) {
    expect not @written_off.has(server)
    controller.receive(@now, :order_confirmed(server, order.customer, order.version))
    @ledger.confirm_order(order.customer, server, order.version)
    if not order.accept {
      @left_at[server] = @now
      expected.push(:drained(order.customer, server))
    }
  }

  if message is :route(customer, route) {
    controller.receive(@now, :route_confirmed(customer, route.version))
    @ledger.confirm_route(customer, route.version)
    @last_confirmed[customer] = route.servers
    expected.push(:switched(customer))
    @leave_written_off(customer, edit expected)
  }

  expect controller.take_notices() == expected
}

// Adds the item or removes it, with these chances.
fn toggle<T: Key + Copy>(edit set: Set<T>, take item: T, add: F64, remove: F64, edit rng: Rng) {
  if not set.has(item) {
    if rng.chance(add) { set.add(item) }
  } else if rng.chance(remove) {
    set.swap_remove(item)
  }
}

// Gives some customers a set and a server to leave, all out of these servers, and has some of the
// servers start out dead.
fn Model.draw_start(edit self, servers: [ServerId], edit rng: Rng) -> Start {
  policy = @ledger.policy
  var start = Start(@fleet, policy, servers.filter(_ => rng.chance(0.15)))
  for server in start.dead {
    @heard_at[server] = -1h
    @dead[server] = false
  }

  for index in 0..3 {
    customer = CustomerId(index)
    @joined.push(customer)
    for _ in 0..5 {
      var drawn = copy servers
      rng.shuffle(edit drawn)
      if not start.add_set(customer, drawn[..policy.set_size].sorted()).is_empty() { continue }
      _ = start.add_leaving(customer, drawn.last_items(1))
      @last_confirmed[customer] = drawn[..policy.set_size].sorted()

      // No time has passed by the review at 0 s, so that one doesn't count.
      if @fleet.servers[drawn[0]].pool is :quarantine { @calm_reviews[customer] = -1 }
      break
    }
  }

  @ledger = start.ledger
  start
}

// Three minutes in a tight fleet, with a review each second. Nodes are cut off for long stretches,
// so moves hang at every stage. With long outages, servers often stay away until they're presumed
// dead, and at times the controller hears none of them.
fn compare_with_model(
  edit rng: Rng,
  long_outages: Bool,
  given_start: Bool = false,
  write_offs: Bool = false,
) {
  var fleet = fleet_of([5, 5, 3], 5)
  for edit machine in fleet.servers {
    if rng.chance(0.45) { machine.pool = :quarantine }
  }

  set_size = rng.between(2, 3)
  policy = Policy { set_size, max_overlap: rng.below(set_size), max_per_zone: rng.between(1, 2) }
  controller_rng = random.new(rng.next())
  var model = Model { fleet, ledger: Ledger(fleet, policy) }
  var waiting = all_servers(fleet), attackers = Set<CustomerId>(), cut_off = Set<Node>()
  rng.shuffle(edit waiting)

  start = if given_start {
    model.draw_start(waiting.last_items(9), edit rng)
  } else {
    Start(fleet, policy)
  }

  var controller = Controller(fleet, start, controller_rng)
  for customer in model.joined { controller.join(customer) }
  for server in start.dead { cut_off.add(:server(server)) }

  for second in 0..180 {
    model.now = second * 1s
    for _ in 0..if second == 0 { 9 } else { Int(rng.chance(0.05)) } {
      server = waiting.pop() else break
      controller.add(server)
      model.in_service.push(server)
    }

    if rng.chance(0.02) and not model.in_service.is_empty() {
      controller.retire(model.in_service.remove(rng.below(model.in_service.size)))
    }

    if write_offs {
      arrived = all_servers(fleet).filter(server => not waiting.has(server))
      if rng.chance(0.04) {
        model.write_off(edit controller, arrived[rng.below(arrived.size)])
      }

      model.inspect(edit controller, edit rng)
    }

    if rng.chance(0.2) and model.joined.size < fleet.customers.size {
      customer = CustomerId(model.joined.size)
      controller.join(customer)
      model.joined.push(customer)
    }

    expect controller.still_moving() == model.still_moving()
    model.review(edit controller)

    model.now += 250ms
    for customer in model.joined {
      toggle(edit attackers, customer, 0.02, 0.1, edit rng)
      toggle(edit cut_off, :client(customer), 0.02, 0.1, edit rng)
    }

    if long_outages { toggle(edit cut_off, :controller, 0.01, 0.1, edit rng) }
    for server in all_servers(fleet) {
      toggle(edit cut_off, :server(server), 0.01, if long_outages { 0.025 } else { 0.1 }, edit rng)
      if cut_off.has(:server(server)) or cut_off.has(:controller) { continue }
      if rng.chance(0.003)
          or attackers.any(attacker => model.ledger.placement(attacker).route.has(server)) {
        model.crashed_at[server] = model.now
      }

      model.heard_at[server] = model.now
      model.unheard_since[server] = model.now
      if model.dead.has(server) { model.dead[server] = true }
      heartbeat = Heartbeat { sent_at: model.now, last_crash: model.crashed_at.get(server) }
      controller.receive(model.now, :heartbeat(server, heartbeat))
    }

    model.now += 250ms
    for message in controller.unconfirmed() {
      if rng.chance(0.7) and not cut_off.has(message.sender_and_receiver().1) {
        model.confirm(edit controller, message)
      }
    }
  }
}

test "the controller does all that the plain rules call for, when they do, and no more" (
  seed: u32,
) {
  var rng = random.new(seed)
  compare_with_model(edit rng, long_outages: false)
}

test "the controller keeps to the plain rules while servers are presumed dead and come back" (
  seed: u32,
) {
  var rng = random.new(seed)
  compare_with_model(edit rng, long_outages: true)
}

test "the controller keeps to the plain rules from a given start" (seed: u32) {
  var rng = random.new(seed)
  compare_with_model(edit rng, long_outages: seed % 2 == 0, given_start: true)
}

test "the controller keeps to the plain rules as servers are written off" (seed: u32) {
  var rng = random.new(seed)
  compare_with_model(
    edit rng,
    long_outages: seed % 2 == 0,
    given_start: seed % 4 < 2,
    write_offs: true,
  )
}
