import ./helpers { all_servers, fleet_of, ids }
import ./ledger { Policy }
import ./messages { Heartbeat }

const acme = CustomerId(0)
const globex = CustomerId(1)
const initech = CustomerId(2)

// A controller for a fleet that's all in one zone. Only the first so many servers are in service,
// and the first so many customers have joined.
fn controller_for(
  fleet: Fleet,
  set_size: Size,
  max_overlap: Size,
  in_service: Size,
  joined: Size,
) -> Controller {
  policy = Policy { set_size, max_overlap, max_per_zone: set_size }
  var controller = Controller(fleet, Start(fleet, policy), random.new(1))
  for server in all_servers(fleet)[..in_service] { controller.add(server) }
  for index in 0..joined { controller.join(CustomerId(index)) }
  controller
}

// Three customers want two servers each, with no overlap. Only the first two servers are in
// service.
fn crowded() -> Controller {
  controller_for(fleet_of([4], 3), set_size: 2, max_overlap: 0, in_service: 2, joined: 3)
}

test "a refusal is said once, changes nothing, and is tried again when there's room" {
  var controller = crowded()
  controller.review(0s)
  expect controller.take_notices() == [
    :moving(:place(acme), acme, ids([0, 1])),
    :refused(:place(globex), :none_exists),
    :refused(:place(initech), :none_exists),
  ]

  before = controller.ledger
  controller.add(ServerId(2))
  controller.review(0s)
  expect controller.take_notices().is_empty() and controller.ledger == before

  controller.add(ServerId(3))
  controller.review(0s)
  expect controller.take_notices() == [:moving(:place(globex), globex, ids([2, 3]))]
  expect controller.refusals.needs() == [:place(initech)]
}

test "an order or a route is repeated until it's confirmed" {
  var controller = crowded()
  controller.review(0s)
  _ = controller.take_notices()
  expect controller.unconfirmed().size == 2

  controller.receive(0s, :order_confirmed(ServerId(0), acme, 1))
  expect controller.unconfirmed() is [:order(server, _)] and server == ServerId(1)

  controller.receive(0s, :order_confirmed(ServerId(1), acme, 1))
  expect controller.unconfirmed() is [:route(_, route)] and route.servers == ids([0, 1])

  for _ in 0..2 { controller.receive(0s, :route_confirmed(acme, 1)) }
  expect controller.unconfirmed().is_empty() and controller.take_notices() == [:switched(acme)]
}

// Has the nodes confirm everything, until no move is left unfinished.
fn Controller.confirm_all(edit self, now: Duration) {
  while @unconfirmed().first() is some(message) {
    match copy message {
      :order(server, order) =>
        @receive(now, :order_confirmed(server, order.customer, order.version))
      :route(customer, route) => @receive(now, :route_confirmed(customer, route.version))
      else => panic("only orders and routes are confirmed")
    }
  }
}

// Has these servers report a crash at this time.
fn Controller.hear_crash(edit self, now: Duration, servers: [Int]) {
  for server in ids(servers) {
    @receive(now, :heartbeat(server, Heartbeat { sent_at: now, last_crash: now }))
  }
}

// Has these servers report that they're running, and then reviews.
fn Controller.review_hearing(edit self, now: Duration, servers: [Int]) {
  for server in ids(servers) {
    @receive(now, :heartbeat(server, Heartbeat { sent_at: now, last_crash: none }))
  }

  @review(now)
}

const quarantine_servers = [4, 5, 6, 7]

// Acme and Globex are on these servers out of the first four, and the other four are for
// quarantine.
fn settled_on(acme_set: [Int], globex_set: [Int]) -> Controller {
  var fleet = fleet_of([8], 2)
  for server in quarantine_servers { fleet.servers[ServerId(server)].pool = :quarantine }
  var controller = controller_for(fleet, set_size: 2, max_overlap: 1, in_service: 8, joined: 2)
  expect controller.ledger.try_move(acme, ids(acme_set))
  expect controller.ledger.try_move(globex, ids(globex_set))
  controller.confirm_all(0s)
  controller
}

test "the crashes of a customer who has left aren't held against one who stayed" {
  var controller = settled_on([0, 1], [1, 2])
  controller.hear_crash(10s, [0, 1])
  for second in 10..=13 { controller.review_hearing(second * 1s, quarantine_servers) }
  expect controller.isolated.keys() == [acme] and controller.suspects.size == 2

  // With server 1 still counted against it, this would be enough to isolate Globex.
  controller.confirm_all(13s)
  controller.hear_crash(14s, [2])
  for second in 14..=19 { controller.review_hearing(second * 1s, quarantine_servers) }
  expect controller.suspects == [Tier { failing: 1, customers: [globex] }]
  expect controller.isolated.keys() == [acme]
}

test "a new suspect joins the wait for evidence, and doesn't restart it" {
  var controller = settled_on([0, 1], [2, 3])
  controller.hear_crash(10s, [0, 1])
  for second in 10..=11 { controller.review_hearing(second * 1s, quarantine_servers) }
  controller.hear_crash(12s, [2, 3])
  controller.review_hearing(12s, quarantine_servers)
  controller.review_hearing(12999ms, quarantine_servers)
  expect controller.isolated.is_empty()

  controller.review_hearing(13s, quarantine_servers)
  expect controller.isolated.keys() == [acme, globex]
}

test "a suspect who is cleared neither lengthens nor shortens another's wait" {
  var controller = settled_on([0, 1], [2, 3])
  controller.hear_crash(1s, [0, 1])
  for second in 8..=9 { controller.review_hearing(second * 1s, quarantine_servers) }
  controller.hear_crash(10s, [2, 3])
  for second in 10..=12 { controller.review_hearing(second * 1s, quarantine_servers) }
  expect controller.isolated.is_empty()

  controller.review_hearing(13s, quarantine_servers)
  expect controller.isolated.keys() == [globex]
}

// Each customer has one server to itself, so it's a top suspect just while that one is failing.
// There's no quarantine, so an attempt to isolate shows as a refusal.
test "isolation is attempted just when someone has been a top suspect for 3 s" (seed: u32) {
  var rng = random.new(seed)
  fleet = fleet_of([6], 6)
  var controller = controller_for(fleet, set_size: 1, max_overlap: 0, in_service: 6, joined: 6)
  controller.review(0s)
  controller.confirm_all(0s)

  var history = List<List<CustomerId>>()
  for second in 1..=60 {
    crashed = [0, 1, 2, 3, 4, 5].filter(_ => rng.chance(0.05))
    controller.hear_crash(second * 1s, crashed)
    controller.review_hearing(second * 1s, [0, 1, 2, 3, 4, 5])
    top = controller.suspects.first()?.customers else []
    history.push(top)
    is_due = top.any(customer => history.last_items(4).count(earlier => earlier.has(customer)) == 4)
    expected: List<Need> = if is_due { [:isolate(top)] } else { [] }
    expect controller.refusals.needs() == expected
  }
}

test "probation is 20 s, from the last review that saw an unfinished move or a failure" {
  (switched, crash, released) = each((13, 0, 33), (40, 0, 60), (13, 25, 54))
  var controller = settled_on([0, 1], [2, 3])
  controller.hear_crash(10s, [0, 1])
  for second in 10..=released {
    if second == crash {
      controller.hear_crash(second * 1s, [Int(controller.ledger.placement(acme).route[0])])
    }

    controller.review_hearing(second * 1s, [0, 1, 2, 3, 4, 5, 6, 7])
    expect controller.isolated.has(acme) == (13 <= second < released)
    if second == switched { controller.confirm_all(second * 1s) }
  }
}

test "probation doesn't run while the client hasn't confirmed its move into quarantine" {
  var controller = settled_on([0, 1], [2, 3])
  controller.hear_crash(10s, [0, 1])
  for second in 10..=60 {
    controller.review_hearing(second * 1s, [0, 1, 4, 5, 6, 7])
    for server in ids(quarantine_servers) {
      controller.receive(second * 1s, :order_confirmed(server, acme, 2))
    }
  }

  expect controller.isolated.has(acme) and controller.ledger.placement(acme).stage is :switching
}

// All but one customer have sets with nothing in common, which use up the fleet. The last could
// only have one server from each, which is one too few, and a search has to try the combinations.
fn one_set_short(set_size: Size) -> Controller {
  fleet = fleet_of([set_size * (set_size - 1)], set_size + 12)
  var controller = controller_for(
    fleet,
    set_size,
    max_overlap: 1,
    in_service: fleet.servers.size,
    joined: set_size - 1,
  )
  controller.review(0s)
  _ = controller.take_notices()
  controller.join(CustomerId(set_size - 1))
  controller
}

test "a search that takes thousands of tries is finished" {
  var controller = one_set_short(6)
  controller.review(0s)
  expect controller.take_notices() == [:refused(:place(CustomerId(5)), :none_exists)]
}

test "giving up is never turned into saying that there's no set, until a search shows it" {
  (first, second) = (Need.place(CustomerId(7)), Need.place(CustomerId(8)))
  var controller = one_set_short(8)
  controller.review(0s)
  controller.join(CustomerId(8))
  controller.review(0s)
  expect controller.take_notices() == [:refused(first, :gave_up), :refused(second, :gave_up)]

  // With few servers left, the search that a returning one sets off can finish.
  for server in all_servers(controller.fleet)[8..] { controller.retire(server) }
  controller.review(0s)
  _ = controller.take_notices()
  controller.add(ServerId(8))
  controller.review(0s)
  expect controller.take_notices().filter(notice => notice is :refused(:place(_), _))
    == [:refused(first, :none_exists), :refused(second, :none_exists)]
}

// Why each newcomer was refused in the latest review.
fn Controller.reasons(self) -> List<Reason> {
  @refusals.latest.filter_map((need, refusal) => if need is :place(_) { refusal.why } else { none })
}

test "after ten searches in a row give up, newcomers get none until there may be new room" {
  var controller = one_set_short(8)
  for index in 8..16 { controller.join(CustomerId(index)) }
  controller.review(0s)
  expect controller.reasons() == List.filled(9, Reason.gave_up)

  // The count carries on in a later review, and the first nine aren't searched for again.
  expected = List.filled(10, Reason.gave_up) + [Reason.not_searched]
  for index in 16..18 { controller.join(CustomerId(index)) }
  controller.review(0s)
  expect controller.reasons() == expected

  before = controller.rng.stand_in()
  controller.join(CustomerId(18))
  controller.review(0s)
  expect controller.rng.stand_in() == before
  expect controller.reasons() == expected + [Reason.not_searched]

  // A server that's heard again may be new room, so the count starts again.
  others = List.filled_by(55, index => index + 1)
  controller.confirm_all(0s)
  controller.review_hearing(5s, others)
  expect controller.rng.stand_in() == before
  controller.review_hearing(6s, [0])
  expect controller.rng.stand_in() != before
  expect controller.reasons() == expected + [Reason.not_searched]
}

// A search draws random numbers, so the generator shows whether there has been one.
test "a refused search isn't repeated while nothing has changed" {
  var controller = crowded()
  controller.review(0s)
  controller.confirm_all(0s)
  controller.add(ServerId(2))
  controller.add(ServerId(3))
  controller.review(0s)
  controller.retire(ServerId(0))
  controller.review(0s)
  expect controller.refusals.needs() == [:replace(acme, ServerId(0)), :place(initech)]

  before = controller.rng.stand_in()
  controller.review(0s)
  expect controller.rng.stand_in() == before and controller.refusals.latest.size == 2
}

// What a review says about which servers are dead, after these have been heard.
fn Controller.roll_call(edit self, now: Duration, heard: [Int]) -> List<Notice> {
  @review_hearing(now, heard)
  @take_notices().filter(notice => notice is :presumed_dead(_) | :back(_))
}

test "a server is presumed dead once, 30 s after it's heard or the start, and can be again" {
  server = ServerId(0)
  var controller = crowded()
  expect controller.roll_call(29999ms, [1]) == []
  expect controller.roll_call(30s, [1]) == [:presumed_dead(server)]
  expect controller.roll_call(31s, [1]) == []
  expect controller.roll_call(32s, [0, 1]) == [:back(server)]
  expect controller.roll_call(61999ms, [1]) == []
  expect controller.roll_call(62s, [1]) == [:presumed_dead(server)]
}

test "a server stays presumed dead while all are silent, and the others' counts start again" {
  var controller = crowded()
  controller.add(ServerId(2))
  expect controller.roll_call(30s, [1, 2]) == [:presumed_dead(ServerId(0))]

  // Server 3 isn't in service, so hearing it shows nothing.
  expect controller.roll_call(60s, [3]) == []
  expect controller.roll_call(89999ms, [2]) == []
  expect controller.roll_call(90s, [2]) == [:presumed_dead(ServerId(1))]
}

test "a retired server is neither presumed dead nor back, and stays retired" {
  var controller = settled_on([0, 1], [2, 3])
  controller.retire(ServerId(4))
  expect controller.roll_call(30s, [1, 2, 3, 5, 6, 7]) == [:presumed_dead(ServerId(0))]

  controller.retire(ServerId(0))
  expect controller.roll_call(31s, [0, 4]) == []
  expect not controller.usable.has_any(Set.of(ids([0, 4])))
}
