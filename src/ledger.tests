import ./helpers { finish_move, fleet_of, ids }

const acme = CustomerId(0)
const globex = CustomerId(1)

fn empty_ledger() -> Ledger {
  Ledger(fleet_of([7], 2), Policy { set_size: 3, max_overlap: 1, max_per_zone: 3 })
}

test "a set is refused if it's short, long, repeats a server or shares too many" {
  var ledger = empty_ledger()
  expect ledger.try_move(acme, ids([0, 1, 2]))

  before = ledger
  for refused in [ids([]), ids([3, 4]), ids([3, 4, 5, 6]), ids([3, 4, 3]), ids([0, 1, 3])] {
    expect not ledger.try_move(globex, refused)
    expect ledger == before
  }

  expect ledger.try_move(globex, ids([0, 3, 4]))
}

test "a move is refused if its old and new servers together share too many" {
  var ledger = empty_ledger()
  expect ledger.try_move(acme, ids([0, 1, 2])) and ledger.try_move(globex, ids([0, 3, 4]))

  // Before and after this move they would share one server, but during it they would share two.
  expect not ledger.try_move(acme, ids([3, 1, 2]))
}

test "an old server counts until it confirms that it has stopped" {
  var ledger = empty_ledger()
  expect ledger.try_move(acme, ids([0, 1, 2]))
  finish_move(edit ledger, acme)
  expect ledger.try_move(acme, ids([0, 1, 5]))
  ledger.confirm_order(acme, ServerId(5), 2)
  ledger.confirm_route(acme, 2)
  expect not ledger.try_move(globex, ids([1, 2, 3]))

  ledger.confirm_order(acme, ServerId(2), 2)
  expect ledger.try_move(globex, ids([1, 2, 3]))
}

test "a set is refused if it has too many servers in one zone" {
  var ledger = Ledger(fleet_of([3, 1], 1), Policy { set_size: 3, max_overlap: 1, max_per_zone: 2 })
  expect not ledger.try_move(acme, ids([0, 1, 2]))
  expect ledger.try_move(acme, ids([0, 1, 3]))
}

test "a quarantine server is refused to a second customer until the first has left it" {
  var fleet = fleet_of([7], 2)
  fleet.servers[0].pool = :quarantine
  var ledger = Ledger(fleet, Policy { set_size: 3, max_overlap: 1, max_per_zone: 3 })
  expect ledger.try_move(acme, ids([0, 1, 2]))
  expect ledger.try_move(acme, ids([1, 2, 3]))
  expect not ledger.try_move(globex, ids([0, 4, 5]))

  finish_move(edit ledger, acme)
  expect ledger.try_move(globex, ids([0, 4, 5]))
}
