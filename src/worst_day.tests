import ./helpers { finish_move, fleet_of, ids }
import ./ledger { Policy }

const acme = CustomerId(0)
const globex = CustomerId(1)
const initech = CustomerId(2)

// Acme shares two servers with Globex, and none with Initech.
fn three_customers() -> Ledger {
  var ledger = Ledger(fleet_of([7], 3), Policy { set_size: 3, max_overlap: 2, max_per_zone: 3 })
  for index, set in [[0, 1, 2], [1, 2, 3], [4, 5, 6]] {
    expect ledger.try_move(CustomerId(index), ids(set))
    finish_move(edit ledger, CustomerId(index))
  }

  ledger
}

fn all_healthy() -> Set<ServerId> { Set.of(ids([0, 1, 2, 3, 4, 5, 6])) }

test "a worst day affects those who share a server, and nobody else" {
  expect worst_day(three_customers(), all_healthy(), acme)
    == [Impact { customer: globex, lost: ids([1, 2]), left: 1 }]
  expect worst_day(three_customers(), all_healthy(), initech).is_empty()
}

test "a server that's already unhealthy isn't counted as left" {
  expect worst_day(three_customers(), Set.of(ids([0, 1, 2])), acme) is [impact] and impact.left == 0
}

test "a customer in the middle of a move can take down both its old and its new servers" {
  var ledger = three_customers()
  expect ledger.try_move(acme, ids([0, 1, 4]))
  expect worst_day(ledger, all_healthy(), acme) == [
    Impact { customer: globex, lost: ids([1, 2]), left: 1 },
    Impact { customer: initech, lost: ids([4]), left: 2 },
  ]

  // Acme doesn't use its new server yet, so it wouldn't miss it.
  expect worst_day(ledger, all_healthy(), initech).is_empty()
}
