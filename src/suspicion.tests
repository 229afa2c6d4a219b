import ./helpers { finish_move, fleet_of, ids }
import ./ledger { Policy }

// Nine servers in a square. Customers 0 to 2 have its rows, and 3 to 5 have its columns.
fn square() -> Ledger {
  var ledger = Ledger(fleet_of([9], 6), Policy { set_size: 3, max_overlap: 1, max_per_zone: 3 })
  for index, set in [[0, 1, 2], [3, 4, 5], [6, 7, 8], [0, 3, 6], [1, 4, 7], [2, 5, 8]] {
    expect ledger.try_move(CustomerId(index), ids(set))
    finish_move(edit ledger, CustomerId(index))
  }

  ledger
}

fn everyone() -> List<CustomerId> { List.filled_by(6, index => CustomerId(index)) }

fn evidence_of(failing: [Int], healthy: [Int]) -> Evidence {
  Evidence { failing: Set.of(ids(failing)), healthy: Set.of(ids(healthy)) }
}

// Each tier's count of failing servers, and its customers.
fn ranking(failing: [Int], healthy: [Int]) -> Text {
  rank(evidence_of(failing, healthy), square(), everyone())
    .map(tier => "{tier.failing}:{tier.customers.map(customer => "{Int(customer)}").join(",")}")
    .join(" ")
}

test "one whole set that fails points to its customer alone" {
  expect ranking([0, 1, 2], [3, 4, 5, 6, 7, 8]) == "3:0"
}

test "silence makes nobody suspect, and a healthy server clears its customers" {
  expect ranking([], []) == "" and ranking([0], [1, 3]) == ""
}

test "customers who explain the same number of failures are in one tier" {
  expect ranking([0], []) == "1:0,3"
  expect ranking([0, 1, 2, 3, 6], [4, 8]) == "3:0,3"
  expect ranking([0, 1, 2, 3, 4, 5, 6, 7, 8], []) == "3:0,1,2,3,4,5"
}

test "a customer who explains more failures ranks higher" {
  expect ranking([0, 1], [5]) == "2:0 1:3,4"
}

test "failures that one neighbor could have caused aren't enough for isolation" {
  expect prime_suspects(evidence_of([0], []), square(), everyone()).is_empty()
  expect prime_suspects(evidence_of([0, 1], []), square(), everyone()) == [CustomerId(0)]
}
