import ./fleet { CustomerId, ServerId }
import ./ledger { Ledger }

pub fn ids(numbers: [Int]) -> List<ServerId> { numbers.map(number => ServerId(number)) }

// Has every node confirm its part of the customer's move.
pub fn finish_move(edit ledger: Ledger, customer: CustomerId) {
  version = ledger.placement(customer).version
  held = ledger.placement(customer).held
  for server in held { ledger.confirm_order(customer, server, version) }
  ledger.confirm_route(customer, version)
  for server in held { ledger.confirm_order(customer, server, version) }
}
