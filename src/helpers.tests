import ./fleet { CustomerId, Fleet, Machine, ServerId, ZoneId }
import ./ledger { Ledger }

pub fn ids(numbers: [Int]) -> List<ServerId> { numbers.map(number => ServerId(number)) }

// Has every node confirm its part of the customer's move.
pub fn finish_move(edit ledger: Ledger, customer: CustomerId) {
  version = ledger.placement(customer).version
  held = ledger.placement(customer).held
  for server in held { ledger.confirm_order(customer, server, version) }
  ledger.confirm_route(customer, version)
  for server in held { ledger.confirm_order(customer, server, version) }
}

// A fleet of ordinary servers, with this many in each zone.
pub fn fleet_of(zone_sizes: [Int], customer_count: Size) -> Fleet {
  var fleet = Fleet { customers: List.filled_by(customer_count, index => "c{index}") }
  for zone, size in zone_sizes {
    fleet.zones.push("z{zone}")
    for _ in 0..size {
      fleet.servers.push(Machine {
        name: "s{fleet.servers.size}",
        zone: ZoneId(zone),
        pool: :ordinary,
      })
    }
  }

  fleet
}

pub fn all_servers(fleet: Fleet) -> List<ServerId> {
  List.filled_by(fleet.servers.size, index => ServerId(index))
}
