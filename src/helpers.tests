import tasks
import ./fleet { CustomerId, Fleet, Machine, ServerId, ZoneId }
import ./ledger { Ledger }
import ./scenario { parse }
import ./simulation { Simulation }

pub fn ids(numbers: [Int]) -> List<ServerId> { numbers.map(number => ServerId(number)) }

pub fn run_lines(lines: [Str], seed: Int = 1) -> Simulation {
  simulation.run(parse(lines.join("\n")), seed)
}

pub fn panics(check: fn()) -> Bool {
  tasks.isolated(() => check()) catch _ { return true }
  false
}

// Has every node confirm its part of the customer's move.
pub fn finish_move(edit ledger: Ledger, customer: CustomerId) {
  version = ledger.placement(customer).version
  held = ledger.placement(customer).held
  for server in held { ledger.confirm_order(customer, server, version) }
  ledger.confirm_route(customer, version)
  for server in held { ledger.confirm_order(customer, server, version) }
}

// A fleet of ordinary servers, with this many in each zone.
pub fn fleet_of(zone_sizes: [Int], customer_count: Size) -> Fleet {
  var fleet = Fleet { customers: List.filled_by(customer_count, index => "c{index}") }
  for zone, size in zone_sizes {
    fleet.zones.push("z{zone}")
    for _ in 0..size {
      fleet.servers.push(Machine {
        name: "s{fleet.servers.size}",
        zone: ZoneId(zone),
        pool: :ordinary,
      })
    }
  }

  fleet
}

pub fn all_servers(fleet: Fleet) -> List<ServerId> {
  List.filled_by(fleet.servers.size, index => ServerId(index))
}

// Every choice of this many of the servers.
fn subsets(servers: [ServerId], size: Int) -> List<List<ServerId>> {
  if size == 0 { return [[]] }
  var all = List<List<ServerId>>()
  for at, server in servers {
    for rest in take subsets(servers[..at], size - 1) { all.push(rest + [server]) }
  }

  all
}

// Whether the ledger would accept a set for each of the customers, found by trying them all. Each
// set has the kept servers, and candidates that no other set has.
pub fn has_room_for_all(
  ledger: Ledger,
  customers: [CustomerId],
  candidates: [ServerId],
  keep: [ServerId] = [],
) -> Bool {
  first = customers.first() else return true
  var trial = copy ledger
  for added in subsets(candidates, ledger.policy.set_size - keep.size) {
    if not trial.try_move(first, added + keep) { continue }
    rest = candidates.filter(server => not added.has(server))
    if has_room_for_all(trial, customers[1..], rest) { return true }
    trial = ledger
  }

  false
}
