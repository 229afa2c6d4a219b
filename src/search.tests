import ./helpers { all_servers, finish_move, fleet_of, ids }

// Judges a set in the plainest way, without the search's counts or the ledger's check.
fn passes_plain_check(fleet: Fleet, ledger: Ledger, request: Request, set: [ServerId]) -> Bool {
  policy = ledger.policy
  members = Set.of(set)
  if set.size != policy.set_size or members.size != set.size { return false }
  if not members.has_all(Set.of(request.keep)) { return false }
  added = members.difference(Set.of(request.keep))
  if not Set.of(request.candidates).has_all(added) { return false }
  for _, in_zone in set.group_by(server => fleet.servers[server].zone) {
    if in_zone.size > policy.max_per_zone { return false }
  }

  during_move = members.union(Set.of(ledger.placement(request.customer).held))
  for index, other in ledger.placements {
    if index == Int(request.customer) { continue }
    if during_move.intersection(Set.of(other.held)).size > policy.max_overlap { return false }
    if other.held.any(server => members.has(server) and fleet.servers[server].pool is :quarantine) {
      return false
    }
  }

  true
}

fn subset(servers: [ServerId], mask: Int) -> List<ServerId> {
  servers.filter(server => ((mask >> Int(server)) & 1) == 1)
}

test "the search finds a set exactly when trying every subset does" (seed: u32) {
  var rng = random.new(seed)
  var fleet = fleet_of([4, 3, 1], 5)
  for edit machine in fleet.servers {
    if rng.chance(0.2) { machine.pool = :quarantine }
  }

  servers = all_servers(fleet)
  set_size = rng.between(1, 4)
  policy = Policy { set_size, max_overlap: rng.below(set_size), max_per_zone: rng.between(1, 4) }
  var ledger = Ledger(fleet, policy)
  for _ in 0..10 {
    customer = CustomerId(rng.below(5))
    request = Request {
      customer,
      keep: subset(ledger.placement(customer).target, rng.below(256)),
      candidates: servers.filter(_ => rng.chance(0.8)),
    }

    set = find_set(fleet, ledger, request, edit rng) catch reason {
      expect reason == :none_exists
      for mask in 0..256 {
        expect not passes_plain_check(fleet, ledger, request, subset(servers, mask))
      }

      continue
    }

    expect passes_plain_check(fleet, ledger, request, set)
    expect ledger.try_move(customer, set)
    if rng.chance(0.5) { finish_move(edit ledger, customer) }
  }
}

// Gives each customer in turn a set from the whole fleet, until there's none.
fn place_all(fleet: Fleet, policy: Policy, seed: Int) -> List<List<ServerId>> {
  var ledger = Ledger(fleet, policy), rng = random.new(seed)
  var sets = List<List<ServerId>>()
  for customer: CustomerId, _ in fleet.customers {
    request = Request { customer, keep: [], candidates: all_servers(fleet) }
    set = find_set(fleet, ledger, request, edit rng) catch _ { break }
    expect ledger.try_move(customer, set)
    sets.push(set)
  }

  sets
}

test "nobody shares a server while there are empty ones" (seed: u32) {
  policy = Policy { set_size: 3, max_overlap: 2, max_per_zone: 1 }
  expect place_all(fleet_of([3, 3, 3], 3), policy, seed).flatten().sorted()
    == ids([0, 1, 2, 3, 4, 5, 6, 7, 8])
}

test "the small zones aren't used up while the large one has servers" (seed: u32) {
  policy = Policy { set_size: 2, max_overlap: 0, max_per_zone: 1 }
  expect place_all(fleet_of([1, 1, 2], 2), policy, seed).size == 2
}

test "with no overlap allowed, as many sets are found as the zones can hold" (seed: u32) {
  var rng = random.new(seed)
  zone_sizes = List.filled_by(4, _ => rng.between(1, 8))
  policy = Policy { set_size: rng.between(1, 4), max_overlap: 0, max_per_zone: rng.between(1, 3) }
  placed = place_all(fleet_of(zone_sizes, 40), policy, seed).size
  one_more = placed + 1
  expect zone_sizes.sum(size => min(size, one_more * policy.max_per_zone))
    < one_more * policy.set_size
}

test "a search that runs out of tries doesn't say that no set exists" {
  fleet = fleet_of([3], 1)
  ledger = Ledger(fleet, Policy { set_size: 3, max_overlap: 1, max_per_zone: 3 })
  request = Request { customer: CustomerId(0), keep: [], candidates: all_servers(fleet) }
  var rng = random.new(1)
  expect find_set(fleet, ledger, request, edit rng, tries: 2) fails :gave_up
  expect find_set(fleet, ledger, request, edit rng, tries: 3) == ids([0, 1, 2])
}

test "too few zones are seen at once, however many servers they have" {
  fleet = fleet_of([50, 50], 1)
  ledger = Ledger(fleet, Policy { set_size: 3, max_overlap: 1, max_per_zone: 1 })
  request = Request { customer: CustomerId(0), keep: [], candidates: all_servers(fleet) }
  var rng = random.new(1)
  expect find_set(fleet, ledger, request, edit rng, tries: 0) fails :none_exists
}

test "the least loaded servers are chosen, even when none is empty" (seed: u32) {
  fleet = fleet_of([6], 6)
  var ledger = Ledger(fleet, Policy { set_size: 2, max_overlap: 1, max_per_zone: 2 })
  for index, set in [[0, 1], [0, 2], [1, 3], [2, 4], [3, 5]] {
    expect ledger.try_move(CustomerId(index), ids(set))
  }

  request = Request { customer: CustomerId(5), keep: [], candidates: all_servers(fleet) }
  var rng = random.new(seed)
  expect find_set(fleet, ledger, request, edit rng) == ids([4, 5])
}
